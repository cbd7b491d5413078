// Plans the levels that are still to come. A plan is never kept, but is worked out afresh from how
// the game stands, so it follows each knockout, pause and change of finish.
import ./bank { Bank }
import ./blinds { SmallBlind, big_blind, can_pay_both, neither_falls, next_blind }
import ./chips { Value }
import ./pace
import ./timetable { Evening, Slot }

const steepest_growth = 2.0
const overtime_growth = 1.5

// A chip becomes the smallest once the small blind wants to be about two of it. Any sooner, and the
// blinds could only rise by doubling.
const chips_in_a_blind = 1.6

// How the game stands. `free_at` is when the running level or break ends.
pub data Standing {
  bank: Bank,
  evening: Evening,
  players_left: Int,
  small_blind: Int,
  free_at: Moment,
  levels_since_break: Int,
  is_on_break: Bool = false,
  // This is the next level's small blind, if the host has set it.
  host_blind: SmallBlind? = none,
}

pub data PlannedLevel {
  starts_at: Moment,
  follows_break: Bool,
  small_blind: Int,
  smallest_chip: Value,
  is_set_by_host: Bool,
}

// The plan is empty once the big blind is all the chips on the table, since no more would matter.
// But a break always has a level after it, or play would never go on, and a level that the host has
// set is always played.
pub fn coming_levels(standing: Standing) -> List<PlannedLevel> {
  proved require if standing.host_blind is some(set) {
    set >= standing.small_blind and set % standing.bank.smallest_chip() == 0
  }

  claim result.is_empty()
    == (not standing.is_on_break
      and standing.host_blind is none
      and 2 * standing.small_blind >= standing.bank.worth())
  claim marks_only(standing.host_blind, result)
  claim every level in result { is_payable(level, standing.bank) }
  claim may_all_follow(standing.small_blind, standing.bank.smallest_chip(), result)

  slots = standing.evening.slots(standing.free_at, standing.levels_since_break)
  expected =
    pace.expected_players(standing.bank.players, standing.evening.progress(slots[0].starts_at))
  table_worth = standing.bank.worth()
  goal = pace.closing_blind(table_worth, standing.players_left, expected)

  var levels = List<PlannedLevel>(), bank = copy standing.bank, blind = standing.small_blind
  for i, slot in slots {
    invariant every stock in bank.stocks { has_chip(standing.bank, stock.value) }
    invariant blind == (levels.last()?.small_blind else standing.small_blind)
    invariant bank.smallest_chip()
      == (levels.last()?.smallest_chip else standing.bank.smallest_chip())

    host_blind = if levels.is_empty() { standing.host_blind } else { none }
    resumes_play = standing.is_on_break and levels.is_empty()
    if big_blind(blind) >= table_worth and not resumes_play and host_blind is none { break }
    wish = F64(blind)
      * growth(goal / F64(blind), slots.size - i, standing.evening.is_overtime(slot.starts_at))
    if slot.follows_break { bank = without_outgrown_chips(bank, wish, host_blind) }
    blind = host_blind else next_blind(blind, wish, bank.smallest_chip())
    prove can_pay_both(blind, bank.smallest_chip())
    levels.push(level_in(slot, blind, bank.smallest_chip(), host_blind is not none))
  }

  levels
}

// If the host has set a blind, the first level has it and is marked. No other level is marked.
pub spec fn marks_only(host_blind: SmallBlind?, levels: [PlannedLevel]) -> Bool {
  every i in 0..levels.size {
    if i == 0 and host_blind is some(set) {
      levels[i].is_set_by_host and levels[i].small_blind == set
    } else {
      not levels[i].is_set_by_host
    }
  }
}

// Each blind is a whole number of the level's smallest chip, and that's a chip that players have.
pub spec fn is_payable(level: PlannedLevel, bank: Bank) -> Bool {
  can_pay_both(level.small_blind, level.smallest_chip) and has_chip(bank, level.smallest_chip)
}

spec fn has_chip(bank: Bank, value: Int) -> Bool {
  any stock in bank.stocks { stock.value == value }
}

// The first level may follow this blind and chip, and each of the others may follow the one before.
pub spec fn may_all_follow(small_blind: Int, smallest_chip: Int, levels: [PlannedLevel]) -> Bool {
  first = levels.first() else return true
  may_follow(small_blind, smallest_chip, first) and every i in 1..levels.size {
    may_follow(levels[i - 1].small_blind, levels[i - 1].smallest_chip, levels[i])
  }
}

// Blinds never fall, chips leave only at a break, and none comes back.
spec fn may_follow(small_blind: Int, smallest_chip: Int, next: PlannedLevel) -> Bool {
  neither_falls(small_blind, next.small_blind)
    and if next.follows_break {
      next.smallest_chip >= smallest_chip
    } else {
      next.smallest_chip == smallest_chip
    }
}

fn level_in(
  slot: Slot,
  small_blind: Int,
  smallest_chip: Value,
  is_set_by_host: Bool,
) -> PlannedLevel {
  PlannedLevel {
    starts_at: slot.starts_at,
    follows_break: slot.follows_break,
    small_blind,
    smallest_chip,
    is_set_by_host,
  }
}

// Spreads the growth that's still needed evenly over the levels that are left.
fn growth(needed: F64, levels_left: Int, is_overtime: Bool) -> F64 {
  gentlest = if is_overtime { overtime_growth } else { 1.0 }
  needed.pow(1.0 / F64(levels_left)).clamp(gentlest, steepest_growth)
}

// Retires as many colors as the blinds have outgrown and the case can pay for. A blind that the
// host has set takes the place of the wish, and keeps any color that's needed to pay it.
fn without_outgrown_chips(bank: Bank, wish: F64, host_blind: SmallBlind?) -> Bank {
  claim result.smallest_chip() >= bank.smallest_chip()
  claim every stock in result.stocks { has_chip(bank, stock.value) }
  claim if host_blind is some(set) and set % bank.smallest_chip() == 0 {
    set % result.smallest_chip() == 0
  }

  for colors in reverse 1..bank.stocks.size {
    chip = bank.stocks[colors].value
    is_outgrown = match host_blind {
      some(set) => F64(set) >= chips_in_a_blind * F64(chip) and set % chip == 0
      none => wish >= chips_in_a_blind * F64(chip)
    }

    if is_outgrown and bank.can_offer_exchange(colors) { return bank.forecast(colors) }
  }

  bank
}
