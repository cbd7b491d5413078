// How blinds, times, places and chips are written, and the game's three kinds of refusal.
import ../rules/bank { Bank, Stock, max_players }
import ../rules/blinds { big_blind }
import ../rules/chips { Pile }
import ../rules/entries { Entry, EntryRefusal, UndoRefusal }
import ../rules/game { BlindRefusal, Level }

pub const host_mark = "set by you"

pub fn blinds_text(small_blind: Int) -> Text {
  // A figure that was shortened, as 1,250 to 1.3k, might not be one that the chips can pay.
  claim result == "{small_blind.with_commas()} / {(2 * small_blind).with_commas()}"

  "{small_blind.with_commas()} / {big_blind(small_blind).with_commas()}"
}

pub fn countdown(left: Duration) -> Text {
  "{left.seconds() / 60}:{(left.seconds() % 60).zero_pad(2)}"
}

expect blinds_text(500) == "500 / 1,000"
expect [0s, 61s, 20m].map(countdown) == ["0:00", "1:01", "20:00"]

pub fn ordinal(place: Int) -> Text {
  suffix = match place % 10 {
    _ if place % 100 is 11..=13 => "th"
    1 => "st"
    2 => "nd"
    3 => "rd"
    else => "th"
  }

  "{place}{suffix}"
}

expect [2, 3, 4, 11, 13, 21].map(ordinal) == ["2nd", "3rd", "4th", "11th", "13th", "21st"]

pub fn pile_text(pile: Pile) -> Text { "{pile.count} {pile.color.name}" }

// Leaves out the piles that are empty.
pub fn piles_text(piles: [Pile]) -> Text {
  parts = piles.filter(pile => pile.count > 0).map(pile_text)
  if parts.is_empty() { "nothing" } else { parts.join(" and ") }
}

// A color and its value, as in "green 25s".
pub fn chips_name(stock: Stock) -> Text { "{stock.color.name} {stock.value.with_commas()}s" }

pub fn no_exchange_warning(bank: Bank) -> Text {
  "That leaves too few chips in the case for an exchange, so the {chips_name(bank.stocks[0])} will stay in play all evening."
}

pub fn rebuys_text(count: Int) -> Text { count.with_noun("rebuy", "rebuys") }

pub fn entry_name(entry: Entry) -> Text {
  "{entry.name}'s {if entry.entrant is :rebuy(_) { "rebuy" } else { "arrival" }}"
}

pub fn entry_refusal_text(refusal: EntryRefusal) -> Text {
  match refusal {
    :closed => "Entries closed"
    :exchanging => "No entry can be made until the exchange is finished or put off"
    :game_over => "That game is over"
    :not_out => "That player isn't out any more"
    :table_full => "All {max_players} seats are taken"
    :name_taken => "That name is taken. Add an initial to tell the players apart."
    :case_short => "The case can't pay for another stack"
    :outdated => "The game has changed since these chips were shown. Cancel, and ask again."
  }
}

pub fn undo_refusal_text(refusal: UndoRefusal, entry: Entry) -> Text {
  keeps = "{entry.name} keeps the {piles_text(entry.stack)}."
  match refusal {
    :too_late => "It's too late to undo this. {keeps}"
    :not_latest => "A later entry has to be undone first. {keeps}"
    :already_undone => "This has already been undone."
    :game_over => "This can't be undone, since that game is over."
  }
}

pub fn blind_refusal_text(refusal: BlindRefusal, shown: [Level]) -> Text {
  match refusal {
    :too_late => "It's too late to set the blinds for level {shown.size + 1}."
    :falls(least) => "Blinds never fall. Type {least.with_commas()} or more."
    :unpayable(chip) => "The chips can't pay that exactly. Type a multiple of {chip.with_commas()}."
    :not_whole(example) => "Type a whole number, such as {example.with_commas()}."
    :too_large => "That's too large for the clock to count. Type a smaller amount."
  }
}
