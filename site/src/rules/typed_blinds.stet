// Judges the small blind that the host has typed for the next level.
import ./blinds { SmallBlind }
import ./game { BlindRefusal, Game, Level }
import ./numbers { whole_number }

pub type Verdict = undecided | refused(BlindRefusal) | questioned(jump: SmallBlind) | accepted

pub data Judgment {
  verdict: Verdict,
  // This is what was typed, if it could ever be a small blind, whatever the verdict is.
  amount: SmallBlind?,
  // Setting it would hold back an exchange that's in the schedule.
  keeps_small_chips: Bool,
}

type Reading = number(Int) | too_large | not_whole

fn read_amount(typed: Str) -> Reading {
  digits = typed.trim().replace(",", "")
  if not digits.is_empty() and digits.bytes.all(byte => byte.is_digit()) {
    size = digits.to_int() else return :too_large
    if size > 0 and SmallBlind.of(size) is none { return :too_large }
  }

  :number(whole_number(typed) else return :not_whole)
}

// The blinds are for the level after those that are `shown`. She's told at once if that has begun,
// but otherwise an amount is judged only once it has been entered, since 1 may be on its way
// to 100.
pub fn judge(typed: Str, is_entered: Bool, game: Game, shown: [Level], now: Moment) -> Judgment {
  reading = read_amount(typed)

  // It's too late for every amount or for none, so 0 can stand in for text that isn't one.
  number = if reading is :number(value) { value } else { 0 }
  (amount, refusal) = (SmallBlind.of(number), game.blind_refusal(number, shown, now))

  verdict: Verdict = match (reading, refusal, amount) {
    (_, some(:too_late), _) => :refused(:too_late)
    _ if not is_entered => :undecided
    (:too_large, _, _) => :refused(:too_large)
    (:not_whole, _, _) => :refused(:not_whole(example: planned_blind(game, now)))
    (_, some(reason), _) => :refused(reason)
    (_, _, some(jump)) if game.is_jump(jump) => :questioned(jump)
    (_, _, some(_)) => :accepted
    // A plus sign hides that a number is too large. It isn't set, and nothing is said.
    (_, _, none) => :undecided
  }

  keeps_small_chips = refusal is none
    and amount is some(small_blind)
    and game.coming_levels(now).first() is some(next)
    and small_blind % next.smallest_chip != 0

  Judgment { verdict, amount, keeps_small_chips }
}

fn planned_blind(game: Game, now: Moment) -> Int {
  game.coming_levels(now).first()?.small_blind else game.small_blind()
}
