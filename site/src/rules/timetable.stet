// Fits levels and breaks into the evening. What the blinds are is left to plan.stet.
import json { Json }

pub type Minutes = Int where 1 <= it <= 60

pub const level_choices: List<Minutes> = [5, 8, 10, 12, 15, 20, 30]

pub data Evening is Json {
  start: Moment,
  finish: Moment,
  level_minutes: Minutes,
  break_minutes: Minutes,
}

pub data Slot { starts_at: Moment, follows_break: Bool }

// About a dozen levels lets the blinds grow in gentle steps without standing still.
pub fn suggested_level_minutes(length: Duration) -> Minutes {
  level_choices.last_where(minutes => 1m * minutes * 12 <= length) else level_choices[0]
}

pub fn Evening.level_length(self) -> Duration { 1m * @level_minutes }

pub fn Evening.break_length(self) -> Duration { 1m * @break_minutes }

// This goes from 0 at the start to 1 at the finish.
pub fn Evening.progress(self, at: Moment) -> F64 {
  if at >= @finish { return 1.0 }
  if at <= @start { return 0.0 }
  start = @start.round_down(1m)
  (at.round_down(1m) - start).float_seconds() / (@finish - start).float_seconds()
}

// A level is overtime if most of it would come after the finish. Like `progress`, this ignores
// seconds, so that a plan stands for the whole of the minute in which it's shown.
pub fn Evening.is_overtime(self, starts_at: Moment) -> Bool {
  starts_at.round_down(1m) + @level_length() / 2 > @finish
}

// Returns the levels that fit between `from` and the finish. If none does, there's one of overtime.
pub fn Evening.slots(self, from: Moment, levels_since_break: Int) -> List<Slot> {
  claim not result.is_empty()

  var slots = List<Slot>(), at = from, played = levels_since_break
  while slots.is_empty() or not @is_overtime(at) {
    follows_break = @is_break_due(at, played)
    if follows_break { (at, played) = (at + @break_length(), 0) }
    slots.push(Slot { starts_at: at, follows_break })
    (at, played) = (at + @level_length(), played + 1)
  }

  slots
}

// There's a break about once an hour, but nobody wants one with only a level left to play.
fn Evening.is_break_due(self, at: Moment, levels_since_break: Int) -> Bool {
  levels_since_break >= (60 / @level_minutes).clamp(2, 5)
    and not @is_overtime(at + @break_length() + @level_length())
}
