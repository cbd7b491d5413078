// Counts down a level or a break. It holds the moment that it ends, and not a count of ticks, so it
// stays right while the page is hidden or closed.
import json { Json }

pub type Timer { pub readonly ends_at: Moment, paused_at: Moment? = none }
pub Timer is Json

pub fn Timer.new(ends_at: Moment) -> Timer { Timer { ends_at } }

pub fn Timer.is_paused(self) -> Bool { @paused_at is not none }

pub fn Timer.time_left(self, now: Moment) -> Duration { max(@ends_at - (@paused_at else now), 0s) }

pub fn Timer.has_run_out(self, now: Moment) -> Bool { not @is_paused() and now >= @ends_at }

pub spec fn Timer.runs_until(self, end: Moment) -> Bool { @paused_at is none and @ends_at == end }

// A running timer shows just the time until its end, and runs out then and no sooner.
pub proof fn counts_down(timer: Timer, end: Moment, now: Moment) {
  require timer.runs_until(end)

  claim not timer.is_paused() and timer.has_run_out(now) == (now >= end)
  claim now + timer.time_left(now) == max(now, end)
}

pub fn Timer.pause(edit self, now: Moment) {
  if not @is_paused() { @paused_at = now }
}

pub fn Timer.resume(edit self, now: Moment) {
  if @is_paused() { self = Timer(now + @time_left(now)) }
}
