// Counts down a level or a break. It holds the moment that it ends, and not a count of ticks, so it
// stays right while the page is hidden or closed.
import json { Json }

pub type Timer { pub readonly ends_at: Moment, paused_at: Moment? = none }
pub Timer is Json

pub fn Timer.new(ends_at: Moment) -> Timer { Timer { ends_at } }

pub fn Timer.is_paused(self) -> Bool { @paused_at is not none }

pub fn Timer.time_left(self, now: Moment) -> Duration { max(@ends_at - (@paused_at else now), 0s) }

pub fn Timer.has_run_out(self, now: Moment) -> Bool { not @is_paused() and now >= @ends_at }

pub fn Timer.pause(edit self, now: Moment) {
  if not @is_paused() { @paused_at = now }
}

pub fn Timer.resume(edit self, now: Moment) {
  if @is_paused() { self = Timer(now + @time_left(now)) }
}
