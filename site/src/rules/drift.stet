// Compares the plan as it is now with the one that the game started with.
import ./game { Game, Level }
import ./timetable { Evening }

// The small blinds that the two plans reach by the same moment.
pub data Drift { by: Moment, current: Int, opening: Int }

// Returns none once that moment has passed. If the finish has been moved, it's the earlier of the
// two finishes, since both plans go that far.
pub fn measure(game: Game, now: Moment) -> Drift? {
  shared = Evening { ..game.evening, finish: min(game.evening.finish, game.opening.evening.finish) }
  if now >= shared.finish { return none }
  Drift {
    by: shared.finish,
    current: try closing_blind(game.all_levels(now), shared),
    opening: try closing_blind(game.opening.levels, shared),
  }
}

fn closing_blind(levels: [Level], evening: Evening) -> Int? {
  levels.last_where(level => not evening.is_overtime(level.starts_at))?.small_blind
}
