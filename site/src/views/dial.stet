// The countdown, inside a large chip whose gold ring runs down with it.
import ../rules/game { Game }
import ../state/tonight
import ./words { countdown }

pub view Dial(game: Game) {
  left = game.timer.time_left(tonight.now)
  is_playing = game.phase is :playing
  length = if is_playing { game.evening.level_length() } else { game.evening.break_length() }

  <div
    class="dial"
    class.on-break={not is_playing}
    class.last-minute={is_playing and left <= 1m}
    class.paused={game.timer.is_paused()}
  >
    <svg viewBox="-100 -100 200 200" aria-hidden="true">
      <circle class="clay" r="99"/>
      <circle
        class="spots"
        r="92.5"
        pathLength="36"
        stroke-dasharray="1 2"
        stroke-dashoffset="0.5"
      />
      <circle class="track" r="78"/>
      <circle
        class="ring"
        r="78"
        pathLength={length.seconds()}
        stroke-dasharray="{left.seconds()} {length.seconds()}"
      />
    </svg>
    <div class="face">
      <h1 class="eyebrow">
        if is_playing { "Level {game.levels.size}" } else { "Break" }
      </h1>
      <p role="timer">{countdown(left)}</p>
      <p class="eyebrow">
        if game.timer.is_paused() { "Paused" } else { "of {length / 1m} min" }
      </p>
    </div>
  </div>
}
