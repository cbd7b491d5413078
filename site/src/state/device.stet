// Makes the device into a wall clock: it chimes, stays awake and can fill the screen.
import browser
import storage
import ./display { Display }
import ./speaker { Chime, Speaker }
import ./tonight

live saved_sound = storage.slot("sound", true)

pub live has_sound = @saved_sound.value

pub fn toggle_sound() {
  Speaker.wake()
  @saved_sound.set(not @has_sound)
  if @has_sound { Speaker.play(:new_level) }
}

// The level's number is here so that a new one is heard even if the page slept through a last
// minute.
live cue: (Chime, Int)? = match tonight.game {
  some(game) if game.is_over() => none
  some(game) if game.phase is not :playing => (:break_time, game.levels.size)
  some(game) if game.timer.time_left(tonight.now) <= 1m => (:last_minute, game.levels.size)
  some(game) => (:new_level, game.levels.size)
  none => none
}

task chime_on_cue {
  restart on @cue

  if @has_sound and @cue is some((chime, _)) { Speaker.play(chime) }
}

// A browser lets the screen sleep whenever the page is hidden, so this asks again as it's shown.
// The clock keeps time whatever the answer is.
task stay_awake {
  restart on tonight.is_game_on

  _ = await Display.let_sleep()
  while tonight.is_game_on {
    if Window.is_visible() { _ = await Display.keep_awake() }
    await Window.wait_for(["visibilitychange"])
  }
}

pub action toggle_full_screen() {
  skip if running

  if not document.fullscreen_enabled { return }
  if document.fullscreen_element is not none {
    await document.exit_fullscreen()
  } else {
    await document.document_element.request_fullscreen()
  }
}
