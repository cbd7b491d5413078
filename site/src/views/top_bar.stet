// The bar along the top of every screen.
import icons { Icon }
import widgets/dialog
import ../rules/game { Game }
import ../state/device
import ../state/tonight

pub view TopBar() {
  <header class="top-bar">
    <p class="wordmark"><img src="/icon.svg" alt="" width="28" height="28"/>"Last Hand"</p>
    if tonight.is_game_on { <DeviceButtons/> }
    if tonight.game is some(game) { <EndButton game={game}/> }
  </header>
}

view EndButton(game: Game) {
  if game.is_over() {
    <button class="primary" on.click={tonight.end(game.evening.start)}>"New game"</button>
  } else if tonight.is_rehearsal {
    <button class="ghost" on.click={tonight.end(game.evening.start)}>"End rehearsal"</button>
  } else {
    <button class="ghost" on.click={await end_game(game.evening.start)}>"End game"</button>
  }
}

view DeviceButtons() {
  <button
    class="ghost icon"
    aria-label={if device.has_sound { "Turn sound off" } else { "Turn sound on" }}
    on.click={device.toggle_sound()}
  >
    <Icon name={if device.has_sound { icons.volume_2 } else { icons.volume_x }}/>
  </button>
  <button
    class="ghost icon wide-only"
    aria-label="Full screen"
    on.click={device.toggle_full_screen()}
  >
    <Icon name={icons.maximize}/>
  </button>
}

fn end_game(started_at: Moment) {
  detail = "The clock and the results will be cleared. Your case and the names are kept."
  if await dialog.confirm(
    "End this game?",
    detail: detail,
    accept: "End it",
    decline: "Keep playing",
    is_destructive: true,
  ) {
    tonight.end(started_at)
  }
}
