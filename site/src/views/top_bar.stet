import widgets/dialog
import ../state/tonight

pub view TopBar() {
  <header class="top-bar">
    <p class="wordmark"><img src="/icon.svg" alt="" width="28" height="28"/>"Last Hand"</p>
    if tonight.game?.is_over() == true {
      <button class="primary" on.click={tonight.end()}>"New game"</button>
    } else if tonight.is_rehearsal {
      <button class="ghost" on.click={tonight.end()}>"End rehearsal"</button>
    } else if tonight.game is not none {
      <button class="ghost" on.click={await end_game()}>"End game"</button>
    }
  </header>
}

fn end_game() {
  detail = "The clock and the results will be cleared. Your case and the names are kept."
  if await dialog.confirm(
    "End this game?",
    detail: detail,
    accept: "End it",
    decline: "Keep playing",
    is_destructive: true,
  ) {
    tonight.end()
  }
}
