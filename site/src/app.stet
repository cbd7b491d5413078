import widgets/dialog
import ./state/tonight
import ./views/clock_screen { ClockScreen }
import ./views/setup_screen { SetupScreen }
import ./views/top_bar { TopBar }

view Page() {
  <div class="page dark">
    <TopBar/>
    match tonight.game {
      some(game) => <ClockScreen game={game}/>
      none => <SetupScreen/>
    }
    <dialog.ConfirmDialog/>
  </div>
}
