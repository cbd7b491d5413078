import widgets/dialog
import ./state/tonight
import ./views/clock_screen { ClockScreen }
import ./views/results_screen { ResultsScreen }
import ./views/setup_screen { SetupScreen }
import ./views/top_bar { TopBar }

view Page() {
  <div class="page dark">
    <TopBar/>
    match tonight.game {
      some(game) if game.roster.winner() is some(winner) => <ResultsScreen
        game={game}
        winner={winner}
      />
      some(game) => <ClockScreen game={game}/>
      none => <SetupScreen/>
    }
    <dialog.ConfirmDialog/>
  </div>
}
