import widgets/dialog
import widgets/shortcuts { Command }
import widgets/toasts
import ./state/device
import ./state/display { BrowserDisplay, Display }
import ./state/speaker { BrowserSpeaker, Speaker }
import ./state/tonight
import ./views/clock_screen { ClockScreen }
import ./views/entry_dialog { EntryDialog }
import ./views/results_screen { ResultsScreen }
import ./views/setup_screen { SetupScreen }
import ./views/top_bar { TopBar }
import ./views/undo_dialog { UndoDialog }

with Speaker = BrowserSpeaker {}, Display = BrowserDisplay {}

type Shortcut = pause | sound | full_screen

const commands: List<Command<Shortcut>> = [
  Command { id: Shortcut.pause, label: "Pause", keys: "p" },
  Command { id: Shortcut.sound, label: "Sound", keys: "s" },
  Command { id: Shortcut.full_screen, label: "Full screen", keys: "f" },
]

var listener = shortcuts.Listener()

fn hear_key(event: KeyEvent) {
  if event.repeat or not tonight.is_game_on { return }
  Speaker.wake()
  match @listener.press(event, commands) else return {
    :pause => tonight.toggle_pause()
    :sound => device.toggle_sound()
    :full_screen => device.toggle_full_screen()
  }
}

view Page() {
  task show_top_of_new_screen {
    restart on tonight.is_game_on

    Window.scroll_to("top")
  }

  <div
    id="top"
    class="page"
    role="presentation"
    on.click={Speaker.wake()}
    on.keydown={hear_key(event)}
  >
    <TopBar/>
    match tonight.game {
      some(game) if game.roster.winner() is some(winner) => {
        <ResultsScreen game={game} winner={winner}/>
      }
      some(game) => {
        <ClockScreen game={game}/>
        <shortcuts.Sheet commands={commands} class="wide-only"/>
      }
      none => <SetupScreen/>
    }
    <EntryDialog/>
    <UndoDialog/>
    <dialog.ConfirmDialog/>
    <toasts.ToastList/>
  </div>
}
