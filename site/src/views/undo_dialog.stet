// Asks whether to undo an entry. The page only undoes its own figures, so the host has to be told
// to take the real chips back too, or that they stay where they are.
import widgets/dialog
import ../rules/entries { Entry }
import ../state/tonight { Undo }
import ./words { entry_name, piles_text, undo_refusal_text }

// This stays until the entry is undone or the host closes it, whatever the game does.
var asked: Undo? = none

pub fn ask_to_undo(take entry: Entry, game_start: Moment) { @asked = Undo { entry, game_start } }

fn undo() {
  question = copy @asked else return
  if tonight.undo_entry(question) { @asked = none }
}

pub view UndoDialog() {
  question = @asked else return
  entry = question.entry
  refusal = question.refusal_in(tonight.game)

  <dialog.AlertDialog
    aria-labelledby="undo-title"
    aria-describedby="undo-detail"
    on.close={@asked = none}
  >
    <h2 id="undo-title">"Undo {entry_name(entry)}?"</h2>
    if refusal is some(reason) {
      <p id="undo-detail" class="refusal" role="alert">{undo_refusal_text(reason, entry)}</p>
    } else {
      <p id="undo-detail">
        "{entry.name} got {piles_text(entry.stack)}. Put those back in the case."
      </p>
    }
    <footer>
      <button on.click={@asked = none}>"Cancel"</button>
      <button class="primary" disabled={refusal is not none} on.click={undo()}>"Undo it"</button>
    </footer>
  </dialog.AlertDialog>
}
