// The list in which the host marks who is out, and lets players in.
import icons { Icon }
import ../rules/entries { Entrant, Entry, EntryRefusal }
import ../rules/game { Game }
import ../state/focus
import ../state/tonight
import ./entry_dialog { propose }
import ./undo_dialog { ask_to_undo }
import ./words { entry_name, entry_refusal_text, ordinal, rebuys_text }

pub view Players(game: Game) {
  <section class="panel" tabindex="-1">
    <header>
      <h2>"Players"</h2>
      if game.entry_terms is some(terms) {
        <p class="entries muted" role="status">
          if game.are_entries_open() {
            "Entries open through level {terms.last_level}"
          } else {
            {entry_refusal_text(:closed)}
          }
        </p>
      }
    </header>
    <ul class="seats" class.has-entries={game.entry_terms is not none}>
      for seat, name in game.roster.names key seat { <Seat game={game} seat={seat} name={name}/> }
    </ul>
    if game.entry_terms is not none { <AddPlayer key={game.bank.players} game={game}/> }
    if game.undoable.last() is some(entry) {
      <UndoEntry entry={entry} game_start={game.evening.start}/>
    }
  </section>
}

// The rows never move, and neither "Bring back" nor "Rebuy" is drawn where "Knock out" was, so the
// second half of a double click does nothing.
view Seat(game: Game, seat: Size, name: Str) {
  rebuys = game.roster.rebuy_count(seat)

  <li tabindex="-1" class.out={game.roster.place(seat) is not none}>
    <span class="who">
      <span class="name">{name}</span>
      if rebuys > 0 { <small class="rebuys">{rebuys_text(rebuys)}</small> }
    </span>
    if game.roster.place(seat) is some(place) {
      <span class="ways-back">
        <button
          class="ghost small"
          aria-label="Bring back {name}"
          on.click={tonight.bring_back(seat)}
        >
          "Bring back"
        </button>
        if game.are_entries_open() {
          <button
            class="small"
            aria-label="Rebuy {name}"
            disabled={game.obstacle(:rebuy(seat)) is not none}
            on.click={propose(game, :rebuy(seat))}
          >
            "Rebuy"
          </button>
        }
      </span>
      <span class="place">{ordinal(place)}</span>
    } else {
      <button class="knock-out" aria-label="Knock out {name}" on.click={tonight.knock_out(seat)}>
        "Knock out"
      </button>
    }
  </li>
}

// A refusal is shown under the field, since a phone's keyboard would cover a toast.
view AddPlayer(game: Game) {
  var typed = ""

  // A name is judged only once it has been entered, since "Al" may be on its way to "Alex".
  var entered: Text? = none
  live name = game.roster.newcomer_name(@typed)
  live refusal = refusal_for(game, :late_arrival(@name))
  live is_held_up = @refusal is some(:closed | :exchanging | :table_full)

  // The field is neither removed nor disabled while she's in it, or her keys would go elsewhere.
  live field = focus.field(".add-player input")

  fn ask() {
    @entered = @name
    if @refusal is none { propose(game, :late_arrival(@name)) }
  }

  if not game.are_entries_open() and not @field.is_in_use { return }

  <form class="add-player" on.submit={ask()}>
    <input
      aria-label="Late arrival's name"
      placeholder="Name, if you like"
      autocomplete="off"
      disabled={@is_held_up and not @field.is_in_use}
      value={edit @typed}
      on.focus={@field.enter()}
      on.blur={@field.leave()}
    />
    <button disabled={@is_held_up}>"Add a player"</button>
  </form>
  if @refusal is some(reason) {
    if @is_held_up {
      <p class="muted">{entry_refusal_text(reason)}</p>
    } else if @entered == @name {
      <p class="refusal" role="alert">{entry_refusal_text(reason)}</p>
    }
  }
}

fn refusal_for(game: Game, entrant: Entrant) -> EntryRefusal? {
  _ = game.offer(entrant) catch refusal { return refusal }
  none
}

view UndoEntry(entry: Entry, game_start: Moment) {
  <button class="ghost undo" on.click={ask_to_undo(entry, game_start)}>
    <Icon name={icons.undo_2}/>"Undo {entry_name(entry)}"
  </button>
}
