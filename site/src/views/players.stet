// The list in which the host marks who is out, and lets players in.
import ../rules/entries { Refusal }
import ../rules/game { Game }
import ../state/tonight
import ./entry_dialog { propose }
import ./words { ordinal, rebuys_text, refusal_text }

pub view Players(game: Game) {
  <section class="panel" tabindex="-1">
    <header>
      <h2>"Players"</h2>
      if game.entry_terms is some(terms) {
        <p class="entries muted" role="status">
          if game.are_entries_open() {
            "Entries open through level {terms.last_level}"
          } else {
            {refusal_text(:closed)}
          }
        </p>
      }
    </header>
    <ul class="seats" class.has-entries={game.entry_terms is not none}>
      for seat, name in game.roster.names key seat { <Seat game={game} seat={seat} name={name}/> }
    </ul>
    if game.are_entries_open() { <AddPlayer key={game.bank.players} game={game}/> }
  </section>
}

// The rows never move, and neither "Bring back" nor "Rebuy" is drawn where "Knock out" was, so the
// second half of a double click does nothing.
view Seat(game: Game, seat: Size, name: Str) {
  rebuys = game.roster.rebuy_count(seat)

  <li tabindex="-1" class.out={game.roster.place(seat) is not none}>
    <span class="who">
      <span class="name">{name}</span>
      if rebuys > 0 { <small class="rebuys">{rebuys_text(rebuys)}</small> }
    </span>
    if game.roster.place(seat) is some(place) {
      <span class="ways-back">
        <button
          class="ghost small"
          aria-label="Bring back {name}"
          on.click={tonight.change((it, now) => it.bring_back(seat, now))}
        >
          "Bring back"
        </button>
        if game.are_entries_open() {
          <button
            class="small"
            aria-label="Rebuy {name}"
            disabled={game.obstacle(:rebuy(seat)) is not none}
            on.click={propose(game, :rebuy(seat))}
          >
            "Rebuy"
          </button>
        }
      </span>
      <span class="place">{ordinal(place)}</span>
    } else {
      <button
        class="knock-out"
        aria-label="Knock out {name}"
        on.click={tonight.change((it, now) => it.knock_out(seat, now))}
      >
        "Knock out"
      </button>
    }
  </li>
}

view AddPlayer(game: Game) {
  var typed = ""
  live name = game.roster.newcomer_name(@typed)

  // A name is judged only once it has been entered, since "Al" may be on its way to "Alex".
  live hold_up: Refusal? = match game.obstacle(:late_arrival(@name)) {
    some(:name_taken) | none => none
    some(refusal) => refusal
  }

  <form class="add-player" on.submit={propose(game, :late_arrival(@name))}>
    <input
      aria-label="Late arrival's name"
      placeholder="Name, if you like"
      autocomplete="off"
      disabled={@hold_up is not none}
      value={edit @typed}
    />
    <button disabled={@hold_up is not none}>"Add a player"</button>
  </form>
  if @hold_up is some(refusal) { <p class="muted">{refusal_text(refusal)}</p> }
}
