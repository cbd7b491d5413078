// The list in which the host marks who is out.
import ../rules/roster { Roster }
import ../state/tonight
import ./words { ordinal }

// The rows never move, and "Bring back" isn't drawn where "Knock out" was, so the second half of a
// double click does nothing.
pub view Players(roster: Roster) {
  <section class="panel">
    <h2>"Players"</h2>
    <ul class="seats">
      for seat, name in roster.names key seat {
        <li tabindex="-1" class.out={roster.place(seat) is not none}>
          <span class="name">{name}</span>
          if roster.place(seat) is some(place) {
            <button
              class="ghost small"
              aria-label="Bring back {name}"
              on.click={tonight.change((it, now) => it.bring_back(seat, now))}
            >
              "Bring back"
            </button>
            <span class="place">{ordinal(place)}</span>
          } else {
            <button
              class="knock-out"
              aria-label="Knock out {name}"
              on.click={tonight.change((it, now) => it.knock_out(seat, now))}
            >
              "Knock out"
            </button>
          }
        </li>
      }
    </ul>
  </section>
}
