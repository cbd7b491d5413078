// Announces the next level's blinds, and lets the host set them herself.
import ../rules/blinds { SmallBlind }
import ../rules/game { Game, Level }
import ../rules/plan { PlannedLevel }
import ../rules/typed_blinds
import ../state/tonight
import ./words { blind_refusal_text, blinds_text, host_mark }

pub view NextBlinds(game: Game) {
  // While the form is open, these are the levels that had begun when it was opened.
  var editing_after: List<Level>? = none

  fn close() {
    @editing_after = none
    Window.focus("change-blinds")
  }

  fn clear() {
    tonight.let_clock_choose(game.levels)
    close()
  }

  next = tonight.coming.first()

  <div class="next-blinds">
    <div class="row">
      <div class="row" role="status">
        match game.phase {
          // A break has them in large figures above this.
          :resting => {}
          // The clock's own blinds depend on how the exchange ends, so they aren't announced.
          :exchanging(_) if game.host_blind is none => {
            <p class="muted">"The clock will choose the next blinds."</p>
          }
          else => <p class="next">{announcement(next)}</p>
        }
        if next?.is_set_by_host == true { <span class="badge primary">{host_mark}</span> }
      </div>
      if next is some(level) {
        <button id="change-blinds" on.click={@editing_after = game.levels}>"Change"</button>
        if level.is_set_by_host {
          <button on.click={clear()}>"Let the clock choose"</button>
        }
      }
    </div>
    if @editing_after is some(shown) {
      <BlindsForm key={shown.size} game={game} shown={shown} on.close={close()}/>
    }
  </div>
}

fn announcement(next: PlannedLevel?) -> Text {
  match next {
    some(level) if level.follows_break => "Next: a break, then {blinds_text(level.small_blind)}"
    some(level) => "Next: {blinds_text(level.small_blind)}"
    none => "These blinds stay until someone wins."
  }
}

view BlindsForm(game: Game, shown: [Level], on.close) {
  var typed = ""
  var is_entered = false
  live judged = typed_blinds.judge(@typed, @is_entered, game, shown, tonight.now)

  // The saved game has the last word, since this tab may have fallen behind it.
  fn set(confirmed: SmallBlind? = none) {
    @is_entered = true
    small_blind = @judged.amount else return
    if tonight.set_next_blind(small_blind, shown, confirmed) { on.close() }
  }

  <form class="set-blinds" on.submit={set()} on.keydown.escape={on.close()}>
    <label>
      "Small blind for level {shown.size + 1}"
      <input
        inputmode="numeric"
        autocomplete="off"
        autofocus
        aria-invalid={@judged.verdict is :refused(_)}
        value={edit @typed}
        on.input={@is_entered = false}
      />
    </label>
    if @judged.verdict is :refused(reason) {
      <p class="refusal" role="alert">{blind_refusal_text(reason, shown)}</p>
    }
    if @judged.verdict is :questioned(jump) {
      <p class="refusal" role="alert">{jump_text(game, jump)}</p>
    } else {
      <p class="typed-blinds" role="status">
        if @judged.amount is some(small_blind) { {blinds_text(small_blind)} }
      </p>
    }
    if @judged.keeps_small_chips {
      <p class="muted">"The break won't retire the small chips that are needed to pay these."</p>
    }
    <div class="row">
      <button class="primary" disabled={@judged.verdict is :refused(:too_late)}>"Set"</button>
      <button type="button" on.click={on.close()}>"Cancel"</button>
    </div>
    // This is neither where Set was nor what Enter presses, so repeating a press can't confirm.
    if @judged.verdict is :questioned(jump) {
      <button type="button" class="anyway" on.click={set(confirmed: jump)}>"Set anyway"</button>
    }
  </form>
}

fn jump_text(game: Game, small_blind: Int) -> Text {
  (from, to) = (blinds_text(game.small_blind()), blinds_text(small_blind))
  "That's a jump from {from} to {to}. Blinds can't be lowered once they begin."
}
