// Announces the next level's blinds, and lets the host set them herself.
import ../rules/blinds { SmallBlind }
import ../rules/game { Game, Level }
import ../rules/numbers { whole_number }
import ../rules/plan { PlannedLevel }
import ../state/tonight
import ./words { blind_refusal_text, blinds_text, host_mark }

pub view NextBlinds(game: Game) {
  // While the form is open, these are the levels that had begun when it was opened.
  var editing_after: List<Level>? = none

  fn close() {
    @editing_after = none
    Window.focus("change-blinds")
  }

  fn clear() {
    tonight.let_clock_choose(game.levels)
    close()
  }

  next = tonight.coming.first()

  <div class="next-blinds">
    <div class="row">
      <div class="row" role="status">
        match game.phase {
          // A break has them in large figures above this.
          :resting => {}
          // The clock's own blinds depend on how the exchange ends, so they aren't announced.
          :exchanging(_) if game.host_blind is none => {
            <p class="muted">"The clock will choose the next blinds."</p>
          }
          else => <p class="next">{announcement(next)}</p>
        }
        if next?.is_set_by_host == true { <span class="badge primary">{host_mark}</span> }
      </div>
      if next is some(level) {
        <button id="change-blinds" on.click={@editing_after = game.levels}>"Change"</button>
        if level.is_set_by_host {
          <button on.click={clear()}>"Let the clock choose"</button>
        }
      }
    </div>
    if @editing_after is some(shown) {
      <BlindsForm key={shown.size} game={game} shown={shown} on.close={close()}/>
    }
  </div>
}

fn announcement(next: PlannedLevel?) -> Text {
  match next {
    some(level) if level.follows_break => "Next: a break, then {blinds_text(level.small_blind)}"
    some(level) => "Next: {blinds_text(level.small_blind)}"
    none => "These blinds stay until someone wins."
  }
}

view BlindsForm(game: Game, shown: [Level], on.close) {
  var typed = ""

  // An amount is judged only once it has been entered, since 1 may be on its way to 100.
  var is_entered = false
  live amount = SmallBlind.of(whole_number(@typed) else 0)
  live is_too_late = not game.is_still_to_follow(shown, tonight.now)
  live advice = if @is_too_late {
    some(blind_refusal_text(:too_late, shown))
  } else if @is_entered {
    advice_for(@typed, game, shown, tonight.now)
  } else {
    none
  }

  live questioned = match @amount {
    some(small_blind) if @is_entered and @advice is none and game.is_jump(small_blind) => @amount
    else => none
  }

  fn set(confirmed: SmallBlind? = none) {
    @is_entered = true
    small_blind = @amount else return
    if tonight.set_next_blind(small_blind, shown, confirmed) { on.close() }
  }

  <form class="set-blinds" on.submit={set()} on.keydown.escape={on.close()}>
    <label>
      "Small blind for level {shown.size + 1}"
      <input
        inputmode="numeric"
        autocomplete="off"
        autofocus
        aria-invalid={@advice is not none}
        value={edit @typed}
        on.input={@is_entered = false}
      />
    </label>
    if @advice is some(line) { <p class="refusal" role="alert">{line}</p> }
    if @questioned is some(jump) {
      <p class="refusal" role="alert">{jump_text(game, jump)}</p>
    } else {
      <p class="typed-blinds" role="status">
        if @amount is some(small_blind) { {blinds_text(small_blind)} }
      </p>
    }
    if @amount is some(small_blind) and keeps_small_chips(small_blind, game, shown, tonight.now) {
      <p class="muted">"The break won't retire the small chips that are needed to pay these."</p>
    }
    <div class="row">
      <button class="primary" disabled={@is_too_late}>"Set"</button>
      <button type="button" on.click={on.close()}>"Cancel"</button>
    </div>
    // This is neither where Set was nor what Enter presses, so repeating a press can't confirm.
    if @questioned is some(jump) {
      <button type="button" class="anyway" on.click={set(confirmed: jump)}>"Set anyway"</button>
    }
  </form>
}

fn jump_text(game: Game, small_blind: Int) -> Text {
  (from, to) = (blinds_text(game.small_blind()), blinds_text(small_blind))
  "That's a jump from {from} to {to}. Blinds can't be lowered once they begin."
}

// Whether setting this would hold back an exchange that's in the schedule.
fn keeps_small_chips(small_blind: Int, game: Game, shown: [Level], now: Moment) -> Bool {
  next = game.coming_levels(now).first() else return false
  game.blind_refusal(small_blind, shown, now) is none and small_blind % next.smallest_chip != 0
}

// Says what to type instead, if this can't be set.
fn advice_for(typed: Str, game: Game, shown: [Level], now: Moment) -> Text? {
  if is_too_large(typed) {
    return "That's too large for the clock to count. Type a smaller amount."
  }

  amount = whole_number(typed) else return "Type a whole number, such as {example(game, now)}."
  blind_refusal_text(try game.blind_refusal(amount, shown, now), shown)
}

fn is_too_large(typed: Str) -> Bool {
  digits = typed.trim().replace(",", "")
  if digits.is_empty() or not digits.bytes.all(byte => byte.is_digit()) { return false }
  amount = digits.to_int() else return true
  amount > 0 and SmallBlind.of(amount) is none
}

fn example(game: Game, now: Moment) -> Text {
  (game.coming_levels(now).first()?.small_blind else game.small_blind()).with_commas()
}
