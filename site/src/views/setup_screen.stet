// The first screen, which shows what the form would deal as it's filled in.
import icons { Icon }
import ../rules/bank { Bank }
import ../rules/chips
import ../rules/deal
import ../rules/entries { Terms, most_stacks_counted }
import ../rules/form { Form }
import ../rules/game { Game }
import ../rules/pace
import ../state/setup
import ../state/tonight
import ./case_form { CaseForm }
import ./chip { Piles }
import ./evening_form { EveningForm }
import ./outlook { Outlook }
import ./words { no_exchange_warning }

type Preview = ready(Game) | blocked(advice: Text)

fn preview_of(form: Form, start: Moment) -> Preview {
  game = {
    dealt = form.bank()
    Game(dealt, form.player_names(), form.evening(start), entry_terms: form.entry_terms(dealt))
  } catch problem {
    return :blocked(problem.advice)
  }

  :ready(game)
}

pub view SetupScreen() {
  live this_minute = tonight.now.round_down(1m)
  live preview = preview_of(setup.form, @this_minute)

  task freshen_form {
    run while setup.form.finish <= tonight.now

    now = Clock.now()
    setup.change(it => it.freshen(now))
  }

  <main class="setup">
    <hgroup>
      <h1>"Poker night, over by bedtime."</h1>
      <p>
        "Say what's in your case and when everyone wants to go home. The clock deals the stacks, steers the blinds as players drop out, and walks you through retiring the small chips."
      </p>
    </hgroup>
    <div class="panels"><EveningForm/><CaseForm/></div>
    <div class="panels">
      match @preview {
        :ready(game) => {
          <StartingStack game={game}/>
          <Outlook game={game} now={@this_minute}>
            <p class="muted">"{game.evening.level_minutes} minutes each"</p>
          </Outlook>
        }
        :blocked(advice) => <section class="panel blocked">
          <h2>"Not ready to deal"</h2><p role="alert">{advice}</p>
        </section>
      }
    </div>
  </main>
}

view StartingStack(game: Game) {
  stack = deal.starting_stack(game.bank)

  <section class="panel">
    <header>
      <h2>"Give each player {chips.worth(stack).with_commas()}"</h2>
      <p class="muted">"{deal.opening_depth(game.bank)} big blinds"</p>
    </header>
    <div class="felt"><Piles piles={stack} label="Starting stack"/></div>
    if game.entry_terms is some(terms) { <StacksLeft terms={terms} dealt={game.bank}/> }
    if game.bank.is_too_bare_to_exchange() {
      <p class="bare muted">{no_exchange_warning(game.bank)}</p>
    }
    if game.opening.levels.last() is some(last)
        and pace.is_likely_to_run_late(game.bank.worth(), last.small_blind) {
      <p class="late" role="alert">
        "This game is likely to run late. Choose shorter levels or a later time to go home."
      </p>
    }
    <div class="row start">
      <button class="primary large" on.click={tonight.start(game)}>
        <Icon name={icons.play}/>"Start the clock"
      </button>
      <button class="large" on.click={tonight.start(game, is_rehearsal: true)}>
        <Icon name={icons.fast_forward}/>"Rehearse it first"
      </button>
    </div>
  </section>
}

view StacksLeft(terms: Terms, dealt: Bank) {
  count = terms.stacks_left(dealt)
  at_least = if count == most_stacks_counted { "at least " } else { "" }

  <p class="stacks-left">
    "Enough left for {at_least}{count.with_noun("more stack", "more stacks")}"
  </p>
}
