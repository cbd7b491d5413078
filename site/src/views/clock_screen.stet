// The screen that stays up all evening. Its top half is meant to be read from across the room.
import icons { Icon }
import locale
import ../rules/game { Game }
import ../state/tonight
import ./chip { Chip }
import ./dial { Dial }
import ./exchange_panel { ExchangePanel }
import ./next_blinds { NextBlinds }
import ./outlook { Outlook }
import ./players { Players }
import ./words { blinds_text, countdown }

pub view ClockScreen(game: Game) {
  stage = if game.phase is :playing { blinds_text(game.small_blind()) } else { "Break" }

  <title>"{countdown(game.timer.time_left(tonight.now))} · {stage}"</title>
  <main class="panels">
    if tonight.is_rehearsal { <RehearsalBar game={game}/> }
    <div class="stage">
      <div class="clock">
        <Dial game={game}/>
        <Controls game={game}/>
        if game.is_paused_for_entries {
          <p class="last-entries" role="alert">"Paused for last entries"</p>
        }
      </div>
      <div class="panels">
        <div class="board">
          if game.phase is not :exchanging(_) { <Blinds game={game}/> }
          // This is drawn in one place all evening, so that its form outlasts any change of phase.
          <NextBlinds game={game}/>
          if game.phase is not :exchanging(_) { <Figures game={game}/> }
        </div>
        if game.phase is :exchanging(exchange) {
          <ExchangePanel key={game.levels.size} game={game} exchange={exchange}/>
        }
      </div>
    </div>
    <div class="desk" class.has-entries={game.entry_terms is not none}>
      <Players game={game}/>
      <Outlook game={game} now={tonight.now}>
        <div class="row">
          <MoveFinish game={game} shift={-15m} label="Finish 15 min sooner"/>
          <MoveFinish game={game} shift={15m} label="15 min later"/>
        </div>
      </Outlook>
    </div>
  </main>
}

view RehearsalBar(game: Game) {
  <div class="row rehearsal">
    <p>
      "This is a rehearsal, and it's {locale.moment_time(tonight.now)}. Skip ahead, knock someone out, and watch the plan bend."
    </p>
    <button class="primary" disabled={game.phase is :exchanging(_)} on.click={tonight.skip_ahead()}>
      <Icon name={icons.fast_forward}/>"Skip ahead"
    </button>
  </div>
}

view MoveFinish(game: Game, shift: Duration, label: Str) {
  <button
    disabled={not game.can_move_finish(shift, tonight.now)}
    on.click={tonight.move_finish(shift)}
  >
    {label}
  </button>
}

view Controls(game: Game) {
  <div class="row controls">
    <button class="large" class.primary={game.timer.is_paused()} on.click={tonight.toggle_pause()}>
      if game.timer.is_paused() {
        <Icon name={icons.play}/>"Resume"
      } else {
        <Icon name={icons.pause}/>"Pause"
      }
    </button>
    if game.phase is :resting and tonight.coming.first() is some(next) {
      <button class="large" on.click={tonight.end_break(next.small_blind, game.levels)}>
        "End the break"
      </button>
    }
  </div>
}

view Blinds(game: Game) {
  next = tonight.coming.first()
  is_playing = game.phase is :playing
  shown = blinds_text(
    if is_playing { game.small_blind() } else { next?.small_blind else game.small_blind() }
  )

  <div role="status">
    <p class="eyebrow">
      if is_playing { "Blinds" } else { "After the break" }
    </p>
    <p class="blinds" style.font-size="{min(180 / shown.size, 19)}cqi">{shown}</p>
  </div>
}

view Figures(game: Game) {
  players_left = game.roster.players_left()

  <dl class="figures">
    <div><dt class="eyebrow">"Players"</dt><dd>"{players_left} of {game.bank.players}"</dd></div>
    <div>
      <dt class="eyebrow">"Average stack"</dt>
      <dd>{(game.bank.worth() / players_left).with_commas()}</dd>
    </div>
    <div><dt class="eyebrow">"Home by"</dt><dd>{locale.moment_time(game.evening.finish)}</dd></div>
    <div>
      <dt class="eyebrow">"In play"</dt>
      <dd class="in-play">
        for stock in game.bank.stocks key stock.value {
          <Chip color={stock.color} value={stock.value}/>
          <span class="sr-only">"{stock.color.name} {stock.value}"</span>
        }
      </dd>
    </div>
  </dl>
}
