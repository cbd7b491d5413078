// Draws the big blind through the evening, with a bar for each level and a gap for each break.
import locale
import ../rules/blinds { big_blind }
import ../rules/game { Game, Level }

const plot_width = 400.0
const plot_height = 300.0

// Where times and blinds go in the drawing.
type Scale { from: Moment, to: Moment, top_blind: Int }

fn Scale.x(self, at: Moment) -> F64 {
  (plot_width * (at - @from).float_seconds() / (@to - @from).float_seconds()).round_to(1)
}

fn Scale.height(self, small_blind: Int) -> F64 {
  (plot_height * F64(small_blind) / F64(@top_blind)).round_to(1)
}

fn scale_for(game: Game, levels: [Level]) -> Scale {
  var scale = Scale { from: game.evening.start, to: game.evening.finish, top_blind: 1 }
  for level in game.opening.levels + levels {
    scale.to = max(scale.to, level.starts_at + game.evening.level_length())
    scale.top_blind = max(scale.top_blind, level.small_blind)
  }

  scale
}

pub view Chart(game: Game, now: Moment) {
  live levels = game.all_levels(now)
  live scale = scale_for(game, @levels)
  live has_changed = @levels != game.opening.levels

  length = game.evening.level_length()

  <figure class="chart">
    <svg
      viewBox="-4 {-plot_height - 18.0} {plot_width + 8.0} {plot_height + 42.0}"
      role="img"
      aria-label="The big blind through the evening"
    >
      <Axes scale={@scale} finish={game.evening.finish}/>
      for i, level in @levels key i {
        left = @scale.x(level.starts_at)
        height = @scale.height(level.small_blind)
        <rect
          class="bar {status(game, i)}"
          x={left}
          y={-height}
          width={@scale.x(level.starts_at + length) - left}
          height={height}
          rx="2"
        />
      }
      if @has_changed {
        for i, level in game.opening.levels key i {
          y = -@scale.height(level.small_blind)
          <line
            class="opening"
            x1={@scale.x(level.starts_at)}
            x2={@scale.x(level.starts_at + length)}
            y1={y}
            y2={y}
          />
        }
      }
    </svg>
    <figcaption>
      <span class="played">"Played"</span>
      <span class="running">"Running"</span>
      <span class="planned">"Planned"</span>
      if @has_changed { <span class="opening">"Opening plan"</span> }
    </figcaption>
  </figure>
}

fn status(game: Game, position: Int) -> Literal {
  if position >= game.levels.size { return "planned" }
  if position == game.levels.size - 1 and game.phase is :playing { "running" } else { "played" }
}

view Axes(scale: Scale, finish: Moment) {
  top = big_blind(scale.top_blind)
  finish_x = scale.x(finish)

  <g class="axes">
    <line x2={plot_width} y1={-plot_height} y2={-plot_height}/>
    <text y={-plot_height - 5.0}>"{top.with_commas()} big blind"</text>
    <line x2={plot_width} y1={-plot_height / 2.0} y2={-plot_height / 2.0}/>
    <text y={-plot_height / 2.0 - 5.0}>{(top / 2).with_commas()}</text>
    // The start's label gives way if the finish's would run into it.
    if finish_x > plot_width / 3.0 { <text y="20">{locale.moment_time(scale.from)}</text> }
    <line class="finish" x1={finish_x} x2={finish_x} y2="8"/>
    <text x={finish_x + 4.0} y="20" text-anchor="end">{locale.moment_time(finish)}</text>
  </g>
}
