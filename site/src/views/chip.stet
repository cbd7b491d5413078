// Pictures of chips.
import ../rules/chips { Color, Pile }
import ./words { pile_text }

const chips_in_a_column = 10
const most_chips_drawn = 60

// A chip from above, with its value on its face.
pub view Chip(color: Color, value: Int?) {
  face = value.map(amount => short_amount(amount)) else ""

  <svg class="token {color.name}" viewBox="-24 -24 48 48" aria-hidden="true">
    <circle class="clay" r="23.5"/>
    <circle class="spots" r="20" stroke-width="6" pathLength="18" stroke-dasharray="1 2"/>
    <circle class="inlay" r="14"/>
    <text font-size={if face.size <= 3 { 13 } else { 42 / face.size }}>
      {face}
    </text>
  </svg>
}

fn short_amount(amount: Int) -> Text {
  if amount >= 1000 and amount % 1000 == 0 { "{amount / 1000}K" } else { "{amount}" }
}

// Each pile from the side, with its count under it.
pub view Piles(piles: [Pile], label: Str) {
  <ul class="piles" aria-label={label}>
    for pile in piles key pile.value {
      <li>
        <Columns pile={pile}/>
        <span class="pile-count">{pile_text(pile)}</span>
        <small>"{pile.value.with_commas()} each"</small>
      </li>
    }
  </ul>
}

view Columns(pile: Pile) {
  drawn = min(pile.count, most_chips_drawn)

  <div class="chip-columns {pile.color.name}" aria-hidden="true">
    for column in 0..drawn.ceil_div(chips_in_a_column) {
      <Column height={min(drawn - column * chips_in_a_column, chips_in_a_column)}/>
    }
  </div>
}

view Column(height: Int) {
  <svg viewBox="-31 {-12 - 7 * height} 62 {24 + 7 * height}">
    for i in 0..height {
      <g class="layer" transform="translate(0 {-7 * i})">
        <path class="clay" d="M-30 -7v7a30 11 0 0 0 60 0v-7z"/>
        // Each chip is turned a little, as in a stack that was made by hand.
        <path
          class="spots"
          d="M-28 -2.5a28 10 0 0 0 56 0"
          stroke-width="5"
          stroke-dasharray="7 16"
          stroke-dashoffset={i * i * 5 + i * 3}
        />
      </g>
    }
    <g transform="translate(0 {-7 * height}) scale(1 0.367)">
      <circle class="clay" r="30"/>
      <circle class="spots" r="26" stroke-width="7" pathLength="18" stroke-dasharray="1 2"/>
      <circle class="inlay" r="16"/>
    </g>
  </svg>
}
