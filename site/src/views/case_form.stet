// The part of the form in which the host enters her chips.
import icons { Icon }
import widgets/toasts
import ../rules/chips { Color }
import ../rules/form { Row }
import ../rules/numbers { whole_number }
import ../rules/presets { Preset }
import ../state/setup
import ./chip { Chip }

fn use_preset(preset: Preset) {
  replace_rows(preset.rows(), "Your case was replaced by the {preset.label}.")
}

// The host may have counted her chips by hand, so a stray click mustn't lose them, even on Undo.
action replace_rows(rows: List<Row>, notice: Text) {
  overlap if running

  before = copy setup.form.rows
  setup.change(it => it.rows = copy rows)
  if Preset.all.any(preset => preset.rows() == before) { return }
  if await toasts.show_with_button(notice, "Undo") {
    replace_rows(before, "Your case was put back as it was.")
  }
}

action remove(row: Row, position: Size) {
  overlap if running

  setup.change(it => it.rows.retain(other => other.color != row.color))
  if await toasts.show_with_button("The {row.color.name} chips were removed.", "Undo") {
    setup.change(it => it.put_back(row, position))
  }
}

pub view CaseForm() {
  <section class="panel" tabindex="-1">
    <header>
      <h2>"Your case"</h2>
      <div class="segmented" role="group" aria-label="Start from a common set">
        for preset in Preset.all {
          <button aria-pressed={setup.form.rows == preset.rows()} on.click={use_preset(preset)}>
            {preset.label}
          </button>
        }
      </div>
    </header>
    <div class="case">
      <div class="case-row eyebrow" aria-hidden="true">
        <span></span><span>"Color"</span><span>"Value"</span><span>"Count"</span>
      </div>
      for position, row in setup.form.rows key position { <CaseRow position={position} row={row}/> }
    </div>
    <button
      class="add"
      disabled={setup.form.rows.size >= chips.max_colors}
      on.click={setup.change(it => it.add_row())}
    >
      <Icon name={icons.plus}/>"Add a color"
    </button>
  </section>
}

view CaseRow(position: Size, row: Row) {
  <div class="case-row">
    <Chip color={row.color} value={whole_number(row.value)}/>
    <select
      aria-label="Color {position + 1}"
      value={row.color}
      on.change={setup.change(it => it.set_color(position, value))}
    >
      for color in Color.all { <option value={color.name}>{color.name}</option> }
    </select>
    <input
      aria-label="Value of {row.color.name}"
      inputmode="numeric"
      value={row.value}
      on.input={setup.change(it => it.rows[position].value = copy value)}
    />
    <input
      aria-label="Count of {row.color.name}"
      inputmode="numeric"
      value={row.count}
      on.input={setup.change(it => it.rows[position].count = copy value)}
    />
    // The key makes the next row's button a new one, which the rest of a double click can't press.
    <button
      key={row.color}
      class="ghost icon"
      aria-label="Remove {row.color.name}"
      on.click={remove(row, position)}
    >
      <Icon name={icons.x}/>
    </button>
  </div>
}
