// The part of the form in which the host enters her chips.
import icons { Icon }
import ../rules/chips { Color }
import ../rules/form { Row }
import ../rules/presets { Preset }
import ../state/setup
import ./chip { Chip }

pub view CaseForm() {
  <section class="panel" tabindex="-1">
    <header>
      <h2>"Your case"</h2>
      <div class="segmented" role="group" aria-label="Start from a common set">
        for preset in Preset.all {
          <button
            aria-pressed={setup.form.rows == preset.rows()}
            on.click={setup.change(it => it.rows = preset.rows())}
          >
            {preset.label}
          </button>
        }
      </div>
    </header>
    <div class="case">
      <div class="case-row eyebrow" aria-hidden="true">
        <span></span><span>"Color"</span><span>"Value"</span><span>"Count"</span>
      </div>
      for position, row in setup.form.rows key position { <CaseRow position={position} row={row}/> }
    </div>
    <button
      class="add"
      disabled={setup.form.rows.size >= chips.max_colors}
      on.click={setup.change(it => it.add_row())}
    >
      <Icon name={icons.plus}/>"Add a color"
    </button>
  </section>
}

view CaseRow(position: Size, row: Row) {
  <div class="case-row">
    <Chip color={row.color} value={form.whole_number(row.value)}/>
    <select
      aria-label="Color {position + 1}"
      value={row.color}
      on.change={setup.change(it => it.set_color(position, value))}
    >
      for color in Color.all { <option value={color.name}>{color.name}</option> }
    </select>
    <input
      aria-label="Value of {row.color.name}"
      inputmode="numeric"
      value={row.value}
      on.input={setup.change(it => it.rows[position].value = copy value)}
    />
    <input
      aria-label="Count of {row.color.name}"
      inputmode="numeric"
      value={row.count}
      on.input={setup.change(it => it.rows[position].count = copy value)}
    />
    <button
      class="ghost icon"
      aria-label="Remove {row.color.name}"
      on.click={setup.change(it => it.rows.retain(other => other.color != row.color))}
    >
      <Icon name={icons.x}/>
    </button>
  </div>
}
