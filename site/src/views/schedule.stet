// The table of the running level and all that's planned after it.
import fields
import locale
import extra/data_table
import ../rules/game { Game }
import ../rules/plan { PlannedLevel }
import ./words { blinds_text, chips_name, host_mark }

data Line {
  id: Text,
  starts: Text,
  stage: Text,
  detail: Text,
  is_break: Bool = false,
  is_set_by_host: Bool = false,
}

Line is fields.Fields

fn lines_for(game: Game, coming: [PlannedLevel]) -> List<Line> {
  var lines = List<Line>(), smallest_chip = game.bank.smallest_chip()
  if game.phase is :playing {
    lines.push(level_line(game.levels.size, "Now", game.small_blind()))
  }

  for i, level in coming {
    if level.follows_break { lines.push(break_line(game, smallest_chip, level, i)) }
    line =
      level_line(game.levels.size + i + 1, locale.moment_time(level.starts_at), level.small_blind)
    lines.push(Line { ..line, is_set_by_host: level.is_set_by_host })
    smallest_chip = level.smallest_chip
  }

  lines
}

fn level_line(number: Int, starts: Str, small_blind: Int) -> Line {
  Line { id: "level {number}", starts, stage: "{number}", detail: blinds_text(small_blind) }
}

fn break_line(game: Game, smallest_before: Int, next: PlannedLevel, position: Int) -> Line {
  retiring = game.bank.stocks.filter(stock => smallest_before <= stock.value < next.smallest_chip)
  Line {
    id: "break {position}",
    starts: locale.moment_time(next.starts_at - game.evening.break_length()),
    stage: "Break",
    detail: if retiring.is_empty() {
      ""
    } else {
      "Retire {retiring.map(chips_name).join(" and ")}"
    },
    is_break: true,
  }
}

pub view Schedule(game: Game, coming: [PlannedLevel]) {
  live columns = [
    data_table.column("starts", "Starts", sortable: false),
    data_table.column("stage", "Level", sortable: false),
    data_table.column("detail", "Blinds", sortable: false, cell_class: "wrap"),
  ]

  live table = data_table.table(
    lines_for(game, coming),
    line => line.id,
    @columns,
    data_table.Query { page_size: 200 },
  )

  <data_table.Table table={@table} label="Schedule" class="schedule" cards={false}>
    view cell(line, field) {
      <span class.on-break={line.is_break}>{@table.cell_text(line, field)}</span>
      if line.is_set_by_host and field == "detail" {
        " " <span class="badge primary">{host_mark}</span>
      }
    }
  </data_table.Table>
}
