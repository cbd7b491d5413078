// Chip sets that are commonly sold, to start the form from.
import ./chips { Color }
import ./form { Row }

pub table Preset | label: Str {
  starter        | "200 set"
  classic        | "300 set"
  tournament     | "500 set"
}

pub fn Preset.rows(self) -> List<Row> {
  match self {
    :starter => [row(:white, 1, 100), row(:red, 5, 50), row(:blue, 25, 50)]
    :classic => [
      row(:white, 5, 100), row(:red, 25, 100), row(:green, 100, 50), row(:black, 500, 50),
    ]
    :tournament => [
      row(:green, 25, 150), row(:black, 100, 150), row(:purple, 500, 100), row(:yellow, 1000, 75),
      row(:orange, 5000, 25),
    ]
  }
}

fn row(color: Color, value: Int, count: Int) -> Row {
  Row { color, value: "{value}", count: "{count}" }
}
