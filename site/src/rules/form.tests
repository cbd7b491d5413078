import ./presets { Preset }
import ./samples { minute }

fn filled_in() -> Form {
  Form { rows: Preset.tournament.rows(), finish: minute(240), planned_at: minute(0) }
}

test "each preset deals for the usual sizes of table" {
  form = Form {
    ..filled_in(),
    rows: each(Preset.starter, Preset.classic, Preset.tournament).rows(),
    players: "{each(2..=10)}",
  }

  expect deal.opening_depth(form.bank()) >= 50
}

test "a case that won't go round is told which value is in the way, if one is" {
  (red, remedy) = each(
    ("25", "give the red chips a value that 10s can make change for"),
    ("5000", "bring the values closer together"),
  )

  rows = [
    Row { color: :white, value: "10", count: "100" },
    Row { color: :red, value: red, count: "100" },
  ]
  advice = {
    _ = Form { ..filled_in(), rows }.bank()
    ""
  } catch problem {
    problem.advice
  }

  expect advice == "There aren't enough small chips for 8 players. Add some, or {remedy}."
}

test "names are trimmed, and the rest of the players go by their seats" {
  form = Form { ..filled_in(), players: "4", names: " Ada ,, Bo\nCy," }
  expect form.player_names() == ["Ada", "Bo", "Cy", "Seat 4"]
}

test "a finish that has passed gives way to one about four hours off" {
  var form = filled_in()
  form.freshen(minute(1010))
  expect form.finish == minute(1260)
}

test "stacks stay as they were after a short wait or a long one" {
  var form = filled_in()
  form.freshen(minute(50))
  expect form == filled_in()
  form.freshen(minute(120))
  expect form.finish == minute(240) and form.bank().worth() == 8 * 5000
}

test "whenever a form is found with its finish gone by, a game can start from it" (late: u32) {
  var form = filled_in()
  now = form.finish + 1s * Int(late)
  form.freshen(now)
  expect form.evening(now) succeeds
  expect form.bank() == filled_in().bank()
}

test "no two rows have the same color" {
  var form = Form { rows: Preset.starter.rows() }
  form.add_row()
  form.set_color(0, :blue)
  expect form.rows.map(row => row.color) == [:blue, :red, :white, :green]
}

test "a row is put back in its place, with a spare color if its own has been taken" {
  var form = filled_in()
  black = form.rows.remove(1)
  form.put_back(black, 1)
  expect form == filled_in()

  form.rows = [Row { color: :black }]
  form.put_back(black, 3)
  expect form.rows == [Row { color: :black }, Row { ..black, color: :white }]
}
