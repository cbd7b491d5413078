import ./samples { minute }

fn after_knockouts(seats: [Size]) -> Roster {
  var roster = Roster(["Ada", "Bo", "Cy", "Di"])
  for seat in seats { roster.knock_out(seat, minute(0)) }
  roster
}

fn places(roster: Roster) -> List<Int?> { List.filled_by(4, seat => roster.place(seat)) }

test "the first one out comes last, and can't go out again" {
  expect places(after_knockouts([2, 0, 2])) == [3, none, 4, none]
}

test "bringing a player back moves down those who went out after them" {
  var roster = after_knockouts([2, 0])
  roster.bring_back(2)
  expect places(roster) == [4, none, none, none] and roster.seats_left() == [1, 2, 3]
}

test "the last player wins, and can't be knocked out" {
  expect after_knockouts([2, 0]).winner() is none
  expect after_knockouts([2, 0, 3, 1]).winner() == 1
}
