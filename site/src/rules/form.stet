// What the host enters before the game, as she typed it, and the sense that's made of it.
import json { Json }
import unicode
import ./bank { Bank, PlayerCount }
import ./chips { Color, Count, Pile, Piles, Value }
import ./deal
import ./entries { LastLevel, Terms }
import ./game
import ./numbers { whole_number }
import ./timetable { Evening, Minutes }

const shortest_evening = 30m
const usual_evening = 4h

pub data Row is Json { color: Color, value: Text = "", count: Text = "" }

pub data Form is Json {
  rows: List<Row>,
  players: Text = "8",
  names: Text = "",
  finish: Moment = Moment.epoch(),
  // Stacks are sized for the evening as it looked then, so they don't change as they're counted
  // out.
  planned_at: Moment = Moment.epoch(),
  level_minutes: Minutes? = none,
  break_minutes: Minutes = 10,
  entries_through: LastLevel? = none,
}

// What the host has to put right before the game can start.
pub data Problem { advice: Text }

pub fn Form.set_finish(edit self, finish: Moment, now: Moment) {
  (@finish, @planned_at) = (finish, now)
}

// A form may have been saved this afternoon, or last month.
pub fn Form.freshen(edit self, now: Moment) {
  // The host may have counted out the stacks, so until her evening is over only she changes them.
  claim if old @finish > now { identical(self, old self) }

  if @finish <= now {
    @set_finish((now + usual_evening + 15m).round_down(30m), now)
  }
}

fn Form.spare_colors(self) -> List<Color> {
  Color.all.filter(color => not @rows.any(row => row.color == color))
}

pub fn Form.add_row(edit self) {
  color = @spare_colors().first() else return
  if @rows.size < chips.max_colors { @rows.push(Row { color }) }
}

// Undoes the removal of a row. If another has taken its color since, it gets a spare one.
pub fn Form.put_back(edit self, row: Row, position: Size) {
  spare = @spare_colors()
  color = if spare.has(row.color) { row.color } else { spare.first() else return }
  @rows.insert(min(position, @rows.size), Row { ..row, color })
}

// If another row has that color, the two trade colors.
pub fn Form.set_color(edit self, position: Size, color: Color) {
  previous = @rows[position].color
  for edit row in @rows {
    if row.color == color { row.color = previous }
  }

  @rows[position].color = color
}

// This is to the nearest half hour, so that a minute under four hours is planned as four hours are.
fn Form.length_from(self, start: Moment) -> Duration { (@finish - start + 15m).round_down(30m) }

pub fn Form.bank(self) -> Bank fails Problem {
  (case, players) = (@case(), @player_count())
  deal.deal(case, players, @length_from(@planned_at)) else fail Problem {
    advice: "There aren't enough small chips for {players} players. Add some, or {better_values(case)}.",
  }
}

// Returns none if there are to be no rebuys or late arrivals.
pub fn Form.entry_terms(self, dealt: Bank) -> Terms? fails Problem {
  Terms(try @entries_through, @case(), dealt)
}

// How a case that's too small might be made to go round by changing what its colors are worth.
fn better_values(case: Piles) -> Text {
  present = case.filter(pile => pile.count > 0)
  if present.min_by(pile => pile.value) is some(smallest)
      and present.first_where(pile => pile.value % smallest.value != 0) is some(odd) {
    return "give the {odd.color.name} chips a value that {smallest.value.with_commas()}s can make change for"
  }

  "bring the values closer together"
}

fn Form.case(self) -> Piles fails Problem {
  var piles = List<Pile>()
  for row in @rows {
    if row.value.is_blank() and row.count.is_blank() { continue }
    pile = row.pile()
    if piles.first_where(other => other.value == pile.value) is some(twin) {
      fail Problem {
        advice: "The {twin.color.name} and {pile.color.name} chips need different values.",
      }
    }

    piles.push(pile)
  }

  if piles.is_empty() {
    fail Problem { advice: "Enter the chips that are in your case." }
  }

  Piles.of(piles) else fail Problem { advice: "A case can have up to {chips.max_colors} colors." }
}

fn Row.pile(self) -> Pile fails Problem {
  value = Value.of(whole_number(@value) else 0) else fail Problem {
    advice: "Give the {@color.name} chips a whole value from 1 to {chips.max_value.with_commas()}.",
  }

  count = Count.of(whole_number(@count) else -1) else fail Problem {
    advice: "Say how many {@color.name} chips there are, up to {chips.max_count.with_commas()}.",
  }

  Pile { color: @color, value, count }
}

fn Form.player_count(self) -> PlayerCount fails Problem {
  PlayerCount.of(whole_number(@players) else 0)
    else fail Problem { advice: "A game takes from 2 to {bank.max_players} players." }
}

// Players who aren't named are known by their seats.
pub fn Form.player_names(self) -> List<Text> fails Problem {
  players = @player_count()
  var names = List<Text>()
  for part in @names.replace("\n", ",").split(',') {
    name = unicode.trim(part)
    if not name.is_empty() { names.push(name) }
  }

  if names.size > players {
    fail Problem { advice: "There are {names.size} names for {players} players." }
  }

  for seat in names.size..players { names.push("Seat {seat + 1}") }
  if names.first_where(name => names.count(other => other == name) > 1) is some(name) {
    fail Problem { advice: "Two players are called {name}. Add an initial to tell them apart." }
  }

  names
}

pub fn Form.evening(self, start: Moment) -> Evening fails Problem {
  if not (shortest_evening <= @finish - start <= game.longest_evening) {
    fail Problem { advice: "Choose a time to go home that's from 30 minutes to 12 hours away." }
  }

  level_minutes = @level_minutes else timetable.suggested_level_minutes(@length_from(start))
  Evening { start, finish: @finish, level_minutes, break_minutes: @break_minutes }
}
