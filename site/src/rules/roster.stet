// Who is playing, and the order in which they went out.
import json { Json }
import unicode

pub data Knockout is Json { seat: Size, at: Moment }

pub type Roster {
  pub readonly names: List<Text>,
  pub readonly knockouts: List<Knockout> = [],
  pub readonly rebuys: List<Size> = [],  // This has a player's seat once for each of their rebuys.
}
  // Someone is always left to win, and nobody goes out twice.
  claim @knockouts.size < @names.size
  claim every knockout in @knockouts { knockout.seat < @names.size }
  // allow(slow-guard): A game has at most thirty players.
  claim every later in 0..@knockouts.size {
    every earlier in 0..later { @knockouts[earlier].seat != @knockouts[later].seat }
  }

pub Roster is Json

pub fn Roster.new(names: [Text]) -> Roster {
  require not names.is_empty()

  Roster { names }
}

pub fn Roster.players_left(self) -> Int { @names.size - @knockouts.size }

pub fn Roster.seats_left(self) -> List<Size> {
  claim every seat: Size {
    result.has(seat)
      == (seat < @names.size and every knockout in @knockouts { knockout.seat != seat })
  }

  List.filled_by(@names.size, seat => Size(seat)).filter(seat => @place(seat) is none)
}

// Where a player finished, or none if they're still in.
pub fn Roster.place(self, seat: Size) -> Int? {
  @names.size - (try @knockouts.find_where(knockout => knockout.seat == seat))
}

pub fn Roster.rebuy_count(self, seat: Size) -> Int { @rebuys.count(other => other == seat) }

pub fn Roster.has_name(self, name: Str) -> Bool {
  @names.any(other => unicode.name_key(other) == unicode.name_key(name))
}

// What a late arrival is called. One who isn't named is known by their seat.
pub fn Roster.newcomer_name(self, typed: Str) -> Text {
  name = unicode.trim(typed)
  if name.is_empty() { "Seat {@names.size + 1}" } else { name }
}

pub fn Roster.winner(self) -> Size? {
  if @players_left() == 1 { @seats_left().first() } else { none }
}

pub fn Roster.knock_out(edit self, seat: Size, at: Moment) {
  if seat < @names.size and @place(seat) is none and @players_left() > 1 {
    @knockouts.push(Knockout { seat, at })
  }
}

pub fn Roster.bring_back(edit self, seat: Size) {
  position = @knockouts.find_where(knockout => knockout.seat == seat) else return
  _ = @knockouts.remove(position)
}

pub fn Roster.rebuy(edit self, seat: Size) {
  @bring_back(seat)
  @rebuys.push(seat)
}

pub fn Roster.seat(edit self, name: Str) { @names.push(name) }
