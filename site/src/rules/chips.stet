// Poker chips, and what a heap of them is worth.
import json { Json }

pub const max_value = 1_000_000
pub const max_count = 9999
pub const max_colors = 8

pub type Value = Int where 1 <= it <= max_value
pub type Count = Int where 0 <= it <= max_count

pub type Color = white | red | blue | green | black | purple | yellow | orange | pink | gray
pub Color is Json

// Some chips of one color.
pub data Pile is Json { color: Color, value: Value, count: Count }

// Chips of several colors, such as a player's stack or all that's in the case.
pub type Piles = List<Pile> where it.size <= max_colors

pub fn Pile.worth(self) -> Int { @value * @count }

// This is for claims, whose sums can't overflow.
pub spec fn exact_worth(piles: [Pile]) -> Int { piles.sum(pile => pile.value * pile.count) }

pub fn worth(piles: [Pile]) -> Int {
  claim result == exact_worth(piles)

  piles.sum(pile => pile.worth())
}

expect worth([]) == 0

expect worth([Pile { color: :red, value: 5, count: 3 }, Pile { color: :blue, value: 10, count: 2 }])
  == 35
