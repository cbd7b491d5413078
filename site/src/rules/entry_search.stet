// Looks for the chips to pay a rebuy or a late arrival with. It only proposes, and entries.stet
// checks its answer against the case.
import ./chips { Count, Pile }

// With fewer chips than this, a player has to ask for change before every bet.
const fewest_wanted = 4

// A stack that has been settled for the largest few colors. Its counts begin with the largest.
type Candidate { counts: List<Count> = [], size: Int = 0, worth: Int = 0 }

// Returns the fewest chips that are worth just this much, but at least four if the supply allows.
// On a tie, it takes more of the larger color. The supply has to be in order of value.
pub fn best_stack(supply: [Pile], worth: Int) -> List<Pile>? {
  var candidates: List<Candidate> = [Candidate {}]
  for i, pile in reverse supply {
    candidates = add_color(candidates, pile, worth, smaller: chips.worth(supply[..i]))
  }

  exact = candidates.filter(candidate => candidate.worth == worth)
  best = try exact.min_by(candidate => (candidate.size < fewest_wanted, candidate.size))
  counts = best.counts.reversed()
  List
    .filled_by(supply.size, i => Pile { ..supply[i], count: counts[i] })
    .filter(pile => pile.count > 0)
}

// Tries each count of the next color that leaves no more than the `smaller` colors are worth. Two
// candidates of one worth, which lack as many chips for four, can be finished in just the same
// ways, so only the better is kept.
fn add_color(candidates: [Candidate], pile: Pile, goal: Int, smaller: Int = 0) -> List<Candidate> {
  var kept = Map<(Int, Int), Candidate>()
  for candidate in candidates {
    owed = goal - candidate.worth
    for count in max(owed - smaller, 0).ceil_div(pile.value)..=min(owed / pile.value, pile.count) {
      next = Candidate {
        counts: candidate.counts + [count],
        size: candidate.size + count,
        worth: candidate.worth + count * pile.value,
      }

      kind = (next.worth, min(next.size, fewest_wanted))
      if kept.get(kind) is some(rival) and rival.beats(next) { continue }
      kept[kind] = next
    }
  }

  kept.values()
}

fn Candidate.beats(self, other: Candidate) -> Bool {
  if @size == other.size { @counts > other.counts } else { @size < other.size }
}
