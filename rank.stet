// A rank is an entry's priority and age, so two entries can be compared without looking either up.

import ./id { Id, make_id }

// Ranks sort strongest first: `a < b` means that a has the higher priority, or has the same one and
// is older. The priority is stored inverted so that the fields' own order gives that.
pub type Rank { inverted_priority: Int, pub readonly id: Id }

Rank is Ordered

// Unlike negation, this inversion can't overflow.
pub fn make_rank(priority: Int, id: Id) -> Rank { Rank { inverted_priority: -1 - priority, id } }

// No entry outranks this.
pub fn top_rank() -> Rank { make_rank(Int.max_value(), make_id(0)) }

pub fn Rank.priority(self) -> Int { -1 - @inverted_priority }

// Whether each rank outranks all that come after it, so that none is listed twice.
pub spec fn is_ranked(ranks: [Rank]) -> Bool {
  every j in 0..ranks.size {
    every i in 0..j { ranks[i] < ranks[j] }
  }
}
