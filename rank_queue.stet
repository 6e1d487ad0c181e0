import sorted { SortedMap }
import ./rank { Rank }

// A set of entries that knows its strongest. Unlike a Heap, it can give up any of its members.
pub type RankQueue { members: SortedMap<Rank, ()> }
  claim @members.is_valid()

pub spec fn RankQueue.has(self, rank: Rank) -> Bool { @members.has(rank) }

pub fn RankQueue.new() -> RankQueue {
  claim every rank: Rank { not result.has(rank) }

  RankQueue { members: SortedMap.new() }
}

pub fn RankQueue.first(self) -> Rank? {
  claim if result is some(first) { @has(first) }
  claim every rank: Rank {
    if @has(rank) { result is some(first) and first <= rank }
  }

  @members.first()?.key
}

pub fn RankQueue.add(edit self, rank: Rank) {
  claim every other: Rank { @has(other) == (other == rank or (old self).has(other)) }

  _ = @members.put(rank, ())
}

pub fn RankQueue.remove(edit self, rank: Rank) {
  claim every other: Rank { @has(other) == (other != rank and (old self).has(other)) }

  _ = @members.remove(rank)
}
