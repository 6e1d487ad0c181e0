import sorted { SortedMap }
import ./id { Id }

// A set of entries that knows its strongest. Unlike a Heap, it can give up any of its members.
pub type RankQueue { members: SortedMap<Id, ()> }
  claim @members.is_valid()

pub spec fn RankQueue.has(self, id: Id) -> Bool { @members.has(id) }

pub fn RankQueue.new() -> RankQueue {
  claim every id: Id { not result.has(id) }

  RankQueue { members: SortedMap.new() }
}

pub fn RankQueue.first(self) -> Id? {
  claim if result is some(first) { @has(first) }
  claim every id: Id {
    if @has(id) { result is some(first) and first <= id }
  }

  @members.first()?.key
}

pub fn RankQueue.add(edit self, id: Id) {
  claim every other: Id { @has(other) == (other == id or (old self).has(other)) }

  _ = @members.put(id, ())
}

pub fn RankQueue.remove(edit self, id: Id) {
  claim every other: Id { @has(other) == (other != id and (old self).has(other)) }

  _ = @members.remove(id)
}
