import sorted { SortedMap }
import ./id { Id }

// A set of entries that knows its strongest. Unlike a Heap, it can give up any of its members.
pub type RankQueue { members: SortedMap<Id, ()> }

pub fn RankQueue.new() -> RankQueue { RankQueue { members: SortedMap.new() } }

pub fn RankQueue.first(self) -> Id? { @members.first()?.key }

pub fn RankQueue.add(edit self, id: Id) { _ = @members.put(id, ()) }

pub fn RankQueue.remove(edit self, id: Id) { _ = @members.remove(id) }
