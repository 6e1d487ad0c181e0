import ./id { Id }
import ./rank_queue { RankQueue }

// A line of entries for each key, strongest first. An entry stands in at most one line, and a key
// that nobody is waiting for takes no memory.
pub type WaitingLines<K: Key + Copy + Owned> { lines: Map<K, RankQueue>, awaited: Map<Id, K> }

pub fn WaitingLines.new() -> WaitingLines<K> { WaitingLines { lines: Map(), awaited: Map() } }

pub fn WaitingLines.has(self, id: Id) -> Bool { @awaited.has(id) }

// Returns the strongest entry in a key's line.
pub fn WaitingLines.first(self, key: K) -> Id? { (try @lines.get(key)).first() }

// Puts an entry, which mustn't be in any line yet, in a key's line.
pub fn WaitingLines.join(edit self, id: Id, key: K) {
  @lines.get_or_insert(key, RankQueue.new()).add(id)
  @awaited[id] = key
}

// Takes an entry out of its line, if it's in one, and returns that line's key.
pub fn WaitingLines.leave(edit self, id: Id) -> K? {
  key = try @awaited.swap_remove(id)
  edit line = @lines[key]
  line.remove(id)
  if line.first() is none { @lines.swap_remove(key) }
  key
}
