import ./id { Id }
import ./rank_queue { RankQueue }

// A line of entries for each key, strongest first. An entry stands in at most one line, and a key
// that nobody is waiting for takes no memory.
pub type WaitingLines<K: Key + Copy + Owned> { lines: Map<K, RankQueue>, awaited: Map<Id, K> }
  claim every id, key in @awaited { @lines.get(key) is some(line) and line.has(id) }
  claim every key, line in @lines {
    every id: Id {
      if line.has(id) { @awaited.get(id) == key }
    }
  }

// The key whose line an entry stands in.
pub fn WaitingLines.key_of(self, id: Id) -> K? { try @awaited.get(id) }

pub fn WaitingLines.new() -> WaitingLines<K> {
  claim every id: Id { result.key_of(id) is none }

  WaitingLines { lines: Map(), awaited: Map() }
}

pub fn WaitingLines.has(self, id: Id) -> Bool { @awaited.has(id) }

// Returns the strongest entry in a key's line.
pub fn WaitingLines.first(self, key: K) -> Id? {
  claim if result is some(first) { @key_of(first) == key }
  claim every id: Id {
    if @key_of(id) == key { result is some(first) and first <= id }
  }

  (try @lines.get(key)).first()
}

internal fn WaitingLines.join(edit self, id: Id, key: K) {
  proved require not @has(id)
  claim @key_of(id) == key
  claim every other: Id { other == id or @key_of(other) == (old self).key_of(other) }

  @lines.get_or_insert(key, RankQueue.new()).add(id)
  @awaited[id] = key
}

// Takes an entry out of its line, if it's in one, and returns that line's key.
pub fn WaitingLines.leave(edit self, id: Id) -> K? {
  claim result == (old self).key_of(id) and @key_of(id) is none
  claim every other: Id { other == id or @key_of(other) == (old self).key_of(other) }

  key = try @awaited.swap_remove(id)
  edit line = @lines[key]
  line.remove(id)
  if line.first() is none { @lines.swap_remove(key) }
  key
}
