import ./rank { Rank }
import ./rank_queue { RankQueue }

// A line of entries for each key, strongest first. An entry stands in at most one line, and a key
// that nobody is waiting for takes no memory.
pub type WaitingLines<K: Key + Copy + Owned> { lines: Map<K, RankQueue>, awaited: Map<Rank, K> }
  claim every rank, key in @awaited { @lines.get(key) is some(line) and line.has(rank) }
  claim every key, line in @lines {
    every rank: Rank {
      if line.has(rank) { @awaited.get(rank) == key }
    }
  }

// The key whose line an entry stands in.
pub fn WaitingLines.key_of(self, rank: Rank) -> K? { try @awaited.get(rank) }

pub fn WaitingLines.new() -> WaitingLines<K> {
  claim every rank: Rank { result.key_of(rank) is none }

  WaitingLines { lines: Map(), awaited: Map() }
}

pub fn WaitingLines.has(self, rank: Rank) -> Bool { @awaited.has(rank) }

// Returns the strongest entry in a key's line.
pub fn WaitingLines.first(self, key: K) -> Rank? {
  claim if result is some(first) { @key_of(first) == key }
  claim every rank: Rank {
    if @key_of(rank) == key { result is some(first) and first <= rank }
  }

  (try @lines.get(key)).first()
}

internal fn WaitingLines.join(edit self, rank: Rank, take key: K) {
  proved require not @has(rank)
  claim @key_of(rank) == old key
  claim every other: Rank { other == rank or @key_of(other) == (old self).key_of(other) }

  @lines.get_or_insert(key, RankQueue.new()).add(rank)
  @awaited[rank] = key
}

// Takes an entry out of its line, if it's in one, and returns that line's key.
pub fn WaitingLines.leave(edit self, rank: Rank) -> K? {
  claim result == (old self).key_of(rank) and @key_of(rank) is none
  claim every other: Rank { other == rank or @key_of(other) == (old self).key_of(other) }

  key = try @awaited.swap_remove(rank)
  edit line = @lines[key]
  line.remove(rank)
  if line.first() is none { @lines.swap_remove(key) }
  key
}
