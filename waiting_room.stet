// Where the waiting entries wait, alone or in crowds.
//
// A crowd is a group of entries that all need some *shared keys*. Only its strongest member, the
// leader, stands in a line, for one of those keys. Whoever holds that key against the leader blocks
// the whole crowd, so the crowd changes lines by moving just its leader.

import ./rank { Rank }
import ./waiting_lines { WaitingLines }

pub type WaitingRoom<K: Key + Copy + Owned> {
  lines: WaitingLines<K>,
  // A crowd is named by its shared keys, which have to be listed in one way.
  crowds: WaitingLines<List<K>>,
}
  claim every rank: Rank {
    if @crowds.key_of(rank) is some(shared) {
      @lines.has(rank) == (@crowds.first(shared) == rank)
        and if @lines.key_of(rank) is some(key) { shared.has(key) }
    }
  }

// The key that an entry is waiting for, whether it's in the line itself or behind a leader.
pub spec fn WaitingRoom.key_of(self, rank: Rank) -> K? {
  opaque
  shared = @crowds.key_of(rank) else return @lines.key_of(rank)
  @lines.key_of(try @crowds.first(shared))
}

pub fn WaitingRoom.new() -> WaitingRoom<K> {
  claim every rank: Rank {
    result.key_of(rank) is none and result.shared_keys(rank) is none
  }

  WaitingRoom { lines: WaitingLines.new(), crowds: WaitingLines.new() }
}

pub fn WaitingRoom.has(self, rank: Rank) -> Bool {
  claim result == (@key_of(rank) is not none)

  @lines.has(rank) or @crowds.has(rank)
}

// Returns the shared keys of an entry's crowd, if it's in one.
pub fn WaitingRoom.shared_keys(self, rank: Rank) -> List<K>? { @crowds.key_of(rank) }

pub fn WaitingRoom.leader_of(self, shared: List<K>) -> Rank? { @crowds.first(shared) }

// Returns the strongest entry that's waiting for a key.
pub fn WaitingRoom.first(self, key: K) -> Rank? {
  claim if result is some(first) { @key_of(first) == key }
  claim every rank: Rank {
    if @key_of(rank) == key { result is some(first) and first <= rank }
  }

  @lines.first(key)
}

// Has an entry wait for a key by itself.
internal fn WaitingRoom.join(edit self, rank: Rank, key: K) {
  proved require not @has(rank)
  claim @key_of(rank) == key
  claim every other: Rank { other == rank or @key_of(other) == (old self).key_of(other) }
  claim every other: Rank { @shared_keys(other) == (old self).shared_keys(other) }

  @lines.join(rank, key)
}

// Puts an entry in a crowd. If it's the strongest there, it leads the crowd to the line for `key`,
// and this returns the key of any line that the crowd left. Otherwise it waits with the others.
internal fn WaitingRoom.join_crowd(edit self, rank: Rank, take shared: List<K>, key: K) -> K? {
  proved require not @has(rank) and shared.has(key)
  claim @shared_keys(rank) == old shared
  claim every other: Rank {
    other == rank or @shared_keys(other) == (old self).shared_keys(other)
  }

  claim @key_of(rank) is some(awaited) and (old shared).has(awaited)
  claim @key_of(rank) == key
    or ((old self).leader_of(old shared) is some(leader)
      and leader < rank
      and @key_of(rank) == (old self).key_of(leader))

  claim every other: Rank {
    other == rank
      or @key_of(other) == (old self).key_of(other)
      or (rank < other
        and (old self).key_of(other) is not none
        and (old self).shared_keys(other) is some(keys)
        and keys.has(key)
        and @key_of(other) == key
        and result == (old self).key_of(other))
  }

  leader = @crowds.first(shared)
  @crowds.join(rank, shared)
  if leader is some(stronger) and stronger < rank { return none }

  @lines.join(rank, key)
  @lines.leave(try leader)
}

// Takes an entry out of the room, if it's there, and returns the key that it was waiting for. If it
// led a crowd, the next strongest takes its place in that line.
pub fn WaitingRoom.leave(edit self, rank: Rank) -> K? {
  claim result == (old self).key_of(rank)
  claim @key_of(rank) is none and @shared_keys(rank) is none
  claim every other: Rank {
    other == rank
      or (@key_of(other) == (old self).key_of(other)
        and @shared_keys(other) == (old self).shared_keys(other))
  }

  shared = @crowds.leave(rank) else return @lines.leave(rank)
  key = @lines.leave(rank) else return @lines.key_of(@crowds.first(shared) else never)
  if @crowds.first(shared) is some(next) { @lines.join(next, key) }
  key
}
