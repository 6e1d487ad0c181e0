// Where the waiting entries wait, alone or in crowds.
//
// A crowd is a group of entries that all need some *shared keys*. Only its strongest member, the
// leader, stands in a line, for one of those keys. Whoever holds that key against the leader blocks
// the whole crowd, so the crowd changes lines by moving just its leader.

import ./id { Id }
import ./key_order { KeyOrder }
import ./waiting_lines { WaitingLines }

pub type WaitingRoom<K: Key + Copy + Owned> {
  lines: WaitingLines<K>,
  // A crowd is named by its shared keys, listed in `order`.
  crowds: WaitingLines<List<K>>,
  pub readonly order: KeyOrder<K>,
}
  claim every id: Id {
    if @crowds.key_of(id) is some(shared) {
      @lines.has(id) == (@crowds.first(shared) == id)
        and if @lines.key_of(id) is some(key) { shared.has(key) }
    }
  }

// The key that an entry is waiting for, whether it's in the line itself or behind a leader.
pub spec fn WaitingRoom.key_of(self, id: Id) -> K? {
  opaque
  shared = @crowds.key_of(id) else return @lines.key_of(id)
  @lines.key_of(try @crowds.first(shared))
}

pub fn WaitingRoom.new() -> WaitingRoom<K> {
  claim every id: Id { result.key_of(id) is none and result.shared_keys(id) is none }

  WaitingRoom { lines: WaitingLines.new(), crowds: WaitingLines.new(), order: KeyOrder.new() }
}

pub fn WaitingRoom.has(self, id: Id) -> Bool {
  claim result == (@key_of(id) is not none)

  @lines.has(id) or @crowds.has(id)
}

// Returns the shared keys of an entry's crowd, if it's in one.
pub fn WaitingRoom.shared_keys(self, id: Id) -> List<K>? { @crowds.key_of(id) }

pub fn WaitingRoom.leader_of(self, shared: List<K>) -> Id? { @crowds.first(shared) }

// Returns the strongest entry that's waiting for a key.
pub fn WaitingRoom.first(self, key: K) -> Id? {
  claim if result is some(first) { @key_of(first) == key }
  claim every id: Id {
    if @key_of(id) == key { result is some(first) and first <= id }
  }

  @lines.first(key)
}

// Has an entry wait for a key by itself.
internal fn WaitingRoom.join(edit self, id: Id, key: K) {
  proved require not @has(id)
  claim @key_of(id) == key
  claim every other: Id { other == id or @key_of(other) == (old self).key_of(other) }
  claim every other: Id { @shared_keys(other) == (old self).shared_keys(other) }

  @lines.join(id, key)
}

// Puts an entry in a crowd. If it's the strongest there, it leads the crowd to the line for `key`,
// and this returns the key of any line that the crowd left. Otherwise it waits with the others.
internal fn WaitingRoom.join_crowd(edit self, id: Id, shared: List<K>, key: K) -> K? {
  proved require not @has(id) and shared.has(key)
  claim @shared_keys(id) == shared
  claim every other: Id {
    other == id or @shared_keys(other) == (old self).shared_keys(other)
  }

  claim @key_of(id) is some(awaited) and shared.has(awaited)
  claim @key_of(id) == key
    or ((old self).leader_of(shared) is some(leader)
      and leader < id
      and @key_of(id) == (old self).key_of(leader))

  claim every other: Id {
    other == id
      or @key_of(other) == (old self).key_of(other)
      or (id < other
        and (old self).key_of(other) is not none
        and (old self).shared_keys(other) is some(keys)
        and keys.has(key)
        and @key_of(other) == key
        and result == (old self).key_of(other))
  }

  leader = @crowds.first(shared)
  if leader is none { @order.add_crowd(shared) }
  @crowds.join(id, shared)
  if leader is some(stronger) and stronger < id { return none }

  @lines.join(id, key)
  @lines.leave(try leader)
}

// Takes an entry out of the room, if it's there, and returns the key that it was waiting for. If it
// led a crowd, the next strongest takes its place in that line.
pub fn WaitingRoom.leave(edit self, id: Id) -> K? {
  claim result == (old self).key_of(id)
  claim @key_of(id) is none and @shared_keys(id) is none
  claim every other: Id {
    other == id
      or (@key_of(other) == (old self).key_of(other)
        and @shared_keys(other) == (old self).shared_keys(other))
  }

  shared = @crowds.leave(id) else return @lines.leave(id)
  key = @lines.leave(id) else return @lines.key_of(@crowds.first(shared) else never)
  match @crowds.first(shared) {
    some(next) => @lines.join(next, key)
    none => @order.remove_crowd(shared)
  }

  key
}
