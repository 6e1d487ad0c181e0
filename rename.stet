// Gives a key a new name, in every entry that needs it.
//
// Amending those entries one by one would let each have the old key in turn, and set off a chain
// every time. So the waiting ones are set aside, which affects nobody else, and only the key's
// holder is amended. When they're put back they still wait. The amendment can't affect those that
// outrank that holder, and the rest find the new key held against them.

part of multikey

// Has every entry that needs `old_key`, active or waiting, need `new_key` in its place. If some
// entry needs `new_key` already, the two keys become one, which can displace one of their holders.
pub fn MultiKeyMap.rename(edit self, old_key: K, new_key: K) -> Changes {
  claim every id: Id {
    if old_key != new_key and (old self).needs(id, old_key) {
      @needs(id, new_key)
        and not @needs(id, old_key)
        and is_renamed(@keys_of(id), (old self).keys_of(id), old_key, new_key)
    } else {
      @keys_of(id) == (old self).keys_of(id)
    }
  }

  claim every id: Id {
    @has(id) == (old self).has(id)
      and @priority_of(id) == (old self).priority_of(id)
      and identical(@value_of(id), (old self).value_of(id))
  }

  claim @add_count() == (old self).add_count()
  claim @differs_by(old self, result)
  claim terminates

  if old_key == new_key { return Changes {} }

  waiters = set_aside_waiters(edit @arbiter, old_key)
  changes = rename_in_holder(edit @arbiter, old_key, new_key)
  put_back_renamed(edit @arbiter, waiters, old_key, new_key)
  changes
}

// Takes out each waiting entry that needs a key, and returns what they needed.
fn set_aside_waiters<K: Key + Copy + Owned>(edit arbiter: Arbiter<K>, key: K) -> Map<Id, Needs<K>> {
  proved require arbiter.is_settled()
  claim arbiter.is_settled() and arbiter.has_same_holders(old arbiter)
  claim every id: Id {
    result.has(id)
      == ((old arbiter).keys_of(id) is some(keys)
        and keys.has(key)
        and not (old arbiter).is_active(id))
  }

  claim has_set_aside(arbiter, old arbiter, result)

  var waiters = Map<Id, Needs<K>>()
  ids = arbiter.needing(key)
  for at, id in ids {
    invariant arbiter.is_settled() and arbiter.has_same_holders(old arbiter)
    invariant has_set_aside(arbiter, old arbiter, waiters)
    invariant every other: Id {
      waiters.has(other) == (ids[..at].has(other) and not (old arbiter).is_active(other))
    }

    if arbiter.is_active(id) { continue }
    spec before = arbiter
    waiters[id] = arbiter.put(id, none).previous else never
    proof arbitration.only_weaker_entries_are_affected(before, arbiter, id)
  }

  waiters
}

// Amends the entry that holds the old key, if any does.
fn rename_in_holder<K: Key + Copy + Owned>(
  edit arbiter: Arbiter<K>,
  old_key: K,
  new_key: K,
) -> Changes {
  proved require arbiter.is_settled() and old_key != new_key
  claim arbiter.is_settled() and arbiter.differs_by(old arbiter, result)
  claim every id: Id {
    if (old arbiter).holder(old_key)?.id == id {
      has_renamed(
        arbiter,
        id,
        (old arbiter).keys_of(id),
        (old arbiter).priority_of(id),
        old_key,
        new_key,
      )
    } else {
      arbiter.has_kept(old arbiter, id)
    }
  }

  // Whoever was blocked still is, on the same key or on the new one.
  claim every key: K {
    if (old arbiter).holder(key) is some(blocker) {
      (key != old_key and arbiter.holder(key) == blocker)
        or (arbiter.holder(new_key) is some(holder) and holder <= blocker)
    }
  }

  holder = arbiter.holder(old_key) else return Changes {}
  keys = arbiter.keys_of(holder.id) else never
  changes = arbiter.put(holder.id, renamed(keys, holder.priority(), old_key, new_key)).changes
  proof arbitration.only_weaker_entries_are_affected(old arbiter, arbiter, holder.id)
  proof arbitration.only_weaker_entries_are_affected(arbiter, old arbiter, holder.id)
  changes
}

// Puts back the entries that were set aside, each of which is blocked under the new name.
fn put_back_renamed<K: Key + Copy + Owned>(
  edit arbiter: Arbiter<K>,
  waiters: Map<Id, Needs<K>>,
  old_key: K,
  new_key: K,
) {
  proved require arbiter.is_settled() and every id, needs in waiters {
    not arbiter.has(id)
      and arbiter.blocks(replaced(needs.keys, old_key, new_key), make_rank(needs.priority, id))
  }

  claim arbiter.is_settled() and arbiter.has_same_holders(old arbiter)
  claim every id: Id {
    match waiters.get(id) {
      some(needs) => has_renamed(arbiter, id, needs.keys, needs.priority, old_key, new_key)
      none => arbiter.has_kept(old arbiter, id)
    }
  }

  for id, needs in waiters {
    invariant arbiter.is_settled() and arbiter.has_same_holders(old arbiter)
    invariant every other: Id {
      if waiters.get(other) is some(done) and not _rest.has(other) {
        has_renamed(arbiter, other, done.keys, done.priority, old_key, new_key)
      } else {
        arbiter.has_kept(old arbiter, other)
      }
    }

    spec before = arbiter
    _ = arbiter.put(id, renamed(needs.keys, needs.priority, old_key, new_key))
    proof arbitration.only_weaker_entries_are_affected(before, arbiter, id)
  }
}

// Returns what an entry would need after a rename.
fn renamed<K: Key + Copy + Owned>(keys: [K], priority: Int, old_key: K, new_key: K) -> Needs<K> {
  claim result.priority == priority and is_renamed(result.keys, keys, old_key, new_key)

  Needs.new(without_repeats(keys.map(key => if key == old_key { new_key } else { key })), priority)
}

// The claims above are written in terms of these definitions, which are never compiled.

// Whether `after` is `before` with the new key wherever the old one was, less any repeat.
pub spec fn is_renamed<K: Key + Copy + Owned>(
  after: [K]?,
  before: [K]?,
  old_key: K,
  new_key: K,
) -> Bool {
  after is some(kept)
    and before is some(named)
    and is_without_repeats(kept, replaced(named, old_key, new_key))
}

spec fn replaced<K: Key + Copy + Owned>(keys: [K], old_key: K, new_key: K) -> [K] {
  claim every key: K {
    result.has(key)
      == ((key != old_key and keys.has(key)) or (key == new_key and keys.has(old_key)))
  }

  keys.map(key => if key == old_key { new_key } else { key })
}

spec fn has_renamed<K: Key + Copy + Owned>(
  arbiter: Arbiter<K>,
  id: Id,
  keys: [K]?,
  priority: Int?,
  old_key: K,
  new_key: K,
) -> Bool {
  arbiter.priority_of(id) == priority and is_renamed(arbiter.keys_of(id), keys, old_key, new_key)
}

// Whether `waiters` has just what's missing from `now`, and all else is as it was.
spec fn has_set_aside<K: Key + Copy + Owned>(
  now: Arbiter<K>,
  before: Arbiter<K>,
  waiters: Map<Id, Needs<K>>,
) -> Bool {
  every id: Id {
    match waiters.get(id) {
      some(needs) => before.has_needs(id, needs) and not now.has(id)
      none => now.has_kept(before, id)
    }
  }
}
