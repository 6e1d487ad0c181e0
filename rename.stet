// Gives a key a new name, in every entry that needs it.
//
// Amending those entries one by one would let each have the old key in turn, and set off a chain
// every time. So they're all amended by one plan, as in a batch.

part of multikey

// Has every entry that needs `old_key`, active or waiting, need `new_key` in its place. If some
// entry needs `new_key` already, the two keys become one, which can displace one of their holders.
pub fn MultiKeyMap.rename(edit self, old_key: K, new_key: K) -> Changes {
  claim every id: Id {
    if old_key != new_key and (old self).needs(id, old_key) {
      @needs(id, new_key)
        and not @needs(id, old_key)
        and is_renamed(@keys_of(id), (old self).keys_of(id), old_key, new_key)
    } else {
      @keys_of(id) == (old self).keys_of(id)
    }
  }

  claim every id: Id {
    @has(id) == (old self).has(id)
      and @priority_of(id) == (old self).priority_of(id)
      and identical(@value_of(id), (old self).value_of(id))
  }

  claim @add_count() == (old self).add_count()
  claim @differs_by(old self, result)
  claim terminates

  if old_key == new_key { return Changes {} }

  @arbiter.revise(plan_rename(@arbiter, old_key, new_key)).changes
}

fn plan_rename<K: Key + Copy + Owned>(arbiter: Arbiter<K>, old_key: K, new_key: K) -> Plan<K> {
  // The map's invariant needs only this first claim, which says nothing about keys. So a user's
  // release doesn't depend on the second being proved for its type of key.
  claim every id, revision in result { arbiter.has(id) and revision is not :remove }
  claim every id: Id {
    if arbiter.keys_of(id) is some(keys) and keys.has(old_key) {
      is_revision_for_rename(result.get(id), arbiter, id, old_key, new_key)
    } else {
      not result.has(id)
    }
  }

  var plan = Plan<K>()
  ids = arbiter.needing(old_key)
  for at, id in ids {
    // This is for the first claim, so that it doesn't rest on the next invariant.
    invariant every other, revision in plan { arbiter.has(other) and revision is not :remove }
    invariant every other: Id {
      if ids[..at].has(other) {
        is_revision_for_rename(plan.get(other), arbiter, other, old_key, new_key)
      } else {
        not plan.has(other)
      }
    }

    keys = keys_after_rename(arbiter.keys_of(id) else never, old_key, new_key)
    plan[id] = :set(Needs { keys, priority: arbiter.priority_of(id) else never })
  }

  plan
}

fn keys_after_rename<K: Key + Copy + Owned>(keys: [K], old_key: K, new_key: K) -> List<K> {
  claim is_renamed(result, keys, old_key, new_key)

  // Stet can't prove anything about `map` on keys of the type `()`, so this and `substituted` avoid
  // it.
  var named = List<K>()
  for at, key in keys {
    invariant named == substituted(keys[..at], old_key, new_key)

    named.push(if key == old_key { new_key } else { key })
  }

  without_repeats(named)
}

// The claims above are written in terms of these definitions, which are never compiled.

// Whether `after` is `before` with the new key wherever the old one was, less any repeat.
pub spec fn is_renamed<K: Key + Copy + Owned>(
  after: [K]?,
  before: [K]?,
  old_key: K,
  new_key: K,
) -> Bool {
  after is some(kept)
    and before is some(named)
    and is_without_repeats(kept, substituted(named, old_key, new_key))
}

// The keys with the new one wherever the old one was. Unlike a rename, this leaves any repeat.
spec fn substituted<K: Key + Copy + Owned>(keys: [K], old_key: K, new_key: K) -> [K] {
  claim every key: K {
    result.has(key)
      == ((key != old_key and keys.has(key)) or (key == new_key and keys.has(old_key)))
  }

  last = keys.last() else return []
  substituted(keys[..keys.size - 1], old_key, new_key)
    + [if last == old_key { new_key } else { last }]
}

// Whether what's planned for an entry renames the key, and leaves its priority.
spec fn is_revision_for_rename<K: Key + Copy + Owned>(
  planned: Revision<K>?,
  arbiter: Arbiter<K>,
  id: Id,
  old_key: K,
  new_key: K,
) -> Bool {
  planned is some(:set(needs))
    and arbiter.priority_of(id) == needs.priority
    and is_renamed(needs.keys, arbiter.keys_of(id), old_key, new_key)
}

// Giving a key a name that nobody needs leaves the same pairs of entries clashing. This is for
// proved.stet, which can't see a map's arbiter.
internal proof fn a_fresh_name_keeps_who_is_active<K: Key + Copy + Owned, V: Owned>(
  before: MultiKeyMap<K, V>,
  after: MultiKeyMap<K, V>,
  old_key: K,
  new_key: K,
) {
  require every id: Id {
    not before.needs(id, new_key) and after.priority_of(id) == before.priority_of(id)
  }

  require every id: Id {
    after.needs(id, new_key) == before.needs(id, old_key) and every key: K {
      key == new_key or after.needs(id, key) == (key != old_key and before.needs(id, key))
    }
  }

  claim every id: Id { after.is_active(id) == before.is_active(id) }

  arbitration.same_clashes_settle_alike(before.arbiter, after.arbiter)
}
