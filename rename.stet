// Gives a key a new name, in every entry that needs it.
//
// Amending those entries one by one would let each have the old key in turn, and set off a chain
// every time. So the waiting ones are set aside, which affects nobody else, and only the key's
// holder is amended. When they're put back they still wait. The amendment can't affect those that
// outrank that holder, and the rest find the new key held against them.

part of multikey

// Has every entry that needs `old_key`, active or waiting, need `new_key` in its place. If some
// entry needs `new_key` already, the two keys become one, which can displace one of their holders.
pub fn MultiKeyMap.rename(edit self, old_key: K, new_key: K) -> Changes {
  if old_key == new_key { return Changes {} }

  waiters = set_aside_waiters(edit @arbiter, old_key)
  changes = rename_in_holder(edit @arbiter, old_key, new_key)
  for id, needs in waiters {
    _ = @arbiter.put(id, renamed(needs.keys, needs.priority, old_key, new_key))
  }

  changes
}

// Takes out each waiting entry that needs a key, and returns what they needed.
fn set_aside_waiters<K: Key + Copy + Owned>(edit arbiter: Arbiter<K>, key: K) -> Map<Id, Needs<K>> {
  var waiters = Map<Id, Needs<K>>()
  for id in arbiter.needing(key) {
    if not arbiter.is_active(id) { waiters[id] = arbiter.put(id, none).previous else never }
  }

  waiters
}

fn rename_in_holder<K: Key + Copy + Owned>(
  edit arbiter: Arbiter<K>,
  old_key: K,
  new_key: K,
) -> Changes {
  holder = arbiter.holder(old_key) else return Changes {}
  keys = arbiter.keys_of(holder.id) else never
  arbiter.put(holder.id, renamed(keys, holder.priority(), old_key, new_key)).changes
}

// Returns what an entry would need after a rename.
fn renamed<K: Key + Copy + Owned>(keys: [K], priority: Int, old_key: K, new_key: K) -> Needs<K> {
  Needs.new(without_repeats(keys.map(key => if key == old_key { new_key } else { key })), priority)
}
