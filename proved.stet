// The rules of SPEC.md, stated with the calls that a user has, and proved for any map that those
// calls can make. This file is only here for its proofs, and the package's users can't import it.
// proofs/types.stet chooses the types that it's proved for, so cite each new rule there.

import ./multikey { Id, MultiKeyMap, Step }

spec fn clashes<K: Key + Copy + Owned, V: Owned>(map: MultiKeyMap<K, V>, a: Id, b: Id) -> Bool {
  any key: K { map.needs(a, key) and map.needs(b, key) }
}

// An id's serial is the number of entries that were added before it.
pub proof fn ids_sort_oldest_first(a: Id, b: Id) { claim (a < b) == (a.serial < b.serial) }

pub proof fn no_key_has_two_active_holders<K: Key + Copy + Owned, V: Owned>(
  map: MultiKeyMap<K, V>,
  a: Id,
  b: Id,
) {
  require a != b, map.is_active(a), map.is_active(b)
  claim not clashes(map, a, b)
}

pub proof fn an_entry_holds_all_of_its_keys_or_none<K: Key + Copy + Owned, V: Owned>(
  map: MultiKeyMap<K, V>,
  id: Id,
  key: K,
) {
  claim (map.holder(key) == id) == (map.is_active(id) and map.needs(id, key))
}

pub proof fn a_key_finds_its_holders_value<K: Key + Copy + Owned, V: Owned>(
  map: MultiKeyMap<K, V>,
  key: K,
) {
  claim match map.holder(key) {
    some(id) => map.has(id) and identical(map.get(key), map.value_of(id))
    none => map.get(key) is none
  }
}

pub proof fn a_waiting_entry_is_blocked_by_a_stronger_one<K: Key + Copy + Owned, V: Owned>(
  map: MultiKeyMap<K, V>,
  id: Id,
) {
  require map.has(id), not map.is_active(id)
  claim any other: Id {
    map.is_active(other) and map.outranks(other, id) and clashes(map, other, id)
  }

  // Its first blocker is one.
  if map.blockers(id) is some(found) {
    prove found.has(found[0]) and map.is_active(found[0].holder)
    prove map.needs(found[0].holder, found[0].key) and clashes(map, found[0].holder, id)
  }
}

// Takes the entries in the given order, and skips each that clashes with one already taken.
spec fn taken_in_turn<K: Key + Copy + Owned, V: Owned>(
  map: MultiKeyMap<K, V>,
  order: [Id],
) -> [Id] {
  id = order.last() else return []
  taken = taken_in_turn(map, order[..order.size - 1])
  if any other in taken { clashes(map, other, id) } { taken } else { taken + [id] }
}

// Whether `order` is all of the map's entries, by priority and then age.
spec fn is_ranking<K: Key + Copy + Owned, V: Owned>(map: MultiKeyMap<K, V>, order: [Id]) -> Bool {
  (every id: Id { order.has(id) == map.has(id) }) and map.is_ranked(order)
}

pub proof fn the_active_entries_are_those_taken_in_turn<K: Key + Copy + Owned, V: Owned>(
  map: MultiKeyMap<K, V>,
  order: [Id],
) {
  require is_ranking(map, order)
  claim every id: Id { map.is_active(id) == taken_in_turn(map, order).has(id) }

  agrees_up_to(map, order, order.size)
}

proof fn agrees_up_to<K: Key + Copy + Owned, V: Owned>(
  map: MultiKeyMap<K, V>,
  order: [Id],
  count: Int,
) {
  require is_ranking(map, order), 0 <= count <= order.size
  claim every id: Id {
    taken_in_turn(map, order[..count]).has(id) == (map.is_active(id) and order[..count].has(id))
  }

  if count > 0 {
    agrees_up_to(map, order, count - 1)
    last = order[count - 1]
    prove order[..count][..count - 1] == order[..count - 1]
    if not map.is_active(last) { a_waiting_entry_is_blocked_by_a_stronger_one(map, last) }
  }
}

// So there's always such an order, and a user can get it.
pub proof fn ids_are_the_ranking<K: Key + Copy + Owned, V: Owned>(map: MultiKeyMap<K, V>) {
  claim is_ranking(map, map.ids())
}

pub proof fn size_counts_each_entry_once<K: Key + Copy + Owned, V: Owned>(map: MultiKeyMap<K, V>) {
  claim map.size() == map.ids().size
}

// A claim on `value_of` can't say what a caller's edit does, so this makes one.
pub fn edit_by_id<K: Key + Copy + Owned, V: Owned>(
  edit map: MultiKeyMap<K, V>,
  id: Id,
  take value: V,
) {
  claim if map.has(id) { identical(map.value_of(id), some(old value)) }
  claim is_same_but_for_a_value(map, old map, id)

  if edit map.value_of(id) is some(place) { place = value }
}

pub fn edit_by_key<K: Key + Copy + Owned, V: Owned>(
  edit map: MultiKeyMap<K, V>,
  key: K,
  take value: V,
) {
  claim match (old map).holder(key) {
    some(id) =>
      identical(map.value_of(id), some(old value)) and is_same_but_for_a_value(map, old map, id)
    none => identical(map, old map)
  }

  if edit map.get(key) is some(place) { place = value }
}

spec fn is_same_but_for_a_value<K: Key + Copy + Owned, V: Owned>(
  map: MultiKeyMap<K, V>,
  before: MultiKeyMap<K, V>,
  edited: Id,
) -> Bool {
  every id: Id {
    map.keys_of(id) == before.keys_of(id)
      and map.priority_of(id) == before.priority_of(id)
      and map.is_active(id) == before.is_active(id)
      and (id == edited or map.has_kept(before, id))
  }
}

// Applying a batch after its preview reports what the preview said, or is refused at the same step.
pub fn a_batch_does_as_previewed<K: Key + Copy + Owned, V: Owned>(
  edit map: MultiKeyMap<K, V>,
  take steps: List<Step<K, V>>,
) -> ProofOnly<Bool> {
  claim result

  preview = map.preview(steps) catch foretold {
    _ = map.apply(steps) catch refusal { return proof_only(refusal.step == foretold.step) }
    return proof_only(false)
  }

  spec before = map
  applied = map.apply(steps) catch _ { return proof_only(false) }
  proof multikey.a_preview_comes_true(old map, preview, old steps, before, map, applied.changes)
  proof_only((old map).is_preview_of(preview, old steps, applied.changes))
}

// A rename to a key that nobody needs displaces nobody, and lets nobody in.
pub fn rename_to_an_unused_key<K: Key + Copy + Owned, V: Owned>(
  edit map: MultiKeyMap<K, V>,
  old_key: K,
  new_key: K,
) {
  spec is_unused = every id: Id { not (old map).needs(id, new_key) }

  claim if is_unused {
    every id: Id { map.is_active(id) == (old map).is_active(id) }
  }

  _ = map.rename(old_key, new_key)
  proof {
    if is_unused {
      multikey.a_fresh_name_keeps_who_is_active(old map, map, old_key, new_key)
    }
  }
}
