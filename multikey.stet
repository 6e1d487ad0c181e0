// A map in which each entry holds a whole set of keys or none of them.
//
// Entries are ranked by priority, and then by age. An entry is active unless an active entry that
// outranks it wants one of the same keys. Otherwise it waits, and returns once that's no longer so.

pub module

part batch, batch_plan, batch_terms, preview, preview_proofs, rename

import ./arbiter as arbitration { Arbiter, is_same_set }
import ./id as entry_id
import ./needs { Needs }
import ./revision as revisions { Plan, Revision }

// Names an entry of the map that returned it, and is never reused by that map. Ids sort oldest
// first.
pub type Id = entry_id.Id

// The entries that a call `displaced`, those that it `activated`, and those that it `rekeyed`,
// which stayed active with a different set of keys. Each list is strongest first. These are net
// changes, and every id in them is still in the map.
pub type Changes = arbitration.Changes

// The new entry is in `changes.activated` if it got its keys.
pub data Added { id: Id, changes: Changes }

// The removed entry isn't in `changes`. `was_active` says whether it held its keys.
pub data Removed<V: Owned> { value: V, was_active: Bool, changes: Changes }

// A key that a waiting entry needs, and the stronger entry that holds it.
pub data Blocker<K: Key + Copy + Owned> { key: K, holder: Id }

pub type MultiKeyMap<K: Key + Copy + Owned, V: Owned> {
  arbiter: Arbiter<K>,
  values: Map<Id, V>,
  next_serial: Size,
}
  claim @arbiter.is_settled()
  claim every id: Id { @values.has(id) == @arbiter.has(id) }
  claim every id, _ in @values { id.serial < @next_serial }

pub fn MultiKeyMap.new() -> MultiKeyMap<K, V> {
  claim result.add_count() == 0 and every id: Id { not result.has(id) }

  MultiKeyMap { arbiter: Arbiter.new(), values: Map(), next_serial: 0 }
}

// Adds an entry that needs all of `keys`. A higher priority wins, and a tie goes to the older
// entry. A key that's given twice counts once.
pub fn MultiKeyMap.add(edit self, keys: [K], priority: Int, take value: V) -> Added {
  claim @has(result.id) and not (old self).has(result.id)
  claim @priority_of(result.id) == priority and identical(@value_of(result.id), some(old value))
  claim @keys_of(result.id) is some(kept) and is_without_repeats(kept, keys)
  claim result.id.serial == (old self).add_count() and @add_count() == (old self).add_count() + 1
  claim every other: Id {
    if (old self).has(other) { other.serial < result.id.serial }
  }

  claim every other: Id { other == result.id or @has_kept(old self, other) }
  claim @differs_by(old self, result.changes)
  claim terminates

  id = store_new(edit @values, edit @next_serial, value)
  Added { id, changes: @arbiter.revise_one(id, asking_for(keys, priority)) }
}

// Gives out the next id, and stores a new entry's value under it. `make_plan` and `previewed` work
// out a batch's ids without calling this, so they have to count in the same way.
fn store_new<V: Owned>(edit values: Map<Id, V>, edit next_serial: Size, take value: V) -> Id {
  id = entry_id.make_id(next_serial)
  next_serial += 1
  values[id] = value
  id
}

// The revision that has an entry need these keys, at this priority.
fn asking_for<K: Key + Copy + Owned>(keys: [K], priority: Int) -> Revision<K> {
  :set(Needs { keys: without_repeats(keys), priority })
}

fn without_repeats<K: Key + Copy>(keys: [K]) -> List<K> {
  claim is_without_repeats(result, keys)

  Set.of(keys).into_list()
}

// Removes an entry, active or waiting. Returns none if it isn't in the map.
pub fn MultiKeyMap.remove(edit self, id: Id) -> Removed<V>? {
  claim not @has(id) and every other: Id { other == id or @has_kept(old self, other) }
  claim @add_count() == (old self).add_count()
  claim match result {
    some(removed) => identical(some(removed.value), (old self).value_of(id))
      and removed.was_active == (old self).is_active(id)
      and @differs_by(old self, removed.changes)
    none => not (old self).has(id) and identical(self, old self)
  }

  claim terminates

  was_active = @is_active(id)
  value = try @values.swap_remove(id)
  Removed { value, was_active, changes: @arbiter.revise_one(id, :remove) }
}

// Gives an entry, active or waiting, new keys, a new priority or both. It keeps its id, its value,
// its age and whatever isn't given. Returns none if it isn't in the map.
pub fn MultiKeyMap.amend(edit self, id: Id, keys: [K]? = none, priority: Int? = none) -> Changes? {
  claim match result {
    some(changes) => (old self).has(id) and @differs_by(old self, changes)
    none => not (old self).has(id) and identical(self, old self)
  }

  claim if @has(id) {
    @priority_of(id) == (priority else (old self).priority_of(id))
  }

  claim if keys is none { @keys_of(id) == (old self).keys_of(id) }
  claim if keys is some(named) and @keys_of(id) is some(kept) { is_without_repeats(kept, named) }
  claim identical(@value_of(id), (old self).value_of(id))
  claim every other: Id { other == id or @has_kept(old self, other) }
  claim @add_count() == (old self).add_count()
  claim terminates

  old_priority = try @priority_of(id)
  new_priority = priority else old_priority
  @arbiter.revise_one(id, match keys {
    some(named) => asking_for(named, new_priority)
    none => :keep_keys(new_priority)
  })
}

// Whether an entry is in the map, active or waiting.
pub fn MultiKeyMap.has(self, id: Id) -> Bool { @values.has(id) }

// Counts the entries, both active and waiting.
pub fn MultiKeyMap.size(self) -> Size { @values.size }

// Lists the entries, both active and waiting, strongest first.
pub fn MultiKeyMap.ids(self) -> List<Id> { @arbiter.ranked(@values.keys()) }

// Returns the active entry that holds a key.
pub fn MultiKeyMap.holder(self, key: K) -> Id? { @arbiter.holder(key)?.id }

// Returns the value of the active entry that holds a key, to read or to edit in place.
pub fn MultiKeyMap.get(self, key: K) -> edit V? { @values.get(try @holder(key)) }

// Returns the value of an entry, active or waiting, to read or to edit in place.
pub fn MultiKeyMap.value_of(self, id: Id) -> edit V? { @values.get(id) }

// Returns the keys that an entry needs, whether or not it holds them.
pub fn MultiKeyMap.keys_of(self, id: Id) -> [K]? { @arbiter.keys_of(id) }

// Returns the priority that an entry has now.
pub fn MultiKeyMap.priority_of(self, id: Id) -> Int? { @arbiter.priority_of(id) }

// Whether an entry holds its keys. It doesn't if it's waiting, or isn't in the map.
pub fn MultiKeyMap.is_active(self, id: Id) -> Bool { @arbiter.is_active(id) }

// Says what keeps an entry waiting: each of its keys that a stronger entry holds, in the order that
// the keys were given. A weaker holder isn't listed, since it would be displaced. The list is empty
// only for an active entry, and the result is none if the entry isn't in the map.
pub fn MultiKeyMap.blockers(self, id: Id) -> List<Blocker<K>>? {
  claim (result is not none) == @has(id)
  claim if result is some(found) { found.is_empty() == @is_active(id) }
  claim if result is some(found) {
    every blocker: Blocker<K> {
      found.has(blocker)
        == (@needs(id, blocker.key)
          and @holder(blocker.key) == blocker.holder
          and @outranks(blocker.holder, id))
    }
  }

  claim if result is some(found) and @keys_of(id) is some(needed) {
    found.map(blocker => blocker.key)
      == needed.filter(key => @holder(key) is some(holder) and @outranks(holder, id))
  }

  keys = try @keys_of(id)
  rank = try @arbiter.rank_of(id)
  prove every key: K {
    (@arbiter.stronger_holder(key, rank) is not none)
      == (@holder(key) is some(holder) and @outranks(holder, id))
  }

  keys.filter_map(key => Blocker { key, holder: (try @arbiter.stronger_holder(key, rank)).id })
}

// The claims above are written in terms of these definitions, which are never compiled.

// How many entries have ever been added. It's the next id's serial, so no id is given out twice.
pub spec fn MultiKeyMap.add_count(self) -> Int { @next_serial }

// Whether `kept` has no repeats, and is in the order in which `named` first mentions its keys.
pub spec fn is_in_order_of_mention<K: Key>(kept: [K], named: [K]) -> Bool {
  every j in 0..kept.size {
    every i in 0..j {
      named.find(kept[i]) is some(earlier)
        and named.find(kept[j]) is some(later)
        and earlier < later
    }
  }
}

// Whether `kept` is `named`, less any repeats.
pub spec fn is_without_repeats<K: Key>(kept: [K], named: [K]) -> Bool {
  is_same_set(kept, named) and is_in_order_of_mention(kept, named)
}

// Whether an entry is in the map, and has this among its keys.
pub spec fn MultiKeyMap.needs(self, id: Id, key: K) -> Bool {
  @keys_of(id) is some(keys) and keys.has(key)
}

// Whether both entries are in the map, and the first has the higher priority, or has the same one
// and is older.
pub spec fn MultiKeyMap.outranks(self, a: Id, b: Id) -> Bool {
  @priority_of(a) is some(first)
    and @priority_of(b) is some(second)
    and (first > second or (first == second and a.serial < b.serial))
}

// Whether each entry outranks all that come after it, so that none is listed twice.
pub spec fn MultiKeyMap.is_ranked(self, ids: [Id]) -> Bool {
  every j in 0..ids.size {
    every i in 0..j { @outranks(ids[i], ids[j]) }
  }
}

// Whether an entry has the keys, the priority and the value that it had before, or is still absent.
pub spec fn MultiKeyMap.has_kept(self, before: MultiKeyMap<K, V>, id: Id) -> Bool {
  @keys_of(id) == before.keys_of(id)
    and @priority_of(id) == before.priority_of(id)
    and identical(@value_of(id), before.value_of(id))
}

// Whether `changes` lists just the entries that were activated, displaced or rekeyed, in order.
pub spec fn MultiKeyMap.differs_by(self, before: MultiKeyMap<K, V>, changes: Changes) -> Bool {
  @is_ranked(changes.activated)
    and @is_ranked(changes.displaced)
    and @is_ranked(changes.rekeyed)
    and every id: Id {
      changes.activated.has(id) == (@is_active(id) and not before.is_active(id))
        and changes.displaced.has(id) == (before.is_active(id) and @has(id) and not @is_active(id))
        and changes.rekeyed.has(id) == @is_rekeyed(before, id)
    }
}

// Whether an entry was active, still is, and has gained or lost a key.
pub spec fn MultiKeyMap.is_rekeyed(self, before: MultiKeyMap<K, V>, id: Id) -> Bool {
  before.is_active(id)
    and @is_active(id)
    and any key: K { @needs(id, key) != before.needs(id, key) }
}
