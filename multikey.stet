// A map in which each entry holds a whole set of keys or none of them.
//
// Entries are ranked by priority, and then by age. An entry is active unless an active entry that
// outranks it wants one of the same keys. Otherwise it waits, and returns once that's no longer so.

pub module

import ./src/arbiter { Arbiter }
import ./src/id as entry_id

// Names an entry of the map that returned it, and is never reused by that map. Ids sort strongest
// first, and `id.priority()` is the entry's priority.
pub type Id = entry_id.Id

pub type MultiKeyMap<K: Key + Copy + Owned, V: Owned> {
  arbiter: Arbiter<K>,
  values: Map<Id, V>,
  next_serial: Size,
}

pub fn MultiKeyMap.new() -> MultiKeyMap<K, V> {
  MultiKeyMap { arbiter: Arbiter.new(), values: Map(), next_serial: 0 }
}

// Adds an entry that needs all of `keys`. A higher priority wins, and a tie goes to the older
// entry. A key that's given twice counts once.
pub fn MultiKeyMap.add(edit self, keys: [K], priority: Int, take value: V) -> Id {
  id = entry_id.make_id(priority, @next_serial)
  @next_serial += 1
  @values[id] = value
  @arbiter.add(id, Set.of(keys).into_list())
  id
}

// Removes an entry, active or waiting, and returns its value. Returns none if it isn't in the map.
pub fn MultiKeyMap.remove(edit self, id: Id) -> V? {
  value = try @values.swap_remove(id)
  @arbiter.remove(id)
  value
}

// Counts the entries, both active and waiting.
pub fn MultiKeyMap.size(self) -> Size { @values.size }

// Lists the entries, both active and waiting, strongest first.
pub fn MultiKeyMap.ids(self) -> List<Id> { @values.keys().sorted() }

// Returns the active entry that holds a key.
pub fn MultiKeyMap.holder(self, key: K) -> Id? { @arbiter.holder(key) }

// Returns the value of the active entry that holds a key, to read or to edit in place.
pub fn MultiKeyMap.get(self, key: K) -> edit V? { @values.get(try @holder(key)) }

// Returns the value of an entry, active or waiting, to read or to edit in place.
pub fn MultiKeyMap.value_of(self, id: Id) -> edit V? { @values.get(id) }

// Returns the keys that an entry needs, whether or not it holds them.
pub fn MultiKeyMap.keys_of(self, id: Id) -> [K]? { @arbiter.keys_of(id) }

// Whether an entry holds its keys. It doesn't if it's waiting, or isn't in the map.
pub fn MultiKeyMap.is_active(self, id: Id) -> Bool { @arbiter.is_active(id) }
