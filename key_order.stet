// One order for the keys of entries that wait in crowds, whatever order each named them in. Entries
// that need the same keys search them in this order, so they're turned away by the same one, and
// stay together. A crowd's shared keys are listed in it too, so a set of keys names just one crowd.
//
// A user's keys needn't have an order of their own. So each gets a number when an entry that needs
// it is added here, and keeps that until the last such entry is removed. No answer depends on the
// order, only the speed. arbiter_guesses.stet says why it isn't used for an entry's first line.

pub type KeyOrder<K: Key + Copy + Owned> { places: Map<K, Place>, next_number: Int }

data Place { number: Int, entry_count: Int = 0 }

pub fn KeyOrder.new() -> KeyOrder<K> { KeyOrder { places: Map(), next_number: 0 } }

// Puts a key in its place in a list that's in order, unless it's there already.
pub fn KeyOrder.insert(self, edit keys: List<K>, key: K) {
  claim every other: K { keys.has(other) == (other == key or (old keys).has(other)) }

  if keys.has(key) { return }
  number = @number_of(key)
  keys.insert(keys.partition_point(other => @number_of(other) <= number), key)
}

pub fn KeyOrder.sorted(self, keys: [K]) -> List<K> {
  claim has_same_size_and_keys(result, keys)

  keys.sorted_by(key => @number_of(key))
}

// This doesn't count how often each key appears, which no search depends on.
pub spec fn has_same_size_and_keys<K: Key>(a: [K], b: [K]) -> Bool {
  a.size == b.size and (every key in a { b.has(key) }) and every key in b { a.has(key) }
}

// Counts the keys that have a number.
pub fn KeyOrder.size(self) -> Size { @places.size }

// A key that has no number yet goes last.
fn KeyOrder.number_of(self, key: K) -> Int { @places.get(key)?.number else @next_number }

// Numbers those of an entry's keys that are new here.
pub fn KeyOrder.add_entry(edit self, keys: [K]) {
  for key in keys {
    edit place = @places.get_or_insert(key, Place { number: @next_number })
    if place.entry_count == 0 { @next_number += 1 }
    place.entry_count += 1
  }
}

// Forgets those of an entry's keys that no other entry here has.
pub fn KeyOrder.remove_entry(edit self, keys: [K]) {
  for key in keys {
    edit place = @places.get(key) else continue
    place.entry_count -= 1
    if place.entry_count == 0 { @places.swap_remove(key) }
  }
}
