// An order for the keys that crowds share, so that a set of keys is always listed in the same way.
//
// A user's keys needn't have an order of their own. So each gets a number when a crowd first shares
// it, and keeps that for as long as any crowd does. No answer depends on the order, only the speed.

pub type KeyOrder<K: Key + Copy + Owned> { places: Map<K, Place>, next_number: Int }

data Place { number: Int, crowd_count: Int = 0 }

pub fn KeyOrder.new() -> KeyOrder<K> { KeyOrder { places: Map(), next_number: 0 } }

// Puts a key in its place in a list that's in order, unless it's there already.
pub fn KeyOrder.insert(self, edit keys: List<K>, key: K) {
  claim every other: K { keys.has(other) == (other == key or (old keys).has(other)) }

  if keys.has(key) { return }
  number = @number_of(key)
  keys.insert(keys.partition_point(other => @number_of(other) <= number), key)
}

// Counts the keys that some crowd shares.
pub fn KeyOrder.size(self) -> Size { @places.size }

// A key that no crowd shares yet goes last.
fn KeyOrder.number_of(self, key: K) -> Int { @places.get(key)?.number else @next_number }

// Notes that a crowd has formed. Its keys have to be in order.
pub fn KeyOrder.add_crowd(edit self, shared: [K]) {
  for key in shared {
    edit place = @places.get_or_insert(key, Place { number: @next_number })
    if place.crowd_count == 0 { @next_number += 1 }
    place.crowd_count += 1
  }
}

// Notes that a crowd has gone, and forgets the keys that no other shares.
pub fn KeyOrder.remove_crowd(edit self, shared: [K]) {
  for key in shared {
    edit place = @places.get(key) else continue
    place.crowd_count -= 1
    if place.crowd_count == 0 { @places.swap_remove(key) }
  }
}
