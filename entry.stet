// An entry as the arbiter stores it: its needs, and some hints that arbiter_guesses.stet goes by.
//
// The hints affect only speed. Nothing here changes an entry's needs, and `find_key` finds a key
// just when there is one, whatever the hints say.

import ./key_order { KeyOrder, has_same_size_and_keys }
import ./needs { Needs }

// The fewest times that an entry moves a crowd before it leaves one.
const first_patience = 16

pub type Entry<K: Key + Copy + Owned> { pub readonly needs: Needs<K>, hints: Hints<K> }
  where hints.found_at <= needs.keys.size
  claim @hints.ordered.is_empty() or has_same_size_and_keys(@hints.ordered, @needs.keys)

data Hints<K: Key + Copy + Owned> {
  // The entry's keys in a KeyOrder's order, once it has been added to that. Until then it's empty.
  ordered: List<K> = [],
  // Where the last search of the keys ended.
  found_at: Size = 0,
  // How many times the entry has moved a crowd from one of its shared keys to another.
  moves: Size = 0,
}

pub fn Entry.new(take needs: Needs<K>) -> Entry<K> { Entry { needs, hints: Hints {} } }

// Drops the hints, and takes the entry out of `order` if it was added there.
pub fn Entry.into_needs(take self, edit order: KeyOrder<K>) -> Needs<K> {
  order.remove_entry(@hints.ordered)
  take @needs
}

// Returns a key that passes the test, if any does. The search starts at the key that it found last
// time, and wraps around. So an entry whose keys come free one by one, in any order, looks at each
// of them only a few times in all.
pub fn Entry.find_key(edit self, is_match: fn(K) -> Bool) -> K? {
  claim identical(@needs, old @needs)
  claim match result {
    some(key) => @needs.keys.has(key) and is_match(key)
    none => every key in @needs.keys { not is_match(key) }
  }

  searched = if @hints.ordered.is_empty() { @needs.keys[..] } else { @hints.ordered[..] }
  if searched[@hints.found_at..].find_where(is_match) is some(distance) {
    @hints.found_at += distance
  } else {
    @hints.found_at = try searched[..@hints.found_at].find_where(is_match)
  }

  searched[@hints.found_at]
}

// Has later searches go by `order`, and not by the order in which the keys were named. Returns
// false if they do already.
pub fn Entry.adopt_order(edit self, edit order: KeyOrder<K>) -> Bool {
  claim identical(@needs, old @needs)

  if not @hints.ordered.is_empty() { return false }
  order.add_entry(@needs.keys)
  @hints.ordered = order.sorted(@needs.keys)
  @hints.found_at = 0
  true
}

// Counts a move, and says whether it's time for the entry to leave its crowd. It waits twice as
// long each time, so one whose crowd is as good as any soon stops leaving it. It also stays longer
// in a crowd that shares many keys, since it would take many moves to find its way back.
pub fn Entry.count_move(edit self, shared_count: Size) -> Bool {
  claim identical(@needs, old @needs)

  @hints.moves += 1
  @hints.moves >= max(first_patience, 2 * shared_count) and @hints.moves.is_power_of_two()
}
