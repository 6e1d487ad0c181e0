import ./key_order { KeyOrder, is_reordering }

// The fewest times that an entry moves a crowd before it leaves one.
const first_patience = 16

// The keys that an entry needs and at what priority, where the last search of them ended, and how
// many times it has moved a crowd between them.
pub type Needs<K: Key + Copy + Owned> {
  pub readonly keys: List<K>,
  pub readonly priority: Int,
  // The same keys in a KeyOrder's order, once the entry has been added to that. Until then it's
  // empty.
  ordered: List<K>,
  found_at: Size,
  moves: Size,
} where found_at <= keys.size
  claim @ordered.is_empty() or is_reordering(@ordered, @keys)

pub fn Needs.new(take keys: List<K>, priority: Int) -> Needs<K> {
  Needs { keys, priority, ordered: [], found_at: 0, moves: 0 }
}

pub fn Needs.into_keys(take self) -> List<K> { take @keys }

// Has later searches go by `order`, and not by the order in which the keys were named. Returns
// false if they do already.
pub fn Needs.adopt_order(edit self, edit order: KeyOrder<K>) -> Bool {
  claim identical(@keys, old @keys) and @priority == old @priority

  if not @ordered.is_empty() { return false }
  order.add_entry(@keys)
  @ordered = order.sorted(@keys)
  @found_at = 0
  true
}

// Undoes `adopt_order`, if that has been called.
pub fn Needs.drop_order(edit self, edit order: KeyOrder<K>) {
  claim identical(@keys, old @keys) and @priority == old @priority

  order.remove_entry(replace(edit @ordered, []))
}

// Counts a move, and says whether it's time for the entry to leave its crowd. It waits twice as
// long each time, so one whose crowd is as good as any soon stops leaving it. It also stays longer
// in a crowd that shares many keys, since it would take many moves to find its way back.
pub fn Needs.count_move(edit self, shared_count: Size) -> Bool {
  claim identical(@keys, old @keys) and @priority == old @priority

  @moves += 1
  @moves >= max(first_patience, 2 * shared_count) and @moves.is_power_of_two()
}

// Returns a key that passes the test, if any does. The search starts at the key that it found last
// time, and wraps around. So an entry whose keys come free one by one, in any order, looks at each
// of them only a few times in all.
pub fn Needs.find_next(edit self, is_match: fn(K) -> Bool) -> K? {
  claim identical(@keys, old @keys) and @priority == old @priority
  claim match result {
    some(key) => @keys.has(key) and is_match(key)
    none => every key in @keys { not is_match(key) }
  }

  searched = if @ordered.is_empty() { @keys[..] } else { @ordered[..] }
  if searched[@found_at..].find_where(is_match) is some(distance) {
    @found_at += distance
  } else {
    @found_at = try searched[..@found_at].find_where(is_match)
  }

  searched[@found_at]
}
