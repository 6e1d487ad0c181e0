// How many times an entry moves a crowd before it first leaves one.
const first_patience = 16

// The keys that an entry needs and at what priority, where the last search of them ended, and how
// many times it has moved a crowd between them.
pub type Needs<K: Key + Copy + Owned> {
  pub readonly keys: List<K>,
  pub readonly priority: Int,
  found_at: Size,
  moves: Size,
} where found_at <= keys.size

pub fn Needs.new(take keys: List<K>, priority: Int) -> Needs<K> {
  Needs { keys, priority, found_at: 0, moves: 0 }
}

// Counts a move, and says whether it's time for the entry to leave its crowd. It waits twice as
// long each time, so one whose crowd is as good as any soon stops leaving it.
pub fn Needs.count_move(edit self) -> Bool {
  claim identical(@keys, old @keys) and @priority == old @priority

  @moves += 1
  @moves >= first_patience and @moves.is_power_of_two()
}

// Returns a key that passes the test, if any does. The search starts at the key that it found last
// time, and wraps around. So an entry whose keys come free one by one, in any order, looks at each
// of them only a few times in all.
pub fn Needs.find_next(edit self, is_match: fn(K) -> Bool) -> K? {
  claim identical(@keys, old @keys) and @priority == old @priority
  claim match result {
    some(key) => @keys.has(key) and is_match(key)
    none => every key in @keys { not is_match(key) }
  }

  if @keys[@found_at..].find_where(is_match) is some(distance) {
    @found_at += distance
  } else {
    @found_at = try @keys[..@found_at].find_where(is_match)
  }

  @keys[@found_at]
}
