// The keys that an entry needs, and where the last search of them ended.
pub type Needs<K: Key + Copy + Owned> { pub readonly keys: List<K>, found_at: Size }
  where found_at <= keys.size

pub fn Needs.new(take keys: List<K>) -> Needs<K> { Needs { keys, found_at: 0 } }

// Returns a key that passes the test, if any does. The search starts at the key that it found last
// time, and wraps around. So an entry whose keys come free one by one, in any order, looks at each
// of them only a few times in all.
pub fn Needs.find_next(edit self, is_match: fn(K) -> Bool) -> K? {
  claim identical(@keys, old @keys)
  claim match result {
    some(key) => @keys.has(key) and is_match(key)
    none => every key in @keys { not is_match(key) }
  }

  if @keys[@found_at..].find_where(is_match) is some(distance) {
    @found_at += distance
  } else {
    @found_at = try @keys[..@found_at].find_where(is_match)
  }

  @keys[@found_at]
}
