// What an entry has asked for. Along with its id, this is all that decides whether it's active.
pub data Needs<K: Key + Copy + Owned> { keys: List<K>, priority: Int }
