// Guesses where a blocked entry had best wait, so that it's seldom tried in vain.
//
// These affect only speed. Each has to name keys that the entry needs and one that blocks it, as
// its claims say, and any such choice leads to the same answers. They edit nothing but the entries'
// hints and `order`.
//
// ## Crowds
//
// A crowd's shared keys are the ones that have turned its members away. So entries that keep being
// turned away by the same keys end up together, and only the strongest of them is tried. If
// thousands of entries want a few keys that are held by turns, they soon form a few crowds, and a
// turn no longer costs more for their number. It still has to try each crowd in the freed key's
// line, and search the keys that it shares, which is why README.md has "Shapes that are slow".
//
// ## Two orders of keys
//
// Entries that need the same keys have to be turned away by the same ones, whichever they named
// first, or they'd scatter into many crowds. So a choice among keys goes by a common order. There
// are two, and neither can do the other's job:
// - A key's position in `holders` picks an entry's first line. It costs nothing to keep, which
//   matters because most entries never wait in a crowd. But a free key has no position, and freeing
//   one moves the last key into its place, so this only suits a choice that's made on the spot.
// - `order`, the KeyOrder, sorts an entry's later searches and a crowd's shared keys. Those are
//   stored, so they need an order that covers free keys and stays put. That takes a count for each
//   key and a sorted copy of the entry's keys, so an entry only pays for it on joining a crowd.

part of arbiter

// A crowd's shared keys, and the one of them to wait for.
data Crowd<K: Key + Copy + Owned> { shared: List<K>, key: K }

// Returns the key that an entering entry should wait for, given one that's held against it. Entries
// that need the same keys have to start in the same line, or they'd be called at different times
// and form different crowds. So each takes the first in `holders`.
fn Arbiter.guess_line(self, rank: Rank, blocked: K, standing: Standing<K>) -> K {
  proved require @wants(rank, blocked) and @stronger_holder(blocked, rank) is not none
  claim @wants(rank, result) and @stronger_holder(result, rank) is not none

  // An entry needn't look up all of its keys if it waits alone, or can go back to its old line.
  if @waiting.first(blocked) is none { return blocked }
  if standing is :waiting_for(key)
      and is_held_against(@holders, key, rank)
      and @entries[rank.id].needs.keys.has(key) {
    return key
  }

  var chosen = blocked, first_at = @holders.position(blocked) else never
  for key in @entries[rank.id].needs.keys {
    // Whichever key is chosen, it blocks the entry.
    invariant @wants(rank, chosen) and @stronger_holder(chosen, rank) is not none

    if @holders.position(key) is some(at)
        and at < first_at
        and is_held_against(@holders, key, rank) {
      (chosen, first_at) = (key, at)
    }
  }

  chosen
}

// Returns one of the shared keys of an entry's last crowd, if one blocks it. That's tried before
// the entry's other keys, since it lets the crowd stay as it is.
fn Arbiter.guess_blocked_key(self, rank: Rank, shared: [K]) -> K? {
  claim if result is some(key) { shared.has(key) and @stronger_holder(key, rank) is not none }

  try shared.first_where(key => is_held_against(@holders, key, rank))
}

// Returns the crowd that an entry should wait in, or none if it should wait alone. It has been
// called from the line for `awaited`, where its crowd had `shared`, and turned away by `blocked`.
fn Arbiter.guess_crowd(
  edit self,
  rank: Rank,
  take shared: List<K>,
  awaited: K,
  blocked: K,
) -> Crowd<K>? {
  proved require @wants(rank, awaited) and every key in shared { @wants(rank, key) }
  proved require @wants(rank, blocked) and @stronger_holder(blocked, rank) is not none
  claim @differs_only_in_hints(old self)
  claim if result is some(crowd) {
    every key in crowd.shared { @wants(rank, key) }
  }

  claim if result is some(crowd) {
    crowd.shared.has(crowd.key) and @stronger_holder(crowd.key, rank) is not none
  }

  // A crowd takes time to set up, which is wasted if there's nobody left to follow this entry.
  if @waiting.first(awaited) is none { return none }

  // An entry that has only now adopted the order found `blocked` without it, so it searches again.
  var key = blocked
  if shared.is_empty() and @entries[rank.id].adopt_order(edit @order) {
    key = @blocked_key(rank) else never
  }

  if @should_start_over(rank, shared, key) { shared = [awaited] }
  @order.insert(edit shared, key)
  Crowd { shared, key }
}

// Whether an entry that `key` has turned away should forget the keys of the crowd that it has just
// led. One of those may no longer matter, and would keep it out of a larger crowd for good. So the
// last of a crowd always starts over, and any other leader does now and then.
fn Arbiter.should_start_over(edit self, rank: Rank, shared: List<K>, key: K) -> Bool {
  proved require @has_rank(rank)
  claim @differs_only_in_hints(old self)

  @waiting.leader_of(shared) is none
    or (shared.has(key) and @entries[rank.id].count_move(shared.size))
}
