// Proves that the entries alone decide every answer. None of this is compiled.

part of arbiter

spec fn Arbiter.share_a_key(self, a: Rank, b: Rank) -> Bool {
  any key: K { @wants(a, key) and @wants(b, key) }
}

// Whether both have the same entries, with the same priorities, and the same pairs share a key.
pub spec fn Arbiter.has_same_clashes(self, other: Arbiter<K>) -> Bool {
  (every id: Id { @priority_of(id) == other.priority_of(id) }) and every a: Rank {
    every b: Rank { @share_a_key(a, b) == other.share_a_key(a, b) }
  }
}

// So it doesn't matter how the entries came to be there, in which lines they wait, or what their
// keys are called.
pub proof fn same_clashes_settle_alike<K: Key + Copy + Owned>(a: Arbiter<K>, b: Arbiter<K>) {
  require a.is_settled(), b.is_settled(), a.has_same_clashes(b)
  claim every id: Id { a.is_active(id) == b.is_active(id) }

  // An entry that waits in either one waits in the other.
  prove every rank: Rank { a.waiting.has(rank) == b.waiting.has(rank) } by {
    waits_in_both(a, b, rank)

    // The same goes the other way.
    waits_in_both(b, a, rank)
  }
}

proof fn waits_in_both<K: Key + Copy + Owned>(a: Arbiter<K>, b: Arbiter<K>, rank: Rank) {
  require a.is_settled(), b.is_settled(), a.has_same_clashes(b)
  claim if a.waiting.has(rank) { b.waiting.has(rank) }
  decreases (Int.max_value() - rank.priority(), rank.id.serial)

  // Its blocker is stronger, and can't be waiting in b, or it would be in a too.
  if a.waiting.key_of(rank) is some(key) and a.holder(key) is some(holder) {
    waits_in_both(b, a, holder)
    prove a.wants(holder, key) and a.wants(rank, key) and a.share_a_key(holder, rank)
    prove b.share_a_key(holder, rank)
  }
}

// Whether both have the same entries, with the same priorities and sets of keys.
pub spec fn Arbiter.has_same_wants(self, other: Arbiter<K>) -> Bool {
  (every id: Id { @priority_of(id) == other.priority_of(id) }) and every rank: Rank {
    every key: K { @wants(rank, key) == other.wants(rank, key) }
  }
}

// Then the same pairs clash, so the same entries are active, and they hold the same keys.
pub proof fn holders_agree<K: Key + Copy + Owned>(a: Arbiter<K>, b: Arbiter<K>) {
  require a.is_settled(), b.is_settled(), a.has_same_wants(b)
  claim every id: Id { a.is_active(id) == b.is_active(id) }
  claim every key: K { a.holder(key) == b.holder(key) }

  same_clashes_settle_alike(a, b)
}

// There's only one way to rank some entries.
pub proof fn rankings_agree<K: Key + Copy + Owned>(arbiter: Arbiter<K>, a: [Id], b: [Id]) {
  require arbiter.is_ranked(a), arbiter.is_ranked(b), every id: Id { a.has(id) == b.has(id) }
  claim a == b

  same_members_sorted(a, b, (first, second) => arbiter.outranks(first, second))
}
