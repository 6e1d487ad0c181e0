// What's true of an Arbiter between changes, and partway through one. None of this is compiled.

part of arbiter

// ## Between changes

// Whether this is an entry's rank now.
spec fn Arbiter.has_rank(self, rank: Rank) -> Bool { @priority_of(rank.id) == rank.priority() }

pub spec fn Arbiter.wants(self, rank: Rank, key: K) -> Bool {
  @has_rank(rank) and @entries.get(rank.id) is some(entry) and entry.needs.keys.has(key)
}

// Whether both entries are here, and the first is the stronger.
pub spec fn Arbiter.outranks(self, a: Id, b: Id) -> Bool {
  @rank_of(a) is some(stronger) and @rank_of(b) is some(weaker) and stronger < weaker
}

// Whether each entry outranks all that come after it, so that none is listed twice.
pub spec fn Arbiter.is_ranked(self, ids: [Id]) -> Bool {
  every j in 0..ids.size {
    every i in 0..j { @outranks(ids[i], ids[j]) }
  }
}

spec fn Arbiter.has_needs(self, id: Id, needs: Needs<K>) -> Bool {
  @keys_of(id) == needs.keys and @priority_of(id) == needs.priority
}

// Whether an entry is as a revision would leave it.
pub spec fn Arbiter.is_revised(self, before: Arbiter<K>, id: Id, revision: Revision<K>) -> Bool {
  revision.leads_to(before.keys_of(id), @keys_of(id), @priority_of(id))
}

// Whether an entry has the keys and the priority that it had before, or is still absent.
pub spec fn Arbiter.has_kept(self, before: Arbiter<K>, id: Id) -> Bool {
  @keys_of(id) == before.keys_of(id) and @priority_of(id) == before.priority_of(id)
}

pub spec fn Arbiter.has_same_entries(self, before: Arbiter<K>) -> Bool {
  every id: Id { @has_kept(before, id) }
}

// Whether nothing has changed but the entries' hints and `order`. The last part follows from the
// rest, but saves the prover a long search.
spec fn Arbiter.differs_only_in_hints(self, before: Arbiter<K>) -> Bool {
  identical(self, Arbiter { ..before, entries: @entries, order: @order })
    and @has_same_entries(before)
    and every rank: Rank {
      every key: K { @wants(rank, key) == before.wants(rank, key) }
    }
}

pub spec fn Arbiter.is_settled(self) -> Bool {
  @is_orderly() and (every rank: Rank { @holds_all_if_active(rank) }) and every rank: Rank {
    if @waiting.key_of(rank) is some(key) { @holder(key) is not none }
  }
}

// Whether `changes` lists just what has changed since `before`, strongest first.
pub spec fn Arbiter.differs_by(self, before: Arbiter<K>, changes: Changes) -> Bool {
  @is_ranked(changes.displaced)
    and @is_ranked(changes.activated)
    and @is_ranked(changes.rekeyed)
    and every id: Id {
      changes.activated.has(id) == (@is_active(id) and not before.is_active(id))
        and changes.displaced.has(id) == (before.is_active(id) and @has(id) and not @is_active(id))
        and changes.rekeyed.has(id) == @is_rekeyed(before, id)
    }
}

pub spec fn Arbiter.is_rekeyed(self, before: Arbiter<K>, id: Id) -> Bool {
  before.is_active(id)
    and @is_active(id)
    and before.keys_of(id) is some(earlier)
    and @keys_of(id) is some(held)
    and not is_same_set(held, earlier)
}

pub spec fn is_same_set<K: Key>(a: [K], b: [K]) -> Bool {
  every key: K { a.has(key) == b.has(key) }
}

// Only an active entry holds a key, and only a weaker one stands in the key's line. Both want it.
// Each member of a crowd wants all of its shared keys.
spec fn Arbiter.is_orderly(self) -> Bool {
  (every key: K {
    if @holder(key) is some(rank) { @wants(rank, key) and not @waiting.has(rank) }
  })
    and every rank: Rank {
      if @waiting.key_of(rank) is some(key) {
        @wants(rank, key) and if @holder(key) is some(holder) { holder < rank }
      }
    }
    and every rank: Rank {
      if @waiting.shared_keys(rank) is some(shared) {
        every key in shared { @wants(rank, key) }
      }
    }
}

spec fn Arbiter.holds_all_if_active(self, rank: Rank) -> Bool {
  every key: K {
    if @wants(rank, key) and not @waiting.has(rank) { @holder(key) == rank }
  }
}

// ## Taking an entry out to revise it

// Whether a standing is right about whether an entry is active. Only a guess uses the rest of it.
spec fn Arbiter.stood(self, id: Id, standing: Standing<K>) -> Bool {
  (standing is :active) == @is_active(id)
}

// Whether `arrival` is what a revision makes of an entry, and `undo` leads back from that.
spec fn Arbiter.is_withdrawal(
  self,
  id: Id,
  revision: Revision<K>,
  arrival: Arrival<K>?,
  undo: Revision<K>,
) -> Bool {
  keys = arrival?.needs.keys
  revision.leads_to(@keys_of(id), keys, arrival?.needs.priority)
    and undo.leads_to(keys, @keys_of(id), @priority_of(id))
    and (if @may_rekey(id, revision) { undo is :set(_) })
    and if arrival is some(entering) { @stood(id, entering.standing) }
}

// Whether a revision gives keys to an active entry.
spec fn Arbiter.may_rekey(self, id: Id, revision: Revision<K>) -> Bool {
  @is_active(id) and revision is :set(_)
}

// ## Partway through a chain

// This says nothing of whether the chain's latest entry has been decided.
spec fn Arbiter.is_mid_chain(self, chain: Chain<K>) -> Bool {
  @is_orderly()
    and (every rank: Rank { rank == chain.latest or @is_decided(chain, rank) })
    and chain.displaced.all_distinct(rank => rank)
    and is_ranked(chain.activated)
    and @is_final_so_far(chain)
    and @has_called_rightly(chain)
    and @has_called_all(chain.called, chain.loose_keys)
}

// Whether the chain has done nothing so far but take entries out.
spec fn Arbiter.is_withdrawing(self, chain: Chain<K>) -> Bool {
  @is_mid_chain(chain)
    and @is_decided(chain, chain.latest)
    and chain.latest == top_rank()
    and chain.displaced.is_empty()
    and chain.activated.is_empty()
    and (every rank: Rank { not chain.called.has(rank) })
    and every rank: Rank {
      if @waiting.key_of(rank) is some(key) { chain.was_waiting(rank, key) }
    }
}

// Whether the chain has decided every entry that outranks `until`, and hasn't gone past it. For
// none, whether it has finished.
spec fn Arbiter.has_followed(self, chain: Chain<K>, until: Rank?) -> Bool {
  @is_mid_chain(chain)
    and @is_decided(chain, chain.latest)
    and chain.loose_keys.is_empty()
    and (if until is some(limit) { chain.latest <= limit })
    and every rank: Rank {
      if chain.called.has(rank) { until is some(limit) and limit < rank }
    }
}

spec fn Chain.has_same_start(self, earlier: Chain<K>) -> Bool {
  identical(@before, earlier.before)
    and @subjects == earlier.subjects
    and @given_keys == earlier.given_keys
}

// Whether an entry is in `given_keys` and held the `earlier` keys, or else can't have been rekeyed.
spec fn Arbiter.can_tell_if_rekeyed(self, chain: Chain<K>, id: Id, earlier: [K]?) -> Bool {
  if chain.given_keys.has(id) {
    chain.before.is_active(id) and earlier == chain.before.keys_of(id)
  } else {
    not chain.before.is_active(id) or not @has(id) or @keys_of(id) == chain.before.keys_of(id)
  }
}

spec fn Arbiter.is_decided(self, chain: Chain<K>, rank: Rank) -> Bool {
  @holds_all_if_active(rank) and @is_reported(chain, rank)
}

spec fn Arbiter.is_reported(self, chain: Chain<K>, rank: Rank) -> Bool {
  was_active = chain.before.is_active(rank.id)
  chain.activated.has(rank) == (@has_rank(rank) and not @waiting.has(rank) and not was_active)
    and chain.displaced.has(rank) == (@waiting.has(rank) and was_active)
}

// The latest entry is in no line, and hasn't been reported. Only a subject can have been active.
spec fn Arbiter.is_undecided(self, chain: Chain<K>) -> Bool {
  @has_rank(chain.latest)
    and not @waiting.has(chain.latest)
    and (chain.subjects.has(chain.latest.id) or not chain.before.is_active(chain.latest.id))
    and not chain.activated.has(chain.latest)
    and not chain.displaced.has(chain.latest)
}

// Whether the chain has got to this entry, which is undecided and holds no keys.
spec fn Arbiter.is_deciding(self, chain: Chain<K>, rank: Rank) -> Bool {
  rank == chain.latest
    and @is_mid_chain(chain)
    and @is_undecided(chain)
    and every key: K { @holder(key) != rank }
}

// Nothing that the chain has done can be undone by the weaker entries that it has yet to reach.
spec fn Arbiter.is_final_so_far(self, chain: Chain<K>) -> Bool {
  (every rank in chain.activated { rank <= chain.latest }) and every rank: Rank {
    if @waiting.key_of(rank) is some(key) {
      match @holder(key) {
        some(holder) => holder <= chain.latest or chain.was_waiting(rank, key)
        none => chain.latest < rank and chain.was_waiting(rank, key)
      }
    }
  }
}

// Whether an entry was waiting for this key when the chain began, and an active entry held it.
spec fn Chain.was_waiting(self, rank: Rank, key: K) -> Bool {
  @before.waiting.key_of(rank) == key
    and not @before.is_active(rank.id)
    and @before.holder(key) is some(holder)
    and @before.is_active(holder.id)
}

// Whether the chain has removed, amended or displaced the holder of the key that an entry awaited.
spec fn Arbiter.is_reached(self, chain: Chain<K>, rank: Rank) -> Bool {
  chain.before.waiting.key_of(rank) is some(key)
    and chain.was_waiting(rank, key)
    and chain.before.holder(key) is some(holder)
    and (@holder(key) != holder or chain.subjects.has(holder.id))
}

// Each entry that's been called is still ahead, and was waiting for a key that the chain has freed.
spec fn Arbiter.has_called_rightly(self, chain: Chain<K>) -> Bool {
  every rank: Rank {
    if chain.called.has(rank) {
      @waiting.has(rank) and chain.latest < rank and @is_reached(chain, rank)
    }
  }
}

// Nobody is forgotten: each entry that's waiting for a free key has been called, or is behind one
// that has, unless that key's line is about to be.
spec fn Arbiter.has_called_all(self, called: RankQueue, loose_keys: [K]) -> Bool {
  every rank: Rank {
    if @waiting.key_of(rank) is some(key) and @holder(key) is none and not loose_keys.has(key) {
      any ahead: Rank {
        called.has(ahead) and @waiting.key_of(ahead) == key and ahead <= rank
      }
    }
  }
}
