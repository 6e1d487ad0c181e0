// What's true of an Arbiter between changes, and partway through one. None of this is compiled.

part of arbiter

// ## Between changes

pub spec fn Arbiter.wants(self, id: Id, key: K) -> Bool {
  @wanted.get(id) is some(needs) and needs.keys.has(key)
}

spec fn Arbiter.has_same_entries(self, before: Arbiter<K>) -> Bool {
  every id: Id { @keys_of(id) == before.keys_of(id) }
}

pub spec fn Arbiter.is_settled(self) -> Bool {
  @is_orderly() and (every id: Id { @holds_all_if_active(id) }) and every id: Id {
    if @waiting.key_of(id) is some(key) { @holder(key) is not none }
  }
}

// Whether `changes` lists just what has changed since `before`, strongest first.
pub spec fn Arbiter.differs_by(self, before: Arbiter<K>, changes: Changes) -> Bool {
  is_ranked(changes.displaced)
    and is_ranked(changes.activated)
    and every id: Id { @is_reported(before, changes, id) }
}

// Only an active entry holds a key, and only a weaker one stands in the key's line. Both want it.
// Each member of a crowd wants all of its shared keys.
spec fn Arbiter.is_orderly(self) -> Bool {
  (every key: K {
    if @holder(key) is some(id) { @wants(id, key) and not @waiting.has(id) }
  })
    and every id: Id {
      if @waiting.key_of(id) is some(key) {
        @wants(id, key) and if @holder(key) is some(holder) { holder < id }
      }
    }
    and every id: Id {
      if @waiting.shared_keys(id) is some(shared) {
        every key in shared { @wants(id, key) }
      }
    }
}

spec fn Arbiter.holds_all_if_active(self, id: Id) -> Bool {
  every key: K {
    if @wants(id, key) and not @waiting.has(id) { @holder(key) == id }
  }
}

spec fn Arbiter.is_reported(self, before: Arbiter<K>, changes: Changes, id: Id) -> Bool {
  changes.activated.has(id) == (@is_active(id) and not before.is_active(id))
    and changes.displaced.has(id) == (@waiting.has(id) and before.is_active(id))
}

// ## Partway through a chain

// This says nothing of whether the chain's latest entry has been decided.
spec fn Arbiter.is_mid_chain(self, chain: Chain<K>) -> Bool {
  @is_orderly()
    and (every id: Id { id == chain.latest or @is_decided(chain, id) })
    and chain.changes.displaced.all_distinct(id => id)
    and is_ranked(chain.changes.activated)
    and @is_final_so_far(chain)
    and @has_called_rightly(chain)
    and @has_called_all(chain.called, chain.loose_keys)
}

spec fn Arbiter.is_decided(self, chain: Chain<K>, id: Id) -> Bool {
  @holds_all_if_active(id) and @is_reported(chain.before, chain.changes, id)
}

// The latest entry wasn't active, is in no line, and hasn't been reported.
spec fn Arbiter.is_undecided(self, chain: Chain<K>) -> Bool {
  @is_active(chain.latest)
    and not chain.before.is_active(chain.latest)
    and not chain.changes.activated.has(chain.latest)
    and not chain.changes.displaced.has(chain.latest)
}

// Nothing that the chain has done can be undone by the weaker entries that it has yet to reach.
spec fn Arbiter.is_final_so_far(self, chain: Chain<K>) -> Bool {
  (every id in chain.changes.activated { id <= chain.latest }) and every id: Id {
    if @waiting.key_of(id) is some(key) {
      match @holder(key) {
        some(holder) => holder <= chain.latest or chain.was_waiting(id, key)
        none => chain.latest < id and chain.was_waiting(id, key)
      }
    }
  }
}

// Whether an entry was waiting for this key when the chain began, and an active entry held it.
spec fn Chain.was_waiting(self, id: Id, key: K) -> Bool {
  @before.waiting.key_of(id) == key
    and not @before.is_active(id)
    and @before.holder(key) is some(holder)
    and @before.is_active(holder)
}

// Whether the chain has removed or displaced the holder of the key that an entry was waiting for.
spec fn Arbiter.is_reached(self, chain: Chain<K>, id: Id) -> Bool {
  chain.before.waiting.key_of(id) is some(key)
    and chain.was_waiting(id, key)
    and @holder(key) != chain.before.holder(key)
}

// Each entry that's been called is still ahead, and was waiting for a key that the chain has freed.
spec fn Arbiter.has_called_rightly(self, chain: Chain<K>) -> Bool {
  every id: Id {
    if chain.called.has(id) {
      @waiting.has(id) and chain.latest < id and @is_reached(chain, id)
    }
  }
}

// Nobody is forgotten: each entry that's waiting for a free key has been called, or is behind one
// that has, unless that key's line is about to be.
spec fn Arbiter.has_called_all(self, called: RankQueue, loose_keys: [K]) -> Bool {
  every id: Id {
    if @waiting.key_of(id) is some(key) and @holder(key) is none and not loose_keys.has(key) {
      any ahead: Id {
        called.has(ahead) and @waiting.key_of(ahead) == key and ahead <= id
      }
    }
  }
}
