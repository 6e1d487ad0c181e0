// Carries out a revision, and reports what it changed.
//
// Every change takes the same three steps. It withdraws each entry that it names, puts those that
// stay back in at their new ranks, and finishes the chain. `revise_one` does that for one entry,
// and `revise`, in arbiter_plans.stet, for many.

part of arbiter

// The net effect of a change. Each list is strongest first, by the priorities after the change. No
// entry is listed twice, and each that's listed is in the map.
pub data Changes {
  // Entries that were active and are now waiting.
  displaced: List<Id> = [],
  // Entries that are now active and weren't before. A new entry can be one.
  activated: List<Id> = [],
  // Entries that were active, still are, and now hold a different set of keys.
  rekeyed: List<Id> = [],
}

// What a revision leaves to be put in, if anything, and the revision that would undo it.
data Withdrawal<K: Key + Copy + Owned> { arrival: Arrival<K>?, undo: Revision<K> }

// Adds, amends or removes one entry. It's `revise` without the cost of a plan.
internal fn Arbiter.revise_one(edit self, id: Id, take revision: Revision<K>) -> Changes {
  proved require @is_settled()
  claim @is_settled() and @differs_by(old self, result)
  claim @is_revised(old self, id, old revision)
  claim every other: Id { other == id or @has_kept(old self, other) }

  var chain = @start_chain(proof_only([id]))
  Withdrawal { arrival, undo } = @withdraw(id, revision, edit chain)
  if take arrival is some(entering) { @put_in(id, entering, edit chain) }
  @finish(chain, _ => undo.keys())
}

// Takes an entry out, if it's here, and revises its needs.
fn Arbiter.withdraw(
  edit self,
  id: Id,
  take revision: Revision<K>,
  edit chain: Chain<K>,
) -> Withdrawal<K> {
  proved require @is_withdrawing(chain) and @has_kept(chain.before, id)
  claim @is_withdrawing(chain)
  claim not @has(id) and every other: Id { other == id or @has_kept(old self, other) }
  claim chain.before.is_withdrawal(id, old revision, result.arrival, result.undo)
  claim identical(chain, Chain {
    ..old chain,
    loose_keys: chain.loose_keys,
    given_keys: chain.given_keys,
  })

  claim chain.given_keys
    == old chain.given_keys + if chain.before.may_rekey(id, old revision) { [id] } else { [] }

  Arrival { needs, standing } = @take_out(id, edit chain) else {
    :set(given) = take revision else return Withdrawal { arrival: none, undo: :remove }
    return Withdrawal { arrival: Arrival { needs: given, standing: :absent }, undo: :remove }
  }

  match take revision {
    :set(given) => {
      if standing is :active { chain.given_keys.push(id) }
      Withdrawal { arrival: Arrival { needs: given, standing }, undo: :set(needs) }
    }
    :keep_keys(priority) => {
      undo = Revision<K>.keep_keys(needs.priority)
      Withdrawal {
        arrival: Arrival { needs: Needs { keys: take needs.keys, priority }, standing },
        undo,
      }
    }
    :remove => Withdrawal { arrival: none, undo: :set(needs) }
  }
}

// Follows the chain as far as an entry's new rank, and has it enter there.
inline fn Arbiter.put_in(edit self, id: Id, take arrival: Arrival<K>, edit chain: Chain<K>) {
  Arrival { needs, standing } = take arrival
  @follow(edit chain, until: make_rank(needs.priority, id))
  @enter(id, needs, standing, edit chain)
}

// Follows a chain to its end, once all of its subjects are in, and reports what it has changed.
// `earlier_keys` returns what an entry needed before it was given keys. The undo has those, so the
// chain doesn't keep a copy.
fn Arbiter.finish(edit self, take chain: Chain<K>, earlier_keys: fn(Id) -> [K]?) -> Changes {
  proved require @is_mid_chain(chain) and @is_decided(chain, chain.latest)
  proved require chain.given_keys.all_distinct(id => id)
  claim @is_settled() and @has_same_entries(old self)

  // This condition isn't required, so that a user's release can prove the claim above without it.
  claim if (every id: Id {
    (old self).can_tell_if_rekeyed(old chain, id, earlier_keys(id))
  }) {
    @differs_by((old chain).before, result)
  }

  @follow(edit chain)
  chain.displaced.sort()
  var rekeyed = take chain.given_keys
  rekeyed.retain(id => earlier_keys(id) is some(keys) and @holds_other_than(id, keys))

  // A single call rekeys one entry at most, and shouldn't pay for a sort.
  if rekeyed.size > 1 { rekeyed = @ranked(rekeyed) }
  Changes { displaced: @ids_of(chain.displaced), activated: @ids_of(chain.activated), rekeyed }
}

// Whether an entry is active, and holds a different set of keys from these.
fn Arbiter.holds_other_than(self, id: Id, keys: [K]) -> Bool {
  claim result == (@is_active(id) and @keys_of(id) is some(held) and not is_same_set(held, keys))

  held = @keys_of(id) else return false
  @is_active(id) and held != keys and Set.of(held) != Set.of(keys)
}
