// Changes many entries in one chain.
//
// They're all taken out first, and each that stays is put back when the chain gets to its new rank.
// So the chain goes straight from the old state to the new one, and never has to undo a decision.

part of arbiter

// `undo` is the plan that leads back.
pub data Revised<K: Key + Copy + Owned> { changes: Changes, undo: Plan<K> }

// The Withdrawals of all the entries that a plan names.
data Withdrawals<K: Key + Copy + Owned> { arrivals: Map<Id, Arrival<K>>, undo: Plan<K> }

internal fn Arbiter.revise(edit self, take plan: Plan<K>) -> Revised<K> {
  proved require @is_settled()
  claim @is_settled()
  claim @differs_by(old self, result.changes)
  claim @has_carried_out(old self, old plan)
  claim (old self).has_carried_out(self, result.undo)

  var chain = @start_chain(proof_only(plan.keys()))
  Withdrawals { arrivals, undo } = @withdraw_all(plan, edit chain)
  @put_in_all(arrivals, edit chain)
  prove every id: Id { @can_tell_if_rekeyed(chain, id, keys_in(undo, id)) }
  Revised { changes: @finish(chain, id => keys_in(undo, id)), undo }
}

// Returns the keys that a plan gives an entry, if it gives any.
fn keys_in<K: Key + Copy + Owned>(plan: Plan<K>, id: Id) -> [K]? { (try plan.get(id)).keys() }

fn Arbiter.withdraw_all(edit self, take plan: Plan<K>, edit chain: Chain<K>) -> Withdrawals<K> {
  proved require @is_withdrawing(chain)
    and identical(chain.before, self)
    and chain.given_keys.is_empty()
  claim @is_withdrawing(chain)
    and identical(chain.before, old self)
    and chain.subjects == old chain.subjects
  claim chain.given_keys.all_distinct(id => id)
  claim every id: Id { @has_withdrawn(chain, id, (old plan).get(id), result) }

  var all = Withdrawals<K> { arrivals: Map(), undo: Map() }
  all.arrivals.reserve(plan.size)
  all.undo.reserve(plan.size)
  ids = plan.keys()
  for at, id in ids {
    // Nobody is let in until all of them are out.
    invariant @is_withdrawing(chain)
      and identical(chain.before, old self)
      and chain.subjects == old chain.subjects
    invariant chain.given_keys.all_distinct(other => other)
    invariant every other: Id { plan.has(other) == ids[at..].has(other) }
    invariant every other, revision in plan { identical(some(revision), (old plan).get(other)) }
    invariant every other: Id {
      done = if plan.has(other) { none } else { (old plan).get(other) }
      @has_withdrawn(chain, other, done, all)
    }

    Withdrawal { arrival, undo } = @withdraw(id, plan.swap_remove(id) else never, edit chain)
    if take arrival is some(entering) { all.arrivals[id] = entering }
    all.undo[id] = undo
  }

  all
}

// Puts in each entry when the chain gets to it.
fn Arbiter.put_in_all(edit self, take arrivals: Map<Id, Arrival<K>>, edit chain: Chain<K>) {
  proved require @is_withdrawing(chain)
  proved require every id, arrival in arrivals {
    chain.subjects.has(id) and not @has(id) and chain.before.stood(id, arrival.standing)
  }

  claim @is_mid_chain(chain) and @is_decided(chain, chain.latest)
  claim chain.has_same_start(old chain)
  claim every id: Id {
    match (old arrivals).get(id) {
      some(arrival) => @has_needs(id, arrival.needs)
      none => @has_kept(old self, id)
    }
  }

  ranks = ranks_of(arrivals)
  for at, rank in ranks {
    invariant @is_mid_chain(chain) and @is_decided(chain, chain.latest)
    invariant chain.has_same_start(old chain)
    invariant every later in at..ranks.size {
      chain.latest <= ranks[later] and arrivals.has(ranks[later].id)
    }

    invariant every id, _ in arrivals {
      any later in at..ranks.size { ranks[later].id == id }
    }

    invariant every id: Id {
      match (old arrivals).get(id) {
        some(arrival) if not arrivals.has(id) => @has_needs(id, arrival.needs)
        else => @has_kept(old self, id) and identical(arrivals.get(id), (old arrivals).get(id))
      }
    }

    @put_in(rank.id, arrivals.swap_remove(rank.id) else never, edit chain)
  }
}

fn ranks_of<K: Key + Copy + Owned>(arrivals: Map<Id, Arrival<K>>) -> List<Rank> {
  claim is_ranked(result)
  claim every rank in result { arrivals.get(rank.id)?.needs.priority == rank.priority() }
  claim every id, arrival in arrivals { result.has(make_rank(arrival.needs.priority, id)) }

  var ranks = arrivals.map((id, arrival) => make_rank(arrival.needs.priority, id))
  ranks.sort()
  ranks
}

// The claims above are written in terms of these definitions, which are never compiled.

// Whether each entry has what the plan gives it, and otherwise what it had before.
pub spec fn Arbiter.has_carried_out(self, before: Arbiter<K>, plan: Plan<K>) -> Bool {
  every id: Id {
    match plan.get(id) {
      some(revision) => @is_revised(before, id, revision)
      none => @has_kept(before, id)
    }
  }
}

// Whether an entry has been taken out and revised, or if nothing is planned for it, left alone.
spec fn Arbiter.has_withdrawn(
  self,
  chain: Chain<K>,
  id: Id,
  planned: Revision<K>?,
  all: Withdrawals<K>,
) -> Bool {
  match planned {
    some(revision) => not @has(id)
      and all.undo.get(id) is some(undo)
      and chain.before.is_withdrawal(id, revision, all.arrivals.get(id), undo)
      and chain.given_keys.has(id) == chain.before.may_rekey(id, revision)
    none => @has_kept(chain.before, id)
      and not all.arrivals.has(id)
      and not all.undo.has(id)
      and not chain.given_keys.has(id)
  }
}
