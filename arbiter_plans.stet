// Changes many entries in one chain.
//
// They're all taken out first, and each that stays is put back when the chain gets to its new rank.
// So the chain goes straight from the old state to the new one, and never has to undo a decision.

part of arbiter

// What an entry is to need. Without `keys` it keeps those that it has, which are then never copied.
pub data Revision<K: Key + Copy + Owned> { keys: List<K>?, priority: Int }

// The entries to add, amend or remove. None means that the entry isn't to be here.
pub type Plan<K: Key + Copy + Owned> = Map<Id, Revision<K>?>

// `undo` is the plan that leads back.
pub data Revised<K: Key + Copy + Owned> { changes: Changes, undo: Plan<K> }

// An entry that has been taken out or is new, and that the chain has yet to get to.
data Arrival<K: Key + Copy + Owned> { needs: Needs<K>, standing: Standing<K> }

internal fn Arbiter.revise(edit self, take plan: Plan<K>) -> Revised<K> {
  proved require @is_settled()
  claim @is_settled()
  claim @differs_by(old self, result.changes)
  claim @results_from(old self, old plan)
  claim (old self).results_from(self, result.undo)

  moved = @holding_other_keys(plan)
  var chain = @start_chain(proof_only(plan.keys()))
  (arrivals, undo) = @withdraw_all(plan, edit chain)
  @enter_all(arrivals, edit chain)
  @follow(edit chain)

  var changes = @report(chain)
  changes.rekeyed = @ranked(moved.filter(id => @is_active(id)))
  Revised { changes, undo }
}

// Lists the active entries to which a plan gives a different set of keys.
fn Arbiter.holding_other_keys(self, plan: Plan<K>) -> List<Id> {
  claim result.all_distinct(id => id)
  claim every id: Id { result.has(id) == @is_moved(plan, id) }

  plan.filter_map((id, revision) => {
    keys = try (try revision).keys
    if @holds_other_than(id, keys) { id } else { none }
  })
}

// Takes out each entry that a plan names. Returns those that are to be put in, and the plan's undo.
fn Arbiter.withdraw_all(
  edit self,
  take plan: Plan<K>,
  edit chain: Chain<K>,
) -> (Map<Id, Arrival<K>>, Plan<K>) {
  proved require @is_withdrawing(chain) and identical(chain.before, self)
  claim @is_withdrawing(chain) and chain.has_same_start(old chain)
  claim every id: Id {
    @has_withdrawn(old self, id, (old plan).get(id), result.0.get(id), result.1.get(id))
  }

  var arrivals = Map<Id, Arrival<K>>(), undo = Plan<K>()
  arrivals.reserve(plan.size)
  undo.reserve(plan.size)
  ids = plan.keys()
  for at, id in ids {
    // Nobody is let in until all of them are out.
    invariant @is_withdrawing(chain) and chain.has_same_start(old chain)
    invariant every other: Id { plan.has(other) == ids[at..].has(other) }
    invariant every other, revision in plan { identical(some(revision), (old plan).get(other)) }
    invariant every other: Id {
      done = if plan.has(other) { none } else { (old plan).get(other) }
      @has_withdrawn(old self, other, done, arrivals.get(other), undo.get(other))
    }

    revision = plan.swap_remove(id) else never
    (previous, standing) = @withdraw(id, edit chain)
    (next, back) = exchange(previous, revision)
    if take next is some(needs) { arrivals[id] = Arrival { needs, standing } }
    undo[id] = back
  }

  (arrivals, undo)
}

// Returns what an entry needs after a revision, and the revision that undoes it.
fn exchange<K: Key + Copy + Owned>(
  take previous: Needs<K>?,
  take revision: Revision<K>?,
) -> (Needs<K>?, Revision<K>?) {
  Revision { keys, priority } = take revision else return (none, restoring(previous))
  if take keys is some(given) {
    return (Needs { keys: given, priority }, restoring(previous))
  }

  kept = take previous else return (none, none)
  back = Revision<K> { keys: none, priority: kept.priority }
  (Needs { keys: take kept.keys, priority }, back)
}

fn restoring<K: Key + Copy + Owned>(take previous: Needs<K>?) -> Revision<K>? {
  needs = try take previous
  Revision { priority: needs.priority, keys: take needs.keys }
}

// Puts in each entry when the chain gets to it.
fn Arbiter.enter_all(edit self, take arrivals: Map<Id, Arrival<K>>, edit chain: Chain<K>) {
  proved require @is_withdrawing(chain)
  proved require every id, arrival in arrivals {
    chain.subjects.has(id)
      and not @has(id)
      and (arrival.standing is :active) == chain.before.is_active(id)
  }

  claim @is_mid_chain(chain) and @is_decided(chain, chain.latest)
  claim chain.has_same_start(old chain)
  claim every id: Id {
    match (old arrivals).get(id) {
      some(arrival) => @has_needs(id, arrival.needs)
      none => @has_kept(old self, id)
    }
  }

  ranks = ranks_of(arrivals)
  for at, rank in ranks {
    invariant @is_mid_chain(chain) and @is_decided(chain, chain.latest)
    invariant chain.has_same_start(old chain)
    invariant every later in at..ranks.size {
      chain.latest <= ranks[later] and arrivals.has(ranks[later].id)
    }

    invariant every id, _ in arrivals {
      any later in at..ranks.size { ranks[later].id == id }
    }

    invariant every id: Id {
      match (old arrivals).get(id) {
        some(arrival) if not arrivals.has(id) => @has_needs(id, arrival.needs)
        else => @has_kept(old self, id) and identical(arrivals.get(id), (old arrivals).get(id))
      }
    }

    Arrival { needs, standing } = arrivals.swap_remove(rank.id) else never
    @follow(edit chain, until: rank)
    @enter(rank.id, needs, standing, edit chain)
  }
}

fn ranks_of<K: Key + Copy + Owned>(arrivals: Map<Id, Arrival<K>>) -> List<Rank> {
  claim is_ranked(result)
  claim every rank in result { arrivals.get(rank.id)?.needs.priority == rank.priority() }
  claim every id, arrival in arrivals { result.has(make_rank(arrival.needs.priority, id)) }

  var ranks = arrivals.map((id, arrival) => make_rank(arrival.needs.priority, id))
  ranks.sort()
  ranks
}

// The claims above are written in terms of these definitions, which are never compiled.

// Whether each entry has what the plan gives it, and otherwise what it had before.
pub spec fn Arbiter.results_from(self, before: Arbiter<K>, plan: Plan<K>) -> Bool {
  every id: Id {
    match plan.get(id) {
      some(revision) => is_revision(before.keys_of(id), revision, @keys_of(id), @priority_of(id))
      none => @has_kept(before, id)
    }
  }
}

// Whether a revision leaves an entry that had the `earlier` keys with these, at this priority.
spec fn is_revision<K: Key + Copy + Owned>(
  earlier: [K]?,
  revision: Revision<K>?,
  keys: [K]?,
  priority: Int?,
) -> Bool {
  given = revision else return keys is none and priority is none
  (if given.keys is some(named) { keys == named } else { keys == earlier })
    and if keys is none { priority is none } else { priority == given.priority }
}

spec fn Arbiter.is_moved(self, plan: Plan<K>, id: Id) -> Bool {
  plan.get(id) is some(some(revision))
    and revision.keys is some(keys)
    and @is_active(id)
    and @keys_of(id) is some(held)
    and not is_same_set(held, keys)
}

// Whether an entry has been taken out to be revised, or for no revision, whether it's been left.
spec fn Arbiter.has_withdrawn(
  self,
  before: Arbiter<K>,
  id: Id,
  planned: Revision<K>??,
  arrival: Arrival<K>?,
  undo: Revision<K>??,
) -> Bool {
  revision = planned else return @has_kept(before, id) and arrival is none and undo is none
  keys = arrival?.needs.keys
  not @has(id)
    and is_revision(before.keys_of(id), revision, keys, arrival?.needs.priority)
    and (if arrival is some(entry) { (entry.standing is :active) == before.is_active(id) })
    and undo is some(back)
    and is_revision(keys, back, before.keys_of(id), before.priority_of(id))
}
