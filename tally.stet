// Makes several changes to an Arbiter, adds up their reports into one, and can undo them.

import ./arbiter as arbitration { Arbiter, Changes }
import ./id { Id }
import ./needs { Needs }

pub type Tally<K: Key + Copy + Owned> {
  // Each entry that a change has named or reported, and whether it was active before them all.
  touched: Map<Id, Bool>,
  // The keys that each entry had before its first amendment.
  old_keys: Map<Id, List<K>>,
  // What each change replaced, in order.
  undos: List<Undo<K>>,
  pub readonly before: ProofOnly<Arbiter<K>>,
}

data Undo<K: Key + Copy + Owned> { id: Id, needs: Needs<K>? }

pub fn Tally.new(arbiter: Arbiter<K>) -> Tally<K> {
  claim identical(result.before, arbiter) and result.leads_to(arbiter)

  Tally { touched: Map(), old_keys: Map(), undos: [], before: proof_only(arbiter) }
}

// Whether the tally accounts for every difference between `before` and `now`.
pub spec fn Tally.leads_to(self, now: Arbiter<K>) -> Bool {
  every id: Id {
    @can_restore(now, id)
      and @was_active(now, id) == @before.is_active(id)
      and if @before.has(id) and now.has(id) {
        match @old_keys.get(id) {
          some(keys) => @before.keys_of(id) == keys
          none => @before.keys_of(id) == now.keys_of(id)
        }
      }
  }
}

spec fn Tally.can_restore(self, now: Arbiter<K>, id: Id) -> Bool {
  match @undos.first_where(undo => undo.id == id) {
    some(first) => @before.has_needs(id, first.needs)
    none => now.has_kept(@before, id)
  }
}

// Whether an entry was active before the first change.
pub fn Tally.was_active(self, arbiter: Arbiter<K>, id: Id) -> Bool {
  @touched.get(id) else arbiter.is_active(id)
}

// Makes a change, as Arbiter.put does. It mustn't bring back an entry that has been removed.
internal fn Tally.put(edit self, edit arbiter: Arbiter<K>, id: Id, take needs: Needs<K>?) {
  proved require arbiter.is_settled() and @leads_to(arbiter)
  proved require arbiter.has(id) or not @before.has(id)
  claim @leads_to(arbiter) and identical(@before, old @before)
  claim arbiter.is_settled() and arbiter.has_needs(id, old needs)
  claim every other: Id { other == id or arbiter.has_kept(old arbiter, other) }

  note(edit @touched, [id], arbiter.is_active(id))
  if needs is not none and not @old_keys.has(id) and arbiter.keys_of(id) is some(keys) {
    @old_keys[id] = copy keys
  }

  replaced = arbiter.put(id, needs)
  note(edit @touched, replaced.changes.displaced, was_active: true)
  note(edit @touched, replaced.changes.activated, was_active: false)
  @undos.push(Undo { id, needs: take replaced.previous })
}

// Only the first note of each entry counts.
fn note(edit touched: Map<Id, Bool>, ids: [Id], was_active: Bool) {
  claim every id: Id {
    touched.get(id)
      == if ids.has(id) and not (old touched).has(id) { was_active } else { (old touched).get(id) }
  }

  for id in ids { _ = touched.get_or_insert(id, was_active) }
}

// Compares the Arbiter with how it was before the first change.
internal fn Tally.changes(self, arbiter: Arbiter<K>) -> Changes {
  proved require @leads_to(arbiter)
  claim arbiter.differs_by(@before, result)

  Changes {
    displaced: @switched(arbiter, was_active: true),
    activated: @switched(arbiter, was_active: false),
    rekeyed: @rekeyed(arbiter),
  }
}

// Lists the entries that were active and now wait, or those that weren't active and now are.
fn Tally.switched(self, arbiter: Arbiter<K>, was_active: Bool) -> List<Id> {
  proved require every id: Id { @was_active(arbiter, id) == @before.is_active(id) }
  claim arbiter.is_ranked(result)
  claim every id: Id {
    result.has(id)
      == (arbiter.has(id)
        and @before.is_active(id) == was_active
        and arbiter.is_active(id) != was_active)
  }

  arbiter.ranked(@touched.keys().filter(id => {
    @was_active(arbiter, id) == was_active and arbiter.is_active(id) != was_active
  }))
}

fn Tally.rekeyed(self, arbiter: Arbiter<K>) -> List<Id> {
  proved require @leads_to(arbiter)
  claim arbiter.is_ranked(result)
  claim every id: Id { result.has(id) == arbiter.is_rekeyed(@before, id) }

  var ids = List<Id>()
  for id, _ in @old_keys {
    invariant ids.all_distinct(other => other)
    invariant every other: Id {
      ids.has(other) == (not _rest.has(other) and arbiter.is_rekeyed(@before, other))
    }

    if @is_rekeyed(arbiter, id) { ids.push(id) }
  }

  arbiter.ranked(ids)
}

fn Tally.is_rekeyed(self, arbiter: Arbiter<K>, id: Id) -> Bool {
  claim if @leads_to(arbiter) { result == arbiter.is_rekeyed(@before, id) }

  @was_active(arbiter, id)
    and @old_keys.get(id) is some(keys)
    and arbiter.holds_other_than(id, keys)
}

// Gives every entry the keys and the priority that it had before the first change.
//
// This goes back the way it came, since another order could set off chains that the changes didn't.
// Waiting entries may end up in other lines, which no answer depends on. It saves the next change
// from trying again those that were just turned away.
internal fn Tally.undo(take self, edit arbiter: Arbiter<K>) {
  proved require arbiter.is_settled() and @leads_to(arbiter)
  claim arbiter.is_settled() and arbiter.has_same_entries(old @before)

  while take @undos.pop() is some(last) {
    invariant arbiter.is_settled() and every id: Id { @can_restore(arbiter, id) }

    _ = arbiter.put(last.id, last.needs)
  }
}
