// Several changes that are made as one.
//
// The steps are checked first, so that a refused batch does nothing. Then they're added up into
// a plan of what each entry ends with, and only that is carried out.

part of multikey

// One step of a batch, which does what the call of the same name does. A remove or an amendment has
// to name an entry that was in the map before the batch, and that no earlier step removes.
pub type Step<K: Key + Copy + Owned, V: Owned> =
  | add(keys: List<K>, priority: Int, value: V)
  | remove(id: Id)
  | amend(id: Id, keys: List<K>?, priority: Int?)

// The new entries' `ids` and the `removed` entries are in the order of their steps. `changes`
// compares the map before the batch with the map after it.
pub data Applied<V: Owned> { ids: List<Id>, removed: List<Removal<V>>, changes: Changes }

// A removed entry's value, and whether it held its keys before the batch.
pub data Removal<V: Owned> { value: V, was_active: Bool }

// The first `step` that's at fault, counting from 0, and the `values` of all the adds, in order.
pub data Refused<V: Owned> { step: Int, values: List<V> }

Refused<V: Owned> is Shown {
  fn text(self) -> Text {
    "the batch's step at index {@step} names an entry that isn't in the map"
  }
}

// Makes all of the steps, in order, or else none of them.
pub fn MultiKeyMap.apply(edit self, take steps: List<Step<K, V>>) -> Applied<V> fails Refused<V> {
  claim succeeds == (old self).accepts(old steps)
  claim if fails Refused { step, .. } { (old self).is_first_fault(old steps, step) }
  claim if fails { identical(self, old self) }
  claim if succeeds {
    @results_from(old self, old steps) and @differs_by(old self, result.changes)
  }

  claim if succeeds {
    (old self).lists_removals(removed_ids(old steps), result.removed)
  }

  claim if succeeds {
    has_serials(result.ids, (old self).add_count(), @add_count())
  }

  claim terminates

  if @first_fault(steps) is some(step) { fail Refused { step, values: added_values(steps) } }

  plan = make_plan(@arbiter, @next_serial, steps)
  var applied = Applied<V> { ids: [], removed: [], changes: Changes {} }
  for at, step in take steps {
    invariant @next_serial == old @next_serial + count_adds((old steps)[..at])
    invariant has_serials(applied.ids, old @next_serial, @next_serial)
    invariant (old self).leaves_values((old steps)[..at], @values)
    invariant (old self).lists_removals(removed_ids((old steps)[..at]), applied.removed)

    prove not (old self).is_at_fault(old steps, at)
    match take step {
      :add(_, _, value) => {
        id = entry_id.make_id(@next_serial)
        @next_serial += 1
        @values[id] = value
        applied.ids.push(id)
      }
      :remove(id) => {
        value = @values.swap_remove(id) else never
        applied.removed.push(Removal { value, was_active: @arbiter.is_active(id) })
      }
      :amend(_, _, _) => {}
    }
  }

  applied.changes = @arbiter.revise(plan).changes
  applied
}

// Returns the position of the first step that names an entry which it may not.
fn MultiKeyMap.first_fault(self, steps: [Step<K, V>]) -> Int? {
  claim match result {
    some(at) => @is_first_fault(steps, at)
    none => @accepts(steps)
  }

  var removed = Set<Id>()
  for at, step in steps {
    invariant every id: Id { removed.has(id) == removed_ids(steps[..at]).has(id) }

    if step is :remove(id) | :amend(id, _, _) and (not @has(id) or removed.has(id)) { return at }
    if step is :remove(id) { removed.add(id) }
  }

  none
}

fn added_values<K: Key + Copy + Owned, V: Owned>(take steps: List<Step<K, V>>) -> List<V> {
  var values = List<V>()
  for step in take steps {
    if take step is :add(_, _, value) { values.push(value) }
  }

  values
}

// Works out what each entry that the steps name is left needing, which is all of a batch but its
// values.
fn make_plan<K: Key + Copy + Owned, V: Owned>(
  arbiter: Arbiter<K>,
  first_serial: Size,
  steps: [Step<K, V>],
) -> Plan<K> {
  proved require every id: Id {
    if arbiter.has(id) { id.serial < first_serial }
  }

  proved require every at in 0..steps.size { not is_at_fault(arbiter, steps, at) }
  claim is_plan_for(arbiter, steps, first_serial, result)

  var plan = Plan<K>(), serial = first_serial
  for at, step in steps {
    invariant is_plan_for(arbiter, steps[..at], first_serial, plan)
    invariant serial == first_serial + count_adds(steps[..at])

    prove not is_at_fault(arbiter, steps, at)
    match step {
      :add(keys, priority, _) => {
        plan[entry_id.make_id(serial)] = asking_for(keys, priority)
        serial += 1
      }
      :remove(id) => plan[id] = :remove
      :amend(id, keys, priority) => {
        edit revision = plan.get_or_insert(id, :keep_keys(arbiter.priority_of(id) else never))
        new_priority = (priority else revision.priority()) else never
        match keys {
          some(named) => revision = asking_for(named, new_priority)
          none => revision.set_priority(new_priority)
        }
      }
    }
  }

  plan
}

// An entry that a batch would activate. One that it would add has no id yet, so it's named by its
// step, counting from 0.
pub type Previewed = existing(id: Id) | added(step: Int)

// The Changes that a batch would report. A new entry can only be in `activated`.
pub data Preview {
  displaced: List<Id> = [],
  activated: List<Previewed> = [],
  rekeyed: List<Id> = [],
}

// The first step that's at fault in a batch that would be refused, counting from 0.
pub data BadStep { step: Int }

BadStep is Shown {
  fn text(self) -> Text {
    "the batch's step at index {@step} names an entry that isn't in the map"
  }
}

// Says what `apply` would report now, or where it would be refused. This makes the change and
// undoes it, so it has to be able to edit the map, but every later answer is as if it hadn't been
// called.
pub fn MultiKeyMap.preview(edit self, steps: [Step<K, V>]) -> Preview fails BadStep {
  claim succeeds == (old self).accepts(steps)
  claim if fails BadStep { step } { (old self).is_first_fault(steps, step) }
  claim if succeeds { (old self).foretells(result, steps) }
  claim @answers_like(old self)
  claim terminates

  if @first_fault(steps) is some(step) { fail BadStep { step } }

  arbitration.Revised { changes, undo } = @arbiter.revise(make_plan(@arbiter, @next_serial, steps))
  prove (old self).has_outcome(steps, Outcome { after: @arbiter, changes })

  // Waiting entries may end up in other lines, which no answer depends on. It saves the next change
  // from trying again those that were just turned away.
  _ = @arbiter.revise(undo)
  proof arbitration.same_wants_settle_alike(@arbiter, old @arbiter)

  activated = previewed(changes.activated, steps, @next_serial)
  Preview { displaced: changes.displaced, activated, rekeyed: changes.rekeyed }
}

// Replaces each id that the steps would give out with the position of its add.
fn previewed<K: Key + Copy + Owned, V: Owned>(
  ids: [Id],
  steps: [Step<K, V>],
  first_serial: Size,
) -> List<Previewed> {
  proved require every id in ids { id.serial < first_serial + count_adds(steps) }
  claim result.size == ids.size
    and every at, id in ids { names(result[at], steps, first_serial, id) }

  var adds = List<Int>()
  for at, step in steps {
    invariant adds.size == count_adds(steps[..at])
    invariant every nth, position in adds { is_nth_add(steps, position, nth) }

    if step is :add(_, _, _) { adds.push(at) }
  }

  ids.map(id => {
    if id.serial < first_serial { :existing(id) } else { :added(adds[id.serial - first_serial]) }
  })
}
