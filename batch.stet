// Several changes that are made as one.
//
// The steps are checked first, so that a refused batch does nothing. Then they're added up into
// a plan of what each entry ends with (batch_plan.stet), and only that is carried out.

part of multikey

// One step of a batch, which does what the call of the same name does. A remove or an amendment has
// to name an entry that was in the map before the batch, and that no earlier step removes.
pub type Step<K: Key + Copy + Owned, V: Owned> =
  | add(keys: List<K>, priority: Int, value: V)
  | remove(id: Id)
  | amend(id: Id, keys: List<K>?, priority: Int?)

// The new entries' `ids` and the `removed` entries are in the order of their steps. `changes`
// compares the map before the batch with the map after it.
pub data Applied<V: Owned> { ids: List<Id>, removed: List<Removal<V>>, changes: Changes }

// A removed entry's value, and whether it held its keys before the batch.
pub data Removal<V: Owned> { value: V, was_active: Bool }

// The first `step` that's at fault, counting from 0, and the `values` of all the adds, in order.
pub data Refused<V: Owned> { step: Int, values: List<V> }

Refused<V: Owned> is Shown {
  fn text(self) -> Text { describe_fault(@step) }
}

fn describe_fault(step: Int) -> Text {
  "the batch's step at index {step} names an entry that isn't in the map"
}

// Makes all of the steps, in order, or else none of them.
pub fn MultiKeyMap.apply(edit self, take steps: List<Step<K, V>>) -> Applied<V> fails Refused<V> {
  claim succeeds == (old self).accepts(old steps)
  claim if fails Refused { step, .. } { (old self).is_first_fault(old steps, step) }
  claim if fails { identical(self, old self) }
  claim if succeeds {
    @results_from(old self, old steps) and @differs_by(old self, result.changes)
  }

  claim if succeeds {
    (old self).lists_removals(removed_ids(old steps), result.removed)
  }

  claim if succeeds {
    has_serials(result.ids, (old self).add_count(), @add_count())
  }

  claim terminates

  if @first_fault(steps) is some(step) { fail Refused { step, values: added_values(steps) } }

  plan = @make_plan(steps)
  var applied = Applied<V> { ids: [], removed: [], changes: Changes {} }
  for at, step in take steps {
    invariant @next_serial == old @next_serial + count_adds((old steps)[..at])
    invariant has_serials(applied.ids, old @next_serial, @next_serial)
    invariant (old self).leaves_values((old steps)[..at], @values)
    invariant (old self).lists_removals(removed_ids((old steps)[..at]), applied.removed)

    prove not (old self).is_at_fault(old steps, at)
    match take step {
      :add(_, _, value) => applied.ids.push(store_new(edit @values, edit @next_serial, value))
      :remove(id) => {
        value = @values.swap_remove(id) else never
        applied.removed.push(Removal { value, was_active: @arbiter.is_active(id) })
      }
      :amend(_, _, _) => {}
    }
  }

  applied.changes = @arbiter.revise(plan).changes
  applied
}

// Returns the position of the first step that names an entry which it may not.
fn MultiKeyMap.first_fault(self, steps: [Step<K, V>]) -> Int? {
  claim match result {
    some(at) => @is_first_fault(steps, at)
    none => @accepts(steps)
  }

  var removed = Set<Id>()
  for at, step in steps {
    invariant every id: Id { removed.has(id) == removed_ids(steps[..at]).has(id) }

    if step is :remove(id) | :amend(id, _, _) and (not @has(id) or removed.has(id)) { return at }
    if step is :remove(id) { removed.add(id) }
  }

  none
}

fn added_values<K: Key + Copy + Owned, V: Owned>(take steps: List<Step<K, V>>) -> List<V> {
  var values = List<V>()
  for step in take steps {
    if take step is :add(_, _, value) { values.push(value) }
  }

  values
}
