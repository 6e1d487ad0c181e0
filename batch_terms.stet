// The terms that the claims about batches and previews are written in. None of this is compiled.

part of multikey

pub spec fn count_adds<K: Key + Copy + Owned, V: Owned>(steps: [Step<K, V>]) -> Int {
  steps.count(step => step is :add(_, _, _))
}

// The entries that the steps remove, in order.
pub spec fn removed_ids<K: Key + Copy + Owned, V: Owned>(steps: [Step<K, V>]) -> [Id] {
  last = steps.last() else return []
  earlier = removed_ids(steps[..steps.size - 1])
  if last is :remove(id) { earlier + [id] } else { earlier }
}

// Whether a step names an entry that isn't in the map, or that an earlier step removes.
pub spec fn MultiKeyMap.is_at_fault(self, steps: [Step<K, V>], at: Int) -> Bool {
  0 <= at < steps.size
    and steps[at] is :remove(id) | :amend(id, _, _)
    and (not @arbiter.has(id) or removed_ids(steps[..at]).has(id))
}

pub spec fn MultiKeyMap.accepts(self, steps: [Step<K, V>]) -> Bool {
  every at in 0..steps.size { not @is_at_fault(steps, at) }
}

pub spec fn MultiKeyMap.is_first_fault(self, steps: [Step<K, V>], at: Int) -> Bool {
  @is_at_fault(steps, at) and every earlier in 0..at { not @is_at_fault(steps, earlier) }
}

// ## What a batch leaves
//
// Its adds get the serials from `first_serial` on, and the last step to give an entry something
// decides what it has.

spec fn keys_given<K: Key + Copy + Owned, V: Owned>(
  steps: [Step<K, V>],
  first_serial: Int,
  id: Id,
) -> List<K>? {
  last = try steps.last()
  earlier = steps[..steps.size - 1]
  match last {
    :add(keys, _, _) if id.serial == first_serial + count_adds(earlier) => keys
    :amend(named, some(keys), _) if named == id => keys
    else => keys_given(earlier, first_serial, id)
  }
}

spec fn priority_given<K: Key + Copy + Owned, V: Owned>(
  steps: [Step<K, V>],
  first_serial: Int,
  id: Id,
) -> Int? {
  last = try steps.last()
  earlier = steps[..steps.size - 1]
  match last {
    :add(_, priority, _) if id.serial == first_serial + count_adds(earlier) => priority
    :amend(named, _, some(priority)) if named == id => priority
    else => priority_given(earlier, first_serial, id)
  }
}

// Whether `after` has just the entries, keys and priorities that the steps would leave.
spec fn MultiKeyMap.leaves_needs(self, steps: [Step<K, V>], after: Arbiter<K>) -> Bool {
  every id: Id {
    after.has(id) == @is_left(steps, id)
      and if after.keys_of(id) is some(kept) {
        after.priority_of(id) == (priority_given(steps, @next_serial, id) else @priority_of(id))
          and match keys_given(steps, @next_serial, id) {
            some(named) => is_without_repeats(kept, named)
            none => @keys_of(id) == kept
          }
      }
  }
}

// Whether an entry would be in the map after the steps.
spec fn MultiKeyMap.is_left(self, steps: [Step<K, V>], id: Id) -> Bool {
  (@arbiter.has(id) and not removed_ids(steps).has(id))
    or @next_serial <= id.serial < @next_serial + count_adds(steps)
}

// Whether the map is as the steps would leave it, if they were made singly on `before`.
pub spec fn MultiKeyMap.results_from(self, before: MultiKeyMap<K, V>, steps: [Step<K, V>]) -> Bool {
  @next_serial == before.next_serial + count_adds(steps)
    and before.leaves_needs(steps, @arbiter)
    and before.leaves_values(steps, @values)
}

// Whether each entry that's left has the value that it had, or that its add gave it.
spec fn MultiKeyMap.leaves_values(self, steps: [Step<K, V>], values: Map<Id, V>) -> Bool {
  every id: Id {
    values.has(id) == @is_left(steps, id)
      and if values.get(id) is some(value) {
        if @has(id) {
          identical(value, @values[id])
        } else {
          is_value_given(steps, @next_serial, id, value)
        }
      }
  }
}

spec fn is_value_given<K: Key + Copy + Owned, V: Owned>(
  steps: [Step<K, V>],
  first_serial: Int,
  id: Id,
  value: V,
) -> Bool {
  last = steps.last() else return false
  earlier = steps[..steps.size - 1]
  match last {
    :add(_, _, given) if id.serial == first_serial + count_adds(earlier) => identical(value, given)
    else => is_value_given(earlier, first_serial, id, value)
  }
}

// Whether `removed` has each of these entries' values, and says which are active.
pub spec fn MultiKeyMap.lists_removals(self, ids: [Id], removed: [Removal<V>]) -> Bool {
  removed.size == ids.size and every at, id in ids {
    @value_of(id) is some(value)
      and identical(removed[at].value, value)
      and removed[at].was_active == @is_active(id)
  }
}

// Whether these are the ids with serials `first..end`, in order.
pub spec fn has_serials(ids: [Id], first: Int, end: Int) -> Bool {
  ids.size == end - first and every at, id in ids { id.serial == first + at }
}

// ## Previews

// Whether a preview says the same as a report, of these steps applied to this map.
pub spec fn MultiKeyMap.is_preview_of(
  self,
  preview: Preview,
  steps: [Step<K, V>],
  changes: Changes,
) -> Bool {
  preview.displaced == changes.displaced
    and preview.rekeyed == changes.rekeyed
    and preview.activated.size == changes.activated.size
    and every at, id in changes.activated { names(preview.activated[at], steps, @next_serial, id) }
}

spec fn names<K: Key + Copy + Owned, V: Owned>(
  entry: Previewed,
  steps: [Step<K, V>],
  first_serial: Int,
  id: Id,
) -> Bool {
  match entry {
    :existing(named) => named == id and id.serial < first_serial
    :added(at) => is_nth_add(steps, at, id.serial - first_serial)
  }
}

spec fn is_nth_add<K: Key + Copy + Owned, V: Owned>(
  steps: [Step<K, V>],
  at: Int,
  nth: Int,
) -> Bool {
  0 <= at < steps.size and steps[at] is :add(_, _, _) and count_adds(steps[..at]) == nth
}

// Whether a preview is the difference between this map and one that the steps would leave.
pub spec fn MultiKeyMap.foretells(self, preview: Preview, steps: [Step<K, V>]) -> Bool {
  any outcome: Outcome<K> {
    @has_outcome(steps, outcome) and @is_preview_of(preview, steps, outcome.changes)
  }
}

data Outcome<K: Key + Copy + Owned> { after: Arbiter<K>, changes: Changes }

spec fn MultiKeyMap.has_outcome(self, steps: [Step<K, V>], outcome: Outcome<K>) -> Bool {
  outcome.after.is_settled()
    and @leaves_needs(steps, outcome.after)
    and outcome.after.differs_by(@arbiter, outcome.changes)
}

// Whether the two maps have the same entries, holders and next id.
pub spec fn MultiKeyMap.answers_like(self, other: MultiKeyMap<K, V>) -> Bool {
  @add_count() == other.add_count()
    and (every id: Id {
      @has_kept(other, id) and @is_active(id) == other.is_active(id)
    })
    and every key: K { @holder(key) == other.holder(key) }
}
