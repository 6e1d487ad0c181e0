// Adds a batch's steps up into one plan, for both `apply` and `preview`.

part of multikey

// Works out what each entry that the steps name is left needing, which is all of a batch but its
// values.
//
// A preview mustn't use up any ids, so this only counts ahead to those that the adds will get. It
// has to count in step with `store_new`, which gives them out, or an entry would get another's
// value. The claims on `apply` wouldn't be proved if it didn't.
fn MultiKeyMap.make_plan(self, steps: [Step<K, V>]) -> Plan<K> {
  proved require @accepts(steps)
  claim @is_plan_for(steps, result)

  var plan = Plan<K>(), serial = @next_serial
  for at, step in steps {
    invariant @is_plan_for(steps[..at], plan)
    invariant serial == @next_serial + count_adds(steps[..at])

    prove not @is_at_fault(steps, at)
    match step {
      :add(keys, priority, _) => {
        plan[entry_id.make_id(serial)] = asking_for(keys, priority)
        serial += 1
      }
      :remove(id) => plan[id] = :remove
      :amend(id, keys, priority) => {
        edit revision = plan.get_or_insert(id, :keep_keys(@priority_of(id) else never))
        new_priority = (priority else revision.priority()) else never
        match keys {
          some(named) => revision = asking_for(named, new_priority)
          none => revision.set_priority(new_priority)
        }
      }
    }
  }

  plan
}

// Whether a plan gives each entry just what the steps would.
spec fn MultiKeyMap.is_plan_for(self, steps: [Step<K, V>], plan: Plan<K>) -> Bool {
  every id: Id {
    keys = keys_given(steps, @next_serial, id)
    priority = priority_given(steps, @next_serial, id)
    match plan.get(id) {
      none => @is_left(steps, id) == @arbiter.has(id) and keys is none and priority is none
      some(revision) => @is_left(steps, id) == (revision is not :remove) and match revision {
        :set(needs) => needs.priority == (priority else @priority_of(id))
          and keys is some(named)
          and is_without_repeats(needs.keys, named)
        :keep_keys(planned) =>
          planned == (priority else @priority_of(id)) and keys is none and @arbiter.has(id)
        :remove => true
      }
    }
  }
}
