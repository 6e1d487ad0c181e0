// Says what a batch would do, by carrying out its plan and then the plan that leads back.

part of multikey

// An entry that a batch would activate. One that it would add has no id yet, so it's named by its
// step, counting from 0.
pub type Previewed = existing(id: Id) | added(step: Int)

// The Changes that a batch would report. A new entry can only be in `activated`.
pub data Preview {
  displaced: List<Id> = [],
  activated: List<Previewed> = [],
  rekeyed: List<Id> = [],
}

// The first step that's at fault in a batch that would be refused, counting from 0.
pub data BadStep { step: Int }

BadStep is Shown {
  fn text(self) -> Text { describe_fault(@step) }
}

// Says what `apply` would report now, or where it would be refused. This makes the change and
// undoes it, so it has to be able to edit the map, but every later answer is as if it hadn't been
// called.
pub fn MultiKeyMap.preview(edit self, steps: [Step<K, V>]) -> Preview fails BadStep {
  claim succeeds == (old self).accepts(steps)
  claim if fails BadStep { step } { (old self).is_first_fault(steps, step) }
  claim if succeeds { (old self).foretells(result, steps) }
  claim @answers_like(old self)
  claim terminates

  if @first_fault(steps) is some(step) { fail BadStep { step } }

  arbitration.Revised { changes, undo } = @arbiter.revise(@make_plan(steps))
  prove (old self).has_outcome(steps, Outcome { after: @arbiter, changes })

  // Waiting entries may end up in other lines, which no answer depends on. It saves the next change
  // from trying again those that were just turned away.
  _ = @arbiter.revise(undo)
  proof arbitration.holders_agree(@arbiter, old @arbiter)

  activated = previewed(changes.activated, steps, @next_serial)
  Preview { displaced: changes.displaced, activated, rekeyed: changes.rekeyed }
}

// Replaces each id that the steps would give out with the position of its add.
fn previewed<K: Key + Copy + Owned, V: Owned>(
  ids: [Id],
  steps: [Step<K, V>],
  first_serial: Size,
) -> List<Previewed> {
  proved require every id in ids { id.serial < first_serial + count_adds(steps) }
  claim result.size == ids.size
    and every at, id in ids { names(result[at], steps, first_serial, id) }

  var adds = List<Int>()
  for at, step in steps {
    invariant adds.size == count_adds(steps[..at])
    invariant every nth, position in adds { is_nth_add(steps, position, nth) }

    if step is :add(_, _, _) { adds.push(at) }
  }

  ids.map(id => {
    if id.serial < first_serial { :existing(id) } else { :added(adds[id.serial - first_serial]) }
  })
}
