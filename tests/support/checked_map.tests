// Makes each call on both a map and the model, and then compares all of their answers.

import multikey { Added, Blocker, Changes, Id, MultiKeyMap, Preview, Refused, Removal, Step }
import ./model {
  Edit, Entry, active_among, amend_among, blockers_among, first_fault, first_mentions, ranked,
}

// A map and its model, which are given the same changes. The model's keys are numbers below
// key_count, and the map gets a different K for each. Values are translated in the same way.
pub data CheckedMap<K: Key + Copy + Owned, V: Equal + Copy + Owned> {
  key_count: Int,
  key_for: fn(Int) -> K,
  value_for: fn(Int) -> V,
  map: MultiKeyMap<K, V> = MultiKeyMap.new(),
  entries: List<Entry> = [],
  issued: List<Id> = [],
}

pub fn CheckedMap.add(edit self, keys: [Int], priority: Int) {
  before = active_among(@entries)
  Added { id, changes } = @map.add(@keys_for(keys), priority, @value_for(@issued.size))
  @note_added(id, keys, priority)
  @expect_changes(changes, before)
  @expect_agreement()
}

fn CheckedMap.note_added(edit self, id: Id, keys: [Int], priority: Int) {
  expect @issued.all(earlier => earlier < id) and id.serial == @issued.size
  @entries.push(Entry { id, keys, priority, value: @issued.size })
  @issued.push(id)
}

pub fn CheckedMap.remove(edit self, id: Id) {
  before = active_among(@entries)
  removed = @map.remove(id)
  expect removed?.value == @value_in(@entries.first_where(entry => entry.id == id))
  expect (removed?.was_active else false) == before.any(entry => entry.id == id)
  expect not @map.has(id)
  @entries.retain(entry => entry.id != id)
  @expect_changes(removed?.changes else Changes {}, before)
  @expect_agreement()
}

pub fn CheckedMap.amend(edit self, id: Id, keys: List<Int>?, priority: Int?) {
  before = active_among(@entries)
  changes = match keys {
    some(named) => @map.amend(id, @keys_for(named), priority)
    none => @map.amend(id, priority: priority)
  }

  expect (changes is not none) == @entries.any(entry => entry.id == id)
  amend_among(edit @entries, id, keys, priority)
  @expect_changes(changes else Changes {}, before)
  @expect_agreement()
}

pub fn CheckedMap.rename(edit self, old_key: Int, new_key: Int) {
  before = active_among(@entries)
  changes = @map.rename(@key_for(old_key), @key_for(new_key))
  for edit entry in @entries {
    for edit key in entry.keys {
      if key == old_key { key = new_key }
    }
  }

  @expect_changes(changes, before)
  @expect_agreement()
}

pub fn CheckedMap.make_singly(edit self, step: Edit) {
  match step {
    :add(keys, priority) => @add(keys, priority)
    :remove(id) => @remove(id)
    :amend(id, keys, priority) => @amend(id, keys, priority)
  }
}

// Returns what a preview of the batch should have said, or none if it's refused.
pub fn CheckedMap.apply(edit self, edits: [Edit]) -> ignorable Preview? {
  before = active_among(@entries)
  steps = @steps_for(edits)
  if first_fault(@entries, edits) is some(fault) {
    values = steps.filter_map(step => if step is :add(_, _, value) { value } else { none })
    _ = @map.apply(steps) catch refusal {
      expect refusal == Refused { step: fault, values }
      @expect_agreement()
      return none
    }

    panic("the batch wasn't refused")
  }

  applied = @map.apply(steps)
  first_new = @issued.size
  var removed = List<Removal<V>>(), added_at = Map<Id, Int>()
  for at, step in edits {
    match step {
      :add(keys, priority) => {
        id = applied.ids[added_at.size]
        added_at[id] = at
        @note_added(id, keys, priority)
      }
      :remove(id) => {
        value = @value_in(@entries.first_where(entry => entry.id == id)) else never
        removed.push(Removal { value, was_active: before.any(entry => entry.id == id) })
        @entries.retain(entry => entry.id != id)
      }
      :amend(id, keys, priority) => amend_among(edit @entries, id, keys, priority)
    }
  }

  expect applied.ids == @issued[first_new..] and applied.removed == removed
  @expect_changes(applied.changes, before)
  @expect_agreement()
  Preview {
    displaced: applied.changes.displaced,
    activated: applied.changes.activated.map(id => {
      if added_at.get(id) is some(at) { :added(at) } else { :existing(id) }
    }),
    rekeyed: applied.changes.rekeyed,
  }
}

// The model isn't told of a preview, so any trace of one shows up as a disagreement.
pub fn CheckedMap.preview(edit self, edits: [Edit]) {
  var twin = copy self
  expected = twin.apply(edits)
  preview = @map.preview(@steps_for(edits)) catch refusal {
    expect refusal.step == first_fault(@entries, edits)
    return @expect_agreement()
  }

  expect preview == expected
  @expect_agreement()
}

fn CheckedMap.steps_for(self, edits: [Edit]) -> List<Step<K, V>> {
  var steps = List<Step<K, V>>(), value = @issued.size
  for step in edits {
    steps.push(match step {
      :add(keys, priority) => :add(@keys_for(keys), priority, @value_for(value))
      :remove(id) => :remove(id)
      :amend(id, keys, priority) => :amend(id, keys.map(named => @keys_for(named)), priority)
    })

    if step is :add(_, _) { value += 1 }
  }

  steps
}

fn CheckedMap.keys_for(self, keys: [Int]) -> List<K> { keys.map(key => @key_for(key)) }

fn CheckedMap.value_in(self, entry: Entry?) -> V? { @value_for((try entry).value) }

// `before` is the entries that were active.
fn CheckedMap.expect_changes(self, changes: Changes, before: [Entry]) {
  after = active_among(@entries)
  var expected = Changes {}
  for entry in ranked(@entries) {
    is_active = after.has(entry)
    if before.first_where(earlier => earlier.id == entry.id) is some(earlier) {
      if not is_active {
        expected.displaced.push(entry.id)
      } else if first_mentions(earlier.keys).sorted() != first_mentions(entry.keys).sorted() {
        expected.rekeyed.push(entry.id)
      }
    } else if is_active {
      expected.activated.push(entry.id)
    }
  }

  expect changes == expected
}

fn CheckedMap.expect_agreement(self) {
  active = active_among(@entries)
  expect @map.size() == @entries.size and @map.ids() == ranked(@entries).map(entry => entry.id)
  for entry in @entries {
    expect @map.has(entry.id) and @map.is_active(entry.id) == active.has(entry)
    expect @map.value_of(entry.id) == @value_for(entry.value)
    expect @map.priority_of(entry.id) == entry.priority
    expect @map.keys_of(entry.id) == @keys_for(first_mentions(entry.keys))
    expect @map.blockers(entry.id) == blockers_among(active, entry).map(blocker => {
      Blocker { key: @key_for(blocker.key), holder: blocker.holder }
    })
  }

  for key in 0..@key_count {
    holder = active.first_where(entry => entry.keys.has(key))
    expect @map.holder(@key_for(key)) == holder?.id
    expect @map.get(@key_for(key)) == @value_in(holder)
  }
}

pub fn as_int(number: Int) -> Int { number }

pub fn checked_ints(key_count: Int) -> CheckedMap<Int, Int> {
  CheckedMap { key_count, key_for: as_int, value_for: as_int }
}
