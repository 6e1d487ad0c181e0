// Compares the map, after every change, with a model that works everything out from scratch.

import multikey { Added, Blocker, Changes, Id, MultiKeyMap }
import random

// The model's entries are a list, oldest first. It uses an id only as a name, and never to rank.
data Entry { id: Id, keys: List<Int>, priority: Int, value: Int }

// By priority, and then by age, since the sort is stable.
fn ranked(entries: [Entry]) -> List<Entry> {
  var order = copy entries
  order.sort_with((a, b) => a.priority > b.priority)
  order
}

fn active_among(entries: [Entry]) -> List<Entry> {
  var taken = List<Entry>()
  for entry in ranked(entries) {
    if not taken.any(other => other.keys.any(key => entry.keys.has(key))) { taken.push(entry) }
  }

  taken
}

// An entry's value is the number of entries that were added before it, so it gives the age too.
fn blockers_among(active: [Entry], entry: Entry) -> List<Blocker<Int>> {
  Set.of(entry.keys).filter_map(key => {
    holder = try active.first_where(other => other.keys.has(key))
    is_stronger = (holder.priority, -holder.value) > (entry.priority, -entry.value)
    if is_stronger { Blocker { key, holder: holder.id } } else { none }
  })
}

// A map and its model, which are given the same changes. Keys are below key_count.
type Pair {
  key_count: Int,
  map: MultiKeyMap<Int, Int> = MultiKeyMap.new(),
  entries: List<Entry> = [],
  issued: List<Id> = [],
}

fn Pair.add(edit self, keys: [Int], priority: Int) {
  value = @issued.size
  before = @active_ids()
  Added { id, changes } = @map.add(keys, priority, value)
  expect not @issued.has(id) and id.priority() == priority
  @issued.push(id)
  @entries.push(Entry { id, keys, priority, value })
  @expect_changes(changes, before)
  @expect_agreement()
}

fn Pair.remove(edit self, id: Id) {
  before = @active_ids()
  removed = @map.remove(id)
  expect removed?.value == @entries.first_where(entry => entry.id == id)?.value
  expect (removed?.was_active else false) == before.has(id)
  expect not @map.has(id)
  @entries.retain(entry => entry.id != id)
  @expect_changes(removed?.changes else Changes {}, before.filter(other => other != id))
  @expect_agreement()
}

fn Pair.active_ids(self) -> List<Id> { active_among(@entries).map(entry => entry.id) }

fn Pair.expect_changes(self, changes: Changes, before: [Id]) {
  after = @active_ids()
  expect changes.activated == after.filter(id => not before.has(id))
  expect changes.displaced.sorted() == before.filter(id => not after.has(id))
}

fn Pair.expect_agreement(self) {
  active = active_among(@entries)
  expect @map.size() == @entries.size and @map.ids() == ranked(@entries).map(entry => entry.id)
  for entry in @entries {
    expect @map.has(entry.id) and @map.is_active(entry.id) == active.has(entry)
    expect @map.value_of(entry.id) == entry.value
    expect @map.keys_of(entry.id) == Set.of(entry.keys).keys()
    expect @map.blockers(entry.id) == blockers_among(active, entry)
  }

  for key in 0..@key_count {
    holder = active.first_where(entry => entry.keys.has(key))
    expect @map.holder(key) == holder?.id and @map.get(key) == holder?.value
  }
}

// There are few keys and priorities, so that clashes and ties are common.
type SmallKey = Int where 0 <= it < 6
type SmallPriority = Int where -1 <= it <= 2
type Step = add(List<SmallKey>, SmallPriority) | remove(u8)

test "any steps leave the map as the model has it" (steps: List<Step>) {
  var pair = Pair { key_count: 6 }
  for step in steps {
    match step {
      :add(keys, priority) => pair.add(keys.map(key => Int(key)), priority)
      // This may pick an entry that's already been removed.
      :remove(pick) => if not pair.issued.is_empty() {
        pair.remove(copy pair.issued[Int(pick) % pair.issued.size])
      }
    }
  }
}

test "so does every map of three entries and three keys, emptied from any entry on" {
  key_sets: List<List<Int>> = [[], [0], [1], [2], [0, 1], [1, 2], [2, 0], [2, 1, 0]]
  var pair = Pair { key_count: 3 }
  for _ in 0..3 { pair.add(key_sets[each(0..key_sets.size)], each(0..3)) }

  start = each(0..3)
  for offset in 0..3 { pair.remove(copy pair.issued[(start + offset) % 3]) }
}

// Generated steps make small maps, whose chains are short.
test "so does a long run on a crowded map" {
  var rng = random.new(each(1, 2, 3))
  var pair = Pair { key_count: each(8, 40) }
  for _ in 0..400 {
    if rng.below(100) < pair.entries.size {
      pair.remove(copy pair.entries[rng.below(pair.entries.size)].id)
    } else {
      keys = List.filled_by(1 + rng.below(3), _ => rng.below(pair.key_count))
      pair.add(keys, rng.below(10))
    }
  }
}
