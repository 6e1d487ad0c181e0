// Compares the map, after every change, with a model that works everything out from scratch.

import multikey { Added, Blocker, Changes, Id, MultiKeyMap, Preview, Refused, Removal, Step }
import random

// The model's entries are a list, oldest first. It uses an id only as a name, and never to rank.
data Entry { id: Id, keys: List<Int>, priority: Int, value: Int }

// By priority, and then by age, since the sort is stable.
fn ranked(entries: [Entry]) -> List<Entry> {
  var order = copy entries
  order.sort_with((a, b) => a.priority > b.priority)
  order
}

fn active_among(entries: [Entry]) -> List<Entry> {
  var taken = List<Entry>()
  for entry in ranked(entries) {
    if not taken.any(other => other.keys.any(key => entry.keys.has(key))) { taken.push(entry) }
  }

  taken
}

// The package does this with a Set, so the model mustn't.
fn first_mentions(keys: [Int]) -> List<Int> {
  var kept = List<Int>()
  for at, key in keys {
    if not keys[..at].has(key) { kept.push(key) }
  }

  kept
}

// An entry's value is the number of entries that were added before it, so it gives the age too.
fn blockers_among(active: [Entry], entry: Entry) -> List<Blocker<Int>> {
  first_mentions(entry.keys).filter_map(key => {
    holder = try active.first_where(other => other.keys.has(key))
    is_stronger = (holder.priority, -holder.value) > (entry.priority, -entry.value)
    if is_stronger { Blocker { key, holder: holder.id } } else { none }
  })
}

fn amend_among(edit entries: List<Entry>, id: Id, keys: List<Int>?, priority: Int?) {
  edit entry = entries.first_where(other => other.id == id) else return
  if keys is some(named) { entry.keys = named }
  if priority is some(given) { entry.priority = given }
}

// A step of a batch, in the model's terms.
type Edit = add(List<Int>, Int) | remove(Id) | amend(Id, List<Int>?, Int?)

fn first_fault(entries: [Entry], edits: [Edit]) -> Int? {
  for at, step in edits {
    if step is :remove(id) | :amend(id, _, _) {
      if entries.all(entry => entry.id != id) or edits[..at].has(:remove(id)) { return at }
    }
  }

  none
}

// A map and its model, which are given the same changes. The model's keys are numbers below
// key_count, and the map gets a different K for each. Values are translated in the same way.
type Pair<K: Key + Copy + Owned, V: Equal + Copy + Owned> {
  key_count: Int,
  key_for: fn(Int) -> K,
  value_for: fn(Int) -> V,
  map: MultiKeyMap<K, V> = MultiKeyMap.new(),
  entries: List<Entry> = [],
  issued: List<Id> = [],
}

fn Pair.add(edit self, keys: [Int], priority: Int) {
  before = active_among(@entries)
  Added { id, changes } = @map.add(@keys_for(keys), priority, @value_for(@issued.size))
  @note_added(id, keys, priority)
  @expect_changes(changes, before)
  @expect_agreement()
}

fn Pair.note_added(edit self, id: Id, keys: [Int], priority: Int) {
  expect @issued.all(earlier => earlier < id) and id.serial == @issued.size
  @entries.push(Entry { id, keys, priority, value: @issued.size })
  @issued.push(id)
}

fn Pair.remove(edit self, id: Id) {
  before = active_among(@entries)
  removed = @map.remove(id)
  expect removed?.value == @value_in(@entries.first_where(entry => entry.id == id))
  expect (removed?.was_active else false) == before.any(entry => entry.id == id)
  expect not @map.has(id)
  @entries.retain(entry => entry.id != id)
  @expect_changes(removed?.changes else Changes {}, before)
  @expect_agreement()
}

fn Pair.amend(edit self, id: Id, keys: List<Int>?, priority: Int?) {
  before = active_among(@entries)
  changes = match keys {
    some(named) => @map.amend(id, @keys_for(named), priority)
    none => @map.amend(id, priority: priority)
  }

  expect (changes is not none) == @entries.any(entry => entry.id == id)
  amend_among(edit @entries, id, keys, priority)
  @expect_changes(changes else Changes {}, before)
  @expect_agreement()
}

fn Pair.rename(edit self, old_key: Int, new_key: Int) {
  before = active_among(@entries)
  changes = @map.rename(@key_for(old_key), @key_for(new_key))
  for edit entry in @entries {
    for edit key in entry.keys {
      if key == old_key { key = new_key }
    }
  }

  @expect_changes(changes, before)
  @expect_agreement()
}

fn Pair.make_singly(edit self, step: Edit) {
  match step {
    :add(keys, priority) => @add(keys, priority)
    :remove(id) => @remove(id)
    :amend(id, keys, priority) => @amend(id, keys, priority)
  }
}

// Returns what a preview of the batch should have said, or none if it's refused.
fn Pair.apply(edit self, edits: [Edit]) -> ignorable Preview? {
  before = active_among(@entries)
  steps = @steps_for(edits)
  if first_fault(@entries, edits) is some(fault) {
    values = steps.filter_map(step => if step is :add(_, _, value) { value } else { none })
    _ = @map.apply(steps) catch refusal {
      expect refusal == Refused { step: fault, values }
      @expect_agreement()
      return none
    }

    panic("the batch wasn't refused")
  }

  applied = @map.apply(steps)
  first_new = @issued.size
  var removed = List<Removal<V>>(), added_at = Map<Id, Int>()
  for at, step in edits {
    match step {
      :add(keys, priority) => {
        id = applied.ids[added_at.size]
        added_at[id] = at
        @note_added(id, keys, priority)
      }
      :remove(id) => {
        value = @value_in(@entries.first_where(entry => entry.id == id)) else never
        removed.push(Removal { value, was_active: before.any(entry => entry.id == id) })
        @entries.retain(entry => entry.id != id)
      }
      :amend(id, keys, priority) => amend_among(edit @entries, id, keys, priority)
    }
  }

  expect applied.ids == @issued[first_new..] and applied.removed == removed
  @expect_changes(applied.changes, before)
  @expect_agreement()
  Preview {
    displaced: applied.changes.displaced,
    activated: applied.changes.activated.map(id => {
      if added_at.get(id) is some(at) { :added(at) } else { :existing(id) }
    }),
    rekeyed: applied.changes.rekeyed,
  }
}

// The model isn't told of a preview, so any trace of one shows up as a disagreement.
fn Pair.preview(edit self, edits: [Edit]) {
  var twin = copy self
  expected = twin.apply(edits)
  preview = @map.preview(@steps_for(edits)) catch refusal {
    expect refusal.step == first_fault(@entries, edits)
    return @expect_agreement()
  }

  expect preview == expected
  @expect_agreement()
}

fn Pair.steps_for(self, edits: [Edit]) -> List<Step<K, V>> {
  var steps = List<Step<K, V>>(), value = @issued.size
  for step in edits {
    steps.push(match step {
      :add(keys, priority) => :add(@keys_for(keys), priority, @value_for(value))
      :remove(id) => :remove(id)
      :amend(id, keys, priority) => :amend(id, keys.map(named => @keys_for(named)), priority)
    })

    if step is :add(_, _) { value += 1 }
  }

  steps
}

fn Pair.keys_for(self, keys: [Int]) -> List<K> { keys.map(key => @key_for(key)) }

fn Pair.value_in(self, entry: Entry?) -> V? { @value_for((try entry).value) }

// `before` is the entries that were active.
fn Pair.expect_changes(self, changes: Changes, before: [Entry]) {
  after = active_among(@entries)
  var expected = Changes {}
  for entry in ranked(@entries) {
    is_active = after.has(entry)
    if before.first_where(earlier => earlier.id == entry.id) is some(earlier) {
      if not is_active {
        expected.displaced.push(entry.id)
      } else if first_mentions(earlier.keys).sorted() != first_mentions(entry.keys).sorted() {
        expected.rekeyed.push(entry.id)
      }
    } else if is_active {
      expected.activated.push(entry.id)
    }
  }

  expect changes == expected
}

fn Pair.expect_agreement(self) {
  active = active_among(@entries)
  expect @map.size() == @entries.size and @map.ids() == ranked(@entries).map(entry => entry.id)
  for entry in @entries {
    expect @map.has(entry.id) and @map.is_active(entry.id) == active.has(entry)
    expect @map.value_of(entry.id) == @value_for(entry.value)
    expect @map.priority_of(entry.id) == entry.priority
    expect @map.keys_of(entry.id) == @keys_for(first_mentions(entry.keys))
    expect @map.blockers(entry.id) == blockers_among(active, entry).map(blocker => {
      Blocker { key: @key_for(blocker.key), holder: blocker.holder }
    })
  }

  for key in 0..@key_count {
    holder = active.first_where(entry => entry.keys.has(key))
    expect @map.holder(@key_for(key)) == holder?.id
    expect @map.get(@key_for(key)) == @value_in(holder)
  }
}

fn as_int(number: Int) -> Int { number }

fn int_pair(key_count: Int) -> Pair<Int, Int> {
  Pair { key_count, key_for: as_int, value_for: as_int }
}

// There are few keys and priorities, so that clashes and ties are common.
type SmallKey = Int where 0 <= it < 6
type SmallPriority = Int where -1 <= it <= 2

type SmallEdit =
  | add(List<SmallKey>, SmallPriority)
  | remove(u8)
  | amend(u8, List<SmallKey>?, SmallPriority?)

type Call =
  | single(SmallEdit)
  | batch(List<SmallEdit>)
  | preview(List<SmallEdit>)
  | rename(SmallKey, SmallKey)

fn as_ints(keys: List<SmallKey>) -> List<Int> { keys.map(key => Int(key)) }

// This may pick an entry that's already been removed.
fn Pair.pick(self, number: u8) -> Id? {
  if @issued.is_empty() { none } else { @issued[Int(number) % @issued.size] }
}

fn Pair.edit_for(self, small: SmallEdit) -> Edit? {
  match small {
    :add(keys, priority) => :add(as_ints(keys), priority)
    :remove(number) => :remove(try @pick(number))
    :amend(number, keys, priority) =>
      :amend(try @pick(number), keys.map(as_ints), priority.map(given => Int(given)))
  }
}

fn follow_calls<K: Key + Copy + Owned, V: Equal + Copy + Owned>(
  calls: [Call],
  take key_for: fn(Int) -> K,
  take value_for: fn(Int) -> V,
) {
  var pair = Pair { key_count: 6, key_for, value_for }
  for call in calls {
    match call {
      :single(small) => if pair.edit_for(small) is some(step) { pair.make_singly(step) }
      :batch(edits) => pair.apply(edits.filter_map(small => pair.edit_for(small)))
      :preview(edits) => pair.preview(edits.filter_map(small => pair.edit_for(small)))
      :rename(old_key, new_key) => pair.rename(old_key, new_key)
    }
  }
}

test "any calls leave the map as the model has it" (calls: List<Call>) {
  follow_calls(calls, as_int, as_int)
}

// The first of these is empty, and each is the start of the next.
fn as_text(number: Int) -> Text { "café ".repeat(number) }

// These differ only in where the text is split.
fn as_tuple(number: Int) -> (Text, Text) { ("a".repeat(number), "a".repeat(5 - number)) }

fn as_list(number: Int) -> List<u8> { List.filled(number, u8(0)) }

type Resource = room(Text) | projector
data Slot { resource: Resource, hour: Int }

fn as_slot(number: Int) -> Slot {
  Slot { resource: if number < 2 { :projector } else { :room("{number / 2}") }, hour: number % 2 }
}

test "so they do with text for keys and values" (calls: List<Call>) {
  follow_calls(calls, as_text, as_text)
}

test "so they do with tuples for keys, and lists for values" (calls: List<Call>) {
  follow_calls(calls, as_tuple, as_list)
}

test "so they do with a user's own types" (calls: List<Call>) {
  follow_calls(calls, as_slot, as_slot)
}

test "so does every map of three entries and three keys, emptied from any entry on" {
  key_sets: List<List<Int>> = [[], [0], [1], [2], [0, 1], [1, 2], [2, 0], [2, 1, 0]]
  var pair = int_pair(3)
  for _ in 0..3 { pair.add(key_sets[each(0..key_sets.size)], each(0..3)) }

  start = each(0..3)
  for offset in 0..3 { pair.remove(copy pair.issued[(start + offset) % 3]) }
}

// Waiting entries form crowds only when they're turned away again and again, which is rare above.
test "so does a run in which a few keys are held by turns" {
  var rng = random.new(each(1, 2))
  var pair = int_pair(5), holders = Deque<Id>()
  for _ in 0..120 {
    pair.add([rng.below(3)], 3 + rng.below(3))
    holders.push_back(copy pair.issued[pair.issued.size - 1])
    if holders.size > 1 and holders.pop_front() is some(oldest) { pair.remove(oldest) }

    if rng.below(30) < pair.entries.size {
      pair.remove(copy pair.entries[rng.below(pair.entries.size)].id)
    } else {
      pair.add(List.filled_by(4, _ => rng.below(pair.key_count)), rng.below(5))
    }
  }
}

// Generated steps make small maps, whose chains are short.
test "so does a long run on a crowded map" {
  var rng = random.new(each(1, 2, 3))
  var pair = int_pair(each(8, 40))
  for _ in 0..400 {
    if rng.below(100) < pair.entries.size {
      pair.remove(copy pair.entries[rng.below(pair.entries.size)].id)
    } else {
      keys = List.filled_by(1 + rng.below(3), _ => rng.below(pair.key_count))
      pair.add(keys, rng.below(10))
    }
  }
}

test "so does every amendment of one entry among three, with two keys" {
  key_sets: List<List<Int>> = [[0], [1], [1, 0], []]
  var pair = int_pair(2)
  for _ in 0..3 { pair.add(key_sets[each(0..3)], each(0..2)) }
  pair.amend(copy pair.issued[each(0..3)], key_sets[each(0..4)], each(-1..3))
}

test "so does a run in which one entry moves between keys, and those in its way are amended" {
  var rng = random.new(each(1, 2))
  var pair = int_pair(5)
  pair.add([0], 4)
  for _ in 0..20 { pair.add(List.filled_by(6, _ => rng.below(5)), rng.below(4)) }
  for _ in 0..100 {
    pair.amend(copy pair.issued[0], [rng.below(3)], 2 + rng.below(4))
    if rng.below(3) == 0 {
      pair.amend(copy pair.issued[1 + rng.below(20)], none, rng.below(5))
    }
  }
}

// This names entries that are in the map, so only a batch that names one twice can be refused.
fn Pair.draw_edit(self, edit rng: random.Rng) -> Edit {
  keys = List.filled_by(1 + rng.below(3), _ => rng.below(@key_count))
  priority = rng.below(6)
  entry = @entries.get(rng.below(40)) else return :add(keys, priority)
  match rng.below(5) {
    0 => :amend(entry.id, keys, none)
    1 => :amend(entry.id, none, priority)
    2 => :amend(entry.id, keys, priority)
    else => :remove(entry.id)
  }
}

test "so does a long run of batches and previews on a crowded map" {
  var rng = random.new(each(1, 2, 3))
  var pair = int_pair(each(5, 30))
  for _ in 0..140 {
    edits = List.filled_by(rng.below(8), _ => pair.draw_edit(edit rng))
    if rng.below(2) == 0 { pair.preview(edits) }
    if rng.below(4) != 0 { pair.apply(edits) }
  }
}

test "so does every rename among three entries and three keys, and emptying the map afterward" {
  key_sets: List<List<Int>> = [[0], [1], [2], [0, 1], [1, 2], [2, 0], [1, 2, 0]]
  var pair = int_pair(4)
  for _ in 0..3 { pair.add(key_sets[each(0..key_sets.size)], each(0..2)) }

  // Key 1 may be in use, and key 3 never is.
  pair.rename(0, each(1, 3))
  for entry in ranked(pair.entries) { pair.remove(entry.id) }
}

test "so does a run in which the keys that crowds share are renamed" {
  var rng = random.new(each(1, 2, 3))
  var pair = int_pair(6)
  pair.add([0], 4)
  for _ in 0..4 {
    for _ in 0..6 { pair.add(List.filled_by(6, _ => rng.below(6)), rng.below(4)) }
    for _ in 0..20 { pair.amend(copy pair.issued[0], [rng.below(6)], none) }
    pair.rename(rng.below(6), rng.below(6))
  }
}

test "so does a long run of renames among other changes on a crowded map" {
  var rng = random.new(each(1, 2, 3))
  var pair = int_pair(each(8, 40))
  for _ in 0..80 {
    pair.apply(List.filled_by(rng.below(8), _ => pair.draw_edit(edit rng)))
    pair.rename(rng.below(pair.key_count), rng.below(pair.key_count))
  }
}
