// Compares the map, after every change, with a model that works everything out from scratch.

import multikey { Id }
import random
import ./support/checked_map { as_int, checked_ints }
import ./support/generators { Call, as_list, as_slot, as_text, as_tuple, draw_edit, follow_calls }
import ./support/model { ranked }

test "any calls match the model, with Ints for keys and values" (calls: List<Call>) {
  follow_calls(calls, as_int, as_int)
}

test "any calls match the model, with texts for keys and values" (calls: List<Call>) {
  follow_calls(calls, as_text, as_text)
}

test "any calls match the model, with tuples for keys and lists for values" (calls: List<Call>) {
  follow_calls(calls, as_tuple, as_list)
}

test "any calls match the model, with a user's own types" (calls: List<Call>) {
  follow_calls(calls, as_slot, as_slot)
}

test "every map of three entries and three keys matches the model, emptied from any entry on" {
  key_sets: List<List<Int>> = [[], [0], [1], [2], [0, 1], [1, 2], [2, 0], [2, 1, 0]]
  var map = checked_ints(3)
  for _ in 0..3 { map.add(key_sets[each(0..key_sets.size)], each(0..3)) }

  start = each(0..3)
  for offset in 0..3 { map.remove(copy map.issued[(start + offset) % 3]) }
}

// Waiting entries form crowds only when they're turned away again and again, which is rare above.
test "the map matches the model while a few keys are held by turns" {
  var rng = random.new(each(1, 2))
  var map = checked_ints(5), holders = Deque<Id>()
  for _ in 0..120 {
    map.add([rng.below(3)], 3 + rng.below(3))
    holders.push_back(copy map.issued[map.issued.size - 1])
    if holders.size > 1 and holders.pop_front() is some(oldest) { map.remove(oldest) }

    if rng.below(30) < map.entries.size {
      map.remove(copy map.entries[rng.below(map.entries.size)].id)
    } else {
      map.add(List.filled_by(4, _ => rng.below(map.key_count)), rng.below(5))
    }
  }
}

// Generated steps make small maps, whose chains are short.
test "a crowded map matches the model through a long run of adds and removes" {
  var rng = random.new(each(1, 2, 3))
  var map = checked_ints(each(8, 40))
  for _ in 0..400 {
    if rng.below(100) < map.entries.size {
      map.remove(copy map.entries[rng.below(map.entries.size)].id)
    } else {
      keys = List.filled_by(1 + rng.below(3), _ => rng.below(map.key_count))
      map.add(keys, rng.below(10))
    }
  }
}

test "every amendment of one entry among three, with two keys, matches the model" {
  key_sets: List<List<Int>> = [[0], [1], [1, 0], []]
  var map = checked_ints(2)
  for _ in 0..3 { map.add(key_sets[each(0..3)], each(0..2)) }
  map.amend(copy map.issued[each(0..3)], key_sets[each(0..4)], each(-1..3))
}

test "the map matches the model while one entry moves between keys, and others are amended" {
  var rng = random.new(each(1, 2))
  var map = checked_ints(5)
  map.add([0], 4)
  for _ in 0..20 { map.add(List.filled_by(6, _ => rng.below(5)), rng.below(4)) }
  for _ in 0..100 {
    map.amend(copy map.issued[0], [rng.below(3)], 2 + rng.below(4))
    if rng.below(3) == 0 {
      map.amend(copy map.issued[1 + rng.below(20)], none, rng.below(5))
    }
  }
}

test "a crowded map matches the model through a long run of batches and previews" {
  var rng = random.new(each(1, 2, 3))
  var map = checked_ints(each(5, 30))
  for _ in 0..140 {
    edits = List.filled_by(rng.below(8), _ => draw_edit(map, edit rng))
    if rng.below(2) == 0 { map.preview(edits) }
    if rng.below(4) != 0 { map.apply(edits) }
  }
}

test "every rename among three entries and three keys matches the model, until the map is empty" {
  key_sets: List<List<Int>> = [[0], [1], [2], [0, 1], [1, 2], [2, 0], [1, 2, 0]]
  var map = checked_ints(4)
  for _ in 0..3 { map.add(key_sets[each(0..key_sets.size)], each(0..2)) }

  // Key 1 may be in use, and key 3 never is.
  map.rename(0, each(1, 3))
  for entry in ranked(map.entries) { map.remove(entry.id) }
}

test "the map matches the model while the keys that crowds share are renamed" {
  var rng = random.new(each(1, 2, 3))
  var map = checked_ints(6)
  map.add([0], 4)
  for _ in 0..4 {
    for _ in 0..6 { map.add(List.filled_by(6, _ => rng.below(6)), rng.below(4)) }
    for _ in 0..20 { map.amend(copy map.issued[0], [rng.below(6)], none) }
    map.rename(rng.below(6), rng.below(6))
  }
}

test "a crowded map matches the model through a long run of renames among other changes" {
  var rng = random.new(each(1, 2, 3))
  var map = checked_ints(each(8, 40))
  for _ in 0..80 {
    map.apply(List.filled_by(rng.below(8), _ => draw_edit(map, edit rng)))
    map.rename(rng.below(map.key_count), rng.below(map.key_count))
  }
}
