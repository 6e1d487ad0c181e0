import multikey { Changes, Id, MultiKeyMap }
import ./support/text_map { blocker, new_map }

test "any of an entry's keys finds it" {
  var map = new_map()
  talk = map.add(["room", "projector"], 1, "talk").id
  expect map.get("room") == "talk" and map.get("projector") == "talk"
  expect map.holder("room") == talk and map.is_active(talk)
  expect map.get("piano") is none and map.holder("piano") is none
}

test "an entry that can't have one key holds none" {
  var map = new_map()
  _ = map.add(["room"], 2, "exam")
  talk = map.add(["projector", "room"], 1, "talk").id
  expect not map.is_active(talk) and map.get("projector") is none
  expect map.value_of(talk) == "talk" and map.keys_of(talk) == ["projector", "room"]
}

test "a tie goes to the older entry" {
  var map = new_map()
  _ = map.add(["room"], 1, "older")
  _ = map.add(["room"], 1, "newer")
  expect map.get("room") == "older"
}

test "the highest and lowest priorities compare like any others" {
  var map = new_map()
  _ = map.add(["room"], Int.min_value(), "lowest")
  highest = map.add(["room"], Int.max_value(), "highest").id
  expect map.get("room") == "highest" and map.priority_of(highest) == Int.max_value()
}

test "a displaced entry's other keys go to those who were waiting for them" {
  var map = new_map()
  talk = map.add(["room", "projector"], 2, "talk").id
  _ = map.add(["projector"], 1, "film")
  _ = map.add(["room"], 3, "exam")
  expect not map.is_active(talk)
  expect map.get("room") == "exam" and map.get("projector") == "film"
}

test "an entry with no keys is always active" {
  var map = new_map()
  first = map.add([], 1, "first").id
  second = map.add([], 2, "second").id
  expect map.is_active(first) and map.is_active(second)
}

test "a key that's given twice counts once" {
  var map = new_map()
  talk = map.add(["room", "projector", "room"], 1, "talk").id
  expect map.is_active(talk) and map.keys_of(talk) == ["room", "projector"]
}

test "a value can be edited through a key or an id" {
  var map = new_map()
  talk = map.add(["room", "projector"], 1, "talk").id
  if edit map.get("room") is some(title) { title += " on bees" }
  if edit map.value_of(talk) is some(title) { title += "!" }
  expect map.get("projector") == "talk on bees!"
}

test "a displaced entry returns only when all of its keys are free" {
  var map = new_map()
  talk = map.add(["room", "projector"], 1, "talk").id
  exam = map.add(["room"], 2, "exam").id
  film = map.add(["projector"], 2, "film").id
  expect map.remove(exam)?.value == "exam"
  expect not map.is_active(talk) and map.get("room") is none
  expect map.remove(film)?.value == "film"
  expect map.get("room") == "talk" and map.get("projector") == "talk"
}

test "an entry keeps its age while it waits, and displaces a newer one to return" {
  var map = new_map()
  _ = map.add(["room", "projector"], 1, "older")
  exam = map.add(["room"], 2, "exam").id
  newer = map.add(["projector"], 1, "newer").id
  expect map.is_active(newer)
  _ = map.remove(exam)
  expect map.get("projector") == "older" and not map.is_active(newer)
}

test "a free key passes over an entry that's blocked elsewhere" {
  var map = new_map()
  _ = map.add(["projector"], 4, "film")
  exam = map.add(["room"], 3, "exam").id
  _ = map.add(["room", "projector"], 2, "talk")
  _ = map.add(["room"], 1, "yoga")
  _ = map.remove(exam)
  expect map.get("room") == "yoga"
}

// Replaces a strong entry with one that holds other keys, which shouldn't let anyone return.
fn hand_over(edit map: MultiKeyMap<Text, Text>, edit holder: Id, keys: [Text]) {
  previous = replace(edit holder, map.add(keys, 9, "visit").id)
  expect map.remove(previous)?.changes == Changes {}
}

test "entries whose keys were held by turns still return in order" {
  var map = new_map()
  var holder = map.add(["room"], 9, "visit").id
  talks = [3, 2, 1].map(priority => map.add(["room", "projector"], priority, "talk").id)
  for key in ["projector", "room", "projector"] { hand_over(edit map, edit holder, [key]) }
  for talk in talks {
    expect map.remove(holder)?.changes == Changes { activated: [talk] }
    holder = talk
  }
}

test "entries whose crowd breaks up still return in order, after any number of turns" {
  var map = new_map()
  var holder = map.add(["hall"], 9, "visit").id
  talks = [5, 4, 3, 2, 1].map(priority => map.add(["hall", "a", "b"], priority, "talk").id)
  for turn in 0..each(0..80) { hand_over(edit map, edit holder, [["a", "b"][turn % 2]]) }
  for talk in talks {
    expect map.remove(holder)?.changes == Changes { activated: [talk] }
    holder = talk
  }
}

test "a free key goes to the next in line when the crowd ahead of it is led away" {
  // The weak entries are turned away by a, b and c, and the strong ones by just a and b.
  var map = new_map()
  var holder = map.add(["a"], 9, "visit").id
  for _ in 0..5 { _ = map.add(["a", "b", "c"], 2, "weak") }
  for key in ["b", "c", "a"] { hand_over(edit map, edit holder, [key]) }
  for _ in 0..5 { _ = map.add(["a", "b", "c"], 5, "strong") }
  hand_over(edit map, edit holder, ["b"])

  // This leaves the strong crowd waiting for a, and the weak one for b, with one entry behind it.
  _ = map.add(["a", "p"], 9, "has a")
  _ = map.add(["b", "q"], 3, "has b")
  _ = map.remove(holder)
  _ = map.add(["b"], 1, "last")

  // Both keys come free, and c turns away the strong entries, which join the weak crowd.
  _ = map.add(["c", "p", "q"], 10, "has c")
  expect map.get("b") == "last"
}

test "a removed entry is gone for good, even if it was waiting" {
  var map = new_map()
  exam = map.add(["room"], 2, "exam").id
  talk = map.add(["room"], 1, "talk").id
  expect map.remove(talk)?.value == "talk"
  _ = map.remove(exam)
  expect map.get("room") is none and map.size() == 0

  again = map.add(["room"], 1, "talk").id
  expect map.remove(talk) is none and map.value_of(talk) is none and map.keys_of(talk) is none
  expect map.priority_of(talk) is none and not map.is_active(talk) and map.ids() == [again]
}

test "a chain is reported from end to end, and so is its undoing" {
  var map = new_map()
  ab = map.add(["a", "b"], 4, "ab").id
  bc = map.add(["b", "c"], 3, "bc").id
  cd = map.add(["c", "d"], 2, "cd").id
  d = map.add(["d"], 1, "d").id
  added = map.add(["a"], 5, "a")
  expect added.changes == Changes { displaced: [ab, cd], activated: [added.id, bc, d] }

  removed = map.remove(added.id) else panic("it was just added")
  expect removed.was_active
  expect removed.changes == Changes { displaced: [bc, d], activated: [ab, cd] }
}

test "the displaced are listed strongest first, whichever lost its key first" {
  var map = new_map()
  a = map.add(["a"], 1, "a").id
  b = map.add(["b"], 2, "b").id
  expect map.add(["a", "b"], 3, "both").changes.displaced == [b, a]
}

test "an entry that would only get a key for a moment isn't reported" {
  var map = new_map()
  both = map.add(["a", "b"], 3, "both").id
  _ = map.add(["a", "c"], 1, "weak")
  middle = map.add(["b", "c"], 2, "middle").id
  expect map.remove(both)?.changes == Changes { activated: [middle] }
}

test "an entry that only ever waits changes nothing" {
  var map = new_map()
  _ = map.add(["room"], 2, "exam")
  talk = map.add(["room"], 1, "talk")
  expect talk.changes == Changes {}
  expect map.remove(talk.id) is some(removed)
    and not removed.was_active
    and removed.changes == Changes {}
}

test "a waiting entry learns of every stronger holder, and of no weaker one" {
  var map = new_map()
  exam = map.add(["room"], 3, "exam").id
  film = map.add(["projector"], 3, "film").id
  _ = map.add(["piano"], 1, "lesson")
  show = map.add(["piano", "projector", "stage", "room"], 2, "show").id
  by_film = blocker(film, "projector")
  by_exam = blocker(exam, "room")
  expect map.blockers(show) == [by_film, by_exam]

  _ = map.remove(film)
  expect map.blockers(show) == [by_exam]
  _ = map.remove(exam)
  expect map.blockers(show) == [] and map.blockers(exam) is none
}

test "entries that wait for the same keys keep their own order of keys and blockers" {
  var map = new_map()
  a = map.add(["east"], 2, "A").id
  b = map.add(["west"], 2, "B").id
  c = map.add(["east", "west", "hall"], 1, "C").id
  d = map.add(["hall", "west", "east"], 1, "D").id
  e = map.add(["hall"], 2, "E")
  expect e.changes == Changes { activated: [e.id] }
  expect map.remove(a)?.changes == Changes {}

  west = blocker(b, "west")
  hall = blocker(e.id, "hall")
  expect map.blockers(c) == [west, hall] and map.blockers(d) == [hall, west]
  expect map.remove(b)?.changes == Changes {}
  expect map.remove(e.id)?.changes == Changes { activated: [c] }

  keys: List<Text> = ["hall", "west", "east"]
  expect map.keys_of(d) == keys and map.blockers(d) == keys.map(key => blocker(c, key))
}
