import multikey { Changes }
import ./support/text_map { blocker, new_map }

test "an entry that's given new keys keeps its id, its value, its priority and its place" {
  var map = new_map()
  a = map.add(["room"], 1, "A").id
  b = map.add(["room"], 1, "B").id
  expect map.amend(a, keys: ["room", "projector"]) == Changes { rekeyed: [a] }
  expect map.holder("room") == a and map.holder("projector") == a
  expect map.priority_of(a) == 1 and map.value_of(a) == "A" and not map.is_active(b)

  expect map.amend(a, keys: ["projector", "room", "projector"]) == Changes {}
  expect map.keys_of(a) == ["projector", "room"]
  expect map.amend(a, keys: []) == Changes { activated: [b], rekeyed: [a] }

  _ = map.remove(a)
  expect map.amend(a, keys: ["room"], priority: 9) is none and map.ids() == [b]
}

test "an entry that's given a new priority keeps its age" {
  var map = new_map()
  talk = map.add(["room", "projector"], 2, "talk").id
  film = map.add(["projector"], 1, "film").id
  exam = map.add(["room"], 3, "exam").id
  expect map.amend(talk, priority: 3) == Changes { displaced: [exam, film], activated: [talk] }
  expect map.ids() == [talk, exam, film]

  expect map.amend(talk, priority: 0) == Changes { displaced: [talk], activated: [exam, film] }
  by_exam = blocker(exam, "room")
  by_film = blocker(film, "projector")
  expect map.blockers(talk) == [by_exam, by_film]
  expect map.ids() == [exam, film, talk] and map.ids().sorted() == [talk, film, exam]
}

test "an entry whose new keys displace or activate it isn't also rekeyed" {
  var map = new_map()
  _ = map.add(["hall"], 2, "exam")
  talk = map.add(["room"], 1, "talk").id
  expect map.amend(talk, keys: ["hall"]) == Changes { displaced: [talk] }
  expect map.amend(talk, keys: ["hall", "piano"]) == Changes {}
  expect map.amend(talk, keys: ["piano"]) == Changes { activated: [talk] }
}

test "an entry can lose its new key to one that its old key lets back" {
  var map = new_map()
  talk = map.add(["room"], 3, "talk").id
  exam = map.add(["room", "hall"], 2, "exam").id
  expect map.amend(talk, ["hall"], 1) == Changes { displaced: [talk], activated: [exam] }
}

test "an amendment that gives nothing changes nothing" {
  var map = new_map()
  ids = [2, 1].map(priority => map.add(["room"], priority, "talk").id)
  expect map.amend(ids[each(0, 1)]) == Changes {} and map.holder("room") == ids[0]
}

test "the oldest entry can go from the highest priority to the lowest, and back" {
  var map = new_map()
  a = map.add(["room"], Int.max_value(), "A").id
  b = map.add(["room"], Int.max_value(), "B").id
  expect map.amend(a, priority: Int.min_value()) == Changes { displaced: [a], activated: [b] }
  expect map.amend(a, priority: Int.max_value()) == Changes { displaced: [b], activated: [a] }
}
