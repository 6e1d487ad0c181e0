import multikey { Changes, Preview }
import ./support/text_map { blocker, new_map }

test "an active entry holds a renamed key in the same place, and keeps all else" {
  var map = new_map()
  talk = map.add(["room", "projector"], 2, "talk").id
  expect map.rename("room", "hall") == Changes { rekeyed: [talk] }
  expect map.keys_of(talk) == ["hall", "projector"] and map.ids() == [talk]
  expect map.value_of(talk) == "talk" and map.priority_of(talk) == 2
  expect map.get("hall") == "talk" and map.get("room") is none
}

test "those that wait for a renamed key wait for its new name" {
  var map = new_map()
  a = map.add(["room"], 2, "A").id
  b = map.add(["desk", "room"], 1, "B").id
  c = map.add(["room"], 0, "C").id
  expect map.rename("room", "hall") == Changes { rekeyed: [a] }
  expect map.keys_of(b) == ["desk", "hall"] and map.blockers(b) == [blocker(a, "hall")]
  expect map.remove(a)?.changes == Changes { activated: [b] }
  expect map.blockers(c) == [blocker(b, "hall")]
}

test "a key that nobody holds is renamed in an entry that waits for another" {
  var map = new_map()
  film = map.add(["projector"], 2, "film").id
  talk = map.add(["room", "projector"], 1, "talk").id
  expect map.rename("room", "hall") == Changes {} and map.keys_of(talk) == ["hall", "projector"]
  expect map.remove(film)?.changes == Changes { activated: [talk] }
  expect map.get("hall") == "talk" and map.get("room") is none
}

test "renaming a key that nobody needs, or a key to itself, changes nothing" {
  var map = new_map()
  a = map.add(["room"], 1, "A").id
  expect map.rename("attic", "loft") == Changes {} and map.rename("room", "room") == Changes {}
  expect map.holder("room") == a and "{map.add([], 0, "B").id}" == "#1"
}

test "after a rename, the old name is a key like any other" {
  var map = new_map()
  a = map.add(["room"], 1, "A").id
  _ = map.rename("room", "hall")
  b = map.add(["room"], 5, "B")
  expect b.changes == Changes { activated: [b.id] } and map.holder("hall") == a
  c = map.add(["hall"], 5, "C")
  expect c.changes == Changes { displaced: [a], activated: [c.id] }
}

test "two keys can swap names by way of a third" {
  var map = new_map()
  a = map.add(["east"], 1, "A").id
  b = map.add(["west"], 1, "B").id
  c = map.add(["east", "west"], 0, "C").id
  expect map.rename("east", "spare") == Changes { rekeyed: [a] }
  expect map.rename("west", "east") == Changes { rekeyed: [b] }
  expect map.rename("spare", "west") == Changes { rekeyed: [a] }
  expect map.keys_of(c) == ["west", "east"]
  expect map.blockers(c) == [blocker(a, "west"), blocker(b, "east")]
}

test "a rename goes by the keys that entries have been amended to" {
  var map = new_map()
  a = map.add(["room"], 2, "A").id
  b = map.add(["desk"], 1, "B").id
  _ = map.amend(a, keys: ["lab"])
  _ = map.amend(b, keys: ["room"])
  expect map.rename("room", "hall") == Changes { rekeyed: [b] }
  expect map.keys_of(a) == ["lab"] and map.keys_of(b) == ["hall"]
}

test "renaming a key to one that a weaker entry holds displaces it, and frees its other keys" {
  var map = new_map()
  talk = map.add(["room"], 2, "talk").id
  exam = map.add(["hall", "projector"], 2, "exam").id
  film = map.add(["projector"], 1, "film").id
  changes = map.rename("room", "hall")
  expect changes == Changes { displaced: [exam], activated: [film], rekeyed: [talk] }
  expect map.blockers(exam) == [blocker(talk, "hall")]
}

test "renaming a key to one that a stronger entry holds displaces its own holder" {
  var map = new_map()
  exam = map.add(["hall"], 3, "exam").id
  talk = map.add(["room", "projector"], 2, "talk").id
  party = map.add(["projector", "room"], 1, "party").id
  film = map.add(["projector"], 0, "film").id
  expect map.rename("room", "hall") == Changes { displaced: [talk], activated: [film] }
  expect map.blockers(party) == [blocker(exam, "hall")]
}

test "an entry that needed both names has the new one once, at the earlier place" {
  var map = new_map()
  a = map.add(["room", "desk", "hall"], 1, "A").id
  b = map.add(["hall", "desk", "room"], 0, "B").id
  expect map.rename("room", "hall") == Changes { rekeyed: [a] }
  expect map.keys_of(a) == ["hall", "desk"] and map.keys_of(b) == ["hall", "desk"]
}

test "a rename can give a waiting entry a new blocker, and renaming back doesn't part the keys" {
  var map = new_map()
  a = map.add(["projector"], 2, "A").id
  b = map.add(["hall"], 2, "B").id
  c = map.add(["room", "projector"], 1, "C").id
  expect map.rename("room", "hall") == Changes {}
  expect map.blockers(c) == [blocker(b, "hall"), blocker(a, "projector")]
  expect map.remove(a)?.changes == Changes {}

  expect map.rename("hall", "room") == Changes { rekeyed: [b] }
  expect map.keys_of(c) == ["room", "projector"] and map.blockers(c) == [blocker(b, "room")]
}

test "entries in a crowd keep their own order of keys through a batch, a preview and a rename" {
  var map = new_map()
  var holder = map.add(["east"], 9, "P").id
  a = map.add(["east", "west", "hall"], 1, "A").id
  b = map.add(["hall", "west", "east"], 1, "B").id
  c = map.add(["west", "hall", "east"], 1, "C").id
  for (key, name) in [("west", "Q"), ("hall", "R"), ("east", "S")] {
    next = map.add([key], 9, name)
    expect next.changes == Changes { activated: [next.id] }
    expect map.remove(holder)?.changes == Changes {}
    holder = next.id
  }

  expect map.apply([:amend(b, none, 2)]).changes == Changes {}
  expect map.preview([:remove(c)]) == Preview {}
  expect map.rename("west", "lab") == Changes {}
  expect map.keys_of(a) == ["east", "lab", "hall"]
  expect map.keys_of(b) == ["hall", "lab", "east"]
  expect map.keys_of(c) == ["lab", "hall", "east"]

  expect map.remove(holder)?.changes == Changes { activated: [b] }
  expect map.blockers(c) == [blocker(b, "lab"), blocker(b, "hall"), blocker(b, "east")]
}

test "a remove and a rename in a copy of a map leave the original alone" {
  var original = new_map()
  a = original.add(["room"], 2, "A").id
  b = original.add(["room", "desk"], 1, "B").id
  var copied = copy original
  expect copied.remove(a)?.changes == Changes { activated: [b] }
  expect copied.rename("desk", "lab") == Changes { rekeyed: [b] }

  expect original.holder("room") == a and original.has(b) and not original.is_active(b)
  expect original.keys_of(b) == ["room", "desk"]
  expect "{original.add([], 0, "next").id}" == "#2" and "{copied.add([], 0, "next").id}" == "#2"
}
