import multikey { MultiKeyMap }

fn new_map() -> MultiKeyMap<Text, Text> { MultiKeyMap.new() }

test "any of an entry's keys finds it" {
  var map = new_map()
  talk = map.add(["room", "projector"], 1, "talk")
  expect map.get("room") == "talk" and map.get("projector") == "talk"
  expect map.holder("room") == talk and map.is_active(talk)
  expect map.get("piano") is none and map.holder("piano") is none
}

test "an entry that can't have one key holds none" {
  var map = new_map()
  _ = map.add(["room"], 2, "exam")
  talk = map.add(["projector", "room"], 1, "talk")
  expect not map.is_active(talk) and map.get("projector") is none
  expect map.value_of(talk) == "talk" and map.keys_of(talk) == ["projector", "room"]
}

test "a tie goes to the older entry" {
  var map = new_map()
  _ = map.add(["room"], 1, "older")
  _ = map.add(["room"], 1, "newer")
  expect map.get("room") == "older"
}

test "the highest and lowest priorities compare like any others" {
  var map = new_map()
  _ = map.add(["room"], Int.min_value(), "lowest")
  highest = map.add(["room"], Int.max_value(), "highest")
  expect map.get("room") == "highest" and highest.priority() == Int.max_value()
}

test "a displaced entry's other keys go to those who were waiting for them" {
  var map = new_map()
  talk = map.add(["room", "projector"], 2, "talk")
  _ = map.add(["projector"], 1, "film")
  _ = map.add(["room"], 3, "exam")
  expect not map.is_active(talk)
  expect map.get("room") == "exam" and map.get("projector") == "film"
}

test "an entry with no keys is always active" {
  var map = new_map()
  first = map.add([], 1, "first")
  second = map.add([], 2, "second")
  expect map.is_active(first) and map.is_active(second)
}

test "a key that's given twice counts once" {
  var map = new_map()
  talk = map.add(["room", "projector", "room"], 1, "talk")
  expect map.is_active(talk) and map.keys_of(talk) == ["room", "projector"]
}

test "a value can be edited through a key or an id" {
  var map = new_map()
  talk = map.add(["room", "projector"], 1, "talk")
  if edit map.get("room") is some(title) { title += " on bees" }
  if edit map.value_of(talk) is some(title) { title += "!" }
  expect map.get("projector") == "talk on bees!"
}
