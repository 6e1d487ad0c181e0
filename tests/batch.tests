import multikey { Applied, BadStep, Changes, MultiKeyMap, Preview, Refused, Removal, Step }
import ./support/text_map { blocker, new_map }

// This can't be copied.
unique type Ticket { name: Text }

test "two entries can swap keys without letting anyone in" {
  var map = new_map()
  a = map.add(["east"], 2, "A").id
  b = map.add(["west"], 2, "B").id
  _ = map.add(["east"], 1, "C")
  _ = map.add(["west"], 1, "D")
  applied = map.apply([:amend(a, ["west"], none), :amend(b, ["east"], none)])
  expect applied.changes == Changes { rekeyed: [a, b] } and map.get("east") == "B"
}

test "a replacement gets the keys ahead of a weaker entry" {
  var map = new_map()
  outgoing = map.add(["ctrl+f"], 2, "Old").id
  _ = map.add(["ctrl+f"], 1, "Other")
  applied = map.apply([:remove(outgoing), :add(["ctrl+f"], 2, "New")])
  expect applied.removed == [Removal<Text> { value: "Old", was_active: true }]
  expect "{applied.ids}" == "[#2]" and applied.changes == Changes { activated: applied.ids }
}

test "a replacement doesn't get the keys ahead of an older entry of the same priority" {
  var map = new_map()
  outgoing = map.add(["ctrl+f"], 2, "Old").id
  other = map.add(["ctrl+f"], 2, "Other").id
  applied = map.apply([:remove(outgoing), :add(["ctrl+f"], 2, "New")])
  expect applied.changes == Changes { activated: [other] }
  expect map.blockers(applied.ids[0]) == [blocker(other, "ctrl+f")]
}

test "what happens only between a batch's steps isn't reported" {
  var map = new_map()
  a = map.add(["room"], 1, "A").id
  b = map.add(["room"], 0, "B").id
  first = map.apply([
    :amend(b, none, 5),
    :add(["room"], 2, "X"),
    :add(["room"], 3, "Y"),
    :amend(b, none, 0),
  ])
  expect "{first.ids}" == "[#2, #3]"
  (x, y) = (first.ids[0], first.ids[1])
  expect first.changes == Changes { displaced: [a], activated: [y] }

  second = map.apply([:remove(y), :remove(x)])
  expect second == Applied<Text> {
    ids: [],
    removed: [Removal { value: "Y", was_active: true }, Removal { value: "X", was_active: false }],
    changes: Changes { activated: [a] },
  }
}

test "an entry is rekeyed by how it ends, even if it was waiting when its keys changed" {
  var map = new_map()
  _ = map.add(["hall"], 2, "exam")
  talk = map.add(["room"], 1, "talk").id
  away: Step<Text, Text> = :amend(talk, ["hall"], none)
  expect map.apply([away, :amend(talk, ["room"], none)]).changes == Changes {}
  expect map.apply([away, :amend(talk, ["lab"], none)]).changes == Changes { rekeyed: [talk] }
  expect map.apply([:amend(talk, ["room"], none), :remove(talk)]).changes == Changes {}
}

test "a refused batch does nothing, and gives back its values" {
  var map = MultiKeyMap<Text, Ticket>.new()
  a = map.add(["room"], 1, Ticket { name: "A" }).id
  steps: List<Step<Text, Ticket>> = [
    :add(["room"], 2, Ticket { name: "X" }),
    :remove(a),
    :amend(a, none, 3),
    :remove(a),
  ]
  expect map.preview(steps) fails BadStep { step: 2 }
  expect map.apply(steps) fails Refused { step: 2, values: [Ticket { name: "X" }] }
  expect map.holder("room") == a and map.get("room")?.name == "A"
  expect "{map.add([], 0, Ticket { name: "next" }).id}" == "#1"

  expect map.preview([]) == Preview {}
  empty = map.apply([])
  expect empty.ids.is_empty() and empty.removed.is_empty() and empty.changes == Changes {}
}

test "a step can't name an entry that its own batch adds" {
  var map = new_map(), other = new_map()
  guess = other.add([], 0, "other").id
  expect map.apply([:add([], 0, "X"), :remove(guess), :add([], 0, "Y")]) fails Refused {
    step: 1,
    values: ["X", "Y"],
  }
}

test "a batch can be previewed and then applied, though its values can't be copied" {
  var map = MultiKeyMap<Text, Ticket>.new()
  talk = map.add(["room", "projector"], 2, Ticket { name: "talk" }).id
  film = map.add(["projector"], 1, Ticket { name: "film" }).id
  steps: List<Step<Text, Ticket>> = [
    :add(["room"], 3, Ticket { name: "exam" }),
    :add(["room"], 0, Ticket { name: "party" }),
  ]
  preview = map.preview(steps)
  expect preview == Preview { displaced: [talk], activated: [:added(0), :existing(film)] }
  expect map.size() == 2 and map.holder("room") == talk and map.holder("projector") == talk

  applied = map.apply(steps)
  expect "{applied.ids}" == "[#2, #3]"
  expect applied.changes == Changes { displaced: [talk], activated: [applied.ids[0], film] }
}

test "a preview names a new entry by its place among all the steps" {
  var map = new_map()
  talk = map.add(["room", "projector"], 2, "talk").id
  preview = map.preview([:add(["lab"], 0, "X"), :amend(talk, ["hall"], 7), :add(["room"], 1, "Y")])
  expect preview == Preview { activated: [:added(2), :added(0)], rekeyed: [talk] }
  expect map.keys_of(talk) == ["room", "projector"] and map.priority_of(talk) == 2
  expect "{map.add([], 0, "next").id}" == "#1"
}

test "the last step to give an entry keys or a priority decides what it has" {
  var map = new_map()
  a = map.add(["room"], 2, "A").id
  b = map.add(["room", "desk"], 1, "B").id
  steps: List<Step<Text, Text>> = [
    :amend(a, ["lab"], none),
    :amend(a, none, 0),
    :amend(b, ["desk", "lab"], none),
    :amend(a, ["lab", "room"], none),
  ]
  expect map.preview(steps) == Preview { displaced: [a], activated: [:existing(b)] }
  expect map.keys_of(a) == ["room"] and map.priority_of(a) == 2 and map.holder("room") == a

  expect map.apply(steps).changes == Changes { displaced: [a], activated: [b] }
  expect map.keys_of(a) == ["lab", "room"] and map.priority_of(a) == 0
  expect map.blockers(a) == [blocker(b, "lab")]
}

test "a batch that removes an entry twice is refused, and the refusal says at which step" {
  var map = new_map()
  a = map.add(["room"], 1, "A").id
  steps: List<Step<Text, Text>> = [:remove(a), :remove(a)]
  var printed = List<Text>()
  _ = map.preview(steps) catch refusal { printed.push("{refusal}") }
  _ = map.apply(steps) catch refusal {
    expect refusal.values.is_empty()
    printed.push("{refusal}")
  }

  message = "the batch's step at index 1 names an entry that isn't in the map"
  expect printed == [message, message] and map.holder("room") == a
}

test "an entry that a batch amends and then removes is reported as it was before the batch" {
  var map = new_map()
  a = map.add(["room"], 2, "A").id
  b = map.add(["room"], 1, "B").id
  c = map.add(["room"], 0, "C").id
  steps: List<Step<Text, Text>> = [
    :amend(b, none, 9),
    :remove(b),
    :amend(a, ["hall"], none),
    :remove(a),
  ]
  expect map.preview(steps) == Preview { activated: [:existing(c)] }
  expect map.apply(steps) == Applied<Text> {
    ids: [],
    removed: [Removal { value: "B", was_active: false }, Removal { value: "A", was_active: true }],
    changes: Changes { activated: [c] },
  }

  expect map.holder("room") == c and map.holder("hall") is none
}

test "a step that gives no keys keeps an entry's, and one that gives an empty list drops them" {
  var map = new_map()
  a = map.add(["room"], 2, "A").id
  b = map.add(["room", "desk"], 1, "B").id
  gives_nothing: List<Step<Text, Text>> = [:amend(b, none, none)]
  expect map.apply(gives_nothing).changes == Changes {} and map.keys_of(b) == ["room", "desk"]
  expect map.apply([:amend(b, [], none)]).changes == Changes { activated: [b] }
  expect map.holder("room") == a

  _ = map.remove(b)
  expect map.apply(gives_nothing) fails Refused { step: 0, values: [] }
}

test "a batch lists the rekeyed by the priorities that it leaves them" {
  var map = new_map()
  a = map.add(["east"], 3, "A").id
  b = map.add(["west"], 2, "B").id
  c = map.add(["hall"], 1, "C").id
  d = map.add(["lab"], 0, "D").id
  steps: List<Step<Text, Text>> = [
    :amend(a, ["north"], 1),
    :amend(b, ["south"], none),
    :amend(d, ["hall"], 5),
  ]
  expect map.preview(steps) == Preview { displaced: [c], rekeyed: [d, b, a] }
  expect map.apply(steps).changes == Changes { displaced: [c], rekeyed: [d, b, a] }
  expect map.ids() == [d, b, a, c]
}
