import ./id { make_id }

const both: List<Text> = ["room", "projector"]

test "a crowd waits wherever its strongest member does" {
  (strong, middle, weak) = (make_id(3, 0), make_id(2, 1), make_id(1, 2))
  var waiting = WaitingRoom<Text>.new()
  expect waiting.join_crowd(middle, both, "room") is none
  expect waiting.join_crowd(weak, both, "projector") is none
  expect waiting.first("room") == middle and waiting.first("projector") is none

  expect waiting.join_crowd(strong, both, "projector") == "room"
  expect waiting.first("room") is none and waiting.first("projector") == strong
  expect waiting.has(weak) and waiting.shared_keys(weak) == both
}

test "the next in a crowd takes its leader's place in line, at its own rank" {
  (strong, middle, weak) = (make_id(3, 0), make_id(2, 1), make_id(1, 2))
  var waiting = WaitingRoom<Text>.new()
  for id in [strong, weak] { _ = waiting.join_crowd(id, both, "room") }
  waiting.join(middle, "room")
  for id in [strong, middle, weak] {
    expect waiting.first("room") == id
    expect waiting.leave(id) == "room" and not waiting.has(id)
  }

  expect waiting.first("room") is none and waiting.leader_of(both) is none
}

test "an entry can leave from behind its leader" {
  (strong, weak) = (make_id(2, 0), make_id(1, 1))
  var waiting = WaitingRoom<Text>.new()
  for id in [strong, weak] { _ = waiting.join_crowd(id, both, "room") }
  expect waiting.leave(weak) == "room"
  expect waiting.leave(weak) is none and waiting.first("room") == strong
}

test "a shared key is forgotten when its last crowd has gone" {
  ids = [make_id(1, 0), make_id(3, 1), make_id(2, 2)]
  var waiting = WaitingRoom<Text>.new()
  for id in ids[..2] { _ = waiting.join_crowd(id, both, "room") }
  _ = waiting.join_crowd(ids[2], ["room", "piano"], "room")

  start = each(0..3)
  for offset in 0..3 {
    expect waiting.order.size() >= 2
    _ = waiting.leave(ids[(start + offset) % 3])
  }

  expect waiting.order.size() == 0
}
