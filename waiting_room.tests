import ./id { make_id }
import ./rank { make_rank }

const both: List<Text> = ["room", "projector"]

test "a crowd waits wherever its strongest member does" {
  strong = make_rank(3, make_id(0))
  middle = make_rank(2, make_id(1))
  weak = make_rank(1, make_id(2))
  var waiting = WaitingRoom<Text>.new()
  expect waiting.join_crowd(middle, both, "room") is none
  expect waiting.join_crowd(weak, both, "projector") is none
  expect waiting.first("room") == middle and waiting.first("projector") is none

  expect waiting.join_crowd(strong, both, "projector") == "room"
  expect waiting.first("room") is none and waiting.first("projector") == strong
  expect waiting.has(weak) and waiting.shared_keys(weak) == both
}

test "the next in a crowd takes its leader's place in line, at its own rank" {
  strong = make_rank(3, make_id(0))
  middle = make_rank(2, make_id(1))
  weak = make_rank(1, make_id(2))
  var waiting = WaitingRoom<Text>.new()
  for rank in [strong, weak] { _ = waiting.join_crowd(rank, both, "room") }
  waiting.join(middle, "room")
  for rank in [strong, middle, weak] {
    expect waiting.first("room") == rank
    expect waiting.leave(rank) == "room" and not waiting.has(rank)
  }

  expect waiting.first("room") is none and waiting.leader_of(both) is none
}

test "an entry can leave from behind its leader" {
  (strong, weak) = (make_rank(2, make_id(0)), make_rank(1, make_id(1)))
  var waiting = WaitingRoom<Text>.new()
  for rank in [strong, weak] { _ = waiting.join_crowd(rank, both, "room") }
  expect waiting.leave(weak) == "room"
  expect waiting.leave(weak) is none and waiting.first("room") == strong
}
