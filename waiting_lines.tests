import ./id { make_id }
import ./rank { make_rank }

test "the strongest entry in a line is first, whenever it joined" {
  weak = make_rank(1, make_id(0))
  strong = make_rank(2, make_id(1))
  elsewhere = make_rank(3, make_id(2))
  var waiting = WaitingLines<Text>.new()
  waiting.join(weak, "room")
  waiting.join(strong, "room")
  waiting.join(elsewhere, "projector")
  expect waiting.first("room") == strong

  expect waiting.leave(strong) == "room"
  expect waiting.first("room") == weak and waiting.first("projector") == elsewhere
  expect waiting.has(weak) and not waiting.has(strong)
  expect waiting.leave(strong) is none
}

test "a line is dropped when its last entry leaves" {
  var waiting = WaitingLines<Text>.new()
  waiting.join(make_rank(1, make_id(0)), "room")
  _ = waiting.leave(make_rank(1, make_id(0)))
  expect waiting.first("room") is none and waiting.lines.is_empty()
}
