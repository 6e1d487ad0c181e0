import ./id { make_id }

fn needing(keys: [Text], priority: Int) -> Revision<Text> { :set(Needs { keys, priority }) }

fn Arbiter.crowd_of(self, id: Id) -> List<K>? { @waiting.shared_keys(try @rank_of(id)) }

test "a key's number is forgotten when no entry that has waited in a crowd needs it" {
  (exam, talk, show, film) = (make_id(0), make_id(1), make_id(2), make_id(3))
  var arbiter = Arbiter<Text>.new()
  _ = arbiter.revise_one(exam, needing(["room"], 1))
  _ = arbiter.revise_one(talk, needing(["room", "projector"], 0))
  _ = arbiter.revise_one(show, needing(["piano", "projector", "room"], 0))
  _ = arbiter.revise_one(film, needing(["room", "projector"], 0))
  expect arbiter.order.size() == 0

  // The exam trades the room for the projector. So the others are called from the room's line, and
  // each is turned away. The talk and the show have someone behind them, so they form a crowd, and
  // their three keys get numbers. The film is the last in line, and goes on waiting alone.
  _ = arbiter.revise_one(exam, needing(["projector"], 1))
  for id in [talk, show] { expect arbiter.crowd_of(id) == ["room", "projector"] }
  expect arbiter.crowd_of(film) is none and arbiter.order.size() == 3

  // Only the show needed the piano. The film's keys don't count, as it has never been in a crowd.
  _ = arbiter.revise_one(show, each(Revision<Text>.remove, needing(["hall"], 0)))
  expect arbiter.order.size() == 2
  _ = arbiter.revise_one(talk, :remove)
  expect arbiter.order.size() == 0
}
