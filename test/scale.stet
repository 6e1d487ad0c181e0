// Runs large maps of the shapes that would be slow if a change looked beyond its own chain. Each
// takes about a second at most if the work is linear, and misses the time limit if it's quadratic.
//
// To try another size, build this file and pass the number of entries.

import multikey { Id, MultiKeyMap }
import random

const time_limit = 60s

type Bookings = MultiKeyMap<Int, ()>

// Times one shape, and stops it as soon as it's wrong or late.
type Trial { name: Text, start: MonotonicTime }

fn Trial.check(self, is_right: Bool) {
  if not is_right { panic("{@name}: wrong answer") }
  if Clock.monotonic() - @start > time_limit { panic("{@name}: took over {time_limit}") }
}

fn run(name: Str, shape: fn(Trial)) {
  trial = Trial { name, start: Clock.monotonic() }
  shape(trial)
  Console.print("{name}: {(Clock.monotonic() - trial.start).ms()} ms")
}

fn main() {
  size = if Env.args() is [count] { count.to_int() else panic("not a number") } else { 200_000 }
  run("one long chain", trial => long_chain(trial, size))
  run("one crowded key", trial => crowded_key(trial, size))
  run("a crowd that's blocked elsewhere", trial => blocked_elsewhere(trial, size))
  run("one entry with many keys", trial => wide_entry(trial, size))
  run("random turnover", trial => turnover(trial, size))
}

// Each entry shares a key with the next, so a new head flips every one of them.
fn long_chain(trial: Trial, size: Int) {
  var map = Bookings.new()
  for key in 0..size {
    trial.check(map.add([key, key + 1], 0, ()).changes.displaced.is_empty())
  }

  head = map.add([0], 1, ())
  trial.check(head.changes.displaced.size + head.changes.activated.size == size + 1)
  trial.check(map.remove(head.id)?.changes.activated == head.changes.displaced)
}

// Each entry displaces the one before, and then they're removed from the top.
fn crowded_key(trial: Trial, size: Int) {
  var map = Bookings.new(), ids = List<Id>()
  for priority in 0..size {
    ids.push(map.add([0], priority, ()).id)
    trial.check(map.holder(0) == ids.last())
  }

  while ids.pop() is some(id) {
    _ = map.remove(id)
    trial.check(map.holder(0) == ids.last())
  }
}

// Everyone wants keys 0 and 1. Key 0 keeps coming free, but key 1 never does.
fn blocked_elsewhere(trial: Trial, size: Int) {
  var map = Bookings.new()
  _ = map.add([1], 1, ())
  var visitor = map.add([0], 1, ()).id
  for _ in 0..size {
    trial.check(map.add([0, 1], 0, ()).changes.activated.is_empty())
  }

  for _ in 0..size {
    trial.check(map.remove(visitor)?.changes.activated == [])
    visitor = map.add([0], 1, ()).id
  }
}

// One entry displaces all the others, and is itself displaced by way of its last key.
fn wide_entry(trial: Trial, size: Int) {
  var map = Bookings.new()
  for key in 0..size { trial.check(map.is_active(map.add([key], 0, ()).id)) }

  wide = map.add(List.filled_by(size, key => key), 1, ())
  trial.check(wide.changes.displaced.size == size)
  trial.check(map.add([size - 1], 2, ()).changes.activated.size == size)
  trial.check(map.blockers(wide.id)?.size == 1)
}

// Each entry wants three keys, and is later replaced by another.
fn turnover(trial: Trial, size: Int) {
  var map = Bookings.new(), rng = random.new(1)
  var ids = List.filled_by(size, _ => add_random(edit map, edit rng, size))
  for edit id in ids {
    trial.check(map.remove(id) is not none)
    id = add_random(edit map, edit rng, size)
  }
}

fn add_random(edit map: Bookings, edit rng: random.Rng, key_count: Int) -> Id {
  keys = List.filled_by(3, _ => rng.below(key_count))
  map.add(keys, rng.below(100), ()).id
}
