// Checks that a change costs about the same however many other entries there are.
//
// Each shape would be slow if a change looked beyond its own chain. It's run on many small maps,
// and then on one that's as large as all of them together. If the work is linear, the large map
// takes up to five times as long, because of the caches. If it's quadratic, it takes about
// `small_maps` times as long. That doesn't depend on the machine's speed, as a time limit does.
//
// To try another size, build this file and pass the number of entries.

import multikey { Applied, Changes, Id, Preview }
import random
import ./support/bookings { BookingStep, Bookings }
import ./support/timing { cpu_micros }

const small_maps = 200
const max_slowdown = 25
const time_limit = 60s

// Stops a shape as soon as it's wrong or late.
type Trial { name: Text, start: MonotonicTime }

fn Trial.check(self, is_right: Bool) {
  if not is_right { panic("{@name}: wrong answer") }
  if Clock.monotonic() - @start > time_limit { panic("{@name}: took over {time_limit}") }
}

fn run(name: Str, size: Int, shape: fn(Trial, Int)) {
  trial = Trial { name, start: Clock.monotonic() }
  start = cpu_micros()
  for _ in 0..small_maps { shape(trial, size / small_maps) }
  small = cpu_micros() - start
  shape(trial, size)
  large = cpu_micros() - start - small

  Console.print("{name}: {large / 1000} ms, and {small / 1000} ms as {small_maps} small maps")
  if large > max_slowdown * small { panic("{name}: a change costs more in a larger map") }
}

fn main() {
  size = if Env.args() is [count] { count.to_int() else panic("not a number") } else { 200_000 }
  run("one long chain", size, long_chain)
  run("one crowded key", size, crowded_key)
  run("a crowd that's blocked elsewhere", size, blocked_elsewhere)
  for key_count in [2, 5] {
    run("a crowd whose {key_count} keys are held by turns", size, (trial, count) => {
      held_by_turns(trial, count, key_count)
    })
  }

  run(
    "a crowd whose keys are held by turns, with keys of their own",
    size,
    held_by_turns_with_own_keys,
  )
  run("seven keys that are held in a random order", size / 4, held_in_random_order)
  run("small groups that once waited for a room", size / 4, groups_with_rooms)
  for seed in 1..=12 {
    alone = History.draw(seed)
    in_groups = History {
      ..alone,
      arrivals_per_turn: 4 * alone.arrivals_per_turn,
      own_key_count: 1 + seed % 2,
    }

    for history in [alone, in_groups] {
      run("{history}", size / 8, (trial, count) => history.follow(trial, count))
    }
  }

  run("one entry with many keys", size, wide_entry)
  run("many keys that come free in turn", size, keys_freed_in_turn)
  run("random turnover", size, turnover)
  run("amendments at the head of a chain", size, amended_head)
  run("previews beside a chain and through it", size, previewed_chain)
  run("amendments and previews ahead of a crowd", size, ahead_of_a_crowd)
  run("batches that name every entry", size, large_batches)
  run("a batch that clears a chain from its head", size, cleared_chain)
  run("batches that replace the head of a chain", size, replaced_head)
  for order in StepOrder.all {
    run("batches whose steps undo each other, {order.name}", size / 8, (trial, count) => {
      undone_steps(trial, count, order)
    })
  }

  run("renames ahead of a crowd and a chain", size, renamed_ahead_of_a_chain)
  run("renames in an entry with many keys", size, renamed_in_wide_entry)
}

// Entry i needs keys i and i + 1, so every other one is active. Returns the first.
fn add_chain(trial: Trial, edit map: Bookings, size: Int) -> Id {
  ids = List.filled_by(size, key => {
    added = map.add([key, key + 1], 0, ())
    trial.check(added.changes.displaced.is_empty())
    added.id
  })

  ids[0]
}

// Each entry shares a key with the next, so a new head flips every one of them.
fn long_chain(trial: Trial, size: Int) {
  var map = Bookings.new()
  _ = add_chain(trial, edit map, size)
  head = map.add([0], 1, ())
  trial.check(head.changes.displaced.size + head.changes.activated.size == size + 1)
  trial.check(map.remove(head.id)?.changes.activated == head.changes.displaced)
}

// Each entry displaces the one before, and then they're removed from the top.
fn crowded_key(trial: Trial, size: Int) {
  var map = Bookings.new(), ids = List<Id>()
  for priority in 0..size {
    ids.push(map.add([0], priority, ()).id)
    trial.check(map.holder(0) == ids.last())
  }

  while ids.pop() is some(id) {
    _ = map.remove(id)
    trial.check(map.holder(0) == ids.last())
  }
}

// Everyone wants keys 0 and 1. Key 0 keeps coming free, but key 1 never does.
fn blocked_elsewhere(trial: Trial, size: Int) {
  var map = Bookings.new()
  _ = map.add([1], 1, ())
  var visitor = map.add([0], 1, ()).id
  for _ in 0..size {
    trial.check(map.add([0, 1], 0, ()).changes.activated.is_empty())
  }

  for _ in 0..size {
    trial.check(map.remove(visitor)?.changes.activated == [])
    visitor = map.add([0], 1, ()).id
  }
}

// Stronger entries hold keys 0 to key_count by turns, so that one of those is always held.
type Turns { key_count: Int, key: Int = 0, holder: Id }

fn Turns.start(edit map: Bookings, key_count: Int) -> Turns {
  Turns { key_count, holder: map.add([0], 1, ()).id }
}

fn Turns.take_next(edit self, trial: Trial, edit map: Bookings, step: Int = 1) {
  @key = (@key + step) % @key_count
  previous = replace(edit @holder, map.add([@key], 1, ()).id)
  trial.check(map.remove(previous)?.changes == Changes {})
}

// Everyone wants all of the keys that are held by turns, so none of them ever changes.
fn held_by_turns(trial: Trial, size: Int, key_count: Int) {
  var map = Bookings.new(), turns = Turns.start(edit map, key_count)
  keys = List.filled_by(key_count, key => key)
  for _ in 0..size { trial.check(not map.is_active(map.add(keys, 0, ()).id)) }
  for _ in 0..size { turns.take_next(trial, edit map) }
}

// Each entry also wants a key of its own, which it waits for first. They arrive between turns, and
// name the other keys in any order.
fn held_by_turns_with_own_keys(trial: Trial, size: Int) {
  var map = Bookings.new(), turns = Turns.start(edit map, 3), rng = random.new(1)
  var keys: List<Int> = [0, 1, 2]
  for own_key in 3..size {
    rng.shuffle(edit keys)
    holder = map.add([own_key], 1, ()).id
    _ = map.add([own_key, keys[0], keys[1], keys[2]], -rng.below(100), ())
    trial.check(map.remove(holder)?.changes == Changes {})
    turns.take_next(trial, edit map)
  }
}

// An entry arrives on each turn, so each is turned away by the keys in a different order.
fn held_in_random_order(trial: Trial, size: Int) {
  var map = Bookings.new(), turns = Turns.start(edit map, 7), rng = random.new(1)
  keys = List.filled_by(turns.key_count, key => key)
  for _ in 0..size {
    _ = map.add(keys, 0, ())
    turns.take_next(trial, edit map, 1 + rng.below(turns.key_count - 1))
  }
}

// Holds keys `first..end`, so that new entries wait for one of these before any that's taken later.
// Returns their holders, which have to be removed from the end of the list.
//
// This relies on `guess_line` in arbiter_guesses.stet, which goes by a key's position in `holders`.
// These keys get the first positions there. When the last of them is freed, a later key moves into
// its place, and so stays behind the rest.
fn hold_first(edit map: Bookings, first: Int, end: Int) -> List<Id> {
  List.filled_by(end - first, at => map.add([end - 1 - at], 1, ()).id)
}

// Each four entries want a room, which they wait for first, and two keys that are held by turns.
fn groups_with_rooms(trial: Trial, size: Int) {
  var map = Bookings.new(), holders = hold_first(edit map, 2, size / 4)
  var turns = Turns.start(edit map, 2)
  for room in 2..size / 4 {
    for _ in 0..4 { _ = map.add([room, 0, 1], 0, ()) }
    trial.check(map.remove(holders.pop() else never)?.changes == Changes {})
  }

  for _ in 0..size { turns.take_next(trial, edit map) }
}

// One way in which entries may come to wait for the same few keys, which are held by turns. However
// they did, none of them changes, so a turn mustn't depend on how many there are.
data History {
  seed: Int,
  key_count: Int,
  // A turn moves on by up to this many keys, so 1 is a cycle.
  max_step: Int,
  priority_count: Int,
  arrivals_per_turn: Int,
  percent_leaving: Int,
  // Those who arrive together also want this many keys of their own, which they wait for first.
  own_key_count: Int = 0,
}

fn History.draw(seed: Int) -> History {
  var rng = random.new(seed)
  key_count = 2 + rng.below(11)
  History {
    seed,
    key_count,
    max_step: 1 + rng.below(key_count - 1),
    priority_count: 1 + rng.below(2) * 1000,
    arrivals_per_turn: 1 + rng.below(4),
    percent_leaving: rng.below(50),
  }
}

fn History.follow(self, trial: Trial, size: Int) {
  arrival_turns = size / @arrivals_per_turn
  var map = Bookings.new(), rng = random.new(@seed)
  var holders = hold_first(edit map, @key_count, @key_count + arrival_turns * @own_key_count)
  var turns = Turns.start(edit map, @key_count)
  var keys = List.filled_by(@key_count, key => key), waiting = List<Id>()
  for turn in 0..arrival_turns {
    own_keys = List.filled_by(@own_key_count, at => @key_count + turn * @own_key_count + at)
    for _ in 0..@arrivals_per_turn {
      rng.shuffle(edit keys)
      var wanted = copy own_keys
      wanted.extend(keys)
      waiting.push(map.add(wanted, -rng.below(@priority_count), ()).id)
      if rng.below(100) < @percent_leaving {
        leaver = waiting.swap_remove(rng.below(waiting.size))
        trial.check(map.remove(leaver)?.changes == Changes {})
      }
    }

    for _ in own_keys {
      trial.check(map.remove(holders.pop() else never)?.changes == Changes {})
    }

    turns.take_next(trial, edit map, 1 + rng.below(@max_step))
  }

  for _ in 0..size { turns.take_next(trial, edit map, 1 + rng.below(@max_step)) }
}

// One entry displaces all the others, and is itself displaced by way of its last key.
fn wide_entry(trial: Trial, size: Int) {
  var map = Bookings.new()
  for key in 0..size { trial.check(map.is_active(map.add([key], 0, ()).id)) }

  wide = map.add(List.filled_by(size, key => key), 1, ())
  trial.check(wide.changes.displaced.size == size)
  trial.check(map.add([size - 1], 2, ()).changes.activated.size == size)
  trial.check(map.blockers(wide.id)?.size == 1)
}

// One entry waits for every key. Their holders leave in the order in which it named the keys, then
// in the opposite order, and then at random.
fn keys_freed_in_turn(trial: Trial, size: Int) {
  keys = List.filled_by(size, key => key)
  var shuffled = copy keys, rng = random.new(1)
  rng.shuffle(edit shuffled)
  for order in [copy keys, keys.reversed(), shuffled] {
    var map = Bookings.new()
    holders = order.map(key => map.add([key], 1, ()).id)
    wide = map.add(keys, 0, ()).id
    for holder in holders {
      trial.check(not map.is_active(wide) and map.remove(holder) is not none)
    }

    trial.check(map.is_active(wide))
  }
}

// Each entry wants three keys, and is later replaced by another.
fn turnover(trial: Trial, size: Int) {
  var map = Bookings.new(), rng = random.new(1)
  var ids = List.filled_by(size, _ => add_random(edit map, edit rng, size))
  for edit id in ids {
    trial.check(map.remove(id) is not none)
    id = add_random(edit map, edit rng, size)
  }
}

fn add_random(edit map: Bookings, edit rng: random.Rng, key_count: Int) -> Id {
  keys = List.filled_by(3, _ => rng.below(key_count))
  map.add(keys, rng.below(100), ()).id
}

// A remove and an add would flip the whole chain twice.
fn amended_head(trial: Trial, size: Int) {
  var map = Bookings.new()
  head = add_chain(trial, edit map, size)
  for _ in 0..size / 4 {
    for priority in [1, 0] {
      trial.check(map.amend(head, priority: priority) == Changes {})
    }

    trial.check(map.amend(head, [-1, 1]) == Changes { rekeyed: [head] })
    trial.check(
      apply(edit map, [:amend(head, [0, 1], none)]).changes == Changes { rekeyed: [head] }
    )
  }
}

fn previewed_chain(trial: Trial, size: Int) {
  var map = Bookings.new()
  head = add_chain(trial, edit map, size)
  for _ in 0..size / 4 {
    trial.check(preview_of(edit map, [:add([-1], 0, ())]) == Preview { activated: [:added(0)] })

    // This would flip the whole chain if its first step were undone first.
    replacement = preview_of(edit map, [:add([1], 1, ()), :remove(head)])
    trial.check(replacement == Preview { activated: [:added(0)] })
  }

  removal = preview_of(edit map, [:remove(head)])
  trial.check(removal.displaced.size == (size - 1) / 2 and removal.activated.size == size / 2)
  trial.check(map.is_active(head))
}

// Everyone wants keys 0 and 1. One entry moves between those, and never lets anyone in.
fn ahead_of_a_crowd(trial: Trial, size: Int) {
  var map = Bookings.new()
  mover = map.add([0], 1, ()).id
  for _ in 0..size { _ = map.add([0, 1], 0, ()) }

  // Only the first of these previews may try everyone.
  for _ in 0..size / 4 {
    preview = preview_of(edit map, [:amend(mover, [1], none)])
    trial.check(preview == Preview { rekeyed: [mover] })
  }

  for turn in 1..size / 4 {
    trial.check(map.amend(mover, [turn % 2], 1 + turn % 3) == Changes { rekeyed: [mover] })
  }
}

// One batch adds the entries, one moves each to the next one's key, and one removes them.
fn large_batches(trial: Trial, size: Int) {
  var map = Bookings.new()
  ids = apply(edit map, List.filled_by(size, key => BookingStep.add([key], 0, ()))).ids
  moves = ids.map(id => BookingStep.amend(id, [id.serial + 1], none))
  trial.check(preview_of(edit map, moves) == Preview { rekeyed: ids })
  trial.check(apply(edit map, moves).changes == Changes { rekeyed: ids })
  trial.check(apply(edit map, ids.map(id => BookingStep.remove(id))).removed.size == size)
}

// Made singly, each of these removes would flip all that's left of the chain.
fn cleared_chain(trial: Trial, size: Int) {
  var map = Bookings.new()
  _ = add_chain(trial, edit map, size)
  ids = map.ids()
  removes = ids.map(id => BookingStep.remove(id))
  trial.check(preview_of(edit map, removes) == Preview {})

  applied = apply(edit map, removes[..size - 1])
  trial.check(applied.changes == Changes { activated: [ids[size - 1]] })
  for at, removal in applied.removed { trial.check(removal.was_active == (at % 2 == 0)) }
}

// Made singly, the remove would flip the whole chain, and the add would flip it back.
fn replaced_head(trial: Trial, size: Int) {
  var map = Bookings.new(), head = add_chain(trial, edit map, size)
  _ = map.amend(head, priority: 1)
  for _ in 0..size / 20 {
    applied = apply(edit map, [:remove(head), :add([0, 1], 1, ())])
    trial.check(applied.changes == Changes { activated: applied.ids })
    head = applied.ids[0]
  }
}

type StepOrder = strongest_first | weakest_first | shuffled

// Each batch disturbs some entries of a chain in ways that are drawn at random, and then puts them
// back. It displaces nobody, so it has to cost only as much as it has steps, in any order.
fn undone_steps(trial: Trial, size: Int, order: StepOrder) {
  var map = Bookings.new(), rng = random.new(size)
  var ids = List.filled_by(size, at => map.add([at, at + 1], -at, ()).id)
  for count in List.filled(size / 10, 3) + [size] {
    var places = Set.of(List.filled_by(count, _ => rng.below(size))).into_list()
    if order is not :shuffled { places.sort() }
    if order is :weakest_first { places.reverse() }

    detours = places.map(at => draw_detour(edit rng, ids[at], at, size))
    steps = detours.map(detour => detour.0) + detours.map(detour => detour.1)
    preview = preview_of(edit map, steps)
    applied = apply(edit map, steps)
    for id in applied.ids { ids[-(map.priority_of(id) else never)] = id }

    activated = applied.ids
      .filter(id => map.is_active(id))
      .sorted_by(id => { -(map.priority_of(id) else never) })

    trial.check(applied.changes == Changes { activated })
    trial.check(preview.displaced.is_empty() and preview.activated.size == activated.size)
  }
}

// Two steps that leave an entry of the chain as it was, or replace it with one that's just like it.
fn draw_detour(edit rng: random.Rng, id: Id, at: Int, size: Int) -> (BookingStep, BookingStep) {
  twin = BookingStep.add([at, at + 1], -at, ())
  back = BookingStep.amend(id, [at, at + 1], -at)
  match rng.below(5) {
    0 => (:remove(id), twin)
    1 => (twin, :remove(id))
    2 => (:amend(id, [], none), back)
    3 => (:amend(id, none, -rng.below(size)), back)
    else => (:amend(id, [rng.below(size)], 1), back)
  }
}

// A crowd waits for key -1. Any of them that got it, even for a moment, would flip the whole chain.
fn renamed_ahead_of_a_chain(trial: Trial, size: Int) {
  var map = Bookings.new()
  head = add_chain(trial, edit map, size / 2)
  holder = map.add([-1], 2, ()).id
  for _ in 0..size / 2 { _ = map.add([-1, 0], 1, ()) }
  trial.check(map.rename(-1, -2) == Changes { rekeyed: [holder] })

  // The holder loses the key to a stronger entry, which then takes the head's.
  stronger = map.add([-3], 3, ()).id
  trial.check(map.rename(-2, -3) == Changes { displaced: [holder] })
  changes = map.rename(-3, 0)
  trial.check(changes.rekeyed == [stronger] and changes.displaced.first() == head)
  trial.check(changes.displaced.size + changes.activated.size == size / 2)
}

// One entry holds every key, and another waits for them all.
fn renamed_in_wide_entry(trial: Trial, size: Int) {
  var map = Bookings.new()
  keys = List.filled_by(size, key => key)
  holder = map.add(keys, 1, ()).id
  waiter = map.add(keys, 0, ()).id
  trial.check(map.rename(0, -1) == Changes { rekeyed: [holder] })
  trial.check(map.rename(-1, size - 1) == Changes { rekeyed: [holder] })
  trial.check(map.blockers(waiter)?.size == size - 1)
}

fn preview_of(edit map: Bookings, steps: [BookingStep]) -> Preview {
  map.preview(steps) catch refusal { panic("{refusal}") }
}

fn apply(edit map: Bookings, take steps: List<BookingStep>) -> Applied<()> {
  map.apply(steps) catch refusal { panic("{refusal}") }
}
