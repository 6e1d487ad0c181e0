// Checks that entries which wait for the same keys cost about the same, in whatever order they
// named them. Each queue is timed with all of its entries naming the keys in one order, and then
// with each naming them in an order of its own.

import multikey { Changes }
import random
import ./support/bookings { Bookings, check }
import ./support/timing { cpu_micros }

const max_slowdown = 2

// Waiting entries all need the same keys. Stronger entries hold some of those by turns, so none of
// the waiting ones ever changes.
data Queue {
  entry_count: Int,
  key_count: Int,
  held_count: Int,
  turn_count: Int,
  priority_count: Int = 1,
  // Each entry also needs this many keys that nobody else does.
  own_key_count: Int = 0,
  // On this many of every 100 turns, a waiting entry leaves and another comes.
  percent_replaced: Int = 0,
}

fn Queue.draw(seed: Int) -> Queue {
  var rng = random.new(seed)
  key_count = 8 + rng.below(40)
  Queue {
    entry_count: 1000 + rng.below(4000),
    key_count,
    held_count: 2 + rng.below(key_count / 2),
    turn_count: 40_000,
    priority_count: 1 + rng.below(2) * 1000,
    own_key_count: rng.below(3),
    percent_replaced: rng.below(2) * 20,
  }
}

fn main() {
  for seed in 1..=8 { compare(Queue.draw(seed)) }
  compare(Queue { entry_count: 20_000, key_count: 20, held_count: 4, turn_count: 100_000 })
}

fn compare(queue: Queue) {
  in_one_order = queue.time(is_shuffled: false, limit: Int.max_value())
  shuffled = queue.time(is_shuffled: true, limit: max_slowdown * in_one_order)
  Console.print("{queue}: {in_one_order / 1000} ms in one order, and {shuffled / 1000} ms shuffled")
}

// Returns the microseconds that the turns took, and panics as soon as they're over the limit.
fn Queue.time(self, is_shuffled: Bool, limit: Int) -> Int {
  var map = Bookings.new(), rng = random.new(1)
  var holders = List.filled_by(@held_count, key => map.add([key], 1, ()).id)
  var waiting = List.filled_by(@entry_count, number => {
    map.add(@keys_for(number, is_shuffled), -rng.below(@priority_count), ()).id
  })

  start = cpu_micros()
  for turn in 0..@turn_count {
    var key = rng.below(@key_count)
    while map.holder(key) is not none { key = rng.below(@key_count) }
    added = map.add([key], 1, ())
    leaver = replace(edit holders[turn % @held_count], added.id)
    check(added.changes == Changes { activated: [added.id] })
    check(map.remove(leaver)?.changes == Changes {})
    if rng.below(100) < @percent_replaced {
      newcomer = map.add(@keys_for(@entry_count + turn, is_shuffled), 0, ()).id
      gone = replace(edit waiting[rng.below(@entry_count)], newcomer)
      check(map.remove(gone)?.changes == Changes {})
    }

    if turn % 100 == 0 and cpu_micros() - start > limit {
      panic("{self}: the order of the keys matters, after just {turn} turns")
    }
  }

  time = cpu_micros() - start
  for holder in holders[1..] { check(map.remove(holder)?.changes == Changes {}) }
  strongest_waiting = map.ids()[1]
  check(map.remove(holders[0])?.changes == Changes { activated: [strongest_waiting] })
  time
}

// The keys of the waiting entry that has this number.
fn Queue.keys_for(self, number: Int, is_shuffled: Bool) -> List<Int> {
  var keys = List.filled_by(@key_count, key => key), rng = random.new(number)
  keys.extend(List.filled_by(@own_key_count, at => @key_count + number * @own_key_count + at))
  if is_shuffled { rng.shuffle(edit keys) }
  keys
}
