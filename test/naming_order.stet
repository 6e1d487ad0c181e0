// Checks that entries which wait for the same keys cost about the same, in whatever order they
// named them. Each queue is timed with all of its entries naming the keys in one order, and then
// with each naming them in an order of its own.

import multikey { Changes, Id, MultiKeyMap }
import random
import ./support/timing { cpu_micros }

const max_slowdown = 2

// Waiting entries all need the same keys. Stronger entries hold some of those by turns, so none of
// the waiting ones ever changes.
data Queue { entry_count: Int, key_count: Int, held_count: Int, turn_count: Int }

fn main() {
  compare(Queue { entry_count: 20_000, key_count: 20, held_count: 4, turn_count: 100_000 })
}

fn compare(queue: Queue) {
  in_one_order = queue.time(is_shuffled: false, limit: Int.max_value())
  shuffled = queue.time(is_shuffled: true, limit: max_slowdown * in_one_order)
  Console.print("{queue}: {in_one_order / 1000} ms in one order, and {shuffled / 1000} ms shuffled")
}

// Returns the microseconds that the turns took, and panics as soon as they're over the limit.
fn Queue.time(self, is_shuffled: Bool, limit: Int) -> Int {
  var map = MultiKeyMap<Int, ()>.new(), rng = random.new(1), shuffler = random.new(2)
  var holders = List.filled_by(@held_count, key => map.add([key], 1, ()).id)
  var keys = List.filled_by(@key_count, key => key), waiting = List<Id>()
  for _ in 0..@entry_count {
    if is_shuffled { shuffler.shuffle(edit keys) }
    waiting.push(map.add(keys, 0, ()).id)
  }

  start = cpu_micros()
  for turn in 0..@turn_count {
    var key = rng.below(@key_count)
    while map.holder(key) is not none { key = rng.below(@key_count) }
    added = map.add([key], 1, ())
    leaver = replace(edit holders[turn % @held_count], added.id)
    check(added.changes == Changes { activated: [added.id] })
    check(map.remove(leaver)?.changes == Changes {})
    if turn % 100 == 0 and cpu_micros() - start > limit {
      panic("{self}: the order of the keys matters, after just {turn} turns")
    }
  }

  time = cpu_micros() - start
  for holder in holders[1..] { check(map.remove(holder)?.changes == Changes {}) }
  check(map.remove(holders[0])?.changes == Changes { activated: [waiting[0]] })
  time
}

fn check(is_right: Bool) {
  if not is_right { panic("wrong answer") }
}
