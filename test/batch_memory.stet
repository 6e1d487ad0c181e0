// Checks that a batch's or a preview's memory doesn't grow with keys that its steps don't give.

import multikey { Changes, MultiKeyMap, Preview, Step }
import unix { Process }

const megabyte = 1_000_000

type Bookings = MultiKeyMap<Int, ()>
type BookingStep = Step<Int, ()>

fn main() { amended_again_and_again() }

fn amended_again_and_again() {
  var map = Bookings.new()
  keys = List.filled_by(10_000, key => key)
  id = map.add(keys, 0, ()).id
  steps = List.filled_by(5000, at => BookingStep.amend(id, none, at + 1))
  check(map.preview(steps) == Preview {} and map.priority_of(id) == 0)
  check(map.apply(steps).changes == Changes {} and map.priority_of(id) == 5000)
  check(map.keys_of(id) == keys)

  Console.print("one entry that's amended 5,000 times: {peak_bytes() / megabyte} MB")
  if peak_bytes() > 50 * megabyte { panic("a batch keeps an entry's keys for each step") }
}

// The most memory that this program has used so far.
fn peak_bytes() -> Int {
  :ok(_, _, peak) = Process.resource_usage() else panic("can't read the peak memory")
  peak
}

fn check(is_right: Bool) {
  if not is_right { panic("wrong answer") }
}
