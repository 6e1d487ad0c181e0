// Checks that a batch's or a preview's memory doesn't grow with keys that its steps don't give.
//
// Only the program's peak can be read, so each map is kept, and the next one adds to that peak.

import multikey { Changes, Preview }
import random
import unix { Process }
import ./support/bookings { BookingStep, Bookings, check }

const megabyte = 1_000_000
const bytes_per_step = 1000

fn main() {
  amended_again_and_again()
  var maps = List<Bookings>()
  for shape in [
    Shape { entry_count: 5, key_count: 10_000, step_count: 4000, is_shared: false },
    Shape { entry_count: 500, key_count: 10_000, step_count: 1000, is_shared: true },
    Shape { entry_count: 200, key_count: 10_000, step_count: 400, is_shared: false },
  ] {
    maps.push(shape.run())
  }
}

// Entries with many keys. If those are shared, all but one of the entries wait.
data Shape { entry_count: Int, key_count: Int, step_count: Int, is_shared: Bool }

// Previews and applies a batch that's drawn at random, whose steps give at most one key each. It
// may take memory for each step, and to copy the keys of a few entries, but not of each one's.
fn Shape.run(self) -> Bookings {
  var map = Bookings.new(), rng = random.new(@entry_count)
  var ids = List.filled_by(@entry_count, entry => {
    first = if @is_shared { 0 } else { entry * @key_count }
    map.add(List.filled_by(@key_count, at => first + at), 0, ()).id
  })

  steps = List.filled_by(@step_count, at => {
    place = rng.below(ids.size)
    is_late = at >= @step_count - @entry_count / 2
    match rng.below(4) {
      0 => BookingStep.add([-1 - at], 0, ())
      1 if is_late => :remove(ids.swap_remove(place))
      2 if is_late => :amend(ids[place], [-1 - at], none)
      else => :amend(ids[place], none, rng.below(100))
    }
  })

  before = peak_bytes()
  preview = map.preview(steps)
  check(map.apply(steps).changes.displaced == preview.displaced)
  growth = peak_bytes() - before

  Console.print("{self}: {growth / megabyte} MB more than the {before / megabyte} MB before")
  if growth > 4 * megabyte + @step_count * bytes_per_step {
    panic("a batch's memory grows with keys that its steps don't give")
  }

  map
}

fn amended_again_and_again() {
  var map = Bookings.new()
  keys = List.filled_by(10_000, key => key)
  id = map.add(keys, 0, ()).id
  steps = List.filled_by(5000, at => BookingStep.amend(id, none, at + 1))
  check(map.preview(steps) == Preview {} and map.priority_of(id) == 0)
  check(map.apply(steps).changes == Changes {} and map.priority_of(id) == 5000)
  check(map.keys_of(id) == keys)

  Console.print("one entry that's amended 5,000 times: {peak_bytes() / megabyte} MB")
  if peak_bytes() > 50 * megabyte { panic("a batch keeps an entry's keys for each step") }
}

// The most memory that this program has used so far.
fn peak_bytes() -> Int {
  :ok(_, _, peak) = Process.resource_usage() else panic("can't read the peak memory")
  peak
}
