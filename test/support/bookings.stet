// The map that the scripts measure. Its keys are numbers, and its entries have no values.

import multikey { MultiKeyMap, Step }

pub type Bookings = MultiKeyMap<Int, ()>
pub type BookingStep = Step<Int, ()>

pub fn check(is_right: Bool) {
  if not is_right { panic("wrong answer") }
}
