// Trays as the plan sees them. A `Job` is waiting for an oven, and an `Occupant` is in one. Dishes
// and vans go by their positions in the kitchen file.
import ./estimate { Cooling }

// `minutes` is how long the tray would take if it went in now.
pub data Job { dish: Size, van: Size, minutes: Int, from: Source = :fridge(none) }

pub type Source =
  // With a warm limit, a raw tray can't go in before a certain minute, even for its margin's sake.
  | fridge(not_before: Int?)
  // With a bench limit, a tray is thrown away unless it's back in by a certain minute. It has no
  // heat to lose if its probe was never read.
  | bench(not_after: Int?, Cooling?)

// Returns the first minute from `now` in which the tray may go in.
pub fn Job.first_start(self, now: Int) -> Int {
  if @from is :fridge(some(not_before)) { max(now, not_before) } else { now }
}

pub fn Job.bench_deadline(self) -> Int? {
  if @from is :bench(not_after, _) { not_after } else { none }
}

// Returns when the tray will be done if it goes in at `start`.
pub fn Job.done_at(self, start: Int) -> Int {
  start + if @from is :bench(_, some(cooling)) { cooling.minutes_at(start) } else { @minutes }
}

// Returns the last minute in which the tray may go in, and be done by `end`.
pub fn Job.last_start(self, end: Int) -> Int {
  var start = end - @minutes
  if @bench_deadline() is some(last) { start = min(start, last) }
  while @done_at(start) > end { start -= 1 }
  start
}

pub data Occupant { dish: Size, van: Size, fate: Fate }

pub type Fate =
  // It's done by its van's leaving time, and then keeps its rack until it has somewhere to go.
  | ready(at: Int)
  // It will be thrown away or late, so no plan counts on it. It just keeps its rack until then.
  | written_off(at: Int)

// Returns when the tray is due out of its oven.
pub fn Fate.minute(self) -> Int {
  match self {
    :ready(at) | :written_off(at) => at
  }
}
