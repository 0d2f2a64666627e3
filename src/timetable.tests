import ./job { Fate }
import ./samples

// The small example opens at 540, with two ovens and one cabinet, each of four racks. North is at
// the dock from 585 to 600, and South from 615 to 630.
const north = 0
const south = 1

fn lasagne(van: Size) -> Job { Job { dish: samples.lasagne, van, minutes: 40 } }
fn rice_bake(van: Size) -> Job { Job { dish: samples.rice_bake, van, minutes: 30 } }
fn carrots(van: Size) -> Job { Job { dish: samples.carrots, van, minutes: 20 } }

fn in_oven(job: Job, fate: Fate) -> Occupant { Occupant { dish: job.dish, van: job.van, fate } }

fn morning(is_usable: [Bool] = [true, true]) -> Timetable {
  Timetable.new(samples.small(), is_usable, 540)
}

// Books the jobs, and returns the oven and the start of each.
fn Timetable.starts(edit self, jobs: [Job]) -> List<(Int, Int)>? {
  slots = try @book_all(jobs)
  slots.map(slot => (Int(slot.oven), slot.start))
}

test "trays that agree are grouped, and others get another oven" {
  var timetable = morning()
  expect timetable.starts([lasagne(north), rice_bake(north), carrots(north), lasagne(north)])
    == [(0, 540), (1, 540), (1, 540), (0, 540)]
}

test "with one oven, an incompatible tray waits until it's empty" {
  var timetable = morning([false, true])
  expect timetable.starts([lasagne(north), carrots(north)]) == [(1, 540), (1, 580)]
}

test "a tray doesn't take a gap that would hold up one that's booked" {
  var timetable = morning([true, false])
  timetable.keep_cooking(in_oven(lasagne(north), :ready(550)), 0)
  expect timetable.starts([rice_bake(north), lasagne(south)]) == [(0, 550), (0, 580)]
}

test "with the cabinets booked up, a tray is timed to finish when a van makes room" {
  var timetable = morning()
  for _ in 0..4 { timetable.keep_warm(north) }
  expect timetable.starts([carrots(north), carrots(south)]) == [(0, 565), (0, 565)]
}

test "a tray that's done holds its rack until it has somewhere to go" {
  var timetable = morning([true, false])
  for _ in 0..4 { timetable.keep_warm(north) }
  timetable.keep_cooking(in_oven(carrots(north), :ready(540)), 0)
  expect timetable.starts([lasagne(south)]) == [(0, 585)]
}

test "a tray that's written off frees its rack at its time, and takes no cabinet room" {
  var timetable = morning([true, false])
  for _ in 0..3 { timetable.keep_warm(north) }
  timetable.keep_cooking(in_oven(lasagne(north), :written_off(550)), 0)
  expect timetable.starts([carrots(north)]) == [(0, 550)]
}

test "a tray that's booked soonest goes in now, though it will have to wait in its oven" {
  var timetable = morning()
  for _ in 0..4 { timetable.keep_warm(north) }
  expect timetable.book_soonest(carrots(north)) == Slot { oven: 0, start: 540, end: 585 }
}

test "if one job would be late, nothing is booked" {
  var timetable = morning([true, false])
  expect timetable.starts([lasagne(north), rice_bake(north)]) is none
  expect timetable == morning([true, false])
}

fn short_stop(timing: MarginTiming) -> Timetable {
  var today = samples.small()
  today.cabinets = []
  today.vans[south].arrives.minute = 628
  Timetable.new(today, [true, false], 540, timing)
}

test "with no cabinet and a short stop, a tray starts early and keeps its rack for the van" {
  timing = each(MarginTiming.all)
  var timetable = short_stop(timing)
  expect timetable.book_all([lasagne(south)])
    == [Slot { oven: 0, start: if timing is :margins_first { 582 } else { 588 }, end: 628 }]
}

test "a margin that's booked last takes just the room that's left" {
  var timetable = short_stop(:margins_last), slot = Slot { oven: 0, start: 588, end: 628 }
  timetable.book(lasagne(south), slot)
  has_carrots = each(true, false)
  if has_carrots { expect timetable.starts([carrots(north)]) == [(0, 565)] }
  timetable.add_margin(lasagne(south), edit slot)
  expect slot.start == if has_carrots { 585 } else { 582 }
}
