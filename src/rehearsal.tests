import ./floor { Floor }
import ./samples
import ./serving { ColdStore }
import ./timetable { Slot }

// These are Hillside's trays in the small example, whose van is at the dock from 585 to 600.
fn lasagne(tray: TrayIndex, start: Int) -> Booking {
  Booking {
    tray,
    job: Job { dish: samples.lasagne, van: 0, minutes: 40 },
    slot: Slot { oven: 0, start, end: start + 40 },
  }
}

fn carrots(tray: TrayIndex, start: Int) -> Booking {
  Booking {
    tray,
    job: Job { dish: samples.carrots, van: 0, minutes: 20 },
    slot: Slot { oven: 0, start, end: start + 20 },
  }
}

// Returns the trays that are loaded at 540, and those that get to their van.
fn played(today: Kitchen, bookings: [Booking], is_usable: Bool = true) -> (List<Int>, List<Int>) {
  (floor, store) = (Floor.new(today), ColdStore.new(today))
  usable = [is_usable, true]
  rehearsal = rehearse(Situation.new(today, floor, store, usable, 540), bookings)
  (
    rehearsal.loads.map(booking => Int(booking.tray)),
    List
      .filled_by(floor.trays.size, tray => Int(tray))
      .filter(tray => rehearsal.is_delivered[tray]),
  )
}

test "a tray waits for one that it can't share with, so long as it's still in time" {
  expect played(samples.small(), [lasagne(0, 540), carrots(3, 540)]) == ([0], [0, 3])
  expect played(samples.small(), [lasagne(0, 541), carrots(3, 550)]) == ([], [0])
}

test "a tray waits for a rack" {
  var today = samples.small()
  today.ovens[0].racks = 1
  expect played(today, [lasagne(1, 540), lasagne(0, 540)]) == ([1], [1])
}

test "a tray with no cabinet room keeps its oven until its van comes" {
  var today = samples.small()
  today.cabinets[0].racks = 1
  expect played(today, [lasagne(0, 540), lasagne(1, 540), carrots(3, 580)]) == ([0, 1], [0, 1])
}

test "nothing goes into an oven that isn't usable" {
  expect played(samples.small(), [lasagne(0, 540)], is_usable: false) == ([], [])
}
