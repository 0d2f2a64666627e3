import ./clock { Minute }
import ./floor { Floor }
import ./kitchen { Kitchen }
import ./samples { lasagne }
import ./timetable { Slot }

fn bookings_for(today: Kitchen, floor: Floor, is_usable: [Bool], now: Minute) -> List<Booking> {
  var forecaster = Forecaster.new()
  store = ColdStore.new(today)
  plan(Situation.new(today, floor, store, is_usable, now), edit forecaster)
}

fn planned(today: Kitchen, floor: Floor, is_usable: [Bool], now: Minute) -> List<Text> {
  bookings = bookings_for(today, floor, is_usable, now)
  bookings.map(
    booking => "{floor.trays[booking.tray].label.id} {booking.slot.oven} {clock.show(booking.slot.start)}"
  )
}

test "the first van's trays go first, and the second's wait for cabinet room" {
  today = samples.small()
  expect planned(today, Floor.new(today), [true, true], 540) == [
    "T001 0 09:00",
    "T002 0 09:00",
    "T003 1 09:00",
    "T004 1 09:00",
    "T005 1 09:25",
    "T006 0 09:05",
    "T007 0 09:05",
    "T008 1 09:25",
    "T009 1 09:25",
  ]
}

test "the order of the vans in the file doesn't matter" {
  var today = samples.small()
  today.vans.reverse()
  floor = Floor.new(today)
  first = bookings_for(today, floor, [true, true], 540)[0]
  expect floor.trays[first.tray].label.school == "Hillside"
}

test "no rack goes to the side dish of a meal that can't be finished" {
  // At 09:25 it's too late for North's lasagne, so only the diet table's trays are worth cooking.
  today = samples.small()
  expect planned(today, Floor.new(today), [true, true], 565).filter(line => line < "T006")
    == ["T003 0 09:25", "T004 0 09:25"]
}

test "a class with no safe cold meal eats hot, unless more would then go without" {
  // One oven can cook for the 6 at the diet table, or for the other 47.
  var today = samples.small()
  (rolls, salads) = (each(40, 42, 47), each(0, 10))
  today.cold_meals[0].portions = rolls
  today.cold_meals[1].portions = salads
  is_diet_hot =
    planned(today, Floor.new(today), [true, false], 540).any(line => line.starts_with("T003"))
  expect is_diet_hot == (salads == 0 and 47 - rolls < 6)
}

test "a tray from a failed oven is booked in another for the time that it will then need" {
  var today = samples.small()
  leaves = each(606, 607)
  today.vans[0].leaves = clock.Time { minute: leaves }
  var floor = Floor.new(today)
  expect floor.move(1, :oven(0), 540)
  floor.record(1, 564, 58)
  expect floor.move(1, :bench, 565)

  // It follows its carrots, which can't share with it, and is down to 37°C by then.
  bookings = bookings_for(today, floor, [false, true], 565)
  expect bookings.first_where(booking => booking.tray == 1)?.slot
    == if leaves == 607 { Slot { oven: 1, start: 585, end: 607 } } else { none }
}

test "a tray that can't go back within its bench limit doesn't hold up its school's other trays" {
  var today = samples.small()
  today.dishes[lasagne].max_bench_minutes = 5
  today.vans[0].leaves = clock.Time { minute: 720 }
  today.vans.truncate(1)
  var floor = Floor.new(today)
  expect floor.move(0, :oven(0), 540)
    and floor.move(0, :bench, 541)
    and floor.move(2, :oven(1), 541)
  lasagnes = planned(today, floor, [false, true], 541).filter(line => line < "T003")
  expect lasagnes == ["T002 1 09:31"]
}
