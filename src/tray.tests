import ./samples

// Lasagne needs 74°C for 2 minutes. It goes in at minute 0, and has a reading each minute after.
fn lasagne_after(readings: [Celsius?]) -> Tray {
  var tray = samples.tray_of("Lasagne")
  expect tray.move(:oven(0), 0)
  for at, reading in readings {
    if reading is some(celsius) { tray.record(at + 1, celsius) }
  }

  tray
}

fn can_release(readings: [Celsius?]) -> Bool {
  var tray = lasagne_after(readings)
  tray.move(each(Place.van, Place.cabinet(0)), readings.size)
}

test "a tray is released once it has been hot for the whole time" {
  expect can_release([74, 74, 74])
  expect can_release([80, 73, 74, 75, 76])
}

test "a hold that's short, cool, broken or out of date doesn't release a tray" {
  readings: List<Celsius?> =
    each([], [99, 99], [73, 99, 99], [99, 73, 99], [99, 99, none, 99, 99], [99, 99, 99, none])
  expect not can_release(readings)
}

test "a tray from a failed oven has to be cooked again" {
  var tray = lasagne_after([80, 80, 80])
  expect tray.move(:bench, 3)
  expect not tray.move(:van, 3)

  tray.record(4, 80)
  expect tray.move(:oven(1), 4)
  tray.record(5, 80)
  expect not tray.move(:van, 5)
}

test "a released tray only goes on to its van" {
  var tray = lasagne_after([80, 80, 80])
  expect tray.move(:cabinet(0), 3)
  expect not tray.move(each(Place.oven(0), Place.bench, Place.left_behind), 4)
  expect tray.move(:van, 90) and tray.released_at == 3
}

// Returns a lasagne with these limits, for a van that leaves at 600. It goes in at minute 500.
fn limited(warm: Minutes?, cook: Minutes?, bench: Minutes?) -> Tray {
  label = samples.tray_of("Lasagne").label
  dish = Dish {
    ..label.dish.value,
    max_warm_minutes: warm,
    max_cook_minutes: cook,
    max_bench_minutes: bench,
  }

  var tray = Tray.new(Label { ..label, dish: Frozen.of(dish) })
  expect tray.move(:oven(0), 500)
  tray
}

fn Tray.hold_until(edit self, now: Minute) {
  for minute in now - 2..=now { @record(minute, 80) }
}

test "a tray that was done too early can't be released later, on a new hold" {
  var tray = limited(60, none, none)
  done = each(539, 540)
  tray.hold_until(done)
  expect tray.overrun(done) == if done == 539 { :done_too_early } else { none }
  tray.hold_until(590)
  expect tray.move(:van, 590) == (done == 540)
}

test "a tray that was done within its cook limit may lose its hold, and be released after it" {
  var tray = limited(none, 48, none)
  done = each(540, 548, 549)
  tray.hold_until(done)
  expect tray.overrun(547) is none
  expect tray.overrun(548) == if done == 549 { :not_done_in(48) } else { none }
  tray.hold_until(590)
  expect tray.move(:van, 590) == (done <= 548)
}

test "a tray may need until the very minute of its cook limit, or any time once it has been done" {
  var tray = limited(none, 48, none)
  expect not tray.misses_cook_limit(548) and tray.misses_cook_limit(549)
  tray.hold_until(540)
  expect not tray.misses_cook_limit(549)
  expect not limited(none, none, none).misses_cook_limit(1439)
}

test "being done in an oven that then failed doesn't meet the cook limit in the next" {
  var tray = limited(none, 48, none)
  tray.hold_until(540)
  expect tray.move(:bench, 541) and tray.move(:oven(1), 541)
  expect tray.overrun(589) == :not_done_in(48)
}

test "a tray's stays on the bench add up" {
  var tray = limited(none, none, 10)
  back = each(524, 525)
  expect tray.move(:bench, 504) and tray.move(:oven(0), 510) and tray.move(:bench, 520)
  expect tray.overrun(back) == if back == 525 { :too_long_on_bench } else { none }
  expect tray.move(:oven(0), back)
  tray.hold_until(590)
  expect tray.move(:van, 590) == (back == 524)
}
