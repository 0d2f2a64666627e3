import ./samples

// Lasagne needs 74°C for 2 minutes. It goes in at minute 0, and has a reading each minute after.
fn lasagne_after(readings: [Celsius?]) -> Tray {
  var tray = samples.tray_of("Lasagne")
  expect tray.move(:oven(0), 0)
  for at, reading in readings {
    if reading is some(celsius) { tray.record(at + 1, celsius) }
  }

  tray
}

fn can_release(readings: [Celsius?]) -> Bool {
  var tray = lasagne_after(readings)
  tray.move(each(Place.van, Place.cabinet(0)), readings.size)
}

test "a tray is released once it has been hot for the whole time" {
  expect can_release([74, 74, 74])
  expect can_release([80, 73, 74, 75, 76])
}

test "a hold that's short, cool, broken or out of date doesn't release a tray" {
  readings: List<Celsius?> =
    each([], [99, 99], [73, 99, 99], [99, 73, 99], [99, 99, none, 99, 99], [99, 99, 99, none])
  expect not can_release(readings)
}

test "a tray from a failed oven has to be cooked again" {
  var tray = lasagne_after([80, 80, 80])
  expect tray.move(:bench, 3)
  expect not tray.move(:van, 3)

  tray.record(4, 80)
  expect tray.move(:oven(1), 4)
  tray.record(5, 80)
  expect not tray.move(:van, 5)
}

test "a released tray only goes on to its van" {
  var tray = lasagne_after([80, 80, 80])
  expect tray.move(:cabinet(0), 3)
  expect not tray.move(each(Place.oven(0), Place.bench, Place.left_behind), 4)
  expect tray.move(:van, 90) and tray.released_at == 3
}
