import ./floor { Floor }
import ./generated
import ./ovens
import ./samples { lasagne }
import ./simulator { Simulator }
import ./trouble { Trouble }

test "the estimate follows the probe" {
  var tray = samples.tray_of("Lasagne")
  expect minutes_left(tray, 0) == 40 and tray.move(:oven(0), 0)

  for (minute, celsius, left) in [
    (19, 39, 21),
    (30, 39, 21),
    (38, 74, 2),
    (39, 75, 1),
    (40, 77, 0),
  ] {
    tray.record(minute, celsius)
    expect minutes_left(tray, minute) == left
  }

  expect tray.move(:bench, 40) and minutes_left(tray, 40) == 3
}

test "a tray that's on time is expected when it will be done, however slowly its dish heats" (
  core_c: kitchen.CoreCelsius,
  cook_minutes: kitchen.Minutes,
) {
  var today = samples.small()
  today.dishes[lasagne] = Dish {
    ..today.dishes[lasagne],
    core_c,
    cook_minutes: max(cook_minutes, 3),
  }

  var floor = Floor.new(today)
  var simulated = Simulator.new(floor, Trouble {}, none)
  expect floor.move(0, :oven(0), 0)
  for minute in 1..=today.dishes[lasagne].cook_minutes {
    if simulated.sweep(0, ovens.probes_in(floor, 0), minute) is :working(readings) {
      floor.record(0, minute, readings[0])
    }

    expect minute + minutes_left(floor.trays[0], minute) == today.dishes[lasagne].cook_minutes
  }
}

test "a tray from the bench is done when it's expected to be, or within a degree's heating" (
  core_c: kitchen.CoreCelsius,
  cook_minutes: kitchen.Minutes,
) {
  var today = samples.small()
  usual = cook_minutes % 200 + 3
  today.dishes[lasagne] = Dish { ..today.dishes[lasagne], core_c, cook_minutes: usual }
  var floor = Floor.new(today)
  var simulated = Simulator.new(floor, Trouble {}, none)
  failed_at = generated.pick(1, usual)
  back_at = failed_at + generated.pick(0, 100)
  var expected = 0, now = 0
  expect floor.move(0, :oven(0), now)
  while not floor.trays[0].is_done(now) {
    now += 1
    if now == failed_at { expect floor.move(0, :bench, now) }
    if simulated.sweep(0, ovens.probes_in(floor, 0), now) is :working(readings)
        and readings.get(0) is some(celsius) {
      floor.record(0, now, celsius)
    }

    if now == back_at {
      expected = now + minutes_left(floor.trays[0], now)
      expect floor.move(0, :oven(0), now)
    }
  }

  expect expected <= now <= expected + usual.ceil_div(core_c - 4)
}

test "a tray whose probe is silent is expected to need at least its hold" {
  var tray = samples.tray_of("Lasagne")
  expect tray.move(:oven(0), 0)
  expect minutes_left(tray, 10) == 30

  tray.record(19, 39)
  expect minutes_left(tray, 30) == 10 and minutes_left(tray, 90) == 3
}

test "a tray at any speed that a seed gives is never expected to be thrown away" (
  core_c: kitchen.CoreCelsius,
  cook_minutes: kitchen.Minutes,
) {
  var today = samples.small()
  usual = cook_minutes % 500 + 3
  today.dishes[lasagne] = Dish {
    ..today.dishes[lasagne],
    core_c,
    cook_minutes: usual,
    max_cook_minutes: usual + (usual + 4) / 5,
    max_warm_minutes: (usual + 9) / 10,
  }

  slow_trays: List<trouble.SlowTray> = [
    trouble.SlowTray { tray: "T001", percent: each(90, 100, 115) },
  ]
  var floor = Floor.new(today)
  var simulated = Simulator.new(floor, Trouble { slow_trays }, none)
  start = first_load(floor.trays[0]) else panic("its dish has a warm limit")
  expect start == 600 - usual and floor.move(0, :oven(0), start)
  for now in start + 1..=700 {
    if simulated.sweep(0, ovens.probes_in(floor, 0), now) is :working(readings) {
      floor.record(0, now, readings[0])
    }

    expect expected_throw(floor.trays[0], now, minutes_left(floor.trays[0], now)) is none
  }
}
