import ./samples { carrots, lasagne }

// Hillside's trays in the small example. Riverbank has two more of lasagne, and two of carrots.
const lasagne_tray = 0
const rice_bake_tray = 2
const carrots_tray = 3

test "each school gets enough full trays of each dish" {
  floor = Floor.new(samples.small())
  expect floor.trays.map(tray => "{tray.label.id} {tray.label.school} {tray.label.dish.name}") == [
    "T001 Hillside Lasagne",
    "T002 Hillside Lasagne",
    "T003 Hillside Rice bake",
    "T004 Hillside Carrots",
    "T005 Hillside Carrots",
    "T006 Riverbank Lasagne",
    "T007 Riverbank Lasagne",
    "T008 Riverbank Carrots",
    "T009 Riverbank Carrots",
  ]
}

test "gluten and gluten-free trays don't share an oven, whichever is first" {
  (first, second) = each((lasagne_tray, rice_bake_tray), (rice_bake_tray, lasagne_tray))
  var floor = Floor.new(samples.small())
  expect floor.move(first, :oven(0), 0)
  expect not floor.move(second, :oven(0), 0)

  expect floor.move(first, :bench, 1)
  expect floor.move(second, :oven(0), 1)
}

test "trays share an oven if their temperatures overlap, even by one degree" {
  var today = samples.small()
  lowest = each(190, 191)
  today.dishes[carrots].oven_min_c = lowest
  var floor = Floor.new(today)
  expect floor.dial(0) is none
  expect floor.move(rice_bake_tray, :oven(0), 0) and floor.dial(0) == 170
  expect floor.move(carrots_tray, :oven(0), 0) == (lowest == 190)
  expect floor.dial(0) == if lowest == 190 { 190 } else { 170 }
}

test "a full oven or cabinet takes no more" {
  var today = samples.small()
  today.cabinets[0].racks = 1
  var floor = Floor.new(today)
  for index in [2, 3, 4, 7] { expect floor.move(index, :oven(0), 0) }
  expect not floor.move(8, :oven(0), 0)

  for minute in 1..=3 {
    for index in floor.trays_in(:oven(0)) { floor.record(index, minute, 80) }
  }

  expect floor.move(2, :cabinet(0), 3)
  expect not floor.move(3, :cabinet(0), 3)
  expect floor.move(2, :van, 3) and floor.move(3, :cabinet(0), 3)
}

test "a reserve tray replaces only a tray that's thrown away, once, while there are any" {
  var today = samples.small()
  today.dishes[lasagne].reserve_trays = 2
  var floor = Floor.new(today)
  expect floor.label_reserve(lasagne_tray) is none
  for index in [0, 1, 5] {
    expect floor.move(index, :oven(0), 0) and floor.move(index, :thrown_away(:done_too_early), 1)
  }

  expect floor.label_reserve(5) == 9 and floor.label_reserve(5) is none
  expect floor.label_reserve(0) == 10 and floor.label_reserve(1) is none
  expect floor.trays[9].label is Label { id: "T010", school: "Riverbank", van: 1, .. }
  expect not floor.move(0, each(Place.oven(0), Place.bench, Place.van), 2)
}
