import ./samples { lasagne }

fn simulator(trouble_file: Str, seed: Int? = none) -> Simulator {
  floor = Floor.new(samples.small())
  Simulator.new(floor, trouble.parse(trouble_file, floor), seed)
}

// Keeps T001, a lasagne, in the left oven for these minutes, and returns its last reading.
fn Simulator.cook(
  edit self,
  from: Minute,
  until: Minute,
  dish: Dish = samples.small().dishes[lasagne],
) -> Celsius? {
  probes = [Probe { tray: 0, dish: Frozen.of(dish) }]
  var last: Celsius? = none
  for now in from + 1..=until {
    last = if @sweep(0, probes, now) is :working(readings) { readings.get(0) } else { none }
  }

  last
}

test "a usual tray reaches its temperature just in time for its hold" {
  var ovens = simulator(`{}`)
  expect ovens.cook(0, 37) == 72 and ovens.cook(37, 38) == 74 and ovens.cook(38, 200) == 100
}

test "a slow tray takes longer" {
  var ovens = simulator(`{"slow_trays": [{"tray": "T001", "percent": 200}]}`)
  expect ovens.cook(0, 75) == 73 and ovens.cook(75, 76) == 74
}

test "food cools while its oven has failed" {
  var ovens =
    simulator(`{"failed_ovens": [{"oven": "Left oven", "from": "00:20", "until": "00:30"}]}`)
  expect ovens.cook(0, 19) == 39 and ovens.cook(19, 29) is none and ovens.cook(29, 30) == 30
  expect ovens.sweep(0, [], 25) == :failed and ovens.sweep(1, [], 25) == :working(Map())
}

test "food goes on cooking while its probe is silent" {
  var ovens = simulator(`{"silent_probes": [{"tray": "T001", "from": "00:05", "until": "00:38"}]}`)
  expect ovens.cook(0, 37) is none and ovens.cook(37, 38) == 74
}

test "a seed varies the trays, in the same way each time" {
  expect simulator(`{}`, 1).food == simulator(`{}`, 1).food
  expect simulator(`{}`, 1).food != simulator(`{}`, 2).food
}

test "at any speed that a seed gives, a tray is no more than a tenth early or a fifth late" (
  core_c: kitchen.CoreCelsius,
  cook_minutes: kitchen.Minutes,
  hold_minutes: kitchen.Minutes,
) {
  var today = samples.small()
  usual = cook_minutes % 1199 + 1
  hold = hold_minutes % usual
  today.dishes[lasagne] = kitchen.Dish {
    ..today.dishes[lasagne],
    core_c,
    cook_minutes: usual,
    hold_minutes: hold,
  }

  slow_trays: List<trouble.SlowTray> = [trouble.SlowTray { tray: "T001", percent: each(90, 115) }]
  var ovens = Simulator.new(Floor.new(today), Trouble { slow_trays }, none), hot_at = 1
  while ovens.cook(hot_at - 1, hot_at, today.dishes[lasagne]) is some(celsius)
      and celsius < core_c {
    hot_at += 1
  }

  expect usual - (usual + 9) / 10 <= hot_at + hold <= usual + (usual + 4) / 5
}

test "a reserve tray's speed goes by its number, and changes no other tray's" (seed: Int?) {
  dish = Frozen.of(samples.small().dishes[lasagne])
  var one = simulator(`{}`, seed), other = simulator(`{}`, seed)
  before = one.food.map(food => food.percent)
  _ = one.sweep(0, [Probe { tray: 9, dish }, Probe { tray: 10, dish }], 1)
  _ = other.sweep(0, [Probe { tray: 10, dish }, Probe { tray: 9, dish }], 1)
  expect one.food == other.food and one.food[..9].map(food => food.percent) == before
  expect one.food.all(food => if seed is none {
    food.percent == 100
  } else {
    90 <= food.percent <= 115
  })
}
