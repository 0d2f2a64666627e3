// On a day with no trouble, the children get at least what the opening plan had room for.
import ./clock { Time }
import ./floor { Floor }
import ./forecast { Forecaster }
import ./generated { any_class, any_kitchen, maybe_with_limits, pick }
import ./hot_food { HotFood }
import ./kitchen { Class, Dish, Kitchen, Oven, School, Van }
import ./samples { lasagne, opening_plan }
import ./serving { ColdStore }
import ./shift
import ./timetable { Preference }

// Some of its dishes heat by less than a degree a minute, so a reading says less about them.
fn busy_kitchen() -> Kitchen {
  var today = any_kitchen()
  for edit dish in today.dishes {
    if pick(0, 3) == 3 {
      dish = Dish { ..dish, core_c: 30, cook_minutes: pick(30, 70) }
    }
  }

  today.vans = List.filled_by(pick(2, 4), at => {
    arrives = Time { minute: pick(10, 90) }
    classes = List.filled_by(pick(1, 2), class => any_class("Class {class}", today.dishes))
    Van {
      name: "Van {at}",
      arrives,
      leaves: Time { minute: arrives.minute + pick(0, 1) * pick(0, 60) },
      schools: [School { name: "School {at}", classes }],
    }
  })

  maybe_with_limits(today)
}

// Each van leaves as soon as the plan can have all its trays ready, so there's no time to spare.
fn snug_kitchen(prefers: Preference) -> Kitchen {
  var today = busy_kitchen()
  for edit van in today.vans { van.leaves = Time { minute: van.leaves.minute + 200 } }
  bookings = opening_plan(today, prefers)
  for at, edit van in today.vans {
    ends = bookings.filter(booking => booking.job.van == at).map(booking => booking.slot.end)
    van.leaves = Time { minute: max(ends.max() else 0, van.arrives.minute) }
  }

  today
}

// Returns how many went without a meal, and how many without a hot one.
fn calm_shortfall(today: Kitchen) -> (Int, Int) {
  day = samples.run_day(today)
  sent = shift.total(day.departures.flat_map(departure => departure.deliveries))
  (sent.missing, sent.missing + sent.cold)
}

test "if the opening plan has room for every class, every class eats hot" (
  prefers: Preference,
  _run: Int,
) {
  today = snug_kitchen(prefers)
  if opening_plan(today, prefers).size == Floor.new(today).trays.size {
    expect calm_shortfall(today) == (0, 0)
  }
}

test "no more go without than under the opening plan, nor as many with fewer eating hot" (
  prefers: Preference,
  _run: Int,
) {
  today = if pick(0, 1) == 0 { snug_kitchen(prefers) } else { busy_kitchen() }
  booked = opening_plan(today, prefers).map(booking => booking.tray)
  var food = HotFood.new()
  for index, tray in Floor.new(today).trays {
    if booked.has(index) { food.add_tray(tray.label) }
  }

  var forecaster = Forecaster.new(), store = ColdStore.new(today), missing = 0, not_hot = 0
  for van in today.vans.sorted_by(each => each.leaves.minute) {
    outlook = forecaster.foresee(van, food, copy store)
    store = outlook.store
    missing += outlook.shortfall.missing
    not_hot += outlook.shortfall.not_hot
  }

  expect calm_shortfall(today) <= (missing, not_hot)
}

test "a dish that heats by less than a degree a minute isn't counted on to finish early" {
  base = Dish { ..samples.small().dishes[lasagne], oven_min_c: 190, core_c: 60 }
  dishes: List<Dish> = [
    Dish { ..base, name: "Slow", cook_minutes: 30, hold_minutes: 0, core_c: 30 },
    Dish {
      ..base,
      name: "Cool",
      cook_minutes: 1,
      hold_minutes: 0,
      oven_min_c: 160,
      oven_max_c: 160,
    },
    Dish { ..base, name: "Quick", cook_minutes: 7 },
  ]
  class = Class { name: "Class", portions: 1, meal: ["Slow", "Cool", "Quick"], avoids: [] }
  stops = [(41, 41), (41, 65), (10, 35)]
  today = Kitchen {
    ..samples.small(),
    opens: Time { minute: 5 },
    ovens: [Oven { name: "Large", racks: 3 }, Oven { name: "Small", racks: 1 }],
    cabinets: [],
    dishes,
    vans: List.filled_by(3, at => Van {
      name: "Van {at}",
      arrives: Time { minute: stops[at].0 },
      leaves: Time { minute: stops[at].1 },
      schools: [School { name: "School {at}", classes: [class] }],
    }),
  }

  expect opening_plan(today, :larger).size == 9 and calm_shortfall(today) == (0, 0)
}
