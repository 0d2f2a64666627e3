// The kitchens, trays and trouble that several modules' tests share, and the ways to run a day.
// Random kitchens are in src/generated.tests.
import ./clock { Minute, Time }
import ./documents
import ./floor { Floor }
import ./forecast { Forecaster }
import ./instructions
import ./kitchen {
  Cabinet, Class, ColdMeal, Kitchen, Name, Oven, Portions, Racks, School, Stock, Van,
}
import ./ovens { Report }
import ./planner
import ./serving { ColdStore }
import ./shift { Notice, Shift }
import ./simulator { Simulator }
import ./situation { Situation }
import ./timetable { Booking, Preference }
import ./tray { Label, Tray }
import ./trouble { FailedOven, Percent, SlowTray, Trouble }

pub const small_file: Str = embed "../examples/small.json"
pub const bad_day_file: Str = embed "../examples/small-trouble.json"

pub fn small() -> Kitchen { kitchen.parse(small_file) }

// The positions of the small example's dishes, which every kitchen in this file has.
pub const lasagne = 0
pub const rice_bake = 1
pub const carrots = 2

// Returns a raw tray of one of the small example's dishes, for Hillside.
pub fn tray_of(dish_name: Str) -> Tray {
  today = small()
  dish = today.dish(dish_name) else panic("the small example has that dish")
  Tray.new(Label { id: "T1", dish: Frozen.of(dish), van: 0, leaves: 600, school: "Hillside" })
}

// Returns a tray like that which has been cooked and put on the van.
pub fn tray_on_van(dish_name: Str) -> Tray {
  var made = tray_of(dish_name)
  expect made.move(:oven(0), 0)
  for minute in 1..=3 { made.record(minute, 80) }
  expect made.move(:van, 3)
  made
}

pub fn time(text: Str) -> Time { Time.read(text) else panic("\"{text}\" isn't a time") }

pub fn class(name: Name, portions: Portions, meal: List<Name>, avoids: List<Name> = []) -> Class {
  Class { name, portions, meal, avoids }
}

pub fn north(arrives: Str, leaves: Str, classes: List<Class>) -> Van {
  schools: List<School> = [School { name: "Hillside", classes }]
  Van { name: "North", arrives: time(arrives), leaves: time(leaves), schools }
}

pub fn south(arrives: Str, leaves: Str, classes: List<Class>) -> Van {
  schools: List<School> = [School { name: "Riverbank", classes }]
  Van { name: "South", arrives: time(arrives), leaves: time(leaves), schools }
}

// With no cabinet racks, there's no cabinet.
pub fn one_oven(
  racks: Racks,
  vans: List<Van>,
  cabinet_racks: Size = 4,
  cheese_rolls: Stock = 40,
) -> Kitchen {
  Kitchen {
    ..small(),
    ovens: [Oven { name: "Oven", racks }],
    cabinets: if cabinet_racks == 0 {
      []
    } else {
      [Cabinet { name: "Warmer", racks: cabinet_racks }]
    },
    cold_meals: [
      ColdMeal { name: "Cheese roll", portions: cheese_rolls, contains: ["gluten", "milk"] },
    ],
    vans,
  }
}

pub fn two_lasagnes(arrives: Str, leaves: Str) -> Kitchen {
  one_oven(2, [
    north(arrives, leaves, [class("1A", 24, ["Lasagne"]), class("2A", 20, ["Lasagne"])]),
  ])
}

pub fn trouble_in(today: Kitchen, source: Str) -> Trouble {
  trouble.parse(source, Floor.new(today))
}

// The oven of `one_oven` fails for each of these spans.
pub fn outages(spans: [(Str, Str)]) -> Trouble {
  Trouble {
    failed_ovens: spans.map(((from, until)) => FailedOven {
      oven: "Oven",
      from: time(from),
      until: time(until),
    }),
  }
}

pub fn first_tray_takes(percent: Percent) -> Trouble {
  Trouble { slow_trays: [SlowTray { tray: "T001", percent }] }
}

pub fn bad_day() -> Trouble { trouble_in(small(), bad_day_file) }

// Runs a whole day on simulated ovens, and passes on each minute's notices.
pub fn watch_day(
  today: Kitchen,
  mishaps: Trouble,
  seed: Int?,
  watch: fn(Shift, Minute, [Notice]),
) -> Shift {
  var day = Shift.new(today)
  var simulated = Simulator.new(day.floor, mishaps, seed)
  for now in today.opens.minute..=today.closes() {
    reports: List<Report?> = List.filled_by(
      today.ovens.size,
      oven => simulated.sweep(oven, ovens.probes_in(day.floor, oven), now),
    )
    notices = day.advance(now, reports)
    watch(day, now, notices)
    if day.is_over() { break }
  }

  day
}

// Returns the day as it ends.
pub fn run_day(today: Kitchen, mishaps: Trouble = Trouble {}, seed: Int? = none) -> Shift {
  watch_day(today, mishaps, seed, (_, _, _) => {})
}

// Returns the day's instructions and totals.
pub fn printed(today: Kitchen, mishaps: Trouble = Trouble {}, seed: Int? = none) -> Text {
  var text = ""
  day = watch_day(today, mishaps, seed, (so_far, now, notices) => {
    text.add(instructions.for_minute(so_far, now, notices))
  })

  text + instructions.summary(day)
}

// Returns the cooking records for the first van.
pub fn records(today: Kitchen, mishaps: Trouble) -> Text {
  documents.cooking_records(run_day(today, mishaps), 0).text
}

// No margin takes another tray's room in this plan, so the day must do at least as well.
pub fn opening_plan(today: Kitchen, prefers: Preference = :smaller) -> List<Booking> {
  (floor, store) = (Floor.new(today), ColdStore.new(today))
  is_usable = today.ovens.map(_ => true)
  var forecaster = Forecaster.new()
  planner.plan(
    Situation.new(today, floor, store, is_usable, today.opens.minute),
    edit forecaster,
    timing: :margins_last,
    prefers: prefers,
  )
}
