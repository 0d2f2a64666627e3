// Kitchens and trays that several modules' tests share.
import ./clock { Minute }
import ./floor { Floor }
import ./forecast { Forecaster }
import ./kitchen { Kitchen }
import ./ovens { Report }
import ./planner
import ./serving { ColdStore }
import ./shift { Notice, Shift }
import ./simulator { Simulator }
import ./situation { Situation }
import ./timetable { Booking, Preference }
import ./tray { Label, Tray }
import ./trouble { Trouble }

pub const small_file: Str = embed "../examples/small.json"
pub const bad_day_file: Str = embed "../examples/small-trouble.json"

pub fn small() -> Kitchen { kitchen.parse(small_file) }

// Returns a raw tray of one of the small example's dishes, for Hillside.
pub fn tray_of(dish_name: Str) -> Tray {
  today = small()
  dish = today.dish(dish_name) else panic("the small example has that dish")
  Tray.new(Label { id: "T1", dish: Frozen.of(dish), van: 0, leaves: 600, school: "Hillside" })
}

// Returns a tray like that which has been cooked and put on the van.
pub fn tray_on_van(dish_name: Str) -> Tray {
  var made = tray_of(dish_name)
  expect made.move(:oven(0), 0)
  for minute in 1..=3 { made.record(minute, 80) }
  expect made.move(:van, 3)
  made
}

// Runs a whole day on simulated ovens, and passes on each minute's notices.
pub fn run_day(
  today: Kitchen,
  trouble: Trouble,
  seed: Int?,
  watch: fn(Shift, Minute, [Notice]),
) -> Shift {
  var day = Shift.new(today)
  var simulated = Simulator.new(day.floor, trouble, seed)
  for now in today.opens.minute..=today.closes() {
    reports: List<Report?> = List.filled_by(
      today.ovens.size,
      oven => simulated.sweep(oven, ovens.probes_in(day.floor, oven), now),
    )
    notices = day.advance(now, reports)
    watch(day, now, notices)
    if day.is_over() { break }
  }

  day
}

pub fn small_trouble(source: Str) -> Trouble { trouble.parse(source, Floor.new(small())) }

pub fn bad_day() -> Trouble { small_trouble(bad_day_file) }

// No margin takes another tray's room in this plan, so the day must do at least as well.
pub fn opening_plan(today: Kitchen, prefers: Preference = :smaller) -> List<Booking> {
  (floor, store) = (Floor.new(today), ColdStore.new(today))
  is_usable = today.ovens.map(_ => true)
  var forecaster = Forecaster.new()
  planner.plan(
    Situation.new(today, floor, store, is_usable, today.opens.minute),
    edit forecaster,
    timing: :margins_last,
    prefers: prefers,
  )
}
