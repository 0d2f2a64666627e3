// Days on which the ovens are of different sizes.
import ./floor { Floor }
import ./generated { any_kitchen, any_trouble, maybe_with_limits, maybe_with_waits, pick }
import ./instructions
import ./kitchen { Class, Kitchen, Oven, Van }
import ./samples { class, north, one_oven, printed, rice_bake, south }
import ./trouble { Trouble }

fn big() -> Oven { Oven { name: "Big", racks: 10 } }
fn small() -> Oven { Oven { name: "Small", racks: 1 } }

fn diet_table() -> List<Class> { [class("Diet table", 12, ["Rice bake"], ["gluten"])] }

fn ten_classes() -> List<Class> {
  List.filled_by(10, at => class("{at + 1}A", 24, ["Lasagne"]))
}

// There's only time to load each oven once, and there are no cold meals.
fn one_round(ovens: List<Oven>, first: List<Class>, second: List<Class>) -> Kitchen {
  vans: List<Van> = [north("09:30", "09:45", first), south("09:40", "09:50", second)]
  var today = Kitchen { ..one_oven(1, vans, cabinet_racks: 12, cheese_rolls: 0), ovens }

  today.dishes[rice_bake].cook_minutes = 40
  today
}

fn either_order() -> List<Oven> { each([big(), small()].list(), [small(), big()].list()) }

test "one gluten-free tray doesn't take the big oven" {
  expect printed(one_round(either_order(), diet_table(), ten_classes())) == """
    09:00  Load Small at 170°C from the fridge: Rice bake T001
    09:00  Load Big at 170°C from the fridge: Lasagne T002 T003 T004 T005 T006 T007 T008 T009 T010 T011
    09:30  The North van is here
    09:40  The South van is here
    09:40  Release from Small to the North van: Rice bake T001
    09:40  Release from Big to the South van: Lasagne T002 T003 T004 T005 T006 T007 T008 T009 T010 T011
    09:45  The North van leaves
    09:50  The South van leaves

    Hillside: 12 ordered = 12 hot + 0 substituted + 0 missing
    Riverbank: 240 ordered = 240 hot + 0 substituted + 0 missing
    In all: 252 ordered = 252 hot + 0 substituted + 0 missing

    """
}

test "ten lasagnes don't take both ovens, if the diet table needs one" {
  expect printed(one_round(either_order(), ten_classes(), diet_table())) == """
    09:00  Load Big at 170°C from the fridge: Lasagne T001 T002 T003 T004 T005 T006 T007 T008 T009 T010
    09:00  Load Small at 170°C from the fridge: Rice bake T011
    09:30  The North van is here
    09:40  The South van is here
    09:40  Release from Big to the North van: Lasagne T001 T002 T003 T004 T005 T006 T007 T008 T009 T010
    09:40  Release from Small to the South van: Rice bake T011
    09:45  The North van leaves
    09:50  The South van leaves

    Hillside: 240 ordered = 240 hot + 0 substituted + 0 missing
    Riverbank: 12 ordered = 12 hot + 0 substituted + 0 missing
    In all: 252 ordered = 252 hot + 0 substituted + 0 missing

    """
}

fn reordered(take today: Kitchen) -> Kitchen {
  for at in 1..today.ovens.size { today.ovens.swap(at, pick(0, at - 1)) }
  today
}

fn totals(today: Kitchen, seed: Int?) -> Text {
  instructions.summary(samples.run_day(today, seed: seed))
}

test "with no trouble, the order of the ovens changes no school's totals" (seed: Int?) {
  var today = maybe_with_waits(maybe_with_limits(any_kitchen()))
  today.ovens.push(Oven { name: "Last oven", racks: pick(1, 5) })
  expect totals(reordered(today), seed) == totals(today, seed)
}

// Returns when each tray was moved, and where to.
fn routes(today: Kitchen, mishaps: Trouble) -> List<List<Text>> {
  floor = samples.run_day(today, mishaps).floor
  floor.trays.map(
    tray => tray.moves.map(move => "{move.at} {instructions.place_name(floor, move.to, "its")}")
  )
}

test "whatever goes wrong, the order of ovens of different sizes changes no tray's route" (
  _run: Int,
) {
  var today = maybe_with_waits(maybe_with_limits(any_kitchen()))
  today.ovens = List.filled_by(pick(2, 4), at => Oven { name: "Oven {at}", racks: at + 1 })
  mishaps = any_trouble(Floor.new(today))
  expect routes(reordered(today), mishaps) == routes(today, mishaps)
}

test "the larger oven is left empty if the smaller can take every tray at once" (_run: Int) {
  var today = maybe_with_limits(any_kitchen())
  for edit dish in today.dishes {
    dish = kitchen.Dish { ..dish, oven_min_c: 180, oven_max_c: 180, contains: [] }
  }

  today.ovens = [Oven { name: "Big", racks: 1001 }, Oven { name: "Small", racks: 1000 }]
  expect not printed(today).contains("Big")
}
