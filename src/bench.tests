// Small mornings on which trays from a failed oven need another.
import ./kitchen { Kitchen, Minutes, Racks, Van }
import ./samples {
  carrots, class, first_tray_takes, lasagne, north, one_oven, outages, printed, south, trouble_in,
  two_lasagnes,
}
import ./trouble { Trouble }

// The South van's lasagne goes in first, since the North van's carrots can't be warm for long.
fn lasagne_before_carrots(
  carrots_van: Van,
  bench: Minutes?,
  warm: Minutes,
  racks: Racks = 1,
) -> Kitchen {
  var today =
    one_oven(racks, [carrots_van, south("11:15", "11:30", [class("Owls", 20, ["Lasagne"])])])
  today.dishes[lasagne].max_bench_minutes = bench
  today.dishes[carrots].max_warm_minutes = warm
  today
}

fn carrots_at(arrives: Str, leaves: Str, portions: kitchen.Portions = 36) -> Van {
  north(arrives, leaves, [class("1A", portions, ["Carrots"])])
}

// Returns the loads, and what's thrown away, once the oven has been out from 09:30 to 09:45.
fn after_outage(today: Kitchen) -> Text {
  lines = printed(today, outages([("09:30", "09:45")])).lines()
  lines
    .filter(line => line > "09:30" and (line.contains("Load") or line.contains("throw")))
    .join("\n")
}

test "a tray goes back ahead of an earlier van's raw trays, with a bench limit or without" {
  today = lasagne_before_carrots(carrots_at("10:45", "11:00"), each(some(40), none), 60)
  expect printed(today, outages([("09:30", "09:45")])) == """
    09:00  Load Oven at 170°C from the fridge: Lasagne T002
    09:30  Oven has FAILED
    09:30  Move from Oven to the bench: Lasagne T002
    09:45  Oven is working again
    09:45  Load Oven at 170°C from the bench: Lasagne T002
    10:05  Release from Oven to Warmer: Lasagne T002
    10:05  Load Oven at 180°C from the fridge: Carrots T001
    10:25  Release from Oven to Warmer: Carrots T001
    10:45  The North van is here
    10:45  Move from Warmer to the North van: Carrots T001
    11:00  The North van leaves
    11:15  The South van is here
    11:15  Move from Warmer to the South van: Lasagne T002
    11:30  The South van leaves

    Hillside: 36 ordered = 36 hot + 0 substituted + 0 missing
    Riverbank: 20 ordered = 20 hot + 0 substituted + 0 missing
    In all: 56 ordered = 56 hot + 0 substituted + 0 missing

    """
}

test "a tray is left to be thrown away if going back would cost more children their hot meal" {
  var today = lasagne_before_carrots(carrots_at("10:00", "10:10"), 20, 10)
  today.dishes[lasagne].reserve_trays = 1
  expect printed(today, outages([("09:30", "09:45")])) == """
    09:00  Load Oven at 170°C from the fridge: Lasagne T002
    09:30  Oven has FAILED
    09:30  Move from Oven to the bench: Lasagne T002
    09:45  Oven is working again
    09:45  Load Oven at 180°C from the fridge: Carrots T001
    09:51  Too long on the bench, so throw away: Lasagne T002
    09:51  Label a reserve tray for Riverbank, in place of T002: Lasagne T003
    10:00  The North van is here
    10:05  Release from Oven to the North van: Carrots T001
    10:05  Load Oven at 170°C from the fridge: Lasagne T003
    10:10  The North van leaves
    10:45  Release from Oven to Warmer: Lasagne T003
    11:15  The South van is here
    11:15  Move from Warmer to the South van: Lasagne T003
    11:30  The South van leaves

    Hillside: 36 ordered = 36 hot + 0 substituted + 0 missing
    Riverbank: 20 ordered = 20 hot + 0 substituted + 0 missing
    In all: 56 ordered = 56 hot + 0 substituted + 0 missing

    """
}

test "where as many would eat hot either way, the tray goes back" {
  expect after_outage(lasagne_before_carrots(carrots_at("10:00", "10:10", 20), 20, 10))
    == "09:45  Load Oven at 170°C from the bench: Lasagne T002"
}

test "a tray that has to give way still goes back within its limit" {
  expect after_outage(lasagne_before_carrots(carrots_at("10:00", "10:10"), 35, 10)) == """
    09:45  Load Oven at 180°C from the fridge: Carrots T001
    10:05  Load Oven at 170°C from the bench: Lasagne T002
    """
}

test "of two trays, the one that's in nobody's way goes back" {
  var today = lasagne_before_carrots(carrots_at("10:00", "10:10"), 60, 10, racks: 2)
  today.dishes[carrots].free_from = []
  today.vans[1].schools[0].classes.push(class("Wrens", 20, ["Lasagne"]))
  expect after_outage(today) == """
    09:45  Load Oven at 180°C from the bench: Lasagne T002
    09:45  Load Oven at 180°C from the fridge: Carrots T001
    10:05  Load Oven at 170°C from the bench: Lasagne T003
    """
}

test "a tray goes back at once, though it has no cabinet room and will wait in its oven" {
  var today =
    one_oven(1, [north("10:30", "10:30", [class("1A", 20, ["Lasagne"])])], cabinet_racks: 0)
  today.dishes[lasagne].max_bench_minutes = 60
  mishaps = Trouble { ..outages([("09:55", "09:56")]), slow_trays: first_tray_takes(50).slow_trays }
  expect printed(today, mishaps).contains("09:56  Load Oven at 170°C from the bench")
}

test "a tray whose meal is lost isn't hurried, and is thrown away at its limit" {
  var today = one_oven(2, [north("09:50", "10:00", [class("1A", 20, ["Lasagne", "Carrots"])])])
  today.dishes[carrots].free_from = []
  today.dishes[carrots].max_bench_minutes = 30
  text = printed(today, outages([("09:15", "09:40")]))
  expect text.contains("09:46  Too long on the bench, so throw away: Carrots T002\n")
  expect not text.contains("°C from the bench")
}

test "a later van's tray goes first if it has less time left, and both can then be saved" {
  var today = one_oven(2, [
    carrots_at("10:45", "11:00"),
    south("11:15", "11:30", [class("Owls", 20, ["Lasagne"])]),
  ])
  today.ovens.push(kitchen.Oven { name: "Spare", racks: 1 })
  today.dishes[carrots].free_from = []
  today.dishes[carrots].max_bench_minutes = 60
  today.dishes[lasagne].max_bench_minutes = 5

  // Both trays start in the larger oven, since the other isn't working yet.
  text = printed(today, trouble_in(today, """
    \{"failed_ovens": [\{"oven": "Spare", "from": "09:00", "until": "09:10"},
      \{"oven": "Oven", "from": "09:10"}]}
    """))
  expect text.contains("09:10  Load Spare at 170°C from the bench: Lasagne T002\n")
  expect text.ends_with("In all: 56 ordered = 56 hot + 0 substituted + 0 missing\n")
}

test "a part-cooked tray with no bench limit doesn't go cold beside an idle oven" {
  var today = Kitchen { ..two_lasagnes("11:00", "11:10"), cold_meals: [] }
  today.cabinets[0].racks = 1
  today.vans[0].schools[0].classes[1].portions = 24
  expect printed(today, outages([("09:35", "09:36")])) == """
    09:00  Load Oven at 170°C from the fridge: Lasagne T001
    09:35  Oven has FAILED
    09:35  Move from Oven to the bench: Lasagne T001
    09:36  Oven is working again
    09:36  Load Oven at 170°C from the bench: Lasagne T001
    09:44  Release from Oven to Warmer: Lasagne T001
    10:20  Load Oven at 170°C from the fridge: Lasagne T002
    11:00  The North van is here
    11:00  Move from Warmer to the North van: Lasagne T001
    11:00  Release from Oven to the North van: Lasagne T002
    11:10  The North van leaves

    Hillside: 48 ordered = 48 hot + 0 substituted + 0 missing
    In all: 48 ordered = 48 hot + 0 substituted + 0 missing

    """
}

test "a tray that has cooled too much to make its van leaves the rack to the next van" {
  var today = one_oven(1, [
    north("11:00", "11:10", [class("1A", 24, ["Lasagne"])]),
    south("11:20", "11:40", [class("Owls", 24, ["Lasagne"])]),
  ])
  today.cold_meals[0].portions = 24
  expect printed(today, outages([("09:35", "10:50")])) == """
    09:00  Load Oven at 170°C from the fridge: Lasagne T001
    09:35  Oven has FAILED
    09:35  Move from Oven to the bench: Lasagne T001
    10:50  Oven is working again
    10:50  Load Oven at 170°C from the fridge: Lasagne T002
    11:00  The North van is here
    11:10  Too late for the North van, so set aside from the bench: Lasagne T001
    11:10  No hot meal for Hillside, 1A: 24 Cheese roll
    11:10  The North van leaves
    11:20  The South van is here
    11:30  Release from Oven to the South van: Lasagne T002
    11:40  The South van leaves

    Hillside: 24 ordered = 0 hot + 24 substituted + 0 missing
    Riverbank: 24 ordered = 24 hot + 0 substituted + 0 missing
    In all: 48 ordered = 24 hot + 24 substituted + 0 missing

    """
}

test "a tray that couldn't be done by its van's time stays on the bench, though the van may wait" {
  var today = one_oven(1, [north("09:30", "09:45", [class("1A", 24, ["Lasagne"])])])
  today.vans[0].max_wait_minutes = 10
  expect printed(today, outages([("09:30", "09:34")])) == """
    09:00  Load Oven at 170°C from the fridge: Lasagne T001
    09:30  Oven has FAILED
    09:30  Move from Oven to the bench: Lasagne T001
    09:30  The North van is here
    09:34  Oven is working again
    09:45  Too late for the North van, so set aside from the bench: Lasagne T001
    09:45  No hot meal for Hillside, 1A: 24 Cheese roll
    09:45  The North van leaves

    Hillside: 24 ordered = 0 hot + 24 substituted + 0 missing
    In all: 24 ordered = 0 hot + 24 substituted + 0 missing

    """
}
