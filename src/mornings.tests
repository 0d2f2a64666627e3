// Small mornings on which the ovens are tight, with all that's printed. They use the small
// example's dishes.
import ./documents
import ./kitchen { Class, ColdMeal, Kitchen, Name, Oven, Portions, School, Van }
import ./samples {
  carrots, class, first_tray_takes, north, one_oven, printed, rice_bake, south, trouble_in,
}
import ./trouble { SlowTray, Trouble }

fn lasagne_then_rice_bake() -> Kitchen {
  vans: List<Van> = [
    north("09:45", "10:00", [class("1A", 24, ["Lasagne"])]),
    south("10:15", "10:25", [class("Diet table", 12, ["Rice bake"], ["gluten"])]),
  ]
  one_oven(2, vans, cabinet_racks: 2)
}

test "a slow tray that can't make its van gives up its oven" {
  expect printed(lasagne_then_rice_bake(), first_tray_takes(300)) == """
    09:00  Load Oven at 170°C from the fridge: Lasagne T001
    09:45  The North van is here
    09:48  Running slow, at 33°C: Lasagne T001
    09:48  Too late for the North van, so set aside from Oven: Lasagne T001
    09:48  Load Oven at 170°C from the fridge: Rice bake T002
    10:00  No hot meal for Hillside, 1A: 24 Cheese roll
    10:00  The North van leaves
    10:15  The South van is here
    10:18  Release from Oven to the South van: Rice bake T002
    10:25  The South van leaves

    Hillside: 24 ordered = 0 hot + 24 substituted + 0 missing
    Riverbank: 12 ordered = 12 hot + 0 substituted + 0 missing
    In all: 36 ordered = 12 hot + 24 substituted + 0 missing

    """
}

test "a slow tray that can still make its van keeps its oven" {
  expect printed(lasagne_then_rice_bake(), first_tray_takes(135)) == """
    09:00  Load Oven at 170°C from the fridge: Lasagne T001
    09:45  The North van is here
    09:48  Running slow, at 69°C: Lasagne T001
    09:54  Release from Oven to the North van: Lasagne T001
    09:54  Load Oven at 170°C from the fridge: Rice bake T002
    10:00  The North van leaves
    10:15  The South van is here
    10:24  Release from Oven to the South van: Rice bake T002
    10:25  The South van leaves

    Hillside: 24 ordered = 24 hot + 0 substituted + 0 missing
    Riverbank: 12 ordered = 12 hot + 0 substituted + 0 missing
    In all: 36 ordered = 36 hot + 0 substituted + 0 missing

    """
}

test "the record of a tray that was set aside shows the move" {
  day = samples.run_day(lasagne_then_rice_bake(), first_tray_takes(300))
  record = documents.cooking_records(day, 0).text
  expect record.contains("T001 Lasagne for Hillside: NOT RELEASED, as it wasn't done in time\n")
  expect record.ends_with("  32  33\n  09:48  left behind\n")
}

test "one rack cooks for 80 children, and not for the 2 who are listed first" {
  classes: List<Class> = [
    class("Nursery", 2, ["Lasagne"]),
    class("1A", 40, ["Carrots"]),
    class("2A", 40, ["Carrots"]),
  ]
  today = one_oven(1, [north("09:30", "09:40", classes)], cabinet_racks: 2, cheese_rolls: 0)
  expect printed(today) == """
    09:00  Load Oven at 180°C from the fridge: Carrots T002
    09:20  Release from Oven to Warmer: Carrots T002
    09:20  Load Oven at 180°C from the fridge: Carrots T003
    09:30  The North van is here
    09:30  Move from Warmer to the North van: Carrots T002
    09:40  Release from Oven to the North van: Carrots T003
    09:40  Not cooked for the North van, so leave in the fridge: Lasagne T001
    09:40  No hot meal for Hillside, Nursery: 2 MISSING
    09:40  The North van leaves

    Hillside: 82 ordered = 80 hot + 0 substituted + 2 missing
    In all: 82 ordered = 80 hot + 0 substituted + 2 missing

    """
}

test "with cold meals for all, two small classes eat hot in place of a larger one" {
  var van = north("09:30", "09:40", [class("1A", 24, ["Lasagne"]), class("2A", 20, ["Carrots"])])
  van.schools.push(School { name: "Riverbank", classes: [class("Owls", 20, ["Carrots"])] })
  expect printed(one_oven(1, [van], cabinet_racks: 2, cheese_rolls: 100)) == """
    09:00  Load Oven at 180°C from the fridge: Carrots T002
    09:20  Release from Oven to Warmer: Carrots T002
    09:20  Load Oven at 180°C from the fridge: Carrots T003
    09:30  The North van is here
    09:30  Move from Warmer to the North van: Carrots T002
    09:40  Release from Oven to the North van: Carrots T003
    09:40  Not cooked for the North van, so leave in the fridge: Lasagne T001
    09:40  No hot meal for Hillside, 1A: 24 Cheese roll
    09:40  The North van leaves

    Hillside: 44 ordered = 20 hot + 24 substituted + 0 missing
    Riverbank: 20 ordered = 20 hot + 0 substituted + 0 missing
    In all: 64 ordered = 40 hot + 24 substituted + 0 missing

    """
}

test "a small class that can't eat cold gets the rack before a large one that can" {
  classes: List<Class> = [
    class("1A", 24, ["Lasagne"]),
    class("Diet table", 6, ["Rice bake"], ["gluten"]),
  ]
  expect printed(one_oven(1, [north("09:30", "09:45", classes)], cabinet_racks: 2)) == """
    09:00  Load Oven at 170°C from the fridge: Rice bake T002
    09:30  The North van is here
    09:30  Release from Oven to the North van: Rice bake T002
    09:45  Not cooked for the North van, so leave in the fridge: Lasagne T001
    09:45  No hot meal for Hillside, 1A: 24 Cheese roll
    09:45  The North van leaves

    Hillside: 30 ordered = 6 hot + 24 substituted + 0 missing
    In all: 30 ordered = 6 hot + 24 substituted + 0 missing

    """
}

fn carrots_after_lasagne() -> Kitchen {
  vans: List<Van> = [
    north("11:10", "11:20", [class("1A", 12, ["Lasagne"]), class("2A", 36, ["Lasagne"])]),
    south("10:45", "11:20", [
      class("Owls", 24, ["Lasagne"]),
      class("Wrens", 36, ["Lasagne", "Carrots"]),
    ]),
  ]
  Kitchen {
    ..one_oven(1, vans, cabinet_racks: 0, cheese_rolls: 0),
    ovens: [Oven { name: "Oven 1", racks: 2 }, Oven { name: "Oven 2", racks: 4 }],
  }
}

test "a lasagne doesn't take the oven that the opening plan kept for the carrots" {
  expect printed(carrots_after_lasagne()) == """
    10:05  Load Oven 2 at 170°C from the fridge: Lasagne T003 T004 T005
    10:30  Load Oven 1 at 170°C from the fridge: Lasagne T001 T002
    10:45  The South van is here
    10:45  Release from Oven 2 to the South van: Lasagne T003 T004 T005
    10:45  Load Oven 2 at 180°C from the fridge: Carrots T006
    11:05  Release from Oven 2 to the South van: Carrots T006
    11:10  The North van is here
    11:10  Release from Oven 1 to the North van: Lasagne T001 T002
    11:20  The North van leaves
    11:20  The South van leaves

    Hillside: 48 ordered = 48 hot + 0 substituted + 0 missing
    Riverbank: 60 ordered = 60 hot + 0 substituted + 0 missing
    In all: 108 ordered = 108 hot + 0 substituted + 0 missing

    """
}

test "the opening plan is still kept to when a tray runs a little late" {
  mishaps = Trouble { slow_trays: [SlowTray { tray: "T003", percent: 110 }] }
  text = printed(carrots_after_lasagne(), mishaps)
  expect text.contains("10:49  Load Oven 2 at 180°C from the fridge: Carrots T006\n")
  expect text.ends_with("In all: 108 ordered = 108 hot + 0 substituted + 0 missing\n")
}

test "a slightly slow tray makes a van that doesn't stop" {
  van = north("10:00", "10:00", [class("1A", 24, ["Lasagne"])])
  today = one_oven(2, [van], cabinet_racks: 0, cheese_rolls: 0)
  expect printed(today, first_tray_takes(105)) == """
    09:12  Load Oven at 170°C from the fridge: Lasagne T001
    10:00  The North van is here
    10:00  Release from Oven to the North van: Lasagne T001
    10:00  The North van leaves

    Hillside: 24 ordered = 24 hot + 0 substituted + 0 missing
    In all: 24 ordered = 24 hot + 0 substituted + 0 missing

    """
}

test "a tray that can't have its whole margin starts as soon as it can" {
  vans: List<Van> = [
    north("09:45", "09:45", [class("1A", 24, ["Lasagne"])]),
    south("10:30", "10:30", [class("Owls", 24, ["Lasagne"])]),
  ]
  today = one_oven(1, vans, cabinet_racks: 0, cheese_rolls: 0)
  expect printed(today) == """
    09:00  Load Oven at 170°C from the fridge: Lasagne T001
    09:45  The North van is here
    09:45  Release from Oven to the North van: Lasagne T001
    09:45  The North van leaves
    09:45  Load Oven at 170°C from the fridge: Lasagne T002
    10:30  The South van is here
    10:30  Release from Oven to the South van: Lasagne T002
    10:30  The South van leaves

    Hillside: 24 ordered = 24 hot + 0 substituted + 0 missing
    Riverbank: 24 ordered = 24 hot + 0 substituted + 0 missing
    In all: 48 ordered = 48 hot + 0 substituted + 0 missing

    """
}

fn loads(today: Kitchen) -> Text {
  printed(today).lines().filter(line => line.contains("Load")).join("\n")
}

test "a margin is given up if it would cost a class its meal" {
  // The South van's lasagne has to go before the North van's, which can't then start by 09:37.
  vans: List<Van> = [
    north("10:25", "10:25", [class("1A", 24, ["Lasagne"])]),
    south("09:00", "10:30", [class("Owls", 24, ["Lasagne"])]),
  ]
  today = one_oven(1, vans, cabinet_racks: 0, cheese_rolls: 0)
  expect loads(today) == """
    09:00  Load Oven at 170°C from the fridge: Lasagne T002
    09:40  Load Oven at 170°C from the fridge: Lasagne T001
    """
}

test "a margin that's in nobody's way is kept when a later one is given up" {
  owls: List<Class> = [class("Owls", 24, ["Lasagne"])]
  vans: List<Van> = [
    Van {
      ..north("10:00", "10:00", []),
      name: "East",
      schools: [School { name: "Millbrook", classes: owls }],
    },
    north("12:25", "12:25", owls),
    south("11:40", "12:30", owls),
  ]
  today = one_oven(1, vans, cabinet_racks: 0, cheese_rolls: 0)
  text = printed(today, first_tray_takes(105))
  expect text.starts_with("09:12  Load Oven at 170°C from the fridge: Lasagne T001\n")
  expect text.ends_with("In all: 72 ordered = 72 hot + 0 substituted + 0 missing\n")
}

test "a margin is given up if its tray would take the cabinet room that another needs" {
  vans: List<Van> = [
    north("09:42", "09:42", [class("1A", 24, ["Lasagne", "Carrots"])]),
    south("09:50", "10:10", [class("Diet table", 12, ["Rice bake"], ["gluten"])]),
  ]
  var today = one_oven(2, vans, cabinet_racks: 1, cheese_rolls: 0)
  today.dishes[carrots].free_from = []

  // With the carrots done at 09:38, the lasagne would wait in the oven, and keep the rice bake out.
  expect loads(today) == """
    09:00  Load Oven at 170°C from the fridge: Lasagne T001
    09:20  Load Oven at 180°C from the fridge: Carrots T002
    09:40  Load Oven at 180°C from the fridge: Rice bake T003
    """
}

// Nothing can be cooked for the North van, whose diet table takes all the salads.
fn salads_for_the_first_van(classes: List<Class>) -> Kitchen {
  diet_table = class("Diet table", 12, ["Rice bake"], ["gluten"])
  vans: List<Van> = [
    north("09:10", "09:20", [diet_table]),
    south("09:40", "09:50", classes + [diet_table]),
  ]
  var today = one_oven(1, vans, cabinet_racks: 0, cheese_rolls: 0)
  today.ovens = [Oven { name: "Small", racks: 1 }, Oven { name: "Big", racks: 5 }]
  today.dishes[rice_bake].cook_minutes = 40
  today.cold_meals[0].portions = 200
  today.cold_meals.push(ColdMeal { name: "Bean salad", portions: 12, contains: [] })
  today
}

fn lasagne_classes(sizes: [Portions]) -> List<Class> {
  List.filled_by(sizes.size, at => class("{at + 1}A", sizes[at], ["Lasagne"]))
}

test "a diet table's rice is cooked, if an earlier van will take the salads" {
  expect printed(salads_for_the_first_van(lasagne_classes([24, 24, 24, 24, 24, 20]))) == """
    09:00  Load Small at 170°C from the fridge: Rice bake T008
    09:00  Load Big at 170°C from the fridge: Lasagne T002 T003 T004 T005 T006
    09:10  The North van is here
    09:20  Not cooked for the North van, so leave in the fridge: Rice bake T001
    09:20  No hot meal for Hillside, Diet table: 12 Bean salad
    09:20  The North van leaves
    09:40  The South van is here
    09:40  Release from Big to the South van: Lasagne T002 T003 T004 T005 T006
    09:40  Release from Small to the South van: Rice bake T008
    09:50  Not cooked for the South van, so leave in the fridge: Lasagne T007
    09:50  No hot meal for Riverbank, 6A: 20 Cheese roll
    09:50  The South van leaves

    Hillside: 12 ordered = 0 hot + 12 substituted + 0 missing
    Riverbank: 152 ordered = 132 hot + 20 substituted + 0 missing
    In all: 164 ordered = 132 hot + 32 substituted + 0 missing

    """
}

test "so it is for a van of six classes, and no more eat cold than need to" {
  expect printed(salads_for_the_first_van(lasagne_classes([24, 24, 24, 24, 48])))
    .contains("Riverbank: 156 ordered = 132 hot + 24 substituted + 0 missing\n")
}

test "an oven is set to suit all its trays, and a dish that needs it hotter goes in after them" {
  meal: List<Name> = ["Lasagne", "Carrots", "Potato wedges"]
  var today = one_oven(3, [north("10:00", "10:15", [class("1A", 24, meal)])], cheese_rolls: 0)
  today.dishes[carrots].cook_minutes = 15
  today.dishes[carrots].free_from = []
  today.dishes.push(kitchen.Dish {
    ..today.dishes[carrots],
    name: "Potato wedges",
    oven_min_c: 200,
    cook_minutes: 20,
    core_c: 70,
  })

  expect printed(today) == """
    09:00  Load Oven at 180°C from the fridge: Lasagne T001; Carrots T002
    09:15  Release from Oven to Warmer: Carrots T002
    09:40  Release from Oven to Warmer: Lasagne T001
    09:40  Load Oven at 200°C from the fridge: Potato wedges T003
    10:00  The North van is here
    10:00  Move from Warmer to the North van: Lasagne T001; Carrots T002
    10:00  Release from Oven to the North van: Potato wedges T003
    10:15  The North van leaves

    Hillside: 24 ordered = 24 hot + 0 substituted + 0 missing
    In all: 24 ordered = 24 hot + 0 substituted + 0 missing

    """
}

test "one missed reading starts a tray's hold again" {
  van = north("09:30", "09:45", [class("1A", 24, ["Lasagne"])])
  today = one_oven(1, [van], cabinet_racks: 0, cheese_rolls: 0)
  mishaps =
    trouble_in(today, `{"silent_probes": [{"tray": "T001", "from": "09:39", "until": "09:40"}]}`)
  expect printed(today, mishaps) == """
    09:00  Load Oven at 170°C from the fridge: Lasagne T001
    09:30  The North van is here
    09:39  Check the silent probe: Lasagne T001
    09:42  Release from Oven to the North van: Lasagne T001
    09:45  The North van leaves

    Hillside: 24 ordered = 24 hot + 0 substituted + 0 missing
    In all: 24 ordered = 24 hot + 0 substituted + 0 missing

    """
}

test "trays that a seed varies make a van that doesn't stop" {
  classes: List<Class> = [class("1A", 24, ["Lasagne"]), class("2A", 24, ["Lasagne"])]
  today = one_oven(2, [north("10:00", "10:00", classes)], cabinet_racks: 0, cheese_rolls: 0)
  expect printed(today, seed: 7) == """
    09:12  Load Oven at 170°C from the fridge: Lasagne T001 T002
    10:00  The North van is here
    10:00  Release from Oven to the North van: Lasagne T001 T002
    10:00  The North van leaves

    Hillside: 48 ordered = 48 hot + 0 substituted + 0 missing
    In all: 48 ordered = 48 hot + 0 substituted + 0 missing

    """
}

test "with no time to cook, a class takes two kinds of cold meal and leaves the diet table enough" {
  vans: List<Van> = [
    north("09:10", "09:20", [
      class("1A", 30, ["Lasagne"]),
      class("Diet table", 12, ["Rice bake"], ["gluten"]),
    ]),
  ]
  var today = one_oven(4, vans, cabinet_racks: 0, cheese_rolls: 0)
  today.cold_meals = [
    ColdMeal { name: "Cheese roll", portions: 24, contains: ["gluten"] },
    ColdMeal { name: "Bean salad", portions: 18, contains: [] },
  ]
  expect printed(today) == """
    09:10  The North van is here
    09:20  Not cooked for the North van, so leave in the fridge: Lasagne T001 T002; Rice bake T003
    09:20  No hot meal for Hillside, 1A: 24 Cheese roll, 6 Bean salad
    09:20  No hot meal for Hillside, Diet table: 12 Bean salad
    09:20  The North van leaves

    Hillside: 42 ordered = 0 hot + 42 substituted + 0 missing
    In all: 42 ordered = 0 hot + 42 substituted + 0 missing

    """
}
