// Small mornings on which a van may wait, with all that's printed.
import ./documents
import ./kitchen { Oven, Wait }
import ./samples {
  carrots, class, first_tray_takes, lasagne, north, one_oven, printed, records, rice_bake, south,
  time, trouble_in,
}
import ./trouble { Trouble }

fn may_wait(take van: Van, minutes: Wait) -> Van { Van { ..van, max_wait_minutes: minutes } }

// T002 is done at 09:48, three minutes after the van's time.
fn late_lasagne(minutes: Wait) -> (Kitchen, Trouble) {
  van = north("09:30", "09:45", [class("1A", 24, ["Lasagne"]), class("2A", 22, ["Lasagne"])])
  today = one_oven(2, [may_wait(van, minutes)])
  (today, trouble_in(today, `{"slow_trays": [{"tray": "T002", "percent": 120}]}`))
}

fn one_lasagne(arrives: Str, leaves: Str, minutes: Wait) -> Kitchen {
  one_oven(2, [may_wait(north(arrives, leaves, [class("1A", 22, ["Lasagne"])]), minutes)])
}

fn lasagne_and_carrots() -> Kitchen {
  van = north("09:30", "09:45", [class("1A", 22, ["Lasagne", "Carrots"])])
  Kitchen {
    ..one_oven(2, [may_wait(van, 10)]),
    ovens: [Oven { name: "Left oven", racks: 2 }, Oven { name: "Right oven", racks: 2 }],
  }
}

test "a van waits for a tray that can be done by its deadline, and no longer" {
  (today, mishaps) = late_lasagne(each(3, 60))
  expect printed(today, mishaps) == """
    09:00  Load Oven at 170°C from the fridge: Lasagne T001 T002
    09:30  The North van is here
    09:40  Release from Oven to the North van: Lasagne T001
    09:45  Hold the North van for: Lasagne T002
    09:48  Release from Oven to the North van: Lasagne T002
    09:48  The North van leaves, 3 minutes late

    Hillside: 46 ordered = 46 hot + 0 substituted + 0 missing
    In all: 46 ordered = 46 hot + 0 substituted + 0 missing

    """
}

test "a van doesn't wait for a tray that needs a minute more than it has" {
  (today, mishaps) = late_lasagne(2)
  expect printed(today, mishaps) == """
    09:00  Load Oven at 170°C from the fridge: Lasagne T001 T002
    09:30  The North van is here
    09:40  Release from Oven to the North van: Lasagne T001
    09:45  Too late for the North van, so set aside from Oven: Lasagne T002
    09:45  No hot meal for Hillside, 2A: 22 Cheese roll
    09:45  The North van leaves

    Hillside: 46 ordered = 24 hot + 22 substituted + 0 missing
    In all: 46 ordered = 24 hot + 22 substituted + 0 missing

    """
}

test "a loading list's heading says how late its van is" {
  (minutes, ending) = each((3, "09:48, 3 minutes late"), (2, "09:45"))
  (today, mishaps) = late_lasagne(minutes)
  day = samples.run_day(today, mishaps)
  expect documents.loading_list(day, day.departures[0]).text.lines()[0]
    == "Loading list for the North van, leaving at {ending}"
}

test "a slow tray is kept until it couldn't be done by the deadline, and then its van goes" {
  expect printed(one_lasagne("09:55", "10:10", 6), first_tray_takes(200)) == """
    09:00  Load Oven at 170°C from the fridge: Lasagne T001
    09:48  Running slow, at 48°C: Lasagne T001
    09:55  The North van is here
    10:10  Hold the North van for: Lasagne T001
    10:13  Too late for the North van, so set aside from Oven: Lasagne T001
    10:13  No hot meal for Hillside, 1A: 22 Cheese roll
    10:13  The North van leaves, 3 minutes late

    Hillside: 22 ordered = 0 hot + 22 substituted + 0 missing
    In all: 22 ordered = 0 hot + 22 substituted + 0 missing

    """
}

test "cold meals and the totals follow the order in which vans really leave" {
  var today = one_lasagne("09:30", "09:45", 5)
  today.vans.push(may_wait(south("09:30", "09:46", [class("Owls", 20, ["Lasagne"])]), 5))
  today.cold_meals[0].portions = 30
  mishaps = trouble_in(today, """
    \{"failed_ovens": [\{"oven": "Oven", "from": "09:47"}],
     "slow_trays": [\{"tray": "T001", "percent": 120}],
     "silent_probes": [\{"tray": "T002", "from": "09:00"}]}
    """)
  expect printed(today, mishaps) == """
    09:00  Load Oven at 170°C from the fridge: Lasagne T001 T002
    09:01  Check the silent probe: Lasagne T002
    09:30  The North van is here
    09:30  The South van is here
    09:45  Hold the North van for: Lasagne T001
    09:46  Too late for the South van, so set aside from Oven: Lasagne T002
    09:46  No hot meal for Riverbank, Owls: 20 Cheese roll
    09:46  The South van leaves
    09:47  Oven has FAILED
    09:47  Move from Oven to the bench: Lasagne T001
    09:47  Too late for the North van, so set aside from the bench: Lasagne T001
    09:47  No hot meal for Hillside, 1A: 10 Cheese roll, 12 MISSING
    09:47  The North van leaves, 2 minutes late

    Riverbank: 20 ordered = 0 hot + 20 substituted + 0 missing
    Hillside: 22 ordered = 0 hot + 10 substituted + 12 missing
    In all: 42 ordered = 0 hot + 30 substituted + 12 missing

    """
}

test "a van waits for two trays that only make a meal together" {
  today = lasagne_and_carrots()
  mishaps = trouble_in(
    today,
    `{"slow_trays": [{"tray": "T001", "percent": 115}, {"tray": "T002", "percent": 235}]}`,
  )
  expect printed(today, mishaps) == """
    09:00  Load Left oven at 170°C from the fridge: Lasagne T001
    09:00  Load Right oven at 180°C from the fridge: Carrots T002
    09:24  Running slow, at 35°C: Carrots T002
    09:30  The North van is here
    09:45  Hold the North van for: Lasagne T001; Carrots T002
    09:46  Release from Left oven to the North van: Lasagne T001
    09:46  Release from Right oven to the North van: Carrots T002
    09:46  The North van leaves, 1 minute late

    Hillside: 22 ordered = 22 hot + 0 substituted + 0 missing
    In all: 22 ordered = 22 hot + 0 substituted + 0 missing

    """
}

test "a van doesn't wait for part of a meal" {
  today = lasagne_and_carrots()
  mishaps = trouble_in(today, """
    \{"slow_trays": [\{"tray": "T001", "percent": 115}],
     "silent_probes": [\{"tray": "T002", "from": "09:00"}]}
    """)
  expect printed(today, mishaps) == """
    09:00  Load Left oven at 170°C from the fridge: Lasagne T001
    09:00  Load Right oven at 180°C from the fridge: Carrots T002
    09:01  Check the silent probe: Carrots T002
    09:30  The North van is here
    09:45  Too late for the North van, so set aside from Left oven: Lasagne T001
    09:45  Too late for the North van, so set aside from Right oven: Carrots T002
    09:45  No hot meal for Hillside, 1A: 22 Cheese roll
    09:45  The North van leaves

    Hillside: 22 ordered = 0 hot + 22 substituted + 0 missing
    In all: 22 ordered = 0 hot + 22 substituted + 0 missing

    """
}

test "no tray goes into an oven counting on a wait" {
  expect printed(one_lasagne("09:30", "09:38", 10)) == """
    09:30  The North van is here
    09:38  Not cooked for the North van, so leave in the fridge: Lasagne T001
    09:38  No hot meal for Hillside, 1A: 22 Cheese roll
    09:38  The North van leaves

    Hillside: 22 ordered = 0 hot + 22 substituted + 0 missing
    In all: 22 ordered = 0 hot + 22 substituted + 0 missing

    """
}

test "a van isn't held for a tray in the minute that it reaches its cook limit" {
  var today = one_lasagne("09:30", "09:48", 10)
  today.dishes[lasagne].max_cook_minutes = 48
  text = printed(today, first_tray_takes(125))
  expect text.contains("09:48  The North van leaves\n") and not text.contains("Hold")
}

test "a van isn't held for a tray that couldn't be done within the warm limit of one that's on it" {
  var (today, mishaps) = late_lasagne(10)
  today.dishes[lasagne].max_warm_minutes = 7
  mishaps.slow_trays[0].percent = 125
  expect printed(today, mishaps) == """
    09:02  Load Oven at 170°C from the fridge: Lasagne T001 T002
    09:30  The North van is here
    09:42  Release from Oven to the North van: Lasagne T001
    09:45  Too late for the North van, so set aside from Oven: Lasagne T002
    09:45  No hot meal for Hillside, 2A: 22 Cheese roll
    09:45  The North van leaves

    Hillside: 46 ordered = 24 hot + 22 substituted + 0 missing
    In all: 46 ordered = 24 hot + 22 substituted + 0 missing

    """
}

test "a van is held for a tray that could be done in the minute of its cook limit, but no later" {
  var today = one_oven(2, [
    may_wait(north("09:30", "09:45", [class("1A", 24, ["Lasagne"])]), 10),
    may_wait(south("09:30", "09:45", [class("Owls", 20, ["Lasagne"])]), 10),
  ])
  today.dishes[lasagne].max_cook_minutes = 48
  mishaps = trouble_in(
    today,
    `{"slow_trays": [{"tray": "T001", "percent": 125}, {"tray": "T002", "percent": 120}]}`,
  )
  expect printed(today, mishaps) == """
    09:00  Load Oven at 170°C from the fridge: Lasagne T001 T002
    09:30  The North van is here
    09:30  The South van is here
    09:45  Too late for the North van, so set aside from Oven: Lasagne T001
    09:45  No hot meal for Hillside, 1A: 24 Cheese roll
    09:45  The North van leaves
    09:45  Hold the South van for: Lasagne T002
    09:48  Release from Oven to the South van: Lasagne T002
    09:48  The South van leaves, 3 minutes late

    Hillside: 24 ordered = 0 hot + 24 substituted + 0 missing
    Riverbank: 20 ordered = 20 hot + 0 substituted + 0 missing
    In all: 44 ordered = 20 hot + 24 substituted + 0 missing

    """
}

test "a van waits until the last minute of the warm limit of a tray that's on it, if that's enough" {
  // T001 is done at 09:36.
  (limit, used, leaving, hot) = each(
    (9, 9, "09:45  The North van leaves", 24),
    (11, 9, "09:45  The North van leaves", 24),
    (12, 12, "09:48  The North van leaves, 3 minutes late", 46),
  )
  var (today, mishaps) = late_lasagne(10)
  today.dishes[lasagne].max_warm_minutes = limit
  mishaps.slow_trays.append(first_tray_takes(89).slow_trays)
  text = printed(today, mishaps)
  expect text.contains("{leaving}\n") and text.contains("In all: 46 ordered = {hot} hot")
  expect text.contains("Hold") == (limit == 12)
  expect records(today, mishaps).contains("Used {used} of {limit} minutes of its warm limit")
}

test "a tray that's done during the wait can end it, by its own warm limit" {
  // The carrots are done at 09:47, and the lasagne would be at 09:52.
  var today = lasagne_and_carrots()
  today.vans[0].schools[0].classes = [class("1A", 22, ["Lasagne"]), class("2A", 22, ["Carrots"])]
  today.dishes[carrots].max_warm_minutes = 2
  mishaps = trouble_in(
    today,
    `{"slow_trays": [{"tray": "T001", "percent": 130}, {"tray": "T002", "percent": 110}]}`,
  )
  text = printed(today, mishaps)
  expect text.contains("09:47  Release from Right oven to the North van: Carrots T002\n")
  expect text.contains("09:47  The North van leaves, 2 minutes late\n")
}

// T001 is done at 09:40 with nowhere to go, and has to start its hold again at 09:45.
fn lost_hold(percent: trouble.Percent) -> (Kitchen, Trouble) {
  var today = Kitchen { ..late_lasagne(10).0, cabinets: [] }
  today.vans[0].arrives = today.vans[0].leaves
  today.dishes[lasagne].max_warm_minutes = 6
  mishaps = trouble_in(today, """
    \{"slow_trays": [\{"tray": "T001", "percent": 92}, \{"tray": "T002", "percent": {percent}}],
     "silent_probes": [\{"tray": "T001", "from": "09:44", "until": "09:45"}]}
    """)
  (today, mishaps)
}

test "a tray that passes its warm limit in its oven is thrown away, and the van waits for another" {
  (today, mishaps) = lost_hold(120)
  expect printed(today, mishaps) == """
    09:03  Load Oven at 170°C from the fridge: Lasagne T001 T002
    09:44  Check the silent probe: Lasagne T001
    09:45  The North van is here
    09:45  Hold the North van for: Lasagne T002
    09:47  Done too early for the North van, so throw away from Oven: Lasagne T001
    09:51  Release from Oven to the North van: Lasagne T002
    09:51  No hot meal for Hillside, 2A: 22 Cheese roll
    09:51  The North van leaves, 6 minutes late

    Hillside: 46 ordered = 24 hot + 22 substituted + 0 missing
    In all: 46 ordered = 24 hot + 22 substituted + 0 missing

    """
}

test "a van isn't held for a tray that would pass its warm limit before its new hold ends" {
  (today, mishaps) = lost_hold(100)
  text = printed(today, mishaps)
  expect text.contains("09:45  Too late for the North van, so set aside from Oven: Lasagne T001\n")
  expect text.contains("09:45  The North van leaves\n")
}

test "a tray that was done within its cook limit, and lost its hold, is still waited for" {
  var today = Kitchen { ..one_lasagne("09:50", "09:50", 10), cabinets: [] }
  today.dishes[lasagne].max_cook_minutes = 48
  mishaps =
    trouble_in(today, `{"silent_probes": [{"tray": "T001", "from": "09:49", "until": "09:50"}]}`)
  text = printed(today, mishaps)
  expect text.starts_with("09:02  Load Oven at 170°C from the fridge: Lasagne T001\n")
  expect text.contains("09:52  Release from Oven to the North van: Lasagne T001\n")
}

// The North van's lasagne has the one rack until 09:48, and the South van wants it next.
fn queue_for_the_rack(leaves: Str) -> Kitchen {
  var today = one_lasagne("09:30", "09:45", 10)
  today.ovens[0].racks = 1
  today.vans.push(south("10:00", leaves, [class("Owls", 20, ["Carrots"])]))
  today
}

test "a held van's tray keeps its rack, and the next goes in as it comes out" {
  text = printed(queue_for_the_rack("10:08"), first_tray_takes(120))
  expect text.contains("""
    09:48  The North van leaves, 3 minutes late
    09:48  Load Oven at 180°C from the fridge: Carrots T002
    """)
  expect text.ends_with("In all: 42 ordered = 42 hot + 0 substituted + 0 missing\n")
}

// The South van's lasagne needs the Oven by 09:46, and its carrots have an oven of their own from
// 09:44.
fn meal_in_two_ovens(percent: trouble.Percent) -> (Kitchen, Trouble) {
  var today = queue_for_the_rack("10:26")
  today.vans[1].schools[0].classes[0].meal = ["Lasagne", "Carrots"]
  today.ovens.push(Oven { name: "Spare oven", racks: 1 })
  today.dishes[carrots].cook_minutes = 42
  today.dishes[carrots].max_warm_minutes = 5
  mishaps = trouble_in(today, """
    \{"slow_trays": [\{"tray": "T001", "percent": {percent}}],
     "failed_ovens": [\{"oven": "Spare oven", "from": "09:00", "until": "09:44"}]}
    """)
  (today, mishaps)
}

test "a meal isn't started if part of it needs the rack of a tray that a van will wait for" {
  var (today, mishaps) = meal_in_two_ovens(120)
  today.vans[0].max_wait_minutes = each(2, 3)
  text = printed(today, mishaps)
  expect if today.vans[0].max_wait_minutes == 3 {
    text.contains("leave in the fridge: Lasagne T002; Carrots T003\n")
  } else {
    text.contains("Riverbank: 20 ordered = 20 hot")
  }
}

test "the plan counts on the rack of a tray that its cook limit won't let the van wait for" {
  var (today, mishaps) = meal_in_two_ovens(125)
  today.dishes[lasagne].max_cook_minutes = 48
  expect printed(today, mishaps).contains("Riverbank: 20 ordered = 20 hot")
}

test "the plan counts on the rack of a tray that another's warm limit won't let the van wait for" {
  // The North van's lasagne needs it until 09:48. Its rice bake allows that, unless it's done
  // early.
  var (today, mishaps) = meal_in_two_ovens(120)
  today.vans[0].schools[0].classes.push(class("Diet table", 6, ["Rice bake"], ["gluten"]))
  today.ovens.push(Oven { name: "Rice oven", racks: 1 })
  mishaps.failed_ovens.push(trouble.FailedOven { oven: "Rice oven", from: time("09:35") })
  today.dishes[rice_bake].max_warm_minutes = 17
  (percent, hot) = each((96, 20), (100, 0))
  mishaps.slow_trays.push(trouble.SlowTray { tray: "T002", percent })
  expect printed(today, mishaps).contains("Riverbank: 20 ordered = {hot} hot")
}

test "the rest of a meal isn't started for a tray that needs a wait" {
  var today = lasagne_and_carrots()
  today.dishes[carrots].max_warm_minutes = 2
  text = printed(today, first_tray_takes(130))
  expect text.contains("leave in the fridge: Carrots T002\n") and not text.contains("Hold")
}

test "the plan for a later van allows for the cold meals that a held van may need" {
  // An oven comes back during the wait, in time for one tray. If the North van's 22 children take
  // their cheese rolls, the 10 that are left go further if the Owls eat hot. Otherwise the diet
  // table, which can't eat them, would get the rack.
  var today = one_lasagne("09:30", "09:45", 10)
  today.ovens = [Oven { name: "Oven", racks: 1 }, Oven { name: "Spare oven", racks: 1 }]
  today.cold_meals[0].portions = 32
  today.dishes[rice_bake].cook_minutes = 20
  today.vans.push(south("10:00", "10:06", [
    class("Owls", 30, ["Carrots"]),
    class("Diet table", 6, ["Rice bake"], ["gluten"]),
  ]))
  mishaps = trouble_in(today, """
    \{"slow_trays": [\{"tray": "T001", "percent": 120}],
     "failed_ovens": [\{"oven": "Spare oven", "from": "09:00", "until": "09:46"},
       \{"oven": "Oven", "from": "09:47"}]}
    """)
  text = printed(today, mishaps)
  expect text.contains("09:46  Load Spare oven at 180°C from the fridge: Carrots T003\n")
  expect text.ends_with("In all: 58 ordered = 30 hot + 22 substituted + 6 missing\n")
}
