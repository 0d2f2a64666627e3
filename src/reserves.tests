// Small mornings on which thrown-away trays are replaced, with all that's printed.
import ./kitchen { Kitchen }
import ./samples {
  carrots, class, first_tray_takes, lasagne, north, one_oven, outages, printed, records, south,
  trouble_in, two_lasagnes,
}
import ./trouble { Trouble }

test "a tray that's done too early is replaced, and its rack is used in the same minute" {
  var today = one_oven(1, [north("10:45", "11:00", [class("1A", 22, ["Lasagne", "Carrots"])])])
  today.dishes[lasagne].max_warm_minutes = 60
  today.dishes[lasagne].reserve_trays = 1
  expect printed(today, first_tray_takes(50)) == """
    09:00  Load Oven at 180°C from the fridge: Carrots T002
    09:20  Release from Oven to Warmer: Carrots T002
    09:24  Load Oven at 170°C from the fridge: Lasagne T001
    09:45  Done too early for the North van, so throw away from Oven: Lasagne T001
    09:45  Label a reserve tray for Hillside, in place of T001: Lasagne T003
    09:45  Load Oven at 170°C from the fridge: Lasagne T003
    10:25  Release from Oven to Warmer: Lasagne T003
    10:45  The North van is here
    10:45  Move from Warmer to the North van: Carrots T002; Lasagne T003
    11:00  The North van leaves

    Hillside: 22 ordered = 22 hot + 0 substituted + 0 missing
    In all: 22 ordered = 22 hot + 0 substituted + 0 missing

    """
}

fn dead_probe(leaves: Str) -> (Kitchen, Trouble) {
  var today = two_lasagnes("10:15", leaves)
  today.dishes[lasagne].max_cook_minutes = 50
  today.dishes[lasagne].reserve_trays = 2
  mishaps = trouble_in(today, """
    \{"slow_trays": [\{"tray": "T002", "percent": 126}],
     "silent_probes": [\{"tray": "T001", "from": "09:00"}]}
    """)
  (today, mishaps)
}

test "a tray with a dead probe is replaced at its cook limit, and one that's done then is kept" {
  (today, mishaps) = dead_probe("10:30")
  expect printed(today, mishaps) == """
    09:00  Load Oven at 170°C from the fridge: Lasagne T001 T002
    09:01  Check the silent probe: Lasagne T001
    09:50  Release from Oven to Warmer: Lasagne T002
    09:50  Not done in 50 minutes, so throw away from Oven: Lasagne T001
    09:50  Label a reserve tray for Hillside, in place of T001: Lasagne T003
    09:50  Load Oven at 170°C from the fridge: Lasagne T003
    10:15  The North van is here
    10:15  Move from Warmer to the North van: Lasagne T002
    10:30  Release from Oven to the North van: Lasagne T003
    10:30  The North van leaves

    Hillside: 44 ordered = 44 hot + 0 substituted + 0 missing
    In all: 44 ordered = 44 hot + 0 substituted + 0 missing

    """
}

test "a tray isn't replaced if its van leaves in less than the usual time" {
  (today, mishaps) = dead_probe("10:29")
  text = printed(today, mishaps)
  expect text.contains("so throw away") and not text.contains("reserve")
  expect not records(today, mishaps).contains("Replace")
}

test "a replaced tray and its replacement name each other" {
  (today, mishaps) = dead_probe("10:30")
  text = records(today, mishaps)
  expect text.contains(
    "T001 Lasagne for Hillside: THROWN AWAY at 09:50, as it wasn't done in 50 minutes\n  Replaced by T003\n"
  )
  expect text.contains("T003 Lasagne for Hillside: released at 10:30\n  Replaces T001\n")
}

test "the last reserve tray goes to the van that leaves first" {
  var today = one_oven(2, [
    south("11:15", "11:30", [class("Owls", 20, ["Lasagne"])]),
    north("10:45", "11:00", [class("1A", 22, ["Lasagne"])]),
  ])
  today.dishes[lasagne].max_bench_minutes = 20
  today.dishes[lasagne].reserve_trays = 1
  expect printed(today, outages([("09:10", "09:20"), ("09:25", "09:36")])) == """
    09:00  Load Oven at 170°C from the fridge: Lasagne T001 T002
    09:10  Oven has FAILED
    09:10  Move from Oven to the bench: Lasagne T001 T002
    09:20  Oven is working again
    09:20  Load Oven at 170°C from the bench: Lasagne T001 T002
    09:25  Oven has FAILED
    09:25  Move from Oven to the bench: Lasagne T001 T002
    09:36  Oven is working again
    09:36  Too long on the bench, so throw away: Lasagne T001 T002
    09:36  Label a reserve tray for Hillside, in place of T002: Lasagne T003
    09:36  Load Oven at 170°C from the fridge: Lasagne T003
    10:16  Release from Oven to Warmer: Lasagne T003
    10:45  The North van is here
    10:45  Move from Warmer to the North van: Lasagne T003
    11:00  The North van leaves
    11:15  The South van is here
    11:30  No hot meal for Riverbank, Owls: 20 Cheese roll
    11:30  The South van leaves

    Hillside: 22 ordered = 22 hot + 0 substituted + 0 missing
    Riverbank: 20 ordered = 0 hot + 20 substituted + 0 missing
    In all: 42 ordered = 22 hot + 20 substituted + 0 missing

    """
}

test "a replacement that's thrown away is replaced in its turn" {
  var today = one_oven(1, [north("10:45", "11:00", [class("1A", 22, ["Lasagne"])])])
  today.dishes[lasagne].max_bench_minutes = 0
  today.dishes[lasagne].reserve_trays = 2
  text = records(today, outages([("09:10", "09:11"), ("09:20", "09:21")]))
  expect text.contains(
    "T002 Lasagne for Hillside: THROWN AWAY at 09:21, as it was too long on the bench\n  Replaces T001\n  Replaced by T003\n"
  )
  expect text.contains("T003 Lasagne for Hillside: released at 10:01\n")
}

test "the side dish of a tray that's sure to be thrown away is cooked only if it can be replaced" {
  var today = one_oven(2, [north("10:45", "11:00", [class("1A", 22, ["Lasagne", "Carrots"])])])
  today.dishes[carrots].free_from = []
  today.dishes[carrots].max_warm_minutes = 62
  today.dishes[lasagne].max_cook_minutes = 48
  today.dishes[lasagne].max_warm_minutes = 60
  today.dishes[lasagne].reserve_trays = each(0, 1)
  percent = each(50, 200)
  if percent == 200 { today.dishes[lasagne].max_warm_minutes = none }
  text = printed(today, first_tray_takes(percent))
  expect text.contains("throw away from Oven: Lasagne T001")
  expect if today.dishes[lasagne].reserve_trays == 1 {
    text.contains("09:40  Load Oven at 180°C from the fridge: Carrots T002\n")
  } else {
    text.contains("leave in the fridge: Carrots T002\n")
  }
}
