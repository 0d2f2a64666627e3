// Small mornings on which dishes have limits, with all that's printed.
import ./documents
import ./kitchen { Kitchen }
import ./samples {
  class, first_tray_takes, lasagne, north, one_oven, outages, printed, records, time, trouble_in,
  two_lasagnes,
}

test "a tray is held back until it could be done a tenth early, and others use its rack" {
  var today = one_oven(1, [north("10:45", "11:00", [class("1A", 22, ["Lasagne", "Carrots"])])])
  today.dishes[lasagne].max_warm_minutes = 60
  expect printed(today, first_tray_takes(89)) == """
    09:00  Load Oven at 180°C from the fridge: Carrots T002
    09:20  Release from Oven to Warmer: Carrots T002
    09:24  Load Oven at 170°C from the fridge: Lasagne T001
    10:00  Release from Oven to Warmer: Lasagne T001
    10:45  The North van is here
    10:45  Move from Warmer to the North van: Lasagne T001; Carrots T002
    11:00  The North van leaves

    Hillside: 22 ordered = 22 hot + 0 substituted + 0 missing
    In all: 22 ordered = 22 hot + 0 substituted + 0 missing

    """
}

test "the warm limit outranks the margin for slow trays, but takes no more of it than it needs" {
  var today = one_oven(1, [north("10:30", "10:30", [class("1A", 22, ["Lasagne"])])])
  (limit, start) = each((4, "09:50"), (6, "09:48"), (12, "09:42"), (60, "09:42"))
  today.cabinets = []
  today.dishes[lasagne].max_warm_minutes = limit
  expect printed(today).starts_with("{start}  Load Oven")
}

test "a tray that's done a minute too early is thrown away, and one that's just in time isn't" {
  var today = Kitchen { ..two_lasagnes("10:30", "10:30"), cabinets: [] }
  today.dishes[lasagne].max_warm_minutes = 6
  today.dishes[lasagne].reserve_trays = 1
  mishaps = trouble_in(
    today,
    `{"slow_trays": [{"tray": "T001", "percent": 89}, {"tray": "T002", "percent": 86}]}`,
  )
  expect printed(today, mishaps) == """
    09:48  Load Oven at 170°C from the fridge: Lasagne T001 T002
    10:23  Done too early for the North van, so throw away from Oven: Lasagne T002
    10:30  The North van is here
    10:30  Release from Oven to the North van: Lasagne T001
    10:30  No hot meal for Hillside, 2A: 20 Cheese roll
    10:30  The North van leaves

    Hillside: 44 ordered = 24 hot + 20 substituted + 0 missing
    In all: 44 ordered = 24 hot + 20 substituted + 0 missing

    """
  text = records(today, mishaps)
  expect text.contains(
    "T002 Lasagne for Hillside: THROWN AWAY at 10:23, as it was done too early for its van\n"
  )
  expect text.ends_with("  10:23  thrown away\n")
}

test "a tray may go back in the minute that it reaches its bench limit, and cooks afresh" {
  var today = one_oven(1, [north("10:45", "11:00", [class("1A", 22, ["Lasagne"])])])
  today.dishes[lasagne].max_bench_minutes = 20
  today.dishes[lasagne].max_cook_minutes = 48
  today.dishes[lasagne].reserve_trays = 1
  expect printed(today, outages([("09:10", "09:20"), ("09:25", "09:35")])) == """
    09:00  Load Oven at 170°C from the fridge: Lasagne T001
    09:10  Oven has FAILED
    09:10  Move from Oven to the bench: Lasagne T001
    09:20  Oven is working again
    09:20  Load Oven at 170°C from the bench: Lasagne T001
    09:25  Oven has FAILED
    09:25  Move from Oven to the bench: Lasagne T001
    09:35  Oven is working again
    09:35  Load Oven at 170°C from the bench: Lasagne T001
    10:14  Release from Oven to Warmer: Lasagne T001
    10:45  The North van is here
    10:45  Move from Warmer to the North van: Lasagne T001
    11:00  The North van leaves

    Hillside: 22 ordered = 22 hot + 0 substituted + 0 missing
    In all: 22 ordered = 22 hot + 0 substituted + 0 missing

    """
}

test "a tray that's set aside in the minute of its cook limit isn't thrown away" {
  (leaves, percent) = each(("10:00", 300), ("09:48", 125))
  var today = one_oven(1, [north("09:45", leaves, [class("1A", 22, ["Lasagne"])])])
  today.dishes[lasagne].max_cook_minutes = 48
  text = printed(today, first_tray_takes(percent))
  expect text.contains("09:48  Too late for the North van, so set aside from Oven: Lasagne T001\n")
  expect not text.contains("throw away")
}

test "a tray's record shows what it used of each limit, once it has left" {
  var today = one_oven(1, [north("10:45", "11:00", [class("1A", 22, ["Lasagne"])])])
  today.dishes[lasagne].max_cook_minutes = 48
  today.dishes[lasagne].max_bench_minutes = 25
  today.dishes[lasagne].max_warm_minutes = 90
  var text = ""
  _ = samples.watch_day(
    today,
    outages([("09:10", "09:20"), ("09:25", "09:35")]),
    none,
    (day, now, _) => {
      text = documents.cooking_records(day, 0).text
      expect text.contains("Used") == (now == time("11:00").minute)
    },
  )

  expect text.contains("""
      Used 39 of 48 minutes of its cook limit
      Used 20 of 25 minutes of its bench limit
      Used 46 of 90 minutes of its warm limit
      09:00  to Oven
    """)
}
