import ./kitchen
import ./samples

fn bad_day() -> Shift { samples.run_day(samples.small(), samples.bad_day()) }

test "a loading list says what to load and who gets it" {
  day = bad_day()
  list = loading_list(day, day.departures[0])
  expect list.file_name == "van-1-north-loading.txt"
  expect list.text == """
    Loading list for the North van, leaving at 10:00

    Hillside: 53 ordered = 28 hot + 25 substituted + 0 missing

      Load         Portions  Spare  Trays
      Lasagne            24      2  T002
      Rice bake          12      6  T003
      Carrots            80     52  T004 T005
      Cheese roll        25      0  cold

      Class       Ordered  Hot  Substituted  Missing  Meal
      1A               22   22            0        0  Lasagne, Carrots
      2A               25    0           25        0  25 Cheese roll
      Diet table        6    6            0        0  Rice bake, Carrots (avoids gluten)

    """
}

test "a record has every move and every reading" {
  day = bad_day()
  expect cooking_record(day, 7) == """
    T008 Carrots for Riverbank: released at 10:04
      Needs 63°C for 1 minute, in an oven at 180 to 220°C
      Free from gluten
      09:25  to Right oven
      09:26    probe   7  10  13  16  19  22  25  28  31   -
      09:35  to the bench
      09:48  to Left oven
      09:49    probe  21  24  27  30  33  36  39  42  45  49
      09:59    probe  52  55  58  61  64  67
      10:04  to Warmer
      10:15  to the South van

    """
}

fn headings(day: Shift, van: Size) -> List<Text> {
  cooking_records(day, van).text
    .lines()
    .filter_map(line => if line.starts_with("T0") { "{line}" } else { none })
}

test "every tray has a record, whatever became of it" {
  expect headings(bad_day(), 0) == [
    "T001 Lasagne for Hillside: NOT RELEASED, as it wasn't done in time",
    "T002 Lasagne for Hillside: released at 09:40",
    "T003 Rice bake for Hillside: released at 09:33",
    "T004 Carrots for Hillside: released at 09:20",
    "T005 Carrots for Hillside: released at 09:29",
  ]
  expect headings(Shift.new(samples.small()), 1)[0]
    == "T006 Lasagne for Riverbank: NOT RELEASED, as the run was stopped"
}

test "a tray that was done, but had nowhere to go, isn't recorded as late" {
  today = kitchen.Kitchen { ..samples.small(), cabinets: [] }
  mishaps = samples.trouble_in(today, """
    \{"slow_trays": [\{"tray": "T001", "percent": 50}],
     "silent_probes": [\{"tray": "T001", "from": "09:44"}]}
    """)
  expect headings(samples.run_day(today, mishaps), 0)[0]
    == "T001 Lasagne for Hillside: NOT RELEASED, as it was done at 09:26 but lost its hold while waiting"
}

test "a day with no ovens still has its papers" {
  today = kitchen.Kitchen { ..samples.small(), ovens: [] }
  day = samples.run_day(today)
  expect headings(day, 1)[0] == "T006 Lasagne for Riverbank: NOT COOKED"

  list = loading_list(day, day.departures[1]).text
  expect list.contains("Nothing to load") and list.contains("28 MISSING")
}

test "a van's name can't choose where its papers go" {
  var today = samples.small()
  today.vans[0].name = "../Old Town/Süd"
  expect file_name(Shift.new(today), 0, "loading") == "van-1-old-town-süd-loading.txt"
}
