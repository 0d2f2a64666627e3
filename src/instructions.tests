import ./samples
import ./trouble { Trouble }

test "a bad day's instructions" {
  expect samples.printed(samples.small(), samples.bad_day()) == """
    09:00  Load Left oven at 170°C from the fridge: Lasagne T001 T002
    09:00  Load Right oven at 180°C from the fridge: Rice bake T003; Carrots T004
    09:05  Load Left oven at 170°C from the fridge: Lasagne T006 T007
    09:09  Load Right oven at 180°C from the fridge: Carrots T005
    09:20  Release from Right oven to Warmer: Carrots T004
    09:25  Load Right oven at 180°C from the fridge: Carrots T008 T009
    09:29  Check the silent probe: Rice bake T003
    09:29  Release from Right oven to Warmer: Carrots T005
    09:33  Release from Right oven to Warmer: Rice bake T003
    09:35  Right oven has FAILED
    09:35  Move from Right oven to the bench: Carrots T008 T009
    09:40  Release from Left oven to Warmer: Lasagne T002
    09:45  The North van is here
    09:45  Move from Warmer to the North van: Lasagne T002; Rice bake T003; Carrots T004 T005
    09:45  Release from Left oven to Warmer: Lasagne T006 T007
    09:48  Running slow, at 48°C: Lasagne T001
    09:48  Too late for the North van, so set aside from Left oven: Lasagne T001
    09:48  Load Left oven at 180°C from the bench: Carrots T008 T009
    09:50  Right oven is working again
    10:00  No hot meal for Hillside, 2A: 25 Cheese roll
    10:00  The North van leaves
    10:04  Release from Left oven to Warmer: Carrots T008 T009
    10:15  The South van is here
    10:15  Move from Warmer to the South van: Lasagne T006 T007; Carrots T008 T009
    10:30  The South van leaves

    Hillside: 53 ordered = 28 hot + 25 substituted + 0 missing
    Riverbank: 48 ordered = 48 hot + 0 substituted + 0 missing
    In all: 101 ordered = 76 hot + 25 substituted + 0 missing

    """
}

test "vans that arrive together are both announced before either is loaded" {
  var today = samples.small(), printed = ""
  today.cabinets[0].racks = 9
  today.vans[1].arrives = today.vans[0].arrives
  _ = samples.watch_day(today, Trouble {}, none, (so_far, now, notices) => {
    if now == today.vans[0].arrives.minute { printed = for_minute(so_far, now, notices) }
  })

  expect printed == """
    09:45  The North van is here
    09:45  The South van is here
    09:45  Move from Warmer to the North van: Lasagne T001 T002; Rice bake T003; Carrots T004 T005
    09:45  Move from Warmer to the South van: Lasagne T006 T007; Carrots T008 T009

    """
}
