# Lunch Out of the Ovens

A school district's central kitchen has to cook hundreds of trays before its vans leave for the
schools. `lunch` directs that morning. It shares the ovens among trays whose temperatures and
allergens agree, tells staff what to load and when, and follows each tray's temperature probe until
the food is done. It writes a loading list for each van, and a cooking record for every tray. The
ovens and probes are simulated.

If a class's whole meal isn't ready when its van leaves, the class gets a cold meal instead. If there
aren't enough cold meals that it can safely eat, the rest of its portions are missing.

## Running a morning
From the top of the project, build the program and run the small example:

    stet build -o out/lunch
    out/lunch examples/small.json --out tmp/calm

It prints the instructions for staff as the day goes, and then each school's totals. T001 to T009 are
the trays, and the Warmer is a cabinet that keeps them hot until their van comes.

    09:00  Load Left oven at 170°C from the fridge: Lasagne T001 T002
    09:00  Load Right oven at 180°C from the fridge: Rice bake T003; Carrots T004
    09:05  Load Left oven at 170°C from the fridge: Lasagne T006 T007
    09:20  Release from Right oven to Warmer: Carrots T004
    09:25  Load Right oven at 180°C from the fridge: Carrots T005 T008 T009
    09:30  Release from Right oven to Warmer: Rice bake T003
    09:40  Release from Left oven to Warmer: Lasagne T001 T002
    09:45  The North van is here
    09:45  Move from Warmer to the North van: Lasagne T001 T002; Rice bake T003; Carrots T004
    09:45  Release from Right oven to the North van: Carrots T005
    09:45  Release from Left oven to Warmer: Lasagne T006 T007
    09:45  Release from Right oven to Warmer: Carrots T008 T009
    10:00  The North van leaves
    10:15  The South van is here
    10:15  Move from Warmer to the South van: Lasagne T006 T007; Carrots T008 T009
    10:30  The South van leaves

    Hillside: 53 ordered = 53 hot + 0 substituted + 0 missing
    Riverbank: 48 ordered = 48 hot + 0 substituted + 0 missing
    In all: 101 ordered = 101 hot + 0 substituted + 0 missing

A tray is *done* once its probe has stayed at its dish's temperature for its dish's time, which is
called its *hold*. Only then is it *released* to a cabinet or a van.

As each van leaves, two papers are saved in tmp/calm. `van-1-north-loading.txt` lists its trays and
cold meals, and what each class gets. `van-1-north-cooking.txt` has each tray's moves and probe
readings, and what became of it. Papers are never overwritten, so give each run a folder of its own.

| Option | Meaning |
|-|-|
| `--out FOLDER` | Where the papers go. It has to be new or empty. |
| `--trouble FILE` | What goes wrong today. The plan only finds out as it happens. |
| `--seed N` | Each tray takes 90 to 115% of its usual time to heat, the same for the same N. |
| `--minute TIME` | How long a kitchen minute lasts, up to `1m`. Without it, the day runs at once. |

The program exits with 0 if everyone is fed, hot or cold, and with 1 if portions are missing. It exits
with 2 for a wrong file, or an option that's wrong or given twice, and with 3 if output was lost.

All the ovens are watched at once, while one task prints and another saves. So a hung oven doesn't
hide the others' readings, and a slow reader of the instructions doesn't hold up the cooking or the
papers. If the instructions can't be printed, the day stops. A paper that can't be saved is reported
at once on standard error, and the day goes on. It only waits for that report if standard error is a
pipe that has filled up. After Ctrl-C, vans that haven't left still get cooking records, marked as
unfinished. After a kill or a power cut, they don't.

## When things go wrong
This is the same morning with a failed oven, a slow tray and a silent probe:

    out/lunch examples/small.json --out tmp/bad-day --trouble examples/small-trouble.json

These are some of the lines that it prints:

    09:35  Right oven has FAILED
    09:35  Move from Right oven to the bench: Carrots T008 T009
    09:48  Running slow, at 48°C: Lasagne T001
    09:48  Too late for the North van, so set aside from Left oven: Lasagne T001
    09:48  Load Left oven at 180°C from the bench: Carrots T008 T009
    10:00  No hot meal for Hillside, 2A: 25 Cheese roll
    Hillside: 53 ordered = 28 hot + 25 substituted + 0 missing

- *The bench* is where a failed oven's trays wait, and cool, until they can go into a working oven.
- A tray is *set aside* when it's too late for its van. That frees its rack, and the tray is never
  cooked further or sent.
- A tray is *thrown away* when it passes one of its dish's time limits. The kitchen may keep a
  *reserve* of raw trays to replace it.
- A van is *held* when it stays past its time for trays that are nearly done, if it's allowed to.

To watch a whole district of 423 trays have a bad day, over about ten seconds, run:

    out/lunch examples/district.json --out tmp/district --trouble examples/district-trouble.json --seed 1 --minute 50ms

## What's proved
The compiler proves these for every kitchen file that's accepted, whatever the ovens report. They're
about the program's own account of the day.
- **Release.** A tray can't be in a cabinet or a van unless its record has a reading at or above its
  dish's temperature for every minute of the hold, up to its release. The temperature and hold are
  the kitchen file's, and the readings are those that its own oven gave for its own probe. No tray is
  lost, relabeled or taken off a van. One that's set aside or thrown away stays so.
- **Limits.** Going by the moves and readings in its record, no tray in a cabinet or on a van has
  passed any of the limits that the kitchen file gives its dish. The warm limit is counted to the
  minute that its own van really leaves, after any wait. It starts when the probe first shows that
  the tray is done, so time spent hot with a silent probe before that isn't counted.
- **Reserves.** No more reserve trays of a dish are labeled than the kitchen file gives. Each replaces
  a different thrown-away tray, and has its dish, school and van.
- **Ovens.** Incompatible trays are never in the same oven, and no oven or cabinet has more trays
  than the kitchen file gives it racks. The temperature in a "Load" line suits every tray that's then
  in that oven.
- **Vans.** Each van leaves once, neither before its time nor after its deadline, and all have left
  before the totals are printed. No tray joins a van that has left. Each tray that a van stays for is
  expected to be done within its own warm limit, and those of the trays on the van.
- **Portions.** Each van has one delivery for each of its schools. A school's hot, substituted and
  missing portions add up to its order. A class eats hot all together or not at all, and no more hot
  portions are promised than are on the van.
- **Allergens.** Every dish that a class orders is marked free from all that the class avoids, and
  contains none of it. Every allergen that's named is one of the kitchen's. No class gets a cold meal
  that the kitchen file says contains what it avoids.
- **Cold meals.** All the vans draw on one store. What's left of each meal, and what has been given
  out, add up to the kitchen file's stock. No portion is missing while a safe one is left. The cold
  meals that are counted for a school's loading list are just those that its classes get.

The compiler also checks that the program never removes or replaces a file.

The rules for release, limits, racks and incompatible trays are checked on every move, so they hold
whatever the plan asks for. If it ever asked for a move that breaks one, the program would stop with
a panic. The proofs don't rule that out, and nor do they say that anything is cooked or that anyone
eats hot.

## What's only tested
Reading the files, making the plan, and printing what happened are tested, and not proved.
- **The files.** Tests check that the JSON is read rightly, that a sound kitchen is accepted, that
  names which read the same are refused, and that enough trays are made.
- **The ovens.** The simulator is only tested, and so is handing in each oven's answer as that oven's.
- **The plan.** On generated days with no trouble, nothing is thrown away and the order of the ovens
  changes no school's totals. With no seed either, the children eat as well as the opening plan said.
  The plan's choice of classes is compared with the other choices.
- **Timing.** The estimate of when a tray will be done is only tested. So is when a tray is set aside,
  thrown away, replaced or put back from the bench, and whether a van waits and for which trays,
  including that they could meet their cook limits.
- **Sharing out.** A van's hot and cold meals are meant to leave the fewest of its children without.
  On generated days, that's compared with every other way to share them.
- **The instructions and papers.** On generated days, a model of the staff does just what's printed,
  while probes dip and ovens fail or go silent. It checks the rules, and that every tray's record has
  every move with its true time, which the proofs of the cook and bench limits rely on.
- **The command.** Tests check its exit codes, and that every record is saved. A script audits the
  built program's output for 423 and 4,230 trays, and for 10,000 that are all replaced, or all waited
  for.

To check it all, run `stet prove --thorough` and then `stet test --thorough --scripts`.

## The input files
The kitchen file is JSON, and every field in this table is required. Start from examples/small.json.

| Field | What it holds |
|-|-|
| `opens` | When cooking may start. Times are `HH:MM`, all in one day. |
| `allergens` | Every name that `contains`, `free_from` and `avoids` may use. They're matched by name alone, so "wheat" doesn't count as "gluten". |
| `ovens`, `cabinets` | A `name` and its `racks`. A rack holds one tray. |
| `dishes` | A `name`, `portions_per_tray`, the range `oven_min_c` to `oven_max_c`, and the usual `cook_minutes`. A tray is released once its probe has shown `core_c` or more for `hold_minutes`. Two trays are incompatible if one `contains` what the other is `free_from`. |
| `cold_meals` | A `name`, the `portions` in stock, and what it `contains`. |
| `vans` | A `name`, when it `arrives` and `leaves`, and its `schools`, each with a `name` and `classes`. |
| `classes` | A `name`, its `portions`, the dishes of its `meal`, and what it `avoids`. Each of those dishes has to be `free_from` all that it avoids. |

Ovens run from 50 to 300°C, `core_c` is from 30 to 100, and a class or a tray has up to 10,000
portions. No two allergens may have the same name, and nor may two things of any other kind, apart
from classes in different schools. Case, extra spaces and invisible characters don't make a name
different.

### A dish's limits and reserve
A dish may also have any of these. Each limit is 0 to 1439 minutes, and absent means unlimited. A
tenth and a fifth are of `cook_minutes`, rounded up.

| Field | What it holds |
|-|-|
| `max_warm_minutes` | The warm limit runs from when a tray is first done until its van leaves. It has to be at least a tenth. A raw tray isn't loaded until it could be done a tenth early and keep to this. |
| `max_cook_minutes` | The cook limit runs from when a tray was last loaded until it's done in that oven. It has to be at least `cook_minutes` plus a fifth. |
| `max_bench_minutes` | The bench limit covers all of a tray's stays on the bench, added up. |
| `reserve_trays` | These are unlabeled raw trays in the fridge, from 0 (the default) to 10,000. One replaces a thrown-away tray whose van leaves at least `cook_minutes` later. |

A tray's record shows the minutes that it used of each limit, or when and why it was thrown away. With
a cook limit of 50 and a reserve, a dead probe leads to:

    09:50  Not done in 50 minutes, so throw away from Oven: Lasagne T001
    09:50  Label a reserve tray for Hillside, in place of T001: Lasagne T003
    09:50  Load Oven at 170°C from the fridge: Lasagne T003

### A van's wait
A van may also have `max_wait_minutes`, from 0 (the default) to 60. Its deadline is `leaves` plus
that, and can't be after 23:59. A tray is nearly done if it's in an oven, has just been read, and
could be done by the deadline at its dish's usual rate, without passing its own cook or warm limit, or
the warm limit of a tray on its van. The van stays while such trays would leave fewer of its children
without a meal, or as many and more eating hot:

    09:45  Hold the North van for: Lasagne T002
    09:48  Release from Oven to the North van: Lasagne T002
    09:48  The North van leaves, 3 minutes late

It never stays past the warm limit of a tray that's on it. Its loading list says how late it was, and
cold meals and the totals follow the order in which vans really leave. Loads and replacements still
go by `leaves`.

### The trouble file
The trouble file may list `failed_ovens` and `silent_probes`, each `from` a time and perhaps `until`
another, and `slow_trays`, which take a `percent` of their usual time. See
examples/small-trouble.json. Trays are numbered by van, school and dish, in the kitchen file's order.
A replacement takes the next unused number, and the trouble file can't name it.

## The plan's limits
The plan is a quick, greedy one, so a busy kitchen may feed fewer children, hot or at all, than the
best plan would. It takes the vans in the order that they're due, and doesn't look ahead to later
ones. One plan *does better* than another if it leaves fewer children without a meal, or as many and
more eating hot. The plan is made afresh each minute, but an earlier one that can still be carried out
is kept if it does better.

Where nothing else settles which oven a tray gets, the plan prefers the smaller, unless preferring the
larger does better. Each plan has one preference for all its trays, so it may still miss the best
choice of ovens. Their order in the file only matters between ovens of the same size.

A tray with no cabinet room starts early enough to be a fifth slow and still make its van. It gets
that *margin* if an oven has room, unless the plan does better without it. A tray with cabinet room is
just cooked as early as it can be, so in busy ovens it may have no time to spare.

A warm limit leaves less of the day to cook in, so busy ovens may feed fewer children hot, and a tray
that's thrown away may be too late to replace. No rack is kept free for a replacement.

A van waits for its own children's sake alone. A slow tray then keeps its rack for longer, so a later
van may get fewer hot meals. A wait can also be in vain, if the tray stays slow, or if one that's done
during the wait has too short a warm limit.

Trays on the bench go back in ahead of raw ones if they can still make their vans, unless the plan
does better otherwise. Where they can't all go first, it tries them by school and then by dish, and
may miss the best choice.

When the ovens can't cook for all of a van's classes, the plan chooses among them, counting only the
cold meals that earlier vans are expected to leave:
- For a van of up to six classes, it takes the best of all the choices that it can fit. It tries to
  fit one with the longest trays first, and then a class at a time in each of the two orders below.
- For a larger van, it takes the better of two orders, and so may miss the best choice. One has
  first the classes that those cold meals couldn't feed, and the other has the largest first.

When a van leaves short of trays, the best way to share them out can be missed if more than 10 of its
classes are in schools that are short.

A day of 423 trays takes about a tenth of a second, and ten times that a few seconds. When the ovens
are short of room more plans are tried, above all with trays on the bench, and it can take twenty
times as long or more.

## Reading the code
NOTES.md has the rules that must always hold, and the finer ones that aren't given here. Start with
src/shift.stet, which runs the day a minute at a time. It asks src/agenda.stet what to load, and that
chooses among the plans that src/planner.stet makes. Every move then has to get past src/floor.stet
and src/tray.stet. The tests' shared kitchens and helpers are in src/samples.tests.
