# Lunch Out of the Ovens

`lunch` runs a central school kitchen's morning. It groups trays whose oven temperatures and
allergens agree, tells staff what to load, and follows simulated probes until each tray is done.
When a tray is slow, an oven fails or the warming cabinets fill up, it plans again. A failed oven's
trays cool on the bench, and go back in ahead of raw ones if they can still make their vans, unless
the children would lose by it. A slow tray that can't make its van is set aside, to free its rack. A
tray that passes one of its dish's time limits is thrown away, and replaced from the reserve if
there's time. A van may be allowed to wait for trays that are nearly done. If a class's whole meal
isn't ready when its van leaves, the class gets a cold meal.

## Running it
Build it with `stet release -o out/lunch`, and then:

    out/lunch examples/small.json --out tmp/calm
    out/lunch examples/small.json --out tmp/bad-day --trouble examples/small-trouble.json
    out/lunch examples/district.json --out tmp/district --trouble examples/district-trouble.json --seed 1 --minute 50ms

| Option | Meaning |
|-|-|
| `--out FOLDER` | Where the papers go. It has to be new or empty. |
| `--trouble FILE` | What goes wrong today. The plan only finds out as it happens. |
| `--seed N` | Each tray takes 90 to 115% of its usual time to heat, the same for the same N. |
| `--minute TIME` | How long a kitchen minute lasts, up to `1m`. Without it, the day runs at once. |

An option that's given twice is refused.

The instructions are printed as the day goes, and then each school's totals. These are some of the
second example's lines:

    09:00  Load Right oven at 180°C from the fridge: Rice bake T003; Carrots T004
    09:35  Right oven has FAILED
    09:35  Move from Right oven to the bench: Carrots T008 T009
    09:48  Running slow, at 48°C: Lasagne T001
    09:48  Too late for the North van, so set aside from Left oven: Lasagne T001
    10:00  No hot meal for Hillside, 2A: 25 Cheese roll
    Hillside: 53 ordered = 28 hot + 25 substituted + 0 missing

As each van leaves, two papers are saved. `van-1-north-loading.txt` lists its trays and cold meals,
and what each class gets. `van-1-north-cooking.txt` has each tray's moves and probe readings, and the
minutes that it used of each limit, or when and why it was thrown away. After Ctrl-C, vans that
haven't left get cooking records too, marked as unfinished. After a kill or a power cut, they don't.

All the ovens are watched at once, while one task prints and another saves. So a hung oven doesn't
hide the others' readings, and a slow reader of the instructions doesn't hold up the cooking or the
papers. A paper that can't be saved is reported at once on standard error, and the day goes on. It
only waits for that if standard error is a pipe that has filled up.

It exits with 0 if everyone is fed, hot or cold, 1 if portions are missing, 2 for a wrong option or
file, and 3 if output was lost.

## The input files
The kitchen file is JSON, and every field in this table is required. Start from examples/small.json.

| Field | What it holds |
|-|-|
| `opens` | When cooking may start. Times are `HH:MM`, all in one day. |
| `allergens` | Every name that `contains`, `free_from` and `avoids` may use. |
| `ovens`, `cabinets` | A `name` and its `racks`. A rack holds one tray. |
| `dishes` | A `name`, `portions_per_tray`, the range `oven_min_c` to `oven_max_c`, and the usual `cook_minutes`. A tray is released once its probe has shown `core_c` or more for `hold_minutes`. Two trays are incompatible if one `contains` what the other is `free_from`. |
| `cold_meals` | A `name`, the `portions` in stock, and what it `contains`. |
| `vans` | A `name`, when it `arrives` and `leaves`, and its `schools`, each with a `name` and `classes`. |
| `classes` | A `name`, its `portions`, the dishes of its `meal`, and what it `avoids`. Each of those dishes has to be `free_from` all that it avoids. |

A dish may also have any of these. Each limit is 0 to 1439 minutes, and absent means unlimited. A
tenth and a fifth are of `cook_minutes`, rounded up.

| Field | What it holds |
|-|-|
| `max_warm_minutes` | From when a tray is first done until its van leaves. It has to be at least a tenth. A raw tray isn't loaded until it could be done a tenth early and keep to this. |
| `max_cook_minutes` | From when a tray was last loaded until it's done in that oven. It has to be at least `cook_minutes` plus a fifth. |
| `max_bench_minutes` | All of a tray's stays on the bench, added up. |
| `reserve_trays` | Unlabeled raw trays in the fridge, from 0 (the default) to 10,000. One replaces a thrown-away tray whose van leaves at least `cook_minutes` later. |

With a cook limit of 50 and a reserve, a dead probe leads to:

    09:50  Not done in 50 minutes, so throw away from Oven: Lasagne T001
    09:50  Label a reserve tray for Hillside, in place of T001: Lasagne T003
    09:50  Load Oven at 170°C from the fridge: Lasagne T003

A van may also have `max_wait_minutes`, from 0 (the default) to 60. Its deadline is `leaves` plus
that, and can't be after 23:59. A tray is nearly done if it's in an oven, has just been read, and
could be done by the deadline at its dish's usual rate, without passing its own cook or warm limit, or
the warm limit of a tray on its van. The van stays while such trays would leave fewer of its children
without a meal, or as many and more eating hot:

    09:45  Hold the North van for: Lasagne T002
    09:48  Release from Oven to the North van: Lasagne T002
    09:48  The North van leaves, 3 minutes late

It never stays past the warm limit of a tray that's on it. Its loading list says how late it was, and
cold meals and the totals follow the order in which vans really leave. Loads and replacements still
go by `leaves`.

No two allergens may have the same name, and nor may two things of any other kind, apart from
classes in different schools. Case, extra spaces and invisible characters don't make a name
different.

Ovens run from 50 to 300°C, `core_c` is from 30 to 100, and a class or a tray has up to 10,000
portions. A day of 423 trays takes about a tenth of a second, and ten times that a few seconds.
When the ovens are short of room more plans are tried, above all with trays on the bench, and it can
take twenty times as long or more.

The trouble file may list `failed_ovens` and `silent_probes`, each `from` a time and perhaps `until`
another, and `slow_trays`, which take a `percent` of their usual time. See
examples/small-trouble.json. Trays are numbered by van, school and dish, in the kitchen file's order.
A replacement takes the next unused number, and the trouble file can't name it.

## What's proved, and what's tested
These are proved, for every kitchen file that's accepted and whatever the ovens report:
- **Release.** A tray can't be in a cabinet or a van unless its record has a reading at or above its
  dish's temperature for every minute of the hold, up to its release (src/tray.stet). The temperature
  and hold are the kitchen file's, and the readings are those that its own oven gave for its own
  probe (src/shift.stet). No tray is lost, relabeled or taken off a van. One that's set aside or
  thrown away stays so (src/floor.stet).
- **Limits.** Going by the moves and readings in its record, no tray in a cabinet or on a van has
  passed any of the limits that the kitchen file gives its dish. The warm limit is counted to the
  minute that its own van really leaves, after any wait (src/tray.stet, src/shift.stet). It starts
  when the probe first shows that the tray is done, so time spent hot with a silent probe before that
  isn't counted.
- **Reserves.** No more reserve trays of a dish are labeled than the kitchen file gives
  (src/shift.stet). Each replaces a different thrown-away tray, and has its dish, school and van
  (src/floor.stet).
- **Ovens.** Incompatible trays are never in the same oven, and no oven or cabinet has more trays
  than the kitchen file gives it racks (src/floor.stet). The temperature in a "Load" line suits every
  tray that's then in that oven (src/instructions.stet).
- **Vans.** Each van leaves once, neither before its time nor after its deadline, and all have left
  before the totals are printed. No tray joins one that has left (src/shift.stet). Each tray that a
  van stays for is expected to be done within its own warm limit, and those of the trays on the van
  (src/waiting.stet). That estimate is only tested, and so is the same rule for the cook limit.
- **Portions.** Each van has one delivery for each of its schools. A school's hot, substituted and
  missing portions add up to its order. A class eats hot all together or not at all, and no more hot
  portions are promised than are on the van (src/serving.stet, src/shift.stet).
- **Allergens.** Every dish that a class orders is marked free from all that the class avoids, and
  contains none of it. Every allergen that's named is one of the kitchen's (src/kitchen.stet). No
  class gets a cold meal that the kitchen file says contains what it avoids (src/shift.stet).
- **Cold meals.** All the vans draw on one store. What's left of each meal, and what has been given
  out, add up to the kitchen file's stock. No portion is missing while a safe one is left
  (src/shift.stet). The cold meals that are counted for a school's loading list are just those that
  its classes get (src/serving.stet).

The compiler also checks that the program never removes or replaces a file.

The rules for release, limits, racks and incompatible trays are checked on every move, so they hold
whatever the plan asks for. If it ever asked for a move that breaks one, the program would stop with
a panic. The proofs don't rule that out, and nor do they say that anything is cooked or that anyone
eats hot.

The proofs cover the program's own account of the day. Reading the files, making the plan and
printing that account are only tested:
- Turning the files' JSON into values, accepting a sound kitchen, telling which names read the same,
  and making enough trays. Allergens are matched by name alone, so "wheat" doesn't count as
  "gluten".
- The simulator, asking each oven and handing in its answer as that oven's, the plan, and when to
  set a tray aside.
- That a record has every move, with its true time, which the cook and bench limits rely on. That a
  tray is thrown away in just the minute that its limit calls for, and replaced whenever it should be
  (src/staff.tests, src/papers.tests).
- That nothing is thrown away on a day with no trouble, on generated days and seeds (src/audit.tests).
- Whether a van should wait, and for which trays (src/waiting.tests). On generated days, each minute's
  decision is compared with one that tries every way to feed its classes (src/staff.tests).
- When a tray on the bench goes back in (src/bench.tests, src/agenda.tests), and that it could then
  make its van, allowing for its cooling (src/staff.tests, src/planner.tests).
- That a van's hot and cold meals are shared out so that the fewest of its children go without.
  That's compared with every other way to share them (src/hunger.tests). It can miss the best way if
  more than 10 of a van's classes are in schools that are short of trays.
- That a day with no trouble and no seed feeds the children as well as its opening plan said, on
  generated days with no time to spare (src/calm.tests). The plan's choice of classes is compared
  with the other choices (src/choices.tests).
- That the order of the ovens changes no school's totals, on generated days (src/sizes.tests).
- That the instructions, papers and exit code say what happened, and that every tray's record is
  saved. On generated days, with probes that dip and ovens that fail or go silent, a model of the
  staff does just what's printed and checks the rules (src/staff.tests). The papers are compared with
  what those staff saw and did (src/papers.tests). Other generated days are run through the command
  itself, and a script audits the built program's output for 423 and 4,230 trays, and for 10,000 that
  are all replaced, or all waited for.

## The plan's limits
The plan is a quick, greedy one, so a busy kitchen may feed fewer children, hot or at all, than the
best plan would. It takes the vans in the order that they're due, and doesn't look ahead to later
ones. It's made afresh each minute, but an earlier plan that can still be carried out is kept if it
does better.

Where nothing else settles which oven a tray gets, it prefers the smaller, unless preferring the
larger would leave fewer children without a meal, or as many and more eating hot. Each plan has one
preference for all its trays, so it may still miss the best choice of ovens. Their order in the file
only matters between ovens of the same size.

A tray with no cabinet room starts early enough to be a fifth slow and still make its van, if an
oven has room and the plan wouldn't then feed fewer children, or as many and fewer hot. A tray with
cabinet room is just cooked as early as it can be, so in busy ovens it may have no time to spare.

A warm limit leaves less of the day to cook in, so busy ovens may feed fewer children hot, and a tray
that's thrown away may be too late to replace. No rack is kept free for a replacement.

A van waits for its own children's sake alone. A slow tray then keeps its rack for longer, so a later
van may get fewer hot meals. A wait can also be in vain, if the tray stays slow, or if one that's done
during the wait has too short a warm limit.

Where not all the trays on the bench can go back first, it tries them by school and then by dish, and
may miss the best choice.

When the ovens can't cook for all of a van's classes, it chooses among them, counting only the cold
meals that earlier vans are expected to leave:
- For a van of up to six classes, it takes the best of all the choices that it can fit. It tries to
  fit one with the longest trays first, and then a class at a time in each of the two orders below.
- For a larger van, it takes the better of two orders, and so may miss the best choice. One has
  first the classes that those cold meals couldn't feed, and the other has the largest first.
