# Reviews
Both bugs below have since been fixed, and so have findings 10 and 14, and the vain wait in 6. The
owner has let the other findings stand as built.

## 2027-01-09, at 6713610

### What was tried
- 8,000 random kitchens with limits, reserves and waits, each run five ways, with and without trouble
  and seeds. A separate script checked the instructions and records for racks, sharing, holds, warm
  and bench limits, deadlines and the order of the totals. There was no panic or broken rule. With no
  trouble nothing was thrown away, and with no seed either, allowing waits changed nothing.
- Each of the district's ovens failing at every fifth minute, which shows the bug below.
- Kitchens with no ovens, vans or classes, deadlines of 23:59 and 24:00, and files that are cut short,
  doubled or piped in, or have repeated keys or odd names. Ctrl-C, a kill, a full standard output, and
  two runs in one folder through a link. All did as README.md says.
- Overloaded districts of up to 14,000 portions, with many diets and two failed ovens. The slowest
  took 12 s.

### Bug: a part-cooked tray goes cold beside an idle oven, and then misses its van
With this kitchen:

    {"opens": "09:00", "allergens": [], "cold_meals": [],
     "ovens": [{"name": "Oven", "racks": 2}], "cabinets": [{"name": "Warmer", "racks": 1}],
     "dishes": [{"name": "Lasagne", "portions_per_tray": 24, "oven_min_c": 170, "oven_max_c": 190,
       "cook_minutes": 40, "core_c": 74, "hold_minutes": 2, "contains": [], "free_from": []}],
     "vans": [{"name": "North", "arrives": "11:00", "leaves": "11:10", "schools": [
       {"name": "Hillside", "classes": [
         {"name": "1A", "portions": 24, "meal": ["Lasagne"], "avoids": []},
         {"name": "2A", "portions": 24, "meal": ["Lasagne"], "avoids": []}]}]}]}

and an oven that's out for one minute:

    {"failed_ovens": [{"oven": "Oven", "from": "09:35", "until": "09:36"}]}

**The right answer** is 48 hot. A working rack is free from 09:36, which is 94 minutes before the van
leaves, and even a raw tray takes only 40. NOTES.md says that food loses 1°C a minute outside an oven,
and that a tray with no cabinet room is timed to be done when there's somewhere for it to go.
README.md says that it starts early enough to be a fifth slow and still make its van.

**The program** leaves T001, last read at 66°C, on the bench for 79 minutes. It goes back in stone cold
with 16 minutes left, heats at its usual rate, and is at 33°C when the van leaves. The exit code is 1.

    09:35  Move from Oven to the bench: Lasagne T001
    10:54  Load Oven at 170°C from the bench: Lasagne T001
    11:10  Too late for the North van, so set aside from Oven: Lasagne T001
    11:10  No hot meal for Hillside, 1A: 24 MISSING

A worse failure, from 09:01 to 09:36, feeds all 48.

**It's common in examples/district.json.** With `{"failed_ovens": [{"oven": "Oven 1", "from": "07:50"}]}`,
20 lasagnes stay on the bench until 08:29, though Oven 2 is empty from 08:00. They miss the 09:00 van,
and 318 children eat cold. Give every dish a `max_bench_minutes` of 1439, which rules nothing out, and
the same ovens feed all 4,262 hot. That's so for 73 of the 308 single failures that were tried.

### For the owner to decide
README.md, NOTES.md or a ticket allows each of these. Each was tried, and could hurt someone.

1. **Allergens match by name alone.** If the kitchen lists both "wheat" and "gluten", a class that
   avoids gluten is given a cold roll that contains only "wheat", with no warning.
2. **A small class can cost a later van its lunch.** One rack cooks for 2 children at 09:45, though
   there are 2 cold meals, and 78 of the 80 on the 09:50 van go without.
3. **So can a wait.** A van waits 3 minutes so that 2 children eat hot and not cold. Their tray keeps
   the only rack, and 78 of the next van's 80 go without. With no wait allowed, everyone is fed.
4. **A kill or a power cut loses the records of every van that hasn't left.** Killed just before
   10:00, examples/small.json leaves an empty folder, though trays had been released.
5. **A silent probe starts the warm limit late.** A fast tray was hot from 11:23, but unread until
   12:05. It left at 12:10, and its record says "Used 3 of 30 minutes of its warm limit".
6. **A warm limit can cut a wait to a tenth of the dish's usual time,** since trays are timed close to
   that limit. With a limit of 30 and a wait of 30, a van was held, and left 4 minutes late without
   the tray. See the open questions in NOTES.md.
7. **A slow dish can keep its side dish in the fridge, and then the van doesn't wait.** With no
   cabinet, a lasagne at 130% would have been 7 minutes late, for a van that could wait 20. Its carrots
   were never put on the free rack, so the van left on time and 24 children ate cold.
8. **One missed reading ends a wait.** A probe that's silent for just the leaving minute sends off a
   van that could wait 10 minutes, without a tray that's 3 minutes from done.
9. **A large school's trays aren't always shared in the best way.** Of 300 schools with 14 to 24
   classes that were short of trays, 12 had fewer hot meals than they could have, by up to 8.

## 2027-01-09, a second look, at 75c7d72
The code is the same as above, so that review's bug is still open.

### What was tried
- 20,000 random days with limits, reserves, waits and trouble. A separate script compared the loading
  lists, cooking records, instructions and exit code with each other and with the kitchen file. It
  checked cook limits, replacements, slow and silent reports, setting aside, spare portions and the
  cold store. There was no panic or mismatch.
- 3,000 days with no waits, against a build of a0cb68b, from before vans could wait. All the output
  was the same. With ovens to spare, 3,000 more fed everyone hot, on a calm day, and with a seed if
  the warm limits left room for a slow tray.
- The district with each tray's probe dead in turn, and with each tray slow. No other school lost a
  meal. Also 756 failures of one to three of its ovens, which show the bug below.
- A paced run against an instant one, a run suspended for 33 s, a hangup, a signal while standard
  output is blocked, a limit on file size, and a folder that's moved or written into during the day.
  No file was overwritten, and each paper that couldn't be saved was reported.

### Bug: the plan counts on cold meals that an earlier van will take
With this kitchen, and no trouble or seed:

    {"opens": "09:00", "allergens": ["gluten"], "cabinets": [],
     "ovens": [{"name": "Small", "racks": 1}, {"name": "Big", "racks": 5}],
     "dishes": [
       {"name": "Lasagne", "portions_per_tray": 24, "oven_min_c": 170, "oven_max_c": 190,
        "cook_minutes": 40, "core_c": 74, "hold_minutes": 2, "contains": ["gluten"], "free_from": []},
       {"name": "Rice bake", "portions_per_tray": 24, "oven_min_c": 170, "oven_max_c": 190,
        "cook_minutes": 40, "core_c": 74, "hold_minutes": 2, "contains": [], "free_from": ["gluten"]}],
     "cold_meals": [{"name": "Cheese roll", "portions": 200, "contains": ["gluten"]},
       {"name": "Bean salad", "portions": 12, "contains": []}],
     "vans": [
       {"name": "North", "arrives": "09:10", "leaves": "09:20", "schools": [{"name": "Hillside", "classes": [
         {"name": "Diet table", "portions": 12, "meal": ["Rice bake"], "avoids": ["gluten"]}]}]},
       {"name": "South", "arrives": "09:40", "leaves": "09:50", "schools": [{"name": "Riverbank", "classes": [
         {"name": "1A", "portions": 24, "meal": ["Lasagne"], "avoids": []},
         {"name": "2A", "portions": 24, "meal": ["Lasagne"], "avoids": []},
         {"name": "3A", "portions": 24, "meal": ["Lasagne"], "avoids": []},
         {"name": "4A", "portions": 24, "meal": ["Lasagne"], "avoids": []},
         {"name": "5A", "portions": 24, "meal": ["Lasagne"], "avoids": []},
         {"name": "6A", "portions": 24, "meal": ["Lasagne"], "avoids": []},
         {"name": "Diet table", "portions": 12, "meal": ["Rice bake"], "avoids": ["gluten"]}]}]}]}

**The right answer** is 132 hot, 36 substituted and nobody missing. Nothing can be cooked by 09:20, so
it's plain at opening that North will take all 12 salads. Riverbank's diet table should get the small
oven, and one other class cheese rolls. NOTES.md says that the choice of classes "counts the cold meals
that earlier vans are expected to leave". README.md lets a large van miss the best choice, but says
that it does try first "the classes that the cold store couldn't feed", and that order feeds everyone.

**The program** fills both ovens with lasagne. The 12 children who avoid gluten get nothing, while all
200 cheese rolls stay in the store. The exit code is 1.

    09:20  No hot meal for Hillside, Diet table: 12 Bean salad
    09:50  Not cooked for the South van, so leave in the fridge: Rice bake T008
    09:50  No hot meal for Riverbank, Diet table: 12 MISSING

With no salads at all, Riverbank is served rightly: 132 hot and 24 rolls. A van of six classes is hurt
too. Join 5A and 6A into one class of 48, and nobody goes without, but only 36 eat hot where 132 could.

**It happens in examples/district.json,** where every van has more than six classes. With Ovens 1, 3
and 6 failed from 07:35, 27 children at the last van's diet tables go without, and 26 cheese rolls are
left. The same ovens can feed everyone, with 28 more eating hot.

### For the owner to decide
These follow the nine above. README.md or NOTES.md allows the first four, and doesn't mention the last.

10. **The order of the ovens in the file can decide who eats.** With a 10-rack oven listed before a
    1-rack one, a single gluten-free tray takes the big oven. On a day with no trouble, 216 of the next
    van's 240 children go without. List the small oven first, and everyone eats hot.
11. **One dead probe can close an oven for the morning.** With no cook limit, a lasagne whose probe
    never reads stays in the only oven from 09:00 until its van leaves at 12:00. Staff are told once, at
    09:01. Ten gluten-free trays for the 12:10 van are never cooked, so 240 more children go without.
12. **A tray that's done can still be lost while it waits in its oven.** With no cabinet room, one had
    read 74°C or more for ten minutes when its oven failed, in the minute that its van came and left.
    It was set aside, and its 20 children went without.
13. **An oven failure starts the cook limit again.** With a limit of 48, a slow tray had 45 minutes in
    the oven, one on the bench and 48 more. It was sent, and its record says "Used 48 of 48 minutes".
14. **A second `--trouble` silently replaces the first,** so the day runs without the first file's
    failures.

An overloaded kitchen can also be much slower than README.md's "several times as long". With large
schools, many diets, bench limits and failed ovens, 428 trays took 10 s, and 708 took 31 s.
