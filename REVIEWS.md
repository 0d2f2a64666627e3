# Reviews

## 2027-01-09, at 6713610

### What was tried
- 8,000 random kitchens with limits, reserves and waits, each run five ways, with and without trouble
  and seeds. A separate script checked the instructions and records for racks, sharing, holds, warm
  and bench limits, deadlines and the order of the totals. There was no panic or broken rule. With no
  trouble nothing was thrown away, and with no seed either, allowing waits changed nothing.
- Each of the district's ovens failing at every fifth minute, which shows the bug below.
- Kitchens with no ovens, vans or classes, deadlines of 23:59 and 24:00, and files that are cut short,
  doubled or piped in, or have repeated keys or odd names. Ctrl-C, a kill, a full standard output, and
  two runs in one folder through a link. All did as README.md says.
- Overloaded districts of up to 14,000 portions, with many diets and two failed ovens. The slowest
  took 12 s.

### Bug: a part-cooked tray goes cold beside an idle oven, and then misses its van
With this kitchen:

    {"opens": "09:00", "allergens": [], "cold_meals": [],
     "ovens": [{"name": "Oven", "racks": 2}], "cabinets": [{"name": "Warmer", "racks": 1}],
     "dishes": [{"name": "Lasagne", "portions_per_tray": 24, "oven_min_c": 170, "oven_max_c": 190,
       "cook_minutes": 40, "core_c": 74, "hold_minutes": 2, "contains": [], "free_from": []}],
     "vans": [{"name": "North", "arrives": "11:00", "leaves": "11:10", "schools": [
       {"name": "Hillside", "classes": [
         {"name": "1A", "portions": 24, "meal": ["Lasagne"], "avoids": []},
         {"name": "2A", "portions": 24, "meal": ["Lasagne"], "avoids": []}]}]}]}

and an oven that's out for one minute:

    {"failed_ovens": [{"oven": "Oven", "from": "09:35", "until": "09:36"}]}

**The right answer** is 48 hot. A working rack is free from 09:36, which is 94 minutes before the van
leaves, and even a raw tray takes only 40. NOTES.md says that food loses 1°C a minute outside an oven,
and that a tray with no cabinet room is timed to be done when there's somewhere for it to go.
README.md says that it starts early enough to be a fifth slow and still make its van.

**The program** leaves T001, last read at 66°C, on the bench for 79 minutes. It goes back in stone cold
with 16 minutes left, heats at its usual rate, and is at 33°C when the van leaves. The exit code is 1.

    09:35  Move from Oven to the bench: Lasagne T001
    10:54  Load Oven at 170°C from the bench: Lasagne T001
    11:10  Too late for the North van, so set aside from Oven: Lasagne T001
    11:10  No hot meal for Hillside, 1A: 24 MISSING

A worse failure, from 09:01 to 09:36, feeds all 48.

**It's common in examples/district.json.** With `{"failed_ovens": [{"oven": "Oven 1", "from": "07:50"}]}`,
20 lasagnes stay on the bench until 08:29, though Oven 2 is empty from 08:00. They miss the 09:00 van,
and 318 children eat cold. Give every dish a `max_bench_minutes` of 1439, which rules nothing out, and
the same ovens feed all 4,262 hot. That's so for 73 of the 308 single failures that were tried.

### For the owner to decide
README.md, NOTES.md or a ticket allows each of these. Each was tried, and could hurt someone.

1. **Allergens match by name alone.** If the kitchen lists both "wheat" and "gluten", a class that
   avoids gluten is given a cold roll that contains only "wheat", with no warning.
2. **A small class can cost a later van its lunch.** One rack cooks for 2 children at 09:45, though
   there are 2 cold meals, and 78 of the 80 on the 09:50 van go without.
3. **So can a wait.** A van waits 3 minutes so that 2 children eat hot and not cold. Their tray keeps
   the only rack, and 78 of the next van's 80 go without. With no wait allowed, everyone is fed.
4. **A kill or a power cut loses the records of every van that hasn't left.** Killed just before
   10:00, examples/small.json leaves an empty folder, though trays had been released.
5. **A silent probe starts the warm limit late.** A fast tray was hot from 11:23, but unread until
   12:05. It left at 12:10, and its record says "Used 3 of 30 minutes of its warm limit".
6. **A warm limit can cut a wait to a tenth of the dish's usual time,** since trays are timed close to
   that limit. With a limit of 30 and a wait of 30, a van was held, and left 4 minutes late without
   the tray. See the open questions in NOTES.md.
7. **A slow dish can keep its side dish in the fridge, and then the van doesn't wait.** With no
   cabinet, a lasagne at 130% would have been 7 minutes late, for a van that could wait 20. Its carrots
   were never put on the free rack, so the van left on time and 24 children ate cold.
8. **One missed reading ends a wait.** A probe that's silent for just the leaving minute sends off a
   van that could wait 10 minutes, without a tray that's 3 minutes from done.
9. **A large school's trays aren't always shared in the best way.** Of 300 schools with 14 to 24
   classes that were short of trays, 12 had fewer hot meals than they could have, by up to 8.
