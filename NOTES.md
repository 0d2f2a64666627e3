# Notes

## Rules that must always hold
1. No tray reaches a cabinet or a van until its probe has shown the kitchen's temperature for the
   kitchen's time, without a break.
2. Trays that are marked incompatible never share an oven, and the temperature that staff are told
   to set suits every tray in the oven.
3. Staff are never told to put a tray in an oven or a cabinet that is full.
4. Each school is served once, and its hot, substituted and missing portions add up exactly to its
   order.
5. A class eats hot all together or not at all, and only if every dish of its meal is on the van.
6. No class gets a cold meal with something in it that the class avoids, no cold meal is given
   twice, and nobody goes without while a cold meal that they could eat is left. A loading list has
   just the cold meals that its classes get.
7. Every tray gets a cooking record, and an earlier run's records are never overwritten.
8. No class gets a hot dish unless it's marked free from everything that the class avoids, and
   contains none of it.
9. A tray that's set aside or thrown away never reaches an oven, a cabinet or a van.
10. With no trouble and no seed, if the opening plan has room for every class, every class eats hot.
11. No tray leaves on a van after passing any of its dish's limits.
12. No more reserve trays are used than the kitchen has, and each replaces a different thrown-away
    tray.
13. With no trouble, nothing is thrown away, whatever the seed.
14. No van leaves before its time, or after its deadline.
15. A tray goes back into an oven only if, from its last reading and its cooling since, it could be
    done at its dish's usual rate by its van's leaving time.
16. With no trouble, listing the ovens in another order never changes any school's totals.

## Other rules
These add to SPEC.md and README.md, and use README.md's words.

### Trays, ovens and cabinets
- Each school gets its own full trays of each dish, as few as cover its classes. Every released tray
  goes on the van, and portions that no class uses are listed as spare.
- An oven is set to the lowest temperature that suits all its trays, and may be topped up as it runs.
  It needs no cleaning or preheating, so an incompatible tray may go in as soon as the last tray that
  it clashes with has come out. Released trays are covered, so any may share a cabinet or a van.
- A tray that's done goes to its van if that has arrived, or else to a cabinet. If there's no room it
  waits in its oven, where it has to keep its hold. If it's left behind for losing its hold, its
  record says so, even if it was slow.
- Vans that arrive in the same minute are all announced before any is loaded. Setting aside, throwing
  away and labeling come in that order, just before the minute's loads, which may use the freed racks.
  A tray that's set aside isn't thrown away or replaced.

### Probes and slow trays
- Probes are read once a minute, so a hold of 2 minutes takes 3 hot readings in a row. A cool or
  missing reading starts the hold again, and so does a failed oven.
- An oven that doesn't answer within 30 s keeps its trays, and gets no more until it answers. A silent
  probe is reported when it first gives no reading, and again if it's still silent when its oven
  starts answering again.
- A tray is reported as slow at its first cool reading once it's a fifth over its usual time, which
  counts from when it was last loaded. From then on, even in another oven, it's set aside at its first
  reading from which it couldn't be done by its van's deadline. Any other tray stays until its van
  leaves, or it's thrown away.
- Whether a tray could be done in time goes by its dish's usual rate, with the food up to a degree
  warmer than its probe shows. Being done in the very last minute counts.
- Simulated food starts at 4°C, heats steadily up to 100°C, and loses 1°C a minute outside an oven.

### The plan
- A tray isn't started unless it's expected to be part of a class's whole meal in time.
- A tray gets the oven in which it can start soonest, then the one that's most in use already, and
  only then the size that's preferred. Margins are given up before the smaller oven is.
- A tray with no cabinet room is timed to be done when there's somewhere for it to go, or a fifth
  before its van leaves, whichever is earlier. If there's no room to start that early, it starts as
  soon after as it can. Where margins are given up, trays still start early in any room that's left.
- Where two choices of a van's classes do equally well, the classes that the cold meals couldn't feed
  are booked first, and otherwise they go in the kitchen file's order.
- Plans are compared over all the vans that haven't left. An earlier plan can still be carried out if
  each of its trays can still go into its oven, even if late, and make its van.

### The bench
- A tray on the bench that's still wanted goes back in as soon as there's room. If it has to give way
  to raw trays, it's planned in its van's turn, within any bench limit. Several go back in the order
  that their vans leave, unless it's better to take first those with the least left of their limits.
- The plan takes a tray to lose 1°C a minute, down to 4°C, from the minute before its oven's failure
  is reported until it goes back in. Time in an oven with a silent probe counts neither for nor
  against it. One that couldn't be done by its van's leaving time stays on the bench, even if the van
  may wait, until the van leaves or its bench limit has passed.

### Limits and reserves
- The warm limit runs even while a tray waits in its oven. Holding a raw tray back for it goes by
  `leaves`, and outranks its margin. A part-cooked tray isn't held back. A tray is thrown away in the
  minute that it's done too early, or in which it passes the limit in its oven while its van waits.
- A tray that hasn't been done in its oven by its cook limit is thrown away in that minute, even if the
  oven isn't answering.
- A tray may go back into an oven in the minute that it reaches its bench limit, and is otherwise
  thrown away in the next.
- Once a tray's probe shows that it will be thrown away, the rest of its meal isn't started, unless
  there's a reserve tray left and time to cook it.
- Within a minute, trays are replaced in the order of their vans' leaving times, and then by number.
  One is replaced even if the rest of its meal is lost, and its replacement then stays in the fridge
  unless it's wanted. Their records name each other.
- A replacement is a tray like any other. A seed varies its speed too, and gives the other trays the
  speeds that they'd have without it.

### Waits
- Whether a van stays is decided each minute from its leaving time, after that minute's releases, by
  the cold meals that are left at its turn. The warm limit of a tray that's only spare ends a wait too.
  "Hold" is said once, and names all of the van's nearly done trays.
- The plan doesn't count on a tray that needs a wait, either to start the rest of its meal or to save
  cold meals. It does expect that tray to keep its rack, unless the deadline or a limit rules the wait
  out.

### Sharing out
- A van's cold meals are announced in the minute that it really leaves, and the day ends when the last
  van has. Vans that leave in the same minute go in the kitchen file's order. No cold meal or oven is
  held back for a later van, or for one that's waiting.
- When a van leaves short of trays, its hot and cold meals are shared out together, so that the fewest
  of its children go without, and then the most eat hot. Where that leaves a choice, the cold meals
  that the fewest children can eat are given out first.
