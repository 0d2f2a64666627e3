# Notes

## Rules that must always hold
1. No tray reaches a cabinet or a van until its probe has shown the kitchen's temperature for the
   kitchen's time, without a break.
2. Trays that are marked incompatible never share an oven, and the temperature that staff are told
   to set suits every tray in the oven.
3. Staff are never told to put a tray in an oven or a cabinet that is full.
4. Each school is served once, and its hot, substituted and missing portions add up exactly to its
   order.
5. A class eats hot all together or not at all, and only if every dish of its meal is on the van.
6. No class gets a cold meal with something in it that the class avoids, no cold meal is given
   twice, and nobody goes without while a cold meal that they could eat is left. A loading list has
   just the cold meals that its classes get.
7. Every tray gets a cooking record, and an earlier run's records are never overwritten.
8. No class gets a hot dish unless it's marked free from everything that the class avoids, and
   contains none of it.
9. A tray that's set aside or thrown away never reaches an oven, a cabinet or a van.
10. With no trouble and no seed, if the opening plan has room for every class, every class eats hot.
11. No tray leaves on a van after passing any of its dish's limits.
12. No more reserve trays are used than the kitchen has, and each replaces a different thrown-away
    tray.
13. With no trouble, nothing is thrown away, whatever the seed.
14. No van leaves before its time, or after its deadline.
15. A tray goes back into an oven only if, from its last reading and its cooling since, it could be
    done at its dish's usual rate by its van's leaving time.
16. With no trouble, listing the ovens in another order never changes any school's totals.

## Other rules
- Each school gets its own full trays of each dish, as few as cover its classes. Every released tray
  goes on the van, and portions that no class uses are listed as spare.
- Probes are read once a minute, so a hold of 2 minutes takes 3 hot readings in a row. A cool or
  missing reading starts the hold again.
- An oven is set to the lowest temperature that suits all its trays, and may be topped up as it runs.
- A tray gets the oven in which it can start soonest, and then the one that's most in use already.
  After that it gets the smaller, unless a plan that prefers the larger for every tray would leave
  fewer children without a meal, or as many and more eating hot. The kitchen file's order only settles
  it between ovens of the same size. Margins are given up before the smaller oven is.
- An oven needs no cleaning or preheating. An incompatible tray may go in as soon as the last tray
  that it clashes with has come out.
- Released trays are covered, so incompatible ones may share a cabinet or a van.
- Trays are cooked as early as there's room, and their dish's warm limit allows. A tray's record
  shows each wait.
- A tray that's done goes to its van if that has arrived, or else to a cabinet. Trays are timed so
  that there will be room, and one that finds none waits in its oven. It has to keep its hold while
  it waits, so a silent probe or a failed oven then means a new one. If it's left behind for losing
  its hold, its record says so, even if it was slow.
- A tray with no cabinet room is timed to be done when there's somewhere for it to go, or a fifth of
  its usual time (rounded up) before its van leaves, whichever is earlier. If there's no room to
  start that early, it starts as soon after as it can. Margins are given up where the plan would
  otherwise have more children without a meal, or as many and fewer eating hot. Trays then still
  start early in any room that's left over.
- Every tray in a failed oven goes to the bench, and needs a new hold in a working oven. An oven that
  doesn't answer within 30 s keeps its trays, and gets no more until it answers.
- Vans that arrive in the same minute are all announced before any is loaded.
- A van's deadline is `leaves` plus `max_wait_minutes`. A tray is nearly done if it's in an oven, its
  probe has just been read, and it could be done by that deadline, reckoned as for setting aside. It
  also has to be able to be done within its own cook and warm limits, and by the last minute that the
  warm limits of the trays on its van allow. Being done in that very minute counts.
- A van never waits past the warm limit of a tray that's on it, even if that tray is only spare.
- From its leaving time, after each minute's releases, a van stays if its nearly done trays would
  leave fewer of its children without a meal, or as many and more eating hot. That goes by the cold
  meals that are left at its turn. "Hold" is said once, and names all of its nearly done trays.
- Vans are planned in the order of their leaving times. Cold meals and the totals follow the order in
  which they really leave, and the kitchen file's on a tie. No cold meal or oven is held back for a
  later van, or for one that's waiting.
- A van's cold meals are announced, and its papers saved, in the minute that it really leaves. The day
  ends when the last one has.
- Loads and replacements go by `leaves`. So the plan doesn't count on a tray that needs a wait, either
  to start the rest of its meal or to save cold meals, but it does expect that tray to keep its rack,
  unless the deadline or a limit rules the wait out.
- A tray isn't started unless it's expected to be part of a class's whole meal in time.
- When the ovens can't cook for all of a van's classes, they cook for those that leave the fewest of
  its children without a meal, and then give the most a hot one. For a van of any size, that
  counts only the cold meals that earlier vans are expected to leave. On a tie, the classes that those
  couldn't feed are booked first, and otherwise they go in the kitchen file's order.
- The day is planned again each minute. Where that would leave more children without a meal, or as
  many and fewer eating hot, the earlier plan is kept so long as it can still be carried out. That
  means that each of its trays can still go into its oven, even if late, and make its van. Plans are
  compared over all the vans that haven't left.
- When a van leaves short of trays, its hot and cold meals are shared out together, so that the
  fewest of its children go without, and then the most eat hot.
- Where that leaves a choice, the cold meals that the fewest children can eat are given out first.
- If the cold meals don't cover a whole class, it gets all that are safe for it, and the rest of its
  portions are missing.
- A tray is reported as slow at its first cool reading once it's a fifth over its usual time, which
  counts from when it was last loaded.
- Once a tray has been reported slow, even in an oven that it has since left, it's set aside at its
  first reading from which it couldn't be done by its van's deadline at its dish's usual rate. The
  food is taken to be up to a degree warmer than its probe shows. That comes just before the minute's
  loads, which may use its rack. Any other tray stays until its van leaves, or it's thrown away.
- "A tenth" and "a fifth" are of a dish's usual time, rounded up. A warm limit under a tenth is
  refused, and so is a cook limit under the usual time plus a fifth.
- The warm limit runs from when a tray is first done, even if it then waits in its oven, until its
  van really leaves. A raw tray isn't loaded until it would be within the limit at `leaves` even if it
  were done a tenth early, which outranks its margin. A part-cooked one isn't held back. One that's
  still done too early is thrown away in that minute. So is one that lost its hold, and passes the
  limit in its oven while its van waits for others.
- The cook limit runs from when a tray was last loaded. One that's still in that oven then, and
  hasn't been done in it, is thrown away in that minute, even if the oven isn't answering.
- The bench limit covers all of a tray's stays there. It may go back into an oven in the minute that
  it reaches the limit, and is otherwise thrown away in the next.
- A tray on the bench that's still wanted goes back in as soon as there's room, ahead of any van's
  raw trays, unless the plan would then have more children without a meal, or as many and fewer eating
  hot. If it has to give way, it's planned in its van's turn, within any bench limit. Several go back
  in the order that their vans leave, unless it's better to take first those with the least left of
  their limits.
- The plan takes a tray to lose 1°C a minute, down to 4°C, from the minute before its oven's failure
  is reported until it goes back in. Time in an oven with a silent probe counts neither for nor
  against a tray on the bench. One that couldn't be done by its van's leaving time stays there, even if
  the van may wait, until the van leaves or its bench limit has passed.
- A thrown-away tray is replaced if a reserve tray of its dish is left, and its van leaves at least
  the usual time later. The replacement takes the next unused number, and the same school and van.
  Within a minute, trays are replaced in the order of their vans' leaving times, and then by number.
  One is replaced even if the rest of its meal is lost, and then stays in the fridge unless it's wanted.
- A replacement is a tray like any other, but the trouble file can't name it. A seed varies its
  speed too, and gives the other trays the speeds that they'd have without it.
- Once a tray's probe shows that it will be thrown away at its dish's usual rate, the rest of its meal
  isn't started, unless there's a reserve tray left and time to cook it. No rack is booked for a
  replacement before it's labeled.
- Setting aside, throwing away and labeling come in that order, just before the minute's loads, which
  may use the freed racks. A tray that's set aside isn't thrown away or replaced.
- A thrown-away tray's record says "THROWN AWAY", when and why. A replaced tray and its replacement
  name each other. A tray that leaves shows the minutes that it used of each limit that its dish has.
- A silent probe is reported when it first gives no reading, and again if it's still silent when its
  oven starts answering again.
- If the instructions can't be printed, the day stops. If a paper can't be saved, it goes on.
- Simulated food starts at 4°C, heats steadily up to 100°C, and loses 1°C a minute outside an oven.
