# Notes

## Open questions
The spec is a short brief, so these were decided without the owner.

- **How long may food wait?** The spec gives no limit for a cooked tray in a cabinet or a van, or
  for a part-cooked tray from a failed oven, so there is none. The cooking record shows each wait.
- **Does an oven need cleaning or preheating between loads?** It's taken not to. An incompatible
  tray may go in as soon as the last tray that it clashes with has come out.
- **May incompatible trays share a cabinet or a van?** The spec only speaks of ovens, so they may.
  Released trays are taken to be covered.
- **What if the cold meals don't cover a whole class?** The class gets all that are safe for it,
  and the rest of its portions are missing. Leaving them in the store would feed fewer children.

## Rules that must always hold
1. No tray reaches a cabinet or a van until its probe has shown the kitchen's temperature for the
   kitchen's time, without a break.
2. Trays that are marked incompatible never share an oven, and an oven's temperature suits every
   tray in it.
3. Staff are never told to put a tray in an oven or a cabinet that is full.
4. Each school's hot, substituted and missing portions add up exactly to its order.
5. A class eats hot all together or not at all, and only if every dish of its meal is on the van.
6. No class gets a cold meal with something in it that the class avoids, no cold meal is given
   twice, and nobody goes without while a cold meal that they could eat is left.
7. Every tray gets a cooking record, and an earlier run's records are never overwritten.
