// Gets trays from a failed oven back into another, before they go cold.
//
// There are two ways. `hurry` makes the whole plan again with such trays booked first, which is the
// only way to move raw trays' bookings out of their way. But planning is greedy, so a plan that's
// made again may do worse by chance, and leave a tray on the bench beside a free rack. So `slip_in`
// then tries each of those trays in the free racks, with the rest of the plan as it is.
import ./candidates { Candidate, best_of }
import ./clock { Minute }
import ./estimate
import ./floor { TrayIndex }
import ./forecast { Forecaster }
import ./hot_food { SchoolDish }
import ./job { Job }
import ./prospect { Prospect }
import ./situation { Situation }
import ./timetable { Slot }
import ./tray { Tray }

// No tray goes back counting on its van to wait.
fn could_make_van(tray: Tray, now: Minute) -> Bool {
  now + estimate.minutes_left(tray, now) <= tray.label.leaves
}

// A plan, and the trays that it books before any raw ones.
data Hurry { plan: Prospect, trays: List<TrayIndex> = [] }

// Hurries these trays, apart from any that would only be spare. They go in the order that their
// vans leave, unless it's better to take first those that have the least time left on the bench.
fn Hurry.new(hurried: [TrayIndex], situation: Situation, edit forecaster: Forecaster) -> Hurry {
  trays = situation.floor.trays
  by_van = hurried.sorted_by(index => (trays[index].label.leaves, index))
  by_time_left = by_van.sorted_by(index => {
    last = estimate.last_load(trays[index], situation.now)
    (last is none, last else 0)
  })

  var orders: List<Candidate> = [:fresh(by_van)]
  if by_time_left != by_van { orders.push(:fresh(by_time_left)) }
  var plan = best_of(orders, situation, edit forecaster) else panic("a fresh plan can be made")

  var wanted = List<TrayIndex>()
  for _, index in reverse by_van {
    is_spare = plan.played.is_delivered[index] and plan.spare.remove_tray(trays[index].label)
    if not is_spare { wanted.push(index) }
  }

  if wanted.size < by_van.size { return Hurry.new(wanted, situation, edit forecaster) }
  Hurry { plan, trays: by_van }
}

// Hurries the group too, if the plan then does no worse. Returns whether all of it is now hurried.
fn Hurry.try_adding(
  edit self,
  group: [TrayIndex],
  situation: Situation,
  edit forecaster: Forecaster,
) -> Bool {
  asked = Set.of(@trays + group).keys()
  if asked.size == @trays.size { return true }

  more = Hurry.new(asked, situation, edit forecaster)
  if more.trays.size <= @trays.size or more.plan.shortfall > @plan.shortfall { return false }
  self = more
  @trays.size == asked.size
}

// Returns a plan that does no worse than this one, and hurries as many trays as it can. It tries
// them all, then a school's at a time, since a meal may need several, and then some of each dish.
pub fn hurry(take plan: Prospect, situation: Situation, edit forecaster: Forecaster) -> Prospect {
  trays = situation.floor.trays
  benched = situation.floor
    .trays_where(tray => tray.place is :bench and could_make_van(tray, situation.now))
    .sorted_by(index => trays[index].label.leaves)
  by_school = benched.group_by(index => trays[index].label.school).values()
  by_dish = benched.group_by(index => SchoolDish.of(trays[index].label))

  var best = Hurry { plan }
  for group in [benched].list() + by_school {
    _ = best.try_adding(group, situation, edit forecaster)
  }

  for _, alike in by_dish {
    // Of a school's trays of one dish, it takes the quickest, and finds how many by halving.
    quickest = alike.sorted_by(index => estimate.minutes_left(trays[index], situation.now))
    var enough = 0, too_many = quickest.size + 1
    while too_many - enough > 1 {
      count = (enough + too_many) / 2
      if best.try_adding(quickest[..count], situation, edit forecaster) {
        enough = count
      } else {
        too_many = count
      }
    }
  }

  best.plan
}

// Returns the plan with each tray that it leaves on the bench for later put in now, wherever an
// oven has room and that does no worse.
pub fn slip_in(take plan: Prospect, situation: Situation, edit forecaster: Forecaster) -> Prospect {
  // One that goes in may keep out raw trays that were in another's way.
  var best = plan, is_changed = true
  while replace(edit is_changed, false) {
    // A school's trays that are booked alike would all be refused alike.
    var refused = Set<(Text, Job, Slot, Bool)>()
    for booking in copy best.played.later {
      tray = situation.floor.trays[booking.tray]
      if tray.place is not :bench { continue }
      kind = (tray.label.school, booking.job, booking.slot, booking.is_hurried)
      if refused.has(kind) { continue }
      if best_of([:slipped_in(booking, best)], situation, edit forecaster) is some(sooner) {
        best = sooner
        is_changed = true
      } else {
        refused.add(kind)
      }
    }
  }

  best
}
