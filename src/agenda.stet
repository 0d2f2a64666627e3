// The plan that staff are working to. A fresh one is made each minute, and replaces it unless the
// children would be worse off. Margins for slow trays are given up on the same terms, and so are
// hurrying a tray back from the bench, and preferring the smaller oven.
import ./candidates { Candidate, best_of }
import ./clock { Minute }
import ./estimate
import ./floor { TrayIndex }
import ./forecast { Forecaster }
import ./hot_food { SchoolDish }
import ./job { Job }
import ./prospect { Prospect }
import ./situation { Situation }
import ./timetable { Booking, Slot }
import ./tray { Tray }

pub type Agenda {
  bookings: List<Booking> = [],  // Those that are still to be loaded.
  forecaster: Forecaster = Forecaster.new(),
}

pub fn Agenda.new() -> Agenda { Agenda {} }

// Returns a plan in which these trays go back before any raw ones. They go in the order that their
// vans leave, unless it's better to take first those that have the least time left on the bench.
// Any that would only be spare are taken out of the list.
fn Agenda.weigh_hurried(
  edit self,
  situation: Situation,
  edit hurried: List<TrayIndex>,
) -> Prospect {
  trays = situation.floor.trays
  hurried.sort_by(index => (trays[index].label.leaves, index))
  by_deadline = hurried.sorted_by(index => {
    deadline = estimate.last_load(trays[index], situation.now)
    (deadline is none, deadline else 0)
  })

  var orders: List<Candidate> = [:fresh(hurried)]
  if by_deadline != hurried { orders.push(:fresh(by_deadline)) }
  var best = best_of(orders, situation, edit @forecaster) else panic("a fresh plan can be made")

  var wanted = List<TrayIndex>()
  for _, index in reverse hurried {
    if not (best.played.is_delivered[index] and best.spare.remove_tray(trays[index].label)) {
      wanted.push(index)
    }
  }

  if wanted.size == hurried.size { return best }
  hurried = wanted
  @weigh_hurried(situation, edit hurried)
}

fn could_make_van(tray: Tray, now: Minute) -> Bool {
  now + estimate.minutes_left(tray, now) <= tray.label.leaves
}

// Hurries as many of the trays on the bench as it can without making the plan worse. It tries
// them all, then a school's at a time, since a meal may need several, and then some of each dish.
fn Agenda.hurry_from_bench(edit self, situation: Situation, edit best: Prospect) {
  trays = situation.floor.trays
  benched = situation.floor
    .trays_where(tray => tray.place is :bench and could_make_van(tray, situation.now))
    .sorted_by(index => trays[index].label.leaves)
  by_school = benched.group_by(index => trays[index].label.school).values()
  by_dish = benched.group_by(index => SchoolDish.of(trays[index].label))

  var hurried = List<TrayIndex>()
  for group in [benched].list() + by_school {
    _ = @try_to_hurry(situation, group, edit hurried, edit best)
  }

  for _, alike in by_dish {
    // Of a school's trays of one dish, it takes the quickest, and finds how many by halving.
    quickest = alike.sorted_by(each => situation.job(trays[each]).minutes)
    var enough = 0, too_many = quickest.size + 1
    while too_many - enough > 1 {
      count = (enough + too_many) / 2
      if @try_to_hurry(situation, quickest[..count], edit hurried, edit best) {
        enough = count
      } else {
        too_many = count
      }
    }
  }
}

// Returns whether all of the group are now hurried.
fn Agenda.try_to_hurry(
  edit self,
  situation: Situation,
  group: [TrayIndex],
  edit hurried: List<TrayIndex>,
  edit best: Prospect,
) -> Bool {
  var more = Set.of(hurried + group).keys()
  asked = more.size
  if asked == hurried.size { return true }

  prospect = @weigh_hurried(situation, edit more)
  if more.size <= hurried.size or prospect.shortfall > best.shortfall { return false }
  best = prospect
  hurried = more
  hurried.size == asked
}

// Planning is greedy, so a plan that's made around a hurried tray may do worse by chance. This
// tries each tray that would still wait in each oven that has room, with the other bookings as they
// are.
fn Agenda.slip_in_from_bench(edit self, situation: Situation, edit best: Prospect) {
  // One that goes in may keep out raw trays that were in another's way.
  var is_changed = true
  while replace(edit is_changed, false) {
    var refused = Set<(Text, Job, Slot, Bool)>()
    for booking in copy best.played.later {
      tray = situation.floor.trays[booking.tray]
      if tray.place is not :bench { continue }
      kind = (tray.label.school, booking.job, booking.slot, booking.is_hurried)
      if refused.has(kind) { continue }
      if best_of([:slipped_in(booking, best)], situation, edit @forecaster) is some(sooner) {
        best = sooner
        is_changed = true
      } else {
        refused.add(kind)
      }
    }
  }
}

// Returns what to load in this minute. Call it each minute, and load all that it returns.
pub fn Agenda.next_loads(edit self, situation: Situation) -> List<Booking> {
  var best = best_of([:fresh([]), :earlier(@bookings)], situation, edit @forecaster)
    else panic("a fresh plan can be made")
  @hurry_from_bench(situation, edit best)
  @slip_in_from_bench(situation, edit best)
  @bookings = best.played.later
  best.played.loads
}
