// The plan that staff are working to. A fresh one is made each minute, and replaces it unless the
// children would be worse off. Margins for slow trays are given up on the same terms, and so are
// hurrying a tray back from the bench, and preferring the smaller oven.
import ./clock { Minute }
import ./estimate
import ./floor { TrayIndex }
import ./forecast { Forecaster, Shortfall }
import ./hot_food { HotFood, SchoolDish }
import ./job { Job }
import ./planner
import ./rehearsal { Rehearsal, rehearse }
import ./situation { Situation }
import ./timetable { Booking, Preference, Slot }
import ./tray { Tray }

pub type Agenda {
  bookings: List<Booking> = [],  // Those that are still to be loaded.
  forecaster: Forecaster = Forecaster.new(),
}

pub fn Agenda.new() -> Agenda { Agenda {} }

// How a plan would turn out for the vans that haven't left. `spare` is the food that no class would
// eat, on the vans that would be short.
data Prospect {
  played: Rehearsal,
  shortfall: Shortfall = Shortfall {},
  spare: HotFood = HotFood.new(),
}

fn Prospect.is_perfect(self) -> Bool { @shortfall.not_hot == 0 }

// Changes to the other plan only if that does better.
fn Prospect.consider(edit self, take other: Prospect) {
  if other.shortfall < @shortfall { self = other }
}

// Returns the food that each van would leave with, or none for a van that would have all its trays.
fn short_loads(situation: Situation, played: Rehearsal) -> List<HotFood?> {
  var loads: List<HotFood?> = situation.today.vans.map(_ => none)
  for index, tray in situation.floor.trays {
    if not played.is_delivered[index] { loads[tray.label.van] = HotFood.new() }
  }

  for index, tray in situation.floor.trays {
    if played.is_delivered[index] and edit loads[tray.label.van] is some(food) {
      food.add_tray(tray.label)
    }
  }

  loads
}

fn Agenda.weigh(edit self, situation: Situation, bookings: [Booking]) -> Prospect {
  var prospect = Prospect { played: rehearse(situation, bookings) }, store = copy situation.store
  loads = short_loads(situation, prospect.played)
  for van in situation.vans_to_come() {
    food = loads[van] else continue
    outlook = @forecaster.foresee(situation.today.vans[van], food, store)
    prospect.shortfall.missing += outlook.shortfall.missing
    prospect.shortfall.not_hot += outlook.shortfall.not_hot
    prospect.spare.add_all(outlook.spare)
    store = outlook.store
  }

  prospect
}

// Returns none if any of the earlier plan's trays could no longer be loaded in time. Those that
// would only be spare, now that the rest of their meal is lost, are left out.
fn Agenda.weigh_earlier(edit self, situation: Situation) -> Prospect? {
  var whole = @weigh(situation, copy @bookings), wanted = List<Booking>()
  for _, booking in reverse @bookings {
    if not whole.played.is_delivered[booking.tray] { return none }
    if not whole.spare.remove_tray(situation.floor.trays[booking.tray].label) {
      wanted.push(booking)
    }
  }

  if wanted.size == @bookings.size { whole } else { @weigh(situation, wanted.reversed()) }
}

// Returns the best of the plans that are made afresh, with these trays hurried.
fn Agenda.weigh_fresh(
  edit self,
  situation: Situation,
  hurried: [TrayIndex],
  prefers: Preference,
) -> Prospect {
  var best =
    @weigh(situation, planner.plan(situation, edit @forecaster, :margins_first, hurried, prefers))
  if not best.is_perfect() and situation.has_short_stop() {
    // Even a margin in an idle oven can do harm, if its tray then takes another's room in a
    // cabinet. So those that start now are weighed by themselves, and the rest when their time
    // comes.
    bookings = planner.plan(situation, edit @forecaster, :margins_last, hurried, prefers)
    some_margins = bookings.map(each => if each.slot.start == situation.now {
      each
    } else {
      each.without_margin()
    })

    best.consider(@weigh(situation, some_margins))
    best.consider(@weigh(situation, bookings.map(each => each.without_margin())))
  }

  best
}

// Changes to a fresh plan that prefers the larger ovens, if that does better.
fn Agenda.consider_larger(
  edit self,
  situation: Situation,
  hurried: [TrayIndex],
  edit best: Prospect,
) {
  if not best.is_perfect() and situation.has_mixed_ovens() {
    best.consider(@weigh_fresh(situation, hurried, :larger))
  }
}

// Returns a plan in which these trays go back before any raw ones. They go in the order that their
// vans leave, unless it's better to take first those that have the least time left on the bench.
// Any that would only be spare are taken out of the list.
fn Agenda.weigh_hurried(
  edit self,
  situation: Situation,
  edit hurried: List<TrayIndex>,
) -> Prospect {
  trays = situation.floor.trays
  hurried.sort_by(index => (trays[index].label.leaves, index))
  var best = @weigh_fresh(situation, hurried, :smaller)
  by_deadline = hurried.sorted_by(index => {
    deadline = situation.job(trays[index]).bench_deadline()
    (deadline is none, deadline else 0)
  })

  if not best.is_perfect() and by_deadline != hurried {
    best.consider(@weigh_fresh(situation, by_deadline, :smaller))
  }

  @consider_larger(situation, hurried, edit best)
  if by_deadline != hurried { @consider_larger(situation, by_deadline, edit best) }

  var wanted = List<TrayIndex>()
  for _, index in reverse hurried {
    if not (best.played.is_delivered[index] and best.spare.remove_tray(trays[index].label)) {
      wanted.push(index)
    }
  }

  if wanted.size == hurried.size { return best }
  hurried = wanted
  @weigh_hurried(situation, edit hurried)
}

fn could_make_van(tray: Tray, now: Minute) -> Bool {
  now + estimate.minutes_left(tray, now) <= tray.label.leaves
}

// Hurries as many of the trays on the bench as it can without making the plan worse. It tries
// them all, then a school's at a time, since a meal may need several, and then some of each dish.
fn Agenda.hurry_from_bench(edit self, situation: Situation, edit best: Prospect) {
  trays = situation.floor.trays
  benched = situation.floor
    .trays_where(tray => tray.place is :bench and could_make_van(tray, situation.now))
    .sorted_by(index => trays[index].label.leaves)
  by_school = benched.group_by(index => trays[index].label.school).values()
  by_dish = benched.group_by(index => SchoolDish.of(trays[index].label))

  var hurried = List<TrayIndex>()
  for group in [benched].list() + by_school {
    _ = @try_to_hurry(situation, group, edit hurried, edit best)
  }

  for _, alike in by_dish {
    // Of a school's trays of one dish, it takes the quickest, and finds how many by halving.
    quickest = alike.sorted_by(each => situation.job(trays[each]).minutes)
    var enough = 0, too_many = quickest.size + 1
    while too_many - enough > 1 {
      count = (enough + too_many) / 2
      if @try_to_hurry(situation, quickest[..count], edit hurried, edit best) {
        enough = count
      } else {
        too_many = count
      }
    }
  }
}

// Returns whether all of the group are now hurried.
fn Agenda.try_to_hurry(
  edit self,
  situation: Situation,
  group: [TrayIndex],
  edit hurried: List<TrayIndex>,
  edit best: Prospect,
) -> Bool {
  var more = Set.of(hurried + group).keys()
  asked = more.size
  if asked == hurried.size { return true }

  prospect = @weigh_hurried(situation, edit more)
  if more.size <= hurried.size or prospect.shortfall > best.shortfall { return false }
  best = prospect
  hurried = more
  hurried.size == asked
}

// Planning is greedy, so a plan that's made around a hurried tray may do worse by chance. This
// tries each tray that would still wait in each oven that has room, with the other bookings as they
// are.
fn Agenda.slip_in_from_bench(edit self, situation: Situation, edit best: Prospect) {
  // One that goes in may keep out raw trays that were in another's way.
  var is_changed = true
  while replace(edit is_changed, false) {
    var refused = Set<(Text, Job, Slot, Bool)>()
    for booking in copy best.played.later {
      tray = situation.floor.trays[booking.tray]
      if tray.place is not :bench { continue }
      kind = (tray.label.school, booking.job, booking.slot, booking.is_hurried)
      if refused.has(kind) { continue }
      if @slip_in(situation, booking, edit best) { is_changed = true } else { refused.add(kind) }
    }
  }
}

// Returns whether the booking's tray now goes back in this minute.
fn Agenda.slip_in(edit self, situation: Situation, booking: Booking, edit best: Prospect) -> Bool {
  var sooner = @weigh_sooner(situation, booking, best, :smaller) else return false
  if not sooner.is_perfect() and @weigh_sooner(situation, booking, best, :larger) is some(other) {
    sooner.consider(other)
  }

  best = sooner
  true
}

// Returns the plan with the booking's tray in the first oven that can take it now and do no worse.
fn Agenda.weigh_sooner(
  edit self,
  situation: Situation,
  booking: Booking,
  best: Prospect,
  prefers: Preference,
) -> Prospect? {
  dish = situation.floor.trays[booking.tray].label.dish
  others = (best.played.loads + best.played.later).filter(each => each.tray != booking.tray)
  for oven in prefers.order(situation.today, situation.is_usable) {
    if not situation.floor.accepts(dish, :oven(oven)) { continue }
    slot = Slot { oven, start: situation.now, end: booking.job.done_at(situation.now) }
    bookings = copy others + [Booking { ..booking, slot, is_hurried: true }]
    sooner = @weigh(situation, bookings.sorted_by(each => not each.is_hurried))
    is_in = sooner.played.loads.any(each => each.tray == booking.tray)
    if is_in and sooner.shortfall <= best.shortfall { return sooner }
  }

  none
}

// Returns what to load in this minute. Call it each minute, and load all that it returns.
pub fn Agenda.next_loads(edit self, situation: Situation) -> List<Booking> {
  var best = @weigh_fresh(situation, [], :smaller)
  if not best.is_perfect() and @weigh_earlier(situation) is some(earlier) { best.consider(earlier) }
  @consider_larger(situation, [], edit best)
  @hurry_from_bench(situation, edit best)
  @slip_in_from_bench(situation, edit best)
  @bookings = best.played.later
  best.played.loads
}
