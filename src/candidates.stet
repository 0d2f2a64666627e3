// The kinds of plan that are tried, and the one way in which the best of several is picked.
import ./floor { TrayIndex }
import ./forecast { Forecaster }
import ./planner
import ./prospect { Prospect, weigh }
import ./situation { Situation }
import ./timetable { Booking, Preference, Slot }

pub type Candidate =
  // A plan that's made afresh, with these trays from the bench booked before all others.
  | fresh(hurried: [TrayIndex])
  // What's left of the plan that staff are working to.
  | earlier([Booking])
  // The other plan as it is, except that this booking's tray goes in now.
  | slipped_in(read Booking, into: read Prospect)

// Tries the candidates in order with the smaller ovens preferred, and then again with the larger.
// The first that was tried wins a tie. Returns none if no candidate can be carried out.
pub fn best_of(
  candidates: [Candidate],
  situation: Situation,
  edit forecaster: Forecaster,
) -> Prospect? {
  var best: Prospect? = none
  for prefers in [Preference.smaller, :larger] {
    // A preference only changes the order in which ovens are tried, so it can't rescue a candidate.
    if prefers is :larger and (best is none or not situation.has_mixed_ovens()) { break }

    for candidate in candidates {
      tried = candidate.attempt(prefers, situation, edit forecaster) else continue
      if tried.is_perfect() { return tried }
      if edit best is some(so_far) { so_far.consider(tried) } else { best = tried }
    }
  }

  best
}

fn Candidate.attempt(
  self,
  prefers: Preference,
  situation: Situation,
  edit forecaster: Forecaster,
) -> Prospect? {
  match self {
    :fresh(hurried) => weigh_fresh(hurried, prefers, situation, edit forecaster)
    :earlier(_) if prefers is :larger => none  // Its ovens are chosen, so once is enough.
    :earlier(bookings) => weigh_earlier(bookings, situation, edit forecaster)
    :slipped_in(booking, plan) => weigh_slipped(booking, plan, prefers, situation, edit forecaster)
  }
}

// Tries the plan with every tray's margin, then with just some, and then with none. The first of
// those wins a tie.
fn weigh_fresh(
  hurried: [TrayIndex],
  prefers: Preference,
  situation: Situation,
  edit forecaster: Forecaster,
) -> Prospect {
  all_margins = planner.plan(situation, edit forecaster, :margins_first, hurried, prefers)
  var best = weigh(all_margins, situation, edit forecaster)
  if best.is_perfect() or not situation.has_short_stop() { return best }

  // Even a margin in an idle oven can do harm, if its tray then takes another's room in a cabinet.
  // So those that start now are weighed by themselves, and the rest when their time comes.
  bookings = planner.plan(situation, edit forecaster, :margins_last, hurried, prefers)
  some_margins = bookings.map(each => if each.slot.start == situation.now {
    each
  } else {
    each.without_margin()
  })

  best.consider(weigh(some_margins, situation, edit forecaster))
  if best.is_perfect() { return best }

  best.consider(weigh(bookings.map(each => each.without_margin()), situation, edit forecaster))
  best
}

// Returns none if any of the earlier plan's trays could no longer be loaded in time. Those that
// would only be spare, now that the rest of their meal is lost, are left out.
fn weigh_earlier(
  bookings: [Booking],
  situation: Situation,
  edit forecaster: Forecaster,
) -> Prospect? {
  var whole = weigh(bookings, situation, edit forecaster), wanted = List<Booking>()
  for _, booking in reverse bookings {
    if not whole.played.is_delivered[booking.tray] { return none }
    is_spare = whole.spare.remove_tray(situation.floor.trays[booking.tray].label)
    if not is_spare { wanted.push(booking) }
  }

  if wanted.size == bookings.size { return whole }
  weigh(wanted.reversed(), situation, edit forecaster)
}

// Returns the plan with the booking's tray in the first oven that can take it now and do no worse.
fn weigh_slipped(
  booking: Booking,
  plan: Prospect,
  prefers: Preference,
  situation: Situation,
  edit forecaster: Forecaster,
) -> Prospect? {
  dish = situation.floor.trays[booking.tray].label.dish
  others = (plan.played.loads + plan.played.later).filter(each => each.tray != booking.tray)
  for oven in prefers.order(situation.today, situation.is_usable) {
    if not situation.floor.accepts(dish, :oven(oven)) { continue }
    slot = Slot { oven, start: situation.now, end: booking.job.done_at(situation.now) }
    bookings = copy others + [Booking { ..booking, slot, is_hurried: true }]
    sooner = weigh(bookings.sorted_by(each => not each.is_hurried), situation, edit forecaster)
    is_in = sooner.played.loads.any(each => each.tray == booking.tray)
    if is_in and sooner.shortfall <= plan.shortfall { return sooner }
  }

  none
}
