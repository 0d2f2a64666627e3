// The plan that staff are working to. A fresh one is made each minute, and replaces it unless the
// children would be worse off. Margins for slow trays are given up on the same terms.
import ./forecast { Forecaster, Shortfall }
import ./planner { Booking, Situation }
import ./rationing { HotFood }
import ./rehearsal { Rehearsal, rehearse }

pub type Agenda {
  bookings: List<Booking> = [],  // Those that are still to be loaded.
  forecaster: Forecaster = Forecaster.new(),
}

pub fn Agenda.new() -> Agenda { Agenda {} }

// How a plan would turn out for the vans that haven't left. `spare` is the food that no class would
// eat, on the vans that would be short.
data Prospect { played: Rehearsal, shortfall: Shortfall = Shortfall {}, spare: HotFood = Map() }

fn Prospect.is_perfect(self) -> Bool { @shortfall.not_hot == 0 }

// Changes to the other plan only if that does better.
fn Prospect.consider(edit self, take other: Prospect) {
  if other.shortfall < @shortfall { self = other }
}

// Returns the food that each van would leave with, or none for a van that would have all its trays.
fn short_loads(situation: Situation, played: Rehearsal) -> List<HotFood?> {
  var loads: List<HotFood?> = situation.today.vans.map(_ => none)
  for index, tray in situation.floor.trays {
    if not played.is_delivered[index] { loads[tray.label.van] = Map() }
  }

  for index, tray in situation.floor.trays {
    label = tray.label
    if edit loads[label.van] is some(food) {
      food.get_or_insert((label.school, label.dish.name), 0) += if played.is_delivered[index] {
        label.dish.portions_per_tray
      } else {
        0
      }
    }
  }

  loads
}

fn Agenda.weigh(edit self, situation: Situation, bookings: [Booking]) -> Prospect {
  var prospect = Prospect { played: rehearse(situation, bookings) }, store = copy situation.store
  loads = short_loads(situation, prospect.played)
  for van in situation.today.vans_leaving_after(situation.now) {
    food = loads[van] else continue
    outlook = @forecaster.foresee(situation.today.vans[van], food, store)
    prospect.shortfall.missing += outlook.shortfall.missing
    prospect.shortfall.not_hot += outlook.shortfall.not_hot
    for dish, portions in outlook.spare { prospect.spare[dish] = portions }
    store = outlook.store
  }

  prospect
}

// Returns none if any of the earlier plan's trays could no longer be loaded in time. Those that
// would only be spare, now that the rest of their meal is lost, are left out.
fn Agenda.weigh_earlier(edit self, situation: Situation) -> Prospect? {
  var whole = @weigh(situation, copy @bookings), wanted = List<Booking>()
  for _, booking in reverse @bookings {
    if not whole.played.is_delivered[booking.tray] { return none }
    label = situation.floor.trays[booking.tray].label
    if edit whole.spare.get((label.school, label.dish.name)) is some(spare)
        and spare >= label.dish.portions_per_tray {
      spare -= label.dish.portions_per_tray
    } else {
      wanted.push(booking)
    }
  }

  if wanted.size == @bookings.size { whole } else { @weigh(situation, wanted.reversed()) }
}

// Returns what to load in this minute. Call it each minute, and load all that it returns.
pub fn Agenda.next_loads(edit self, situation: Situation) -> List<Booking> {
  var best = @weigh(situation, planner.plan(situation, edit @forecaster, margins_go: :first))
  if not best.is_perfect() and situation.has_short_stop() {
    // Even a margin in an idle oven can do harm, if its tray then takes another's room in a
    // cabinet. So those that start now are weighed by themselves, and the rest when their time
    // comes.
    bookings = planner.plan(situation, edit @forecaster, margins_go: :last)
    some_margins = bookings.map(each => if each.slot.start == situation.now {
      each
    } else {
      each.without_margin()
    })

    best.consider(@weigh(situation, some_margins))
    best.consider(@weigh(situation, bookings.map(each => each.without_margin())))
  }

  if not best.is_perfect() and @weigh_earlier(situation) is some(earlier) { best.consider(earlier) }
  @bookings = best.played.later
  best.played.loads
}
