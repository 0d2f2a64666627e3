// Makes one fresh plan for the rest of the day, a van at a time. src/agenda.stet says which plans
// are made, and which of them is carried out.
import ./cargo { Cargo, orders_in }
import ./choosing
import ./floor { TrayIndex }
import ./forecast { Forecaster }
import ./serving { ColdStore }
import ./situation { Situation }
import ./timetable { Booking, MarginTiming, Preference, Timetable }
import ./tray { Tray }

type Draft {
  timetable: Timetable,
  cargoes: List<Cargo>,
  store: ColdStore,  // What the vans that have been planned will leave.
}

fn Draft.new(situation: Situation, timing: MarginTiming, prefers: Preference) -> Draft {
  (today, now) = (situation.today, situation.now)
  var draft = Draft {
    timetable: Timetable.new(today, situation.is_usable, now, timing, prefers),
    cargoes: today.vans.map(_ => Cargo.new()),
    store: situation.store,
  }

  for tray in situation.floor.trays {
    if tray.place is :cabinet(_) { draft.timetable.keep_warm(tray.label.van) }
  }

  for index, tray in situation.floor.trays {
    if situation.is_to_come(tray.label.van) { draft.count_tray(situation, index, tray) }
  }

  for edit cargo in draft.cargoes { cargo.sort_unbooked() }
  draft
}

fn Draft.count_tray(edit self, situation: Situation, index: TrayIndex, tray: Tray) {
  label = tray.label
  edit cargo = @cargoes[label.van]
  match tray.place {
    :fridge | :bench => cargo.add_unbooked(label, index, situation.job(tray))
    :oven(oven) => {
      occupant = situation.occupant(tray)
      @timetable.keep_cooking(occupant, oven)
      if occupant.fate is :ready(_) { cargo.add_ready(label) }
    }
    :cabinet(_) | :van => cargo.add_ready(label)
    :left_behind | :thrown_away(_) => {}
  }
}

// Books a tray from the bench for the first room that there is, if that's in time.
fn Draft.hurry(edit self, situation: Situation, index: TrayIndex) -> Booking? {
  tray = situation.floor.trays[index]
  job = situation.job(tray)
  slot = try @timetable.book_soonest(job)
  @cargoes[job.van].mark_booked(tray.label, index)
  Booking { tray: index, job, slot, is_hurried: true }
}

fn Draft.book_van(
  edit self,
  situation: Situation,
  at: Size,
  edit forecaster: Forecaster,
) -> List<Booking> {
  van = situation.today.vans[at]
  var cargo = replace(edit @cargoes[at], Cargo.new())
  if cargo.book_meals(orders_in(van), edit @timetable) { return cargo.bookings }

  cargo.drop_stranded(edit @timetable)
  chosen = choosing.choose(van, cargo, @store, edit @timetable, edit forecaster)
  for booking in chosen.bookings { @timetable.book(booking.job, booking.slot) }
  @store = forecaster.foresee(van, chosen.food(), @store).store
  chosen.bookings
}

// Returns when and where each tray in the fridge or on the bench should go in. The vans are planned
// in the order that they leave. A tray is left out if it can't be part of a whole meal in time. The
// `hurried` trays are booked before all others, in the order given, whether they're part of one or
// not.
pub fn plan(
  situation: Situation,
  edit forecaster: Forecaster,
  timing: MarginTiming = :margins_first,
  hurried: [TrayIndex] = [],
  prefers: Preference = :smaller,
) -> List<Booking> {
  var draft = Draft.new(situation, timing, prefers), bookings = List<Booking>()
  for index in hurried {
    if draft.hurry(situation, index) is some(booking) { bookings.push(booking) }
  }

  for van in situation.vans_to_come() {
    bookings.append(draft.book_van(situation, van, edit forecaster))
  }

  if timing is :margins_last {
    for edit booking in bookings { draft.timetable.add_margin(booking.job, edit booking.slot) }
  }

  bookings
}
