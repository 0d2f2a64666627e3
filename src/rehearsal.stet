// Plays a plan through to the end of the day, with every tray taking the time that's expected of
// it. Trays are moved by the shift's rules and in its order, so on a calm day this is what will
// happen.
import ./floor { TrayIndex }
import ./job { Job, Occupant }
import ./kitchen { Kitchen }
import ./situation { Situation }
import ./timetable { Booking, Contents }

pub data Rehearsal {
  loads: List<Booking>,      // The bookings that are carried out this minute.
  later: List<Booking>,      // Those that are carried out after it.
  is_delivered: List<Bool>,  // For each tray, whether it gets to its van.
}

data Cooking { tray: TrayIndex, occupant: Occupant, oven: Size }

type Stage {
  today: read Kitchen,
  can_share: List<List<Bool>>,
  ovens: List<Contents>,
  cooking: List<Cooking> = [],
  warming: List<Int>,  // Each van's trays in the cabinets.
  cabinet_room: i128,
  is_delivered: List<Bool>,
}

fn Stage.new(situation: Situation) -> Stage {
  today = situation.today
  var stage = Stage {
    today,
    can_share: floor.sharing(today.dishes),
    ovens: today.ovens.map(_ => Contents {}),
    warming: List.filled(today.vans.size, 0),
    cabinet_room: today.cabinet_racks(),
    is_delivered: situation.floor.trays.map(tray => tray.place.is_released()),
  }

  for index, tray in situation.floor.trays {
    if tray.place is :oven(oven) { stage.load(index, situation.occupant(tray), oven) }
    if tray.place is :cabinet(_) { stage.keep_warm(tray.label.van) }
  }

  stage
}

fn Stage.has_room(self, job: Job, oven: Size) -> Bool {
  @ovens[oven].has_room(@today.ovens[oven].racks, @can_share[job.dish])
}

fn Stage.load(edit self, tray: TrayIndex, occupant: Occupant, oven: Size) {
  @ovens[oven].add(occupant.dish)
  @cooking.push(Cooking { tray, occupant, oven })
}

fn Stage.keep_warm(edit self, van: Size) {
  @warming[van] += 1
  @cabinet_room -= 1
}

// Returns false if the tray has nowhere to go.
fn Stage.release(edit self, done: Cooking, now: Int) -> Bool {
  if @today.vans[done.occupant.van].arrives.minute > now {
    if @cabinet_room == 0 { return false }
    @keep_warm(done.occupant.van)
  }

  @is_delivered[done.tray] = true
  true
}

// Does all that comes before this minute's loads.
fn Stage.unload(edit self, now: Int) {
  for at, van in @today.vans {
    if van.arrives.minute == now { @cabinet_room += replace(edit @warming[at], 0) }
  }

  var due = List<Cooking>()
  @cooking.retain(each => {
    is_due = now >= each.occupant.fate.minute()
    if is_due { due.push(each) }
    not is_due
  })

  // The lowest numbers get any room in the cabinets.
  for each in due.sorted_by(cooked => cooked.tray) {
    if each.occupant.fate is :ready(_) and not @release(each, now) {
      @cooking.push(each)
    } else {
      @ovens[each.oven].remove(each.occupant.dish)
    }
  }
}

// A tray whose oven has no room when it's due goes in as soon as there is, if it would still be in
// time.
pub fn rehearse(situation: Situation, bookings: [Booking]) -> Rehearsal {
  var stage = Stage.new(situation), loads = List<Booking>(), later = List<Booking>()
  var due = List<Booking>()
  by_start = bookings.group_by(booking => max(booking.slot.start, situation.now))
  for now in situation.now..=situation.today.closes() {
    if now > situation.now { stage.unload(now) }
    if by_start.get(now) is some(starting) { due.extend(starting) }
    due.retain(booking => {
      (job, oven) = (booking.job, booking.slot.oven)
      if job.bench_deadline() is some(last) and now > last { return false }
      done = job.done_at(now)
      if done > situation.today.vans[job.van].leaves.minute { return false }
      if not (situation.is_usable[oven] and stage.has_room(job, oven)) { return true }
      stage.load(booking.tray, Occupant { dish: job.dish, van: job.van, fate: :ready(done) }, oven)
      if now == situation.now { loads.push(booking) } else { later.push(booking) }
      false
    })
  }

  Rehearsal { loads, later, is_delivered: stage.is_delivered }
}
