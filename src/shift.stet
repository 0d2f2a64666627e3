// The day, one minute at a time: what the ovens reported comes in, and what staff should do goes
// out.
import ./clock { Minute }
import ./floor { Floor, TrayIndex }
import ./kitchen { Kitchen, School }
import ./ovens { Report }
import ./planner
import ./rationing
import ./serving { ColdStore, Serving, Totals }
import ./tray { Celsius, Place }

pub type OvenStatus = working | failed | silent

pub data Transfer { from: Place, to: Place, trays: List<TrayIndex> }
pub data Delivery { school: School, servings: List<Serving> }
pub data Departure { van: Size, deliveries: List<Delivery> }

pub type Notice =
  | transfer(Transfer)
  | oven_changed(oven: Size, OvenStatus)
  | tray_is_slow(TrayIndex, Celsius)
  | probe_went_silent(TrayIndex)
  | van_arrived(van: Size)
  | van_left(Departure)

pub fn total(deliveries: [Delivery]) -> Totals {
  serving.totals(deliveries.flat_map(delivery => delivery.servings))
}

pub type Shift {
  pub readonly today: Kitchen,
  pub readonly floor: Floor,
  pub readonly departures: List<Departure> = [],
  store: ColdStore,
  ovens: List<OvenStatus>,
  notices: List<Notice> = [],  // This minute's, so far.
}

pub fn Shift.new(today: Kitchen) -> Shift {
  Shift {
    today,
    floor: Floor.new(today),
    store: ColdStore.new(today),
    ovens: List.filled(today.ovens.size, OvenStatus.working),
  }
}

pub fn Shift.has_left(self, van: Size) -> Bool {
  @departures.any(departure => departure.van == van)
}

// Call this for each minute from opening until the last van leaves, with each oven's report, or
// none if it didn't answer. Staff can act on the notices in the order given.
pub fn Shift.advance(edit self, now: Minute, reports: [Report?]) -> List<Notice> {
  require reports.size == @ovens.size

  for oven, report in reports { @hear_from(oven, report, now) }
  @receive_vans(now)
  @release_trays(now)
  for at in 0..@today.vans.size {
    if now == @today.vans[at].leaves.minute { @send_van(at, now) }
  }

  @load_ovens(now)
  replace(edit @notices, [])
}

// Every instruction to move a tray comes from here, so staff only hear of moves that Floor allowed.
// Trays that go the same way in the same minute share a notice.
fn Shift.try_move(edit self, index: TrayIndex, to: Place, now: Minute) -> Bool {
  from = @floor.trays[index].place
  if not @floor.move(index, to, now) { return false }

  for edit notice in @notices {
    if edit notice is :transfer(transfer) and transfer.from == from and transfer.to == to {
      transfer.trays.push(index)
      return true
    }
  }

  @notices.push(:transfer(Transfer { from, to, trays: [index] }))
  true
}

fn Shift.move(edit self, index: TrayIndex, to: Place, now: Minute) {
  if not @try_move(index, to, now) { panic("a tray was sent where it can't go") }
}

fn Shift.hear_from(edit self, oven: Size, report: Report?, now: Minute) {
  status: OvenStatus = match report {
    some(:working(_)) => :working
    some(:failed) => :failed
    none => :silent
  }

  if status != @ovens[oven] { @notices.push(:oven_changed(oven, status)) }
  @ovens[oven] = status

  for index in @floor.trays_in(:oven(oven)) {
    match report {
      some(:working(readings)) => @follow_probe(index, readings.get(index), now)
      some(:failed) => @move(index, :bench, now)
      none => {}
    }
  }
}

fn Shift.follow_probe(edit self, index: TrayIndex, reading: Celsius?, now: Minute) {
  loaded_at = @floor.trays[index].moved_at() else panic("a tray in an oven was moved there")
  celsius = reading else {
    is_news = loaded_at == now - 1 or @floor.trays[index].readings.has(now - 1)
    if is_news { @notices.push(:probe_went_silent(index)) }
    return
  }

  @floor.record(index, now, celsius)

  // Trays vary, so one only counts as slow once it's a fifth over its usual time.
  dish = @floor.trays[index].label.dish
  if now == loaded_at + (dish.cook_minutes * 6).ceil_div(5) and celsius < dish.core_c {
    @notices.push(:tray_is_slow(index, celsius))
  }
}

fn Shift.trays_for(self, van: Size) -> List<TrayIndex> {
  @floor.trays_where(tray => tray.label.van == van)
}

// Trays for several vans may share a notice, so every van is announced before any is loaded.
fn Shift.receive_vans(edit self, now: Minute) {
  is_arriving = @today.vans.map(van => now == max(van.arrives.minute, @today.opens.minute))
  for van in 0..is_arriving.size {
    if is_arriving[van] { @notices.push(:van_arrived(van)) }
  }

  for van in 0..is_arriving.size {
    if is_arriving[van] { @empty_cabinets_into(van, now) }
  }
}

fn Shift.empty_cabinets_into(edit self, van: Size, now: Minute) {
  for index in @trays_for(van) {
    if @floor.trays[index].place is :cabinet(_) { @move(index, :van, now) }
  }
}

// A tray that's done goes to its van if that's here, or else to a cabinet. If they're all full, it
// waits in its oven.
fn Shift.release_trays(edit self, now: Minute) {
  for index in @floor.trays_where(tray => tray.place is :oven(_) and tray.is_done(now)) {
    if @today.vans[@floor.trays[index].label.van].arrives.minute <= now {
      @move(index, :van, now)
      continue
    }

    for cabinet in 0..@floor.cabinets.size {
      if @try_move(index, :cabinet(cabinet), now) { break }
    }
  }
}

// A van never waits for a tray.
fn Shift.send_van(edit self, van: Size, now: Minute) {
  for index in @trays_for(van) {
    if @floor.trays[index].place is not :van { @move(index, :left_behind, now) }
  }

  var departure = Departure { van, deliveries: [] }
  for school in @today.vans[van].schools {
    proposed = rationing.choose_hot(school, @floor.trays, @store)
    servings = serving.serve(school, @floor.trays, proposed, edit @store)
    departure.deliveries.push(Delivery { school, servings })
  }

  @notices.push(:van_left(departure))
  @departures.push(departure)
}

fn Shift.load_ovens(edit self, now: Minute) {
  is_usable = @ovens.map(status => status is :working)
  for booking in planner.plan(@today, @floor, @store, is_usable, now) {
    if booking.slot.start == now { @move(booking.tray, :oven(booking.slot.oven), now) }
  }
}
