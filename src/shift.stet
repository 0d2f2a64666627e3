// The day, one minute at a time: what the ovens reported comes in, and what staff should do goes
// out.
import ./agenda { Agenda }
import ./clock { Minute }
import ./floor { Floor, TrayIndex }
import ./hot_food { HotFood }
import ./kitchen { Kitchen, Name, School }
import ./ovens { Report }
import ./rationing
import ./serving { ColdStore, Serving, Totals }
import ./situation { Situation }
import ./tray { Celsius, Place, Tray, dates_release }
import ./waiting { can_leave_at }

pub type OvenStatus = working | failed | silent

pub data Transfer { from: Place, to: Place, trays: List<TrayIndex> }
pub data Delivery { school: School, servings: List<Serving> }
pub data Departure { van: Size, at: Minute, deliveries: List<Delivery> }

pub type Notice =
  | transfer(Transfer)
  | oven_changed(oven: Size, OvenStatus)
  | tray_is_slow(TrayIndex, Celsius)
  | probe_went_silent(TrayIndex)
  | reserve_labeled(TrayIndex, in_place_of: TrayIndex)
  | van_arrived(van: Size)
  | van_held(van: Size, nearly_done: List<TrayIndex>)
  | van_left(Departure)

pub fn total(deliveries: [Delivery]) -> Totals {
  serving.totals(deliveries.flat_map(delivery => delivery.servings))
}

// Each of the school's classes has its serving, the hot portions are on the van, and the cold ones
// are from the kitchen file.
pub spec fn is_served(school: School, servings: [Serving], trays: [Tray], today: Kitchen) -> Bool {
  servings.size == school.classes.size
    and (every at, given in servings { identical(given.class, school.classes[at]) })
    and (every dish: Name {
      serving.promised(servings, dish) <= serving.loaded(trays, school.name, dish)
    })
    and every given in servings {
      every meal in given.cold { serving.is_one_of(meal, today.cold_meals) }
    }
}

// There's one delivery for each school on the van's route, and no other.
pub spec fn serves_route(departure: Departure, trays: [Tray], today: Kitchen) -> Bool {
  departure.van < today.vans.size
    and departure.deliveries.size == today.vans[departure.van].schools.size
    and every at, delivery in departure.deliveries {
      identical(delivery.school, today.vans[departure.van].schools[at])
        and is_served(delivery.school, delivery.servings, trays, today)
    }
}

pub spec fn is_in_time(departure: Departure, today: Kitchen) -> Bool {
  today.vans.get(departure.van) is some(van)
    and van.leaves.minute <= departure.at <= van.leaves.minute + van.max_wait_minutes
}

// Each of the van's trays is on it, or never will be.
pub spec fn are_settled(trays: [Tray], van: Int) -> Bool {
  every tray in trays {
    if tray.label.van == van { tray.place is :van | :left_behind | :thrown_away(_) }
  }
}

// The portions of the cold meal that these schools get.
pub spec fn cold_sent(deliveries: [Delivery], name: Name) -> Int {
  deliveries.sum(delivery => serving.substituted(delivery.servings, name))
}

// No class here goes without while the store has a cold meal that it could eat.
pub spec fn none_go_without(deliveries: [Delivery], store: ColdStore) -> Bool {
  every delivery in deliveries {
    every given in delivery.servings {
      if given.missing > 0 {
        every meal in store.meals { meal.portions == 0 or not serving.is_safe(meal, given.class) }
      }
    }
  }
}

pub type Shift {
  pub readonly today: Kitchen,
  pub readonly floor: Floor,
  pub readonly departures: List<Departure> = [],
  store: ColdStore,
  ovens: List<OvenStatus>,
  reported_slow: Set<TrayIndex> = Set(),
  agenda: Agenda = Agenda.new(),
  notices: List<Notice> = [],  // This minute's, so far.
}
  claim kitchen.is_sound(@today)
  // The floor's rules are about this kitchen's racks, and its dishes' temperatures and allergens.
  claim identical(@floor.ovens, @today.ovens) and identical(@floor.cabinets, @today.cabinets)
  claim every tray in @floor.trays { floor.is_true_label(tray.label, @today) }
  claim every departure in @departures { serves_route(departure, @floor.trays, @today) }
  // No more reserve trays are used than the kitchen file gives.
  claim every dish in @today.dishes {
    floor.reserves_used(@floor.trays, dish.name) <= dish.reserve_trays
  }
  // No van leaves before its time, or after its deadline.
  claim every departure in @departures { is_in_time(departure, @today) }
  // A van's trays were within their warm limits when it really left, and none joins them later.
  claim every departure in @departures { can_leave_at(@floor.trays, departure.van, departure.at) }
  claim every departure in @departures { are_settled(@floor.trays, departure.van) }
  // No van leaves twice.
  claim every i, a in @departures {
    every j, b in @departures { i == j or a.van != b.van }
  }
  // All the vans draw on one cold store, which started with the kitchen file's stock.
  claim every name: Name {
    serving.portions_of(@store.meals, name)
        + @departures.sum(departure => cold_sent(departure.deliveries, name))
      == serving.portions_of(@today.cold_meals, name)
  }
  claim every meal in @store.meals { serving.is_one_of(meal, @today.cold_meals) }
  claim every departure in @departures { none_go_without(departure.deliveries, @store) }
  claim every method { identical(@today, old @today) }

pub fn Shift.new(today: Kitchen) -> Shift {
  proved require kitchen.is_sound(today)
  claim identical(result.today, today) and result.departures.is_empty()
  claim every tray in result.floor.trays { tray.place is :fridge and tray.readings.is_empty() }

  Shift {
    today,
    floor: Floor.new(today),
    store: ColdStore.new(today),
    ovens: List.filled(today.ovens.size, OvenStatus.working),
  }
}

pub fn Shift.has_left(self, van: Size) -> Bool {
  @departures.any(departure => departure.van == van)
}

pub fn Shift.left_at(self, van: Size) -> Minute? {
  @departures.first_where(departure => departure.van == van)?.at
}

// The day ends when the last van leaves.
pub fn Shift.is_over(self) -> Bool {
  claim if result {
    every van in 0..@today.vans.size { @has_left(van) }
  }

  proof pigeonhole_in_range(@departures, departure => departure.van, 0, @today.vans.size)
  @departures.size == @today.vans.size
}

// The van has left, or could stay until this minute without passing its deadline or a warm limit.
pub spec fn can_stay_until(day: Shift, van: Size, minute: Int) -> Bool {
  day.has_left(van)
    or (van < day.today.vans.size
      and minute <= day.today.vans[van].deadline()
      and can_leave_at(day.floor.trays, van, minute))
}

// No van has left in this minute or later, and each one that couldn't stay until it has left.
pub spec fn has_reached(day: Shift, minute: Int) -> Bool {
  (every departure in day.departures { departure.at < minute })
    and every van in 0..day.today.vans.size { can_stay_until(day, van, minute) }
}

// What an oven's report says of the probe of the tray at `index`.
spec fn probe(report: Report?, index: TrayIndex) -> Celsius? {
  if report is some(:working(readings)) { readings.get(index) } else { none }
}

// What the oven that the tray is in says of it, if it's in one.
pub spec fn reported(reports: [Report?], index: TrayIndex, tray: Tray) -> Celsius? {
  if tray.place is :oven(oven) and oven < reports.size { probe(reports[oven], index) } else { none }
}

// The record has gained this reading, if there is one, and is otherwise as it was.
pub spec fn gained(before: Tray, after: Tray, now: Minute, reading: Celsius?) -> Bool {
  every minute: Int {
    after.readings.get(minute)
      == if minute == now and reading is not none { reading } else { before.readings.get(minute) }
  }
}

// No reading has been added, changed or lost, and any release is dated now.
spec fn keeps_records(before: [Tray], after: [Tray], now: Minute) -> Bool {
  after.size == before.size and every at, earlier in before {
    identical(after[at].readings, earlier.readings) and dates_release(earlier, after[at], now)
  }
}

spec fn releases_nothing(before: [Tray], after: [Tray]) -> Bool {
  after.size == before.size
    and every at, earlier in before { after[at].released_at == earlier.released_at }
}

// The earlier departures are as they were, and any new one is dated now.
spec fn dates_departures(before: [Departure], after: [Departure], now: Minute) -> Bool {
  after.size >= before.size and every at, departure in after {
    if at < before.size { identical(departure, before[at]) } else { departure.at == now }
  }
}

// The trays after the first `count` have no readings.
spec fn are_new(trays: [Tray], count: Int) -> Bool {
  every at in count..trays.size { trays[at].readings.is_empty() }
}

// Call this for each minute from opening until the last van leaves, with each oven's report, or
// none if it didn't answer. Staff can act on the notices in the order given.
pub fn Shift.advance(edit self, now: Minute, reports: [Report?]) -> List<Notice> {
  require reports.size == @ovens.size
  proved require has_reached(self, now)
  claim has_reached(self, now + 1)
  claim dates_departures(old @departures, @departures, now)

  // A tray's record gains just what its own oven reported for its own probe, under this minute.
  claim every at, before in old @floor.trays {
    gained(before, @floor.trays[at], now, reported(reports, at, before))
  }

  claim are_new(@floor.trays, (old @floor.trays).size)

  // So the hold that releases a tray is the one that ends now, and not one that has since broken.
  claim every at, before in old @floor.trays { dates_release(before, @floor.trays[at], now) }

  for oven, report in reports {
    invariant every at, before in old @floor.trays {
      if before.place is :oven(heard) and heard < oven {
        gained(before, @floor.trays[at], now, reported(reports, at, before))
          and (@floor.trays[at].place == before.place or @floor.trays[at].place is :bench)
      } else {
        identical(@floor.trays[at], before)
      }
    }

    @hear_from(oven, report, now)
  }

  @receive_vans(now)
  @release_trays(now)
  @send_vans(now)
  @set_aside_hopeless(now)
  @replace_trays(@throw_away_overruns(now), now)
  @load_ovens(now)
  replace(edit @notices, [])
}

// Every instruction to move a tray comes from here, so staff only hear of moves that Floor allowed.
// Trays that go the same way in the same minute share a notice.
fn Shift.try_move(edit self, index: TrayIndex, to: Place, now: Minute) -> Bool {
  claim keeps_records(old @floor.trays, @floor.trays, now)

  from = @floor.trays[index].place
  if not @floor.move(index, to, now) { return false }

  for edit notice in @notices {
    if edit notice is :transfer(transfer) and transfer.from == from and transfer.to == to {
      transfer.trays.push(index)
      return true
    }
  }

  @notices.push(:transfer(Transfer { from, to, trays: [index] }))
  true
}

fn Shift.move(edit self, index: TrayIndex, to: Place, now: Minute) {
  claim @floor.trays[index].place == to
  claim every at, before in old @floor.trays { at == index or identical(@floor.trays[at], before) }
  claim keeps_records(old @floor.trays, @floor.trays, now)

  if not @try_move(index, to, now) { panic("a tray was sent where it can't go") }
}

fn Shift.hear_from(edit self, oven: Size, report: Report?, now: Minute) {
  claim every at, before in old @floor.trays {
    if before.place == :oven(oven) {
      gained(before, @floor.trays[at], now, probe(report, at))
        and @floor.trays[at].place == if report is some(:failed) { :bench } else { before.place }
    } else {
      identical(@floor.trays[at], before)
    }
  }

  status: OvenStatus = match report {
    some(:working(_)) => :working
    some(:failed) => :failed
    none => :silent
  }

  is_changed = status != @ovens[oven]
  if is_changed { @notices.push(:oven_changed(oven, status)) }
  @ovens[oven] = status

  inside = @floor.trays_in(:oven(oven))
  for done, index in inside {
    invariant every at, before in old @floor.trays {
      if inside[..done].has(at) {
        gained(before, @floor.trays[at], now, probe(report, at))
          and @floor.trays[at].place == if report is some(:failed) { :bench } else { before.place }
      } else {
        identical(@floor.trays[at], before)
      }
    }

    match report {
      some(:working(readings)) => @follow_probe(index, readings.get(index), is_changed, now)
      some(:failed) => @move(index, :bench, now)
      none => {}
    }
  }
}

// `is_oven_back` means that the tray's oven gave no readings at all in the minute before.
fn Shift.follow_probe(
  edit self,
  index: TrayIndex,
  reading: Celsius?,
  is_oven_back: Bool,
  now: Minute,
) {
  claim if (old @floor.trays)[index].place is :oven(_) {
    gained((old @floor.trays)[index], @floor.trays[index], now, reading)
  }

  claim @floor.trays[index].place == (old @floor.trays)[index].place
  claim every at, before in old @floor.trays { at == index or identical(@floor.trays[at], before) }

  loaded_at = @floor.trays[index].moved_at() else panic("a tray in an oven was moved there")
  celsius = reading else {
    is_news = is_oven_back or loaded_at == now - 1 or @floor.trays[index].readings.has(now - 1)
    if is_news { @notices.push(:probe_went_silent(index)) }
    return
  }

  @floor.record(index, now, celsius)
  if first_slow_minute(@floor.trays[index], loaded_at, now) == now {
    @notices.push(:tray_is_slow(index, celsius))
    @reported_slow.add(index)
  }
}

// Trays vary, so one is only slow if it reads too cool once it's a fifth over its usual time.
fn first_slow_minute(tray: Tray, loaded_at: Minute, now: Minute) -> Int? {
  dish = tray.label.dish
  for minute in loaded_at + dish.slowest_minutes()..=now {
    if tray.readings.get(minute) is some(celsius) and celsius < dish.core_c { return minute }
  }

  none
}

fn Shift.trays_for(self, van: Size) -> List<TrayIndex> {
  @floor.trays_where(tray => tray.label.van == van)
}

// Trays for several vans may share a notice, so every van is announced before any is loaded.
fn Shift.receive_vans(edit self, now: Minute) {
  claim keeps_records(old @floor.trays, @floor.trays, now)

  is_arriving = @today.vans.map(van => now == max(van.arrives.minute, @today.opens.minute))
  for van in 0..is_arriving.size {
    if is_arriving[van] { @notices.push(:van_arrived(van)) }
  }

  for van in 0..is_arriving.size {
    if is_arriving[van] { @empty_cabinets_into(van, now) }
  }
}

fn Shift.empty_cabinets_into(edit self, van: Size, now: Minute) {
  claim keeps_records(old @floor.trays, @floor.trays, now)

  for index in @trays_for(van) {
    if @floor.trays[index].place is :cabinet(_) { @move(index, :van, now) }
  }
}

// A tray that's done goes to its van if that's here, or else to a cabinet. If they're all full, it
// waits in its oven. One that's done too early is left to be thrown away.
fn Shift.release_trays(edit self, now: Minute) {
  claim keeps_records(old @floor.trays, @floor.trays, now)

  for index in @floor.trays_where(tray => tray.place is :oven(_) and tray.is_done(now)) {
    if @floor.trays[index].overrun(now) is not none { continue }
    if @today.vans[@floor.trays[index].label.van].arrives.minute <= now {
      @move(index, :van, now)
      continue
    }

    for cabinet in 0..@floor.cabinets.size {
      if @try_move(index, :cabinet(cabinet), now) { break }
    }
  }
}

// Its leaving time has come, and it's still here.
fn Shift.is_due(self, van: Size, now: Minute) -> Bool {
  @today.vans[van].leaves.minute <= now <= @today.vans[van].deadline() and not @has_left(van)
}

fn Shift.send_vans(edit self, now: Minute) {
  proved require has_reached(self, now)
  claim has_reached(self, now + 1)
  claim dates_departures(old @departures, @departures, now)
  claim keeps_records(old @floor.trays, @floor.trays, now)

  for van in 0..@today.vans.size {
    invariant keeps_records(old @floor.trays, @floor.trays, now)
    invariant every at in 0..@today.vans.size {
      can_stay_until(self, at, if at < van { now + 1 } else { now })
    }

    if @is_due(van, now) { @send_or_hold(van, now) }
  }
}

fn Shift.send_or_hold(edit self, van: Size, now: Minute) {
  proved require @is_due(van, now)
  proved require can_leave_at(@floor.trays, van, now)
  claim can_stay_until(self, van, now + 1)
  claim releases_nothing(old @floor.trays, @floor.trays)
  claim dates_departures(old @departures, @departures, now)
  claim keeps_records(old @floor.trays, @floor.trays, now)

  match waiting.awaited(@today, van, @floor, @store, now) {
    none => @send_van(van, now)
    some(trays) => if now == @today.vans[van].leaves.minute { @notices.push(:van_held(van, trays)) }
  }
}

fn Shift.leave_behind(edit self, van: Size, now: Minute) {
  claim are_settled(@floor.trays, van) and releases_nothing(old @floor.trays, @floor.trays)
  claim keeps_records(old @floor.trays, @floor.trays, now)

  for index in 0..@floor.trays.size {
    tray = @floor.trays[index]
    if tray.label.van == van and tray.place is not :van | :left_behind | :thrown_away(_) {
      @move(index, :left_behind, now)
    }
  }
}

fn Shift.send_van(edit self, van: Size, now: Minute) {
  proved require @is_due(van, now) and can_leave_at(@floor.trays, van, now)
  claim releases_nothing(old @floor.trays, @floor.trays)
  claim every other: Size {
    @has_left(other) == (other == van or (old self).has_left(other))
  }

  claim dates_departures(old @departures, @departures, now)
  claim keeps_records(old @floor.trays, @floor.trays, now)

  @leave_behind(van, now)
  food = HotFood.on_van(@floor.trays, van)
  proposed = rationing.share_out(@today.vans[van].schools, food, @store)
  var departure = Departure { van, at: now, deliveries: [] }
  for done, school in @today.vans[van].schools {
    invariant departure.van == van and departure.at == now and departure.deliveries.size == done
    invariant every at, delivery in departure.deliveries {
      identical(delivery.school, @today.vans[van].schools[at])
        and is_served(delivery.school, delivery.servings, @floor.trays, @today)
    }

    invariant every name: Name {
      serving.portions_of(@store.meals, name)
          + cold_sent(departure.deliveries, name)
          + @departures.sum(earlier => cold_sent(earlier.deliveries, name))
        == serving.portions_of(@today.cold_meals, name)
    }

    invariant every meal in @store.meals { serving.is_one_of(meal, @today.cold_meals) }
    invariant none_go_without(departure.deliveries, @store)
    invariant every earlier in @departures { none_go_without(earlier.deliveries, @store) }

    servings = serving.serve(school, @floor.trays, proposed[done], edit @store)
    departure.deliveries.push(Delivery { school, servings })
  }

  @notices.push(:van_left(departure))
  @departures.push(departure)
}

fn Shift.set_aside_hopeless(edit self, now: Minute) {
  claim releases_nothing(old @floor.trays, @floor.trays)
  claim keeps_records(old @floor.trays, @floor.trays, now)

  for index in @reported_slow.keys().sorted() {
    van = @floor.trays[index].label.van
    if waiting.is_hopeless(@floor.trays[index], @today.vans[van], now) {
      @move(index, :left_behind, now)
    }
  }
}

// Returns the trays that were thrown away.
fn Shift.throw_away_overruns(edit self, now: Minute) -> List<TrayIndex> {
  claim releases_nothing(old @floor.trays, @floor.trays)
  claim keeps_records(old @floor.trays, @floor.trays, now)

  var thrown = List<TrayIndex>()
  for index in 0..@floor.trays.size {
    overrun = @floor.trays[index].overrun(now) else continue
    @move(index, :thrown_away(overrun), now)
    thrown.push(index)
  }

  thrown
}

fn Shift.replace_trays(edit self, thrown: [TrayIndex], now: Minute) {
  proved require every departure in @departures { departure.at <= now }
  claim @floor.trays.size >= (old @floor.trays).size
  claim every at, before in old @floor.trays { identical(@floor.trays[at], before) }
  claim are_new(@floor.trays, (old @floor.trays).size)

  for index in thrown.sorted_by(each => (@floor.trays[each].label.leaves, each)) {
    label = @floor.trays[index].label
    if label.has_time_to_cook(now) and @floor.label_reserve(index) is some(added) {
      @notices.push(:reserve_labeled(added, index))
    }
  }
}

fn Shift.load_ovens(edit self, now: Minute) {
  claim releases_nothing(old @floor.trays, @floor.trays)
  claim keeps_records(old @floor.trays, @floor.trays, now)

  is_usable = @ovens.map(status => status is :working)
  var held = List<Size>()
  for van in 0..@today.vans.size {
    if @is_due(van, now) { held.push(van) }
  }

  situation = Situation.new(@today, @floor, @store, is_usable, now, held)
  for booking in @agenda.next_loads(situation) {
    @move(booking.tray, :oven(booking.slot.oven), now)
  }
}

// The harm that must never happen, at any point of any day.
pub proof fn nobody_is_sent_what_they_avoid(day: Shift, departure: Departure, delivery: Delivery) {
  require any each in day.departures { identical(each, departure) }
  require any each in departure.deliveries { identical(each, delivery) }
  claim every given in delivery.servings {
    every tray in day.floor.trays {
      if given.class.meal.has(tray.label.dish.name) { kitchen.suits(tray.label.dish, given.class) }
    }
  }

  claim every given in delivery.servings {
    every stated in day.today.cold_meals {
      serving.is_safe(stated, given.class) or serving.portions_of(given.cold, stated.name) == 0
    }
  } by {
    serving.unsafe_meals_are_not_given(given, day.today.cold_meals)
  }

  // Each of the delivery's classes is in the kitchen file, so its meal was checked.
  prove every given in delivery.servings { kitchen.meal_is_safe(day.today.dishes, given.class) }
}

// The limits are the kitchen file's for the tray's dish, and run until its own van really leaves.
pub proof fn nothing_leaves_past_a_limit(day: Shift, index: TrayIndex) {
  require index < day.floor.trays.size and day.floor.trays[index].place is :van

  spec sent = day.floor.trays[index]
  claim tray.kept_limits(sent.label, sent.moves, sent.readings)
  claim every departure in day.departures {
    if departure.van == sent.label.van {
      tray.kept_warm_limit(sent.label, sent.readings, departure.at)
    }
  }

  claim sent.label.leaves == day.today.vans[sent.label.van].leaves.minute
  claim any dish in day.today.dishes { identical(sent.label.dish.value, dish) }
}

// These are the numbers on the school's line of the totals, and at the top of its loading list.
pub proof fn portions_add_up(day: Shift, departure: Departure, delivery: Delivery) {
  require any each in day.departures { identical(each, departure) }
  require any each in departure.deliveries { identical(each, delivery) }
  claim if total([delivery]) returns sent and delivery.school.order() returns ordered {
    sent.hot + sent.cold + sent.missing == ordered
  }

  prove delivery.servings.map(given => given.class.portions)
    == delivery.school.classes.map(class => class.portions)
}
