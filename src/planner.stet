// Plans the rest of the day afresh, from where the trays are and what their probes show, so a slow
// tray or a failed oven needs no special handling.
import ./diets { Diets }
import ./floor { TrayIndex }
import ./forecast { Forecaster, Shortfall }
import ./hot_food { HotFood, SchoolDish }
import ./job { Job }
import ./kitchen { Class, Van }
import ./serving { ColdStore }
import ./situation { Situation }
import ./timetable { Margins, Preference, Slot, Timetable }
import ./tray { Tray }

// A hurried tray is one from the bench that goes in as soon as there's room.
pub data Booking { tray: TrayIndex, job: Job, slot: Slot, is_hurried: Bool = false }

data Waiting { tray: TrayIndex, job: Job }

// One school's trays of one dish. `portions` counts those that will be ready in time, and
// `promised` those that classes are counting on. `waiting` has the trays that aren't booked,
// quickest first.
data Supply {
  portions_per_tray: Int,
  portions: Int = 0,
  promised: Int = 0,
  waiting: List<Waiting> = [],
}

// Returns how many more trays it takes to promise these portions too.
fn Supply.trays_short(self, portions: Int) -> Int {
  max(@promised + portions - @portions, 0).ceil_div(@portions_per_tray)
}

// A school, and a class of it.
data Order { school: Str, class: read Class }

fn orders_in(van: Van) -> List<Order> {
  var orders = List<Order>()
  for school in van.schools {
    for class in school.classes { orders.push(Order { school: school.name, class }) }
  }

  orders
}

// One van's trays.
data Cargo { supplies: Map<SchoolDish, Supply> = Map(), bookings: List<Booking> = [] }

fn Cargo.food(self) -> HotFood {
  var food = HotFood.new()
  for dish, supply in @supplies { food.add(dish, supply.portions) }
  food
}

// Books all the trays that these orders still need. If any can't be ready in time, it books none
// and returns false, since part of a meal feeds nobody.
fn Cargo.book_meals(edit self, orders: [Order], edit timetable: Timetable) -> Bool {
  var wanted = Map<SchoolDish, Int>()
  for order in orders {
    for dish in order.class.meal {
      wanted.get_or_insert(SchoolDish { school: order.school, dish }, 0) += order.class.portions
    }
  }

  var needed = List<Waiting>()
  for key, portions in wanted {
    supply = @supplies[key]
    needed.extend(supply.waiting.slice(0, supply.trays_short(portions)) else return false)
  }

  // The longest go first, and the short ones fill the gaps.
  needed.sort_by(waiting => (-waiting.job.minutes, waiting.job.dish))
  slots = timetable.book_all(needed.map(waiting => waiting.job)) else return false
  for at, slot in slots {
    @bookings.push(Booking { tray: needed[at].tray, job: needed[at].job, slot })
  }

  for key, portions in wanted {
    edit supply = @supplies[key]
    trays = supply.trays_short(portions)
    supply.waiting.remove_range(0, trays)
    supply.portions += trays * supply.portions_per_tray
    supply.promised += portions
  }

  true
}

// Leaves out the trays that there's no room for within their bench limit, so that a school's other
// trays of the same dish are booked in their place. No racks stay booked.
fn Cargo.drop_stranded(edit self, edit timetable: Timetable) {
  for _, edit supply in @supplies {
    var tried = Cargo {}
    supply.waiting.retain(waiting => {
      if waiting.job.bench_deadline() is none { return true }
      some([slot]) = timetable.book_all([waiting.job]) else return false
      tried.bookings.push(Booking { tray: waiting.tray, job: waiting.job, slot })
      true
    })

    tried.cancel(edit timetable)
  }
}

// Frees the racks of a cargo that was only being tried.
fn Cargo.cancel(self, edit timetable: Timetable) {
  for booking in @bookings { timetable.cancel(booking.job, booking.slot) }
}

// Returns the cargo with each order that there's room for in its turn. No racks stay booked.
fn Cargo.in_turn(self, orders: [Order], edit timetable: Timetable) -> Cargo {
  var cargo = copy self
  for order in orders { _ = cargo.book_meals([order], edit timetable) }
  cargo.cancel(edit timetable)
  cargo
}

// Returns the cargo with all the orders, if there's room for them `at_once` at a time. No racks
// stay booked.
fn Cargo.with_all(self, orders: [Order], at_once: Int, edit timetable: Timetable) -> Cargo? {
  var cargo = copy self
  has_all = orders.chunks(at_once).all(group => cargo.book_meals(group, edit timetable))
  cargo.cancel(edit timetable)
  if has_all { cargo } else { none }
}

// The timetable is greedy, so orders that don't fit in one way may fit in another.
fn Cargo.fit(self, orders: [Order], edit timetable: Timetable) -> Cargo? {
  @with_all(orders, orders.size, edit timetable)
    else @with_all(orders, 1, edit timetable)
    else @with_all(largest_first(orders), 1, edit timetable)
}

fn largest_first(orders: [Order]) -> List<Order> {
  orders.sorted_by(order => -order.class.portions)
}

// Puts last the classes that the store could feed all at once, and first those that it couldn't
// feed even alone.
fn by_need(orders: [Order], store: ColdStore) -> List<Order> {
  from orders

  diets = Diets.new(orders.map(order => order.class), store)
  var covered = diets.demand([]), ranks = List<(Bool, Bool, Int)>()
  for at, order in reverse orders {
    class = order.class
    var more = copy covered
    more[diets.position(class)] += class.portions
    is_covered = diets.unfed(more) == 0
    if is_covered { covered = more }
    ranks.push((is_covered, store.safe_portions(class) >= class.portions, at))
  }

  ranks.sorted().map(rank => orders[rank.2])
}

// Every choice of classes is tried for a van with up to this many.
const few_classes = 6

// Returns each choice of classes to cook for that would leave less than this shortfall, best first.
fn better_choices(orders: [Order], store: ColdStore, to_beat: Shortfall) -> List<List<Order>> {
  diets = Diets.new(orders.map(order => order.class), store)
  var ranked = List<(Shortfall, List<Order>)>()
  for cold_bits in 0..1 << orders.size {
    var hot = List<Order>(), cold = diets.demand([])
    for at, order in orders {
      if ((cold_bits >> (orders.size - 1 - at)) & 1) == 0 {
        hot.push(order)
      } else {
        cold[diets.position(order.class)] += order.class.portions
      }
    }

    shortfall = Shortfall { missing: diets.unfed(cold), not_hot: cold.sum() }
    if shortfall < to_beat { ranked.push((shortfall, hot)) }
  }

  ranked.sorted_by(choice => choice.0).map(choice => choice.1)
}

type Draft {
  timetable: Timetable,
  cargoes: List<Cargo>,
  store: ColdStore,  // What the vans that have been planned will leave.
}

fn Draft.new(situation: Situation, margins_go: Margins, prefers: Preference) -> Draft {
  (today, now) = (situation.today, situation.now)
  var draft = Draft {
    timetable: Timetable.new(today, situation.is_usable, now, margins_go, prefers),
    cargoes: today.vans.map(_ => Cargo {}),
    store: situation.store,
  }

  for tray in situation.floor.trays {
    if tray.place is :cabinet(_) { draft.timetable.keep_warm(tray.label.van) }
  }

  for index, tray in situation.floor.trays {
    if situation.is_to_come(tray.label.van) { draft.count_tray(situation, index, tray) }
  }

  for edit cargo in draft.cargoes {
    for _, edit supply in cargo.supplies { supply.waiting.sort_by(waiting => waiting.job.minutes) }
  }

  draft
}

fn Draft.count_tray(edit self, situation: Situation, index: TrayIndex, tray: Tray) {
  label = tray.label
  portions_per_tray = label.dish.portions_per_tray
  edit supply =
    @cargoes[label.van].supplies.get_or_insert(SchoolDish.of(label), Supply { portions_per_tray })

  match tray.place {
    :fridge | :bench => supply.waiting.push(Waiting { tray: index, job: situation.job(tray) })
    :oven(oven) => {
      occupant = situation.occupant(tray)
      @timetable.keep_cooking(occupant, oven)
      if occupant.fate is :ready(_) { supply.portions += portions_per_tray }
    }
    :cabinet(_) | :van => supply.portions += portions_per_tray
    :left_behind | :thrown_away(_) => {}
  }
}

// Books a tray from the bench for the first room that there is, if that's in time.
fn Draft.hurry(edit self, situation: Situation, index: TrayIndex) -> Booking? {
  tray = situation.floor.trays[index]
  job = situation.job(tray)
  slot = try @timetable.book_soonest(job)
  edit supply = @cargoes[job.van].supplies[SchoolDish.of(tray.label)]
  supply.waiting.retain(waiting => waiting.tray != index)
  supply.portions += supply.portions_per_tray
  Booking { tray: index, job, slot, is_hurried: true }
}

// Chooses whom to cook for, when the ovens can't cook for the whole van. Booking the orders in turn
// stands unless another choice does better.
fn Draft.choose(
  edit self,
  van: Van,
  cargo: Cargo,
  orders: [Order],
  edit forecaster: Forecaster,
) -> Cargo {
  usual = cargo.in_turn(orders, edit @timetable)
  to_beat = forecaster.foresee(van, usual.food(), @store).shortfall
  if orders.size <= few_classes {
    for hot in better_choices(orders, @store, to_beat) {
      if cargo.fit(hot, edit @timetable) is some(better) { return better }
    }
  } else {
    other = cargo.in_turn(largest_first(orders_in(van)), edit @timetable)
    if forecaster.foresee(van, other.food(), @store).shortfall < to_beat { return other }
  }

  usual
}

fn Draft.book_van(
  edit self,
  situation: Situation,
  at: Size,
  edit forecaster: Forecaster,
) -> List<Booking> {
  van = situation.today.vans[at]
  orders = orders_in(van)
  var cargo = replace(edit @cargoes[at], Cargo {})
  if cargo.book_meals(orders, edit @timetable) { return cargo.bookings }

  cargo.drop_stranded(edit @timetable)
  chosen = @choose(van, cargo, by_need(orders, @store), edit forecaster)
  for booking in chosen.bookings { @timetable.book(booking.job, booking.slot) }
  @store = forecaster.foresee(van, chosen.food(), @store).store
  chosen.bookings
}

// Returns when and where each waiting tray should go in. The vans are planned in the order that
// they leave. A tray is left out if it can't be part of a whole meal in time. The `hurried` trays
// are booked before all others, in the order given, whether they're part of one or not.
pub fn plan(
  situation: Situation,
  edit forecaster: Forecaster,
  margins_go: Margins = :first,
  hurried: [TrayIndex] = [],
  prefers: Preference = :smaller,
) -> List<Booking> {
  var draft = Draft.new(situation, margins_go, prefers), bookings = List<Booking>()
  for index in hurried {
    if draft.hurry(situation, index) is some(booking) { bookings.push(booking) }
  }

  for van in situation.vans_to_come() {
    bookings.append(draft.book_van(situation, van, edit forecaster))
  }

  if margins_go is :last {
    for edit booking in bookings { draft.timetable.add_margin(booking.job, edit booking.slot) }
  }

  bookings
}

// Returns the booking timed so that its tray waits in its oven as little as it may.
pub fn Booking.without_margin(self) -> Booking {
  if @is_hurried { return self }
  Booking { ..self, slot: Slot { ..@slot, start: @job.last_start(@slot.end) } }
}
