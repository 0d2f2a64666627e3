// One van's trays, and the racks that are booked for them. Racks are booked by whole meals.
import ./floor { TrayIndex }
import ./hot_food { HotFood, SchoolDish }
import ./job { Job }
import ./kitchen { Class, Van }
import ./timetable { Booking, Timetable }
import ./tray { Label }

data Unbooked { tray: TrayIndex, job: Job }

// One school's trays of one dish. `portions` counts those that will be ready in time, and
// `promised` those that classes are counting on. `unbooked` has the trays that have no rack yet,
// quickest first.
data Supply {
  portions_per_tray: Int,
  portions: Int = 0,
  promised: Int = 0,
  unbooked: List<Unbooked> = [],
}

// Returns how many more trays it takes to promise these portions too.
fn Supply.trays_short(self, portions: Int) -> Int {
  max(@promised + portions - @portions, 0).ceil_div(@portions_per_tray)
}

// A school, and a class of it.
pub data Order { school: Str, class: read Class }

pub fn orders_in(van: Van) -> List<Order> {
  var orders = List<Order>()
  for school in van.schools {
    for class in school.classes { orders.push(Order { school: school.name, class }) }
  }

  orders
}

pub fn largest_first(orders: [Order]) -> List<Order> {
  orders.sorted_by(order => -order.class.portions)
}

pub type Cargo {
  supplies: Map<SchoolDish, Supply> = Map(),  // Trays that are lost are left out.
  pub readonly bookings: List<Booking> = [],
}

pub fn Cargo.new() -> Cargo { Cargo {} }

fn Cargo.supply(edit self, label: Label) -> edit Supply {
  portions_per_tray = label.dish.portions_per_tray
  @supplies.get_or_insert(SchoolDish.of(label), Supply { portions_per_tray })
}

// Counts on a tray that needs no booking to be ready in time.
pub fn Cargo.add_ready(edit self, label: Label) {
  @supply(label).portions += label.dish.portions_per_tray
}

// Call `sort_unbooked` after the last of these.
pub fn Cargo.add_unbooked(edit self, label: Label, tray: TrayIndex, take job: Job) {
  @supply(label).unbooked.push(Unbooked { tray, job })
}

pub fn Cargo.sort_unbooked(edit self) {
  for _, edit supply in @supplies { supply.unbooked.sort_by(each => each.job.minutes) }
}

// Counts on a tray that has been booked by itself, and not as part of a meal.
pub fn Cargo.mark_booked(edit self, label: Label, tray: TrayIndex) {
  @supply(label).unbooked.retain(each => each.tray != tray)
  @add_ready(label)
}

pub fn Cargo.food(self) -> HotFood {
  var food = HotFood.new()
  for dish, supply in @supplies { food.add(dish, supply.portions) }
  food
}

// Books all the trays that these orders still need. If any can't be ready in time, it books none
// and returns false, since part of a meal feeds nobody.
pub fn Cargo.book_meals(edit self, orders: [Order], edit timetable: Timetable) -> Bool {
  var wanted = Map<SchoolDish, Int>()
  for order in orders {
    for dish in order.class.meal {
      wanted.get_or_insert(SchoolDish { school: order.school, dish }, 0) += order.class.portions
    }
  }

  var needed = List<Unbooked>()
  for key, portions in wanted {
    supply = @supplies.get(key) else return false
    needed.extend(supply.unbooked.slice(0, supply.trays_short(portions)) else return false)
  }

  // The longest go first, and the short ones fill the gaps.
  needed.sort_by(each => (-each.job.minutes, each.job.dish))
  slots = timetable.book_all(needed.map(each => each.job)) else return false
  for at, slot in slots {
    @bookings.push(Booking { tray: needed[at].tray, job: needed[at].job, slot })
  }

  for key, portions in wanted {
    edit supply = @supplies[key]
    trays = supply.trays_short(portions)
    supply.unbooked.remove_range(0, trays)
    supply.portions += trays * supply.portions_per_tray
    supply.promised += portions
  }

  true
}

// Leaves out the trays that there's no room for within their bench limit, so that a school's other
// trays of the same dish are booked in their place. No racks stay booked.
pub fn Cargo.drop_stranded(edit self, edit timetable: Timetable) {
  for _, edit supply in @supplies {
    var tried = Cargo.new()
    supply.unbooked.retain(each => {
      if each.job.bench_deadline() is none { return true }
      some([slot]) = timetable.book_all([each.job]) else return false
      tried.bookings.push(Booking { tray: each.tray, job: each.job, slot })
      true
    })

    tried.cancel(edit timetable)
  }
}

// Frees the racks of a cargo that was only being tried.
fn Cargo.cancel(self, edit timetable: Timetable) {
  for booking in @bookings { timetable.cancel(booking.job, booking.slot) }
}

// Returns the cargo with each order that there's room for in its turn. No racks stay booked.
pub fn Cargo.in_turn(self, orders: [Order], edit timetable: Timetable) -> Cargo {
  var cargo = copy self
  for order in orders { _ = cargo.book_meals([order], edit timetable) }
  cargo.cancel(edit timetable)
  cargo
}

// Returns the cargo with all the orders, if there's room for them `at_once` at a time. No racks
// stay booked.
fn Cargo.with_all(self, orders: [Order], at_once: Int, edit timetable: Timetable) -> Cargo? {
  var cargo = copy self
  has_all = orders.chunks(at_once).all(group => cargo.book_meals(group, edit timetable))
  cargo.cancel(edit timetable)
  if has_all { cargo } else { none }
}

// The timetable is greedy, so orders that don't fit in one way may fit in another.
pub fn Cargo.fit(self, orders: [Order], edit timetable: Timetable) -> Cargo? {
  @with_all(orders, orders.size, edit timetable)
    else @with_all(orders, 1, edit timetable)
    else @with_all(largest_first(orders), 1, edit timetable)
}
