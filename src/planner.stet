// Decides what to load. Each minute it plans the rest of the day afresh from where the trays are
// and what their probes show, so a slow tray or a failed oven needs no special handling.
import ./clock { Minute }
import ./diets { Diets }
import ./floor { Floor, TrayIndex }
import ./kitchen { Class, Dish, Kitchen, Van }
import ./serving { ColdStore }
import ./timetable { Job, Slot, Timetable }
import ./tray { Celsius, Tray, fridge_celsius }

pub data Booking { tray: TrayIndex, slot: Slot }

// Returns how long the dish takes at its usual rate, from this reading to the end of its hold.
fn minutes_from(celsius: Celsius, dish: Dish) -> Int {
  // A probe shows whole degrees. Taking the food to be nearly a degree warmer means that rounding
  // never makes a tray that's on time look late.
  degrees_left = max(dish.core_c - (celsius + 1), 0)
  heating_minutes = dish.cook_minutes - dish.hold_minutes
  degrees_left * heating_minutes / (dish.core_c - fridge_celsius) + 1 + dish.hold_minutes
}

// Returns how much longer the tray is expected to need in an oven.
pub fn minutes_left(tray: Tray, now: Minute) -> Int {
  dish = tray.label.dish
  needed = if tray.last_reading is some(last) {
    minutes_from(last.celsius, dish)
  } else {
    dish.cook_minutes
  }

  if tray.place is not :oven(_) { return needed }

  // Food goes on cooking while its probe is silent, but its hold can't start.
  loaded_at = tray.moved_at() else panic("a tray in an oven was moved there")
  unseen_minutes = now - max(loaded_at, tray.last_reading?.at else loaded_at)
  max(needed - unseen_minutes, dish.hold_minutes + 1) - tray.hot_readings(now)
}

data Waiting { tray: TrayIndex, job: Job }

// One school's trays of one dish. `portions` counts those that will be ready in time and that no
// class is counting on yet. `waiting` has the trays that aren't booked, with the quickest first.
data Supply { portions_per_tray: Int, portions: Int = 0, waiting: List<Waiting> = [] }

// Returns how many more trays it takes to cover these portions.
fn Supply.trays_short(self, portions: Int) -> Int {
  max(portions - @portions, 0).ceil_div(@portions_per_tray)
}

// A school, and a class of it.
data Order { school: Str, class: read Class }

type Draft {
  timetable: Timetable,
  supplies: Map<(Text, Text), Supply> = Map(),  // By school and dish.
  bookings: List<Booking> = [],
}

fn Draft.new(today: Kitchen, floor: Floor, is_usable: [Bool], now: Minute) -> Draft {
  var draft = Draft { timetable: Timetable.new(today, is_usable, now) }
  for tray in floor.trays {
    if tray.place is :cabinet(_) { draft.timetable.keep_warm(tray.label.van) }
  }

  for index, tray in floor.trays {
    if today.vans[tray.label.van].leaves.minute > now { draft.count_tray(today, index, tray, now) }
  }

  for _, edit supply in draft.supplies { supply.waiting.sort_by(waiting => waiting.job.minutes) }
  draft
}

fn Draft.count_tray(edit self, today: Kitchen, index: TrayIndex, tray: Tray, now: Minute) {
  label = tray.label
  dish = today.dishes.find_where(each => each.name == label.dish.name)
    else panic("a tray's dish is one of the kitchen's")
  job = Job { dish, van: label.van, minutes: minutes_left(tray, now) }
  portions_per_tray = label.dish.portions_per_tray
  edit supply =
    @supplies.get_or_insert((label.school, label.dish.name), Supply { portions_per_tray })
  match tray.place {
    :fridge | :bench => supply.waiting.push(Waiting { tray: index, job })
    :oven(oven) => {
      @timetable.keep_cooking(job, oven)
      if now + job.minutes <= today.vans[label.van].leaves.minute {
        supply.portions += portions_per_tray
      }
    }
    :cabinet(_) | :van => supply.portions += portions_per_tray
    :left_behind => {}
  }
}

// Books all the trays that these orders still need. If any can't be ready in time, it books none
// and returns false, since part of a meal feeds nobody.
fn Draft.book_meals(edit self, orders: [Order]) -> Bool {
  var wanted = Map<(Text, Text), Int>()
  for order in orders {
    for dish in order.class.meal {
      wanted.get_or_insert((order.school, dish), 0) += order.class.portions
    }
  }

  var needed = List<Waiting>()
  for key, portions in wanted {
    supply = @supplies[key]
    needed.extend(supply.waiting.slice(0, supply.trays_short(portions)) else return false)
  }

  // The longest go first, and the short ones fill the gaps.
  needed.sort_by(waiting => (-waiting.job.minutes, waiting.job.dish))
  slots = @timetable.book_all(needed.map(waiting => waiting.job)) else return false
  for at, slot in slots { @bookings.push(Booking { tray: needed[at].tray, slot }) }
  for key, portions in wanted {
    edit supply = @supplies[key]
    trays = supply.trays_short(portions)
    supply.waiting.remove_range(0, trays)
    supply.portions += trays * supply.portions_per_tray - portions
  }

  true
}

fn Draft.book_van(edit self, van: Van, store: ColdStore) {
  var orders = List<Order>()
  for school in van.schools {
    for class in school.classes { orders.push(Order { school: school.name, class }) }
  }

  if @book_meals(orders) { return }

  // Some classes will have to eat cold, so those that can't are booked first.
  for at in by_need(orders.map(order => order.class), store) { _ = @book_meals(orders[at..at + 1]) }
}

// Returns the classes' positions, with last those that the store could feed all at once, and first
// those that it couldn't feed even alone.
fn by_need(classes: [Class], store: ColdStore) -> List<Int> {
  diets = Diets.new(classes, store)
  nobody = diets.demand([])
  var covered = copy nobody, ranks = List<(Bool, Bool, Int)>()
  for at, class in reverse classes {
    is_covered = diets.could_also_feed(covered, class)
    if is_covered { covered[diets.position(class)] += class.portions }
    ranks.push((is_covered, diets.could_also_feed(nobody, class), at))
  }

  ranks.sorted().map(rank => rank.2)
}

// Returns when and where each waiting tray should go in. The vans are planned in the order that
// they leave. A tray is left out if it can't be part of a whole meal in time.
pub fn plan(
  today: Kitchen,
  floor: Floor,
  store: ColdStore,
  is_usable: [Bool],
  now: Minute,
) -> List<Booking> {
  var draft = Draft.new(today, floor, is_usable, now)
  for van in today.vans.sorted_by(van => van.leaves.minute) {
    if van.leaves.minute > now { draft.book_van(van, store) }
  }

  draft.bookings
}
