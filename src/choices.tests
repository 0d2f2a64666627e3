// When the ovens can't cook for a whole van, compares the plan with the other choices of classes.
import ./clock { Time }
import ./floor { Floor }
import ./generated { allergens, any_class, any_kitchen, pick }
import ./hunger { fewest_unfed, subsets }
import ./job { Job }
import ./kitchen { Class, ColdMeal, Dish, Kitchen, Name, School, Van }
import ./samples
import ./timetable { Timetable }

// A class, and the position of its school on the van's route.
data Order { school: Size, class: Class }

fn any_orders(count: Int, dishes: [Dish]) -> List<Order> {
  orders = List.filled_by(count, at => Order {
    school: pick(0, 1),
    class: any_class("Class {at}", dishes),
  })

  orders.sorted_by(order => order.school)
}

// Returns a kitchen with no vans yet. Its last dish is a copy of its first random one, but takes
// too long to be cooked at all.
fn tight_kitchen() -> Kitchen {
  var today = Kitchen { ..any_kitchen(), vans: [] }
  for edit oven in today.ovens { oven.racks = pick(1, 2) }
  today.dishes.push(Dish {
    ..today.dishes[0],
    name: "Stew",
    cook_minutes: 99,
    contains: [],
    free_from: allergens,
  })

  today
}

fn any_stop() -> Van {
  leaves = pick(10, 40)
  Van {
    name: "Van",
    arrives: Time { minute: leaves - pick(4, 10) },
    leaves: Time { minute: leaves },
    schools: [],
  }
}

fn with_van(today: Kitchen, stop: Van, orders: [Order]) -> Kitchen {
  schools = List.filled_by(2, at => School {
    name: "School {at}",
    classes: orders.filter(order => order.school == at).map(order => order.class),
  })

  Kitchen { ..today, vans: today.vans + [Van { ..stop, schools }] }
}

// Returns the school and dish of each tray that the opening plan cooks.
fn cooked(today: Kitchen) -> List<(Text, Text)> {
  floor = Floor.new(today)
  samples.opening_plan(today).map(booking => {
    label = floor.trays[booking.tray].label
    (Text(label.school), Text(label.dish.name))
  })
}

fn trays_for(orders: [Order], school: Int, dish: Dish) -> Int {
  eating = orders.filter(order => order.school == school and order.class.meal.has(dish.name))
  eating.sum(order => order.class.portions).ceil_div(dish.portions_per_tray)
}

fn covers(trays: [(Text, Text)], hot: [Order], today: Kitchen) -> Bool {
  [0, 1].all(school => today.dishes.all(dish => {
    trays_for(hot, school, dish)
      <= trays.count(tray => tray.0 == "School {school}" and tray.1 == dish.name)
  }))
}

// Returns the fewest without a meal, and then without a hot one, of the choices that are possible.
fn best(orders: [Order], stock: [ColdMeal], is_possible: fn([Order]) -> Bool) -> (Int, Int) {
  outcomes = subsets(orders).filter_map(((hot, others)) => {
    if not is_possible(hot) { return none }
    cold = others.map(order => order.class)
    (fewest_unfed(cold, stock), cold.sum(class => class.portions))
  })

  outcomes.min() else panic("cooking for nobody is possible")
}

// Adds a van that leaves first, with a class that has to eat cold.
fn add_hungry_van(edit today: Kitchen) {
  class = Class {
    name: "Class",
    portions: pick(1, 60),
    meal: ["Stew"],
    avoids: allergens[..pick(0, 1)],
  }

  schools: List<School> = [School { name: "Early school", classes: [class] }]
  today.vans.push(Van {
    name: "Early",
    arrives: Time { minute: 6 },
    leaves: Time { minute: 6 },
    schools,
  })
}

fn stock_after_first_van(today: Kitchen) -> List<ColdMeal> {
  day = samples.run_day(today)
  given = day.departures[0].deliveries[0].servings[0].cold
  today.cold_meals.map(meal => ColdMeal {
    ..meal,
    portions: meal.portions
      - given.sum(each => if each.name == meal.name { each.portions } else { 0 }),
  })
}

// Returns the orders that there's room for, if each group is booked in turn, longest trays first.
fn booked(groups: [List<Order>], today: Kitchen) -> List<Order> {
  var timetable =
    Timetable.new(today, today.ovens.map(_ => true), today.opens.minute, timing: :margins_last)
  var hot = List<Order>()
  for group in groups {
    var jobs = List<Job>()
    for at, dish in today.dishes {
      more =
        [0, 1].sum(school => trays_for(hot + group, school, dish) - trays_for(hot, school, dish))
      jobs.grow_by(more, Job { dish: at, van: today.vans.size - 1, minutes: dish.cook_minutes })
    }

    if timetable.book_all(jobs.sorted_by(job => -job.minutes)) is not none { hot.extend(group) }
  }

  hot
}

fn booked_in_turn(orders: [Order], today: Kitchen) -> List<Order> {
  booked(orders.map(order => [order].list()), today)
}

fn largest_first(orders: [Order]) -> List<Order> {
  orders.sorted_by(order => -order.class.portions)
}

test "for up to six classes, no choice that there's room for would do better" (_run: Int) {
  var empty = tight_kitchen()
  add_hungry_van(edit empty)
  orders = any_orders(pick(2, 6), empty.dishes[..empty.dishes.size - 1])
  today = with_van(empty, any_stop(), orders)
  stock = stock_after_first_van(today)
  trays = cooked(today)
  expect best(orders, stock, hot => covers(trays, hot, today)) <= best(orders, stock, hot => {
    booked([hot], today).size == hot.size
      or booked_in_turn(largest_first(hot), today).size == hot.size
  })
}

test "for more classes, the plan does as well as the file's order, and as the largest first" (
  _run: Int,
) {
  var empty = tight_kitchen()

  // The store can feed every class or none, so it puts none ahead of the file's order.
  empty.cold_meals = [ColdMeal { name: "Roll", portions: 1000 * pick(0, 1), contains: [] }]
  orders = any_orders(pick(7, 8), empty.dishes)
  today = with_van(empty, any_stop(), orders)
  trays = cooked(today)
  planned = best(orders, today.cold_meals, hot => covers(trays, hot, today))
  for turns in [orders, largest_first(orders)] {
    hot = booked_in_turn(turns, today)
    expect planned.1
      <= orders.sum(order => order.class.portions) - hot.sum(order => order.class.portions)
  }
}

test "for a van of any size, cold meals that an earlier van will take might as well not exist" (
  _run: Int,
) {
  var empty = tight_kitchen()
  empty.cold_meals.push(ColdMeal { name: "Salad", portions: pick(1, 60), contains: [] })
  add_hungry_van(edit empty)
  today = with_van(empty, any_stop(), any_orders(pick(2, 9), empty.dishes[..empty.dishes.size - 1]))

  var alone = Kitchen { ..today, cold_meals: stock_after_first_van(today) }
  alone.vans[0].schools = []
  expect cooked(today) == cooked(alone)
}
