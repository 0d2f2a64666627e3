// On days that are short of both hot and cold food, tries every way to feed each van's classes.
import ./floor { Floor }
import ./generated { any_trouble, lean_kitchen, pick }
import ./kitchen { Class, ColdMeal, Dish, Name, Van }
import ./samples
import ./shift
import ./trouble { Trouble }

pub fn subsets<T: Copy>(items: [T]) -> List<(List<T>, List<T>)> {
  var splits: List<(List<T>, List<T>)> = [([], [])]
  for item in items {
    splits = splits.map(((inside, outside)) => (inside + [item], outside))
      + splits.map(((inside, outside)) => (inside, outside + [item]))
  }

  splits
}

// By Hall's theorem, this is the most by which any set of meals falls short of the children who can
// eat no other.
pub fn fewest_unfed(classes: [Class], stock: [ColdMeal]) -> Int {
  shortfalls = subsets(stock).map(((chosen, others)) => {
    dependent = classes.filter(class => {
      others.all(meal => meal.contains.any(allergen => class.avoids.has(allergen)))
    })

    dependent.sum(class => class.portions) - chosen.sum(meal => meal.portions)
  })

  max(shortfalls.max() else panic("there's always a subset"), 0)
}

// `on_van` has each tray's school and dish.
fn is_on_van(hot: [(Name, Class)], on_van: [(Text, Dish)]) -> Bool {
  var spare = Map<(Text, Text), Int>()
  for (school, dish) in on_van {
    spare.get_or_insert((school, dish.name), 0) += dish.portions_per_tray
  }

  for (school, class) in hot {
    for dish in class.meal { spare.get_or_insert((school, dish), 0) -= class.portions }
  }

  spare.all((_, portions) => portions >= 0)
}

// Returns the fewest that could go without, and then the fewest that could go without a hot meal.
pub fn best_outcome(van: Van, on_van: [(Text, Dish)], stock: [ColdMeal]) -> (Int, Int) {
  orders = van.schools.flat_map(school => school.classes.map(class => (school.name, class)))
  outcomes = subsets(orders).filter_map(((hot, others)) => {
    if not is_on_van(hot, on_van) { return none }
    cold = others.map(order => order.1)
    (fewest_unfed(cold, stock), cold.sum(class => class.portions))
  })

  outcomes.min() else panic("everyone can go without a hot meal")
}

test "no other use of a van's trays and the store would feed more, or as many with more hot" (
  _run: Int,
) {
  today = lean_kitchen()
  mishaps = any_trouble(Floor.new(today))
  day = samples.run_day(today, Trouble { slow_trays: mishaps.slow_trays })
  on_vans: List<(Text, Dish)> = day.floor.trays
    .filter(tray => tray.place is :van)
    .map(tray => ("{tray.label.school}", copy tray.label.dish.value))
  var stock = copy today.cold_meals
  for departure in day.departures {
    sent = shift.total(departure.deliveries)
    expect best_outcome(today.vans[departure.van], on_vans, stock)
      == (sent.missing, sent.missing + sent.cold)
    for edit meal in stock {
      given =
        departure.deliveries.flat_map(delivery => delivery.servings.flat_map(each => each.cold))
      meal.portions -= given.sum(each => if each.name == meal.name { each.portions } else { 0 })
    }
  }
}

// The plan is greedy, so it only has to be the best where every class needs just one rack, and the
// cold meals come in whole classes.
test "when racks are short, they go to the classes that the store can't feed" (_run: Int) {
  var today = lean_kitchen()
  size = today.dish("Carrots")?.portions_per_tray else panic("a lean kitchen has carrots")
  today.vans.truncate(1)
  for edit meal in today.cold_meals { meal.portions = size * pick(0, 2) }
  for edit school in today.vans[0].schools {
    for edit class in school.classes {
      class = Class { ..class, portions: size, meal: ["Carrots"] }
    }
  }

  classes = today.vans[0].schools.flat_map(school => school.classes)
  unfed = fewest_unfed(classes, today.cold_meals)
  today.ovens[0].racks = max(unfed / size - pick(0, 1), 1)
  day = samples.run_day(today)
  expect shift.total(day.departures[0].deliveries).missing
    == max(unfed - today.ovens[0].racks * size, 0)
}
