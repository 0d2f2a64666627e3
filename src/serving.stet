// What each class gets when its van leaves: a hot meal, cold meals or nothing.
import ./kitchen { Class, ColdMeal, Kitchen, Name, School, Stock }
import ./tray { Tray }

pub spec fn is_safe(meal: ColdMeal, class: Class) -> Bool {
  every allergen in class.avoids { not meal.contains.has(allergen) }
}

fn can_eat(class: Class, meal: ColdMeal) -> Bool {
  claim result == is_safe(meal, class)

  not meal.contains.any(allergen => class.avoids.has(allergen))
}

// It's one of these meals, with the same name and allergens, though the portions may differ.
pub spec fn is_one_of(meal: ColdMeal, meals: [ColdMeal]) -> Bool {
  any each in meals {
    each.name == meal.name and identical(each.contains, meal.contains)
  }
}

// The cold meals that are left, in the order that they're given out.
pub type ColdStore { pub readonly meals: List<ColdMeal> }

// The meals that the fewest children can eat go first, which saves the others for those who need
// them.
pub fn ColdStore.new(today: Kitchen) -> ColdStore {
  claim is_permutation(result.meals, today.cold_meals)

  classes = today.vans.flat_map(van => van.schools.flat_map(school => school.classes))
  meals = today.cold_meals.sorted_by(meal => classes.sum(class => if can_eat(class, meal) {
    class.portions
  } else {
    0
  }))

  ColdStore { meals }
}

// Returns whether the class can eat each meal.
pub fn ColdStore.diet(self, class: Class) -> List<Bool> { @meals.map(meal => can_eat(class, meal)) }

pub fn ColdStore.safe_portions(self, class: Class) -> Int {
  @meals.sum(meal => if can_eat(class, meal) { meal.portions } else { 0 })
}

// What one class should get. A share has the portions of each meal in the store.
pub type Proposal = hot | cold(share: List<Stock>)

// What one class gets. `cold` has an entry for each meal in the store, with the portions that the
// class gets of it.
pub type Serving {
  pub readonly class: Class,
  pub readonly hot: Stock,
  pub readonly cold: List<ColdMeal>,
  pub readonly missing: Stock,
}
  claim @hot + @cold.sum(meal => meal.portions) + @missing == @class.portions
  claim @hot == 0 or @hot == @class.portions
  claim every meal in @cold { meal.portions == 0 or is_safe(meal, @class) }

fn ColdStore.hot_serving(self, class: Class) -> Serving {
  claim every name: Name { portions_of(result.cold, name) == 0 }

  Serving {
    class,
    hot: class.portions,
    cold: @meals.map(meal => ColdMeal { ..meal, portions: 0 }),
    missing: 0,
  }
}

// The class takes its share first, and then anything else that's safe.
pub fn ColdStore.cold_serving(edit self, class: Class, share: [Stock]) -> Serving {
  claim identical(result.class, class) and result.hot == 0
  claim every name: Name {
    portions_of(@meals, name) + portions_of(result.cold, name) == portions_of(old @meals, name)
  }

  claim @meals.size == (old @meals).size and result.cold.size == @meals.size
  claim every at, before in old @meals {
    identical(@meals[at], ColdMeal { ..before, portions: @meals[at].portions })
      and identical(result.cold[at], ColdMeal { ..before, portions: result.cold[at].portions })
      and @meals[at].portions + result.cold[at].portions == before.portions
  }

  claim if result.missing > 0 {
    every meal in @meals { meal.portions == 0 or not is_safe(meal, class) }
  }

  var cold = List<ColdMeal>(), missing: Stock = class.portions
  for at, edit meal in @meals {
    wanted = min(missing, share.get(at) else 0)
    portions = if can_eat(class, meal) { min(wanted, meal.portions) } else { 0 }
    meal.portions -= portions
    missing -= portions
    cold.push(ColdMeal { ..meal, portions })
  }

  for at, edit meal in @meals {
    invariant every name: Name {
      portions_of(@meals, name) + portions_of(cold, name) == portions_of(old @meals, name)
    }

    portions = if can_eat(class, meal) { min(missing, meal.portions) } else { 0 }
    meal.portions -= portions
    missing -= portions
    cold[at].portions += portions
  }

  Serving { class, hot: 0, cold, missing }
}

// The portions of the dish that are on the van for the school.
pub spec fn loaded(trays: [Tray], school: Str, dish: Str) -> Int {
  trays.sum(
    tray => if tray.place is :van and tray.label.school == school and tray.label.dish.name == dish {
      tray.label.dish.portions_per_tray
    } else {
      0
    }
  )
}

// The portions of the dish that these classes are promised.
pub spec fn promised(servings: [Serving], dish: Name) -> Int {
  servings.sum(serving => if serving.class.meal.has(dish) { serving.hot } else { 0 })
}

// Returns the portions of the dish on the van that none of these servings uses.
pub fn spare_portions(trays: [Tray], school: Str, dish: Name, servings: [Serving]) -> Int {
  claim result == loaded(trays, school, dish) - promised(servings, dish)

  var spare = 0
  for tray in trays {
    label = tray.label
    if tray.place is :van and label.school == school and label.dish.name == dish {
      spare += label.dish.portions_per_tray
    }
  }

  for serving in servings {
    if serving.class.meal.has(dish) { spare -= serving.hot }
  }

  spare
}

// The portions of the cold meal that has this name.
pub spec fn portions_of(meals: [ColdMeal], name: Name) -> Int {
  meals.sum(meal => if meal.name == name { meal.portions } else { 0 })
}

// The portions of the cold meal that these classes get.
pub spec fn substituted(servings: [Serving], name: Name) -> Int {
  servings.sum(serving => portions_of(serving.cold, name))
}

// Returns the portions of each cold meal that any of these classes gets.
pub fn cold_to_load(servings: [Serving]) -> Map<Text, Int> {
  claim every name: Name { (result.get(name) else 0) == substituted(servings, name) }

  var needed = Map<Text, Int>()
  for at, serving in servings {
    for done, meal in serving.cold {
      invariant every name: Name {
        (needed.get(name) else 0)
          == substituted(servings[..at], name) + portions_of(serving.cold[..done], name)
      }

      if meal.portions > 0 { needed.get_or_insert(meal.name, 0) += meal.portions }
    }
  }

  needed
}

pub data Totals { hot: Int, cold: Int, missing: Int }

pub fn totals(servings: [Serving]) -> Totals {
  claim result.hot + result.cold + result.missing == servings.sum(serving => serving.class.portions)

  Totals {
    hot: servings.sum(serving => serving.hot),
    cold: servings.sum(serving => serving.cold.sum(meal => meal.portions)),
    missing: servings.sum(serving => serving.missing),
  }
}

// Returns a serving for each of the school's classes, in order. A class eats hot if `proposed` says
// so and the van has the food.
pub fn serve(
  school: School,
  trays: [Tray],
  proposed: [Proposal],
  edit store: ColdStore,
) -> List<Serving> {
  require proposed.size == school.classes.size
  claim result.size == school.classes.size
  claim every at, serving in result { identical(serving.class, school.classes[at]) }

  // The school's portions add up to its order.
  claim totals(result).hot + totals(result).cold + totals(result).missing
    == school.classes.sum(class => class.portions)

  // Nobody is promised hot food that isn't on the van.
  claim every dish: Name { promised(result, dish) <= loaded(trays, school.name, dish) }

  // The store loses exactly the cold meals that were given out.
  claim store.meals.size == (old store.meals).size
  claim every at, before in old store.meals {
    store.meals[at].portions + result.sum(serving => serving.cold.get(at)?.portions else 0)
      == before.portions
  }

  claim every name: Name {
    portions_of(store.meals, name) + substituted(result, name) == portions_of(old store.meals, name)
  }

  // Cold meals keep their names and allergens, in the store and as they're given out.
  claim every at, before in old store.meals {
    identical(store.meals[at], ColdMeal { ..before, portions: store.meals[at].portions })
      and store.meals[at].portions <= before.portions
  }

  claim every serving in result {
    every meal in serving.cold { is_one_of(meal, old store.meals) }
  }

  // Nobody goes without while there's a cold meal that they could eat.
  claim every serving in result {
    if serving.missing > 0 {
      every meal in store.meals { meal.portions == 0 or not is_safe(meal, serving.class) }
    }
  }

  var servings = List<Serving>()
  for at, class in school.classes {
    invariant every dish: Name { promised(servings, dish) <= loaded(trays, school.name, dish) }
    invariant every name: Name {
      portions_of(store.meals, name) + substituted(servings, name)
        == portions_of(old store.meals, name)
    }

    is_on_van =
      class.meal.all(dish => spare_portions(trays, school.name, dish, servings) >= class.portions)
    servings.push(match proposed[at] {
      :hot if is_on_van => store.hot_serving(class)
      :hot => store.cold_serving(class, [])
      :cold(share) => store.cold_serving(class, share)
    })
  }

  servings
}

// Staff pick cold meals by name, so what counts is what the kitchen file says of that name.
pub proof fn unsafe_meals_are_not_given(given: Serving, meals: [ColdMeal]) {
  require kitchen.are_distinct(meals.map(meal => meal.name))
  require every meal in given.cold { is_one_of(meal, meals) }
  claim every stated in meals {
    is_safe(stated, given.class) or portions_of(given.cold, stated.name) == 0
  }
}
