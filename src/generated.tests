// Small random kitchens, and their trouble. A test that calls these needs a parameter.
import sim
import ./clock { Time }
import ./floor { Floor }
import ./kitchen { Cabinet, Class, ColdMeal, Dish, Kitchen, Minutes, Name, Oven, School, Van }
import ./samples
import ./trouble { FailedOven, SilentProbe, SlowTray, Trouble }

pub const allergens: List<Name> = ["gluten", "milk", "nuts"]

pub fn pick(low: Int, high: Int) -> Int { low + Sim.below(high - low + 1) }

fn some_of(names: [Name]) -> List<Name> { names.filter(_ => pick(0, 2) == 0) }

fn any_dish(name: Text) -> Dish {
  contains = some_of(allergens)
  oven_min_c = pick(16, 20) * 10
  hold_minutes = pick(0, 3)
  Dish {
    name,
    portions_per_tray: pick(5, 20),
    oven_min_c,
    oven_max_c: oven_min_c + pick(0, 3) * 10,
    cook_minutes: hold_minutes + pick(1, 15),
    core_c: pick(60, 80),
    hold_minutes,
    contains,
    free_from: some_of(allergens.filter(allergen => not contains.has(allergen))),
  }
}

pub fn any_class(name: Text, dishes: [Dish]) -> Class {
  main = pick(0, dishes.size - 1)
  meal = dishes.filter(dish => dish.name == dishes[main].name or pick(0, 2) == 0)
  avoids = allergens.filter(allergen => meal.all(dish => dish.free_from.has(allergen)))
  Class { name, portions: pick(1, 25), meal: meal.map(dish => dish.name), avoids }
}

// The kitchen opens at minute 5, and some vans are there before that.
fn any_van(name: Text, dishes: [Dish]) -> Van {
  leaves = pick(5, 60)
  Van {
    name,
    arrives: Time { minute: max(leaves - pick(0, 15), 0) },
    leaves: Time { minute: leaves },
    schools: List.filled_by(pick(0, 2), school => School {
      name: "{name} school {school}",
      classes: List.filled_by(pick(0, 3), class => any_class("Class {class}", dishes)),
    }),
  }
}

pub fn any_kitchen() -> Kitchen {
  dishes = List.filled_by(pick(1, 4), at => any_dish("Dish {at}"))
  Kitchen {
    opens: Time { minute: 5 },
    allergens,
    ovens: List.filled_by(pick(1, 3), at => Oven { name: "Oven {at}", racks: pick(1, 5) }),
    cabinets: List.filled_by(pick(0, 2), at => Cabinet { name: "Cabinet {at}", racks: pick(1, 4) }),
    dishes,
    cold_meals: List.filled_by(pick(0, 3), at => ColdMeal {
      name: "Cold {at}",
      portions: pick(0, 40),
      contains: some_of(allergens),
    }),
    vans: List.filled_by(pick(1, 3), at => any_van("Van {at}", dishes)),
  }
}

const lean_meals: List<List<Name>> = [["Rice bake"], ["Carrots"], ["Rice bake", "Carrots"]]

fn few_allergens() -> List<Name> { allergens.filter(_ => pick(0, 3) == 3) }

fn lean_van(name: Text, leaves: Int) -> Van {
  schools = List.filled_by(pick(1, 3), school => School {
    name: "{name} school {school}",
    classes: List.filled_by(pick(1, 3), class => Class {
      name: "Class {class}",
      portions: pick(1, 12),
      meal: lean_meals[pick(0, 2)],
      avoids: few_allergens(),
    }),
  })

  Van { name, arrives: Time { minute: 0 }, leaves: Time { minute: leaves }, schools }
}

// Unlike in other generated kitchens, classes with different diets eat the same dishes.
pub fn lean_kitchen() -> Kitchen {
  menu = samples.small().dishes
  var dishes: List<Dish> = [menu[samples.rice_bake], menu[samples.carrots]]
  for edit dish in dishes {
    dish.portions_per_tray = pick(4, 12)
    dish.cook_minutes = 4
    dish.free_from = allergens
  }

  Kitchen {
    opens: Time { minute: 0 },
    allergens,
    ovens: [Oven { name: "Oven", racks: pick(1, 20) }],
    cabinets: [],
    dishes,
    cold_meals: List.filled_by(pick(1, 3), at => ColdMeal {
      name: "Cold {at}",
      portions: pick(0, 20),
      contains: allergens.filter(_ => pick(0, 1) == 1),
    }),
    vans: [lean_van("First", 4), lean_van("Second", 8)],
  }
}

fn any_limit(least: Int) -> Minutes? {
  if pick(0, 2) == 0 { none } else { least + pick(0, 1) * pick(0, 20) }
}

// Gives most dishes some limits, which are often the tightest that are allowed, and a reserve.
pub fn with_limits(take today: Kitchen) -> Kitchen {
  for edit dish in today.dishes {
    dish = Dish {
      ..dish,
      max_warm_minutes: any_limit((dish.cook_minutes + 9) / 10),
      max_cook_minutes: any_limit(dish.cook_minutes + (dish.cook_minutes + 4) / 5),
      max_bench_minutes: any_limit(0),
      reserve_trays: pick(0, 4),
    }
  }

  today
}

pub fn maybe_with_limits(take today: Kitchen) -> Kitchen {
  if pick(0, 2) == 0 { today } else { with_limits(today) }
}

// Lets most vans wait, on most days.
pub fn maybe_with_waits(take today: Kitchen) -> Kitchen {
  if pick(0, 3) == 0 { return today }
  for edit van in today.vans { van.max_wait_minutes = min(pick(0, 3), 1) * pick(1, 12) }
  today
}

fn any_end(from: Time) -> Time? {
  if pick(0, 2) == 0 { none } else { Time { minute: from.minute + pick(1, 10) } }
}

pub fn any_trouble(floor: Floor) -> Trouble {
  ids = floor.trays.map(tray => Name(tray.label.id))
  Trouble {
    failed_ovens: some_of(floor.ovens.map(oven => oven.name)).map(oven => {
      from = Time { minute: pick(0, 40) }
      FailedOven { oven, from, until: any_end(from) }
    }),
    slow_trays: some_of(ids).map(tray => SlowTray { tray, percent: pick(30, 300) }),
    silent_probes: some_of(ids).map(tray => {
      from = Time { minute: pick(0, 40) }
      SilentProbe { tray, from, until: any_end(from) }
    }),
  }
}
