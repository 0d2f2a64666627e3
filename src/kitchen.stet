// What the kitchen has and what the schools have ordered, as the kitchen file gives them.
import json { Json }
import unicode
import ./clock { Minute, Time }

// Names are printed in instructions and lists, so none can hold a line break or an escape code.
pub type Name = Text where is_name(it), "must be printable, with no space at either end"

fn is_name(text: Str) -> Bool {
  not text.is_empty() and text.trim() == text and text.chars.all(c => not c.is_unsafe_to_print())
}

// Returns the same text for names that differ only in case, in spacing, in characters that don't
// show, or in how a letter is encoded.
fn as_read(name: Str) -> Text {
  var visible = ""
  for c in name.chars {
    if not unicode.is_default_ignorable(c) { visible.push_char(c) }
  }

  unicode.name_key(unicode.words(unicode.nfkc(visible)).join(" "))
}

pub type Portions = Int where 1 <= it <= 10_000
pub type Stock = Int where 0 <= it <= 1_000_000_000
pub type Reserve = Int where 0 <= it <= 10_000
pub type Racks = Int where it >= 1
pub type Minutes = Int where 0 <= it < clock.minutes_per_day
pub type Wait = Int where 0 <= it <= 60

// These ranges also turn away most temperatures that were written in Fahrenheit.
pub type OvenCelsius = Int where 50 <= it <= 300
pub type CoreCelsius = Int where 30 <= it <= 100

pub data Oven { name: Name, racks: Racks }
pub data Cabinet { name: Name, racks: Racks }

// The lists of allergens have no default, so that one can't be forgotten.
pub data Dish {
  name: Name,
  portions_per_tray: Portions,
  oven_min_c: OvenCelsius,
  oven_max_c: OvenCelsius,
  cook_minutes: Minutes,  // The usual time from loading to release, which only guides the plan.
  core_c: CoreCelsius,
  hold_minutes: Minutes,  // How long the probe has to stay at core_c or above.
  contains: List<Name>,
  free_from: List<Name>,
  max_warm_minutes: Minutes? = none,  // From when a tray is first done until its van leaves.
  max_cook_minutes: Minutes? = none,  // From when it's loaded until it's done in that oven.
  max_bench_minutes: Minutes? = none,  // All its stays on the bench, added up.
  reserve_trays: Reserve = 0,  // Unlabeled raw trays, to replace those that are thrown away.
}
  where oven_min_c <= oven_max_c, "oven_min_c is above oven_max_c",
    core_c < oven_min_c, "core_c must be below oven_min_c",
    hold_minutes < cook_minutes, "cook_minutes must be more than hold_minutes"

// Trays vary, so the plan allows for one that's done this much early.
pub fn Dish.tenth(self) -> Int { @cook_minutes.ceil_div(10) }

// It allows for one that's done this much late, too.
pub fn Dish.fifth(self) -> Int { @cook_minutes.ceil_div(5) }

// A tray that needs longer than this is slow.
pub fn Dish.slowest_minutes(self) -> Int { @cook_minutes + @fifth() }

pub data ColdMeal { name: Name, portions: Stock, contains: List<Name> }

// Each child in a class gets one portion of every dish in `meal`.
pub data Class { name: Name, portions: Portions, meal: List<Name>, avoids: List<Name> }
  where meal.size > 0, "the meal has no dishes"

pub data School { name: Name, classes: List<Class> }

pub data Van {
  name: Name,
  arrives: Time,
  leaves: Time,
  max_wait_minutes: Wait = 0,  // How long after that it may stay, for trays that are nearly done.
  schools: List<School>,
} where arrives.minute <= leaves.minute, "the van leaves before it arrives"

pub fn Van.deadline(self) -> Int { @leaves.minute + @max_wait_minutes }

pub data Kitchen {
  opens: Time,
  allergens: List<Name>,
  ovens: List<Oven>,
  cabinets: List<Cabinet>,
  dishes: List<Dish>,
  cold_meals: List<ColdMeal>,
  vans: List<Van>,
}

pub Kitchen is Json

pub fn School.order(self) -> Int { @classes.sum(class => class.portions) }

// Returns each dish that any of the school's classes eats, once.
pub fn School.dishes(self) -> List<Name> { Set.of(@classes.flat_map(class => class.meal)).keys() }

// Every van has left by the end of this minute.
pub fn Kitchen.closes(self) -> Minute { @vans.map(van => van.deadline()).max() else @opens.minute }

pub fn Kitchen.cabinet_racks(self) -> i128 { @cabinets.sum(cabinet => i128(cabinet.racks)) }

pub fn Kitchen.dish(self, name: Str) -> read Dish? {
  @dishes.first_where(dish => dish.name == name)
}

// The dish has nothing in it that the class avoids, and is kept out of ovens that do.
pub spec fn suits(dish: Dish, class: Class) -> Bool {
  every allergen in class.avoids {
    dish.free_from.has(allergen) and not dish.contains.has(allergen)
  }
}

// Every dish that the class orders suits it.
pub spec fn meal_is_safe(dishes: [Dish], class: Class) -> Bool {
  every dish in dishes {
    if class.meal.has(dish.name) { suits(dish, class) }
  }
}

spec fn are_listed(allergens: [Name], kitchen: Kitchen) -> Bool {
  every allergen in allergens { kitchen.allergens.has(allergen) }
}

spec fn food_is_listed(kitchen: Kitchen) -> Bool {
  (every meal in kitchen.cold_meals { are_listed(meal.contains, kitchen) })
    and every dish in kitchen.dishes {
      are_listed(dish.contains, kitchen) and are_listed(dish.free_from, kitchen)
    }
}

spec fn van_is_sound(kitchen: Kitchen, van: Van) -> Bool {
  kitchen.opens.minute <= van.leaves.minute
    and van.deadline() < clock.minutes_per_day
    and every school in van.schools {
      every class in school.classes {
        are_listed(class.avoids, kitchen) and meal_is_safe(kitchen.dishes, class)
      }
    }
}

pub spec fn are_distinct(names: [Name]) -> Bool {
  every i, a in names {
    every j, b in names { i == j or a != b }
  }
}

spec fn are_told_apart(names: [Name]) -> Bool {
  every i, a in names {
    every j, b in names { i == j or as_read(a) != as_read(b) }
  }
}

// What the day relies on. Trays are matched to classes by the names of their school and dish.
pub spec fn is_sound(kitchen: Kitchen) -> Bool {
  are_distinct(kitchen.dishes.map(dish => dish.name))
    and are_distinct(kitchen.cold_meals.map(meal => meal.name))
    and are_distinct(kitchen.vans.flat_map(van => van.schools.map(school => school.name)))
    and food_is_listed(kitchen)
    and every van in kitchen.vans { van_is_sound(kitchen, van) }
}

// Something that's wrong in an input file.
pub data Mistake { message: Text }

pub fn parse(source: [u8]) -> Kitchen {
  claim if succeeds { is_sound(result) }
  claim if succeeds { are_told_apart(result.allergens) }

  kitchen = json.decode_strict<Kitchen>(source) catch e { fail Mistake { message: "{e}" } }
  kitchen.check_names()
  kitchen.check_allergens()
  for dish in kitchen.dishes { dish.check_limits() }
  for van in kitchen.vans { kitchen.check_van(van) }
  kitchen
}

// Staff go by the printed names, so two that read the same count as one that's listed twice.
pub fn check_distinct(kind: Str, names: [Name]) {
  claim succeeds == are_told_apart(names)
  claim if succeeds { are_distinct(names) }

  var seen = Set<Text>()
  for name in names {
    if not seen.add(as_read(name)) {
      fail Mistake { message: "{kind} \"{name}\" is listed twice" }
    }
  }
}

fn Kitchen.check_names(self) {
  check_distinct("allergen", @allergens)
  check_distinct("oven or cabinet", @ovens.map(o => o.name) + @cabinets.map(c => c.name))
  check_distinct("dish", @dishes.map(dish => dish.name))
  check_distinct("cold meal", @cold_meals.map(meal => meal.name))
  check_distinct("van", @vans.map(van => van.name))
  check_distinct("school", @vans.flat_map(van => van.schools.map(school => school.name)))
}

// A misspelled allergen would match nothing, and so let incompatible trays share an oven.
fn Kitchen.check_listed(self, owner: Str, allergens: [Name]) {
  claim succeeds == are_listed(allergens, self)

  if allergens.first_where(allergen => not @allergens.has(allergen)) is some(unknown) {
    fail Mistake { message: "{owner}: \"{unknown}\" isn't one of the kitchen's allergens" }
  }
}

spec fn is_consistent(dish: Dish) -> Bool {
  every allergen in dish.contains { not dish.free_from.has(allergen) }
}

fn Kitchen.check_allergens(self) {
  claim if succeeds { food_is_listed(self) }
  claim if succeeds {
    every dish in @dishes { is_consistent(dish) }
  }

  for meal in @cold_meals { @check_listed(meal.name, meal.contains) }
  for dish in @dishes {
    @check_listed(dish.name, dish.contains + dish.free_from)
    if dish.contains.first_where(allergen => dish.free_from.has(allergen)) is some(both) {
      fail Mistake { message: "{dish.name}: it both contains {both} and is free from it" }
    }
  }
}

// Tighter limits would throw trays away on a day when nothing goes wrong.
fn Dish.check_limits(self) {
  if @max_warm_minutes is some(limit) and limit < @tenth() {
    fail Mistake {
      message: "{@name}: max_warm_minutes must be at least {@tenth()}, a tenth of its usual time",
    }
  }

  slowest = @slowest_minutes()
  if @max_cook_minutes is some(limit) and limit < slowest {
    fail Mistake {
      message: "{@name}: max_cook_minutes must be at least {slowest}, its usual time plus a fifth",
    }
  }
}

fn Kitchen.check_van(self, van: Van) {
  proved require are_distinct(@dishes.map(dish => dish.name))
  proved require every dish in @dishes { is_consistent(dish) }
  claim if succeeds { van_is_sound(self, van) }

  if van.leaves.minute < @opens.minute {
    fail Mistake { message: "{van.name}: the van leaves before the kitchen opens" }
  }

  if van.deadline() >= clock.minutes_per_day {
    fail Mistake { message: "{van.name}: max_wait_minutes would let the van leave after 23:59" }
  }

  for school in van.schools {
    check_distinct("{school.name}: class", school.classes.map(class => class.name))
    for class in school.classes { @check_class("{school.name}, {class.name}", class) }
  }
}

fn Kitchen.check_class(self, owner: Str, class: Class) {
  proved require are_distinct(@dishes.map(dish => dish.name))
  proved require every dish in @dishes { is_consistent(dish) }
  claim if succeeds {
    are_listed(class.avoids, self) and meal_is_safe(@dishes, class)
  }

  @check_listed(owner, class.avoids)
  check_distinct("{owner}: dish", class.meal)
  for name in class.meal {
    dish = @dish(name) else fail Mistake { message: "{owner}: there's no dish \"{name}\"" }

    // Lacking the allergen isn't enough, since only free_from keeps it out of the dish's oven.
    if class.avoids.first_where(allergen => not dish.free_from.has(allergen)) is some(avoided) {
      fail Mistake { message: "{owner}: it avoids {avoided}, but {name} isn't marked free from it" }
    }
  }
}
