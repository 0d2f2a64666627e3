// Chooses what each class on a van eats when its trays don't cover them all. This only proposes,
// and `serving.serve` decides.
import ./diets { Demand, Diets }
import ./hot_food { HotFood, SchoolDish }
import ./kitchen { Class, Name, School }
import ./serving { ColdStore, Proposal }

// The search keeps this many choices. That's exact if at most 10 of a van's classes are in schools
// that are short of trays, and usually if more are.
const kept_choices = 1024

// Which of the classes so far eat hot, and the cold meals that the others need.
data Choice { is_hot: List<Bool> = [], cold: Demand }

fn Choice.then(self, next: Choice) -> Choice {
  Choice {
    is_hot: @is_hot + next.is_hot,
    cold: List.filled_by(@cold.size, diet => @cold[diet] + next.cold[diet]),
  }
}

// Returns the choices with the most hot meals first. It leaves out any that needs at least as many
// cold meals of every diet as an earlier one, since that can't turn out better.
fn worth_keeping(choices: [Choice]) -> List<Choice> {
  var kept = List<Choice>()
  for choice in choices.sorted_by(each => each.cold.sum()) {
    if not kept.any(earlier => needs_no_more(earlier.cold, choice.cold)) { kept.push(choice) }
  }

  kept
}

fn needs_no_more(a: Demand, b: Demand) -> Bool {
  for diet, children in a {
    if children > b[diet] { return false }
  }

  true
}

// A choice for some of a school's classes, and the portions of each dish that it leaves.
data Partial {
  choice: Choice,
  left: List<Int>,
  cold_without_fallback: Int = 0,  // Those for whose class there aren't enough safe cold meals.
}

// The most promising sorts first.
fn Partial.rank(self) -> (Int, Int) { (@cold_without_fallback, @choice.cold.sum()) }

fn Partial.with_cold(self, class: Class, diet: Size, has_fallback: Bool) -> Partial {
  var next = copy self
  next.choice.cold[diet] += class.portions
  if not has_fallback { next.cold_without_fallback += class.portions }
  next
}

fn Partial.with_hot(self, class: Class, class_at: Int, dishes: [Name]) -> Partial? {
  var next = copy self
  next.choice.is_hot[class_at] = true
  for at, dish in dishes {
    if class.meal.has(dish) { next.left[at] -= class.portions }
    if next.left[at] < 0 { return none }
  }

  next
}

// Of those that leave the same food, the best ranked usually leads to the best answer. The rest
// need other cold meals, so they're kept too while there's room.
fn most_promising(take partials: List<Partial>) -> List<Partial> {
  partials.sort_by(partial => partial.rank())
  var seen = Set<List<Int>>(), kept = List<Partial>(), rest = List<Partial>()
  for partial in take partials {
    if seen.add(partial.left) { kept.push(partial) } else { rest.push(partial) }
  }

  kept.append(rest)
  kept.truncate(kept_choices)
  kept
}

// Returns the ways to use the school's trays. `earlier` is what the schools before it should need.
fn school_choices(school: School, food: HotFood, diets: Diets, earlier: Demand) -> List<Choice> {
  dishes = school.dishes()
  on_van = dishes.map(dish => Int(food.portions(SchoolDish { school: school.name, dish })))
  start = Choice { is_hot: List.filled(school.classes.size, false), cold: diets.demand([]) }
  var partials: List<Partial> = [Partial { choice: start, left: on_van }]

  // Classes that can't eat cold go first, before the choices that leave room for them are dropped.
  has_fallback = school.classes.map(class => diets.could_also_feed(earlier, class))
  for at in has_fallback.sorted_indexes((a, b) => a < b) {
    class = school.classes[at]
    diet = diets.position(class)
    partials = most_promising(
      partials.filter_map(partial => partial.with_hot(class, at, dishes))
        + partials.map(partial => partial.with_cold(class, diet, has_fallback[at]))
    )
  }

  worth_keeping(partials.map(partial => partial.choice))
}

// As few children as possible go without, and after that as many as possible eat hot.
fn best_choice(schools: [School], food: HotFood, diets: Diets) -> Choice {
  var choices: List<Choice> = [Choice { cold: diets.demand([]) }]
  for school in schools {
    options = school_choices(school, food, diets, choices[0].cold)
    choices.truncate(kept_choices / options.size)
    next = worth_keeping(choices.flat_map(choice => options.map(option => choice.then(option))))
    ranked = next.map(choice => (diets.unfed(choice.cold), choice)).sorted_by(pair => pair.0)
    choices = ranked.map(pair => pair.1)
  }

  choices[0]
}

// Returns a proposal for each class of each of a van's schools.
pub fn share_out(schools: [School], food: HotFood, store: ColdStore) -> List<List<Proposal>> {
  diets = Diets.new(schools.flat_map(school => school.classes), store)
  best = best_choice(schools, food, diets)
  var allotment = diets.allot(best.cold), proposals = List<List<Proposal>>(), at = 0
  for school in schools {
    var proposed = List<Proposal>()
    for class in school.classes {
      proposed.push(if best.is_hot[at] { :hot } else { :cold(allotment.hand_out(class)) })
      at += 1
    }

    proposals.push(proposed)
  }

  proposals
}
