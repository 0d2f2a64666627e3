// Chooses which classes eat hot when a school's trays don't cover them all. This only proposes,
// and `serving.serve` decides.
import ./kitchen { Class, Name, School }
import ./serving { ColdStore }
import ./tray { Tray }

// The search keeps this many choices, which makes it exact for up to 10 classes, and usually more.
const kept_choices = 1024

// Which of the classes so far eat hot, and the portions of each dish that this leaves.
data Choice {
  is_hot: List<Bool> = [],
  left: List<Int>,
  fed: Int = 0,
  fed_without_fallback: Int = 0,  // Those for whose class there aren't enough safe cold meals.
}

// The best choice sorts first.
fn Choice.rank(self) -> (Int, Int) { (-@fed_without_fallback, -@fed) }

fn Choice.with_cold(self) -> Choice { Choice { ..self, is_hot: @is_hot + [false] } }

fn Choice.with_hot(self, class: Class, dishes: [Name], has_fallback: Bool) -> Choice? {
  var left = copy @left
  for at, dish in dishes {
    if class.meal.has(dish) { left[at] -= class.portions }
    if left[at] < 0 { return none }
  }

  Choice {
    is_hot: @is_hot + [true],
    left,
    fed: @fed + class.portions,
    fed_without_fallback: @fed_without_fallback + if has_fallback { 0 } else { class.portions },
  }
}

// Returns whether each class should eat hot. Classes that couldn't eat cold come first, and after
// that as many children as possible.
pub fn choose_hot(school: School, trays: [Tray], store: ColdStore) -> List<Bool> {
  dishes = school.dishes()
  on_van = dishes.map(dish => serving.spare_portions(trays, school.name, dish, []))
  var choices: List<Choice> = [Choice { left: on_van }]
  for class in school.classes {
    has_fallback = store.could_feed(class)
    var next = choices.filter_map(choice => choice.with_hot(class, dishes, has_fallback))
      + choices.map(choice => choice.with_cold())
    next.sort_by(choice => choice.rank())

    // Of the choices that leave the same food, only the best can lead to the best answer.
    var seen = Set<List<Int>>()
    next.retain(choice => seen.add(choice.left))
    next.truncate(kept_choices)
    choices = next
  }

  choices[0].is_hot
}
