import ./generated { pick }
import ./samples
import ./tray { Tray }

fn lasagne_for(portions: kitchen.Portions) -> Class {
  Class { name: "Class", portions, meal: ["Lasagne"], avoids: [] }
}

// Shares out the trays among Hillside's classes.
fn propose(classes: List<Class>, trays: [Tray], today: kitchen.Kitchen) -> List<Proposal> {
  school = School { name: "Hillside", classes }
  share_out([school], HotFood.on_van(trays, 0), ColdStore.new(today))[0]
}

// The small example's store has 50 cold meals, and 10 of them have no gluten.
fn choose(classes: List<Class>, dishes: [Str]) -> List<Bool> {
  trays = dishes.map(dish => samples.tray_on_van(dish))
  propose(classes, trays, samples.small()).map(proposal => proposal is :hot)
}

test "two small classes that fill the trays beat one large one" {
  expect choose([lasagne_for(30), lasagne_for(24), lasagne_for(24)], ["Lasagne", "Lasagne"])
    == [false, true, true]
}

test "a class that couldn't eat cold comes before a larger one that could" {
  larger = Class { name: "Larger", portions: 35, meal: ["Carrots"], avoids: [] }
  diet = Class { name: "Diet", portions: 11, meal: ["Carrots"], avoids: ["gluten"] }
  expect choose([larger, diet], ["Carrots"]) == [false, true]
}

test "with too many classes to try every choice, the trays are still used up" {
  classes = List.filled_by(30, at => lasagne_for(at + 12))
  is_hot = choose(classes, List.filled(10, "Lasagne"[..]))
  expect List.filled_by(30, at => if is_hot[at] { Int(classes[at].portions) } else { 0 }).sum()
    == 240
}

test "with too many ways to leave food, the search still keeps the ones that matter" {
  meals: List<List<Name>> = [["Lasagne"], ["Carrots"]]
  diet = Class { name: "Diet", portions: 99, meal: ["Lasagne", "Carrots"], avoids: ["gluten"] }
  others = List.filled_by(30, at => Class { ..lasagne_for(at + 12), meal: meals[at % 2] })
  diet_at = each(0, 30)
  classes = others[..diet_at] + [diet] + others[diet_at..]
  expect choose(classes, ["Lasagne"[..], "Carrots"].repeat(30)).all(is_hot => is_hot)

  // There are cold meals for all the others, and only 10 for the diet class.
  var today = samples.small()
  today.cold_meals[0].portions = 1000
  trays = ["Lasagne"[..], "Carrots"].repeat(8).map(dish => samples.tray_on_van(dish))
  expect propose(classes, trays, today)[diet_at] is :hot
}

test "in a school of any size, those who can eat no cold meal eat hot if the van has their food" (
  _run: Int,
) {
  var today = samples.small()
  today.cold_meals = [kitchen.ColdMeal { name: "Roll", portions: 10_000, contains: ["gluten"] }]
  meals: List<List<Name>> = [["Lasagne"], ["Carrots"], ["Lasagne", "Carrots"]]
  classes = List.filled_by(pick(1, 40), _ => Class {
    name: "Class",
    portions: pick(1, 60),
    meal: meals[pick(0, 2)],
    avoids: if pick(0, 9) == 9 { ["gluten"] } else { [] },
  })

  var trays = List<Tray>()
  for dish in [today.dishes[samples.lasagne], today.dishes[samples.carrots]] {
    needed = classes.filter(class => class.meal.has(dish.name) and not class.avoids.is_empty())
    count = needed.sum(class => class.portions).ceil_div(dish.portions_per_tray) + pick(0, 12)
    trays.grow_by(count, samples.tray_on_van(dish.name))
  }

  proposed = propose(classes, trays, today)
  for at, class in classes { expect class.avoids.is_empty() or proposed[at] is :hot }
}

test "a school with no classes needs no choice" { expect choose([], []) == [] }

type ClassSize = Int where 1 <= it <= 40
type TrayCount = Int where 0 <= it <= 3
data Order { portions: ClassSize, with_carrots: Bool }

test "no other choice feeds more children hot" (
  orders: [Order; 6],
  lasagnes: TrayCount,
  carrots: TrayCount,
) {
  classes = orders.map(order => Class {
    ..lasagne_for(order.portions),
    meal: if order.with_carrots { ["Lasagne", "Carrots"] } else { ["Lasagne"] },
  })

  dishes = List.filled(lasagnes, "Lasagne"[..]) + List.filled(carrots, "Carrots"[..])
  all_choices = List.filled_by(64, bits => List.filled_by(6, at => ((bits >> at) & 1) == 1))
  best = all_choices.filter_map(is_hot => fed(orders, is_hot, lasagnes, carrots)).max()
  expect fed(orders, choose(classes, dishes), lasagnes, carrots) == best
}

// Returns how many eat hot, or none if the trays don't cover them.
fn fed(orders: [Order], is_hot: [Bool], lasagnes: Int, carrots: Int) -> Int? {
  var total = 0, with_carrots = 0
  for at, order in orders {
    if is_hot[at] { total += order.portions }
    if is_hot[at] and order.with_carrots { with_carrots += order.portions }
  }

  if total <= lasagnes * 24 and with_carrots <= carrots * 40 { total } else { none }
}
