// The hot food that's on a van, or that a plan expects to be.
import ./kitchen { Portions }
import ./tray { Label, Tray }

// Each school has its own trays of each dish, and its classes eat from no others.
pub data SchoolDish { school: Text, dish: Text }

pub SchoolDish is Ordered

pub fn SchoolDish.of(label: Label) -> SchoolDish {
  SchoolDish { school: label.school, dish: label.dish.name }
}

pub type HotFood { by_dish: Map<SchoolDish, Size> }

pub fn HotFood.new() -> HotFood { HotFood { by_dish: Map() } }

pub fn HotFood.on_van(trays: [Tray], van: Size) -> HotFood {
  var food = HotFood.new()
  for tray in trays {
    if tray.place is :van and tray.label.van == van { food.add_tray(tray.label) }
  }

  food
}

// A dish that was never added has no portions.
pub fn HotFood.portions(self, dish: SchoolDish) -> Size { @by_dish.get(dish) else 0 }

// The same food always gives the same list, however it was put together.
pub fn HotFood.listed(self) -> List<(SchoolDish, Size)> {
  @by_dish
    .filter_map((dish, portions) => if portions > 0 { (dish, portions) } else { none })
    .sorted()
}

pub fn HotFood.add(edit self, dish: SchoolDish, portions: Size) {
  @by_dish.get_or_insert(dish, 0) += portions
}

pub fn HotFood.add_tray(edit self, label: Label) {
  @add(SchoolDish.of(label), label.dish.portions_per_tray)
}

pub fn HotFood.add_all(edit self, other: HotFood) {
  for dish, portions in other.by_dish { @add(dish, portions) }
}

// Returns false, and removes nothing, if there aren't that many.
pub fn HotFood.remove(edit self, dish: SchoolDish, portions: Portions) -> Bool {
  edit left = @by_dish.get(dish) else return false
  if left < portions { return false }
  left -= portions
  true
}

pub fn HotFood.remove_tray(edit self, label: Label) -> Bool {
  @remove(SchoolDish.of(label), label.dish.portions_per_tray)
}
