import ./samples

fn for_hillside(dish: Text) -> SchoolDish { SchoolDish { school: "Hillside", dish } }

test "a van's food is that of its own trays that are on it" {
  trays = [samples.tray_on_van("Lasagne"), samples.tray_of("Lasagne"), samples.tray_of("Carrots")]
  food = HotFood.on_van(trays, 0)
  expect food.portions(for_hillside("Lasagne")) == 24
  expect food.portions(for_hillside("Carrots")) == 0
  expect food.portions(SchoolDish { school: "Riverbank", dish: "Lasagne" }) == 0
  expect HotFood.on_van(trays, 1).listed().is_empty()
}

test "a tray is removed whole or not at all" {
  var food = HotFood.new()
  label = samples.tray_of("Lasagne").label
  expect not food.remove_tray(label)

  food.add(for_hillside("Lasagne"), 47)
  expect food.remove_tray(label) and not food.remove_tray(label)
  expect food.portions(for_hillside("Lasagne")) == 23
}

test "the same food is listed in the same way" {
  var one = HotFood.new(), other = HotFood.new()
  for dish in ["Lasagne", "Carrots"] { one.add(for_hillside(dish), 10) }
  for dish in ["Carrots", "Lasagne"] { other.add(for_hillside(dish), 10) }
  other.add(for_hillside("Rice bake"), 0)
  expect one.listed() == other.listed()
}
