// Kitchens and trays that several modules' tests share.
import ./kitchen { Kitchen }
import ./tray { Label, Tray }

pub const small_file: Str = embed "../examples/small.json"

pub fn small() -> Kitchen { kitchen.parse(small_file) }

// Returns a raw tray of one of the small example's dishes, for Hillside.
pub fn tray_of(dish_name: Str) -> Tray {
  today = small()
  dish = today.dish(dish_name) else panic("the small example has that dish")
  Tray.new(Label { id: "T1", dish: Frozen.of(dish), van: 0, school: "Hillside" })
}

// Returns a tray like that which has been cooked and put on the van.
pub fn tray_on_van(dish_name: Str) -> Tray {
  var made = tray_of(dish_name)
  expect made.move(:oven(0), 0)
  for minute in 1..=3 { made.record(minute, 80) }
  expect made.move(:van, 3)
  made
}
