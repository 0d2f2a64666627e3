// How long food takes to be done, from what its probe last showed.
import ./kitchen { Dish }
import ./tray { Celsius, fridge_celsius }

// Returns how long the dish takes at its usual rate, from this reading to the end of its hold.
fn minutes_from(celsius: Celsius, dish: Dish) -> Int {
  // A probe shows whole degrees. Taking the food to be nearly a degree warmer means that rounding
  // never makes a tray that's on time look late.
  degrees_left = max(dish.core_c - (celsius + 1), 0)
  heating_minutes = dish.cook_minutes - dish.hold_minutes
  degrees_left * heating_minutes / (dish.core_c - fridge_celsius) + 1 + dish.hold_minutes
}

// The same, for food that has cooled since the reading. It loses a degree a minute, until it's as
// cold as a raw tray.
pub fn minutes_needed(celsius: Celsius, minutes_cooled: Size, dish: Dish) -> Int {
  if minutes_cooled == 0 or celsius - minutes_cooled >= fridge_celsius {
    minutes_from(celsius - minutes_cooled, dish)
  } else {
    max(dish.cook_minutes, minutes_from(celsius, dish))
  }
}

// Food on the bench, which is as cool as if it had left its oven at `celsius` in the minute
// `since`.
pub data Cooling { dish: Frozen<Dish>, celsius: Celsius, since: Int }

pub fn Cooling.minutes_at(self, start: Int) -> Int {
  minutes_needed(@celsius, max(start - @since, 0), @dish)
}
