// How long a tray will take to be done, from what its probe last showed, and when its limits let it
// be cooked.
import ./clock { Minute }
import ./kitchen { Dish }
import ./tray { Celsius, Reading, Tray, fridge_celsius }

// Returns how long the dish takes at its usual rate, from this reading to the end of its hold.
fn minutes_from(celsius: Celsius, dish: Dish) -> Int {
  // A probe shows whole degrees. Taking the food to be nearly a degree warmer means that rounding
  // never makes a tray that's on time look late.
  degrees_left = max(dish.core_c - (celsius + 1), 0)
  heating_minutes = dish.cook_minutes - dish.hold_minutes
  degrees_left * heating_minutes / (dish.core_c - fridge_celsius) + 1 + dish.hold_minutes
}

// The same, for food that has cooled since the reading. It loses a degree a minute, until it's as
// cold as a raw tray.
fn minutes_needed(celsius: Celsius, minutes_cooled: Size, dish: Dish) -> Int {
  if minutes_cooled == 0 or celsius - minutes_cooled >= fridge_celsius {
    minutes_from(celsius - minutes_cooled, dish)
  } else {
    max(dish.cook_minutes, minutes_from(celsius, dish))
  }
}

// Food on the bench, which is as cool as if it had left its oven at `celsius` in the minute
// `since`.
pub data Cooling { dish: Frozen<Dish>, celsius: Celsius, since: Int }

pub fn Cooling.minutes_at(self, start: Int) -> Int {
  minutes_needed(@celsius, max(start - @since, 0), @dish)
}

pub fn cooling(tray: Tray, now: Minute) -> Cooling? {
  celsius = (try tray.last_reading).celsius
  Cooling { dish: tray.label.dish, celsius, since: now - tray.minutes_cooled(now) }
}

// A dish that heats by less than a degree a minute shows the same reading for some time, and
// that would make it seem early. So its tray goes by the clock while its probe agrees.
fn minutes_by_the_clock(tray: Tray, reading: Reading) -> Int? {
  dish = tray.label.dish
  (rise, heating_minutes) = (dish.core_c - fridge_celsius, dish.cook_minutes - dish.hold_minutes)
  [loaded] = tray.moves else return none
  if rise >= heating_minutes or reading.celsius >= dish.core_c { return none }

  // The reading has to be within a degree of where the usual rate would have it.
  minutes_in = reading.at - loaded.at
  gap = (reading.celsius - fridge_celsius) * heating_minutes - minutes_in * rise
  if gap.abs() < heating_minutes { dish.cook_minutes - minutes_in } else { none }
}

// Returns how much longer the tray is expected to need in an oven.
pub fn minutes_left(tray: Tray, now: Minute) -> Int {
  dish = tray.label.dish
  needed = if tray.last_reading is some(last) {
    minutes_by_the_clock(tray, last)
      else minutes_needed(last.celsius, tray.minutes_cooled(now), dish)
  } else {
    dish.cook_minutes
  }

  if tray.place is not :oven(_) { return needed }

  // Food goes on cooking while its probe is silent, but its hold can't start.
  loaded_at = tray.moved_at() else panic("a tray in an oven was moved there")
  unseen_minutes = now - max(loaded_at, tray.last_reading?.at else loaded_at)
  max(needed - unseen_minutes, dish.hold_minutes + 1) - tray.hot_readings(now)
}

// Returns the first minute in which a raw tray may go in. It has to be within its warm limit even
// if it's done a tenth early.
pub fn first_load(tray: Tray) -> Int? {
  dish = tray.label.dish
  (try tray.label.earliest_done()) - (dish.cook_minutes - dish.tenth())
}

// Returns the last minute in which a tray on the bench may go back in. A limit that outlasts the
// day rules nothing out, so it mustn't sway the plan.
pub fn last_load(tray: Tray, now: Minute) -> Int? {
  last = try tray.bench_deadline(now)
  if last < clock.minutes_per_day { last } else { none }
}

// Returns when a tray in an oven will be thrown away, if it needs these minutes more.
pub fn expected_throw(tray: Tray, now: Minute, minutes: Int) -> Int? {
  done = now + minutes
  if tray.cook_deadline() is some(last) and now < last and tray.misses_cook_limit(done) {
    return last
  }

  // The estimate may be early by the time that a degree takes.
  dish = tray.label.dish
  latest = done + dish.cook_minutes.ceil_div(dish.core_c - fridge_celsius)
  if tray.readings.has(now) and latest < (try tray.label.earliest_done()) { done } else { none }
}
