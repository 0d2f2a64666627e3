// How things stand when this minute's loads are decided. Every plan starts from this.
import ./clock { Minute }
import ./estimate
import ./floor { Floor }
import ./job { Fate, Job, Occupant }
import ./kitchen { Kitchen }
import ./serving { ColdStore }
import ./timetable { Preference }
import ./tray { Tray }
import ./waiting

pub data Situation {
  today: read Kitchen,
  floor: read Floor,
  store: read ColdStore,
  is_usable: [Bool],  // For each oven, whether it can take new trays.
  now: Minute,
  held: List<Size>,         // The vans that are staying past their time.
  last_minutes: List<Int>,  // How late each van could stay.
}

pub fn Situation.new(
  today: Kitchen,
  floor: Floor,
  store: ColdStore,
  is_usable: [Bool],
  now: Minute,
  take held: List<Size> = [],
) -> Situation {
  last_minutes = List.filled_by(today.vans.size, at => {
    van = today.vans[at]
    could_wait = van.deadline() > max(van.leaves.minute, now)
    if could_wait { waiting.last_minute(today, at, floor) } else { van.leaves.minute }
  })

  Situation { today, floor, store, is_usable, now, held, last_minutes }
}

pub fn Situation.is_to_come(self, van: Size) -> Bool {
  @today.vans[van].leaves.minute > @now or @held.has(van)
}

// Returns the positions of the vans that haven't left, in the order that they're due to.
pub fn Situation.vans_to_come(self) -> List<Size> {
  in_order = @today.vans.sorted_indexes((a, b) => a.leaves.minute < b.leaves.minute)
  in_order.map(at => Size(at)).filter(at => @is_to_come(at))
}

// Returns false if every van that's still to come stops for longer than any margin, so that margins
// make no difference.
pub fn Situation.has_short_stop(self) -> Bool {
  @today.vans.any(
    van => van.arrives.minute > @now
      and @today.dishes.any(dish => van.leaves.minute - dish.fifth() < van.arrives.minute)
  )
}

// Returns false if the usable ovens are all of one size, so that a preference makes no difference.
pub fn Situation.has_mixed_ovens(self) -> Bool {
  Preference.smaller.order(@today, @is_usable) != Preference.larger.order(@today, @is_usable)
}

fn Situation.dish_position(self, tray: Tray) -> Size {
  @today.dishes.find_where(each => each.name == tray.label.dish.name)
    else panic("a tray's dish is one of the kitchen's")
}

pub fn Situation.job(self, tray: Tray) -> Job {
  require tray.place is :fridge | :bench

  Job {
    dish: @dish_position(tray),
    van: tray.label.van,
    minutes: estimate.minutes_left(tray, @now),
    from: if tray.place is :fridge {
      :fridge(estimate.first_load(tray))
    } else {
      :bench(estimate.last_load(tray, @now), estimate.cooling(tray, @now))
    },
  }
}

pub fn Situation.occupant(self, tray: Tray) -> Occupant {
  require tray.place is :oven(_)

  Occupant { dish: @dish_position(tray), van: tray.label.van, fate: @fate(tray) }
}

fn Situation.fate(self, tray: Tray) -> Fate {
  label = tray.label
  minutes = estimate.minutes_left(tray, @now)
  done = @now + minutes

  // A van that's already due is being held, for another minute at least.
  van_goes = max(label.leaves, @now + 1)

  // Until it's replaced, a tray is planned for as if it would be kept, so that the rest of its meal
  // isn't held up.
  if estimate.expected_throw(tray, @now, minutes) is some(at)
      and not (label.has_time_to_cook(at) and @floor.has_reserve(label.dish)) {
    return :written_off(min(at, van_goes))
  }

  if done <= label.leaves { return :ready(done) }

  // No plan counts on a wait, but a tray that its van could wait for keeps its rack.
  could_wait = waiting.could_wait_for(tray, done, @last_minutes[label.van])
  :written_off(if could_wait { done } else { min(done, van_goes) })
}
