// Decides whether a van that's due to leave should stay for another minute.
import ./clock { Minute }
import ./estimate
import ./floor { Floor, TrayIndex }
import ./forecast
import ./hot_food { HotFood }
import ./kitchen { Kitchen, Van }
import ./serving { ColdStore }
import ./tray { Tray, kept_warm_limit }

// None of the van's released trays would be past its warm limit if it left in this minute.
pub spec fn can_leave_at(trays: [Tray], van: Int, minute: Int) -> Bool {
  every tray in trays {
    if tray.label.van == van and tray.released_at is not none {
      kept_warm_limit(tray.label, tray.readings, minute)
    }
  }
}

fn is_just_read(tray: Tray, now: Minute) -> Bool {
  tray.place is :oven(_) and tray.readings.has(now)
}

// The tray has just been read, and couldn't be done by its van's deadline even at its dish's usual
// rate from here.
pub fn is_hopeless(tray: Tray, van: Van, now: Minute) -> Bool {
  is_just_read(tray, now) and now + estimate.minutes_left(tray, now) > van.deadline()
}

// Returns the last minute that the van's deadline, and its released trays' warm limits, allow.
pub fn last_minute(today: Kitchen, at: Size, floor: Floor) -> Int {
  claim result <= today.vans[at].deadline() and can_leave_at(floor.trays, at, result)

  var last = today.vans[at].deadline()
  for tray in floor.trays {
    if tray.label.van == at and tray.place.is_released() and tray.warm_deadline() is some(limit) {
      last = min(last, limit)
    }
  }

  last
}

// Returns whether a van that can stay until `last` could leave with a tray that's in an oven, and
// will be done in the minute `done`.
pub fn could_wait_for(tray: Tray, done: Int, last: Int) -> Bool {
  done <= last and not tray.is_stale_at(done) and not tray.misses_cook_limit(done)
}

// A van is only held on the word of this minute's reading.
fn is_nearly_done(tray: Tray, last: Int, now: Minute) -> Bool {
  is_just_read(tray, now) and could_wait_for(tray, now + estimate.minutes_left(tray, now), last)
}

// Returns the van's nearly done trays if it should stay for them, or none if it should leave.
pub fn awaited(
  today: Kitchen,
  at: Size,
  floor: Floor,
  store: ColdStore,
  now: Minute,
) -> List<TrayIndex>? {
  claim if result is not none {
    now < today.vans[at].deadline() and can_leave_at(floor.trays, at, now + 1)
  }

  // When each of them is expected to be done, the van could still leave with it and all that's on
  // it.
  claim if result is some(trays) {
    every index in trays {
      if estimate.minutes_left(floor.trays[index], now) returns minutes {
        can_leave_at(floor.trays, at, now + minutes)
          and kept_warm_limit(floor.trays[index].label, floor.trays[index].readings, now + minutes)
      }
    }
  }

  // No tray may leave past its warm limit, however many children a wait would feed.
  last = last_minute(today, at, floor)
  if now >= last { return none }
  nearly_done = floor.trays_where(tray => tray.label.van == at and is_nearly_done(tray, last, now))
  if nearly_done.is_empty() { return none }

  van = today.vans[at]
  var food = HotFood.on_van(floor.trays, at)
  if_it_leaves = forecast.work_out(van, food, store).shortfall
  for index in nearly_done { food.add_tray(floor.trays[index].label) }
  if forecast.work_out(van, food, store).shortfall < if_it_leaves { nearly_done } else { none }
}
