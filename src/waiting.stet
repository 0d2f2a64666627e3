// Decides whether a van that's due to leave should stay for another minute.
import ./clock { Minute }
import ./floor { Floor, TrayIndex }
import ./forecast
import ./kitchen { Kitchen, Van }
import ./planner
import ./rationing
import ./serving { ColdStore }
import ./tray { Tray }

fn is_just_read(tray: Tray, now: Minute) -> Bool {
  tray.place is :oven(_) and tray.readings.has(now)
}

// The tray has just been read, and couldn't be done by its van's deadline even at its dish's usual
// rate from here.
pub fn is_hopeless(tray: Tray, van: Van, now: Minute) -> Bool {
  is_just_read(tray, now) and now + planner.minutes_left(tray, now) > van.deadline()
}

// The tray would still be within its warm limit in the next minute.
fn can_wait(tray: Tray, now: Minute) -> Bool {
  not (tray.warm_deadline() is some(last) and last <= now)
}

fn is_nearly_done(tray: Tray, van: Van, now: Minute) -> Bool {
  is_just_read(tray, now)
    and not is_hopeless(tray, van, now)
    and tray.overrun(now) is none
    and can_wait(tray, now)
}

// Returns the van's nearly done trays if it should stay for them, or none if it should leave.
pub fn awaited(
  today: Kitchen,
  at: Size,
  floor: Floor,
  store: ColdStore,
  now: Minute,
) -> List<TrayIndex>? {
  claim if result is not none { now < today.vans[at].deadline() }

  van = today.vans[at]
  if now >= van.deadline() { return none }
  nearly_done = floor.trays_where(tray => tray.label.van == at and is_nearly_done(tray, van, now))
  if nearly_done.is_empty() { return none }

  // No tray may leave past its warm limit, however many children a wait would feed.
  for tray in floor.trays {
    if tray.label.van == at and tray.place is :van and not can_wait(tray, now) { return none }
  }

  var food = rationing.on_van(van.schools, floor.trays)
  if_it_leaves = forecast.work_out(van, food, store).shortfall
  for index in nearly_done {
    label = floor.trays[index].label
    food[(label.school, label.dish.name)] += label.dish.portions_per_tray
  }

  if forecast.work_out(van, food, store).shortfall < if_it_leaves { nearly_done } else { none }
}
