// Runs generated days, and follows the notices as an inspector would. The inspector keeps its own
// picture of the kitchen, and uses none of the program's rules.
import ./clock { Minute, Time }
import ./floor { Floor }
import ./generated {
  allergens, any_kitchen, any_trouble, maybe_with_limits, maybe_with_waits, pick, with_limits,
}
import ./kitchen { Cabinet, Dish, Kitchen, Oven }
import ./samples
import ./shift { Departure, Notice, Shift, Transfer }
import ./tray { Place, Tray }
import ./trouble { SlowTray, Trouble }

type Inspector {
  today: Kitchen,
  trouble: Trouble,
  places: Map<Int, (Place, Minute)> = Map(),  // Where each tray was last put, and when.
  cold_given: Map<Text, Int> = Map(),
  vans_gone: Set<Size> = Set(),
}

fn Inspector.place(self, index: Int) -> Place { @places.get(index)?.0 else :fridge }

fn Inspector.contents(self, place: Place, trays: [Tray]) -> List<Tray> {
  @places.filter_map((index, (at, _)) => if at == place { trays[index] } else { none })
}

fn Inspector.follow(edit self, day: Shift, now: Minute, notices: [Notice]) {
  for notice in notices {
    if notice is :transfer(transfer) { @check_transfer(transfer, day.floor.trays, now) }
    if notice is :van_left(departure) { @check_departure(departure, day.floor.trays, now) }
  }

  for at, oven in @today.ovens {
    for tray in @contents(:oven(at), day.floor.trays) {
      expect not @trouble.has_failed(oven.name, now)
      expect day.floor.dial(at) is some(set)
        and tray.label.dish.oven_min_c <= set <= tray.label.dish.oven_max_c
    }
  }
}

fn Inspector.check_transfer(edit self, transfer: Transfer, trays: [Tray], now: Minute) {
  for index in transfer.trays {
    expect @place(index) == transfer.from
    van = @today.vans[trays[index].label.van]
    if transfer.to is :van {
      expect van.arrives.minute <= now and not @vans_gone.has(trays[index].label.van)
    }

    if transfer.from is :oven(_) and transfer.to is :cabinet(_) | :van {
      @check_cooked(index, trays[index], now)
    }

    @places[index] = (transfer.to, now)
  }

  inside = @contents(transfer.to, trays).map(tray => tray.label.dish)
  if transfer.to is :cabinet(at) { expect inside.size <= @today.cabinets[at].racks }
  if transfer.to is :oven(at) {
    expect inside.size <= @today.ovens[at].racks
    for allergen in allergens {
      expect not (inside.any(dish => dish.contains.has(allergen))
        and inside.any(dish => dish.free_from.has(allergen)))
    }
  }
}

fn Inspector.check_cooked(self, index: Int, tray: Tray, now: Minute) {
  for minute in now - tray.label.dish.hold_minutes..=now {
    expect minute > @places[index].1 and not @trouble.is_silent(tray.label.id, minute)
    expect tray.readings[minute] >= tray.label.dish.core_c
  }
}

fn Inspector.check_departure(edit self, departure: Departure, trays: [Tray], now: Minute) {
  van = @today.vans[departure.van]
  expect 0 <= now - van.leaves.minute <= van.max_wait_minutes and departure.at == now
  expect departure.deliveries.size == van.schools.size and @vans_gone.add(departure.van)
  for at, school in van.schools {
    var on_van = Map<Text, Int>()
    for tray in @contents(:van, trays).filter(each => each.label.school == school.name) {
      on_van.get_or_insert(tray.label.dish.name, 0) += tray.label.dish.portions_per_tray
    }

    servings = departure.deliveries[at].servings
    expect servings.map(serving => serving.class) == school.classes
    for serving in servings {
      expect serving.hot + serving.cold.sum(meal => meal.portions) + serving.missing
        == serving.class.portions
      for dish in serving.class.meal { on_van.get_or_insert(dish, 0) -= serving.hot }
      for meal in serving.cold { @cold_given.get_or_insert(meal.name, 0) += meal.portions }
    }

    expect on_van.all((_, spare) => spare >= 0)

    // No class eats cold while its whole meal rides along as spare.
    for serving in servings.filter(each => each.hot == 0) {
      expect serving.class.meal.any(dish => on_van[dish] < serving.class.portions)
    }
  }

  for meal in @today.cold_meals { expect (@cold_given.get(meal.name) else 0) <= meal.portions }
}

test "whatever goes wrong, staff who follow the notices break no rule" (seed: Int) {
  today = maybe_with_waits(maybe_with_limits(any_kitchen()))
  var inspector = Inspector { today, trouble: any_trouble(Floor.new(today)) }
  day = samples.watch_day(
    today,
    copy inspector.trouble,
    seed,
    (so_far, now, notices) => inspector.follow(so_far, now, notices),
  )
  expect inspector.vans_gone.size == today.vans.size
  for index, tray in day.floor.trays {
    if inspector.place(index) is :thrown_away(overrun) {
      expect match overrun {
        :done_too_early => tray.label.dish.max_warm_minutes is not none
        :not_done_in(limit) => tray.label.dish.max_cook_minutes == limit
        :too_long_on_bench => tray.label.dish.max_bench_minutes is not none
      }
    } else {
      expect inspector.place(index) is :van | :left_behind
    }
  }
}

test "with no trouble, nothing is thrown away, whatever the seed" (seed: Int?) {
  var today = any_kitchen()
  for edit dish in today.dishes {
    dish = Dish { ..dish, cook_minutes: dish.cook_minutes * pick(1, 6) }
  }

  for edit van in today.vans {
    van.leaves = Time { minute: van.leaves.minute + pick(0, 90) }
  }

  day = samples.run_day(maybe_with_waits(with_limits(today)), seed: seed)
  expect day.floor.trays.all(tray => tray.place is :van | :left_behind)
}

test "with no trouble and no seed, being allowed to wait changes nothing" (_run: Int) {
  today = maybe_with_limits(any_kitchen())
  expect samples.printed(maybe_with_waits(today)) == samples.printed(today)
}

test "with an oven for each dish and no trouble, everyone eats hot" (_run: Int) {
  var today = any_kitchen()
  today.ovens = today.dishes.map(dish => Oven { name: dish.name, racks: 100 })
  today.cabinets = [Cabinet { name: "Cabinet", racks: 400 }]
  for edit van in today.vans { van.leaves = Time { minute: van.leaves.minute + 18 } }

  day = samples.run_day(today)
  for departure in day.departures {
    for delivery in departure.deliveries {
      expect shift.total([delivery]).hot == delivery.school.order()
    }
  }
}

test "with ovens to spare, a tray that's up to a fifth slow makes its van, however short the stop" (
  _run: Int,
) {
  var today = any_kitchen()

  // The plan is greedy, and may spread a dish over several ovens, so one for each dish isn't
  // enough.
  today.ovens = Floor.new(today).trays.map(tray => Oven { name: tray.label.id, racks: 1000 })
  for edit van in today.vans {
    van.leaves = Time { minute: van.leaves.minute + 22 }
    van.arrives = Time { minute: van.leaves.minute - pick(0, 5) }
  }

  slow_trays =
    Floor.new(today).trays.map(tray => SlowTray { tray: tray.label.id, percent: pick(90, 120) })
  day = samples.run_day(today, Trouble { slow_trays })
  for tray in day.floor.trays {
    expect tray.place is :van
    if not today.cabinets.is_empty() { continue }

    // It's no earlier than it need be, since it has to wait in its oven.
    (van, usual) = (today.vans[tray.label.van], tray.label.dish.cook_minutes)
    done_at = min(van.arrives.minute, van.leaves.minute - (usual + 4) / 5)
    expect tray.moves[0].at == max(done_at - usual, today.opens.minute)
  }
}
