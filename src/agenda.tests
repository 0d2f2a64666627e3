import ./clock
import ./generated { any_kitchen, maybe_with_limits, pick }
import ./kitchen
import ./prospect { weigh }
import ./samples
import ./serving { ColdStore }
import ./timetable { Slot }
import ./trouble { FailedOven, Trouble }

// Every oven fails soon after opening, and there's time to recover.
fn outage_day() -> (kitchen.Kitchen, Trouble) {
  var today = maybe_with_limits(any_kitchen())
  for edit dish in today.dishes {
    dish.max_bench_minutes = if pick(0, 1) == 0 { none } else { pick(5, 40) }
  }

  for edit van in today.vans {
    van.leaves = clock.Time { minute: van.leaves.minute + pick(0, 30) }
  }

  from = clock.Time { minute: pick(6, 15) }
  (today, Trouble { failed_ovens: today.ovens.map(oven => FailedOven { oven: oven.name, from }) })
}

// Tries each tray that the plan leaves on the bench for now in each oven that has room for it.
fn Agenda.check_bench(edit self, situation: Situation) {
  loads = @next_loads(situation)
  later = copy @bookings
  planned = weigh(loads + later, situation, edit @forecaster).shortfall
  for booking in later {
    if situation.floor.trays[booking.tray].place is not :bench { continue }
    others = later.filter(each => each.tray != booking.tray)
    for oven in 0..situation.today.ovens.size {
      slot = Slot { oven, start: situation.now, end: situation.now + booking.job.minutes }
      sooner = weigh(loads + [Booking { ..booking, slot }] + others, situation, edit @forecaster)
      expect sooner.played.loads.size == loads.size or planned < sooner.shortfall
    }
  }
}

test "a wanted tray on the bench only waits beside a free rack if the children gain by it" (
  seed: Int,
) {
  (today, mishaps) = outage_day()
  store = ColdStore.new(today)
  _ = samples.watch_day(today, copy mishaps, seed, (day, now, _) => {
    // What would be done if the first oven, and perhaps others, came back in this minute?
    if day.floor.trays.any(tray => tray.place is :bench) {
      is_usable = List.filled_by(today.ovens.size, at => at == 0 or pick(0, 1) == 0)
      var agenda = Agenda.new()
      agenda.check_bench(Situation.new(today, day.floor, store, is_usable, now))
    }
  })
}

test "a bench limit that rules nothing out changes no instruction" (_run: Int) {
  var (today, mishaps) = outage_day()
  for edit failure in mishaps.failed_ovens {
    failure.until = clock.Time { minute: failure.from.minute + pick(1, 20) }
  }

  unlimited = samples.printed(today, mishaps)
  for edit dish in today.dishes { dish.max_bench_minutes = dish.max_bench_minutes else 1439 }
  expect samples.printed(today, mishaps) == unlimited
}
