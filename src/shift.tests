import ./samples

fn run(trouble: Str, today: Kitchen = samples.small()) -> Shift {
  samples.run_day(today, samples.small_trouble(trouble), none, (_, _, _) => {})
}

// Returns each van's hot, cold and missing portions.
fn Shift.outcome(self) -> List<(Int, Int, Int)> {
  @departures.map(departure => {
    sent = total(departure.deliveries)
    (sent.hot, sent.cold, sent.missing)
  })
}

fn Shift.route(self, tray: TrayIndex) -> List<Place> {
  @floor.trays[tray].moves.map(move => move.to)
}

test "on a calm day everyone eats hot" {
  day = run(`{}`)
  expect day.outcome() == [(53, 0, 0), (48, 0, 0)]
  expect day.route(0) == [:oven(0), :cabinet(0), :van] and day.floor.trays[0].released_at == 580
}

test "with no cabinets, trays are timed to go straight to their vans" {
  day = run(`{}`, Kitchen { ..samples.small(), cabinets: [] })
  expect day.outcome() == [(53, 0, 0), (48, 0, 0)]
  expect day.floor.trays[0].released_at == 585
}

test "trays from a failed oven are finished in another" {
  var today = samples.small()
  today.ovens.push(kitchen.Oven { name: "Spare oven", racks: 4 })
  day = run(`{"failed_ovens": [{"oven": "Left oven", "from": "09:29"}]}`, today)
  expect day.route(0) == [:oven(0), :bench, :oven(2), :cabinet(0), :van]
  expect day.outcome() == [(53, 0, 0), (48, 0, 0)]
}

test "trays from a failed oven don't join incompatible ones, even to catch their van" {
  // The other oven has gluten-free trays until 09:45.
  day = run(`{"failed_ovens": [{"oven": "Left oven", "from": "09:29"}]}`)
  expect day.floor.trays[0].moves.map(move => clock.show(move.at))
    == ["09:00", "09:29", "09:45", "10:00"]
  expect day.outcome()[0] == (6, 47, 0)
}

test "a tray that's too slow is left behind, and one whole class eats cold" {
  day = run(`{"slow_trays": [{"tray": "T001", "percent": 200}]}`)
  expect day.route(0) == [:oven(0), :left_behind]
  expect day.outcome() == [(28, 25, 0), (48, 0, 0)]
}

test "a tray whose probe stays silent is never released, however long it cooks" {
  day = run(`{"silent_probes": [{"tray": "T003", "from": "09:29"}]}`)
  expect day.route(2) == [:oven(1), :left_behind]
  expect day.outcome()[0] == (47, 6, 0)
}

test "with no ovens, the cold meals run out" {
  expect run(`{}`, Kitchen { ..samples.small(), ovens: [] }).outcome() == [(0, 50, 3), (0, 0, 48)]
}

test "an oven that doesn't answer gets no trays" {
  var day = Shift.new(samples.small())
  notices = day.advance(540, [none, :working(Map())])
  expect notices[0] == :oven_changed(0, :silent) and day.floor.trays_in(:oven(0)).is_empty()
}

test "a slow tray is reported even if its probe missed the minute when it became late" {
  var slow = List<(Minute, Notice)>()
  mishaps = samples.small_trouble("""
    \{"slow_trays": [\{"tray": "T001", "percent": 200}],
     "silent_probes": [\{"tray": "T001", "from": "09:48", "until": "09:49"}]}
    """)
  _ = samples.run_day(samples.small(), mishaps, none, (_, now, notices) => {
    for notice in notices {
      if notice is :tray_is_slow(_, _) { slow.push((now, notice)) }
    }
  })

  expect slow == [(589, :tray_is_slow(0, 49))]
}

test "a probe that went silent while its oven wasn't answering is reported" {
  var day = Shift.new(samples.small())
  _ = day.advance(540, [:working(Map()), :failed])
  _ = day.advance(541, [none, :failed])
  expect day.advance(542, [:working(Map()), :failed]).has(:probe_went_silent(0))
}
