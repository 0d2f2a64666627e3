import ./kitchen { Class, ColdMeal }
import ./samples { carrots }

fn run(trouble: Str, today: Kitchen = samples.small()) -> Shift {
  samples.run_day(today, samples.trouble_in(today, trouble))
}

// Returns each van's hot, cold and missing portions.
fn Shift.outcome(self) -> List<(Int, Int, Int)> {
  @departures.map(departure => {
    sent = total(departure.deliveries)
    (sent.hot, sent.cold, sent.missing)
  })
}

fn Shift.route(self, tray: TrayIndex) -> List<Place> {
  @floor.trays[tray].moves.map(move => move.to)
}

test "on a calm day everyone eats hot" {
  day = run(`{}`)
  expect day.outcome() == [(53, 0, 0), (48, 0, 0)]
  expect day.route(0) == [:oven(0), :cabinet(0), :van] and day.floor.trays[0].released_at == 580
}

test "with no cabinets, trays are timed to go straight to their vans" {
  day = run(`{}`, Kitchen { ..samples.small(), cabinets: [] })
  expect day.outcome() == [(53, 0, 0), (48, 0, 0)]
  expect day.floor.trays[0].released_at == 585
}

test "trays from a failed oven are finished in another" {
  var today = samples.small()
  today.ovens.push(kitchen.Oven { name: "Spare oven", racks: 4 })
  day = run(`{"failed_ovens": [{"oven": "Left oven", "from": "09:29"}]}`, today)
  expect day.route(0) == [:oven(0), :bench, :oven(2), :cabinet(0), :van]
  expect day.outcome() == [(53, 0, 0), (48, 0, 0)]
}

test "trays from a failed oven don't join incompatible ones, even to catch their van" {
  // The other oven has gluten-free trays until 09:45, and by then the lasagne has cooled too much.
  day = run(`{"failed_ovens": [{"oven": "Left oven", "from": "09:29"}]}`)
  expect day.floor.trays[0].moves.map(move => clock.show(move.at)) == ["09:00", "09:29", "10:00"]
  expect day.outcome()[0] == (6, 47, 0)
}

test "a tray that's too slow is left behind, and one whole class eats cold" {
  day = run(`{"slow_trays": [{"tray": "T001", "percent": 200}]}`)
  expect day.route(0) == [:oven(0), :left_behind]
  expect day.outcome() == [(28, 25, 0), (48, 0, 0)]
}

test "a tray whose probe stays silent is never released, however long it cooks" {
  day = run(`{"silent_probes": [{"tray": "T003", "from": "09:29"}]}`)
  expect day.route(2) == [:oven(1), :left_behind]
  expect day.outcome()[0] == (47, 6, 0)
}

test "with no ovens, the cold meals run out" {
  expect run(`{}`, Kitchen { ..samples.small(), ovens: [] }).outcome() == [(0, 50, 3), (0, 0, 48)]
}

test "an oven that doesn't answer gets no trays" {
  var day = Shift.new(samples.small())
  notices = day.advance(540, [none, :working(Map())])
  expect notices[0] == :oven_changed(0, :silent) and day.floor.trays_in(:oven(0)).is_empty()
}

test "a slow tray is reported even if its probe missed the minute when it became late" {
  var slow = List<(Minute, Notice)>()
  mishaps = samples.trouble_in(samples.small(), """
    \{"slow_trays": [\{"tray": "T001", "percent": 200}],
     "silent_probes": [\{"tray": "T001", "from": "09:48", "until": "09:49"}]}
    """)
  _ = samples.watch_day(samples.small(), mishaps, none, (_, now, notices) => {
    for notice in notices {
      if notice is :tray_is_slow(_, _) { slow.push((now, notice)) }
    }
  })

  expect slow == [(589, :tray_is_slow(0, 49))]
}

test "a probe that went silent while its oven wasn't answering is reported" {
  var day = Shift.new(samples.small())
  _ = day.advance(540, [:working(Map()), :failed])
  _ = day.advance(541, [none, :failed])
  expect day.advance(542, [:working(Map()), :failed]).has(:probe_went_silent(0))
}

// Returns the small example with just the North van, which takes each of these lists of classes to
// a school. A tray of carrots has 20 portions, and suits everyone.
fn carrot_day(schools: [List<Class>]) -> Kitchen {
  var today = samples.small()
  today.dishes[carrots].portions_per_tray = 20
  today.dishes[carrots].free_from = ["gluten", "milk"]
  today.vans.truncate(1)
  today.vans[0].schools =
    List.filled_by(schools.size, at => School { name: "School {at}", classes: schools[at] })
  today
}

fn carrots_for(name: Name, portions: kitchen.Portions, avoids: List<Name> = []) -> Class {
  Class { name, portions, meal: ["Carrots"], avoids }
}

test "a class that can eat anything leaves a cold meal for the class that needs it" {
  anything = carrots_for("1A", 20)
  diets = [carrots_for("No milk", 5, ["milk"]), carrots_for("No gluten", 6, ["gluten"])].list()
  var today = carrot_day(each([[anything] + diets].list(), [[anything], diets]))
  today.ovens = []
  today.cold_meals = [
    ColdMeal { name: "Ham roll", portions: 20, contains: ["gluten"] },
    ColdMeal { name: "Cheese salad", portions: 30, contains: ["milk"] },
  ]
  expect run(`{}`, today).outcome() == [(0, 31, 0)]
}

test "two classes that can't both have the safe cold meals get the one hot tray" {
  // There are 40 cheese rolls, and 10 bean salads for those who avoid gluten.
  today = carrot_day([
    [carrots_for("1A", 20), carrots_for("1B", 8, ["gluten"]), carrots_for("1C", 8, ["gluten"])],
  ])
  expect run(`{"silent_probes": [{"tray": "T001", "from": "09:00"}]}`, today).outcome()
    == [(16, 20, 0)]
}

test "two classes that can't both have the safe cold meals get the one rack" {
  var today = carrot_day([
    [carrots_for("1A", 20), carrots_for("1B", 8, ["gluten"]), carrots_for("1C", 8, ["gluten"])],
  ])
  today.vans[0].schools[0].classes[0].meal = ["Lasagne"]
  today.ovens = [kitchen.Oven { name: "Oven", racks: 1 }]
  today.opens = clock.Time { minute: 555 }
  expect run(`{}`, today).outcome() == [(16, 20, 0)]
}
