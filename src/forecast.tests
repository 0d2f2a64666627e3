import ./floor { Floor }
import ./generated { any_trouble, lean_kitchen }
import ./samples
import ./shift

test "given the food that each van left with, the forecast is what its children got" (seed: Int) {
  today = lean_kitchen()
  day = samples.run_day(today, any_trouble(Floor.new(today)), seed)
  var store = ColdStore.new(today), forecaster = Forecaster.new()
  for departure in day.departures {
    var food = HotFood.new()
    for tray in day.floor.trays {
      if tray.label.van == departure.van and tray.place is :van { food.add_tray(tray.label) }
    }

    var doubled = copy food
    doubled.add_all(food)

    // None of these earlier answers may be mistaken for the one that's wanted.
    van = today.vans[departure.van]
    _ = forecaster.foresee(van, HotFood.new(), store)
    _ = forecaster.foresee(van, doubled, store)
    _ = forecaster.foresee(van, food, ColdStore.new(today))
    outlook = forecaster.foresee(van, food, store)
    sent = shift.total(departure.deliveries)
    expect outlook.shortfall
      == Shortfall { missing: sent.missing, not_hot: sent.missing + sent.cold }
    store = outlook.store
  }
}
