import sim
import ./ovens { Probe }
import ./samples
import ./simulator { SimulatedOvens, Simulation, Simulator }

// Each of these ovens takes 20 s to answer, apart from the first, which never does.
type SlowOvens {}

SlowOvens is Ovens {
  fn sweep(self, oven: Size, _probes: [Probe], _now: Minute) -> Ovens.sweep {
    if tasks.sleep(if oven == 0 { 1h } else { 20s }) is not :woke { return :timed_out }
    :ok(:working(Map()))
  }
}

test "the ovens are asked together, and one that hangs is given up on" with Ovens = SlowOvens {} {
  sim.set_max_delay(0ms)
  started = Clock.monotonic()
  expect sweep_ovens(Shift.new(samples.small()), 540) == [none, :working(Map())]
  expect Clock.monotonic() - started == 30s
}

test "when answers are lost or late, every van still leaves, with only cooked trays"
    with Announcements = queue.Queue<Text>.new(clock.minutes_per_day),
      Papers = queue.Queue<Document>.new(4) {
  var day = Shift.new(samples.small())
  with Simulation = Simulator.new(day.floor, samples.bad_day(), none) {
    with Ovens = SimulatedOvens { delay: 10s } { simulate(() => direct(edit day, 1m)) }
  }

  expect day.departures.map(departure => departure.van) == [0, 1]
  for tray in day.floor.trays.filter(each => each.place is :van) {
    at = tray.released_at else panic("it's on the van")
    for minute in at - tray.label.dish.hold_minutes..=at {
      expect tray.readings[minute] >= tray.label.dish.core_c
    }
  }
}
