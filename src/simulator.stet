// Simulated ovens and probes. Food heats at a steady rate in a working oven, and cools outside one.
import random
import tasks
import ./clock { Minute }
import ./floor { Floor, TrayIndex }
import ./kitchen { Dish, Oven }
import ./ovens { Ovens, Probe, Report }
import ./tray { Celsius, fridge_celsius }
import ./trouble { Percent, Trouble }

// Temperatures are kept in millionths of a degree.
const degree = 1_000_000
const boiling = 100 * degree
const cooling_per_minute = degree

data Food { id: Text, percent: Percent, heat: Int = fridge_celsius * degree, heated_at: Minute = 0 }

// At 100 percent, the tray is done in exactly its dish's usual time.
fn Food.rise_per_minute(self, dish: Dish) -> Int {
  rise = (dish.core_c - fridge_celsius) * degree
  heating_minutes = dish.cook_minutes - dish.hold_minutes
  (rise * 100).ceil_div(heating_minutes * @percent)
}

fn Food.heat_for_a_minute(edit self, dish: Dish, now: Minute) {
  minutes_out = max(now - 1 - @heated_at, 0)
  cooled = max(@heat - minutes_out * cooling_per_minute, fridge_celsius * degree)
  @heat = min(cooled + @rise_per_minute(dish), boiling)
  @heated_at = now
}

pub type Simulator { ovens: List<Oven>, trouble: Trouble, rng: random.Rng?, food: List<Food> = [] }

// With a seed, each tray that `trouble` doesn't name takes 90 to 115 percent of its usual time.
pub fn Simulator.new(floor: Floor, take trouble: Trouble, seed: Int?) -> Simulator {
  var made = Simulator { ovens: floor.ovens, trouble, rng: seed.map(each => random.new(each)) }
  made.know_trays(floor.trays.size)
  made
}

// Speeds are drawn in the order of the trays' numbers, so none depends on which oven is asked
// first, or on the reserve trays that are labeled after it.
fn Simulator.know_trays(edit self, count: Int) {
  while @food.size < count {
    id = floor.tray_id(@food.size)
    usual = if edit @rng is some(rng) { 90 + rng.below(26) } else { 100 }
    slow = @trouble.slow_trays.first_where(each => each.tray == id)
    @food.push(Food { id, percent: slow?.percent else usual })
  }
}

// Heats the trays for the minute that ends now, and reads their probes.
pub fn Simulator.sweep(edit self, oven: Size, probes: [Probe], now: Minute) -> Report {
  if @trouble.has_failed(@ovens[oven].name, now) { return :failed }

  var readings = Map<TrayIndex, Celsius>()
  for probe in probes {
    @know_trays(probe.tray + 1)
    edit food = @food[probe.tray]
    food.heat_for_a_minute(probe.dish, now)
    if not @trouble.is_silent(food.id, now) { readings[probe.tray] = food.heat / degree }
  }

  :working(readings)
}

pub shared port Simulation = Simulator { sweep }

// Provides the ovens from `Simulation`. Like real ones, they take a while to read their probes.
pub data SimulatedOvens { delay: Duration }

pub SimulatedOvens is Ovens {
  fn sweep(self, oven: Size, probes: [Probe], now: Minute) -> Ovens.sweep {
    if tasks.sleep(@delay) is not :woke { return :canceled }
    :ok(Simulation.sweep(oven, probes, now))
  }
}
