// Simulated ovens and probes. Food heats at a steady rate in a working oven, and cools outside one.
import random
import tasks
import ./clock { Minute }
import ./floor { Floor, TrayIndex }
import ./kitchen { Oven }
import ./ovens { Ovens, Report }
import ./tray { Celsius, Label, fridge_celsius }
import ./trouble { Percent, Trouble }

// Temperatures are kept in millionths of a degree.
const degree = 1_000_000
const boiling = 100 * degree
const cooling_per_minute = degree

data Food {
  id: Text,
  rise_per_minute: Int,
  heat: Int = fridge_celsius * degree,
  heated_at: Minute = 0,
}

// At 100 percent, the tray is done in exactly its dish's usual time.
fn Food.new(label: Label, percent: Percent) -> Food {
  rise = (label.dish.core_c - fridge_celsius) * degree
  heating_minutes = label.dish.cook_minutes - label.dish.hold_minutes
  Food { id: label.id, rise_per_minute: (rise * 100).ceil_div(heating_minutes * percent) }
}

fn Food.heat_for_a_minute(edit self, now: Minute) {
  minutes_out = max(now - 1 - @heated_at, 0)
  cooled = max(@heat - minutes_out * cooling_per_minute, fridge_celsius * degree)
  @heat = min(cooled + @rise_per_minute, boiling)
  @heated_at = now
}

pub type Simulator { ovens: List<Oven>, trouble: Trouble, food: List<Food> }

// With a seed, each tray that `trouble` doesn't name takes 90 to 115 percent of its usual time.
pub fn Simulator.new(floor: Floor, take trouble: Trouble, seed: Int?) -> Simulator {
  var food = List<Food>(), rng = random.new(seed else 0)
  for tray in floor.trays {
    usual = if seed is none { 100 } else { 90 + rng.below(26) }
    slow = trouble.slow_trays.first_where(each => each.tray == tray.label.id)
    food.push(Food.new(tray.label, slow?.percent else usual))
  }

  Simulator { ovens: floor.ovens, trouble, food }
}

// Heats the trays for the minute that ends now, and reads their probes.
pub fn Simulator.sweep(edit self, oven: Size, trays: [TrayIndex], now: Minute) -> Report {
  if @trouble.has_failed(@ovens[oven].name, now) { return :failed }

  var readings = Map<TrayIndex, Celsius>()
  for index in trays {
    edit food = @food[index]
    food.heat_for_a_minute(now)
    if not @trouble.is_silent(food.id, now) { readings[index] = food.heat / degree }
  }

  :working(readings)
}

pub shared port Simulation = Simulator { sweep }

// Provides the ovens from `Simulation`. Like real ones, they take a while to read their probes.
pub data SimulatedOvens { delay: Duration }

pub SimulatedOvens is Ovens {
  fn sweep(self, oven: Size, trays: [TrayIndex], now: Minute) -> Ovens.sweep {
    if tasks.sleep(@delay) is not :woke { return :canceled }
    :ok(Simulation.sweep(oven, trays, now))
  }
}
