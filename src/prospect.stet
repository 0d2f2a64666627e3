// Weighs a plan, by playing it through and forecasting what each van's children would then eat.
import ./forecast { Forecaster, Shortfall }
import ./hot_food { HotFood }
import ./rehearsal { Rehearsal, rehearse }
import ./situation { Situation }
import ./timetable { Booking }

// How a plan would turn out for the vans that haven't left. `spare` is the food that no class would
// eat, on the vans that would be short.
pub data Prospect {
  played: Rehearsal,
  shortfall: Shortfall = Shortfall {},
  spare: HotFood = HotFood.new(),
}

// Everyone eats hot, so no other plan could do better.
pub fn Prospect.is_perfect(self) -> Bool { @shortfall.not_hot == 0 }

// Changes to the other plan only if that does better.
pub fn Prospect.consider(edit self, take other: Prospect) {
  if other.shortfall < @shortfall { self = other }
}

// Returns the food that each van would leave with, or none for a van that would have all its trays.
fn short_loads(situation: Situation, played: Rehearsal) -> List<HotFood?> {
  var loads: List<HotFood?> = situation.today.vans.map(_ => none)
  for index, tray in situation.floor.trays {
    if not played.is_delivered[index] { loads[tray.label.van] = HotFood.new() }
  }

  for index, tray in situation.floor.trays {
    if played.is_delivered[index] and edit loads[tray.label.van] is some(food) {
      food.add_tray(tray.label)
    }
  }

  loads
}

pub fn weigh(bookings: [Booking], situation: Situation, edit forecaster: Forecaster) -> Prospect {
  var prospect = Prospect { played: rehearse(situation, bookings) }, store = copy situation.store
  loads = short_loads(situation, prospect.played)
  for van in situation.vans_to_come() {
    food = loads[van] else continue
    outlook = forecaster.foresee(situation.today.vans[van], food, store)
    prospect.shortfall.missing += outlook.shortfall.missing
    prospect.shortfall.not_hot += outlook.shortfall.not_hot
    prospect.spare.add_all(outlook.spare)
    store = outlook.store
  }

  prospect
}
