// How the kitchen hears from its ovens.
import ./clock { Minute }
import ./floor { Floor, TrayIndex }
import ./kitchen { Dish }
import ./tray { Celsius }

// A tray's probe, and the food that it's in.
pub data Probe { tray: TrayIndex, dish: Frozen<Dish> }

pub fn probes_in(floor: Floor, oven: Size) -> List<Probe> {
  floor.trays_in(:oven(oven)).map(tray => Probe { tray, dish: floor.trays[tray].label.dish })
}

pub type Report =
  | working(Map<TrayIndex, Celsius>)  // A probe that gave no reading is left out.
  | failed

pub port Ovens {
  // Reads these probes, whose trays have been in the oven for the past minute.
  sweep(oven: Size, probes: [Probe], now: Minute) within 30s -> Report
}
