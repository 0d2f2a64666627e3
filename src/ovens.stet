// How the kitchen hears from its ovens.
import ./clock { Minute }
import ./floor { TrayIndex }
import ./tray { Celsius }

pub type Report =
  | working(Map<TrayIndex, Celsius>)  // A probe that gave no reading is left out.
  | failed

pub port Ovens {
  // Reads the probes of these trays, which have been in the oven for the past minute.
  sweep(oven: Size, trays: [TrayIndex], now: Minute) within 30s -> Report
}
