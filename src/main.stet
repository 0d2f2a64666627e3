// The command line, the input files and the exit codes.
import cli
import io
import sockets
import system
import ./dispatch
import ./filing { Folder }
import ./kitchen { Mistake }
import ./ovens { Ovens }
import ./shift { Shift }
import ./simulator { SimulatedOvens, Simulation, Simulator }
import ./trouble { Trouble }

// A run never removes or replaces a file.
claim never uses files except [files.read, io.make_folders, io.lock, io.save_new]

// Shares a kitchen's ovens among the trays that the schools have ordered, on simulated probes.
data Options {
  kitchen: cli.File,      // the ovens, dishes, vans and orders, as JSON
  out: cli.File,          // a new or empty folder for the loading lists and cooking records
  trouble: cli.File?,     // the failed ovens, slow trays and silent probes to simulate, as JSON
  seed: Int?,             // vary how fast each tray heats, in the same way for the same number
  minute: Duration = 0s,  // how long a kitchen minute lasts, such as 100ms, up to 1m
} where 0s <= minute <= 1m, "--minute must be from 0s to 1m"

Options is cli.Cli { kitchen as "KITCHEN", out as "--out FOLDER" }

const all_fed: u8 = 0
const portions_missing: u8 = 1
const bad_input: u8 = 2
const output_lost: u8 = 3

fn report(exit_code: u8, message: Str) -> u8 {
  io.report(exit_code, "lunch: {system.unquoted_line(message)}")
}

fn read_input<T: Owned>(file: cli.File, parse: fn([u8]) -> T fails Mistake) -> T {
  source = io.read(file.path()) catch e { fail Mistake { message: "{e}" } }
  parse(source) catch e { fail Mistake { message: "{file.text()}: {e.message}" } }
}

fn run(options: Options) -> u8 {
  var day = Shift.new(read_input(options.kitchen, source => kitchen.parse(source)))
  mishaps = if options.trouble is some(file) {
    read_input(file, source => trouble.parse(source, day.floor))
  } else {
    Trouble {}
  }

  folder = Folder.reserve(options.out.path())
  is_output_whole = with Simulation = Simulator.new(day.floor, mishaps, options.seed) {
    // An oven takes ten kitchen seconds to read its probes.
    with Ovens = SimulatedOvens { delay: options.minute / 6 } {
      dispatch.run(edit day, options.minute, folder, e => {
        _ = report(output_lost, "output was lost: {e}")
      })
    }
  }

  if not is_output_whole { return output_lost }

  missing = day.departures.sum(departure => shift.total(departure.deliveries).missing)
  if missing > 0 { portions_missing } else { all_fed }
}

fn main() -> u8 {
  options = cli.read<Options>("lunch", reject_repeats: true) catch e { return cli.report(e) }
  (exit_code, received) = sockets.until_signal(
    [:int, :term, :hup],
    10s,
    () => run(options) catch e { report(bad_input, e.message) },
  )
  if received is some(signal) { Signals.exit_with_signal(signal) }
  exit_code
}
