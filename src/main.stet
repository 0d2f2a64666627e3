// The command line, the input files and the exit codes.
import cli
import io
import system
import ./kitchen

// Shares a kitchen's ovens among the trays that the schools have ordered.
data Options {
  kitchen: cli.File,  // the ovens, dishes, vans and orders, as JSON
}

Options is cli.Cli { kitchen as "KITCHEN" }

const bad_input: u8 = 2

fn report(exit_code: u8, message: Str) -> u8 {
  io.report(exit_code, "lunch: {system.unquoted_line(message)}")
}

fn main() -> u8 {
  options = cli.read<Options>("lunch") catch e { return cli.report(e) }
  source = io.read(options.kitchen.path()) catch e { return report(bad_input, "{e}") }
  today = kitchen.parse(source) catch e {
    return report(bad_input, "{options.kitchen.text()}: {e.message}")
  }

  for van in today.vans {
    for school in van.schools { Console.print("{school.name}: {school.order()}") }
  }

  0
}
