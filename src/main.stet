// The command that drives the engine. It exits with 1 if it can't do its job, and with 2 for a
// wrong command line. Gaps are what's expected of a damaged log, so they aren't a failure.
import cli
import io
import ./page { Flight }
import ./salvage

// Salvages one flight's records from a damaged flight log.
type Command =
  | salvage(log: cli.File, SalvageOptions)  // copy a flight's intact records into a new store

data SalvageOptions {
  flight: Flight,  // the flight's number
  into: cli.File,  // the folder for the store
}

Command is cli.Cli
SalvageOptions is cli.Cli { flight as "--flight NUMBER", into as "--into STORE" }

fn run(command: Command) {
  match command {
    :salvage(log, options) =>
      io.write_stdout(salvage.run(log.path(), options.flight, options.into.path()))
  }
}

fn main() -> u8 {
  command = cli.read<Command>("flightlog") catch e { return cli.report(e) }
  run(command) catch e { return io.report(1, "flightlog: {e}") }
  0
}
