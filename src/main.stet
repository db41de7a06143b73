// The command that drives the engine. It exits with 1 if it can't do its job, and with 2 for a
// wrong command line. Gaps are what's expected of a damaged log, so they aren't a failure.
import cli
import error
import io
import ./gaps { Gaps }
import ./page { Flight, Record, Time }
import ./salvage
import ./sample
import ./store { Store }

// Files are changed in only these two ways, even by a command that's added later.
claim never uses files except [files.read, salvage.run, sample.write]

// Salvages one flight's records from a damaged flight log.
type Command =
  | salvage(log: cli.File, SalvageOptions)  // copy a flight's intact records into a new store
  | find(store: cli.File, Period)           // print records: sequence number, time in ms, payload
  | gaps(store: cli.File)                   // list what couldn't be salvaged
  | sample(SampleOptions)                   // make up a damaged log to try this on

data SalvageOptions {
  flight: Flight,  // the flight's number
  into: cli.File,  // the folder for the store
}

data Period {
  from: Time = 0,              // the earliest time to print
  to: Time = u32.max_value(),  // the latest time to print
} where from <= to, "--from is after --to"

data SampleOptions {
  out: cli.File,                 // a name that isn't taken
  pages: sample.PageCount = 64,  // how many pages the recorder holds
  seed: Int = 1,                 // chooses the damage
}

Command is cli.Cli
SalvageOptions is cli.Cli { flight as "--flight NUMBER", into as "--into STORE" }
Period is cli.Cli { from as "--from MS", to as "--to MS" }
SampleOptions is cli.Cli { out as "--out LOG" }

fn run(command: Command) {
  // Lookups take neither of them, so they change no file.
  claim if command is not :salvage(_, _) { salvage.run never called }
  claim if command is not :sample(_) { sample.write never called }

  // Any other way to print ends the program at a closed pipe, with whatever it had left to say.
  claim never uses Console except [io.write_stdout]

  match command {
    :salvage(log, options) =>
      io.write_stdout(salvage.run(log.path(), options.flight, options.into.path()))
    :find(folder, period) => print_records(Store.open(folder.path()), period)
    :gaps(folder) => io.write_stdout(Gaps.of(Store.open(folder.path()).index).listing())
    :sample(options) =>
      io.write_stdout(sample.write(options.out.path(), options.pages, options.seed))
  }
}

// Also warns of the gaps in the period, so that lost records aren't mistaken for silence.
fn print_records(salvaged: Store, period: Period) {
  io.with_stdout(add => {
    salvaged.each_record(period.from, period.to, (sequence, record) => {
      add(record_line(sequence, record))
    })
  })

  // The gaps are part of the answer, so they don't go to the log, which ignores a failed write.
  for line in Gaps.of(salvaged.index).between(period.from, period.to).lines() {
    if Stderr.write("{line}\n") is :failed(_) { fail error.other("the gaps couldn't be written") }
  }
}

// A payload may hold any bytes, so those that aren't plain to see are written as \xNN.
fn record_line(sequence: Int, record: Record) -> Text {
  var line = "{sequence} {record.time} "
  for byte in record.payload {
    if byte is ' '..='~' and byte != '\\' { line.push(byte) } else { line.add("\\x{byte.hex(2)}") }
  }

  line.push('\n')
  line
}

fn main() -> u8 {
  command = cli.read<Command>("flightlog") catch e { return cli.report(e) }
  run(command) catch e { return io.report(1, "flightlog: {e}") }
  0
}
