// The command that drives the engine. It exits with 1 if it can't do its job, and with 2 for a
// wrong command line. Gaps are what's expected of a damaged log, so they aren't a failure.
import cli
import error
import io
import ./gaps { Gaps }
import ./index { Entry }
import ./log_copy { LogCopy }
import ./page { Flight, Record, Time }
import ./places { Places }
import ./printable
import ./report_file
import ./salvage
import ./sample
import ./store { Store }

// What a shell reports for a program that was ended by a closed pipe.
const reader_stopped_code = 141

// About how many bytes of a lookup's lines are printed at a time.
const batch_size = 16 * 1024

// Files are changed in only these three ways, even by a command that's added later.
claim never uses files except [files.read, salvage.run, report_file.save, sample.write]

// A report is only saved for a salvage that finished, and it's that salvage's own.
claim before report_file.save(_, report, flight, _) { salvage.run(flight: flight) returned report }

// Salvages one flight's records from a damaged flight log.
type Command =
  | salvage(logs: Logs, SalvageOptions)  // copy a flight's intact records into a new store
  | find(store: cli.File, Period)        // print records: sequence number, time in ms, payload
  | trace(store: cli.File, Period)       // print where the copies held each page
  | gaps(store: cli.File)                // list what couldn't be salvaged
  | sample(SampleOptions)                // make up a damaged log to try this on

// The copies of one log.
type Logs = List<cli.File> where it.size > 0, are_names_distinct(it), "has the same name twice"

fn are_names_distinct(logs: [cli.File]) -> Bool {
  Set.of(logs.map(log => Text(log.text()))).size == logs.size
}

data SalvageOptions {
  flight: Flight,     // the flight's number
  into: cli.File,     // the folder for the store
  report: cli.File?,  // also save the report in this file
}

data Period {
  from: Time = 0,              // the earliest time to print
  to: Time = u32.max_value(),  // the latest time to print
} where from <= to, "--from is after --to"

data SampleOptions {
  out: cli.File,                 // a name that isn't taken
  pages: sample.PageCount = 64,  // how many pages the recorder holds
  seed: Int = 1,                 // chooses the damage
}

Command is cli.Cli

SalvageOptions is cli.Cli {
  flight as "--flight NUMBER", into as "--into STORE", report as "--report FILE"
}

Period is cli.Cli { from as "--from MS", to as "--to MS" }
SampleOptions is cli.Cli { out as "--out LOG" }

// Returns the exit code.
fn run(command: Command) -> u8 {
  // Lookups take none of them, so they change no file.
  claim if command is not :salvage(_, _) { salvage.run never called }
  claim if command is not :salvage(_, _) { report_file.save never called }
  claim if command is not :sample(_) { sample.write never called }

  // Any other way to print ends the program at a closed pipe, with whatever it had left to say.
  claim never uses Console except [io.write_stdout]

  match command {
    :salvage(logs, options) => {
      copies = logs.map(log => LogCopy { name: log.text(), path: log.path() })
      salvage_and_report(copies, options.flight, options.into.path(), options.report?.path())
    }
    :find(folder, period) => return look_up(Store.open(folder.path()), period, :records)
    :trace(folder, period) => return look_up(Store.open(folder.path()), period, :places)
    :gaps(folder) => list_gaps(Store.open(folder.path()))
    :sample(options) =>
      io.write_stdout(sample.write(options.out.path(), options.pages, options.seed))
  }

  0
}

// The report is saved before it's printed, so that a reader who stops early can't lose it.
fn salvage_and_report(copies: [LogCopy], flight: Flight, store_path: Path, report_path: Path?) {
  claim if report_path is none { report_file.save never called }
  claim if succeeds and report_path is some(path) { report_file.save(path) returned _ }

  // What's printed is what was saved.
  claim before io.write_stdout(printed) {
    if report_path is some(path) {
      any report_file.save(saved_at, report, _, _) returned _ {
        saved_at == path and report.bytes == printed
      }
    }
  }

  // The report replaces no copy, and none of the store's files.
  claim before report_file.save(_, _, _, spared) {
    (every each in copies { spared.has(each.path) })
      and every file in store.file_paths(store_path) { spared.has(file) }
  }

  report = salvage.run(copies, flight, store_path)
  if report_path is some(path) {
    spared = copies.map(each => each.path) + store.file_paths(store_path)
    report_file.save(path, report, flight, spared)
  }

  io.write_stdout(report)
}

// The list implies that the store has every other record, so those are read first.
fn list_gaps(salvaged: Store) {
  claim before io.write_stdout(_) { Store.check_records returned _ }
  claim if succeeds { Store.check_records returned _ }

  salvaged.check_records()
  io.write_stdout(Gaps.of(salvaged.index).listing())
}

// What a lookup prints.
type Listing = records | places

// Also warns of the gaps in the period, so that lost records aren't mistaken for silence.
fn look_up(salvaged: Store, period: Period, listing: Listing) -> u8 {
  claim if succeeds { print_gaps called }

  print_lines(salvaged, period, listing) catch io.Error { reason: :closed, .. } {
    _ = print_gaps(salvaged, period)  // They may be going to the same pipe, as with `2>&1 | head`.
    return reader_stopped_code
  }

  if not print_gaps(salvaged, period) { fail error.other("the gaps couldn't be written") }
  0
}

fn print_lines(salvaged: Store, period: Period, listing: Listing) {
  var lines = ""
  each_line(salvaged, period, listing, line => {
    lines += line
    if lines.size >= batch_size { flush(edit lines) }
  }) catch e {
    flush(edit lines)  // The lines before any damage are still good.
    fail e
  }

  flush(edit lines)
}

fn each_line(salvaged: Store, period: Period, listing: Listing, visit: fn(Str) fails io.Error) {
  match listing {
    :records => salvaged.each_record(period.from, period.to, (sequence, record) => {
      visit(record_line(sequence, record))
    })
    :places => {
      saved = salvaged.places()
      salvaged.each_page(period.from, period.to, entry => visit(page_line(entry, saved)))
    }
  }
}

fn flush(edit lines: Text) {
  if not lines.is_empty() { io.write_stdout(replace(edit lines, "")) }
}

// Returns false if they couldn't all be written. The gaps are part of the answer, so they don't go
// to the log, which ignores a failed write.
fn print_gaps(salvaged: Store, period: Period) -> Bool {
  for line in Gaps.of(salvaged.index).between(period.from, period.to).lines() {
    if Stderr.write("{line}\n") is :failed(_) { return false }
  }

  true
}

fn record_line(sequence: Int, record: Record) -> Text {
  var line = "{sequence} {record.time} "
  printable.add(edit line, record.payload)
  line.push('\n')
  line
}

fn page_line(entry: Entry, saved: Places) -> Text {
  held_at = saved.of(entry).map(place => saved.describe(place))
  "records {entry.first_sequence} to {entry.next_sequence() - 1}: {held_at.join(", ")}\n"
}

fn main() -> u8 {
  command = cli.read<Command>("flightlog") catch e { return cli.report(e) }
  run(command) catch e { return io.report(1, "flightlog: {e}") }
}
