// Saves a salvage's report in the file that the technician names.
import io
import system
import ./draft
import ./page { Flight }
import ./report_text { heading }
import ./search

// A report has no byte below this, and nor does other text. Every page has one, as its closing
// mark, and a store's index and places have one in their first few bytes.
const lowest_text_byte: u8 = '\t'

// How long to wait for a turn before asking again whether the disk has locks.
const brief_wait = 1s

pub data NotSaved { name: Text, obstacle: Obstacle }

pub type Obstacle =
  | is_input_or_store
  | draft_is_input_or_store
  | not_text
  | not_a_report
  | failed(io.Error)

NotSaved is Shown {
  fn text(self) -> LogLine {
    reason: LogLine = match @obstacle {
      :is_input_or_store => "it's a copy of the log or a file of the store"
      :draft_is_input_or_store =>
        "its hidden draft would replace a copy of the log or a file of the store"
      :not_text => "it isn't text, so it may be a log or a store's file"
      :not_a_report => "it's neither empty nor a report of this flight"
      :failed(error) => "{error.reason}"
    }

    "{@name}: the report can't be saved there: {reason}"
  }
}

// Replaces the file with the report, whole or not at all. Fails with `NotSaved` if the file is one
// of `spared`, if it's neither empty nor a report of the flight, if its hidden draft would replace
// one of `spared`, or if it can't be written.
//
// The spared files must exist by now, and so must their folders, since a path such as
// store/../a.log leads nowhere until then.
pub fn save(path: Path, report: Str, flight: Flight, spared: [Path]) {
  // It writes nothing but that file, and only succeeds once that's safely on the disk.
  claim never uses files except [files.read, write]
  claim write.calls.size <= 1
  claim if succeeds { write(path) returned _ }
  claim before write(_, _, _, protected) {
    protected == spared and every other in spared {
      io.is_same_file(path, other) returned false
        and draft.would_replace(path, other) returned false
    }
  }

  // No page of any flight is ever lost to a report, whoever's file it's in.
  claim before write(target, _, _, _) {
    target == path and every contents: List<u8> {
      if not is_missing(path) and io.holds(path.display(), contents) {
        every offset in 0..contents.size { not page.is_intact(search.window(contents, offset)) }
      }
    }
  }

  // Nor is anything else, but for an earlier report of the same flight.
  claim before write(_, _, _, _) {
    every contents: List<u8> {
      if not is_missing(path) and io.holds(path.display(), contents) {
        is_empty_or_report(contents, flight)
      }
    }
  }

  // The technician is told of the first obstacle. Most spared files aren't text either, so the more
  // exact reason comes first. The draft comes last, since it only matters for a file that may be
  // replaced.
  {
    check_not_spared(path, spared)
    check_replaceable(path, flight)
    check_draft_not_spared(path, spared)
    write(path, report, flight, spared)
  } catch e {
    fail NotSaved {
      name: path.display(),
      obstacle: match e {
        Obstacle(obstacle) => obstacle
        io.Error(error) => :failed(error)
      },
    }
  }
}

fn check_not_spared(path: Path, spared: [Path]) {
  for other in spared {
    if io.is_same_file(path, other) { fail Obstacle.is_input_or_store }
  }
}

// Fails unless the file is missing, is empty, or is text that begins as the flight's report does.
// A save in turn reads the whole file into memory, so a large log has to be refused here first.
fn check_replaceable(path: Path, flight: Flight) {
  claim never uses files except [files.read]
  claim every contents: List<u8> {
    if not fails io.Error and not is_missing(path) and io.holds(path.display(), contents) {
      succeeds == (is_empty_or_report(contents, flight) and every byte in contents { byte >= 9 })
        and (fails Obstacle.not_text) == any byte in contents { byte < 9 }
    }
  }

  // A pipe or a device can't be replaced whole.
  found = io.stat(path) else return
  if found.kind is not :file | :folder { fail io.error(path, :not_file) }

  var input = io.reader(path)
  _ = input.fill(heading(flight).size)
  is_other = is_other_file(input.buffered(), flight)
  while input.fill(1) > 0 {
    invariant input.name == path.display() and input.end == system.no_limit
    invariant every contents: List<u8> {
      if io.holds(path.display(), contents) {
        input.position() <= contents.size and every at in 0..input.position() { contents[at] >= 9 }
      }
    }

    if input.buffered().any(byte => byte < lowest_text_byte) { fail Obstacle.not_text }
    input.skip(input.buffered().size)
  }

  if is_other { fail Obstacle.not_a_report }
}

// Whether a file that begins with these bytes is neither empty nor a report of the flight.
fn is_other_file(start: [u8], flight: Flight) -> Bool {
  not start.is_empty() and not start.starts_with(heading(flight))
}

fn check_draft_not_spared(path: Path, spared: [Path]) {
  for other in spared {
    if draft.would_replace(path, other) { fail Obstacle.draft_is_input_or_store }
  }
}

// Saves in turn with other salvages, unless a draft is in the way on a disk with no locks.
fn write(path: Path, report: Str, flight: Flight, spared: [Path]) {
  // It writes nothing but that file, once, and only succeeds once that's safely on the disk.
  claim never uses files except [files.read, Disk.lock, io.update, io.save_with]
  claim before io.update(target, _, _, _) { target == path and not is_written(path) }
  claim before io.save_with(target, _, _) { target == path and not is_written(path) }
  claim if succeeds { is_written(path) }

  // A killed salvage's draft can't hold it up for long. Only a lock shows that a draft is in use.
  claim before io.update(_, _, wait, _) {
    wait <= 5s or last Disk.lock returned :done | :failed(:busy)
  }

  // It only goes out of turn where there are no locks, and with each spared file protected.
  claim before io.save_with(_, _, _) {
    last draft.locks_for(path) returned :absent
      and every other in spared { draft.protect(other) returned _ }
  }

  loop {
    match draft.locks_for(path) {
      :absent => return save_out_of_turn(path, report, spared)
      :present => if try_save_in_turn(path, report, flight, wait: forever) { return }

      // There's no draft to try a lock on. If one appears and takes the turn, the next pass can.
      :unknown => if try_save_in_turn(path, report, flight, wait: brief_wait) { return }
    }
  }
}

// Returns false, and saves nothing, if its turn doesn't come within `wait`.
fn try_save_in_turn(path: Path, report: Str, flight: Flight, wait: Duration) -> Bool {
  // A file can also be busy once the turn has come, and then trying again wouldn't help.
  var had_turn = false
  io.update(path, wait: wait, f: had => {
    had_turn = true

    // Another salvage may have saved its report since the file was checked.
    if had is some(contents) and is_other_file(contents, flight) { fail Obstacle.not_a_report }
    report.bytes
  }) catch io.Error(e) {
    if e.reason is :busy and not had_turn { return false }
    fail e
  }

  true
}

// Leaves the draft that's in the way alone, and writes a numbered one. A copy may have such a name
// too, so the spared files are protected until the save is over.
fn save_out_of_turn(path: Path, report: Str, spared: [Path]) {
  _protected = spared.map(other => draft.protect(other))
  io.save_with(path, add => add(report))
}

spec fn is_written(path: Path) -> Bool {
  io.update(path) returned _ or io.save_with(path, durable: true) returned _
}

spec fn is_missing(path: Path) -> Bool { io.stat(path) returned none }

spec fn is_empty_or_report(contents: [u8], flight: Flight) -> Bool {
  contents.size == 0 or appears_at(contents, "flight {flight}: salvaged ", 0)
}
