// Saves a salvage's report in the file that the technician names.
import file_details
import io

// A report has no byte below this, and nor does other text. Every page has one, as its closing
// mark, and a store's index and places have one in their first few bytes.
const lowest_text_byte: u8 = '\t'

pub data NotSaved { name: Text, obstacle: Obstacle }
pub type Obstacle = is_input_or_store | not_text | failed(io.Error)

NotSaved is Shown {
  fn text(self) -> LogLine {
    reason: LogLine = match @obstacle {
      :is_input_or_store => "it's a copy of the log or a file of the store"
      :not_text => "it isn't text, so it may be a log or a store's file"
      :failed(error) => "{error.reason}"
    }

    "{@name}: the report can't be saved there: {reason}"
  }
}

// Replaces the file whole or not at all, unless it's one of `spared`. Those must exist by now, and
// so must their folders, since a path such as store/../a.log leads nowhere until then.
pub fn save(path: Path, report: Str, spared: [Path]) {
  {
    for other in spared {
      if io.is_same_file(path, other) { fail Obstacle.is_input_or_store }
    }

    // It may also be a copy that this salvage wasn't given, or a file of another store.
    if has_binary_data(path) { fail Obstacle.not_text }

    // Unlike `io.save`, this never writes in place, even to a path in /dev.
    io.save_with(path, add => add(report))
  } catch e {
    fail NotSaved {
      name: path.display(),
      obstacle: match e {
        Obstacle(obstacle) => obstacle
        io.Error(error) => :failed(error)
      },
    }
  }
}

// Fails for a pipe or a device, which can't be replaced whole.
fn has_binary_data(path: Path) -> Bool {
  file = file_details.open_regular_file(path) catch io.Error { reason: :missing, .. } {
    return false
  }

  var input = file.reader()
  while input.fill(1) > 0 {
    if input.buffered().any(byte => byte < lowest_text_byte) { return true }
    input.skip(input.buffered().size)
  }

  false
}
