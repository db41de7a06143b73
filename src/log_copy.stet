// The copies of the log that the technician names.
import io
import system
import ./printable

// A copy of the log, with its name as it was typed.
pub data LogCopy { name: Text, path: Path }

// The name's own bytes, which needn't be UTF-8. A store keeps these, and `printable.text` shows
// them.
pub fn LogCopy.name_bytes(self) -> List<u8> { system.raw_name_bytes(@name) }

pub type CopyError = inside_store(name: Text) | same_file(earlier: List<u8>, later: List<u8>)

CopyError is Shown {
  fn text(self) -> LogLine {
    match self {
      :inside_store(name) =>
        "{name}: the log is inside the store's folder, so choose another folder"
      :same_file(earlier, later) => system.unquoted_line(
        "{printable.text(earlier)} and {printable.text(later)} are the same file"
      )
    }
  }
}

// Opens the copies, in order. Fails if one is inside the store's folder, or two are one file.
pub fn open_all(copies: [LogCopy], store_path: Path) -> List<io.File> {
  claim if succeeds {
    result.size == copies.size and every i, each in copies { result[i].name == each.path.display() }
  }

  var logs = List<io.File>()
  for done, each in copies {
    invariant logs.size == done and every i in 0..done { logs[i].name == copies[i].path.display() }

    logs.push(io.open(each.path))
    if io.is_within(each.path, store_path) { fail CopyError.inside_store(each.name) }
  }

  check_distinct(copies, logs)
  logs
}

// One file that's named twice would seem to confirm each of its own pages.
fn check_distinct(copies: [LogCopy], logs: [io.File]) {
  var names = Map<(Int, Int), List<u8>>()
  for number, log in logs {
    (found, name) = (log.stat(), copies[number].name_bytes())
    identity = (found.device, found.inode)
    if names.get(identity) is some(earlier) { fail CopyError.same_file(earlier, name) }
    names[identity] = name
  }
}
