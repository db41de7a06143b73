// The library saves a file by writing a hidden draft beside it, and first removes any file that has
// the draft's name. It doesn't give out that name, so it's worked out here, and the tests compare
// it with the names that a salvage really uses.
import file_details
import fnv
import io
import unix { FileInfo, Metadata }

// How much of the file's own name the draft's includes.
const max_name_bytes = 222

// Whether saving `path` would remove the file that `other` leads to, or a hard link to it.
pub fn would_replace(path: Path, other: Path) -> Bool {
  claim never uses files except [files.read]

  occupant_of(path) is some(occupant)
    and file_details.metadata(other, follow: true) is some(file)
    and occupant.is_same_file(file)
}

// Describes whatever has the name of this file's draft.
fn occupant_of(path: Path) -> Metadata? {
  target = file_details.resolve_link(path)
  name = try target.name()

  // The program's limits let it reach the draft only through this handle, and not by a path.
  folder = match FileInfo.open_parent(target, :read) {
    :ok(opened) => opened
    :failed(reason) => fail io.error(path, reason)
  }

  match FileInfo.stat(folder.entry(name_for(name.bytes)), false) {
    :ok(occupant) => occupant
    :failed(:missing) => none
    :failed(reason) => fail io.error(path, reason)
  }
}

fn name_for(name: [u8]) -> List<u8> {
  // A long name isn't cut inside a character of UTF-8, which has up to 3 bytes after its first.
  var end = min(name.size, max_name_bytes)
  while end > max_name_bytes - 3 and name.get(end) is some(0x80..=0xbf) { end -= 1 }
  concat([".", name[..end], ".{fnv.hash_64(name.lower_ascii()).hex(16)}.saving~"])
}
