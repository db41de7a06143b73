// The hidden draft that the library writes beside a file as it saves it. A save locks its draft,
// and removes any unlocked file that has the draft's name, taking it for a killed save's.
//
// This module finds the draft, to tell whether a save would remove a copy of the log. It also tries
// a lock on the draft, to learn whether the disk has locks, and holds locks on files that no save
// may remove.
//
// The library gives out neither the draft's name nor the byte that it locks, so both are repeated
// here. The tests check them against what a salvage really does.
import file_details
import fnv
import io
import system { OpenFile }
import unix { FileInfo, Metadata }

// How much of the file's own name the draft's includes.
const max_name_bytes = 222

// A save locks this byte of its draft, and only removes another's if it can lock that.
const in_use_byte = 1 << 62

// A lock here is in no save's way.
const unused_byte = in_use_byte - 1

// Whether saving `path` would remove the file that `other` leads to, or a hard link to it.
pub fn would_replace(path: Path, other: Path) -> Bool {
  claim never uses files except [files.read]

  occupant_of(path) is some(occupant)
    and file_details.metadata(other, follow: true) is some(file)
    and occupant.is_same_file(file)
}

// Whether the disk has locks, as far as the draft that's there can show.
pub type Locks = present | absent | unknown

// Only a lock tells a running save's draft from a killed one's.
pub fn locks_for(path: Path) -> Locks {
  claim never uses files except [files.read, Disk.lock]
  claim if succeeds and result is :present { last Disk.lock returned :done | :failed(:busy) }
  claim if succeeds and result is :absent {
    last Disk.lock returned :failed(reason) and reason is not :busy
  }

  (folder, name) = place_of(path) else return :unknown

  // If it's there and can't be opened, the save will say why.
  :ok(file) = Disk.open(folder.entry(name), :read, :default) else return :unknown
  match Disk.lock(file, unused_byte, 1, :shared) {
    :done | :failed(:busy) => :present
    :failed(_) => :absent  // The library also takes any other failure to mean that.
  }
}

// Until the result is dropped, no save takes this file for a killed one's draft, whatever its name.
// Where it can't be locked, a save can't lock it either, and so leaves it alone.
pub fn protect(path: Path) -> io.File {
  claim never uses files except [files.read, Disk.lock]

  file = io.open(path)
  _ = Disk.lock(file.handle, in_use_byte, 1, :shared)
  file
}

// Describes whatever has the name of this file's draft.
fn occupant_of(path: Path) -> Metadata? {
  (folder, name) = try place_of(path)
  match FileInfo.stat(folder.entry(name), false) {
    :ok(occupant) => occupant
    :failed(:missing) => none
    :failed(reason) => fail io.error(path, reason)
  }
}

// The draft's folder, and its name there. The program's limits let it reach the draft only through
// this handle, and not by a path.
fn place_of(path: Path) -> (OpenFile, List<u8>)? {
  target = file_details.resolve_link(path)
  name = try target.name()
  match FileInfo.open_parent(target, :read) {
    :ok(folder) => (folder, name_for(name.bytes))
    :failed(reason) => fail io.error(path, reason)
  }
}

fn name_for(name: [u8]) -> List<u8> {
  // A long name isn't cut inside a character of UTF-8, which has up to 3 bytes after its first.
  var end = min(name.size, max_name_bytes)
  while end > max_name_bytes - 3 and name.get(end) is some(0x80..=0xbf) { end -= 1 }
  concat([".", name[..end], ".{fnv.hash_64(name.lower_ascii()).hex(16)}.saving~"])
}
