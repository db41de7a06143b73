// Damages a store's files, for the tests of the store and of the commands.
import io
import ./recorder { erased }

// An offset past the file's end wraps around to its start.
pub type Harm = removed | renamed | made_folder | lengthened | cut_at(u16) | flipped_at(u16)

pub fn Harm.apply_to(self, path: Path) {
  var contents = io.read(path)
  match self {
    :removed => io.remove(path)
    :renamed => io.rename(path, "{path}.bak")
    :made_folder => {
      io.remove(path)
      io.make_folders("{path}/inner")
    }
    :lengthened => io.save(path, contents + erased())
    :cut_at(at) => io.save(path, contents[..Int(at) % contents.size])
    :flipped_at(at) => {
      contents[Int(at) % contents.size] ^= 1
      io.save(path, contents)
    }
  }
}
