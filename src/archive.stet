// Packs entries into a tar archive, and makes sure that each file's bytes are the surveyed ones.
import io
import sha256
import system
import ./entries { Entry }
import ./tar

pub data Socket { name: Text }

pub Socket is Shown {
  fn text(self) -> LogLine {
    "{@name}: an archive can't hold a socket, so remove it from the tree"
  }
}

// Packs these entries of the tree `top`.
pub fn pack<E>(top: io.Folder, packed: [Entry], add: fn([u8]) fails E) {
  for entry in packed {
    path = system.decode_file_name(entry.path)
    add(tar.entry_start(entry) else fail Socket { name: top.name_of(path) })
    if entry.content is :file(size, digest) { add_contents(top.open(path), 0, size, digest, add) }
  }

  add(tar.archive_end())
}

// Copies the bytes at an offset of `source`, and fails unless they have this size and digest.
fn add_contents<E>(
  source: io.File,
  at: Size,
  size: Size,
  digest: entries.Digest,
  add: fn([u8]) fails E,
) {
  var hash = sha256.Sha256.new()
  source.read_with(at: at, max_bytes: size, chunk => {
    hash.add(chunk)
    add(chunk)
  })

  if hash.size() != size or hash.digest() != digest { fail source.error(:changed) }
  add(tar.padding(size))
}
