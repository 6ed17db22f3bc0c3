// Packs entries into a tar archive, and makes sure that each file's bytes are the surveyed ones.
import io
import sha256
import system
import ./entries { Entry }
import ./tar

pub data Socket { name: Text }

pub Socket is Shown {
  fn text(self) -> LogLine {
    "{@name}: an archive can't hold a socket, so remove it from the tree"
  }
}

// Packs these entries of the tree `top`.
pub fn pack<E>(top: io.Folder, packed: [Entry], add: fn([u8]) fails E) {
  // A file is only opened through the folder, which follows no link at any level.
  claim never uses files except [io.Folder.open, io.File.read_with, add]

  for entry in packed {
    path = system.decode_file_name(entry.path)
    add(tar.entry_start(entry) else fail Socket { name: top.name_of(path) })
    if entry.content is :file(size, digest) { add_contents(top.open(path), 0, size, digest, add) }
  }

  add(tar.archive_end())
}

// Copies the bytes at an offset of `source`, and fails unless they have this size and digest.
fn add_contents<E>(
  source: io.File,
  at: Size,
  size: Size,
  digest: entries.Digest,
  add: fn([u8]) fails E,
) {
  var hash = sha256.Sha256.new()
  source.read_with(at: at, max_bytes: size, chunk => {
    hash.add(chunk)
    add(chunk)
  })

  if hash.size() != size or hash.digest() != digest { fail source.error(:changed) }
  add(tar.padding(size))
}

// An entry in an archive. A file's bytes start at the offset `at`.
pub data Member { entry: Entry, at: Size }

// Packs an entry of the archive `source` into another.
pub fn repack<E>(source: io.File, member: Member, add: fn([u8]) fails E) {
  add(tar.entry_start(member.entry) else panic("an archive holds no socket"))
  if member.entry.content is :file(size, digest) {
    add_contents(source, member.at, size, digest, add)
  }
}

// Reads the whole archive, and works out each file's digest.
pub fn read_members(source: io.File) -> List<Member> {
  end = source.size()
  var members = List<Member>(), at: Size = 0
  loop {
    start = tar.read_entry_start(size => {
      if size > end - at { fail tar.Malformed {} }
      piece = source.read_exact(at, size) else fail source.error(:changed)
      at += size
      piece
    })

    var member = Member { entry: start else return members, at }
    if member.entry.content is :file(size, _) {
      if size.round_up(tar.block_size) > end - at { fail tar.Malformed {} }
      var hash = sha256.Sha256.new()
      source.read_with(at: at, max_bytes: size, chunk => hash.add(chunk))
      member.entry.content = :file(size, hash.digest())
      at += size.round_up(tar.block_size)
    }

    members.push(member)
  }
}
