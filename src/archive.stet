// Packs entries into a tar archive, and makes sure that each file's bytes are the surveyed ones.
import io
import sha256
import system
import ./entries { Entry }
import ./tar

pub data Socket { name: Text }

pub Socket is Shown {
  fn text(self) -> LogLine {
    "{@name}: an archive can't hold a socket, so remove it from the tree"
  }
}

// Packs these entries of the tree `top`.
pub fn pack<E>(top: io.Folder, packed: [Entry], add: fn([u8]) fails E) {
  // A file is only opened through the folder, which follows no link at any level.
  claim never uses files except [io.Folder.open, io.File.read_with, add]

  for entry in packed {
    path = system.decode_file_name(entry.path)
    add(tar.entry_start(entry) else fail Socket { name: top.name_of(path) })
    if entry.content is :file(size, digest) { add_contents(top.open(path), 0, size, digest, add) }
  }

  add(tar.archive_end())
}

// Copies the bytes at an offset of `source`, and fails unless they have this size and digest.
fn add_contents<E>(
  source: io.File,
  at: Size,
  size: Size,
  digest: entries.Digest,
  add: fn([u8]) fails E,
) {
  var hash = sha256.Sha256.new()
  source.read_with(at: at, max_bytes: size, chunk => {
    hash.add(chunk)
    add(chunk)
  })

  if hash.size() != size or hash.digest() != digest { fail source.error(:changed) }
  add(tar.padding(size))
}

// An entry in an archive. A file's bytes start at the offset `at`.
pub data Member { entry: Entry, at: Size }

// Packs an entry of the archive `source` into another.
pub fn repack<E>(source: io.File, member: Member, add: fn([u8]) fails E) {
  add(tar.entry_start(member.entry) else panic("an archive holds no socket"))
  if member.entry.content is :file(size, digest) {
    add_contents(source, member.at, size, digest, add)
  }
}

// Reads the whole archive, and works out each file's digest. Every other byte has to be just what
// `pack` writes.
pub fn read_members(source: io.File) -> List<Member> {
  var reader = Reader { source, end: source.size() }, members = List<Member>()
  while tar.read_entry_start(size => reader.next(size)) is some(entry) {
    var member = Member { entry, at: reader.at }
    if entry.content is :file(size, _) {
      member.entry.content = :file(size, reader.digest_of_next(size))
      padding = tar.padding(size)
      if reader.next(padding.size) != padding { fail tar.Malformed {} }
    }

    members.push(member)
  }

  // `tar -i` would unpack whatever came after the end marker.
  if reader.at != reader.end { fail tar.Malformed {} }
  members
}

type Reader { source: read io.File, end: Size, at: Size = 0 }

// Moves past this many bytes, and returns where they start.
fn Reader.advance(edit self, size: Size) -> Size {
  if size > @end - @at { fail tar.Malformed {} }
  replace(edit @at, @at + size)
}

fn Reader.next(edit self, size: Size) -> List<u8> {
  start = @advance(size)
  @source.read_exact(start, size) else fail @source.error(:changed)
}

fn Reader.digest_of_next(edit self, size: Size) -> entries.Digest {
  start = @advance(size)
  var hash = sha256.Sha256.new()
  @source.read_with(at: start, max_bytes: size, chunk => hash.add(chunk))
  hash.digest()
}
