// An entry is one name in a tree, with everything that has to agree for two trees to share it.
part proofs/entries

import codec
import sha256

pub type Mode = Int where 0 <= it <= 0o7777
pub type Digest = [u8; 32]  // SHA-256
pub data Device { major: Size, minor: Size }

pub type Content =
  | folder
  | file(size: Size, digest: Digest)
  | link(target: List<u8>)
  | pipe
  | socket
  | char_device(Device)
  | block_device(Device)

// `path` is relative to the top of the tree, as in bin/sh, and is empty for the top itself.
pub data Entry { path: List<u8>, mode: Mode, content: Content }

// The bytes that one more copy of this entry costs.
pub fn Entry.bytes(self) -> Size {
  match @content {
    :file(size, _) => size
    :link(target) => target.size
    :folder | :pipe | :socket | :char_device(_) | :block_device(_) => 0
  }
}

// The entry's type, mode, bytes, contents and path, with tabs between them.
pub fn Entry.line(self) -> Text {
  claim @is_spelled_by(result.bytes.parts('\t'))

  (kind, detail): (Str, Text) = match @content {
    :folder => ("folder", "-")
    :file(_, digest) => ("file", codec.hex(digest))
    :link(target) => ("link", escaped(target))
    :pipe => ("pipe", "-")
    :socket => ("socket", "-")
    :char_device(device) => ("char", "{device.major},{device.minor}")
    :block_device(device) => ("block", "{device.major},{device.minor}")
  }

  (mode, path) = (@mode.to_radix(8, 4), escaped(@path))
  prove value_of_digits(mode, 8) == @mode
  prove spells_content(kind, detail, @content)
  line = "{kind}\t{mode}\t{@bytes()}\t{detail}\t/{path}"
  proof five_fields(kind, mode, signed_decimal(@bytes()), detail, ['/'] + path.bytes)
  line
}

// Whether reading these fields of a line gives back the whole entry.
spec fn Entry.is_spelled_by(self, fields: [[u8]]) -> Bool {
  [kind, mode, bytes, detail, path] = fields else return false
  spells_content(kind, detail, @content)
    and value_of_digits(mode, 8) == @mode
    and parsed_int(bytes) == @bytes()
    and path.size > 0
    and unescaped(path[1..]) == @path
}

spec fn spells_content(kind: [u8], detail: [u8], content: Content) -> Bool {
  match content {
    :folder => kind == "folder"
    :file(_, digest) =>
      kind == "file" and codec.hex_decoded(detail) is some(decoded) and decoded == digest[..]
    :link(target) => kind == "link" and unescaped(detail) == target
    :pipe => kind == "pipe"
    :socket => kind == "socket"
    :char_device(device) => kind == "char" and spells_device(detail, device)
    :block_device(device) => kind == "block" and spells_device(detail, device)
  }
}

spec fn spells_device(detail: [u8], device: Device) -> Bool {
  (major, minor) = detail.cut(',')
  parsed_int(major) == device.major and parsed_int(minor else []) == device.minor
}

// So the listings, and the fingerprint that's made from them, leave out nothing about an entry.
pub proof fn only_equal_entries_share_a_line(first: Entry, second: Entry) {
  claim (first.line() == second.line()) == (first == second)
}

// Writes a name as one word that's safe to print. Spaces, backslashes, control characters and bytes
// that aren't UTF-8 become \xNN, so different names never look the same to a program.
pub fn escaped(name: [u8]) -> Text {
  claim unescaped(result) == name
  claim every byte in result.bytes { byte > ' ' }

  var word = "", at = 0
  while at < name.size {
    invariant 0 <= at <= name.size
    invariant unescaped(word) == name[..at] and ends_whole(word)
    invariant every byte in word.bytes { byte > ' ' }

    spec before = word.bytes
    if name.decode_char(at) is some((char, size)) and is_plain(char) {
      word.push_char(char)
      prove word.bytes == before + name[at..at + size]
      prove every byte in name[at..at + size] { byte > ' ' and byte != '\\' }
      proof plain_bytes_read_back(before, name[at..at + size])
      at += size
    } else {
      word.add("\\x{Int(name[at]).hex(2)}")
      prove word.size == before.size + 4
      prove digit_of(word.bytes[word.size - 2]) * 16 + digit_of(word.bytes[word.size - 1])
        == name[at]
      prove word.bytes[..word.size - 4] == before
      at += 1
    }
  }

  word
}

// Reads back what `escaped` wrote.
spec fn unescaped(word: [u8]) -> [u8] {
  last = word.last() else return []
  if word.size < 4 or word[word.size - 4] != '\\' {
    return unescaped(word[..word.size - 1]) + [last]
  }

  unescaped(word[..word.size - 4]) + [u8.wrap(digit_of(word[word.size - 2]) * 16 + digit_of(last))]
}

fn is_plain(char: Char) -> Bool {
  Int(char) > 0x20 and char != '\\' and not char.is_unsafe_to_print()
}

expect escaped("bin/café") == "bin/café"
expect escaped("a b\t\n\\") == `a\x20b\x09\x0a\x5c`
expect escaped([0xff, 0x1b, 0xc2, 0x9b]) == `\xff\x1b\xc2\x9b`

test "different names are written differently" (a: List<u8>, b: List<u8>) {
  expect (escaped(a) == escaped(b)) == (a == b)
}

// Orders paths as a walk does, so that each folder is followed directly by all that's inside it.
pub fn is_before(first: [u8], second: [u8]) -> Bool {
  for at in 0..min(first.size, second.size) {
    if first[at] != second[at] {
      return second[at] != '/' and (first[at] == '/' or first[at] < second[at])
    }
  }

  first.size < second.size
}

expect is_before("", "a") and is_before("a", "a/b") and is_before("a/b", "a.txt")
expect not is_before("a", "a") and not is_before("a.txt", "a/b")

// Identifies a whole tree, whose entries are in order. It's the SHA-256 of their listing.
pub fn fingerprint(tree: [Entry]) -> Text {
  var hash = sha256.Sha256.new()
  for entry in tree { hash.add("{entry.line()}\n") }
  codec.hex(hash.digest())
}
