// An entry is one name in a tree, with everything that has to agree for two trees to share it.
import codec
import sha256

pub type Mode = Int where 0 <= it <= 0o7777
pub type Digest = [u8; 32]  // SHA-256
pub data Device { major: Size, minor: Size }

pub type Content =
  | folder
  | file(size: Size, digest: Digest)
  | link(target: List<u8>)
  | pipe
  | socket
  | char_device(Device)
  | block_device(Device)

// `path` is relative to the top of the tree, as in bin/sh, and is empty for the top itself.
pub data Entry { path: List<u8>, mode: Mode, content: Content }

// The bytes that one more copy of this entry costs.
pub fn Entry.bytes(self) -> Size {
  match @content {
    :file(size, _) => size
    :link(target) => target.size
    :folder | :pipe | :socket | :char_device(_) | :block_device(_) => 0
  }
}

// The entry's type, mode, bytes, contents and path, with tabs between them.
pub fn Entry.line(self) -> Text {
  (kind, detail): (Str, Text) = match @content {
    :folder => ("folder", "-")
    :file(_, digest) => ("file", codec.hex(digest))
    :link(target) => ("link", escaped(target))
    :pipe => ("pipe", "-")
    :socket => ("socket", "-")
    :char_device(device) => ("char", "{device.major},{device.minor}")
    :block_device(device) => ("block", "{device.major},{device.minor}")
  }

  "{kind}\t{@mode.to_radix(8, 4)}\t{@bytes()}\t{detail}\t/{escaped(@path)}"
}

// Writes a name as one word that's safe to print. Spaces, backslashes, control characters and bytes
// that aren't UTF-8 become \xNN, so different names never look the same to a program.
pub fn escaped(name: [u8]) -> Text {
  var word = "", at = 0
  while at < name.size {
    if name.decode_char(at) is some((char, size)) and is_plain(char) {
      word.push_char(char)
      at += size
    } else {
      word.add("\\x{Int(name[at]).hex(2)}")
      at += 1
    }
  }

  word
}

fn is_plain(char: Char) -> Bool {
  Int(char) > 0x20 and char != '\\' and not char.is_unsafe_to_print()
}

expect escaped("bin/café") == "bin/café"
expect escaped("a b\t\n\\") == `a\x20b\x09\x0a\x5c`
expect escaped([0xff, 0x1b, 0xc2, 0x9b]) == `\xff\x1b\xc2\x9b`

test "different names are written differently" (a: List<u8>, b: List<u8>) {
  expect (escaped(a) == escaped(b)) == (a == b)
}

// Orders paths as a walk does, so that each folder is followed directly by all that's inside it.
pub fn is_before(first: [u8], second: [u8]) -> Bool {
  for at in 0..min(first.size, second.size) {
    if first[at] != second[at] {
      return second[at] != '/' and (first[at] == '/' or first[at] < second[at])
    }
  }

  first.size < second.size
}

expect is_before("", "a") and is_before("a", "a/b") and is_before("a/b", "a.txt")
expect not is_before("a", "a") and not is_before("a.txt", "a/b")

// Identifies a whole tree, whose entries are in order. It's the SHA-256 of their listing.
pub fn fingerprint(tree: [Entry]) -> Text {
  var hash = sha256.Sha256.new()
  for entry in tree { hash.add("{entry.line()}\n") }
  codec.hex(hash.digest())
}
