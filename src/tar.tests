fn file_start(path: Str, size: Size) -> List<u8> {
  entry_start(Entry { path: path.bytes, mode: 0o4755, content: :file(size, [0; 32]) })
    else panic("a file has a header")
}

test "a header has the fields that GNU tar writes" {
  block = file_start("bin/su", 5)
  expect block.size == 512 and block.starts_with(concat(["./bin/su", [0]]))
  expect block[100..108] == concat(["0004755", [0]])
  expect block[124..136] == concat(["00000000005", [0]])
  expect block[156] == '0' and block[257..265] == concat(["ustar  ", [0]])
}

test "a size of 8 GiB is too large for octal" {
  expect file_start("a", (1 << 33) - 1)[124..136] == concat(["77777777777", [0]])
  expect file_start("a", 1 << 33)[124..136] == [0x80, 0, 0, 0, 0, 0, 0, 2, 0, 0, 0, 0]
}

test "a name of over 100 bytes has blocks of its own" {
  expect file_start("n".repeat(98), 0).size == 512
  long = file_start("n".repeat(99), 0)
  expect long.size == 3 * 512 and long[156] == 'L'
  expect long[512..].starts_with(concat(["./", "n".repeat(99), [0]]))
}

expect entry_start(Entry { path: "s".bytes, mode: 0o755, content: :socket }) is none
expect [0, 1, 511, 512].map(size => padding(size).size) == [0, 511, 1, 0]

fn read_start(bytes: [u8]) -> Entry? {
  var at = 0
  read_entry_start(size => {
    piece = bytes.slice(at, at + size) else fail Malformed {}
    at += size
    copy piece
  })
}

// Lengths on both sides of a field's size and a block's.
fn long_text(length: Size) -> List<u8> { List.filled(length, u8(0xe9)) }

test "an entry reads back as it was written" {
  path = long_text(each(0, 1, 97, 98, 99, 509, 510, 5000))
  device = Device { major: 4095, minor: each(0, 1 << 21) }
  contents: List<Content> = [
    :folder,
    :pipe,
    :char_device(device),
    :block_device(device),
    :file(1 << 33, [0; 32]),
    :file(0, [0; 32]),
    :link(long_text(100)),
    :link(long_text(101)),
    :link(long_text(512)),
  ]

  for content in contents {
    entry = Entry { path, mode: 0o7777, content }
    expect read_start(entry_start(entry) else []) == entry
  }

  expect read_start(archive_end()) is none
}

test "a change to any byte of a header is noticed" (position: u16, byte: u8) {
  var block = file_start("bin/su", 5)
  at = Int(position) % block_size
  if block[at] == byte { return }
  block[at] = byte
  expect read_start(block) fails Malformed {}
}
