fn line_of(mode: Mode, content: Content) -> Text {
  Entry { path: "a b".bytes, mode, content }.line()
}

test "a line has all that's known of an entry" {
  device = Device { major: 5, minor: 64 }
  expect line_of(0o1777, :folder) == "folder\t1777\t0\t-\t/a\\x20b"
  expect line_of(0o4750, :file(3, [0xab; 32])) == "file\t4750\t3\t{"ab".repeat(32)}\t/a\\x20b"
  expect line_of(0o777, :link("/x\ty".bytes)) == "link\t0777\t4\t/x\\x09y\t/a\\x20b"
  expect line_of(0o600, :pipe) == "pipe\t0600\t0\t-\t/a\\x20b"
  expect line_of(0o7, :socket) == "socket\t0007\t0\t-\t/a\\x20b"
  expect line_of(0o620, :char_device(device)) == "char\t0620\t0\t5,64\t/a\\x20b"
  expect line_of(0o660, :block_device(device)) == "block\t0660\t0\t5,64\t/a\\x20b"
}

// Saved plans hold fingerprints, so this can't change. The digest came from sha256sum.
test "a fingerprint is the SHA-256 of the tree's listing" {
  tree: List<Entry> = [
    Entry { path: [], mode: 0o755, content: :folder },
    Entry { path: "tty".bytes, mode: 0o620, content: :char_device(Device { major: 5, minor: 1 }) },
  ]

  expect fingerprint(tree) == "da57f4175f3cfd3238f9cf4b3818b5a8040e4467ebede8b6de54324980d2443f"
}

test "a change to any one part of an entry changes the fingerprint" (entry: Entry, other: Entry) {
  for changed in [
    Entry { ..entry, path: other.path },
    Entry { ..entry, mode: other.mode },
    Entry { ..entry, content: other.content },
  ] {
    expect (fingerprint([changed]) == fingerprint([entry])) == (changed == entry)
  }
}
