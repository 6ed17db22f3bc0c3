import sha256
import system { FakeDisk }
import ./entries { Device, Entry }
import ./manifest { Amount }

with Fs, Disk, FileInfo, FileControl = FakeDisk.new()

const top = Entry { path: [], mode: 0o755, content: :folder }

// A file here holds "one" or "two", and its digest says which.
fn file(contents: Str) -> entries.Content { :file(contents.size, sha256.sha256(contents)) }

fn archive_of(tree: [Entry]) -> List<u8> {
  var bytes = List<u8>()
  for entry in tree {
    bytes.extend(tar.entry_start(entry) else panic("these trees have no socket"))
    for contents in ["one", "two"] {
      if entry.content == file(contents) { bytes.extend(concat([contents, tar.padding(3)])) }
    }
  }

  bytes + tar.archive_end()
}

// Saves a plan whose archives hold `packed`, though `surveyed` is what the survey found.
fn save_plan(surveyed: [Entry], packed: [Entry]) {
  model = Model {
    name: "tv",
    layers: ["1"],
    remainder: Amount { entries: 0, bytes: 0 },
    fingerprint: entries.fingerprint(surveyed),
  }

  Fs.files["plan/plan.json"] = json.encode(Manifest { layers: [], models: [model] }).bytes
  Fs.files["plan/layers/1.tar"] = archive_of(packed[1..])
  Fs.files["plan/remainders/tv.tar"] = archive_of(packed[..1])
}

// Each of these differs from another in just one way.
fn near_misses() -> List<List<Entry>> {
  su = Entry { path: "su".bytes, mode: 0o755, content: file("one") }
  devices = [(5, 1), (5, 2), (6, 1)].map(((major, minor)) => Device { major, minor })
  others: List<entries.Content> = [file("two"), :folder, :pipe, :link("a".bytes), :link("b".bytes)]
  contents = others
    + devices.map(device => entries.Content.char_device(device))
    + devices.map(device => entries.Content.block_device(device))

  var trees: List<List<Entry>> = [
    [top, su],
    [top],
    [top, su, su],
    [top, su, Entry { ..su, path: "sv".bytes }],
    [top, Entry { ..su, path: "sv".bytes }],
    [Entry { ..top, mode: 0o750 }, su],
  ]

  for bit in 0..12 {
    trees.push([top, Entry { ..su, mode: su.mode ^ (1 << bit) }])
  }

  for content in contents { trees.push([top, Entry { ..su, content }]) }
  trees
}

test "well-formed archives are refused if they differ from the survey in any way" {
  trees = near_misses()
  surveyed = trees[each(0..trees.size)]
  for packed in trees {
    save_plan(surveyed, packed)
    var printed = List<u8>()
    if packed == surveyed {
      write_tree("plan", "tv", piece => printed.extend(piece))
      expect printed == archive_of(surveyed)
    } else {
      expect write_tree("plan", "tv", piece => printed.extend(piece)) fails :not_as_surveyed(_)
      expect printed.is_empty()
    }
  }
}

fn is_refused(layer: [u8]) -> Bool {
  Fs.files["plan/layers/1.tar"] = copy layer
  var printed = 0
  write_tree("plan", "tv", piece => printed += piece.size) catch Refusal(_) { return printed == 0 }
  false
}

// Other programs unpack these archives too, and may make something of bytes that this one skips.
test "an archive is refused if any byte is changed, cut off or added" {
  tree = [top, Entry { path: "n".repeat(120).bytes, mode: 0o644, content: file("one") }]
  save_plan(tree, tree)
  whole = archive_of(tree[1..])
  expect not is_refused(whole)

  for at in 0..whole.size {
    var changed = copy whole
    changed[at] ^= 1
    expect is_refused(changed)
    expect is_refused(whole[..at])
  }

  for added in [concat([[0]]), concat(["x"]), tar.archive_end(), whole] {
    expect is_refused(whole + added)
  }
}
