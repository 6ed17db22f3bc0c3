// Which trees have each exact entry. Trees are numbered in the order that they were added.
import bitset { BitSet }
import system
import ./entries { Entry }

pub type Survey {
  pub readonly tree_count: Size = 0,
  pub readonly holders: Map<Entry, BitSet> = Map(),
}
  // A tree that's added later starts with no entries.
  claim every _, trees in @holders {
    every tree: Int {
      if trees.has(tree) { tree < @tree_count }
    }
  }

pub fn Survey.new() -> Survey { Survey {} }

pub fn Survey.has(self, tree: Int, entry: Entry) -> Bool {
  @holders.get(entry) is some(trees) and trees.has(tree)
}

pub fn Survey.add_tree(edit self, found: [Entry]) {
  // The new tree is noted for exactly its own entries, and nothing changes for the others.
  claim @tree_count == old @tree_count + 1
  claim every entry: Entry { @has(old @tree_count, entry) == found.has(entry) }
  claim every tree: Int, entry: Entry {
    @has(tree, entry)
      == ((old self).has(tree, entry) or (tree == old @tree_count and found.has(entry)))
  }

  for entry in found { @holders.get_or_insert(entry, BitSet.new()).add(@tree_count) }
  @tree_count += 1
}

// What the trees would take if every entry were stored once.
pub fn Survey.unique_bytes(self) -> Int {
  var total = 0
  for entry, _ in @holders { total += entry.bytes() }
  total
}

// Passes on a line for each entry, which ends with the trees that have it. Lines are in order of
// path, so the variants of a file are side by side.
pub fn Survey.each_line<E>(self, names: [Text], add: fn([u8]) fails E) fails E {
  words = names.map(name => entries.escaped(system.raw_name_bytes(name)))
  var rows = @holders.entry_list()
  rows.sort_with((a, b) => entries.is_before(a.key.path, b.key.path))
  for row in rows {
    trees = row.value.list().map(tree => words[tree][..]).join(" ")
    add("{row.key.line()}\t{trees}\n")
  }
}

test "entries are shared only if everything about them agrees" {
  file = Entry { path: "a".bytes, mode: 0o644, content: :file(1, [7; 32]) }
  console = entries.Device { major: 5, minor: 1 }
  variants: List<Entry> = [
    file,
    Entry { ..file, path: "b".bytes },
    Entry { ..file, mode: 0o4644 },
    Entry { ..file, content: :file(1, [8; 32]) },
    Entry { ..file, content: :folder },
    Entry { ..file, content: :link("x".bytes) },
    Entry { ..file, content: :link("./x".bytes) },
    Entry { ..file, content: :char_device(console) },
    Entry { ..file, content: :block_device(console) },
    Entry { ..file, content: :char_device(entries.Device { major: 5, minor: 2 }) },
  ]

  (first, second) = (each(0..variants.size), each(0..variants.size))
  var survey = Survey.new()
  survey.add_tree([variants[first]])
  survey.add_tree([variants[second]])
  expect survey.has(0, variants[first]) and survey.has(1, variants[first]) == (first == second)
}
