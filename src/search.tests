import random
import ./entries { Entry }

// One file. Bit n of `trees` is set if tree n has it.
data File { trees: Mask, bytes: u8 }
type Mask = Int where 0 <= it <= 31
type Limit = Int where 0 <= it <= 4

fn survey_of(files: [File]) -> Survey {
  var survey = Survey.new()
  for tree in 0..5 {
    var found = List<Entry>()
    for index, file in files {
      if (file.trees >> tree) & 1 == 0 { continue }
      found.push(Entry { path: "f{index}".bytes, mode: 0o644, content: :file(file.bytes, [0; 32]) })
    }

    survey.add_tree(found)
  }

  survey
}

fn chosen(files: [File], limit: Size) -> List<Int> {
  choose_layers(survey_of(files), limit).map(trees => trees.list().sum(tree => 1 << tree))
}

fn members(mask: Int) -> Int { [0, 1, 2, 3, 4].count(tree => (mask >> tree) & 1 == 1) }

// The plain version, which tries every way to use the layers.
fn copies_saved(holders: Int, layers: [Int]) -> Int {
  layer = layers.first() else return 0
  without = copies_saved(holders, layers[1..])
  if (holders & layer) != layer { return without }
  max(without, members(layer) - 1 + copies_saved(holders ^ layer, layers[1..]))
}

fn saved(files: [File], layers: [Int]) -> Int {
  files.sum(file => Int(file.bytes) * copies_saved(file.trees, layers))
}

// Tries every way to add `more` layers.
fn most_saved(files: [File], layers: [Int], more: Int) -> Int {
  var best = saved(files, layers)
  if more == 0 { return best }
  for mask in (layers.last() else 0) + 1..32 {
    if members(mask) >= 2 {
      best = max(best, most_saved(files, layers + [mask], more - 1))
    }
  }

  best
}

test "finds a layer for all models, and one for each region" {
  files = [
    File { trees: 0b11111, bytes: 100 },
    File { trees: 0b00111, bytes: 200 },
    File { trees: 0b11000, bytes: 50 },
    File { trees: 0b01001, bytes: 1 },
    File { trees: 0b00001, bytes: 255 },
  ]

  expect chosen(files, 0) == []
  expect chosen(files, 1) == [0b00111]
  expect chosen(files, 2) == [0b11111, 0b00111]
  expect chosen(files, 3) == [0b11111, 0b00111, 0b11000]
  expect chosen(files, 9).size == 4
}

test "finds a layer whose trees are no file's exact holders" {
  files = [0b00111, 0b01011, 0b10011].map(trees => File { trees, bytes: 10 })
  expect chosen(files, 1) == [0b00011]
}

test "trees that share no bytes get no layer" {
  expect chosen([File { trees: 0b11, bytes: 0 }, File { trees: 0b1, bytes: 9 }], 3) == []
}

test "a layer that nothing would go in is left out" {
  groups = shared_groups(survey_of([File { trees: 0b111, bytes: 9 }]))
  choice = Choice.new(groups, [BitSet.of([0, 1]), BitSet.of([0, 1, 2]), BitSet.of([3, 4])])
  expect choice.layers.map(trees => trees.list()) == [[0, 1, 2]] and choice.saved == 18
}

test "every layer has two trees or more, and bytes to hold" (files: List<File>, limit: Limit) {
  survey = survey_of(files)
  layers = choose_layers(survey, limit)
  expect layers.size <= limit
  for index, trees in layers {
    expect trees.count() >= 2
    expect survey.holders.any((entry, holders) => {
      entry.bytes() > 0 and placement.place(holders, layers).layers.has(index)
    })
  }
}

test "with enough layers, every byte is stored once" (files: List<File>) {
  expect saved(files, chosen(files, 26))
    == files.sum(file => Int(file.bytes) * max(members(file.trees) - 1, 0))
}

test "a few layers come close to the best choice" {
  var rng = random.new(1), found_total = 0, best_total = 0
  for round in 0..150 {
    files = List.filled_by(12, _ => File { trees: rng.below(32), bytes: u8(rng.below(256)) })
    limit = 1 + round % 3
    (found, best) = (saved(files, chosen(files, limit)), most_saved(files, [], limit))
    expect found * 100 >= best * 90
    (found_total, best_total) = (found_total + found, best_total + best)
  }

  expect found_total * 100 >= best_total * 99
}
