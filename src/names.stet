// Gives the models and layers names that engineers will recognize.
import bitset { BitSet }

pub data SameName { name: Text }

pub SameName is Shown {
  fn text(self) -> LogLine { "two trees would both be named {@name}" }
}

pub spec fn are_distinct(names: [Text]) -> Bool {
  every first in 0..names.size {
    every second in 0..names.size {
      if names[first] == names[second] { first == second }
    }
  }
}

// Names each model after its tree's folder. If that doesn't tell them apart, every name takes as
// many of the folders above as are needed, so that eu/q80 and us/q80 become eu-q80 and us-q80.
pub fn model_names(paths: [Text]) -> List<Text> {
  claim if succeeds { result.size == paths.size and are_distinct(result) }

  folders = paths.map(path => folder_names(path))
  var depth = 1
  loop {
    names =
      folders.map(path => if path.is_empty() { "root" } else { path.last_items(depth).join("-") })
    repeated = first_repeat(names) else return names
    if folders.all(path => path.size <= depth) { fail SameName { name: repeated } }
    depth += 1
  }
}

// The names that the path is sure to end with. Only the disk knows where a ".." leads, since it may
// come after a link.
fn folder_names(path: Str) -> List<Text> {
  var names = List<Text>()
  for name in path.split('/') {
    match name {
      "" | "." => {}
      ".." => names.clear()
      else => names.push(name)
    }
  }

  names
}

fn first_repeat(names: [Text]) -> Text? {
  claim (result is none) == are_distinct(names)

  var seen = Set<Text>()
  for name in names {
    if not seen.add(name) { return name }
  }

  none
}

expect model_names(["trees/q80/", "../q90", "/"]) == ["q80", "q90", "root"]
expect model_names(["eu/q80/fs", "us/q80/fs", "x"]) == ["eu-q80-fs", "us-q80-fs", "x"]
expect model_names(["q80", "./q80/"]) fails SameName { name: "q80" }

// Names each layer, given as the set of trees that use it.
pub fn layer_names(layers: [BitSet], models: [Text]) -> List<Text> {
  claim result.size == layers.size and are_distinct(result)

  var names = List<Text>()
  for index, trees in layers {
    // The names differ because each starts with its own number.
    invariant every at, name in names { parsed_int(name.cut('-').0) == at + 1 }

    names.push(layer_name(index + 1, trees, models))
  }

  names
}

// Numbers a layer, and adds a word if one describes it: "all", or a word that's in the names of
// exactly its models, as "eu" may be. The name is safe to use in a shell.
fn layer_name(number: Size, trees: BitSet, models: [Text]) -> Text {
  claim parsed_int(result.cut('-').0) == number

  if trees.count() == models.size { return "{number}-all" }

  for word in words(models[trees.first_from(0) else panic("a layer has trees")]) {
    if List
        .filled_by(models.size, tree => tree)
        .all(tree => words(models[tree]).has(word) == trees.has(tree)) {
      return "{number}-{word}"
    }
  }

  "{number}"
}

const separators = ascii_set(" -_.+,")

fn words(name: Str) -> List<Text> {
  var found = List<Text>()
  for word in name.split_in(separators) {
    if not word.is_empty() and word.bytes.all(byte => byte.is_letter() or byte.is_digit()) {
      found.push(word)
    }
  }

  found
}

test "a layer is named after what sets its models apart" {
  models: List<Text> = ["q80-eu", "q90_eu", "q80-us", "q70-europe"]
  expect layer_name(1, BitSet.of([0, 1, 2, 3]), models) == "1-all"
  expect layer_name(2, BitSet.of([0, 1]), models) == "2-eu"
  expect layer_name(3, BitSet.of([0, 2]), models) == "3-q80"
  expect layer_name(4, BitSet.of([0, 1, 2]), models) == "4"
}

test "layers that one word describes still get different names" {
  expect layer_names([BitSet.of([0, 1]), BitSet.of([0, 1, 2])], ["a-all", "b-all", "c"])
    == ["1-all", "2-all"]
}
