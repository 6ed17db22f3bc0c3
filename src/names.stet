// Gives the models names that engineers will recognize.

pub data SameName { name: Text }

pub SameName is Shown {
  fn text(self) -> LogLine { "two trees would both be named {@name}" }
}

// Names each model after its tree's folder. If that doesn't tell them apart, every name takes as
// many of the folders above as are needed, so that eu/q80 and us/q80 become eu-q80 and us-q80.
pub fn model_names(paths: [Text]) -> List<Text> {
  folders = paths.map(path => folder_names(path))
  var depth = 1
  loop {
    names =
      folders.map(path => if path.is_empty() { "root" } else { path.last_items(depth).join("-") })
    repeated = first_repeat(names) else return names
    if folders.all(path => path.size <= depth) { fail SameName { name: repeated } }
    depth += 1
  }
}

fn folder_names(path: Str) -> List<Text> {
  var names = List<Text>()
  for name in path.split('/') {
    if name is not "" | "." | ".." { names.push(name) }
  }

  names
}

fn first_repeat(names: [Text]) -> Text? {
  var seen = Set<Text>()
  for name in names {
    if not seen.add(name) { return name }
  }

  none
}

expect model_names(["trees/q80/", "../q90", "/"]) == ["q80", "q90", "root"]
expect model_names(["eu/q80/fs", "us/q80/fs", "x"]) == ["eu-q80-fs", "us-q80-fs", "x"]
expect model_names(["q80", "./q80/"]) fails SameName { name: "q80" }
