// Surveys the trees, and saves a plan for them as a new folder, which appears whole or not at all.
import file_trees
import io
import json
import system
import ./archive
import ./manifest
import ./names
import ./parts
import ./report
import ./scan

pub data InsideTree { model: Text }

pub InsideTree is Shown {
  fn text(self) -> LogLine { "the plan would be inside the tree of {@model}" }
}

// The plan is private to its owner, since an archive may hold files that only their owner could
// read.
const folder_options = system.TreeOptions {
  max_total_bytes: Size.largest(),
  max_entries: Size.largest(),
  allow_control_chars: true,
  mode: 0o600,
}

// Returns the plan's report. `models` has a name for each of `trees`.
pub fn create(out: Path, trees: [Path], models: [Text], layer_limit: Size) -> Text {
  require trees.size == models.size
  proved require names.are_distinct(models)

  // Nothing is saved until `out` is known to be outside every tree.
  claim before file_trees.save_tree_with(saved_as, _, _) {
    every tree in trees { io.is_within(saved_as, tree) returned false }
  }

  // Nothing below a tree's top is read but by `read_tree` and `pack`, which follow no link.
  claim never uses files except [
    io.is_within,
    io.Folder.open_to_read,
    scan.read_tree,
    archive.pack,
    file_trees.save_tree_with,
    file_trees.TreeWriter.add_file,
  ]

  for index, tree in trees {
    if io.is_within(out, tree) { fail InsideTree { model: models[index] } }
  }

  // The survey is slow, so it waits until `out` is known to be free.
  var summary = ""
  file_trees.save_tree_with(out, folder_options, folder => {
    scanned = scan.survey_trees(trees)
    folder.add_file("survey.txt", add => scanned.survey.each_line(models, add))

    described = parts.add_all(edit folder, scanned, trees, models, layer_limit)
    folder.add_file(manifest.file_name, add => add("{json.pretty(json.encode(described))}\n"))

    summary = report.describe(described, scanned.survey.unique_bytes())
    folder.add_file("report.txt", add => add(summary))
  })

  summary
}
