// Surveys the trees, and saves a plan for them as a new folder, which appears whole or not at all.
import file_trees { TreeWriter }
import io
import json
import system
import ./archive
import ./entries { Entry }
import ./manifest { Amount, Layer, Manifest, Model }
import ./names
import ./plan { Plan }
import ./report
import ./scan
import ./search

pub data InsideTree { model: Text }

pub InsideTree is Shown {
  fn text(self) -> LogLine { "the plan would be inside the tree of {@model}" }
}

// The plan is private to its owner, since an archive may hold files that only their owner could
// read.
const folder_options = system.TreeOptions {
  max_total_bytes: Size.largest(),
  max_entries: Size.largest(),
  allow_control_chars: true,
  mode: 0o600,
}

// Returns the plan's report. `models` has a name for each of `trees`.
pub fn create(out: Path, trees: [Path], models: [Text], layer_limit: Size) -> Text {
  require trees.size == models.size

  // Nothing is saved until `out` is known to be outside every tree.
  claim before file_trees.save_tree_with(saved_as, _, _) {
    every tree in trees { io.is_within(saved_as, tree) returned false }
  }

  for index, tree in trees {
    if io.is_within(out, tree) { fail InsideTree { model: models[index] } }
  }

  // The survey is slow, so it waits until `out` is known to be free.
  var summary = ""
  file_trees.save_tree_with(out, folder_options, folder => {
    scan.Scanned { survey, fingerprints } = scan.survey_trees(trees)
    folder.add_file("survey.txt", add => survey.each_line(models, add))

    plan = Plan.new(survey, search.choose_layers(survey, layer_limit))
    layers = add_layers(edit folder, plan, trees, models)
    described = Manifest {
      layers,
      models: add_remainders(edit folder, plan, trees, models, layers, fingerprints),
    }

    folder.add_file(manifest.file_name, add => add("{json.pretty(json.encode(described))}\n"))

    summary = report.describe(described, survey.unique_bytes())
    folder.add_file("report.txt", add => add(summary))
  })

  summary
}

fn add_layers(edit folder: TreeWriter, plan: Plan, trees: [Path], models: [Text]) -> List<Layer> {
  var layers = List<Layer>()
  for index, name in names.layer_names(plan.layers, models) {
    members = plan.layers[index].list()

    // Each of a layer's trees has all of its entries, so the first will do.
    contents =
      add_part(edit folder, manifest.layer_stem(name), trees[members[0]], plan.layer_entries(index))
    layers.push(Layer { name, models: members.map(tree => models[tree]), contents })
  }

  layers
}

fn add_remainders(
  edit folder: TreeWriter,
  plan: Plan,
  trees: [Path],
  models: [Text],
  layers: [Layer],
  fingerprints: [Text],
) -> List<Model> {
  var described = List<Model>()
  for tree, name in models {
    remainder = add_part(
      edit folder,
      manifest.remainder_stem(name),
      trees[tree],
      plan.remainder_entries(tree),
    )
    used = layers.filter(layer => layer.models.has(name)).map(layer => layer.name)
    described.push(Model { name, layers: used, remainder, fingerprint: fingerprints[tree] })
  }

  described
}

// Adds a layer or a remainder, with the files' bytes taken from `tree`.
fn add_part(edit folder: TreeWriter, stem: Str, tree: Path, part: [Entry]) -> Amount {
  top = io.Folder.open_to_read(tree)
  folder.add_file("{stem}.tar", add => archive.pack(top, part, add))
  folder.add_file("{stem}.txt", add => for entry in part { add("{entry.line()}\n") })
  Amount { entries: part.size, bytes: part.sum(entry => entry.bytes()) }
}
