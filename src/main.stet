// The command line of `layers`.
import cli
import error
import file_trees
import io
import ./names
import ./parts
import ./plan_folder
import ./rebuild
import ./scan

// Saving a plan's new folder is the only change that's ever made to the disk.
claim never uses files except [
  files.read,
  file_trees.save_tree_with,
  file_trees.TreeWriter.add_file,
]

// That folder never takes the place of another, even an empty one.
claim before file_trees.save_tree_with(_, options, _) {
  not options.replace_target and not options.allow_empty_target
}

// Nobody but the plan's owner is given any permission on it.
claim before file_trees.save_tree_with(_, options, _) { options.mode == 0o600 }
claim before file_trees.TreeWriter.add_file(_, _, mode, _) { mode is none }

// Surveys software trees, and proposes shared layers from which each can be rebuilt exactly.
data Options { command: Command }

type Command =
  | survey(trees: Trees)  // list each entry, with the trees that have it
  | plan(trees: Trees, PlanOptions)  // propose layers, and save them with each model's remainder
  | rebuild(plan: cli.File, model: Text)  // print a model's whole tree as a tar archive

data PlanOptions {
  out: cli.File,     // the folder to create
  layers: Size = 8,  // the most layers to propose
}

type Trees = List<cli.File> where it.size > 0

Options is cli.Cli { command as "COMMAND" }
PlanOptions is cli.Cli { out as "-o --out PLAN", layers as "-n --layers" }

// A path such as "." doesn't spell out its folder's name, so the disk is asked for that.
fn spelled_out(tree: cli.File) -> Text {
  last_name = tree.text().split('/').filter(name => name != "").last()
  if last_name is some("." | "..") { io.real_path(tree.path()) } else { tree.text() }
}

fn model_names(trees: [cli.File]) -> List<Text> {
  names.model_names(trees.map(tree => spelled_out(tree))) catch names.SameName(clash) {
    // What was typed may be too little to tell the trees apart, as with rootfs and ../rootfs.
    names.model_names(trees.map(tree => io.real_path(tree.path()))) catch names.SameName(_) {
      fail clash
    }
  }
}

fn print_survey(trees: [cli.File]) {
  models = model_names(trees)
  survey = scan.survey_trees(trees.map(tree => tree.path())).survey
  io.with_stdout(add => survey.each_line(models, add))
}

fn make_plan(trees: [cli.File], options: PlanOptions) {
  paths = trees.map(tree => tree.path())
  report = plan_folder.create(options.out.path(), paths, model_names(trees), options.layers)
  io.with_stdout(add => add(report))
}

fn print_tree(plan: cli.File, model: Str) {
  if Terminal.is_terminal(:output) {
    fail error.other("rebuild prints a tar archive, so send it to a file or to tar")
  }

  io.with_stdout(add => rebuild.write_tree(plan.path(), model, add))
}

fn run(command: Command) {
  // `survey` and `rebuild` save nothing.
  claim if command is not :plan(..) { file_trees.save_tree_with never called }

  // The limit that a plan keeps to is the one on the command line.
  claim before parts.add_all(_, _, _, _, limit) {
    command is :plan(_, options) and limit == options.layers
  }

  match command {
    :survey(trees) => print_survey(trees)
    :plan(trees, options) => make_plan(trees, options)
    :rebuild(plan, model) => print_tree(plan, model)
  }
}

fn main() -> u8 {
  options = cli.read<Options>("layers") catch e { return cli.report(e) }
  run(options.command) catch e { return io.report(1, "layers: {e}") }
  0
}
