// The command line of `layers`.
import cli
import cores
import io
import ./names
import ./scan
import ./survey { Survey }

// Surveys software trees, and proposes shared layers from which each can be rebuilt exactly.
data Options { command: Command }

type Command =
  | survey(trees: Trees)  // list each entry, with the trees that have it

type Trees = List<cli.File> where it.size > 0

Options is cli.Cli { command as "COMMAND" }

// A path such as "." doesn't spell out its folder's name, so the disk is asked for that.
fn spelled_out(tree: cli.File) -> Text {
  last_name = tree.text().split('/').filter(name => name != "").last()
  if last_name is some("." | "..") { io.real_path(tree.path()) } else { tree.text() }
}

fn model_names(trees: [cli.File]) -> List<Text> {
  names.model_names(trees.map(tree => spelled_out(tree)))
}

fn survey_trees(paths: [Path]) -> Survey {
  cores.fold(
    paths,
    :in_order,
    Survey.new(),
    path => scan.read_tree(path),
    (edit survey, take found) => survey.add_tree(found),
  )
}

fn print_survey(trees: [cli.File]) {
  models = model_names(trees)
  survey = survey_trees(trees.map(tree => tree.path()))
  io.with_stdout(add => survey.each_line(models, add))
}

fn run(command: Command) {
  match command {
    :survey(trees) => print_survey(trees)
  }
}

fn main() -> u8 {
  options = cli.read<Options>("layers") catch e { return cli.report(e) }
  run(options.command) catch e { return io.report(1, "layers: {e}") }
  0
}
