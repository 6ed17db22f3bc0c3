// The command line of `layers`.
import cli
import io
import ./scan

// Surveys software trees, and proposes shared layers from which each can be rebuilt exactly.
data Options { command: Command }

type Command =
  | survey(tree: cli.File)  // list each entry of a tree

Options is cli.Cli { command as "COMMAND" }

fn run(command: Command) {
  match command {
    :survey(tree) => {
      found = scan.read_tree(tree.path())
      io.with_stdout(add => for entry in found { add("{entry.line()}\n") })
    }
  }
}

fn main() -> u8 {
  options = cli.read<Options>("layers") catch e { return cli.report(e) }
  run(options.command) catch e { return io.report(1, "layers: {e}") }
  0
}
