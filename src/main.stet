// The command line.
import cli
import io
import ./commands
import ./refusal { Refusal }

// Moves and splits Markdown topics, and keeps the references between them working.
data Options { command: Command }

type Command =
  | check(library: cli.File)                    // list the references that don't work
  | preview(library: cli.File, plan: cli.File)  // show what a plan would do, and change nothing

Options is cli.Cli { command as "COMMAND" }

fn run(command: Command) -> u8 {
  match command {
    :check(library) => if not commands.check(library.path()) { return 1 }
    :preview(library, plan) => commands.preview(library.path(), io.read_text(plan.path()))
  }

  0
}

fn complain(exit_code: u8, message: Str) -> u8 {
  io.print_error("topicmove: {message}")
  exit_code
}

fn main() -> u8 {
  options = cli.read<Options>("topicmove") catch e { return cli.report(e) }
  run(options.command) catch e {
    match e {
      Refusal(refused) => complain(1, refused.message)
      io.Error(failure) => complain(1, failure.unquoted())
    }
  }
}
