// The command line.
import cli
import io
import printf
import system
import ./audit
import ./disk
import ./refusal { Refusal }

// Moves and splits Markdown topics, and keeps the references between them working.
data Options { command: Command }

type Command =
  | check(library: cli.File)  // list the references that don't work

Options is cli.Cli { command as "COMMAND" }

fn print(lines: [Text]) {
  io.write_stdout(lines.map(line => "{printf.replace_control_chars(line)}\n").join(""))
}

fn check(library: Path) -> u8 {
  found = audit.audit(disk.open_to_read(library).load())
  print(found.lines())
  if found.problems.is_empty() { 0 } else { 1 }
}

fn run(command: Command) -> u8 {
  match command {
    :check(library) => check(library.path())
  }
}

fn complain(exit_code: u8, message: Str) -> u8 {
  io.print_error("topicmove: {message}")
  exit_code
}

fn main() -> u8 {
  options = cli.read<Options>("topicmove") catch e { return cli.report(e) }
  run(options.command) catch e {
    match e {
      Refusal(refused) => complain(1, refused.message)
      io.Error(failure) => complain(1, failure.unquoted())
    }
  }
}
