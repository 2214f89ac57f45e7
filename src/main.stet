// The command line.
import cli
import io
import ./commands
import ./disk { LibraryFolder }
import ./editing
import ./refusal { Refusal }
import ./runs { Unfinished }
import ./topics { Topic }

// Apart from the journal, new folders' modes, and removing drafts and empty folders, all that's
// written is a rehearsal's stages.
claim never uses files except [
  files.read,
  disk.open_to_read,
  disk.open_to_edit,
  LibraryFolder.save_journal,
  LibraryFolder.remove_journal,
  LibraryFolder.remove_drafts,
  LibraryFolder.remove_empty,
  LibraryFolder.limit_owners,
  LibraryFolder.commit,
]

claim never uses LibraryFolder.commit except [runs.carry_out]
claim never uses runs.carry_out except [runs.Run.write_rounds]

// A topic's text either is read from the disk, or comes from an edit that leaves its code alone.
claim never uses Topic.parse except [LibraryFolder.load, editing.respell, editing.rearrange]

// Moves Markdown topics, their files and folders, splits topics, and keeps references working.
data Options { command: Command }

type Command =
  | check(library: cli.File)  // list the references that don't work
  | preview(library: cli.File, plan: cli.File)  // show what a plan would do, and change nothing
  | apply(library: cli.File, plan: cli.File)  // carry out a plan
  | resume(library: cli.File)  // finish a move that was stopped
  | abandon(library: cli.File)  // give up a move that was stopped, and leave the files as they are

Options is cli.Cli { command as "COMMAND" }

fn run(command: Command) -> u8 {
  match command {
    :check(library) => if not commands.check(library.path()) { return 1 }
    :preview(library, plan) => commands.preview(library.path(), io.read_text(plan.path()))
    :apply(library, plan) => commands.apply(library.path(), io.read_text(plan.path()))
    :resume(library) => commands.resume(library.path())
    :abandon(library) => commands.abandon(library.path())
  }

  0
}

fn complain(exit_code: u8, message: Str) -> u8 {
  io.print_error("topicmove: {message}")
  exit_code
}

fn main() -> u8 {
  // A run that has begun to write topics either finishes, or says that the move is unfinished.
  claim if LibraryFolder.commit called { result is 0 | 3 }

  options = cli.read<Options>("topicmove") catch e { return cli.report(e) }
  run(options.command) catch e {
    match e {
      Refusal(refused) => complain(1, refused.message)
      Unfinished(stopped) => complain(
        3,
        "{stopped.message}\nThe move is unfinished. Use `resume` to go on, or `abandon` to give it up.",
      )
      io.Error(failure) => complain(1, failure.unquoted())
    }
  }
}
