// A run writes one round after another, until the move is finished or something stops it.
import io
import ./disk { LibraryFolder }
import ./journal { Journal }
import ./moving
import ./output { print }
import ./plan
import ./refusal { Refusal, refuse }
import ./rehearsal { Rehearsal }
import ./report
import ./rounds { Purpose, Round, check_published }

// A failure that left a journal behind.
pub data Unfinished { message: Text }

// `is_saved` says whether the journal has been saved, by this run or an earlier one.
type Run { journal: Journal, is_saved: Bool }

// A run takes two rounds, and one more each time that a writer adds a reference to an old address.
const max_rounds = 5

pub fn finish(path: Path, folder: LibraryFolder, take journal: Journal, is_saved: Bool) {
  var run = Run { journal, is_saved }
  run.write_rounds(path, folder) catch e {
    message = match e {
      Refusal(refused) => refused.message
      io.Error(failure) => failure.unquoted()
    }

    // If this fails too, the next run removes them, and it's the first failure that matters.
    if run.is_saved {
      folder.remove_drafts() catch _ {}
    }

    // A save that failed may still have left the journal.
    if run.is_saved or folder.may_have_journal() { fail Unfinished { message } }
    fail refuse(message)
  }
}

fn Run.write_rounds(edit self, path: Path, folder: LibraryFolder) {
  // **The journal comes first.** No topic is changed until the journal has been saved.
  claim before LibraryFolder.commit(_, _, _) { LibraryFolder.save_journal returned _ }

  // **A plan that's refused changes nothing,** since even the journal waits for all the checks.
  claim before LibraryFolder.save_journal(_, _) {
    moving.schedule returned _
      and LibraryFolder.check_paths returned _
      and LibraryFolder.models_for returned _
      and (old @is_saved or check_published returned _)
  }

  // **Nothing is written in a part of a library.** Each round looks for a list above it again.
  claim before LibraryFolder.save_journal(_, _) {
    LibraryFolder.check_whole.calls.size == LibraryFolder.save_journal.calls.size + 1
      and LibraryFolder.check_whole never failed
  }

  // The stages were rehearsed on the library as it was last read.
  claim before carry_out(_, rehearsal, _, _) {
    LibraryFolder.load.calls.size == carry_out.calls.size + 1
      and last LibraryFolder.load returned library
      and identical(rehearsal.library_before(0), library)
  }

  // **No stub is retired while a line of published.txt leads nowhere,** even in a resumed run.
  claim before carry_out(_, rehearsal, _, _) {
    check_published(library: rehearsal.library, atlas: rehearsal.atlas) returned _
  }

  claim if LibraryFolder.commit called { @is_saved }

  lines = plan.parse("plan", @journal.plan)
  for index in 0..max_rounds {
    invariant if LibraryFolder.commit called { @is_saved }

    purpose: Purpose = if @is_saved { :go_on } else { :begin }
    round = rounds.rehearse(path, folder, lines, edit @journal, purpose)
    @record(folder, round)
    if index == 0 { folder.remove_drafts() }

    carry_out(folder, round.rehearsal, round.folder_models, may_retire: round.is_last())
    if round.is_last() { return conclude(folder, round, @journal) }
  }

  fail refuse("references to the old addresses keep being added")
}

// Saves what a later run couldn't tell once the round has been written.
fn Run.record(edit self, folder: LibraryFolder, round: Round) {
  for path, model in round.folder_models { @journal.folder_models[path] = model }
  @journal.note(round.counts)
  if not round.rehearsal.stages.any(stage => stage.step is :stub) { @journal.is_placed = true }
  folder.save_journal(@journal)
  @is_saved = true
}

fn carry_out(
  folder: LibraryFolder,
  rehearsal: Rehearsal,
  models: Map<Text, Text>,
  may_retire: Bool,
) {
  // **Stages are written in the order that they were checked in,** and none is skipped.
  claim before LibraryFolder.commit(_, stage, _) {
    LibraryFolder.commit.calls.size < rehearsal.stages.size
      and identical(stage, rehearsal.stages[LibraryFolder.commit.calls.size])
      and LibraryFolder.commit never failed
  }

  claim if succeeds and may_retire { LibraryFolder.commit.calls.size == rehearsal.stages.size }

  for stage in rehearsal.stages {
    if stage.step is :retire and not may_retire { return }
    folder.commit(stage, models)
  }
}

// The journal goes last, so that `resume` does all of this again after a kill.
fn conclude(folder: LibraryFolder, last_round: Round, journal: Journal) {
  folder.limit_owners(journal.folder_models)
  folder.remove_empty(last_round.emptied_folders())
  print(report.lines(last_round.rehearsal.library, last_round.orders, journal.noted()))
  folder.remove_journal()
}
