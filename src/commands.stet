// What each command does.
import io
import printf
import ./addresses { Address }
import ./atlas { Atlas }
import ./audit
import ./disk { LibraryFolder }
import ./folders
import ./journal { Journal }
import ./library { Library }
import ./moving
import ./plan { Order }
import ./refusal { Refusal, refuse }
import ./rehearsal { Rehearsal }
import ./report

// Returns whether everything works.
pub fn check(path: Path) -> Bool {
  claim never uses files except [files.read, disk.open_to_read]

  found = audit.audit(disk.open_to_read(path).load())
  print(found.lines())
  found.problems.is_empty()
}

// Prints every write that the plan calls for, and the report that it would end with.
pub fn preview(path: Path, plan_text: Str) {
  claim never uses files except [files.read, disk.open_to_read]

  lines = plan.parse("plan", plan_text)
  folder = disk.open_to_read(path)
  folder.check_whole(path)
  if folder.journal() is not none { fail Unfinished { message: "an earlier run was stopped" } }
  library = folder.load()
  check_published(library, library.atlas())
  orders = folders.expand(lines, folders.contents(library, lines))
  below = folder.published_below(library)
  schedule = moving.schedule(library, orders)
  check_kept(below, schedule.rehearsal)
  folder.check_paths(schedule.rehearsal.stages, schedule.rehearsal.library)
  _ = folder.models_for(folders.origins(schedule.rehearsal.library, orders))

  for stage in schedule.rehearsal.stages {
    print(stage.changes.map(change => "{stage.step.name} {change.path}").sorted())
  }

  print(folders.emptied(schedule.rehearsal.library, orders).map(name => "remove {name}/"))
  print(report.lines(schedule.rehearsal.library, orders, schedule.counts))
}

// A failure that left a journal behind.
pub data Unfinished { message: Text }

// Applying the plan of an unfinished move resumes it.
pub fn apply(path: Path, plan_text: Str) {
  folder = disk.open_to_edit(path)
  folder.check_whole(path)
  earlier = folder.journal()
  if earlier is some(journal) and journal.plan != plan_text {
    fail Unfinished { message: "an earlier run had another plan" }
  }

  finish(path, folder, earlier else Journal { plan: plan_text }, is_saved: earlier is not none)
}

pub fn resume(path: Path) {
  folder = disk.open_to_edit(path)
  finish(path, folder, folder.journal() else fail nothing_unfinished(), is_saved: true)
}

// The library reads correctly at every step, so giving up only takes forgetting the plan.
pub fn abandon(path: Path) {
  folder = disk.open_to_edit(path)
  journal = folder.journal() else fail nothing_unfinished()
  library = folder.load()
  atlas = library.atlas()
  orders = orders_left(journal, library)
  copies = orders.filter(
    order => not order.is_folder
      and not atlas.is_stub(order.from)
      and atlas.is_section(Address { path: order.to })
  )
  are_unedited = can_go_on(library, orders)
  print(copies.map(order => if is_copy(folder, order, are_unedited) {
    "{order.to} is left as a copy of {order.from.label()}"
  } else {
    "{order.to} is left, and may have text that {order.from.label()} doesn't"
  }))

  folder.remove_drafts()
  folder.remove_journal()
}

// A file that can't be compared with its source isn't called a copy.
fn is_copy(folder: LibraryFolder, order: Order, are_topics_unedited: Bool) -> Bool {
  if order.kind() is not :file { return are_topics_unedited }
  folder.has_same_bytes(order.from.path, order.to) catch _ { false }
}

// A move can only go on while each topic that it has created is still just a copy.
fn can_go_on(take library: Library, orders: [Order]) -> Bool {
  _ = moving.schedule(library, orders) catch _ { return false }
  true
}

fn nothing_unfinished() -> Refusal { refuse("no move is unfinished") }

fn all_orders(journal: Journal) -> List<Order> {
  folders.expand(plan.parse("plan", journal.plan), journal.folder_contents)
}

// Once the topics are placed, a file that's no longer at its old path has been moved too.
fn orders_left(journal: Journal, library: Library) -> List<Order> {
  all_orders(journal).filter(order => {
    not journal.is_placed or order.is_folder or library.files.get(order.from.path) is some(:plain)
  })
}

fn finish(path: Path, folder: LibraryFolder, take journal: Journal, is_saved: Bool) {
  var run = Run { journal, is_saved }
  run.finish(path, folder) catch e {
    message = match e {
      Refusal(refused) => refused.message
      io.Error(failure) => failure.unquoted()
    }

    // If this fails too, the next run removes them, and it's the first failure that matters.
    if run.is_saved {
      folder.remove_drafts() catch _ {}
    }

    // A save that failed may still have left the journal.
    if run.is_saved or folder.may_have_journal() { fail Unfinished { message } }
    fail refuse(message)
  }
}

// `is_saved` says whether the journal has been saved, by this run or an earlier one.
type Run { journal: Journal, is_saved: Bool }

// A run takes two rounds, and one more each time that a writer adds a reference to an old address.
const max_rounds = 5

// Stubs are only retired by a round that found nothing else to do. So the library has been read
// again since the references were rewritten, and any that were added meanwhile have been seen.
fn Run.finish(edit self, path: Path, folder: LibraryFolder) {
  // **The journal comes first.** No topic is changed until the journal has been saved.
  claim before LibraryFolder.commit(_, _, _) { LibraryFolder.save_journal returned _ }

  // **A plan that's refused changes nothing,** since even the journal waits for all the checks.
  claim before LibraryFolder.save_journal(_, _) {
    moving.schedule returned _
      and LibraryFolder.check_paths returned _
      and LibraryFolder.models_for returned _
      and (old @is_saved or check_published returned _)
  }

  // **Nothing is written in a part of a library.** Each round looks for a list above it again.
  claim before LibraryFolder.save_journal(_, _) {
    LibraryFolder.check_whole.calls.size == LibraryFolder.save_journal.calls.size + 1
      and LibraryFolder.check_whole never failed
  }

  // The stages were rehearsed on the library as it was last read.
  claim before carry_out(_, rehearsal, _, _) {
    LibraryFolder.load.calls.size == carry_out.calls.size + 1
      and last LibraryFolder.load returned library
      and identical(rehearsal.library_before(0), library)
  }

  // **No stub is retired while a line of published.txt leads nowhere,** even in a resumed run.
  claim before carry_out(_, rehearsal, _, _) {
    check_published(library: rehearsal.library, atlas: rehearsal.atlas) returned _
  }

  claim if LibraryFolder.commit called { @is_saved }

  lines = plan.parse("plan", @journal.plan)
  for round in 0..max_rounds {
    invariant if LibraryFolder.commit called { @is_saved }

    folder.check_whole(path)
    library = folder.load()
    if not @is_saved {
      check_published(library, library.atlas())
      @journal.folder_contents = folders.contents(library, lines)
    }

    below = folder.published_below(library)
    schedule = moving.schedule(library, orders_left(@journal, library))
    check_kept(below, schedule.rehearsal)

    // The list may have changed since the move began. An address may also lack its topic just now,
    // if that was a copy which had to be removed, so this goes by what the round will leave.
    check_published(schedule.rehearsal.library, schedule.rehearsal.atlas)
    stages = schedule.rehearsal.stages
    folder.check_paths(stages, schedule.rehearsal.library)
    models = folder.models_for(folders.origins(schedule.rehearsal.library, all_orders(@journal)))

    for place, model in models { @journal.folder_models[place] = model }
    @journal.note(schedule.counts)
    if not stages.any(stage => stage.step is :stub) { @journal.is_placed = true }
    folder.save_journal(@journal)
    @is_saved = true
    if round == 0 { folder.remove_drafts() }

    is_last = stages.all(stage => stage.step is :retire)
    carry_out(folder, schedule.rehearsal, models, may_retire: is_last)
    if is_last {
      folder.limit_owners(@journal.folder_models)
      folder.remove_empty(folders.emptied(schedule.rehearsal.library, lines))
      print(report.lines(schedule.rehearsal.library, all_orders(@journal), @journal.noted()))
      return folder.remove_journal()
    }
  }

  fail refuse("references to the old addresses keep being added")
}

fn carry_out(
  folder: LibraryFolder,
  rehearsal: Rehearsal,
  models: Map<Text, Text>,
  may_retire: Bool,
) {
  // **Stages are written in the order that they were checked in,** and none is skipped.
  claim before LibraryFolder.commit(_, stage, _) {
    LibraryFolder.commit.calls.size < rehearsal.stages.size
      and identical(stage, rehearsal.stages[LibraryFolder.commit.calls.size])
      and LibraryFolder.commit never failed
  }

  claim if succeeds and may_retire { LibraryFolder.commit.calls.size == rehearsal.stages.size }

  for stage in rehearsal.stages {
    if stage.step is :retire and not may_retire { return }
    folder.commit(stage, models)
  }
}

fn check_published(library: Library, atlas: Atlas) {
  problems = audit.published_problems(library, atlas)
  if problems.first() is some(problem) { fail refuse(problem) }
}

// A list that the plan moves is just another file.
fn check_kept(published_below: Map<Address, Text>, rehearsal: Rehearsal) {
  for address, list in published_below {
    if rehearsal.library.has(list) and not rehearsal.atlas.entries.has(address) {
      fail refuse(
        "{list} publishes {address.label()}. Give the folder that holds it as the library"
      )
    }
  }
}

fn print(lines: [Text]) {
  io.write_stdout(lines.map(line => "{printf.replace_control_chars(line)}\n").join(""))
}
