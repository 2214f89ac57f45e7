// What each command does.
import ./addresses { Address }
import ./audit
import ./disk { LibraryFolder }
import ./folders
import ./journal { Journal }
import ./library { Library }
import ./moving
import ./output { print }
import ./plan { Order }
import ./refusal { Refusal, refuse }
import ./report
import ./rounds
import ./runs { Unfinished }

// Returns whether everything works.
pub fn check(path: Path) -> Bool {
  claim never uses files except [files.read, disk.open_to_read]

  found = audit.audit(disk.open_to_read(path).load())
  print(found.lines())
  found.problems.is_empty()
}

// Prints every write that the plan calls for, and the report that it would end with.
pub fn preview(path: Path, plan_text: Str) {
  claim never uses files except [files.read, disk.open_to_read]

  lines = plan.parse("plan", plan_text)
  folder = disk.open_to_read(path)
  if unfinished_move(path, folder) is not none {
    fail Unfinished { message: "an earlier run was stopped" }
  }

  var journal = Journal { plan: plan_text }
  round = rounds.rehearse(path, folder, lines, edit journal, :preview)
  for stage in round.rehearsal.stages {
    print(stage.changes.map(change => "{stage.step.name} {change.path}").sorted())
  }

  print(round.emptied_folders().map(name => "remove {name}/"))
  print(report.lines(round.rehearsal.library, round.orders, round.counts))
}

// Applying the plan of an unfinished move resumes it.
pub fn apply(path: Path, plan_text: Str) {
  folder = disk.open_to_edit(path)
  earlier = unfinished_move(path, folder)
  if earlier is some(journal) and journal.plan != plan_text {
    fail Unfinished { message: "an earlier run had another plan" }
  }

  runs.finish(path, folder, earlier else Journal { plan: plan_text }, is_saved: earlier is not none)
}

pub fn resume(path: Path) {
  folder = disk.open_to_edit(path)
  runs.finish(path, folder, folder.journal() else fail nothing_unfinished(), is_saved: true)
}

// The library reads correctly at every step, so giving up only takes forgetting the plan.
pub fn abandon(path: Path) {
  folder = disk.open_to_edit(path)
  journal = folder.journal() else fail nothing_unfinished()
  library = folder.load()
  atlas = library.atlas()
  lines = plan.parse("plan", journal.plan)
  orders = journal.orders_left(folders.expand(lines, journal.folder_contents), library)
  copies = orders.filter(
    order => not order.is_folder
      and not atlas.is_stub(order.from)
      and atlas.is_section(Address { path: order.to })
  )
  are_unedited = can_go_on(library, orders)
  print(copies.map(order => if is_copy(folder, order, are_unedited) {
    "{order.to} is left as a copy of {order.from.label()}"
  } else {
    "{order.to} is left, and may have text that {order.from.label()} doesn't"
  }))

  folder.remove_drafts()
  folder.remove_journal()
}

// A file that can't be compared with its source isn't called a copy.
fn is_copy(folder: LibraryFolder, order: Order, are_topics_unedited: Bool) -> Bool {
  if order.kind() is not :file { return are_topics_unedited }
  folder.has_same_bytes(order.from.path, order.to) catch _ { false }
}

// A move can only go on while each topic that it has created is still just a copy.
fn can_go_on(take library: Library, orders: [Order]) -> Bool {
  _ = moving.schedule(library, orders) catch _ { return false }
  true
}

// A part of a library is refused first, since a move that's unfinished there can't go on.
fn unfinished_move(path: Path, folder: LibraryFolder) -> Journal? {
  folder.check_whole(path)
  folder.journal()
}

fn nothing_unfinished() -> Refusal { refuse("no move is unfinished") }
