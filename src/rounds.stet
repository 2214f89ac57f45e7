// A round reads the library, and rehearses all that's left of a move. Every check of a plan is made
// here, so that `preview`, `apply` and `resume` share them. Nothing here writes.
import ./addresses { Address }
import ./atlas { Atlas }
import ./audit
import ./counting { Counts }
import ./disk { LibraryFolder }
import ./folders
import ./journal { Journal }
import ./library { Library }
import ./moving { Schedule }
import ./plan { Order }
import ./refusal { refuse }
import ./rehearsal { Rehearsal }

// What a round is for. Its checks differ in no other way than by these columns.
pub table Purpose | is_new_move: Bool | will_be_written: Bool {
  preview         | true              | false
  begin           | true              | true
  go_on           | false             | true
}

// `orders` are all of the move's, even those that are done. `folder_models` has, for each folder
// that the round makes in place of another, the one whose permissions it takes.
pub data Round {
  orders: List<Order>,
  rehearsal: Rehearsal,
  counts: Counts,
  folder_models: Map<Text, Text>,
}

// `folder` was opened by `path`, and `lines` are the journal's plan. A new move's journal is told
// what its folders hold.
pub fn rehearse(
  path: Path,
  folder: LibraryFolder,
  lines: [Order],
  edit journal: Journal,
  purpose: Purpose,
) -> Round {
  folder.check_whole(path)
  library = folder.load()

  // Later on, a published address may lack its topic, if that was a copy which had to be removed.
  if purpose.is_new_move {
    check_published(library, library.atlas())
    journal.folder_contents = folders.contents(library, lines)
  }

  below = folder.published_below(library)
  orders = folders.expand(lines, journal.folder_contents)
  Schedule { rehearsal, counts } = moving.schedule(library, journal.orders_left(orders, library))
  check_kept(below, rehearsal)

  // The list may have changed since the move began, and a retired stub can't be brought back.
  if purpose.will_be_written { check_published(rehearsal.library, rehearsal.atlas) }

  folder.check_paths(rehearsal.stages, rehearsal.library)
  folder_models = folder.models_for(folders.origins(rehearsal.library, orders))
  Round { orders, rehearsal, counts, folder_models }
}

// Stubs are only retired by a round that found nothing else to do. So the library has been read
// again since the references were rewritten, and any that were added meanwhile have been seen.
pub fn Round.is_last(self) -> Bool { @rehearsal.stages.all(stage => stage.step is :retire) }

pub fn Round.emptied_folders(self) -> List<Text> { folders.emptied(@rehearsal.library, @orders) }

pub fn check_published(library: Library, atlas: Atlas) {
  problems = audit.published_problems(library, atlas)
  if problems.first() is some(problem) { fail refuse(problem) }
}

// A list that the plan moves is just another file.
fn check_kept(published_below: Map<Address, Text>, rehearsal: Rehearsal) {
  for address, list in published_below {
    if rehearsal.library.has(list) and not rehearsal.atlas.entries.has(address) {
      fail refuse(
        "{list} publishes {address.label()}. Give the folder that holds it as the library"
      )
    }
  }
}
