// The stages for files that aren't topics. Each is given its new path first, and keeps the old one
// until nothing leads there any more. If something has to, a symbolic link is left as its stub.
import ./addresses { Address }
import ./library { Library }
import ./plan { Order }
import ./refusal { refuse }
import ./rehearsal { Rehearsal, Write }

// An order is finished if its stub is in place. Otherwise its file has to be able to move.
pub fn unfinished(library: Library, orders: [Order]) -> List<Order> {
  linked = linked_folders(library)
  orders.filter(order => {
    source = order.from.path
    if linked_file(library, source) == order.to { return false }

    // A reference by way of a link to a folder isn't rewritten, so it would break.
    for folder in addresses.folders_above(source) {
      if linked.get(folder) is some(alias) { fail refusal.has_alias(source, alias) }
    }

    match library.files.get(source) {
      some(:plain) => true
      some(_) => fail refuse("{source} isn't a plain file, so it can't move")
      none if library.folders.has(source) =>
        fail refuse("{source} isn't a file. To move a folder, end both paths with /")
      none => fail refuse("{source} isn't a file in the library")
    }
  })
}

// Returns a symbolic link for each folder that one leads to. One above the library counts for it.
fn linked_folders(library: Library) -> Map<Text, Text> {
  var linked = Map<Text, Text>()
  for path, file in library.files {
    if file is not :link(_) { continue }
    end = library.real_path(path) else continue
    if library.folders.has(end) { linked[end] = path }
    if end.split('/').all(name => name == "..") { linked[""] = path }
  }

  linked
}

// If there's a symbolic link at `path` that leads straight to a plain file, returns that file.
fn linked_file(library: Library, path: Str) -> Text? {
  :link(target) = (try library.files.get(path)) else return none
  if library.files.get(library.root.link_end(path, target)) is some(:link(_)) { return none }
  end = try library.real_path(path)
  if library.files.get(end) is some(:plain) { end } else { none }
}

// A file that's there already is taken as the copy. Only the disk can say whether it is one.
pub fn create(edit rehearsal: Rehearsal) {
  claim identical(rehearsal.library_before(0), (old rehearsal).library_before(0))

  var writes = List<Write>()
  for source in rehearsal.homes.files {
    path = home(rehearsal, source)
    if rehearsal.library.files.get(path) is some(existing) {
      if existing is :plain { continue }
      if linked_file(rehearsal.library, path) != source { fail refusal.not_plain(path) }
    }

    writes.push(Write { path, file: :plain, origin: source })
  }

  rehearsal.add(:create, writes)
}

// Returns the writes that point symbolic links at their files' new paths.
pub fn repointed(rehearsal: Rehearsal) -> List<Write> {
  rehearsal.library.files.filter_map((path, _) => {
    end = try linked_file(rehearsal.library, path)
    if rehearsal.homes.files.has(end) { some(link(path, home(rehearsal, end))) } else { none }
  })
}

// Leaves a stub at each old path that's published or `in_use`. Returns the removals of the others.
pub fn leave_stubs(edit rehearsal: Rehearsal, in_use: Set<Address>) -> List<Write> {
  var stubs = List<Write>(), removals = List<Write>()
  for path in rehearsal.homes.files {
    if in_use.has(Address { path }) or rehearsal.library.published.has(Address { path }) {
      stubs.push(link(path, home(rehearsal, path)))
    } else {
      removals.push(Write { path, origin: path, copies: [home(rehearsal, path)] })
    }
  }

  rehearsal.add(:stub, stubs)
  removals
}

fn link(path: Str, to: Text) -> Write {
  Write { path, file: :link(addresses.relative(path, to)), origin: path, copies: [to] }
}

fn home(rehearsal: Rehearsal, path: Str) -> Text { rehearsal.homes.of(Address { path }).path }
