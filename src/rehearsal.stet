// A run is rehearsed in memory before anything is written. Only this module can make a Stage, and
// it makes one only of writes that pass its checks.
part guarantees

import ./addresses { Address, Link, Root }
import ./atlas { Arrival, Atlas, Entry, Homes, Transition, arrives, walk }
import ./library { Library, chart, chart_file, is_entry_at, is_entry_in, link_in }
import ./markdown/syntax { Span }
import ./other_files { File }
import ./refusal { refuse }
import ./topics { Topic }

pub type Step =
  | clarify  // Links to a page that a new topic will take over are given their topic's file name.
  | create   // The new files are written. Topics refer to one another's old addresses.
  | link     // Now that they all exist, they're pointed at one another.
  | stub     // Stubs take the place of what was copied.
  | rewrite  // References and symbolic links are pointed at the new addresses.
  | retire   // Stubs that nothing needs are removed, and so are other files' old paths.

// A proposed new version of a topic or another file, or neither to remove it. It comes from the
// file `origin`. `meant` is what each of its references named there. `copies` are the files that
// now have what this version drops.
pub data Write {
  path: Text,
  topic: Topic? = none,
  file: File? = none,
  origin: Text,
  meant: List<Address?> = [],
  copies: List<Text> = [],
}

// For a version whose references are spelled as they were.
pub fn Write.in_place(library: Library, path: Str, take topic: Topic) -> Write {
  Write { path, origin: path, meant: library.targets(path, topic), topic }
}

// A topic's text, or another file, whose bytes stay on the disk.
pub type Contents = text(List<u8>) | other(File)

fn contents(topic: read Topic?, file: read File?) -> Contents? {
  if topic is some(found) { :text(found.text) } else { :other(try file) }
}

// A file's contents before and after a Write, which are none where there's no file.
pub data Change {
  path: Text,
  before: Contents?,
  after: Contents?,
  origin: Text,
  copies: List<Text>,
}

// Changes that may be made in any order, once the stage before is wholly on the disk.
pub type Stage {
  pub readonly step: Step,
  pub readonly changes: List<Change>,
  pub readonly trial: ProofOnly<Trial>,
}
  // **Every stage has passed its check,** and its changes are just the writes that were checked.
  claim @trial.has_passed() and @trial.is_made_by(@changes)

// What a stage was checked on. `writes` is keyed by path.
pub data Trial { before: Library, writes: Map<Text, Write>, after: Library, transition: Transition }

spec fn Trial.has_passed(self) -> Bool {
  is_written(@before, @writes, @after)
    and @before.is_charted_by(@transition.before)
    and @after.is_charted_by(@transition.after)
    and identical(@transition.published, @before.published)
    and has_landings(@transition.referenced, @transition.page_links, @before, @transition.before)
    and @transition.is_safe()
    and every path, write in @writes { keeps_meanings(@transition, @before.root, path, write) }
}

spec fn Trial.is_made_by(self, changes: [Change]) -> Bool {
  changes.size == @writes.size and every i, entry in @writes.entry_list() {
    changes[i].path == entry.key
      and changes[i].before == contents(@before.topics.get(entry.key), @before.files.get(entry.key))
      and changes[i].after == contents(entry.value.topic, entry.value.file)
  }
}

spec fn topic_after(before: Library, writes: Map<Text, Write>, path: Text) -> Topic? {
  if writes.get(path) is some(write) { write.topic } else { before.topics.get(path) }
}

spec fn file_after(before: Library, writes: Map<Text, Write>, path: Text) -> File? {
  if writes.get(path) is some(write) { write.file } else { before.files.get(path) }
}

spec fn is_written(before: Library, writes: Map<Text, Write>, after: Library) -> Bool {
  after.root == before.root
    and identical(after.published, before.published)
    and (every path: Text { after.topics.get(path) == topic_after(before, writes, path) })
    and every path: Text { after.files.get(path) == file_after(before, writes, path) }
}

// Whether the sets have the landing of every reference in the library, and every link to a page.
spec fn has_landings(
  landings: Set<Address>,
  page_links: Set<Link>,
  library: Library,
  atlas: Atlas,
) -> Bool {
  every path, topic in library.topics {
    every spelling in topic.references {
      if link_in(library.root, path, topic, spelling) is some(link) {
        is_listed(link, landings, page_links, atlas)
      }
    }
  }
}

spec fn is_listed(link: Link, landings: Set<Address>, page_links: Set<Link>, atlas: Atlas) -> Bool {
  landings.has(atlas.landing(atlas.target(link)))
    and (link.pages.is_empty() or page_links.has(link))
}

// Whether each reference in a write reaches what it was meant to, if that could be reached.
spec fn keeps_meanings(stage: Transition, root: Root, path: Text, write: Write) -> Bool {
  if write.topic is some(topic) {
    write.meant.size >= topic.references.size and every i, spelling in topic.references {
      if write.meant[i] is some(meant) and stage.before.arrival(stage.homes, meant) is some(at) {
        link_in(root, path, topic, spelling) is some(link) and stage.may_link(path, link, at)
      }
    }
  } else {
    true
  }
}

// `library` and `atlas` are as the stages so far would leave them.
pub type Rehearsal {
  pub readonly library: Library,
  pub readonly atlas: Atlas,
  pub readonly homes: Homes,
  pub readonly stages: List<Stage> = [],
}
  claim @library.is_charted_by(@atlas)

  // Each stage was checked on just what the one before it leaves.
  claim every i, stage in @stages {
    identical(stage.trial.after, @library_before(i + 1))
      and identical(stage.trial.transition.after, @atlas_before(i + 1))
      and identical(stage.trial.transition.homes, @homes)
  }

  claim has_no_loop(@atlas_before(0))
  claim every method { identical(@library_before(0), (old self).library_before(0)) }

// The library before the stage with this index, or after them all.
pub spec fn Rehearsal.library_before(self, index: Int) -> Library {
  if 0 <= index < @stages.size { @stages[index].trial.before } else { @library }
}

spec fn Rehearsal.atlas_before(self, index: Int) -> Atlas {
  if 0 <= index < @stages.size { @stages[index].trial.transition.before } else { @atlas }
}

spec fn has_no_loop(atlas: Atlas) -> Bool {
  every address: Address { not atlas.is_stub(walk(atlas, address, atlas.entries.size)) }
}

pub fn Rehearsal.new(take library: Library, take homes: Homes) -> Rehearsal {
  claim if succeeds { identical(result.library_before(0), old library) }

  atlas = library.atlas()
  for address, entry in atlas.entries {
    if entry is :stub(_) and atlas.is_stub(atlas.follow(address)) {
      fail refuse("the stubs from {address.label()} form a loop. Mend that first")
    }
  }

  Rehearsal { library, atlas, homes }
}

// Adds a stage, or refuses if any part of it could break a reference.
pub fn Rehearsal.add(edit self, step: Step, take proposed: List<Write>) {
  claim if fails { identical(self, old self) }

  if proposed.is_empty() { return }
  writes = by_path(proposed)
  (referenced, page_links) = @landings()
  transition = Transition {
    before: replace(edit @atlas, Atlas { entries: Map() }),
    after: atlas_after(@library, writes),
    homes: @homes,
    referenced,
    page_links,
    published: @library.published,
  }

  check_stage(transition, @library.root, writes) catch e {
    @atlas = take transition.before
    fail e
  }

  changes = changes_of(@library, writes)
  spec (before, checked) = (@library, writes)
  write_all(edit @library, writes)
  spec trial = Trial { before, writes: checked, after: @library, transition }
  @stages.push(Stage { step, changes, trial: proof_only(trial) })
  @atlas = take transition.after
}

// Where the library's references land, and those that may be a page's address.
pub fn Rehearsal.landings(self) -> (Set<Address>, Set<Link>) {
  claim has_landings(result.0, result.1, @library, @atlas)

  var landings = Set<Address>(), page_links = Set<Link>()
  for path, topic in @library.topics {
    invariant every done_path, done in @library.topics {
      _rest.has(done_path) or every spelling in done.references {
        if link_in(@library.root, done_path, done, spelling) is some(link) {
          is_listed(link, landings, page_links, @atlas)
        }
      }
    }

    spec (earlier, earlier_links) = (landings, page_links)
    for i, spelling in topic.references {
      invariant every address in earlier { landings.has(address) }
      invariant every link in earlier_links { page_links.has(link) }
      invariant every done in topic.references[..i] {
        if link_in(@library.root, path, topic, done) is some(link) {
          is_listed(link, landings, page_links, @atlas)
        }
      }

      link = link_in(@library.root, path, topic, spelling) else continue
      landings.add(@atlas.landing(@atlas.target(link)))
      if not link.pages.is_empty() { page_links.add(link) }
    }
  }

  (landings, page_links)
}

fn by_path(take proposed: List<Write>) -> Map<Text, Write> {
  var writes = Map<Text, Write>()
  for write in take proposed {
    if writes.has(write.path) { panic("a stage writes each topic once") }
    writes[write.path] = write
  }

  writes
}

spec fn is_entry_after(
  library: Library,
  writes: Map<Text, Write>,
  address: Address,
  entry: Entry?,
) -> Bool {
  path = address.path
  is_entry_at(
    library.root,
    topic_after(library, writes, path),
    file_after(library, writes, path),
    address,
    entry,
  )
}

fn atlas_after(library: Library, writes: Map<Text, Write>) -> Atlas {
  claim every address: Address {
    is_entry_after(library, writes, address, result.entries.get(address))
  }

  var entries = Map<Address, Entry>()
  for path, topic in library.topics {
    invariant every address: Address {
      if library.topics.get(address.path) is some(done)
          and not _rest.has(address.path)
          and not writes.has(address.path) {
        is_entry_in(library.root, done, address, entries.get(address))
      } else {
        not entries.has(address)
      }
    }

    if not writes.has(path) { chart(edit entries, library.root, path, topic) }
  }

  spec of_topics = entries
  for path, file in library.files {
    invariant every address: Address {
      if library.topics.has(address.path) or writes.has(address.path) or _rest.has(address.path) {
        entries.get(address) == of_topics.get(address)
      } else {
        is_entry_at(
          library.root,
          none,
          library.files.get(address.path),
          address,
          entries.get(address),
        )
      }
    }

    if library.topics.has(path) or writes.has(path) { continue }
    chart_file(edit entries, library.root, path, file)
  }

  for path, write in writes {
    invariant every address: Address {
      if _rest.has(address.path) {
        not entries.has(address)
      } else {
        is_entry_after(library, writes, address, entries.get(address))
      }
    }

    if write.topic is some(topic) {
      chart(edit entries, library.root, path, topic)
    } else if write.file is some(file) {
      chart_file(edit entries, library.root, path, file)
    }
  }

  Atlas { entries }
}

fn check_stage(stage: Transition, root: Root, writes: Map<Text, Write>) {
  claim if succeeds {
    stage.is_safe() and every path, write in writes { keeps_meanings(stage, root, path, write) }
  }

  for path, write in writes { check_references(stage, root, path, write) }
  if stage.harmed() is some(address) {
    fail refuse("{address.label()} would no longer lead to the same section")
  }
}

// Only references that work now have to go on working.
fn check_references(stage: Transition, root: Root, path: Text, write: Write) {
  claim if succeeds { keeps_meanings(stage, root, path, write) }

  topic = write.topic else return
  for i, spelling in topic.references {
    meant = write.meant[i] else continue
    at = stage.before.arrival(stage.homes, meant) else continue
    link = link_in(root, path, topic, spelling) else panic("a respelled reference names a file")

    // Most references stay as they are, and needn't be followed twice in the same atlas.
    if link.pages.is_empty()
        and link.file == meant
        and stage.after.arrival(stage.homes, meant) == at {
      continue
    }

    if not stage.may_link(path, link, at) {
      fail refuse("the reference in {path} to {at.home.label()} would break")
    }
  }
}

fn changes_of(library: Library, writes: Map<Text, Write>) -> List<Change> {
  writes.map((path, write) => Change {
    path,
    before: contents(library.topics.get(path), library.files.get(path)),
    after: contents(write.topic, write.file),
    origin: write.origin,
    copies: write.copies,
  })
}

// The topics are moved out of the writes, since copying them all is slow.
fn write_all(edit library: Library, take writes: Map<Text, Write>) {
  claim is_written(old library, old writes, library)

  paths = writes.keys()
  for i, path in paths {
    invariant every other, write in writes {
      paths[i..].has(other) and (old writes).get(other) == write
    }

    invariant every other: Text {
      library.topics.get(other)
        == if writes.has(other) {
          (old library).topics.get(other)
        } else {
          topic_after(old library, old writes, other)
        }
    }

    invariant every other: Text {
      library.files.get(other)
        == if writes.has(other) {
          (old library).files.get(other)
        } else {
          file_after(old library, old writes, other)
        }
    }

    write = writes.swap_remove(path) else panic("each key is listed once")
    match take write.file {
      some(file) => library.files[path] = file
      none => _ = library.files.swap_remove(path)
    }

    match take write.topic {
      some(topic) => library.topics[path] = topic
      none => _ = library.topics.swap_remove(path)
    }
  }
}
