// All the topics, as they are in memory, and the names of the other files.
import ./addresses { Address, Link, Root }
import ./atlas { Atlas, Entry }
import ./markdown/syntax { Span }
import ./other_files { File }
import ./published { Published }
import ./topics { Topic }
import ./wordings { Wording }

// `topics` and `files` are keyed by path. `folders` are those that were there when it was read.
pub data Library {
  root: Root,
  topics: Map<Text, Topic>,
  files: Map<Text, File> = Map(),
  folders: Set<Text> = Set(),
  published: Published,
}

pub fn Library.has(self, path: Str) -> Bool { @topics.has(path) or @files.has(path) }

pub fn Library.paths(self) -> List<Text> { @topics.keys() + @files.keys() }

// Follows the symbolic links in a path, as far as one that's known to loop.
pub fn Library.real_path(self, path: Str) -> Text? {
  if @files.get(path) is some(:plain) { return Text(path) }
  other_files.real_path(@root, path, at => @file(at))
}

pub fn Library.file(self, path: Str) -> File? { copy (try @files.get(path)) }

// Returns the address that's spelled at this place in a topic.
pub fn Library.target(self, path: Str, spelling: Span) -> Address? {
  link_in(@root, path, @topics[path], spelling).map(link => @resolve(link))
}

// Returns what each of a topic's references would name, if it were at `path`.
pub fn Library.targets(self, path: Str, topic: Topic) -> List<Address?> {
  topic.references.map(
    spelling => link_in(@root, path, topic, spelling).map(link => @resolve(link))
  )
}

fn Library.resolve(self, link: Link) -> Address { link.target(path => @has(path)) }

pub fn link_in(root: Root, path: Str, topic: Topic, spelling: Span) -> Link? {
  root.link(path, spelling.of(topic.text))
}

// A stub always gives its topic's file name.
pub fn target_in(root: Root, path: Str, topic: Topic, spelling: Span) -> Address? {
  root.target(path, spelling.of(topic.text))
}

// Whether this is the entry that a topic has for one of its addresses. It depends on no other file.
pub spec fn is_entry_in(root: Root, topic: Topic, address: Address, entry: Entry?) -> Bool {
  anchor = address.anchor
  if anchor != "" and topic.sections.last_where(each => each.anchor == anchor) is some(section) {
    entry is some(:section(opening)) and opening == section.heading.wording
  } else if anchor != "" and topic.html_anchors.any(each => each.name == anchor) {
    entry is some(:section(opening)) and opening == Wording {}
  } else if topic.stubs.last_where(each => each.anchor == anchor) is some(stub) {
    entry is some(:stub(next)) and target_in(root, address.path, topic, stub.spelling) == next
  } else if anchor == "" {
    entry is some(:section(opening)) and opening == topic.opening_wording
  } else {
    entry is none
  }
}

// The same for whatever is at the address's path, if anything.
pub spec fn is_entry_at(
  root: Root,
  topic: Topic?,
  file: File?,
  address: Address,
  entry: Entry?,
) -> Bool {
  if topic is some(found) {
    is_entry_in(root, found, address, entry)
  } else if file is some(other) and address.anchor == "" {
    entry == other.entry(root, address.path)
  } else {
    entry is none
  }
}

// Whether the atlas has the library's tops, anchors, stubs and other files, and nothing else.
pub spec fn Library.is_charted_by(self, atlas: Atlas) -> Bool {
  every address: Address {
    is_entry_at(
      @root,
      @topics.get(address.path),
      @files.get(address.path),
      address,
      atlas.entries.get(address),
    )
  }
}

pub fn Library.atlas(self) -> Atlas {
  claim @is_charted_by(result)

  var entries = Map<Address, Entry>()
  for path, topic in @topics {
    invariant every address: Address {
      if @topics.get(address.path) is some(done) and not _rest.has(address.path) {
        is_entry_in(@root, done, address, entries.get(address))
      } else {
        not entries.has(address)
      }
    }

    chart(edit entries, @root, path, topic)
  }

  spec of_topics = entries
  for path, file in @files {
    invariant every address: Address {
      if @topics.has(address.path) or _rest.has(address.path) {
        entries.get(address) == of_topics.get(address)
      } else {
        is_entry_at(@root, none, @files.get(address.path), address, entries.get(address))
      }
    }

    if not @topics.has(path) { chart_file(edit entries, @root, path, file) }
  }

  Atlas { entries }
}

// Adds another file's entry, if it has one.
pub fn chart_file(edit entries: Map<Address, Entry>, root: Root, path: Str, file: File) {
  proved require every address: Address { address.path != path or not entries.has(address) }
  claim every address: Address {
    if address.path == path {
      is_entry_at(root, none, file, address, entries.get(address))
    } else {
      entries.get(address) == (old entries).get(address)
    }
  }

  if file.entry(root, path) is some(entry) { entries[Address { path }] = entry }
}

// Adds a topic's entries.
pub fn chart(edit entries: Map<Address, Entry>, root: Root, path: Str, topic: Topic) {
  proved require every address: Address { address.path != path or not entries.has(address) }
  claim every address: Address {
    if address.path == path {
      is_entry_in(root, topic, address, entries.get(address))
    } else {
      entries.get(address) == (old entries).get(address)
    }
  }

  entries[Address { path }] = :section(topic.opening_wording)
  for i, stub in topic.stubs {
    invariant every address: Address {
      if address.path != path {
        entries.get(address) == (old entries).get(address)
      } else if topic.stubs[..i].last_where(each => each.anchor == address.anchor) is some(last) {
        entries.get(address) is some(:stub(next))
          and target_in(root, path, topic, last.spelling) == next
      } else if address.anchor == "" {
        entries.get(address) is some(:section(opening)) and opening == topic.opening_wording
      } else {
        not entries.has(address)
      }
    }

    target = target_in(root, path, topic, stub.spelling) else panic("a stub names a file")
    entries[Address { path, anchor: stub.anchor }] = :stub(target)
  }

  // If a writer has reused a stub's anchor, it names their section.
  spec with_stubs = entries
  for i, anchor in topic.html_anchors {
    invariant every address: Address {
      if address.path == path
          and address.anchor != ""
          and topic.html_anchors[..i].any(each => each.name == address.anchor) {
        entries.get(address) is some(:section(opening)) and opening == Wording {}
      } else {
        entries.get(address) == with_stubs.get(address)
      }
    }

    if not anchor.name.is_empty() {
      entries[Address { path, anchor: anchor.name }] = :section(Wording {})
    }
  }

  spec with_anchors = entries
  for i, section in topic.sections {
    invariant every address: Address {
      if address.path == path
          and address.anchor != ""
          and topic.sections[..i].last_where(each => each.anchor == address.anchor) is some(last) {
        entries.get(address) is some(:section(opening)) and opening == last.heading.wording
      } else {
        entries.get(address) == with_anchors.get(address)
      }
    }

    if section.anchor.is_empty() { continue }
    entries[Address { path, anchor: section.anchor }] = :section(section.heading.wording)
  }
}
