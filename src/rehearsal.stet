// A run is rehearsed in memory before anything is written. Only this module can make a Stage, and
// it makes one only of writes that pass its checks.
import ./addresses { Address }
import ./atlas { Arrival, Atlas, Homes, Transition }
import ./library { Library }
import ./refusal { refuse }
import ./topics { Topic }

pub type Step =
  | create   // The new topics are written, with references to the old addresses.
  | link     // Now that they all exist, they're pointed at one another.
  | stub     // Stubs take the place of what was copied.
  | rewrite  // References that go through a stub are pointed past it.
  | retire   // Stubs that nothing needs are removed.

// A proposed new version of a topic, or none to remove it. Its text comes from the topic `origin`.
// `meant` is what each of its references named there. `copies` are the topics that now have the
// text that this version drops.
pub data Write {
  path: Text,
  topic: Topic?,
  origin: Text,
  meant: List<Address?>,
  copies: List<Text> = [],
}

// For a version whose references are spelled as they were.
pub fn Write.in_place(library: Library, path: Str, take topic: Topic) -> Write {
  Write { path, origin: path, meant: library.targets(path, topic), topic }
}

// A file's contents before and after a Write, which are none where there's no file.
pub data Change {
  path: Text,
  before: List<u8>?,
  after: List<u8>?,
  origin: Text,
  copies: List<Text>,
}

// Changes that may be made in any order, once the stage before is wholly on the disk.
pub type Stage { pub readonly step: Step, pub readonly changes: List<Change> }

// `library` and `atlas` are as the stages so far would leave them.
pub type Rehearsal {
  pub readonly library: Library,
  pub readonly atlas: Atlas,
  pub readonly homes: Homes,
  pub readonly stages: List<Stage> = [],
}

pub fn Rehearsal.new(take library: Library, take homes: Homes) -> Rehearsal {
  atlas = library.atlas()
  for address, entry in atlas.entries {
    if entry is :stub(_) and atlas.is_stub(atlas.follow(address)) {
      fail refuse("the stubs from {address.label()} form a loop. Mend that first")
    }
  }

  Rehearsal { library, atlas, homes }
}

// Adds a stage, or refuses if any part of it could break a reference.
pub fn Rehearsal.add(edit self, step: Step, take writes: List<Write>) {
  if writes.is_empty() { return }

  var referenced = @landings(), changes = List<Change>(), links = List<Link>()
  for write in take writes {
    if write.topic is some(topic) { links.append(@links_of(write, topic)) }
    changes.push(Change {
      path: write.path,
      before: @library.topics.get(write.path)?.text,
      after: write.topic?.text,
      origin: write.origin,
      copies: write.copies,
    })

    match take write.topic {
      some(topic) => @library.topics[write.path] = topic
      none => _ = @library.topics.swap_remove(write.path)
    }
  }

  after = @library.atlas()
  for link in links {
    // A reference inside one file changes along with it, but any other file may still be old.
    is_local = link.target.path == link.from
    if after.arrival(@homes, link.target) != link.arrival
        or (not is_local and @atlas.arrival(@homes, link.target) != link.arrival) {
      fail refuse("the reference in {link.from} to {link.arrival.home.label()} would break")
    }

    referenced.add(link.target)
  }

  stage = Transition {
    before: replace(edit @atlas, Atlas { entries: Map() }),
    after,
    homes: @homes,
    referenced,
    published: @library.published,
  }

  if stage.harmed() is some(address) {
    fail refuse("{address.label()} would no longer lead to the same section")
  }

  @atlas = take stage.after
  @stages.push(Stage { step, changes })
}

// Where the library's references land.
pub fn Rehearsal.landings(self) -> Set<Address> {
  var landings = Set<Address>()
  for path, topic in @library.topics {
    for target in @library.targets(path, topic) {
      if target is some(address) { landings.add(@atlas.landing(address)) }
    }
  }

  landings
}

// A reference that's about to be written, and what it has to reach.
data Link { from: Text, target: Address, arrival: Arrival }

// Only references that work now have to go on working.
fn Rehearsal.links_of(self, write: Write, topic: Topic) -> List<Link> {
  var links = List<Link>()
  for i, target in @library.targets(write.path, topic) {
    meant = write.meant[i] else continue
    arrival = @atlas.arrival(@homes, meant) else continue
    links.push(Link {
      from: write.path,
      target: target else panic("a respelled reference names a file"),
      arrival,
    })
  }

  links
}
