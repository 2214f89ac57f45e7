// All the topics, as they are in memory.
import ./addresses { Address, Root }
import ./atlas { Atlas, Entry }
import ./markdown/syntax { Span }
import ./published { Published }
import ./topics { Topic }

// `topics` is keyed by path.
pub data Library { root: Root, topics: Map<Text, Topic>, published: Published }

// Returns the address that's spelled at this place in a topic.
pub fn Library.target(self, path: Str, spelling: Span) -> Address? {
  @root.target(path, spelling.of(@topics[path].text))
}

// Returns what each of a topic's references would name, if it were at `path`.
pub fn Library.targets(self, path: Str, topic: Topic) -> List<Address?> {
  topic.references.map(spelling => @root.target(path, spelling.of(topic.text)))
}

pub fn Library.atlas(self) -> Atlas {
  var entries = Map<Address, Entry>()
  for path, topic in @topics {
    entries[Address { path }] = :section(topic.opening_text)
    for stub in topic.stubs {
      target = @target(path, stub.spelling) else panic("a stub names a file")
      entries[Address { path, anchor: stub.anchor }] = :stub(target)
    }

    // If a writer has reused a stub's anchor, it names their section.
    for anchor in topic.html_anchors {
      if not anchor.name.is_empty() {
        entries[Address { path, anchor: anchor.name }] = :section("")
      }
    }

    for section in topic.sections {
      if section.anchor.is_empty() { continue }
      entries[Address { path, anchor: section.anchor }] = :section(section.heading.title)
    }
  }

  Atlas { entries }
}
