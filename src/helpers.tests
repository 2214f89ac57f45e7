// Small libraries for tests.
import ./addresses { Address, Root }
import ./library { Library }
import ./published
import ./stubs
import ./topics { Topic }

pub fn topic(text: Str) -> Topic { Topic.parse(copy text.bytes) }

pub fn address(text: Str) -> Address { addresses.parse(text) else panic("not an address") }

// The stub that the topic `from` would have for the address `to`.
pub fn stub(from: Str, to: Str, title: Str = "T") -> Text {
  stubs.line(from, address(to), title) + "\n"
}

pub fn library_of(files: [(Str, Str)], public: Str = "") -> Library {
  Library {
    root: Root {},
    topics: Map.of(files, ((path, text)) => (Text(path), topic(text))),
    published: published.parse(public),
  }
}

pub fn text_of(library: Library, path: Str) -> Text {
  library.topics.get(path).map(found => found.text.utf8_lossy()) else "no file"
}
