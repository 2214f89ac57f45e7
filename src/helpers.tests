// Small libraries for tests, and moves that are made in memory.
import ./addresses { Address, Root }
import ./library { Library }
import ./moving
import ./plan
import ./published
import ./stubs
import ./topics { Topic }

pub fn topic(text: Str) -> Topic { Topic.parse(copy text.bytes) }

pub fn address(text: Str) -> Address { addresses.parse(text) else panic("not an address") }

// The stub that the topic `from` would have for the address `to`.
pub fn stub(from: Str, to: Str, title: Str = "T") -> Text {
  stubs.line(from, address(to), title) + "\n"
}

pub fn library_of(files: [(Str, Str)], public: Str = "") -> Library {
  Library {
    root: Root {},
    topics: Map.of(files, ((path, text)) => (Text(path), topic(text))),
    published: published.parse(public),
  }
}

pub fn text_of(library: Library, path: Str) -> Text {
  library.topics.get(path).map(found => found.text.utf8_lossy()) else "no file"
}

pub fn moved(take library: Library, orders: Str) -> Library {
  moving.schedule(library, plan.parse("plan", orders)).rehearsal.library
}

pub fn complaint(take library: Library, orders: Str) -> Text {
  _ = moved(library, orders) catch e { return e.message }
  "accepted"
}

// A container's mark on its first line, and on its later ones.
pub const containers: List<(Text, Text)> = [("", ""), ("> ", "> "), ("- ", "  "), ("10. ", "    ")]

pub const notes: List<(Text, Text)> = [("!!! note\n\n    ", "    "), (" === \"A\"\n     ", "     ")]

pub fn inside(container: (Text, Text), block: Str) -> Text {
  container.0 + block.replace("\n", "\n{container.1}")
}
