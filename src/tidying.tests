import ./atlas { Homes }
import ./helpers { library_of, stub, text_of }
import ./refusal { Refusal }

fn tidied(files: [(Str, Str)], public: Str = "") -> Library {
  var rehearsal = Rehearsal(library_of(files, public), Homes { moved: Map() })
  rewrite(edit rehearsal)
  retire(edit rehearsal)
  rehearsal.library
}

// The stub for a topic with the sections x and y.
fn topic_stub(from: Str, to: Str) -> Text {
  ["", "#x", "#y"].map(anchor => stub(from, "{to}{anchor}")).join("\n")
}

test "references skip a chain of stubs, which are then retired" {
  library = tidied([
    ("a.md", topic_stub("a.md", "b.md")),
    ("b.md", topic_stub("b.md", "m/c.md")),
    ("m/c.md", "# X\n# Y\n[x](../a.md#x)"),
    ("d.md", "[y](a.md#y) [top](b.md) [typo](a.md#z) [gone](e.md) `[y](a.md#y)`"),
  ])

  expect library.topics.keys().sorted() == ["d.md", "m/c.md"]
  expect text_of(library, "m/c.md") == "# X\n# Y\n[x](#x)"
  expect text_of(library, "d.md")
    == "[y](m/c.md#y) [top](m/c.md) [typo](m/c.md#z) [gone](e.md) `[y](a.md#y)`"
}

test "published stubs are kept, and lead straight to their sections" {
  (a, b) = (topic_stub("a.md", "b.md"), topic_stub("b.md", "c.md"))
  files: List<(Str, Str)> = [("a.md", a), ("b.md", b), ("c.md", "# X\n# Y")]
  expect text_of(tidied(files, "a.md"), "a.md") == topic_stub("a.md", "c.md")
  expect text_of(tidied(files, "a.md#y"), "a.md")
    == stub("a.md", "c.md") + "\n" + stub("a.md", "c.md#y")
}

test "a section's stub is cut out of its topic" {
  library = tidied([("a.md", "# A\n\n{stub("a.md", "b.md#x")}\n## Y\n[x](#x)\n"), ("b.md", "# X")])
  expect text_of(library, "a.md") == "# A\n\n## Y\n[x](b.md#x)\n"
}

test "a note that someone wrote in a stub isn't thrown away" {
  library = tidied([("a.md", topic_stub("a.md", "b.md") + "\nAsk Ann.\n"), ("b.md", "# X\n# Y")])
  expect text_of(library, "a.md") == stub("a.md", "b.md") + "\nAsk Ann.\n"
}

test "a stub isn't retired if the text below it would turn into front matter" {
  text = "{stub("a.md", "b.md#x")}\n---\nRead this first.\n\n---\nMore.\n"
  expect tidied([("a.md", text), ("b.md", "# X")]) fails Refusal { .. }
}
