import ./helpers { address, library_of, stub, topic }
import ./refusal { Refusal }

// a.md is to move to b.md, and c.md refers to it.
fn new_rehearsal() -> Rehearsal {
  moved = Map.of(["", "#x"], anchor => (address("a.md{anchor}"), address("b.md{anchor}")))
  Rehearsal(library_of([("a.md", "# X"), ("c.md", "# X\n[x](a.md#x)")]), Homes { moved })
}

fn write(path: Str, text: Str) -> Write {
  Write { path, topic: topic(text), origin: path, meant: [address("a.md#x")] }
}

fn verdict(edit rehearsal: Rehearsal, take writes: List<Write>) -> Text {
  rehearsal.add(:rewrite, writes) catch e { return e.message }
  "safe"
}

test "a reference can be pointed at a copy once that exists, and not in the same stage" {
  (new, rewritten) = (write("b.md", "# X\n[x](#x)"), write("c.md", "# X\n[x](b.md#x)"))
  var careful = new_rehearsal(), hasty = new_rehearsal()
  expect verdict(edit careful, [new]) == "safe" and verdict(edit careful, [rewritten]) == "safe"
  expect careful.stages.size == 2
  expect verdict(edit hasty, [new, rewritten]) == "the reference in c.md to b.md#x would break"
}

test "a reference can't be pointed at a new copy by way of a stub in its own file" {
  var rehearsal = Rehearsal(
    library_of([("a.md", "# X"), ("d.md", stub("d.md", "b.md#x"))]),
    new_rehearsal().homes,
  )
  by_stub = write("d.md", "[x](#x)\n\n{stub("d.md", "b.md#x")}")
  expect verdict(edit rehearsal, [write("b.md", "# X"), by_stub])
    == "the reference in d.md to b.md#x would break"
}

test "a stub isn't removed while a reference lands on it, even one whose anchor isn't there" {
  link = "[a](a.md{each("", "#gone")})"
  library = library_of([("a.md", stub("a.md", "b.md")), ("b.md", "# B"), ("c.md", link)])
  var rehearsal = Rehearsal(library, Homes { moved: Map() })
  expect verdict(edit rehearsal, [Write { path: "a.md", topic: none, origin: "a.md", meant: [] }])
    == "a.md would no longer lead to the same section"
  expect rehearsal.library.topics.has("a.md") and rehearsal.stages.is_empty()
}

test "a reference can't be pointed at another section" {
  var rehearsal = new_rehearsal()
  expect verdict(edit rehearsal, [write("c.md", "# X\n[x](#x)")])
    == "the reference in c.md to b.md#x would break"
}

test "a new topic can only take over a page that's linked to if it has the same section" {
  library = library_of([("b.markdown", "# X"), ("c.md", "[x](b.html#x)")])
  homes = Homes { moved: Map.of_pairs([(address("b.markdown#x"), address("b.md#x"))]) }
  var planned = Rehearsal(library, homes), unplanned = Rehearsal(library, Homes { moved: Map() })
  harm = "b.html#x would no longer lead to the same section"
  expect verdict(edit unplanned, [write("b.md", "# X")]) == harm
  expect verdict(edit planned, [write("b.md", "# Y")]) == harm
  expect verdict(edit planned, [write("b.md", "# X")]) == "safe"
}

test "a topic's stub has to forward each of its sections" {
  var rehearsal = new_rehearsal()
  expect verdict(edit rehearsal, [write("b.md", "# X")]) == "safe"
  expect verdict(edit rehearsal, [write("a.md", stub("a.md", "b.md"))])
    == "a.md#x would no longer lead to the same section"
}

test "a topic has to go on opening on the same text, though all its anchors still work" {
  var rehearsal = Rehearsal(library_of([("a.md", "# X\n# Y")]), Homes { moved: Map() })
  expect verdict(edit rehearsal, [write("a.md", each("# Y\n# X", "Text.\n# X\n# Y"))])
    == "a.md would no longer lead to the same section"
}

test "a topic that opens on a link has to go on opening on that link's words" {
  var rehearsal = Rehearsal(library_of([("c.md", "[Power](a.md)")]), Homes { moved: Map() })
  expect verdict(edit rehearsal, [write("c.md", "[Steps](b.md)")])
    == "c.md would no longer lead to the same section"
}

test "a section's copy has to have its heading" {
  var rehearsal = new_rehearsal()
  expect verdict(edit rehearsal, [write("b.md", "# Other \{#x}")]) == "safe"
  expect verdict(edit rehearsal, [write("c.md", "# X\n[x](b.md#x)")])
    == "the reference in c.md to b.md#x would break"
}

test "nothing is done in a library whose stubs form a loop" {
  library = library_of([("a.md", stub("a.md", "b.md")), ("b.md", stub("b.md", "a.md"))])
  expect Rehearsal(library, Homes { moved: Map() }) fails Refusal { .. }
}
