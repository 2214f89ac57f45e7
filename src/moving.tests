import random
import ./helpers { complaint, library_of, moved, stub, text_of }

test "a move rewrites incoming and outgoing references, and counts them" {
  library = library_of([
    (
      "r/a.md",
      "# A\n[a](#a) [c](c.md) ![i](img/i.png) [gone](gone.md) [web](https://a.example/c.md)\n",
    ),
    ("r/c.md", "[a](a.md#a) [a](./a.md)\n\n    [a](a.md)\n"),
  ])

  done = schedule(library, plan.parse("plan", "move r/a.md -> s/a.md"))
  expect done.rehearsal.stages.map(stage => stage.step) == [:create, :stub, :rewrite, :retire]
  expect done.counts.references == Map.of_pairs([("s/a.md", 3), ("r/c.md", 2)])
  expect text_of(done.rehearsal.library, "r/a.md") == "no file"
  expect text_of(done.rehearsal.library, "s/a.md")
    == "# A\n[a](#a) [c](../r/c.md) ![i](../r/img/i.png) [gone](../r/gone.md) [web](https://a.example/c.md)\n"
  expect text_of(done.rehearsal.library, "r/c.md")
    == "[a](../s/a.md#a) [a](../s/a.md)\n\n    [a](a.md)\n"
}

test "topics that move together keep their references to each other" {
  library = library_of([("r/a.md", "[b](./b.md)"), ("r/b.md", "[a](a.md)")])
  done = schedule(library, plan.parse("plan", "move r/a.md -> s/a.md\nmove r/b.md -> s/b.md"))
  expect text_of(done.rehearsal.library, "s/a.md") == "[b](./b.md)"
  expect done.counts.references.values().sum() == 0
}

test "a split leaves a repeated heading's references on the right section" {
  library = moved(
    library_of([
      ("a.md", "# A\n## B\n### Steps\n[next](#steps-1)\n## C\n### Steps\n[back](#steps)\n"),
      ("c.md", "[1](a.md#steps) [2](a.md#steps-1)"),
    ]),
    "split a.md#b -> b.md",
  )

  expect text_of(library, "a.md") == "# A\n\n## C\n### Steps \{#steps-1}\n[back](b.md#steps)\n"
  expect text_of(library, "b.md") == "# B\n## Steps\n[next](a.md#steps-1)\n"
  expect text_of(library, "c.md") == "[1](b.md#steps) [2](a.md#steps-1)"
}

test "a reference to an anchor above a heading follows that heading's section" {
  library = moved(
    library_of([
      ("a.md", "# A\n\n<a id=\"on\"/>\n\n## Power\n\n## Wipe\n"),
      ("c.md", "[power](a.md#on)"),
    ]),
    "split a.md#power -> b.md",
  )

  expect text_of(library, "c.md") == "[power](b.md#on)"
  expect text_of(library, "a.md") == "# A\n\n## Wipe\n"
}

test "an anchor at the end of a topic's opening text can go with the heading below it" {
  library = moved(
    library_of([("a.md", "Text.\n<a id=on></a>\n## Power\n"), ("c.md", "[a](a.md) [b](a.md#on)")]),
    "split a.md#power -> b.md",
  )

  expect text_of(library, "c.md") == "[a](a.md) [b](b.md#on)"
  expect text_of(library, "a.md") == "Text.\n"
}

test "a published topic can move away, be split and move back, with no loop" {
  away = moved(library_of([("a.md", "# A\n## B\n")], "a.md"), "move a.md -> m.md")
  back = moved(moved(away, "split m.md#b -> b.md"), "move m.md -> a.md")
  expect back.topics.keys().sorted() == ["a.md", "b.md"]
  expect text_of(back, "a.md") == "# A\n\n" + stub("a.md", "b.md#b", "B")
}

test "a published folder keeps its stubs even if its name ends in #" {
  library = library_of([("C#/a.md", "# A\n\n## B\n"), ("C/a.md", "# A\n")], "C#/")
  expect text_of(moved(library, "split C#/a.md#b -> b.md"), "C#/a.md")
    == "# A\n\n" + stub("C#/a.md", "b.md#b", "B")
}

test "an anchor that a writer has reused follows their section, and not its older stub" {
  text = "# A\n\n{stub("a.md", "b.md#x")}\n## X\n"
  library =
    moved(library_of([("a.md", text), ("b.md", "# X\n[x](a.md#x)")], "a.md"), "move a.md -> m.md")

  expect text_of(library, "b.md") == "# X\n[x](m.md#x)"
  expect text_of(library, "a.md").ends_with(stub("a.md", "m.md#x", "X"))
  expect not text_of(library, "a.md").contains("b.md")
}

test "links to a page that a new topic takes over are given their file's name, and count once" {
  library = library_of([("a.markdown", "# A"), ("b.md", "# B\n[a](a)"), ("c.md", "[a](a.html#a)")])
  (other_order, path) = each(("", "a.markdown"), ("move a.markdown -> d.md", "d.md"))
  done = schedule(library, plan.parse("plan", "move b.md -> a.md\n{other_order}"))
  expect done.rehearsal.stages[0].step is :clarify
  expect text_of(done.rehearsal.library, "a.md") == "# B\n[a]({path})"
  expect text_of(done.rehearsal.library, "c.md") == "[a]({path}#a)"
  expect done.counts.references == Map.of_pairs([("a.md", 1), ("c.md", 1)])
}

test "links to a page that's taken over get the texts that one respelling would give them" {
  library = library_of([
    ("r/a.markdown", "# A\n[a.html](a.html#a) [a.html#a](a.html#a)"),
    ("r/b.md", "# B"),
    ("r/c.md", "[../r/a](../r/a) [a.markdown](a.html)"),
  ])

  done = schedule(library, plan.parse("plan", "move r/b.md -> r/a.md\nmove r/a.markdown -> s/d.md"))
  expect text_of(done.rehearsal.library, "s/d.md") == "# A\n[d.md](#a) [#a](#a)"
  expect text_of(done.rehearsal.library, "r/c.md")
    == "[../s/d.md](../s/d.md) [a.markdown](../s/d.md)"
  expect done.counts.link_texts == Map.of_pairs([("s/d.md", 2), ("r/c.md", 1)])
}

test "of two new topics with the same page, the one that keeps it is created first" {
  library = library_of([("a.md", "# A"), ("b.md", "# B")])
  done = schedule(library, plan.parse("plan", "move a.md -> c.markdown\nmove b.md -> c.md"))
  expect done.rehearsal.stages[0].changes.map(change => change.path) == ["c.md"]
}

test "links to a page stay as they are if their own topic takes the page over" {
  library = library_of([("a.markdown", "# A"), ("c.md", "[a](a.html#a) [a](a)")])
  expect text_of(moved(library, "move a.markdown -> a.md"), "c.md") == "[a](a.html#a) [a](a)"
}

test "a destination with just the text that would go there is taken as the copy" {
  library = library_of([("a.md", "# A"), ("b.md", "# A"), ("c.md", "[a](a.md) [b](b.md)")])
  done = moved(library, "move a.md -> b.md")
  expect text_of(done, "a.md") == "no file" and text_of(done, "c.md") == "[a](b.md) [b](b.md)"
}

test "a move is refused if its source is missing or has moved, or its destination is taken" {
  library = library_of([("a.md", "# A"), ("b.md", "# B"), ("old.md", stub("old.md", "b.md"))])
  expect complaint(library, "move x.md -> y.md") == "x.md isn't a topic in the library"
  expect complaint(library, "move a.md -> b.md").starts_with("b.md already exists")
  expect complaint(library, "move a.md -> old.md") == "old.md is taken by the stub for b.md"
  expect complaint(library, each("move old.md -> y.md", "split old.md#x -> y.md"))
    == "old.md has already moved to b.md"
}

// The pieces that odd topics are made of, between semicolons.
const marks =
  "\n;\n;\n\n;\n\n;\r\n; ;    ;> ;- ;\n# X\n;\n## X\n;\n## Y\n;\n# X \{#x}\n;# ;---;===;```;`;"
    + "[a](b.md);[a](#x);![i](i.png);[r];\n[r]: b.md#b\n;[^n];\n[^n]: ;|;\n|-|\n;<pre>;</pre>;<div>;"
    + "[./b.md](./b.md);\n## [a.md](a.md#x)\n;<a href=./b.md>./b.md</a>;"
    + "<a id=z></a>;<a id=z></a>\n\n***\n;<img src=i.png>;<!--;-->;\\;*;é;\u{c}"

// A cut or a respelling may give up on odd text. But what they do make has to pass the rehearsal,
// which compares what each address opens on.
test "however odd a topic is, its pieces open as it did, and none of its words is lost" (
  seed: u64,
) {
  var rng = random.new(seed)
  pieces = marks.split(';').list()
  var accepted = 0
  for _ in 0..40 {
    var text = "", words = List<Text>()
    for i in 0..rng.below(20) {
      if rng.below(4) == 0 {
        words.push("word{i}.")
        text += "word{i}."
      }

      text += try rng.choice(pieces)
    }

    library = library_of([("a.md", text), ("b.md", "# B\n[a](a.md) [x](a.md#x) [z](a.md#z)")])
    var orders = if rng.below(2) == 0 { Text("move a.md -> m/a.md\n") } else { "" }
    for i, section in library.topics["a.md"].sections {
      if section.anchor.is_empty() or orders.contains("#{section.anchor} ") { continue }
      if rng.below(2) == 0 { orders += "split a.md#{section.anchor} -> s/{i}.md\n" }
    }

    done = moved(library, orders) catch e {
      expect not e.message.contains("would no longer lead")
        and not e.message.contains("would break")
      continue
    }

    for word in words {
      expect done.topics.any((_, topic) => topic.text.contains(word))
    }

    accepted += 1
  }

  expect accepted >= 10
}
