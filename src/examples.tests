import ./helpers { complaint, containers, inside, library_of, moved, notes, stub, text_of }
import ./moving { schedule }
import ./plan

// Examples in which a reader can click a link to a.md, or is shown it, and ones with neither.
const clickable: List<Text> = [
  "<pre>run <a href=a.md>a</a></pre>",
  "<PRE><code>\n\n<A class=x HREF=' a.html '>a</A>\n</code></PRE>",
  "<div><code>\n\n`<a href=\"a.md\"target=x>`\n</code></div>",
  "<pre><textarea></textarea><a href=a.md>",
  "Type <code><a href=a.md>a</a></code>.",
  "Type <code>run\n[a](a.md)</code>.",
  "# <code>[a](a.md)</code>",
  "Type <code>![a](a.md)</code>.",
  "<pre><img src=a.md></pre>",
  "| a |\n|-|\n| <code>[a](a.md)</code> |",
]

const unclickable: List<Text> = [
  "```\n<code><a href=a.md>a</a></code>\n```",
  "Text.\n\n    <pre><a href=a.md>a</a></pre>",
  "`<code>[a](a.md)</code>`",
  "Type <code>`[a](a.md)` \\[a](a.md) &lt;a href=a.md></code>.",
  "Type <textarea><code>[a](a.md)</code> <a href=a.md></textarea>.",
  "<pre>[a](a.md) <link href=a.md> </a href=a.md> <!-- <a href=a.md> --></pre>",
  "<pre><script src=a.md></script></pre>",
  "<pre><textarea><a href=a.md></textarea></pre>",
  "<script><a href=a.md></script>",
  "<style><a href=a.md></style>",
]

test "an example is never rewritten, and keeps a stub just if it has a link that can be clicked" {
  example = each(clickable + unclickable)
  text = inside(each(containers + notes), example)
  library = moved(library_of([("a.md", "# A"), ("b.md", text)]), "move a.md -> m.md")
  expect text_of(library, "b.md") == text
  expect text_of(library, "a.md")
    == if clickable.has(example) { stub("a.md", "m.md", "A") } else { "no file" }
}

test "topics whose examples link to each other can move together" {
  (a, b) = ("# A\n<pre><a href=b.md#b></pre>\n", "# B\n<code>[a](a) [b](#b)</code>\n")
  library = library_of([("r/a.md", a), ("r/b.md", b)])
  done = moved(library, "move r/a.md -> s/a.md\nmove r/b.md -> s/b.md")
  expect done.topics.size == 2
  expect text_of(done, "s/a.md") == Text(a) and text_of(done, "s/b.md") == Text(b)
}

test "a section that an example links to is split off first, unless it needs that example's too" {
  orders = "split r/a.md#x -> s/a.md\nsplit r/b.md#x -> s/b.md"
  (a, b) = ("# A\n# X\n<code>[b](b.md#x)</code>\n", "# B\n# X\n<code>[a](a.md#x)</code>\n")
  done = schedule(library_of([("r/a.md", a), ("r/b.md", "# B\n# X\n")]), plan.parse("plan", orders))
  expect done.rehearsal.stages[..2].map(stage => stage.changes[0].path) == ["s/b.md", "s/a.md"]
  expect complaint(library_of([("r/a.md", a), ("r/b.md", b)]), orders).starts_with("r/a.md:3: ")
}

test "a link in an example keeps a section's stub in its own topic, but can't leave that topic" {
  library = library_of([("a.md", "# A\n\n## B\n\n[c](#c)\n<code>[c](#c)</code>\n\n## C\n")])
  expect text_of(moved(library, "split a.md#c -> c.md"), "a.md")
    == "# A\n\n## B\n\n[c](c.md#c)\n<code>[c](#c)</code>\n\n{stub("a.md", "c.md#c", "C")}"
  expect complaint(library, "split a.md#b -> b.md").starts_with("a.md:6: ")
}

test "a link in an example can't come to reach another topic's section of the same name" {
  library =
    library_of([("r/a.md", "<code>[b](b#b)</code>"), ("r/b.markdown", "# B"), ("s/b.md", "# B")])

  expect complaint(library, each("move r/a.md -> s/a.md", "move s/b.md -> r/b.md"))
    .starts_with("r/a.md:1: ")
}

test "a URL or a broken link in an example doesn't stop a move, unless the move would mend it" {
  text = "<code>[a](gone.md) [b](b.md#gone) [c](c.pdf) [d](https://a.example/)</code>"
  library = library_of([("r/a.md", text), ("r/b.md", "# B")])
  expect text_of(moved(library, "move r/a.md -> s/a.md"), "s/a.md") == Text(text)
  expect complaint(library, "move r/a.md -> s/a.md\nmove r/b.md -> r/gone.md")
    .starts_with("r/a.md:1: ")
}

test "a plan is refused if a resumed run would find a link working that's about to lose its page" {
  library = library_of([
    ("r/a.md", "<code>[b](b.html)</code>"),
    ("r/c.md", "<code>[d](d.markdown)</code>"),
    ("r/d.markdown", "# D"),
    ("s/b.markdown", "# B"),
  ])

  expect complaint(library, "move r/a.md -> s/a.md\nmove r/d.markdown -> s/b.md")
    .starts_with("r/a.md:1: ")
  expect complaint(library, "move r/c.md -> s/d.md\nmove r/d.markdown -> s/d.markdown")
    .starts_with("r/c.md:1: ")
}

test "a link in an example that uses a label takes its definition along, which is rewritten" {
  library =
    library_of([("a.md", "# A\n\n[r]: b.md\n\n## X\n<code>[b][r]</code>\n"), ("b.md", "# B")])
  expect text_of(moved(library, "split a.md#x -> s/x.md"), "s/x.md")
    == "[r]: ../b.md\n\n# X\n<code>[b][r]</code>\n"
}
