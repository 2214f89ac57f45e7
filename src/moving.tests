import random
import ./helpers { library_of, stub, text_of }

fn moved(take library: Library, orders: Str) -> Library {
  schedule(library, plan.parse("plan", orders)).run.library
}

fn complaint(take library: Library, orders: Str) -> Text {
  _ = moved(library, orders) catch e { return e.message }
  "accepted"
}

test "a move rewrites incoming and outgoing references, and counts them" {
  library = library_of([
    (
      "r/a.md",
      "# A\n[a](#a) [c](c.md) ![i](img/i.png) [gone](gone.md) [web](https://a.example/c.md)\n",
    ),
    ("r/c.md", "[a](a.md#a) [a](./a.md)\n\n    [a](a.md)\n"),
  ])

  done = schedule(library, plan.parse("plan", "move r/a.md -> s/a.md"))
  expect done.run.stages.map(stage => stage.step) == [:create, :stub, :rewrite, :retire]
  expect done.counts == Map.of_pairs([("s/a.md", 3), ("r/c.md", 2)])
  expect text_of(done.run.library, "r/a.md") == "no file"
  expect text_of(done.run.library, "s/a.md")
    == "# A\n[a](#a) [c](../r/c.md) ![i](../r/img/i.png) [gone](../r/gone.md) [web](https://a.example/c.md)\n"
  expect text_of(done.run.library, "r/c.md") == "[a](../s/a.md#a) [a](../s/a.md)\n\n    [a](a.md)\n"
}

test "topics that move together keep their references to each other" {
  library = library_of([("r/a.md", "[b](./b.md)"), ("r/b.md", "[a](a.md)")])
  done = schedule(library, plan.parse("plan", "move r/a.md -> s/a.md\nmove r/b.md -> s/b.md"))
  expect text_of(done.run.library, "s/a.md") == "[b](./b.md)"
  expect done.counts.values().sum() == 0
}

test "a split leaves a repeated heading's references on the right section" {
  library = moved(
    library_of([
      ("a.md", "# A\n## B\n### Steps\n[next](#steps-1)\n## C\n### Steps\n[back](#steps)\n"),
      ("c.md", "[1](a.md#steps) [2](a.md#steps-1)"),
    ]),
    "split a.md#b -> b.md",
  )

  expect text_of(library, "a.md") == "# A\n\n## C\n### Steps \{#steps-1}\n[back](b.md#steps)\n"
  expect text_of(library, "b.md") == "# B\n## Steps\n[next](a.md#steps-1)\n"
  expect text_of(library, "c.md") == "[1](b.md#steps) [2](a.md#steps-1)"
}

test "a reference to an anchor above a heading follows that heading's section" {
  library = moved(
    library_of([
      ("a.md", "# A\n\n<a id=\"on\"/>\n\n## Power\n\n## Wipe\n"),
      ("c.md", "[power](a.md#on)"),
    ]),
    "split a.md#power -> b.md",
  )

  expect text_of(library, "c.md") == "[power](b.md#on)"
  expect text_of(library, "a.md") == "# A\n\n## Wipe\n"
}

test "an anchor at the end of a topic's opening text can go with the heading below it" {
  library = moved(
    library_of([("a.md", "Text.\n<a id=on></a>\n## Power\n"), ("c.md", "[a](a.md) [b](a.md#on)")]),
    "split a.md#power -> b.md",
  )

  expect text_of(library, "c.md") == "[a](a.md) [b](b.md#on)"
  expect text_of(library, "a.md") == "Text.\n"
}

test "a published topic can move away, be split and move back, with no loop" {
  away = moved(library_of([("a.md", "# A\n## B\n")], "a.md"), "move a.md -> m.md")
  back = moved(moved(away, "split m.md#b -> b.md"), "move m.md -> a.md")
  expect back.topics.keys().sorted() == ["a.md", "b.md"]
  expect text_of(back, "a.md") == "# A\n\n" + stub("a.md", "b.md#b", "B")
}

test "a published folder keeps its stubs even if its name ends in #" {
  library = library_of([("C#/a.md", "# A\n\n## B\n"), ("C/a.md", "# A\n")], "C#/")
  expect text_of(moved(library, "split C#/a.md#b -> b.md"), "C#/a.md")
    == "# A\n\n" + stub("C#/a.md", "b.md#b", "B")
}

test "an anchor that a writer has reused follows their section, and not its older stub" {
  text = "# A\n\n{stub("a.md", "b.md#x")}\n## X\n"
  library =
    moved(library_of([("a.md", text), ("b.md", "# X\n[x](a.md#x)")], "a.md"), "move a.md -> m.md")

  expect text_of(library, "b.md") == "# X\n[x](m.md#x)"
  expect text_of(library, "a.md").ends_with(stub("a.md", "m.md#x", "X"))
  expect not text_of(library, "a.md").contains("b.md")
}

test "links to a page that a new topic takes over are given their file's name, and count once" {
  library = library_of([("a.markdown", "# A"), ("b.md", "# B\n[a](a)"), ("c.md", "[a](a.html#a)")])
  (other_order, path) = each(("", "a.markdown"), ("move a.markdown -> d.md", "d.md"))
  done = schedule(library, plan.parse("plan", "move b.md -> a.md\n{other_order}"))
  expect done.run.stages[0].step is :clarify
  expect text_of(done.run.library, "a.md") == "# B\n[a]({path})"
  expect text_of(done.run.library, "c.md") == "[a]({path}#a)"
  expect done.counts == Map.of_pairs([("a.md", 1), ("c.md", 1)])
}

test "links to a page that's taken over get the texts that one respelling would give them" {
  library = library_of([
    ("r/a.markdown", "# A\n[a.html](a.html#a) [a.html#a](a.html#a)"),
    ("r/b.md", "# B"),
    ("r/c.md", "[../r/a](../r/a) [a.markdown](a.html)"),
  ])

  done = schedule(library, plan.parse("plan", "move r/b.md -> r/a.md\nmove r/a.markdown -> s/d.md"))
  expect text_of(done.run.library, "s/d.md") == "# A\n[d.md](#a) [#a](#a)"
  expect text_of(done.run.library, "r/c.md") == "[../s/d.md](../s/d.md) [a.markdown](../s/d.md)"
  expect done.text_counts == Map.of_pairs([("s/d.md", 2), ("r/c.md", 1)])
}

test "of two new topics with the same page, the one that keeps it is created first" {
  library = library_of([("a.md", "# A"), ("b.md", "# B")])
  done = schedule(library, plan.parse("plan", "move a.md -> c.markdown\nmove b.md -> c.md"))
  expect done.run.stages[0].changes.map(change => change.path) == ["c.md"]
}

test "links to a page stay as they are if their own topic takes the page over" {
  library = library_of([("a.markdown", "# A"), ("c.md", "[a](a.html#a) [a](a)")])
  expect text_of(moved(library, "move a.markdown -> a.md"), "c.md") == "[a](a.html#a) [a](a)"
}

test "a text is updated in a topic's opening and in a heading, whose references keep working" {
  library = library_of(
    [
      ("r/a.md", "# A"),
      ("r/b.md", "See [./a.md](./a.md).\n\n## In [a.md](a.md)\n"),
      ("c.md", "# [r/b.md](r/b.md#in-amd)\n[top](#rbmd) [b](r/b.md)"),
    ],
    "r/b.md",
  )

  done = moved(library, "move r/a.md -> r/d.md\nmove r/b.md -> s/b.md")
  expect text_of(done, "s/b.md")
    == "See [../r/d.md](../r/d.md).\n\n## In [d.md](../r/d.md) \{#in-amd}\n"
  expect text_of(done, "c.md") == "# [s/b.md](s/b.md#in-amd) \{#rbmd}\n[top](#rbmd) [b](s/b.md)"
}

// Topics that show a link, for the @, in their opening or in a heading.
const link_places: List<Text> = [
  "@",
  "See @ and [./a.md](./a.md).",
  "# @ \{#x}",
  "Text\n\n## [./a.md](./a.md) @ \{#x}",
]

test "no stage may change a link's words in an opening or a heading, unless they show its address" {
  form = each(link_places).replace("@", each("[%](a.md)", "[**%**](a.md)", "<a href=a.md>%</a>"))
  words = each("Power", "Fig. 1", "on/off", "m.md")
  library = library_of([("a.md", "# A"), ("b.md", form.replace("%", words))])
  (orders, path) = each(("", "b.md"), ("move b.md -> c.md", "c.md"))
  var run = schedule(library, plan.parse("plan", orders)).run

  reworded = helpers.topic(form.replace("%", each("Steps", "a.md")))
  expect run.add(:rewrite, [Write.in_place(run.library, path, reworded)]) fails refusal.Refusal {
    ..,
  }
}

test "a link there may come to show its address, or stop showing it" {
  (before, after) =
    each(("[m.md](r/s.md)", "[m.md](m.md)"), ("[r/s](r/s)", "[m](m)"), ("[s](r/s)", "[s](m)"))
  form = each(link_places)
  library = library_of(
    [("r/s.md", "# S"), ("b.md", form.replace("@", before)), ("o.md", stub("o.md", "b.md"))],
    "o.md",
  )
  (line, path) = each(("", "b.md"), ("move b.md -> c.md", "c.md"))
  expect text_of(moved(library, "move r/s.md -> m.md\n{line}"), path) == form.replace("@", after)
}

// The pieces that odd names are made of, between commas.
const name_marks = "a,b, ,_,*,[,],(,),<,b>,`,\\,|,~,^,!,&,amp,;,%,20,2E,#,?,\{,},',\",é,.,\u{7}"

// An @ stands for a link's text, and a % for its address.
const link_forms: List<Text> = [
  "[@](%)",
  "[_@_](%)",
  "# [**@**](%) \{#x}",
  "| a |\n|-|\n| [@](%) |",
  "A <a href='%'>@</a>",
  "<p><a href=%><i>@</i></a>",
]

test "however odd a name is, a link's text shows it, and follows it again" (picks: List<u8>) {
  pieces = name_marks.split(',').list()
  name = picks.first_items(6).map(pick => pieces[pick % pieces.size]).join("") + ".md"
  if name.starts_with(".") { return }  // It would be hidden.
  form = link_forms.join("\n\n")
  library = library_of([("r/c.md", ""), ("i.md", form.replace("@", "c.md").replace("%", "r/c.md"))])
  away = schedule(library, [Order { from: Address { path: "r/c.md" }, to: "r/{name}" }]).run.library

  words = away.topics["i.md"].link_words()
  expect words.size == link_forms.size
  if not name.has('{') and not name.has(7) { expect addresses.unescape(words[0]) == name }

  on = schedule(away, [Order { from: Address { path: "r/{name}" }, to: "r/d.md" }]).run.library
  expect text_of(on, "i.md") == form.replace("@", "d.md").replace("%", "r/d.md")
}

test "a stub's link keeps its title, even if that's a file's name" {
  library = library_of([("a.md", stub("a.md", "b.md", "b.md")), ("b.md", "# b.md")], "a.md")
  expect text_of(moved(library, "move b.md -> c.md"), "a.md") == stub("a.md", "c.md", "b.md")
}

// An @ stands for a reference.
const code_blocks: List<Text> = [
  "```\n@\n```",
  "~~~md\n```\n\n@\n~~~",
  "````\n```\n@\n```\n````",
  "Text.\n\n    @\n\n    @",
  "`@`",
  "`` ` @ ``",
  "`a\n@`",
  "<pre>\n\n@\n</pre>",
  "A <code>@</code>",
  "| a |\n|-|\n| `@` |",
]

const prose_blocks: List<Text> = [
  "@", "Text.\n    @", "`a` @ `b`", "\\`@\\`", "# @", "| a |\n|-|\n| @ |",
]

// A container's mark on its first line, and on its later ones.
const containers: List<(Text, Text)> = [("", ""), ("> ", "> "), ("- ", "  "), ("10. ", "    ")]

fn inside(container: (Text, Text), block: Str) -> Text {
  container.0 + block.replace("\n", "\n{container.1}")
}

fn expect_only_prose_rewritten(outer: (Text, Text), inner: (Text, Text)) {
  (code, prose) = (each(code_blocks), each(prose_blocks))
  newline = each("\n", "\r\n")
  blocks = [code.replace("@", "[c](a.md)"), prose.replace("@", "[p](a.md)")]
  body = if each(true, false) { blocks.join("\n\n") } else { "{blocks[1]}\n\n{blocks[0]}" }
  text = inside(outer, inside(inner, body)).replace("\n", newline)

  library = moved(library_of([("a.md", "# A"), ("b.md", text)]), "move a.md -> m.md")
  expect text_of(library, "b.md") == text.replace("[p](a.md)", "[p](m.md)")
}

test "in any list or quote, a move rewrites the references in prose and none in code" {
  expect_only_prose_rewritten(each(containers), each(containers))
}

const notes: List<(Text, Text)> = [("!!! note\n\n    ", "    "), (" === \"A\"\n     ", "     ")]

test "in a note, however it's nested, a move rewrites the references in prose and none in code" {
  (note, other) = (each(notes), each(containers + notes))
  (outer, inner) = each((note, other), (other, note))
  expect_only_prose_rewritten(outer, inner)
}

// Examples in which a reader can click a link to a.md, or is shown it, and ones with neither.
const clickable: List<Text> = [
  "<pre>run <a href=a.md>a</a></pre>",
  "<PRE><code>\n\n<A class=x HREF=' a.html '>a</A>\n</code></PRE>",
  "<div><code>\n\n`<a href=\"a.md\"target=x>`\n</code></div>",
  "<pre><textarea></textarea><a href=a.md>",
  "Type <code><a href=a.md>a</a></code>.",
  "Type <code>run\n[a](a.md)</code>.",
  "# <code>[a](a.md)</code>",
  "Type <code>![a](a.md)</code>.",
  "<pre><img src=a.md></pre>",
  "| a |\n|-|\n| <code>[a](a.md)</code> |",
]

const unclickable: List<Text> = [
  "```\n<code><a href=a.md>a</a></code>\n```",
  "Text.\n\n    <pre><a href=a.md>a</a></pre>",
  "`<code>[a](a.md)</code>`",
  "Type <code>`[a](a.md)` \\[a](a.md) &lt;a href=a.md></code>.",
  "Type <textarea><code>[a](a.md)</code> <a href=a.md></textarea>.",
  "<pre>[a](a.md) <link href=a.md> </a href=a.md> <!-- <a href=a.md> --></pre>",
  "<pre><script src=a.md></script></pre>",
  "<pre><textarea><a href=a.md></textarea></pre>",
  "<script><a href=a.md></script>",
  "<style><a href=a.md></style>",
]

test "an example is never rewritten, and keeps a stub just if it has a link that can be clicked" {
  example = each(clickable + unclickable)
  text = inside(each(containers + notes), example)
  library = moved(library_of([("a.md", "# A"), ("b.md", text)]), "move a.md -> m.md")
  expect text_of(library, "b.md") == text
  expect text_of(library, "a.md")
    == if clickable.has(example) { stub("a.md", "m.md", "A") } else { "no file" }
}

test "topics whose examples link to each other can move together" {
  (a, b) = ("# A\n<pre><a href=b.md#b></pre>\n", "# B\n<code>[a](a) [b](#b)</code>\n")
  library = library_of([("r/a.md", a), ("r/b.md", b)])
  done = moved(library, "move r/a.md -> s/a.md\nmove r/b.md -> s/b.md")
  expect done.topics.size == 2
  expect text_of(done, "s/a.md") == Text(a) and text_of(done, "s/b.md") == Text(b)
}

test "a section that an example links to is split off first, unless it needs that example's too" {
  orders = "split r/a.md#x -> s/a.md\nsplit r/b.md#x -> s/b.md"
  (a, b) = ("# A\n# X\n<code>[b](b.md#x)</code>\n", "# B\n# X\n<code>[a](a.md#x)</code>\n")
  done = schedule(library_of([("r/a.md", a), ("r/b.md", "# B\n# X\n")]), plan.parse("plan", orders))
  expect done.run.stages[..2].map(stage => stage.changes[0].path) == ["s/b.md", "s/a.md"]
  expect complaint(library_of([("r/a.md", a), ("r/b.md", b)]), orders).starts_with("r/a.md:3: ")
}

test "a link in an example keeps a section's stub in its own topic, but can't leave that topic" {
  library = library_of([("a.md", "# A\n\n## B\n\n[c](#c)\n<code>[c](#c)</code>\n\n## C\n")])
  expect text_of(moved(library, "split a.md#c -> c.md"), "a.md")
    == "# A\n\n## B\n\n[c](c.md#c)\n<code>[c](#c)</code>\n\n{stub("a.md", "c.md#c", "C")}"
  expect complaint(library, "split a.md#b -> b.md").starts_with("a.md:6: ")
}

test "a link in an example can't come to reach another topic's section of the same name" {
  library =
    library_of([("r/a.md", "<code>[b](b#b)</code>"), ("r/b.markdown", "# B"), ("s/b.md", "# B")])

  expect complaint(library, each("move r/a.md -> s/a.md", "move s/b.md -> r/b.md"))
    .starts_with("r/a.md:1: ")
}

test "a URL or a broken link in an example doesn't stop a move, unless the move would mend it" {
  text = "<code>[a](gone.md) [b](b.md#gone) [c](c.pdf) [d](https://a.example/)</code>"
  library = library_of([("r/a.md", text), ("r/b.md", "# B")])
  expect text_of(moved(library, "move r/a.md -> s/a.md"), "s/a.md") == Text(text)
  expect complaint(library, "move r/a.md -> s/a.md\nmove r/b.md -> r/gone.md")
    .starts_with("r/a.md:1: ")
}

test "a plan is refused if a resumed run would find a link working that's about to lose its page" {
  library = library_of([
    ("r/a.md", "<code>[b](b.html)</code>"),
    ("r/c.md", "<code>[d](d.markdown)</code>"),
    ("r/d.markdown", "# D"),
    ("s/b.markdown", "# B"),
  ])

  expect complaint(library, "move r/a.md -> s/a.md\nmove r/d.markdown -> s/b.md")
    .starts_with("r/a.md:1: ")
  expect complaint(library, "move r/c.md -> s/d.md\nmove r/d.markdown -> s/d.markdown")
    .starts_with("r/c.md:1: ")
}

test "a link in an example that uses a label takes its definition along, which is rewritten" {
  library =
    library_of([("a.md", "# A\n\n[r]: b.md\n\n## X\n<code>[b][r]</code>\n"), ("b.md", "# B")])
  expect text_of(moved(library, "split a.md#x -> s/x.md"), "s/x.md")
    == "[r]: ../b.md\n\n# X\n<code>[b][r]</code>\n"
}

test "a tag that only begins like <pre> doesn't hide the references below it" {
  text = "<table><tr><td>Dial <prefix> first.</td></tr></table>\n\n[a](a.md)\n"
  library = moved(library_of([("a.md", "# A"), ("b.md", text)]), "move a.md -> m.md")
  expect text_of(library, "b.md") == text.replace("a.md", "m.md")
}

test "an example in a <textarea> isn't rewritten below a blank line" {
  text = "<div>\n<textarea>\nFirst\n\n<a href=a.md>\n</textarea>\n</div>\n"
  library = moved(library_of([("a.md", "# A"), ("b.md", text)]), "move a.md -> m.md")
  expect text_of(library, "b.md") == text
}

// Cells of an HTML table. A % stands for the name of an element that holds code, and an @ for a
// reference in an example.
const html_cells: List<Text> = [
  "<%>@</%>",
  "<%>\n@\n</%>",
  "<% class=x>\n@\n\n@\n\n\n# @\n</%>",
  "<%>\n\n@</%><%>\n\n@</%>",
  "<%fix>",
  "<%-key>",
  "<!-- <%> -->",
  "<b title='<%>'>",
]

test "in a block of HTML, a move rewrites the references around an example and none in it" {
  name = each("pre", "PRE", "code", "script", "style", "textarea")
  link = "<a href=a.md>"
  cells = [each(html_cells), each(html_cells)].map(cell => "<td>{cell}</td>\n<td>{link}</td>")
  table = "<table>\n{cells.join("\n")}\n</table>\n\n[p](a.md)".replace("%", name)
  text = inside(each(containers), table)

  library = library_of([("a.md", "# A"), ("b.md", text.replace("@", link))])
  expect text_of(moved(library, "move a.md -> m.md"), "b.md")
    == text.replace("a.md", "m.md").replace("@", link)
}

test "an HTML example doesn't hide the indented HTML after it, nor the rest if it's never closed" {
  name = each("pre", "code", "textarea")
  text = each(
    "<table>\n    <td><{name}>\nx\n</{name}></td>\n    <td><a href=a.md></td>\n</table>\n",
    "<table>\n    <td><{name}>\nx\n\ny\n</{name}></td>\n    <td><a href=a.md></td>\n</table>\n",
    "<table><td><{name}>x</td></table>\n\n[p](a.md)\n",
    "<table><td><{name}>x</td></table>\n\n[p](a.md) <{name}>y</{name}>\n",
  )

  library = moved(library_of([("a.md", "# A"), ("b.md", text)]), "move a.md -> m.md")
  expect text_of(library, "b.md") == text.replace("a.md", "m.md")
}

// What may stand in an element. An @ is an address that has to follow a move, and a % one that has
// to if the element is marked as Markdown, or is inside one that is.
const in_any_element: List<Text> = [
  "[p](%)",
  "![p](<%> 'title')",
  "[![p](%)\nq](%)",
  "- [p](%) `q` [p](%)",
  "\n[label]: %\n",
  "<a href=\"@\"title=x>p</a>",
  "<!-- [c](a.md) </div> <div markdown> -->",
  "<code>[c](a.md)</code>",
  "<pre markdown>\n~~~\n[c](a.md)</pre>",
]

const in_marked_element: List<Text> = [
  "`[c](a.md) <a href=a.md>`",
  "`` ` </div></span> <pre> ``",
  "`<div>\n[c](a.md)</div>`",
  "\\[c](a.md)",
  "x<y [p](@)",
  "\n~~~\n[c](a.md) </div></span>\n```\n<a href=a.md>\n~~~~\n",
  "\n````md\n```\n[c](a.md)\n```\n[c](a.md)\n`````\n",
  "\n~~~\n    ~~~\n[c](a.md)\n~~~\n",
  "\n1. - ~~~\n     [c](a.md)\n     ~~~\n",
  "\nq\n > ~~~\n > [c](a.md)\n > ~~~\n",
  "q ``` [p](@)\n```\n[c](a.md)\n```\n",
]

const marking: List<Text> = [" markdown", " markdown=1", " id=x MARKDOWN='span'", " markdown=\"\""]
const not_marking: List<Text> = ["", " markdown=\"0\"", " data-markdown", " class=markdown"]

fn element(edit rng: random.Rng, name: Str, is_inside_marked: Bool, depth: Int) -> Text {
  attribute = rng.choice(marking + not_marking) else panic("there are choices")
  is_marked = is_inside_marked or marking.has(attribute)
  choices = if is_marked { in_any_element + in_marked_element } else { copy in_any_element }
  var text = "<{name}{attribute}>"
  for _ in 0..rng.below(5) {
    child = if depth > 0 and rng.below(3) == 0 {
      inner = ["div", "span"][rng.below(2)]
      element(edit rng, inner, is_marked, depth - 1)
    } else {
      choices[rng.below(choices.size)].replace("%", if is_marked { "@" } else { "a.md" })
    }

    gap = [" ", "\n"][rng.below(2)]
    text += "{gap}{child}".replace("\n", "\n" + " ".repeat(rng.below(9)))
  }

  "{text}</{name}>".lines().filter(line => not line.is_blank()).join("\n")
}

test "in marked HTML, a move rewrites Markdown's references too, and none in code" (seed: u64) {
  var rng = random.new(seed)
  block = element(edit rng, "div", is_inside_marked: false, depth: 3)
  text = inside(each(containers + notes), "{block}\n[c](a.md)\n\n    [c](a.md)\n\n[p](@)")
    .replace("\n", each("\n", "\r\n"))
  library = library_of([("a.md", "# A"), ("b.md", text.replace("@", "a.md"))])
  expect text_of(moved(library, "move a.md -> m.md"), "b.md") == text.replace("@", "m.md")
}

test "a link in marked HTML has its text updated, and takes its label's definition along" {
  block = "<p markdown>[**a.md**](a.md) <a href=a.md>*a.md*</a> [b] [c]</p>\n"
  definitions = "[b]: a.md\n\n<div markdown>\n[c]: a.md\n</div>\n"
  library = library_of([("a.md", "# A"), ("b.md", "# B\n\n{definitions}\n# X\n\n{block}")])
  expect text_of(moved(library, "move a.md -> m.md\nsplit b.md#x -> x.md"), "x.md")
    == "[b]: a.md\n\n[c]: a.md\n\n# X\n\n{block}".replace("a.md", "m.md")
}

test "a link in a block of HTML is rewritten even if its tag has a slip that browsers forgive" {
  text = "<p><a href=\"a.md\"target=\"_blank\">A</a></p>\n"
  library = moved(library_of([("a.md", "# A"), ("b.md", text)]), "move a.md -> m.md")
  expect text_of(library, "b.md") == text.replace("a.md", "m.md")
}

test "a URL isn't taken for a path if it has a space before it, or is escaped" {
  text = "<a href=\" https://a.example/\">Web</a> [Mail](&#109;ailto:ann@a.example)\n"
  expect text_of(moved(library_of([("r/a.md", text)]), "move r/a.md -> s/a.md"), "s/a.md") == text
}

// Where a reference can stand, in place of the @.
const reference_forms: List<Text> = [
  "[a](@)",
  "[a]: @",
  "<a href='@'>a</a>",
  "<a href=' @ '>a</a>",
  "<p><img src='\n\t@\n'></p>",
  "<video poster='@'></video>",
  "<object data='@'></object>",
  "<img srcset='@ 1x,@ 2x, @'>",
]

test "however a reference is padded or escaped, a path is rewritten and a URL isn't" {
  (plain, rewritten) = each(
    ("https://a.example/a.md", ""),
    ("//a.example/a.md", ""),
    ("mailto:ann@a.example", ""),
    ("a.md", "../r/a.md"),
    ("b.md", "c.md"),
  )

  at = each(0..plain.size)
  spelling = each(Text(plain), "{plain[..at]}&#{Int(plain[at])};{plain[at + 1..]}")
  form = each(reference_forms)
  library = library_of([("r/a.md", ""), ("r/b.md", form.replace("@", spelling))])
  expect text_of(moved(library, "move r/b.md -> s/c.md"), "s/c.md")
    == form.replace("@", if rewritten.is_empty() { spelling } else { Text(rewritten) })
}

const placeholders: List<Text> = [
  `{{lang}}`,
  `${LANG}`,
  `{{ lang | default: "en" }}`,
  `a%20{b}&amp;c`,
  `{%if x%}a{%endif%}`,
  `{{#if x}}a{{/if}}`,
  `{{ a / b }}`,
  `{x}:y`,
  `c:{x}`,
]

test "filling in a placeholder after a move names the file that filling it in before did" {
  placeholder = each(placeholders)
  spelling = each("./", "i/", "../s/", "/i/", "i j/") + each("@", "@/a.png", "@/../@/a b.png?v=@")
  to = each("a.md", "s/a.md", "r/b.md", "r/i/a.md")
  text = "<img src='{spelling.replace("@", placeholder)}'>"
  done = moved(library_of([("r/a.md", text)]), "move r/a.md -> {to}")
  new = done.topics[to].spellings()[0].utf8_lossy()

  expect not new.starts_with("\{") and done.root.target(to, new) is not none
  expect new.count(placeholder) == spelling.count("@")
  expect done.root.target(to, new.replace(placeholder, "en"))
    == done.root.target("r/a.md", spelling.replace("@", "en"))
}

test "only names that are written with a brace stay as written, and only for the same file" {
  (before, after) = each(
    (`../s/t/{{lang}}/a.png`, `./{{lang}}/a.png`),
    (`../s/t/${LANG}/a.png`, `${LANG}/a.png`),
    (`a b/%7Bc%7D/{d} e/f g.png`, `../../r/a%20b/%7Bc%7D/{d} e/f%20g.png`),
    (`./{v}/b.md`, `../../r/{v}/b.md`),
    (`./{v}/c.md`, `../../r/%7Bv%7D/d.md`),
  )

  library =
    library_of([("r/a.md", "[a](<{before}>)"), (`r/{v}/b.md`, "# B"), (`r/{v}/c.md`, "# C")])
  done = moved(library, "move r/a.md -> s/t/a.md\n" + `move r/{v}/c.md -> r/{v}/d.md`)
  expect text_of(done, "s/t/a.md") == "[a](<{after}>)"
}

test "a destination with just the text that would go there is taken as the copy" {
  library = library_of([("a.md", "# A"), ("b.md", "# A"), ("c.md", "[a](a.md) [b](b.md)")])
  done = moved(library, "move a.md -> b.md")
  expect text_of(done, "a.md") == "no file" and text_of(done, "c.md") == "[a](b.md) [b](b.md)"
}

test "a move is refused if its source is missing or has moved, or its destination is taken" {
  library = library_of([("a.md", "# A"), ("b.md", "# B"), ("old.md", stub("old.md", "b.md"))])
  expect complaint(library, "move x.md -> y.md") == "x.md isn't a topic in the library"
  expect complaint(library, "move a.md -> b.md").starts_with("b.md already exists")
  expect complaint(library, "move a.md -> old.md") == "old.md is taken by the stub for b.md"
  expect complaint(library, each("move old.md -> y.md", "split old.md#x -> y.md"))
    == "old.md has already moved to b.md"
}

// The pieces that odd topics are made of, between semicolons.
const marks =
  "\n;\n;\n\n;\n\n;\r\n; ;    ;> ;- ;\n# X\n;\n## X\n;\n## Y\n;\n# X \{#x}\n;# ;---;===;```;`;"
    + "[a](b.md);[a](#x);![i](i.png);[r];\n[r]: b.md#b\n;[^n];\n[^n]: ;|;\n|-|\n;<pre>;</pre>;<div>;"
    + "[./b.md](./b.md);\n## [a.md](a.md#x)\n;<a href=./b.md>./b.md</a>;"
    + "<a id=z></a>;<a id=z></a>\n\n***\n;<img src=i.png>;<!--;-->;\\;*;é;\u{c}"

// A cut or a respelling may give up on odd text. But what they do make has to pass the rehearsal,
// which compares what each address opens on.
test "however odd a topic is, its pieces open as it did, and none of its words is lost" (
  seed: u64,
) {
  var rng = random.new(seed)
  pieces = marks.split(';').list()
  var accepted = 0
  for _ in 0..40 {
    var text = "", words = List<Text>()
    for i in 0..rng.below(20) {
      if rng.below(4) == 0 {
        words.push("word{i}.")
        text += "word{i}."
      }

      text += try rng.choice(pieces)
    }

    library = library_of([("a.md", text), ("b.md", "# B\n[a](a.md) [x](a.md#x) [z](a.md#z)")])
    var orders = if rng.below(2) == 0 { Text("move a.md -> m/a.md\n") } else { "" }
    for i, section in library.topics["a.md"].sections {
      if section.anchor.is_empty() or orders.contains("#{section.anchor} ") { continue }
      if rng.below(2) == 0 { orders += "split a.md#{section.anchor} -> s/{i}.md\n" }
    }

    done = moved(library, orders) catch e {
      expect not e.message.contains("would no longer lead")
        and not e.message.contains("would break")
      continue
    }

    for word in words {
      expect done.topics.any((_, topic) => topic.text.contains(word))
    }

    accepted += 1
  }

  expect accepted >= 10
}
