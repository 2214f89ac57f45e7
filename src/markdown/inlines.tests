import tasks

fn scanned(text: Str) -> Found {
  find_in_text(text, Span { start: 0, end: text.size }, Set.of(["guide", "^1"]))
}

fn scanned_html(text: Str) -> Found { find_in_html(text, Span { start: 0, end: text.size }, Set()) }

fn references(text: Str) -> Text {
  scanned(text).references.map(span => span.of(text).utf8_lossy()).join(" ")
}

test "references are found in links, images and HTML" {
  expect references("[a](a.md) ![b](<b c.png> 'title') [c\nd](\n d.md#x\n)")
    == "a.md b c.png d.md#x"
  expect references("[![a](a.png)](b.md) [c [d] e](f.md)") == "a.png b.md f.md"
  expect references(`<a class=x href="a.md">a</a> <img src='b.png'/>`) == "a.md b.png"
}

test "a poster, an object's data and each path in a srcset are references" {
  expect references("<video poster=a.png> <object data=' b.svg '> <p data=c.png>") == "a.png b.svg"
  (srcset, paths) = each(
    ("a.png", "a.png"),
    (" a.png 1x,b.png\n 2x , c.png, d.png,,", "a.png b.png c.png d.png"),
    ("a,b.png 480w, data:image/png;base64,AA 2x", "a,b.png data:image/png;base64,AA"),
    (`i/{{ a, b }}/a.png {{ c, d }}x, b.png`, `i/{{ a, b }}/a.png b.png`),
    (" , ", ""),
  )

  expect references("<img srcset='{srcset}'>") == Text(paths)
}

test "what only looks like a link isn't a reference" {
  text = each(
    `\[a](a.md)`,
    "[a] (a.md)",
    "[a](a b.md)",
    "a](a.md)",
    "<!-- [a](a.md) -->",
    "<https://a.example/[a](a.md)>",
    "[x][guide](a.md)",
  )
  expect references(text) == ""
  expect references("[a [b](b.md)](a.md)") == "b.md"
}

test "code hides references" {
  expect references("`[a](a.md)` ``b ` [b](b.md)`` <code>[c](c.md)</code> [d](d.md)") == "d.md"
  expect references("[a`](a.md)`") == ""
  expect references("[`a`](a.md) `` [b](b.md) `") == "a.md b.md"
  expect references("\\`[a](a.md)`") == "a.md"
}

test "a block of HTML has no Markdown in it" {
  text = `<td>[a](a.md) <a href="b.md"> <pre><a href="c.md"></pre> <!-- <a href="d.md">`
  expect scanned_html(text).references.map(span => span.of(text).utf8_lossy()) == ["b.md"]
}

// The pieces that tags are made of, between semicolons.
const tag_marks =
  "<a ;<a;<x:y;<img\n;href=;href;src = ;a.md;b.md?v=1;\"c.md\";'d.md';\";';=;,;/;@x; ;>;>"

test "a block of HTML has the references that a browser finds in it" (picks: List<u8>) {
  pieces = tag_marks.split(';').list()
  text = picks.map(pick => pieces[pick % pieces.size]).join("") + "x'\"'\">"
  var expected = List<Text>()
  found = scanned_html(text)
  for token in html.tokens(text) {
    :start(tag) = token else continue
    for (key, value) in tag.attributes {
      if key is "href" | "src" and not value.is_blank() { expected.push(value.trim()) }
    }
  }

  spellings = found.references.map(span => span.of(text).trim().utf8_lossy())
  expect spellings.filter(spelling => not spelling.is_empty()) == expected
}

test "only labels that are defined are used" {
  labels = scanned("[a][Guide] [guide][] [GUIDE][^1] [other] [guide][other]").labels
  expect labels.map(label => label.name) == ["guide", "guide", "guide", "^1"]
}

test "any tag's id is an anchor, and so is a link's name" {
  anchors = scanned(`<a name="a"></a> <span id="b&amp;c"> <input name="d">`).anchors
  expect anchors.map(anchor => anchor.name) == ["a", "b&c"]
}

test "examples inside examples are read quickly" {
  text = "<pre><code>".repeat(50_000) + "<a href=a.md>"
  links = tasks.isolated(limits: tasks.Limits { cpu: :total(5s) }, () => {
    scanned_html(text).example_links
  })

  expect links.map(span => span.of(text).utf8_lossy()) == ["a.md"]
}

test "a long paragraph of unclosed tags is read quickly" {
  text = "<!-- <code> ".repeat(50_000) + "[a](a.md)"
  expect tasks.isolated(limits: tasks.Limits { cpu: :total(5s) }, () => references(text)) == "a.md"
}

test "a long block of marked HTML is read quickly" {
  piece =
    each("x<y ", "<td markdown>`a`</td>", "<b markdown>\n", "[a\n", "~~~\n", "`</i><i markdown>\n")
  text = "<div markdown>\n{piece.repeat(20_000)}[a](a.md)"
  links = tasks.isolated(limits: tasks.Limits { cpu: :total(5s) }, () => {
    scanned_html(text).references
  })

  expect links.map(span => span.of(text).utf8_lossy()) == ["a.md"]
}
