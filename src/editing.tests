fn parse(text: Str) -> Topic { Topic.parse(copy text.bytes) }

fn shown(topic: Topic?) -> Text { topic.map(made => made.text.utf8_lossy()) else "refused" }

fn with_first_reference(text: Str, spelling: Str) -> Text {
  topic = parse(text)
  edits = [Edit { span: topic.references[0], text: copy spelling.bytes }]
  shown(respell(topic, "t.md", with_link_texts(topic, "t.md", edits)))
}

test "respelling a link that has a writer's own words changes nothing but the spelling" {
  expect with_first_reference("`[a](a.md)` [a]( a.md 'a.md' )\r\n\n", "b/c.md")
    == "`[a](a.md)` [a]( b/c.md 'a.md' )\r\n\n"
}

test "respelling updates a text that shows the address, and keeps its bold and italics" {
  link = each("[**_@_**](@ 'a.md')", "<a href=@>*@*</a>", "<p><a href=@>\n  <b>@</b>\n</a>")
  expect with_first_reference(link.replace("@", "a.md"), "b.md") == link.replace("@", "b.md")
}

test "a text that's code is never updated" {
  words = each("`a.md`", "**`a.md`**", "<code>a.md</code>")
  expect with_first_reference("[{words}](a.md)", "b.md") == "[{words}](b.md)"
}

test "a heading keeps its anchor when its link's text is updated" {
  (before, after) = each(
    ("## See [a.md](a.md) ##\n", "## See [b.md](b.md) \{#see-amd} ##\n"),
    ("> [a.md](a.md)\n> ---", "> [b.md](b.md) \{#amd}\n> ---"),
    ("# [a.md](a.md) \{#x}", "# [b.md](b.md) \{#x}"),
    ("# [a.md](a.md)\n# b.md", "# [b.md](b.md) \{#amd}\n# b.md \{#bmd}"),
    ("# [../b.md](../b.md)", "# [b.md](b.md)"),
    ("# [../](../)", "# [../](b.md)"),
  )

  expect with_first_reference(before, "b.md") == Text(after)
}

test "a spelling that would change how the text reads is refused" {
  expect with_first_reference("[a](a.md)", "b c.md") == "refused"
  expect with_first_reference("[a](a.md) `b`", "a.md)`") == "refused"
}

test "an edit of a link's text is refused unless it's from the old address to the new one" {
  (text, words, spelling) = each(
    ("[see](a.md)", "b.md", "b.md"),
    ("[a.md](a.md)", "c.md", "b.md"),
    ("[a.md](./a.md)", "./a.md", "./a.md"),
  )

  topic = parse(text)
  edits = [
    Edit { span: topic.link_texts[0].words, text: copy words.bytes },
    Edit { span: topic.references[0], text: copy spelling.bytes },
  ]

  expect shown(respell(topic, "t.md", edits)) == "refused"
}

test "an edit inside an example is refused, even of white space at its end" {
  start = each(4, 5)
  change = Edit { span: Span { start, end: start + 1 }, text: [] }
  expect shown(respell(parse("    a \n"), "t.md", [change])) == "refused"
}

// Keeps every other piece between the bars, starting with the first. A piece that begins with + is
// added in place of being dropped.
fn rearranged(marked: Str, raise: Int = 0) -> Text {
  var parts = List<Part>(), start = 0
  for i, piece in marked.split('|').list() {
    if i % 2 == 0 { parts.push(:keep(Span { start, end: start + piece.size })) }
    if piece.starts_with("+") { parts.push(:add(copy piece.trim().bytes)) }
    start += piece.size
  }

  shown(rearrange(parse(marked.replace("|", "")), parts, raise))
}

test "a topic that's kept whole doesn't change" {
  text = each("", "\n\n# A\n\n\n", "a  ", "\u{feff}---\na: b\n---\n")
  expect rearranged(text) == text
}

test "a cut leaves one blank line" {
  expect rearranged("a  \n\n\n|b\n|\n\n # c\n\n|d") == "a  \n\n # c\n"
  expect rearranged("a\r\n|+b\r\n|# c") == "a\r\n\r\n+b\r\n\r\n# c"
  expect rearranged("|a\n\n|# b\n") == "# b\n"
}

test "headings are raised" {
  expect rearranged("|# A\n|B-c\n---\n### D\n> ## E\n##\n", raise: 1)
    == "B-c\n===\n## D\n> ## E\n#\n"
}

test "a heading keeps its anchor when one with the same title goes" {
  expect rearranged("|# A\n|# A\n# B\n# B\nA\n-\n") == "# A \{#a-1}\n# B\n# B\nA \{#a-2}\n-\n"
  expect rearranged("# A\n# A\n|# A\n") == "# A\n# A\n"
}

test "a cut that would change how the text reads is refused" {
  expect rearranged("- a\n\n|b\n\n|    code\n") == "refused"
  expect rearranged("[a]\n\n|[a]: a.md\n") == "refused"
}
