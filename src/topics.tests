import tasks

fn parse(text: Str) -> Topic { Topic.parse(copy text.bytes) }

fn anchors_of(text: Str) -> Text { parse(text).anchors().map(anchor => anchor.name).join(" ") }

test "a heading's anchor is made from the text that a reader sees" {
  expect anchors_of("# Power & Cooling (5G)") == "power--cooling-5g"
  expect anchors_of("# Set `max_power` in [the _RAN_ tool](a.md) ![b](c.png)")
    == "set-max_power-in-the-ran-tool"
  expect anchors_of("# Größe <em>der</em> Q&amp;A\\!\n# rx_gain_db\n# ???")
    == "größe-der-qa rx_gain_db"
}

test "an image that begins a heading adds nothing to its anchor, though another can be pinned" {
  expect anchors_of("## ![icon](i.png) Power\n## ![icon](i.png) Power \{#-power}") == "power -power"
}

test "emphasis inside emphasis isn't part of an anchor" {
  expect anchors_of("# _Set **max** now_") == "set-max-now"
}

const emphases: List<Text> = ["", "_", "__", "*", "**", "***"]

test "emphasis never changes a heading's anchor" {
  (outer, inner) = (each(emphases), each(emphases))
  (left, right) = (each("", "Set ", "2 * "), each("", " rx_gain", " (dB)"))
  word = each("max", "max_power", "`_id`")
  expect anchors_of("# {outer}{left}{inner}{word}{inner}{right}{outer}")
    == anchors_of("# {left}{word}{right}")
}

test "a mark that pairs with no other stays in a heading's anchor" {
  expect anchors_of("# _tmp*\n# _max * 2\n# _a _b_\n# __c_") == "_tmp _max--2 _a-b _c"
}

test "a heading on two lines has the same anchor in a list" {
  expect anchors_of("- Power\n  supply\n  ---") == "power-supply"
}

test "however a heading's line is broken, its anchor is that of one line" {
  (first, later) = each(("", ""), ("> ", "> "), ("10. ", "    "), ("!!! a\n\t", "\t"))
  line_break = "{each("", " ", "\t")}{each("\n", "\r\n")}{later}{each("", "  ")}"
  tick = each("", "`")
  expect anchors_of("{first}Power  {tick}and{line_break}fans{tick}\n{later}===")
    == anchors_of("# Power  and fans")
}

test "headings with the same title are numbered" {
  expect anchors_of("# A\n# A\n# A 1\n# A") == "a a-1 a-1-1 a-2"
  expect anchors_of("# A\n# B \{#a}\n# C \{: #d .wide }") == "a-1 a d"
}

test "an anchor that stands above a heading belongs to its section" {
  topic = parse("text\n\n<a id=\"x\"></a>\n## A\n<a id=\"y\"></a>text\n## B")
  expect topic.sections.map(section => topic.line_number(section.start)) == [3, 6]
}

fn opens_on(text: Str) -> Text {
  wording = parse(text).opening_wording
  wording.start
    + wording.without(wording.updatable()).links.map(link => link.words + link.after).join("")
}

test "what a topic opens on is its first block that's seen, without what a move may respell" {
  expect opens_on("<!-- c -->\n\nSee [a](a.md)\nand ![b](b.png).\n\nMore.")
    == "See [a]()\nand ![b]()."
  expect opens_on("[a.md](a.md) or [b.md](a.md)") == "[]() or [b.md]()"
  expect opens_on(each("# A\nText", "A\n=", "## A \{#a}", "## [A](a.md) \{#a}")) == "A \{#a}"
  expect opens_on("## See [a.md](a.md) too") == "See  too \{#see-amd-too}"
  expect opens_on("```\n[a](a.md)\n```\n# A") == "```\n[a](a.md)\n```"
  expect opens_on("<a id=x></a>\n\n***\n# A") == "***"
  expect opens_on(each("", "[a]: a.md\n")) == ""
}

test "references are found in prose and not in examples" {
  topic = parse("""
    > [a](
    > a.md) `[x](x.md)`

    | ` | [b](b.md) | ` |
    |-|-|-|

    ```
    [x](x.md)
    ```

        [x]: x.md

    [c]: c.md
    [^1]: [d](d.md)
    """)
  expect topic.references.map(span => span.of(topic.text).utf8_lossy())
    == ["a.md", "b.md", "c.md", "d.md"]
  expect topic.code.size == 3
}

test "a note's title can have a reference" {
  expect contents("!!! note \"[a](a.md)\"\n    [b](b.md)")[0] == ["a.md", "b.md"]
}

test "a stub is a paragraph of its own, and isn't in an example" {
  stub = "This topic has moved to [A](a.md). <!-- forwarding stub -->"
  expect parse("{stub}\n").has_moved_leaving_only_stubs()
    and parse("{stub}\n").references.is_empty()
  expect parse("{stub}\n\nA note").stubs.size == 1
    and not parse("{stub}\n\nA note").has_moved_leaving_only_stubs()
  expect parse(each("```\n{stub}\n```", "> {stub}", "{stub}\nA note")).stubs.is_empty()
}

fn link_texts_of(text: Str) -> List<Text> {
  parse(text).link_texts
    .map(link => concat([link.words.of(text), " -> ", link.spelling.of(text)]).utf8_lossy())
}

test "a link's text is found inside any bold, italics and white space" {
  link = each("[@](b 'c')", "See <A class=c href=' b '>@</a>.")
  text = each("a", " a\n", "*a*", "__a__", "**_a_**", "<B>a</B>", "<em class=c> **a** </em>")
  expect link_texts_of(link.replace("@", text)) == ["a -> b"]
}

test "marks that don't make the whole text bold are part of it" {
  expect link_texts_of("[* a *](b) [*a_](b) [**_a**](b)") == ["* a * -> b", "*a_ -> b", "_a -> b"]
  expect link_texts_of("<p><a href=b>\n  <strong>*a*</strong>\n</a></p>") == ["*a* -> b"]
}

test "images, labels, examples, unclosed links and text with markup in it have none" {
  text = each(
    "![a](b)",
    "[a][b] [b]\n\n[b]: b",
    "[![a](a)](b)",
    "[`a`](b)",
    "[**<code>a</code>**](b)",
    "[<b>a</b><b>a</b>](b)",
    "[<u>a</u>](b)",
    "Type <code>[a](b)</code>",
    "<pre><a href=b>a</a></pre>",
    "<a href=b><img src=a></a>",
    "<a href=b>a<a name=c>a</a>",
    "<link href=b>a</a>",
    "<a href=b>a\n\n</a>",
  )
  expect link_texts_of(text).is_empty()
}

// The pieces that texts are made of, between semicolons.
const marks = "\n;\n\n;\r; ;    ;\t;> ;- ;1. ;# ;---;===;```;`;[;];](;);![;[^1];[a];:;|;|-|;<;>;"
  + "<pre>;</pre>;<code>;</code>;<a href=;<p markdown>;</p>;<!--;\";\\;_;&;\{#;};a;é;\u{c}"

test "whatever the text, references are in order, and outside code unless they're marked" (
  picks: List<u8>,
) {
  pieces = marks.split(';').list()
  text = picks.map(pick => pieces[pick % pieces.size]).join("")
  topic = tasks.isolated(limits: tasks.Limits { cpu: :total(1s) }, () => parse(text))
  for i, reference in topic.references {
    expect i == 0 or topic.references[i - 1].end <= reference.start
    if topic.example_links.has(reference) {
      expect topic.code.any(code => code.start <= reference.start and reference.end <= code.end)
    } else {
      expect topic.code.all(code => code.end <= reference.start or reference.end <= code.start)
    }
  }
}

test "whatever the text, links' texts are in order, and apart from code and references" (
  picks: List<u8>,
) {
  pieces = "{marks};<a href=b>;</a>;](b);*;<b>;</b>".split(';').map(piece => Text(piece))
  topic = parse(picks.map(pick => pieces[pick % pieces.size]).join(""))
  for i, link in topic.link_texts {
    expect i == 0 or topic.link_texts[i - 1].words.end <= link.words.start
    expect topic.references.has(link.spelling)
    for span in topic.code + topic.references {
      expect span.end <= link.words.start or link.words.end <= span.start
    }
  }
}

// The words of each reference, example and anchor.
fn contents(text: Str) -> List<List<Text>> {
  topic = parse(text)
  spans = [topic.references, topic.code]
  spans.map(list => list.map(span => span.of(text).utf8_lossy().words().list().join(" ")))
    + [topic.anchors().map(anchor => anchor.name)]
}

test "a note's body reads as it would outside the note" (picks: List<u8>) {
  pieces = "{marks};[a](a.md);\n!!! a\n".split(';')
    .map(piece => Text(piece))
    .filter(piece => piece != "\r")
  body = "\n" + picks.map(pick => pieces[pick % pieces.size]).join("") + "\n\n[b](b.md)"
  opener = each("!!! note", "??? tip \"Title\"", "???+ note", "=== \"Linux\"")
  expect contents(opener + body.replace("\n", "\n    ")) == contents(body)
}

test "a topic reads below any front matter as it does without it" (picks: List<u8>) {
  pieces = "{marks};[a](a.md);\n---\n;\n...\n".split(';').map(piece => Text(piece))
  body = "# A\n" + picks.map(pick => pieces[pick % pieces.size]).join("")
  (first, last) = (each("---", "\u{feff}--- \t"), each("---", "...") + each("", "\t "))
  fields = "a: '[b](b.md)'\nc: |\n  ...\n  ---\n....\n... d\n--- e"
  matter = "{first}\n{fields}\n{last}\n".replace("\n", each("\n", "\r\n"))
  expect contents(matter + body) == contents(body)
  expect parse(matter + body).opening == matter.size
}

test "marked HTML that isn't closed ends with its block, and so does a fence in it" {
  expect contents("<div markdown>\n\t\t[a](a.md)\n\n    [b](b.md)\n<p>[c](c.md)</div>")[0]
    == ["a.md"]
  expect contents("<div markdown>\n~~~\n[a](a.md)\n\n[b](b.md)")[..2]
    == [["b.md"], ["~~~ [a](a.md)"]]
}

test "a fence may open right after the marked tag, unless another tag follows it" {
  fence = each("```", "~~~")
  expect contents("<div markdown>{fence}\n[b](b.md)\n{fence}\n[a](a.md)")[0] == ["a.md"]
  expect contents("<td markdown>{fence}</td>\n<a href=a.md>")[0] == ["a.md"]
}

test "an example in marked HTML goes on past a blank line, even from a fence, but not from backticks" {
  below = "\n\n[a](a.md) </pre>"
  expect contents("<div markdown>\n{each("", "~~~\n")}<pre>{below}")[0].is_empty()
  expect contents("<div markdown>\n`<pre>`{below}")[0] == ["a.md"]
}

test "a stray backtick or bracket in marked HTML pairs with none in a fence or a later element" {
  text = each(
    "<td markdown>` [a](a.md)</td>\n<td markdown>`</td>",
    "<td markdown>`</td>\n<td><a href=a.md>`</a></td>",
    "<div markdown>` [a](a.md)\n~~~\n` [b](b.md)\n~~~",
    "<td markdown>[a](a.md) [</td><td markdown>](b.md)</td>",
  )
  expect contents(text)[0] == ["a.md"]
}
