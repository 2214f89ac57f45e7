import ./helpers { stub, topic }

// Cuts up a.md, and returns the text of each piece and then of what's left.
fn cut_up(text: Str, orders: Str) -> List<Text> {
  made = cut("a.md", topic(text), plan.parse("plan", orders)) catch e { return [e.message] }
  (made.pieces.map(piece => piece.topic) + [made.left]).map(each => each.text.utf8_lossy())
}

fn forward(to: Str, title: Str) -> Text { stub("a.md", to, title) }

test "a moved topic is copied exactly, and each of its anchors gets a stub" {
  text = "---\nid: 7\n---\n\n# A\n\n\n## B\ntext"
  expect cut_up(text, "move a.md -> b.md")
    == [text, [forward("b.md", "A"), forward("b.md#a", "A"), forward("b.md#b", "B")].join("\n")]
  expect cut_up("", "move a.md -> b.md") == ["", forward("b.md", "its new place")]
}

test "a split takes a section with its subsections" {
  expect cut_up(
    "# A\ntext\n## B\n### C\n```\n## not a heading\n```\n\n## D\n",
    "split a.md#b -> b.md",
  )
    == [
      "# B\n## C\n```\n## not a heading\n```\n",
      "# A\ntext\n\n{forward("b.md#b", "B")}\n{forward("b.md#c", "C")}\n## D\n",
    ]
}

test "splits can be nested, in a topic that moves too" {
  texts = cut_up(
    "# A\n## B\n### C\n### D\n## E\n",
    "move a.md -> m.md\nsplit a.md#c -> c.md\nsplit a.md#b -> b.md",
  )
  expect texts[..3] == ["# A\n\n## E\n", "# C\n", "# B\n\n## D\n"]
  expect topic(texts[3]).has_moved_leaving_only_stubs() and topic(texts[3]).stubs.size == 6
}

test "each side gets the definitions and footnotes that it uses" {
  text =
    "# A\n[one]\n## B\n[^n]\n\n[one]: 1.md\n## C\n\n[two]: 2.md\n[three]: 3.md\n\n[^n]: [two]\n"
  expect cut_up(text, "split a.md#b -> b.md") == [
    "# B\n[^n]\n\n[one]: 1.md\n\n[two]: 2.md\n\n[^n]: [two]\n",
    "# A\n[one]\n\n{forward("b.md#b", "B")}\n[one]: 1.md\n## C\n\n[two]: 2.md\n[three]: 3.md\n\n[^n]: [two]\n",
  ]
}

test "an older stub stays at its address" {
  older = forward("z.md#z", "Z")
  expect cut_up("# A\n## B\n\n{older}\n### C\n", "split a.md#b -> b.md")
    == ["# B\n\n## C\n", "# A\n\n{forward("b.md#b", "B")}\n{older}\n{forward("b.md#c", "C")}"]
}

test "a split that can't be made is refused with its reason" {
  expect cut_up(each("# A", "> # B"), "split a.md#b -> b.md")
    == ["a.md#b isn't a heading, or is inside a list, a quote or a note"]
  expect cut_up("<a id=x></a> a\n# B\n<a id=x></a>", "split a.md#b -> b.md")
    == ["a.md has the anchor x on both sides of a split"]
}

// What can stand above a heading, by whether it counts as the topic's own text.
const unseen: List<Text> = [
  " \t",
  "<!-- c -->",
  "<!--\n\n# C\n\n-->",
  "<!-- c --> <a id=p></a>",
  "<a id=q></a><!-- c -->",
  "<a name=r>\n</a>",
  "<a id=s />",
  "<span id=t></span>",
  "<div id=u></div>",
  "<p><a id=v></a></p>",
  "<a id=w></a><br>",
  "[r]: r.png",
  "[d]:\n  d.md 'Title'",
  "[^n]: A note.\n\n    # In the note\n\n        code",
  "[^m]:",
  `<a id="z"></a>This section has moved to [Z](z.md#z). <!-- forwarding stub -->`,
]

const seen: List<Text> = [
  "Text.",
  "![i](i.png)",
  "![i][r]",
  "[a](a.md)",
  "```\n```",
  "`c`",
  "<pre>c</pre>",
  "***",
  "*",
  ">",
  "> # Quoted",
  "> <!-- c -->",
  "| a |\n|-|",
  "<hr>",
  "<img id=i src=i.png>",
  "<input id=j>",
  "<!-- c --> Text.",
  "<a id=k>Text.</a>",
  "<a id=l></a>![i][r]",
  "[e]: e.md\nText.",
  "This topic has moved to [Z](z.md).",
]

// Splits off the heading that's below these blocks.
fn expect_opening_kept(start: Str, above: [Text], heading: Str) {
  text = "{start}{above.join("\n\n")}\n\n{heading}\n\n# C\n\n[r]: r.png\n"
  texts = cut_up(text, "split a.md#b -> b.md")
  if above.find_where(block => seen.has(block)) is some(opening) {
    kept = above[..opening + 1]
    expect texts.size == 2 and texts[1].starts_with("{start}{kept.join("\n\n")}\n")
  } else {
    expect texts.size == 1 and texts[0].starts_with("a.md#b opens its topic")
  }
}

test "a topic keeps the first thing that a reader sees, or else the split is refused" {
  start = each("", "\u{feff}", "---\nid: 7\n---\n")
  above = [each(unseen), each(seen + [""]), each("", "<a id=y></a>")]
  expect_opening_kept(start, above, each("# B", "B\n-"))
}

test "a split leaves a topic its opening, whatever mix of blocks is above the heading" (
  picks: List<u8>,
) {
  blocks = unseen + seen
  above = Set.of(picks.map(pick => blocks[pick % blocks.size])).keys()
  expect_opening_kept("", above, "### B")
}

test "HTML that shows no text and has no anchor counts as a topic's opening" {
  opening = each("<br>", "<style></style>", "<div>")
  expect cut_up("{opening}\n\n# B\n", "split a.md#b -> b.md")
    == ["# B\n", "{opening}\n\n{forward("b.md#b", "B")}"]
}

// Ways to write the anchor "on" above a heading.
const bare_anchors: List<Text> = [
  "<a id=on></a>",
  "<a name=\"on\"/>",
  "<a name=on>\n</a>",
  "<span id=on></span><!-- c -->",
  "<div id=on></div>",
  "<div id=on>",
  "<p>\n<a id=on></a>\n</p>",
  "<!-- c --> <a id=on></a>",
  "<hr id=on>",
]

// Splits off B and then, in another try, the section before it. Only B may take what's `above` it,
// and the section before has to keep its `ending`.
fn expect_divided(ending: Str, above: Str) {
  text = "# Top\n\n# A\n\n{ending}{above}\n\n# B\n\n[r]: r.png\n"
  expect cut_up(text, "split a.md#b -> b.md")[0] == "{above}\n\n# B\n\n[r]: r.png\n"

  definition = if ending.contains("[r]") { "\n[r]: r.png\n" } else { "" }
  expect cut_up(text, "split a.md#a -> b.md")[0] == "# A\n\n{ending.trim_end()}\n{definition}"
}

test "an anchor goes with the heading below it, if nothing is shown between them" {
  between = each(unseen.filter(block => not block.contains("stub") and not block.contains("[r]")))
  expect_divided("Text.\n\n", "{each(bare_anchors)}\n\n{between}{each("", "\n\n<br>", "\n\n***")}")
}

test "an anchor above a heading takes nothing along from the section before it" {
  ending = each(seen + ["<svg id=m>\n<path/>\n</svg>", "<a id=n></a><input>", "</div>"])
  expect_divided("Text.\n\n{ending}\n\n", each(bare_anchors))
}

test "an anchor goes with the heading below it even if no blank line is above it" {
  ending = each("Text.", "- Text.", "> Text.", "| a |\n|-|\n| b |", "<div>Text.</div>", "</div>")
  expect_divided(
    "{ending}\n",
    each("<a id=on></a>", "<a id=off></a>\n<span id=on></span><!-- c -->"),
  )
}

test "a heading in a note has an anchor, goes with the section around it, and can't be split at" {
  text = "# A\n\n## B\n\n!!! note\n\n    ## C\n\nMore.\n"
  expect cut_up(text, "split a.md#b -> b.md") == [
    "# B\n\n!!! note\n\n    ## C\n\nMore.\n",
    "# A\n\n{forward("b.md#b", "B")}\n{forward("b.md#c", "C")}",
  ]

  expect cut_up(text, "split a.md#c -> b.md")
    == ["a.md#c isn't a heading, or is inside a list, a quote or a note"]
}
