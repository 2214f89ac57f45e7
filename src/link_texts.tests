import ./helpers { library_of, moved, stub, text_of, topic }
import ./moving { schedule }
import ./plan { Order }
import ./refusal { Refusal }
import ./rehearsal { Write }

// What a link's text becomes if it gets this address in the topic `r/my power.md`.
fn text_for(link: Str, spelling: Str) -> Text {
  updated(link, topic(link).link_texts[0], spelling, "r/my power.md") else "kept"
}

fn expect_texts(cases: [(Str, Str, Str)]) {
  for (link, spelling, text) in cases { expect text_for(link, spelling) == Text(text) }
}

test "a file name becomes the new file name, even if it was the whole address" {
  expect_texts([
    ("[a.md](../r/a.md#x)", "../s/b.md#x", "b.md"),
    ("[a.md](a.md)", "../s/b.md", "b.md"),
    ("[a.html](/r/a.html?v=a/b)", "/s/b.html?v=a/b", "b.html"),
    ("[a.md](a.md)", "../r/a.md", "kept"),
  ])
}

test "an address becomes the new address, and still leaves off what it did" {
  suffix = each("", "?v=2", "#x", "?v=2#x")
  expect text_for("[r/a.md{suffix}](r/a.md?v=2#x)", "s/b.md?v=2#x") == "s/b.md{suffix}"
  expect text_for("[a.md#x](a.md#x)", "../r/a.md#x") == "../r/a.md#x"
}

test "if the new address is only an anchor, text that had none becomes the topic's file name" {
  expect_texts([
    ("[a.html](a.html#x)", "#x", "my power.md"),
    ("[../s/a.md](../s/a.md#x)", "#x", "my power.md"),
    ("[a.md#x](a.md#x)", "#x", "#x"),
    ("[#v1.2](#v1.2)", "b.md#v1.2", "b.md#v1.2"),
  ])
}

test "a folder's path has no file name" {
  expect_texts([
    ("[../r/](../r/)", "../s/t/", "../s/t/"),
    ("[..](..)", "../r", "../r"),
    ("[v1.2](../v1.2)", "../v2/", "../v2/"),
    ("[r/](../r/)", "../s/", "kept"),
    ("[..](../..)", "../r", "kept"),
  ])
}

test "a writer's own words are kept, and so is the text of a link whose address stays" {
  words = each("see a.md", "A.md", "a.md.", "a.html", "r/a.md", "a.md#x", "../r/a.md#y", "#x", "")
  expect text_for("[{words}](../r/a.md#x)", "b.md#x") == "kept"
  expect_texts([
    ("[a](a)", "b", "kept"),
    ("[#x](#x)", "b.md#x", "kept"),
    ("[a%20b.md](a%20b.md)", "a%20b.md", "kept"),
    ("<p><a href=a.md>*a.md*</a>", "b.md", "kept"),
    (`<p><a href=a.md>a\.md</a>`, "b.md", "kept"),
  ])
}

test "text is matched as it's shown" {
  link = each(
    "[a b.md](a%20b.md)",
    "[a%20b.md](a%20b.md)",
    "[a b.md](<a b.md>)",
    "> [a \r\n>  b.md](a%20b.md)",
    `[rx\_gain.md](rx_gain.md)`,
    "[größe (1).md](gr%C3%B6%C3%9Fe%20%281%29.md)",
    "[a%20b.md](a%2520b.md)",
    "<p><a href='Q%26A.md'>Q&amp;A.md</a>",
  )
  expect text_for(link, "c%20d.md") == "c d.md"
  expect text_for(`[rx\_gain (1).md](<rx_gain (1).md>)`, "r/rx_gain%20%281%29.md") == "kept"
}

test "new text is only escaped where it would be read as markup, or can't be shown" {
  expect_texts([
    ("[a.md](a.md)", "Q%26A_rx%20%281%29.md", "Q&A_rx (1).md"),
    ("[a.md](a.md)", "R%26reg.md", "R&amp;reg.md"),
    ("[a.md](a.md)", "__a__%5B%2A%5D%7C.md", `\_\_a\_\_\[\*\]\|.md`),
    ("<p><a href=a.md>a.md</a>", "_a_%3Cb%3E%26.md", "_a_&lt;b>&amp;.md"),
    ("[a.md](a.md)", "caf%E9%20%0A.md", "caf%E9 %0A.md"),
    ("[a.md](a.md)", "%7Bb%7D.md", "%7Bb%7D.md"),
    ("[a.md?q=a%26b c](a.md?q=a%26b%20c)", "b.md?q=a%26b%20c", "b.md?q=a%26b c"),
    (`[v/{{ _n | f }}.md](<v/{{ _n | f }}.md>)`, `../v/{{ _n | f }}.md`, `../v/{{ _n | f }}.md`),
  ])
}

test "a text is updated in a topic's opening and in a heading, whose references keep working" {
  library = library_of(
    [
      ("r/a.md", "# A"),
      ("r/b.md", "See [./a.md](./a.md).\n\n## In [a.md](a.md)\n"),
      ("c.md", "# [r/b.md](r/b.md#in-amd)\n[top](#rbmd) [b](r/b.md)"),
    ],
    "r/b.md",
  )

  done = moved(library, "move r/a.md -> r/d.md\nmove r/b.md -> s/b.md")
  expect text_of(done, "s/b.md")
    == "See [../r/d.md](../r/d.md).\n\n## In [d.md](../r/d.md) \{#in-amd}\n"
  expect text_of(done, "c.md") == "# [s/b.md](s/b.md#in-amd) \{#rbmd}\n[top](#rbmd) [b](s/b.md)"
}

// Topics that show a link, for the @, in their opening or in a heading.
const link_places: List<Text> = [
  "@",
  "See @ and [./a.md](./a.md).",
  "# @ \{#x}",
  "Text\n\n## [./a.md](./a.md) @ \{#x}",
]

test "no stage may change a link's words in an opening or a heading, unless they show its address" {
  form = each(link_places).replace("@", each("[%](a.md)", "[**%**](a.md)", "<a href=a.md>%</a>"))
  words = each("Power", "Fig. 1", "on/off", "m.md")
  library = library_of([("a.md", "# A"), ("b.md", form.replace("%", words))])
  (orders, path) = each(("", "b.md"), ("move b.md -> c.md", "c.md"))
  var rehearsal = schedule(library, plan.parse("plan", orders)).rehearsal

  reworded = topic(form.replace("%", each("Steps", "a.md")))
  expect rehearsal.add(:rewrite, [
    Write.in_place(rehearsal.library, path, reworded),
  ]) fails Refusal { .. }
}

test "a link in an opening or a heading may come to show its address, or stop showing it" {
  (before, after) =
    each(("[m.md](r/s.md)", "[m.md](m.md)"), ("[r/s](r/s)", "[m](m)"), ("[s](r/s)", "[s](m)"))
  form = each(link_places)
  library = library_of(
    [("r/s.md", "# S"), ("b.md", form.replace("@", before)), ("o.md", stub("o.md", "b.md"))],
    "o.md",
  )
  (line, path) = each(("", "b.md"), ("move b.md -> c.md", "c.md"))
  expect text_of(moved(library, "move r/s.md -> m.md\n{line}"), path) == form.replace("@", after)
}

// The pieces that odd names are made of, between commas.
const name_marks = "a,b, ,_,*,[,],(,),<,b>,`,\\,|,~,^,!,&,amp,;,%,20,2E,#,?,\{,},',\",é,.,\u{7}"

// An @ stands for a link's text, and a % for its address.
const link_forms: List<Text> = [
  "[@](%)",
  "[_@_](%)",
  "# [**@**](%) \{#x}",
  "| a |\n|-|\n| [@](%) |",
  "A <a href='%'>@</a>",
  "<p><a href=%><i>@</i></a>",
]

test "however odd a name is, a link's text shows it, and follows it again" (picks: List<u8>) {
  pieces = name_marks.split(',').list()
  name = picks.first_items(6).map(pick => pieces[pick % pieces.size]).join("") + ".md"
  if name.starts_with(".") { return }  // It would be hidden.
  form = link_forms.join("\n\n")
  library = library_of([("r/c.md", ""), ("i.md", form.replace("@", "c.md").replace("%", "r/c.md"))])
  away = schedule(library, [
    Order { from: Address { path: "r/c.md" }, to: "r/{name}" },
  ]).rehearsal.library

  words = away.topics["i.md"].link_words()
  expect words.size == link_forms.size
  if not name.has('{') and not name.has(7) { expect addresses.unescape(words[0]) == name }

  on = schedule(away, [
    Order { from: Address { path: "r/{name}" }, to: "r/d.md" },
  ]).rehearsal.library
  expect text_of(on, "i.md") == form.replace("@", "d.md").replace("%", "r/d.md")
}

test "a stub's link keeps its title, even if that's a file's name" {
  library = library_of([("a.md", stub("a.md", "b.md", "b.md")), ("b.md", "# b.md")], "a.md")
  expect text_of(moved(library, "move b.md -> c.md"), "a.md") == stub("a.md", "c.md", "b.md")
}
