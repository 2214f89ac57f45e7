// Shows each block as its kind and the words of its content.
fn outline(text: Str) -> Text {
  layout = scan(text)
  layout.blocks
    .map(block => {
      kind = match block.kind {
        :paragraph => "p"
        :cell => "cell"
        :heading(level) => "h{level}"
        :code => "code"
        :html => "html"
        :definition(label) => "[{label}]"
        :footnote(_) => "footnote"
      }

      "{kind}({block.content.of(layout.masked).utf8_lossy().words().list().join(" ")})"
    })
    .join(" ")
}

test "a heading is read from its marks or its underline" {
  expect outline("# A #\ntext\n##B\n\nC\nD\n===\r\nE\n-\n###")
    == "h1(A) p(text ##B) h1(C D) h2(E) h3()"
  expect outline("- a\n---\n# C#") == "p(a) h1(C#)"
}

test "a fence is closed only by a like one that's as long" {
  expect outline("````\n```\n~~~~\n# a\n`````\nb") == "code(```` ``` ~~~~ # a `````) p(b)"
  expect outline("```\na\n    ```\nb") == "code(``` a ``` b)"
  expect outline("``` a ` b\nc") == "p(``` a ` b c)"
}

test "a fence ends with its quote or its list item" {
  expect outline("> ```\n> a\nb") == "code(``` a) p(b)"
  expect outline("1. a\n\n   ```\n   b\n\n   c\nd") == "p(a) code(``` b c) p(d)"
}

test "indentation is counted from the list item's text" {
  expect outline("a\n    b\n\n    c\n\n\td") == "p(a b) code(c d)"
  expect outline("- a\n\n    b\n\n      c") == "p(a) p(b) code(c)"
  expect outline("- a\n  10. b\n\n      c") == "p(a 10. b) code(c)"
  expect outline("-\n\n    a") == "code(a)"
  expect outline(">\t\ta\n>\n>    b\nc") == "code(a) p(b c)"
}

test "a note's body is the lines that are indented four more columns than its first" {
  expect outline("a\n!!! b\n\tc\n\n\n    d\n\n        e") == "p(a !!! b) p(c) p(d) code(e)"
  expect outline("  ??? a\n\n      b\n\n     c") == "p(??? a) p(b) code(c)"
  expect outline("!!! a\n    b\nc\n\n    d") == "p(!!! a) p(b) p(c) code(d)"
  expect outline("!!! a\nb\n\n    c") == "p(!!! a b) code(c)"
  expect outline("!!! a\n    ```\n    b\nc") == "p(!!! a) code(``` b) p(c)"
  expect outline("> !!! a\n\n    b") == "p(!!! a) code(b)"
}

test "a note ends the quote, the list or the table above it" {
  expect outline("{each(">", "-")} a\n!!! b\n\n    c\n\n       d") == "p(a) p(!!! b) p(c) p(d)"
  expect outline("| a |\n|-|\n!!! b\n    c") == "cell(a) p(!!! b) p(c)"
}

test "only a line of prose opens a note, and only with one of the four marks" {
  above = each(
    "!!!a",
    "!! a",
    "=== a",
    "a !!! b",
    "# !!! a",
    "```\n!!! a\n```",
    "<div>\n!!! a",
    "    !!! a",
  )
  expect scan("{above}\n\n    b").blocks.last()?.kind is some(:code)
}

test "a line that opens a note with no body reads as any other does" {
  expect outline("!!! a !!!\n===") == "h1(!!! a !!!)"
  expect outline("  !!! a\n    b") == "p(!!! a b)"
}

test "an example in HTML goes on past a blank line" {
  expect outline("<pre>\n\n# a\n</pre>\nb") == "html(<pre> # a </pre>) p(b)"
  expect outline("<div><pre>\n\n# a\n</pre>\nb") == "html(<div><pre> # a </pre>) p(b)"
  expect outline("<div>\n# a\n\n# b") == "html(<div> # a) h1(b)"
}

test "definitions, footnotes and a table's cells are blocks" {
  expect outline("[a]: a.md\n[B]: <b.md> 't'\nc\n[d]: d.md") == "[a](a.md) [b](b.md) p(c [d]: d.md)"
  expect outline("[^1]: a\n\n    b\n\nc") == "p(a) footnote([^1]: a b) p(b) p(c)"
  expect outline("a\n| b | c |\n|:-|-|\nd \\| e | f") == `p(a) cell(b) cell(c) cell(d \| e) cell(f)`
}

test "front matter isn't text" {
  expect outline("\u{feff}---\ntitle: a\n---\n# b") == "h1(b)"
  expect outline("---\n\na\n\n---\n") == "p(a)"
}

test "a page break isn't a heading's underline" {
  expect scan("a\n\u{c}\nb").blocks.map(block => block.kind) == [:paragraph]
}

test "a page break can stand above an underline" {
  expect scan("a\n\n\u{c}\n---\n").blocks.map(block => block.kind) == [:paragraph, :heading(2)]
}

// An @ stands for a line's only character.
const odd_lines: List<Text> = ["@", " @ ", "> @", "- @", "a", "", "---", "===", "# a", "```", "|-|"]

test "a line with only a control character divides a topic as a line of text does" {
  text = [each(odd_lines), each(odd_lines[..4]), each(odd_lines)].join("\n")
  control = each("\u{1}", "\u{b}", "\u{c}", "\u{1a}")
  expect scan(text.replace("@", control)).blocks == scan(text.replace("@", "x")).blocks
}
