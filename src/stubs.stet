// A forwarding stub is a line that stands where a topic or a section was, and links to where it is
// now. It's ordinary Markdown, so any reader can follow it.
import html
import ./addresses { Address }
import ./markdown/syntax { Span }

const ending = "). <!-- forwarding stub -->"

// `anchor` is empty in the stub for a whole topic. `spelling` is its link's destination.
pub data Stub { anchor: Text, line: Span, spelling: Span }

// Returns the line that forwards from the topic `from` to the address `to`, without a line ending.
pub fn line(from: Str, to: Address, title: Str) -> Text {
  var escaped = ""
  for char in title.chars {
    if char is '\\' | '[' | ']' | '<' | '`' | '*' | '_' | '&' { escaped.push('\\') }
    escaped.push_char(if char is '\r' | '\n' { ' ' } else { char })
  }

  "{opening(to.anchor)}[{escaped}]({addresses.spell(from, to)}{ending}"
}

// Reads a paragraph as a stub. If someone has added words to it, it's their text, and not a stub.
pub fn read(text: [u8], paragraph: Span) -> Stub? {
  written = paragraph.of(text).trim_end()
  link = try written.strip_suffix(ending)
  if written.find_in(syntax.line_ends) is not none { return none }

  anchor = if link.strip_prefix("<a id=\"") is some(rest) {
    html.unescape_attribute(rest.cut('"').0.utf8_lossy())
  } else {
    ""
  }

  if not link.starts_with(opening(anchor)) { return none }
  title_end = try syntax.label_end(link, opening(anchor).size)
  if link.get(title_end) != '(' { return none }

  (spelling, end) = try syntax.destination(text, paragraph.start + title_end + 1)
  target = try addresses.Root {}.target("", spelling.of(text))
  if end != paragraph.start + link.size or target.anchor != anchor { return none }

  // A link that someone has pointed at a page is followed as any other of theirs is.
  if addresses.page_ending(spelling.of(text)) is not none { return none }
  Stub { anchor, line: paragraph, spelling }
}

fn opening(anchor: Str) -> Text {
  if anchor.is_empty() { return "This topic has moved to " }
  id = anchor.replace("&", "&amp;").replace("\"", "&quot;").replace("<", "&lt;")
  "<a id=\"{id}\"></a>This section has moved to "
}

fn read_line(text: Str) -> Stub? { read(text, Span { start: 0, end: text.size }) }

test "a stub reads back, whatever its anchor and its title" {
  anchor = each("", "power", `a "<&amp;> (b)`)
  text = line("a/b.md", Address { path: "c/d e.md", anchor }, each("Power", "[a]\n`b\\"))
  stub = try read_line(text)
  expect stub.anchor == anchor and stub.spelling.of(text).starts_with("../c/d%20e.md")
}

test "a line that someone has added to isn't a stub" {
  expect read_line("This topic has moved to [A](a.md). <!-- forwarding stub -->\n") is not none
  expect read_line(
    each(
      "This topic has moved to [A](a.md).",
      "This topic has moved to [A](a.md) and [B](b.md). <!-- forwarding stub -->",
      "Note: This topic has moved to [A](a.md). <!-- forwarding stub -->",
      "This topic has moved to [A](a.html). <!-- forwarding stub -->",
      "This topic has moved to [A](a.md#x). <!-- forwarding stub -->",
    )
  ) is none
}
