// Finds the references, anchors and code inside a block.
part marked

import html
import ./fences { fence_end }
import ./syntax { Span, Tag, white_space }

// Something with a name, and where it is in the topic.
pub data Named { name: Text, at: Size }

// The text of a `[text](address)` or an `<a href>`, if it has no code, image or tag in it. `words`
// leaves out any bold, italics and white space around the whole of it.
pub data LinkText { words: Span, spelling: Span, is_markdown: Bool }

// The lines that define a link's label or a footnote.
pub data Definition { label: Text, lines: Span }

pub data Found {
  references: List<Span> = [],     // each one's spelling
  example_links: List<Span> = [],  // those of images and clickable links in code
  link_texts: List<LinkText> = [],
  anchors: List<Named> = [],
  labels: List<Named> = [],            // where a definition or a footnote is used
  definitions: List<Definition> = [],  // those in marked HTML
  code: List<Span> = [],
  markup: List<Span> = [],  // what a reader doesn't see as text
}

// Reads a paragraph, a heading or a cell. `defined` has the labels that the topic defines.
pub fn find_in_text(topic: [u8], content: Span, defined: Set<Text>) -> Found {
  var scanner = Scanner {}
  scanner.scan_text(topic, content, defined)
  take scanner.found
}

// Reads a block of HTML, in which Markdown's marks mean nothing outside a marked element.
pub fn find_in_html(topic: [u8], content: Span, defined: Set<Text>) -> Found {
  var scanner = Scanner {}
  scanner.scan_html(topic, content, defined)
  take scanner.found
}

// If some HTML ends inside an element that holds code, returns that element's name.
internal fn example_left_open(topic: [u8], content: Span, within: Within = :prose) -> Text? {
  var scanner = Scanner { within }
  scanner.scan_html(topic, content)
  scanner.open_example
}

// What the text that's being read is part of. Only in prose can HTML be marked as Markdown.
internal type Within =
  | prose
  | example  // a `pre` or a `code`, where only images and clickable links are listed
  | fence    // one in marked HTML, which is only read for an example that it leaves open

// An `<a href>` that hasn't been closed. Its text begins at `start`.
type OpenLink { spelling: Span, start: Size }

type Scanner {
  found: Found = Found {},
  within: Within = :prose,
  open_link: OpenLink? = none,
  open_example: Text? = none,  // the element that holds code, if a block of HTML ends inside one
  unclosed: Set<Text> = Set(),  // closers that the rest of the block doesn't have
  marked: Map<Text, Int> = Map(),  // the closing tags that each open marked element waits for
}

// A `[` that hasn't been closed. `links_before` counts the links that had been found by then.
type Opener { at: Size, is_image: Bool, links_before: Int }
type Brackets { openers: List<Opener> = [], link_count: Int = 0 }

const special = ascii_set("\\`<[]!")

fn Scanner.scan_text(edit self, topic: [u8], content: Span, defined: Set<Text>) {
  text = topic[..content.end]
  var at = content.start, brackets = Brackets {}
  loop {
    at += text[at..].find_in(special) else return
    at = @scan_mark(text, at, edit brackets, defined)
  }
}

// Reads what begins with a special byte, and returns the position after it.
fn Scanner.scan_mark(
  edit self,
  text: [u8],
  at: Size,
  edit brackets: Brackets,
  defined: Set<Text>,
) -> Size {
  is_image = text[at..].starts_with("![")
  if text[at] == '`' {
    end = code_span_end(text, at) else return text.skip(at, "`")
    @found.code.push(Span { start: at, end })
    end
  } else if text[at] == '<' {
    autolink_end(text, at) else @scan_tag(text, at, defined) else at + 1
  } else if text[at] == '[' or is_image {
    bracket = if is_image { at + 1 } else { at }
    brackets.openers.push(Opener { at: bracket, is_image, links_before: brackets.link_count })
    bracket + 1
  } else if text[at] == ']'
      and brackets.openers.pop() is some(opener)
      and (opener.is_image or opener.links_before == brackets.link_count)  // Links can't be nested.
      and @scan_link(text, opener, at, defined) is some(end) {
    if not opener.is_image and text[opener.at + 1] != '^' { brackets.link_count += 1 }
    end
  } else {
    syntax.step(text, at)
  }
}

fn Scanner.scan_html(edit self, topic: [u8], content: Span, defined: Set<Text> = Set()) {
  text = topic[..content.end]
  var at = content.start
  loop {
    at += text[at..].find('<') else return
    at = @scan_tag(text, at, defined, is_block: true) else at + 1
    if not @marked.is_empty() { at = @scan_marked(text, at, defined) }
  }
}

// Returns the position after a code span, or none if nothing closes its backticks.
fn code_span_end(text: [u8], start: Size) -> Size? {
  opened = text.skip(start, "`")
  var at = opened
  loop {
    at += try text[at..].find('`')
    end = text.skip(at, "`")
    if end - at == opened - start { return end }
    at = end
  }
}

const url_ends = ascii_set_where(c => c <= ' ' or c is '<' | '>')

fn autolink_end(text: [u8], at: Size) -> Size? {
  end = at + 1 + (try text[at + 1..].find_in(url_ends))
  if text[end] == '>' and text[at..end].has(':') { end + 1 } else { none }
}

// Returns the position after a comment or a tag, or after the whole element if it holds code. In a
// block of HTML, one that isn't closed takes the rest of the block.
fn Scanner.scan_tag(
  edit self,
  text: [u8],
  start: Size,
  defined: Set<Text>,
  is_block: Bool = false,
) -> Size? {
  unclosed_end: Size? = if is_block { text.size } else { none }
  if text[start..].starts_with("<!--") {
    end = try (@closer_end(text, start + 2, "-->") else unclosed_end)
    @found.markup.push(Span { start, end })
    return end
  }

  tag = try (if is_block { syntax.loose_tag(text, start) } else { syntax.tag(text, start) })
  if tag.name == "a" {
    @scan_link_tag(text, start, tag, not is_block or not @marked.is_empty())
  }

  if is_block { @track_marking(text, tag) }
  @found.markup.push(Span { start, end: tag.end })
  for (key, value) in tag.attributes {
    is_shown = not tag.is_closing
      and if key == "href" { tag.name == "a" } else { tag.name != "script" }
    if @within is :example and not is_shown { continue }
    if key == "srcset" {
      @found.references.extend(srcset_paths(text, value))
    } else if key is "href" | "src" | "poster" or (key == "data" and tag.name == "object") {
      @found.references.push(unpadded(text, value))
    }
  }

  for value in tag.anchors() {
    @found.anchors.push(Named {
      name: html.unescape_attribute(value.of(text).utf8_lossy()),
      at: start,
    })
  }

  if tag.is_closing or not syntax.holds_code(tag.name) { return tag.end }
  shows_links = tag.name is "pre" | "code"
  if shows_links and @within is :example { return tag.end }

  closed = @closer_end(text, tag.end, "</{tag.name}>")
  if closed is some(end) {
    @found.markup.push(Span { start: end - "</{tag.name}>".size, end })
  }

  end = closed else unclosed_end else return tag.end
  if closed is none { @open_example = tag.name }
  example = Span { start: tag.end, end }
  @found.code.push(example)
  if shows_links { @scan_example(text, example, defined, is_block) }
  end
}

// As in a browser, any `<a>` or `</a>` ends the link before it.
fn Scanner.scan_link_tag(edit self, text: [u8], start: Size, tag: Tag, is_markdown: Bool) {
  before = @open_link.take()
  if tag.is_closing {
    link = before else return
    @add_link_text(text, Span { start: link.start, end: start }, link.spelling, is_markdown)
  } else if tag.attributes.first_where(((key, _)) => key == "href") is some((_, value)) {
    @open_link = OpenLink { spelling: unpadded(text, value), start: tag.end }
  }
}

fn Scanner.add_link_text(edit self, text: [u8], content: Span, spelling: Span, is_markdown: Bool) {
  var words = unpadded(text, content)
  while inside_emphasis(text, words, is_markdown) is some(inner) { words = inner }
  if reaches_into(@found.markup, words) or reaches_into(@found.code, words) { return }
  @found.link_texts.push(LinkText { words, spelling, is_markdown })
}

fn reaches_into(found: [Span], words: Span) -> Bool {
  found.last_where(span => span.start < words.end) is some(last) and last.end > words.start
}

// Takes one pair of marks or tags for bold or italics from around some text.
fn inside_emphasis(text: [u8], outer: Span, is_markdown: Bool) -> Span? {
  written = outer.of(text)
  if is_markdown and written.size > 2 and written[0] is '*' | '_' and written.last() == written[0] {
    inner = Span { start: outer.start + 1, end: outer.end - 1 }
    return if unpadded(text, inner) == inner { inner } else { none }
  }

  tag = try syntax.tag(text[..outer.end], outer.start)
  closer = "</{tag.name}>"
  if tag.name is not "b" | "strong" | "i" | "em"
      or not text[tag.end..outer.end].last_items(closer.size).equals_no_case_ascii(closer) {
    return none
  }

  unpadded(text, Span { start: tag.end, end: outer.end - closer.size })
}

// What's in a `pre` or a `code` is still HTML, and in a paragraph it's still Markdown.
fn Scanner.scan_example(edit self, text: [u8], example: Span, defined: Set<Text>, is_block: Bool) {
  var inside = Scanner { within: :example }
  if is_block { inside.scan_html(text, example) } else { inside.scan_text(text, example, defined) }
  @found.example_links.extend(inside.found.references)
  @found.labels.extend(inside.found.labels)
}

// A browser ignores white space around an address.
fn unpadded(text: [u8], value: Span) -> Span {
  end = value.start + value.of(text).trim_end_chars(white_space).size
  Span { start: text[..end].skip(value.start, white_space), end }
}

const srcset_gaps = ascii_set(" \t\r\n,")

// Reads `a.png 1x, b.png 2x`. As in a browser, a comma inside a path is part of it.
fn srcset_paths(topic: [u8], value: Span) -> List<Span> {
  text = topic[..value.end]
  var paths = List<Span>(), at = value.start
  loop {
    start = text.skip(at, srcset_gaps)
    if start == text.size { return paths }
    end = text[..find_unbraced(text, start, white_space)].trim_end_chars(",").size
    paths.push(Span { start, end })
    at = find_unbraced(text, end, ",")
  }
}

// Returns where the next of these bytes is that's not in a placeholder, or else the text's end.
fn find_unbraced(text: [u8], start: Size, wanted: AsciiSet) -> Size {
  var depth = 0
  for at in start..text.size {
    if depth == 0 and wanted.has(text[at]) { return at }
    if text[at] == '{' { depth += 1 }
    if text[at] == '}' and depth > 0 { depth -= 1 }
  }

  text.size
}

// Returns the position after the next `closer`. A search that fails isn't repeated, or a long block
// full of unclosed tags would take minutes.
fn Scanner.closer_end(edit self, text: [u8], start: Size, closer: Str) -> Size? {
  if @unclosed.has(closer) { return none }
  for at in start..text.size {
    if text[at..].starts_with_no_case_ascii(closer) { return at + closer.size }
  }

  @unclosed.add(closer)
  none
}

// If the brackets from `opener` to `close` are a link or an image, returns the position after it.
fn Scanner.scan_link(
  edit self,
  text: [u8],
  opener: Opener,
  close: Size,
  defined: Set<Text>,
) -> Size? {
  var end = close + 1
  if inline_destination(text, end) is some((spelling, after)) {
    @found.references.push(spelling)
    if not opener.is_image {
      @add_link_text(text, Span { start: opener.at + 1, end: close }, spelling, is_markdown: true)
    }

    end = after
  } else {
    (label, after) = try used_label(text, opener.at, close)
    if not defined.has(label) { return none }
    @found.labels.push(Named { name: label, at: opener.at })
    end = after
  }

  @found.markup.push(Span {
    start: if opener.is_image { opener.at - 1 } else { opener.at },
    end: if opener.is_image { close } else { opener.at + 1 },
  })

  @found.markup.push(Span { start: close, end })
  end
}

// Reads `(destination "title")`.
fn inline_destination(text: [u8], at: Size) -> (Span, Size)? {
  if text.get(at) != '(' { return none }
  (spelling, after) = try syntax.destination(text, text.skip(at + 1, white_space))
  close = text.skip(syntax.title_end(text, after) else after, white_space)
  if text.get(close) == ')' { (spelling, close + 1) } else { none }
}

// Reads `[text][label]`, `[label][]` or `[label]`. Returns the label and the position after it.
fn used_label(text: [u8], open: Size, close: Size) -> (Text, Size)? {
  is_footnote = text[open + 1] == '^' or text[close + 1..].starts_with("[^")
  end = if is_footnote { close + 1 } else { syntax.label_end(text, close + 1) else close + 1 }
  if end > close + 3 { return (syntax.label_key(text[close + 2..end - 1]), end) }
  if syntax.label_end(text, open) != close + 1 { return none }
  (syntax.label_key(text[open + 1..close]), end)
}
