// Headings, and the anchors that they get.
import html
import unicode
import ./markdown/blocks { Block }
import ./markdown/inlines { Found }
import ./markdown/syntax { Span, is_in_word }
import ./wordings { Wording }

// `name` is the anchor that the heading asks for. It's pinned if it was written out, as in
// `## Power {#supply}`, and is otherwise made from the title.
pub data Heading {
  level: Int,
  lines: Span,
  content: Span,
  is_nested: Bool,
  title: Text,
  wording: Wording,
  name: Text,
  is_pinned: Bool,
}

// `inside` is what was found in the heading's content.
pub fn read(text: [u8], block: Block, level: Int, inside: Found) -> Heading {
  pin = read_pin(block.content.of(text))
  end = block.content.start + (pin?.0 else block.content.end - block.content.start)
  content = Span { start: block.content.start, end }
  title = Text(visible_text(text, content, inside).trim())
  wording = if inside.link_texts.is_empty() {
    Wording { start: title }
  } else {
    wording_of(text, content, inside)
  }

  Heading {
    level,
    lines: block.lines,
    content: block.content,
    is_nested: block.is_nested,
    name: pin?.1 else slug(title),
    is_pinned: pin is not none,
    title,
    wording,
  }
}

fn wording_of(text: [u8], content: Span, inside: Found) -> Wording {
  var wording = Wording {}, start = content.start
  for link in inside.link_texts {
    if link.words.end > content.end { break }
    wording.add(visible_text(text, Span { start, end: link.words.start }, inside))
    wording.add_link(text, link)
    start = link.words.end
  }

  wording.add(visible_text(text, Span { start, end: content.end }, inside).trim_end())
  wording
}

// Returns each heading's anchor. When a name is taken, a number is added, as in `example-1`.
pub fn anchors(headings: [Heading]) -> List<Text> {
  var taken = Set.of(headings.filter(heading => heading.is_pinned).map(heading => heading.name))
  var repeats = Map<Text, Int>(), assigned = List<Text>()
  for heading in headings {
    var anchor = heading.name
    while not heading.is_pinned and not anchor.is_empty() and taken.has(anchor) {
      repeats.increment(heading.name)
      anchor = "{heading.name}-{repeats[heading.name]}"
    }

    taken.add(anchor)
    assigned.push(anchor)
  }

  assigned
}

// Reads a final `{#name}` or `{: #name .class }`, and returns where it begins and the name.
fn read_pin(content: [u8]) -> (Size, Text)? {
  (before, attributes) = (try content.strip_suffix("}")).cut_last('{')
  word =
    try (try attributes).trim_start_chars(":").words().first_where(word => word.starts_with("#"))
  if word.size > 1 { (before.size, word[1..].utf8_lossy()) } else { none }
}

// GitHub's rule: lower case, a dash for each space, and no other punctuation but `-` and `_`.
fn slug(title: Str) -> Text {
  var name = ""
  for char in unicode.lower(title).chars {
    if char == ' ' {
      name.push('-')
    } else if char is '-' | '_' or unicode.category(char).label[0] is 'L' | 'M' | 'N' {
      name.push_char(char)
    }
  }

  name
}

// Returns the text that a reader sees.
fn visible_text(text: [u8], content: Span, inside: Found) -> Text {
  var visible = List<u8>(), openers = List<Span>(), at = content.start
  while at < content.end {
    rest = text[at..content.end]
    if inside.markup.first_where(span => span.has(at)) is some(markup) {
      at = markup.end
    } else if inside.code.first_where(span => span.has(at)) is some(code) {
      visible.extend(on_one_line(code.of(text).trim_chars("`").trim()))
      at = code.end
    } else if rest[0] == '&' and html.parse_reference(rest[1..], true) is some((character, size)) {
      visible.extend(character)
      at += 1 + size
    } else if rest[0] is '_' | '*' {
      size = rest.find_where(byte => byte != rest[0]) else rest.size
      add_marks(edit visible, edit openers, rest[..size], rest.get(size))
      at += size
    } else if syntax.white_space.has(rest[0]) {
      gap = rest[..rest.skip(0, syntax.white_space)]
      visible.extend(on_one_line(gap).replace("\t", " "))
      at += gap.size
    } else {
      size = syntax.step(rest, 0)
      visible.push(rest[size - 1])
      at += size
    }
  }

  visible.utf8_lossy()
}

// Each line break becomes one space, along with the white space around it.
fn on_one_line(text: [u8]) -> List<u8> {
  var line = List<u8>(), at = 0
  while text[at..].find_in(syntax.line_ends) is some(size) {
    line.extend(text[at..at + size].trim_end_chars(syntax.blanks))
    line.push(' ')
    at = text.skip(at + size, syntax.white_space)
  }

  line.extend(text[at..])
  line
}

// Adds a run of `_` or `*`, which comes before `next`. Marks are kept unless they pair up around
// some words, as they don't in `max_power`. `openers` are those in `visible` that still may.
fn add_marks(edit visible: List<u8>, edit openers: List<Span>, marks: [u8], next: u8?) {
  may_close = visible.last() != ' ' and not is_in_word(next)
  may_open = not is_in_word(visible.last()) and next != ' '
  var left = marks.size
  while may_close and left > 0 {
    at = openers.find_last_where(each => visible[each.start] == marks[0]) else break
    opener = openers[at]
    end = max(opener.start, opener.end - left)
    visible.remove_range(end, opener.end)
    left -= opener.end - end
    openers.truncate(at)
    if opener.start < end { openers.push(Span { start: opener.start, end }) }
  }

  if may_open and left > 0 {
    openers.push(Span { start: visible.size, end: visible.size + left })
  }

  visible.extend(marks[..left])
}
