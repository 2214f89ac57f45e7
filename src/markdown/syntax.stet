// Small pieces of CommonMark that both blocks and inline text have. Each function reads the piece
// that begins at `at`, and returns none if there isn't one.
import unicode
import ../addresses { punctuation }

// The bytes of a topic from `start` up to `end`.
pub data Span { start: Size, end: Size } where start <= end

pub fn Span.of(self, text: [u8]) -> [u8] { text[@start..@end] }

pub fn Span.has(self, at: Int) -> Bool { @start <= at < @end }

pub const blanks = ascii_set(" \t")
pub const white_space = ascii_set(" \t\r\n")
pub const line_ends = ascii_set("\r\n")

// Returns where the line after the one that `at` is in begins.
pub fn next_line(text: [u8], at: Size) -> Size {
  end = at + text[at..].find_in_or_end(line_ends)
  if text[end..].starts_with("\r\n") { end + 2 } else { min(end + 1, text.size) }
}

// Returns the position after the byte at `at`, or after both bytes of a backslash escape.
pub fn step(text: [u8], at: Size) -> Size {
  if text[at] == '\\' and text.get(at + 1) is some(next) and punctuation.has(next) {
    at + 2
  } else {
    at + 1
  }
}

// An underscore between two such bytes is no mark.
pub fn is_in_word(neighbor: u8?) -> Bool {
  neighbor is some(byte) and (byte.is_letter() or byte.is_digit() or byte >= 0x80)
}

// Reads `[label]`, and returns the position after it.
pub fn label_end(text: [u8], at: Size) -> Size? {
  if text.get(at) != '[' { return none }
  var end = at + 1
  while end < text.size and text[end] != '[' {
    if text[end] == ']' { return end + 1 }
    end = step(text, end)
  }

  none
}

// Two labels match if their keys are equal.
pub fn label_key(label: [u8]) -> Text {
  unicode.fold_full(label.utf8_lossy().words().list().join(" "))
}

// CommonMark lets a reader limit this, so that a run of `](` can't take quadratic time.
const max_parentheses = 32

// Reads where a link leads. Returns its spelling, without any `<>`, and the position after it.
pub fn destination(text: [u8], at: Size) -> (Span, Size)? {
  if text.get(at) == '<' {
    var close = at + 1
    while close < text.size and text[close] is not '<' | '\r' | '\n' {
      if text[close] == '>' { return (Span { start: at + 1, end: close }, close + 1) }
      close = step(text, close)
    }

    return none
  }

  var end = at, depth = 0
  while end < text.size and text[end] > ' ' and not (text[end] == ')' and depth == 0) {
    if text[end] == '(' { depth += 1 }
    if text[end] == ')' { depth -= 1 }
    if depth > max_parentheses { return none }
    end = step(text, end)
  }

  if depth == 0 { (Span { start: at, end }, end) } else { none }
}

// Reads white space and then a link's title, and returns the position after it.
pub fn title_end(text: [u8], at: Size) -> Size? {
  start = text.skip(at, white_space)
  opener = try text.get(start)
  if start == at or opener is not '"' | '\'' | '(' { return none }
  closer: u8 = if opener == '(' { ')' } else { opener }
  var end = start + 1
  while end < text.size {
    if text[end] == closer { return end + 1 }
    if text[end] == opener { return none }
    end = step(text, end)
  }

  none
}

// An HTML tag. Its names are in lower case.
pub data Tag { name: Text, is_closing: Bool, attributes: List<(Text, Span)>, end: Size }

// Returns the values that a reference can name this tag by.
pub fn Tag.anchors(self) -> List<Span> {
  @attributes
    .filter(((key, _)) => key == "id" or (key == "name" and @name == "a"))
    .map(((_, value)) => value)
}

const name_bytes = ascii_set_where(c => c is 'a'..='z' | 'A'..='Z' | '0'..='9' | '-')

const attribute_bytes =
  ascii_set_where(c => c is 'a'..='z' | 'A'..='Z' | '0'..='9' | '-' | '_' | '.' | ':')

const value_ends = ascii_set(" \t\r\n\"'=<>`")

// Reads the `<name` or `</name` that a tag begins with. Returns the name and the position after it.
pub fn tag_name(text: [u8], at: Size) -> (Text, Size)? {
  if text.get(at) != '<' { return none }
  start = if text.get(at + 1) == '/' { at + 2 } else { at + 1 }
  if not (try text.get(start)).is_letter() { return none }
  end = text.skip(start, name_bytes)
  (text[start..end].lower_ascii().utf8_lossy(), end)
}

pub fn tag(text: [u8], at: Size) -> Tag? {
  (name, name_end) = try tag_name(text, at)
  var attributes = List<(Text, Span)>(), end = name_end
  loop {
    start = text.skip(end, white_space)
    if text[start..].starts_with(">") or text[start..].starts_with("/>") {
      close = start + text[start..].find_or_end('>')
      return Tag { name, is_closing: text[at + 1] == '/', attributes, end: close + 1 }
    }

    key_end = text.skip(start, attribute_bytes)
    if start == end or key_end == start { return none }
    end = key_end
    equals = text.skip(key_end, white_space)
    if text.get(equals) == '=' {
      (value, value_end) = try attribute_value(text, text.skip(equals + 1, white_space), value_ends)
      if value_end == value.start { return none }
      attributes.push((text[start..key_end].lower_ascii().utf8_lossy(), value))
      end = value_end
    }
  }
}

// `ends` are the bytes that end a value without quotes.
pub fn attribute_value(text: [u8], at: Size, ends: AsciiSet) -> (Span, Size)? {
  first = try text.get(at)
  if first is '"' | '\'' {
    close = at + 1 + (try text[at + 1..].find(first))
    return (Span { start: at + 1, end: close }, close + 1)
  }

  end = at + text[at..].find_in_or_end(ends)
  (Span { start: at, end }, end)
}

const gaps = ascii_set(" \t\r\n/")
const loose_name_ends = ascii_set(" \t\r\n/>")
const loose_key_ends = ascii_set(" \t\r\n/>=")
const loose_value_ends = ascii_set(" \t\r\n>")

// Reads a tag as a browser does, which forgives much that `tag` doesn't. One that isn't closed
// takes the rest of the text.
pub fn loose_tag(text: [u8], at: Size) -> Tag? {
  (name, name_end) = try tag_name(text, at)
  var end = name_end + text[name_end..].find_in_or_end(loose_name_ends)
  var found = Tag {
    name: name + text[name_end..end].lower_ascii().utf8_lossy(),
    is_closing: text[at + 1] == '/',
    attributes: [],
    end: text.size,
  }

  var keys = Set<Text>()
  loop {
    start = text.skip(end, gaps)
    if (text.get(start) else return found) == '>' { return Tag { ..found, end: start + 1 } }
    end = start + 1 + text[start + 1..].find_in_or_end(loose_key_ends)
    key = text[start..end].lower_ascii().utf8_lossy()
    equals = text.skip(end, white_space)
    if text.get(equals) == '=' {
      (value, value_end) = attribute_value(
        text,
        text.skip(equals + 1, white_space),
        loose_value_ends,
      ) else return found
      if not keys.has(key) { found.attributes.push((key, value)) }
      end = value_end
    } else if key == "markdown" and not keys.has(key) {
      // No other attribute matters when it has no value.
      found.attributes.push((key, Span { start: end, end }))
    }

    keys.add(key)
  }
}

// Whether an HTML element holds code, whose text is shown or run as it's written.
pub fn holds_code(name: Str) -> Bool { name is "pre" | "code" | "script" | "style" | "textarea" }

// `[label]: destination "title"`. `end` is where the next line begins.
pub data LinkDefinition { label: Text, destination: Span, end: Size }

pub fn link_definition(text: [u8], at: Size) -> LinkDefinition? {
  colon = try label_end(text, at)
  if text.get(colon) != ':' { return none }
  label = label_key(text[at + 1..colon - 1])
  start = text.skip(colon + 1, white_space)
  (spelling, after) = try destination(text, start)
  if label.is_empty() or after == start { return none }

  if title_end(text, after) is some(title) and blank_line_end(text, title) is some(end) {
    return LinkDefinition { label, destination: spelling, end }
  }

  LinkDefinition { label, destination: spelling, end: try blank_line_end(text, after) }
}

// Returns where the next line begins, if the rest of this one is blank.
pub fn blank_line_end(text: [u8], at: Size) -> Size? {
  end = text.skip(at, blanks)
  if end == text.size or line_ends.has(text[end]) { next_line(text, end) } else { none }
}
