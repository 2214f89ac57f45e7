// Marked HTML is the part of a block of HTML from a tag with a `markdown` attribute to its closing
// tag. It's read as HTML and as Markdown at once, but nothing in it is code for being indented.
part of inlines

// Notes a tag in a block of HTML. An example stays code, whatever its attributes.
fn Scanner.track_marking(edit self, text: [u8], tag: Tag) {
  if edit @marked.get(tag.name) is some(depth) {
    depth += if tag.is_closing { -1 } else { 1 }
    if depth == 0 { _ = @marked.swap_remove(tag.name) }
  } else if not tag.is_closing
      and @within is :prose
      and not syntax.holds_code(tag.name)
      and tag.attributes.any(((key, value)) => key == "markdown" and value.of(text) != "0".bytes) {
    @marked[tag.name] = 1
  }
}

const marked_special = ascii_set("\\`<[]!\r\n")
const tag_or_line_end = ascii_set("<\r\n")

// Reads on from a marked tag, and returns the position after the last marked element has ended.
fn Scanner.scan_marked(edit self, text: [u8], start: Size, defined: Set<Text>) -> Size {
  is_last_on_line = text.get(start + text[start..].find_in_or_end(tag_or_line_end)) != '<'
  var at = if is_last_on_line { @scan_fence(text, start) else start } else { start }
  var brackets = Brackets {}
  while not @marked.is_empty() {
    at += text[at..].find_in(marked_special) else return text.size
    if syntax.line_ends.has(text[at]) {
      line_start = syntax.next_line(text, at)
      at = line_start
      while (@scan_fence(text, at) else @scan_definition(text, at)) is some(end) { at = end }
      if at > line_start { brackets = Brackets {} }
    } else if text[at] == '<' and is_tag(text, at) {
      at = @scan_tag(text, at, defined, is_block: true) else at + 1
    } else if text[at] == '`' and @is_stray_backtick(text, at) {
      at = text.skip(at, "`")
    } else {
      at = @scan_mark(text, at, edit brackets, defined)
    }
  }

  at
}

// If a fence opens on this line, returns the position after its last one.
fn Scanner.scan_fence(edit self, text: [u8], start: Size) -> Size? {
  fence = Span { start, end: try fence_end(text, start) }
  @found.code.push(fence)

  // An HTML example that's open in it still keeps the block going past a blank line.
  if fence.end == text.size { @open_example = example_left_open(text, fence, :fence) }
  fence.end
}

// If this line defines a link's label, returns the position after it.
fn Scanner.scan_definition(edit self, text: [u8], start: Size) -> Size? {
  lines = Span { start, end: syntax.next_line(text, start) }
  found = try syntax.link_definition(text[..lines.end], text.skip(start, syntax.blanks))
  spelling = found.destination.of(text)
  if found.label.starts_with("^")
      or spelling.contains("](")
      or spelling.find_in(code_or_tag) is not none {
    return none
  }

  @found.references.push(found.destination)
  @found.definitions.push(Definition { label: found.label, lines })
  lines.end
}

const code_or_tag = ascii_set("`<")
const tag_stops = ascii_set("<>[`=")

// A tag may have the slips that a browser forgives, but `x<y` mustn't swallow the link after it.
fn is_tag(text: [u8], start: Size) -> Bool {
  if text[start..].starts_with("<!--") or syntax.tag(text, start) is not none { return true }
  var at = start + 1
  loop {
    at += text[at..].find_in(tag_stops) else return false
    if text[at] != '=' { return text[at] == '>' }
    at = (syntax.attribute_value(text, text.skip(at + 1, white_space), tag_stops)
      else return false).1
  }
}

// A code span can't reach into a fence, or run over lines and out of its marked element.
fn Scanner.is_stray_backtick(self, text: [u8], start: Size) -> Bool {
  end = code_span_end(text, start) else return true
  var line_start = syntax.next_line(text[..end], start)
  if line_start == end { return false }
  while line_start < end {
    line_end = syntax.next_line(text, line_start)
    if fence_end(text[..line_end], line_start) is not none { return true }
    line_start = line_end
  }

  for at in start..end {
    if syntax.tag_name(text, at) is some((name, _)) and @marked.has(name) {
      return text[at + 1] == '/'
    }
  }

  false
}
