// Recognizes the marks that begin a note, a heading, HTML, a table or front matter.
part of blocks

const note_marks: List<Text> = ["!!! ", "??? ", "???+ ", "=== \""]

fn opens_note(rest: [u8]) -> Bool { note_marks.any(mark => rest.starts_with(mark)) }

fn underline_level(rest: [u8]) -> Int? {
  marks = rest.trim_end_chars(blanks)
  if marks.all(byte => byte == '=') { 1 } else if marks.all(byte => byte == '-') { 2 } else { none }
}

// Reads a heading such as `## Power ##`, and returns its level and its text.
fn marked_heading(text: [u8], line: Line) -> (Int, Span)? {
  rest = line.rest(text).trim_end_chars(blanks)
  level = run_size(rest, '#')
  if not (1 <= level <= 6) or (rest.get(level) is some(next) and not blanks.has(next)) {
    return none
  }

  unclosed = rest.trim_end_chars("#")
  has_closing_marks = unclosed.last() is some(last) and blanks.has(last)
  end = if has_closing_marks { unclosed.trim_end_chars(blanks).size } else { rest.size }
  (level, Span { start: line.at + min(rest.skip(level, blanks), end), end: line.at + end })
}

const block_tags = Set.of(
  """
    address article aside base basefont blockquote body caption center col colgroup dd details dialog
    dir div dl dt fieldset figcaption figure footer form frame frameset h1 h2 h3 h4 h5 h6 head header
    hr html iframe legend li link main menu menuitem nav noframes ol optgroup option p param search
    section summary table tbody td tfoot th thead title tr track ul
    """.words()
    .map(name => Text(name))
)

// If the line begins a block of HTML, returns the text that ends it, or "" for a blank line.
fn html_ending(rest: [u8], is_in_paragraph: Bool) -> Text? {
  if rest.starts_with("<!--") { return "-->" }
  if rest.starts_with("<?") { return "?>" }
  if rest.starts_with("<![CDATA[") { return "]]>" }
  if rest.starts_with("<!") and rest.get(2) is some(next) and next.is_letter() { return ">" }

  (name, end) = try syntax.tag_name(rest, 0)
  if rest.get(end) is some(next) and next is not ' ' | '\t' | '>' | '/' { return none }
  if syntax.holds_code(name) and name != "code" and rest[1] != '/' { return "</{name}>" }
  is_alone = syntax.tag(rest, 0)?.end == rest.trim_end_chars(blanks).size
  if block_tags.has(name) or (is_alone and not is_in_paragraph) { "" } else { none }
}

// Returns the cells of the table row that begins at `at`.
fn cells(text: [u8], at: Size) -> List<Span> {
  row = text[..at + text[at..].find_in_or_end(line_ends)]
  first = row.skip(at, blanks)
  var found = List<Span>(), start = if row.get(first) == '|' { first + 1 } else { first }
  for end in start..row.size {
    if row[end] == '|' and row[end - 1] != '\\' {
      found.push(Span { start, end })
      start = end + 1
    }
  }

  if not row[start..].trim_chars(blanks).is_empty() { found.push(Span { start, end: row.size }) }
  found
}

fn is_delimiter_row(rest: [u8]) -> Bool {
  rest.has('-') and cells(rest, 0).all(cell => {
    dashes = cell.of(rest).trim_chars(blanks).trim_chars(":")
    not dashes.is_empty() and dashes.all(byte => byte == '-')
  })
}

// Returns the position after a byte-order mark and front matter, either of which may be missing.
fn front_matter_end(text: [u8]) -> Size {
  start = if text.starts_with("\u{feff}") { 3 } else { 0 }
  var line = Line.starting_at(text, start)
  if not line.is_only(text, "---") { return start }

  line = Line.starting_at(text, line.next)
  if line.is_blank() { return start }  // That was a rule.
  while line.start < text.size {
    if line.is_only(text, "---") or line.is_only(text, "...") { return line.next }
    line = Line.starting_at(text, line.next)
  }

  start
}
