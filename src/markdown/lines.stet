// Recognizes the marks that a single line can have.
part of blocks

const code_indent = 4
const tab_width = 4
const digits = ascii_set("0123456789")

// A line that's partly read. `at` is the next byte that isn't blank, and is in `column`. The
// containers that have been entered take up the columns before `margin`. `end` is before the line's
// ending, and `next` is after it.
type Line { start: Size, end: Size, next: Size, at: Size, column: Int = 0, margin: Int = 0 }

fn Line.starting_at(text: [u8], start: Size) -> Line {
  end = start + text[start..].find_in_or_end(line_ends)
  var line = Line { start, end, next: next_line(text, end), at: start }
  line.skip_blanks(text)
  line
}

fn Line.rest(self, text: [u8]) -> [u8] { text[@at..@end] }

fn Line.is_blank(self) -> Bool { @at == @end }

fn Line.indent(self) -> Int { @column - @margin }

fn Line.skip_blanks(edit self, text: [u8]) {
  while @at < @end and blanks.has(text[@at]) {
    @column += if text[@at] == '\t' { tab_width - @column % tab_width } else { 1 }
    @at += 1
  }
}

// Moves past a mark, and puts the margin one space after it.
fn Line.skip_mark(edit self, text: [u8], size: Size) {
  @at += size
  @column += size
  @margin = @column + 1
  @skip_blanks(text)
}

fn Line.take_indent(edit self, width: Int) -> Bool {
  if not @is_blank() and @indent() < width { return false }
  @margin += width
  true
}

fn Line.take_quote_mark(edit self, edit text: [u8]) -> Bool {
  if @indent() >= code_indent or not @rest(text).starts_with(">") { return false }
  text[@at] = ' '
  @skip_mark(text, 1)
  @margin = min(@margin, @column)
  true
}

// Moves past the mark of a new container. Fewer marks count where they'd interrupt a paragraph.
fn Line.take_container(edit self, edit text: [u8], interrupts: Bool) -> Container? {
  if @take_quote_mark(edit text) { return :quote }
  rest = @rest(text)
  if @indent() >= code_indent or is_rule(rest) { return none }

  if rest.starts_with("[^")
      and syntax.label_end(rest, 0) is some(colon)
      and rest.get(colon) == ':' {
    @skip_mark(text, colon + 1)
    @margin = @column
    return :footnote(syntax.label_key(rest[1..colon - 1]), @start)
  }

  size = try list_mark_size(rest, interrupts)
  outer_margin = @margin
  @skip_mark(text, size)
  if not @is_blank() and @indent() < code_indent { @margin = @column }
  :item(@margin - outer_margin)
}

fn list_mark_size(rest: [u8], interrupts: Bool) -> Size? {
  digit_count = rest.skip(0, digits)
  mark = try rest.get(digit_count)
  is_mark = if digit_count == 0 {
    mark is '-' | '+' | '*'
  } else {
    digit_count <= 9 and mark is '.' | ')'
  }

  after = rest[digit_count + 1..]
  if not is_mark or (after.first() is some(next) and not blanks.has(next)) { return none }
  is_first = digit_count == 0 or rest[..digit_count].to_int() == 1
  if interrupts and (after.trim_chars(blanks).is_empty() or not is_first) {
    none
  } else {
    digit_count + 1
  }
}

const note_marks: List<Text> = ["!!! ", "??? ", "???+ ", "=== \""]

fn opens_note(rest: [u8]) -> Bool { note_marks.any(mark => rest.starts_with(mark)) }

fn run_size(rest: [u8], mark: u8) -> Size { rest.find_where(byte => byte != mark) else rest.size }

fn is_rule(rest: [u8]) -> Bool {
  mark = rest.first() else return false
  mark is '-' | '*' | '_'
    and rest.all(byte => byte == mark or blanks.has(byte))
    and rest.count(byte => byte == mark) >= 3
}

fn underline_level(rest: [u8]) -> Int? {
  marks = rest.trim_end_chars(blanks)
  if marks.all(byte => byte == '=') { 1 } else if marks.all(byte => byte == '-') { 2 } else { none }
}

// Reads a heading such as `## Power ##`, and returns its level and its text.
fn marked_heading(text: [u8], line: Line) -> (Int, Span)? {
  rest = line.rest(text).trim_end_chars(blanks)
  level = run_size(rest, '#')
  if not (1 <= level <= 6) or (rest.get(level) is some(next) and not blanks.has(next)) {
    return none
  }

  unclosed = rest.trim_end_chars("#")
  has_closing_marks = unclosed.last() is some(last) and blanks.has(last)
  end = if has_closing_marks { unclosed.trim_end_chars(blanks).size } else { rest.size }
  (level, Span { start: line.at + min(rest.skip(level, blanks), end), end: line.at + end })
}

fn opening_fence(rest: [u8]) -> Leaf? {
  mark = try rest.first()
  size = run_size(rest, mark)
  is_fence = size >= 3 and (mark == '~' or (mark == '`' and not rest[size..].has('`')))
  if is_fence { :fenced_code(mark, size) } else { none }
}

fn closes_fence(rest: [u8], mark: u8, size: Int) -> Bool {
  size <= run_size(rest, mark) == rest.trim_end_chars(blanks).size
}

// If the line at `start` opens a fence in marked HTML, returns the position after the line that
// closes it, or else the text's end. The fence may have any indent, and be in a list or a quote.
pub fn fence_end(text: [u8], start: Size) -> Size? {
  var first = Line.starting_at(text, start), quotes = 0
  loop {
    is_quote = first.rest(text).starts_with(">")
    if is_quote { quotes += 1 }
    first.skip_mark(
      text,
      if is_quote { 1 } else { list_mark_size(first.rest(text), false) else break },
    )
  }

  :fenced_code(mark, size) = (try opening_fence(first.rest(text))) else return none
  var line = copy first
  while line.next < text.size {
    line = Line.starting_at(text, line.next)
    for _ in 0..quotes {
      if line.rest(text).starts_with(">") { line.skip_mark(text, 1) }
    }

    if line.column < first.column + code_indent and closes_fence(line.rest(text), mark, size) {
      break
    }
  }

  line.next
}

const block_tags = Set.of(
  """
    address article aside base basefont blockquote body caption center col colgroup dd details dialog
    dir div dl dt fieldset figcaption figure footer form frame frameset h1 h2 h3 h4 h5 h6 head header
    hr html iframe legend li link main menu menuitem nav noframes ol optgroup option p param search
    section summary table tbody td tfoot th thead title tr track ul
    """.words()
    .map(name => Text(name))
)

// If the line begins a block of HTML, returns the text that ends it, or "" for a blank line.
fn html_ending(rest: [u8], is_in_paragraph: Bool) -> Text? {
  if rest.starts_with("<!--") { return "-->" }
  if rest.starts_with("<?") { return "?>" }
  if rest.starts_with("<![CDATA[") { return "]]>" }
  if rest.starts_with("<!") and rest.get(2) is some(next) and next.is_letter() { return ">" }

  (name, end) = try syntax.tag_name(rest, 0)
  if rest.get(end) is some(next) and next is not ' ' | '\t' | '>' | '/' { return none }
  if syntax.holds_code(name) and name != "code" and rest[1] != '/' { return "</{name}>" }
  is_alone = syntax.tag(rest, 0)?.end == rest.trim_end_chars(blanks).size
  if block_tags.has(name) or (is_alone and not is_in_paragraph) { "" } else { none }
}

// Returns the cells of the table row that begins at `at`.
fn cells(text: [u8], at: Size) -> List<Span> {
  row = text[..at + text[at..].find_in_or_end(line_ends)]
  first = row.skip(at, blanks)
  var found = List<Span>(), start = if row.get(first) == '|' { first + 1 } else { first }
  for end in start..row.size {
    if row[end] == '|' and row[end - 1] != '\\' {
      found.push(Span { start, end })
      start = end + 1
    }
  }

  if not row[start..].trim_chars(blanks).is_empty() { found.push(Span { start, end: row.size }) }
  found
}

fn is_delimiter_row(rest: [u8]) -> Bool {
  rest.has('-') and cells(rest, 0).all(cell => {
    dashes = cell.of(rest).trim_chars(blanks).trim_chars(":")
    not dashes.is_empty() and dashes.all(byte => byte == '-')
  })
}

// Blanks may follow the mark, but not come before it.
fn Line.is_only(self, text: [u8], mark: Str) -> Bool {
  text[@start..@end].trim_end_chars(blanks) == mark.bytes
}

// Returns the position after a byte-order mark and front matter, either of which may be missing.
fn front_matter_end(text: [u8]) -> Size {
  start = if text.starts_with("\u{feff}") { 3 } else { 0 }
  var line = Line.starting_at(text, start)
  if not line.is_only(text, "---") { return start }

  line = Line.starting_at(text, line.next)
  if line.is_blank() { return start }  // That was a rule.
  while line.start < text.size {
    if line.is_only(text, "---") or line.is_only(text, "...") { return line.next }
    line = Line.starting_at(text, line.next)
  }

  start
}
