// Reads a line as far as its text, past its indent and the marks of the containers that it's in.
import ./syntax { blanks, line_ends, next_line }

internal const code_indent = 4
const tab_width = 4
const digits = ascii_set("0123456789")

// A line that's partly read. `at` is the next byte that isn't blank, and is in `column`. The
// containers that have been entered take up the columns before `margin`. `end` is before the line's
// ending, and `next` is after it.
internal data Line {
  start: Size,
  end: Size,
  next: Size,
  at: Size,
  column: Int = 0,
  margin: Int = 0,
}

internal fn Line.starting_at(text: [u8], start: Size) -> Line {
  end = start + text[start..].find_in_or_end(line_ends)
  var line = Line { start, end, next: next_line(text, end), at: start }
  line.skip_blanks(text)
  line
}

internal fn Line.rest(self, text: [u8]) -> [u8] { text[@at..@end] }

internal fn Line.is_blank(self) -> Bool { @at == @end }

internal fn Line.indent(self) -> Int { @column - @margin }

// Blanks may follow the mark, but not come before it.
internal fn Line.is_only(self, text: [u8], mark: Str) -> Bool {
  text[@start..@end].trim_end_chars(blanks) == mark.bytes
}

fn Line.skip_blanks(edit self, text: [u8]) {
  while @at < @end and blanks.has(text[@at]) {
    @column += if text[@at] == '\t' { tab_width - @column % tab_width } else { 1 }
    @at += 1
  }
}

internal type Container =
  | quote
  | item(width: Int)
  | note(width: Int)
  | footnote(label: Text, start: Size)

// Moves past a mark, and puts the margin one space after it.
internal fn Line.skip_mark(edit self, text: [u8], size: Size) {
  @at += size
  @column += size
  @margin = @column + 1
  @skip_blanks(text)
}

internal fn Line.take_indent(edit self, width: Int) -> Bool {
  if not @is_blank() and @indent() < width { return false }
  @margin += width
  true
}

internal fn Line.take_quote_mark(edit self, edit text: [u8]) -> Bool {
  if @indent() >= code_indent or not @rest(text).starts_with(">") { return false }
  text[@at] = ' '
  @skip_mark(text, 1)
  @margin = min(@margin, @column)
  true
}

// Moves past the mark of a new container. Fewer marks count where they'd interrupt a paragraph.
internal fn Line.take_container(edit self, edit text: [u8], interrupts: Bool) -> Container? {
  if @take_quote_mark(edit text) { return :quote }
  rest = @rest(text)
  if @indent() >= code_indent or is_rule(rest) { return none }

  if rest.starts_with("[^")
      and syntax.label_end(rest, 0) is some(colon)
      and rest.get(colon) == ':' {
    @skip_mark(text, colon + 1)
    @margin = @column
    return :footnote(syntax.label_key(rest[1..colon - 1]), @start)
  }

  size = try list_mark_size(rest, interrupts)
  outer_margin = @margin
  @skip_mark(text, size)
  if not @is_blank() and @indent() < code_indent { @margin = @column }
  :item(@margin - outer_margin)
}

internal fn list_mark_size(rest: [u8], interrupts: Bool) -> Size? {
  digit_count = rest.skip(0, digits)
  mark = try rest.get(digit_count)
  is_mark = if digit_count == 0 {
    mark is '-' | '+' | '*'
  } else {
    digit_count <= 9 and mark is '.' | ')'
  }

  after = rest[digit_count + 1..]
  if not is_mark or (after.first() is some(next) and not blanks.has(next)) { return none }
  is_first = digit_count == 0 or rest[..digit_count].to_int() == 1
  if interrupts and (after.trim_chars(blanks).is_empty() or not is_first) {
    none
  } else {
    digit_count + 1
  }
}

internal fn run_size(rest: [u8], mark: u8) -> Size {
  rest.find_where(byte => byte != mark) else rest.size
}

internal fn is_rule(rest: [u8]) -> Bool {
  mark = rest.first() else return false
  mark is '-' | '*' | '_'
    and rest.all(byte => byte == mark or blanks.has(byte))
    and rest.count(byte => byte == mark) >= 3
}
