// Divides a topic into blocks, by CommonMark's rules. That takes following quotes, lists and
// MkDocs' notes, since they decide whether an indented line or a fence is a code example.
part marks

import ./fences { Fence, opening_fence }
import ./inlines
import ./lines { Container, Line, code_indent, is_rule, run_size }
import ./syntax { Span, blanks, line_ends, white_space }

pub type Kind =
  | paragraph
  | cell
  | heading(level: Int)
  | code
  | html
  | definition(label: Text)
  | footnote(label: Text)  // Its paragraphs are blocks too.

// `lines` is the whole lines that the block is on. `content` leaves out a heading's marks, and is
// the destination of a definition. A nested block is in a quote, a list, a note or a footnote.
pub data Block { kind: Kind, lines: Span, content: Span, is_nested: Bool }

// `masked` is the topic with a space in place of each quote mark, so that a paragraph of several
// lines can be read in one piece, at its own offsets. `body_start` is after any front matter.
pub data Layout { masked: List<u8>, body_start: Size, blocks: List<Block> }

// What the open block is, which decides the line that ends it.
type Leaf =
  | paragraph
  | table
  | indented_code
  | fenced_code(Fence)
  | html(until: Text)        // Empty if a blank line ends it.
  | html_example(end: Size)  // A block of HTML that goes on until an example in it has ended.

type OpenBlock { leaf: Leaf, line_start: Size, start: Size, last_line_start: Size, end: Size }

type Scanner {
  text: List<u8>,
  blocks: List<Block> = [],
  containers: List<Container> = [],
  open: OpenBlock? = none,
  is_in_empty_item: Bool = false,
  note_width: Int? = none,  // the indent of the body, if a note was opened and has none yet
  filled_end: Size = 0,     // the end of the last line that wasn't blank
}

pub fn scan(text: [u8]) -> Layout {
  body_start = front_matter_end(text)
  var scanner = Scanner { text: copy text }, at = body_start
  while at < text.size {
    var line = Line.starting_at(text, at)
    is_blank = line.is_blank()
    scanner.add_line(edit line)
    if not is_blank { scanner.filled_end = line.next }
    at = line.next
  }

  scanner.close_down_to(0)
  scanner.blocks.sort_by_int(block => block.lines.start)
  Layout { masked: take scanner.text, body_start, blocks: take scanner.blocks }
}

fn Scanner.add_line(edit self, edit line: Line) {
  var depth = @enter_containers(edit line)
  @is_in_empty_item = false
  if depth == @containers.size and @continue_verbatim(line) { return }
  if @begin_note_body(edit line, depth) { depth += 1 }

  loop {
    interrupts = depth == @containers.size and @open?.leaf is some(:paragraph)
    container = line.take_container(edit @text, interrupts) else break
    @close_down_to(depth)
    @is_in_empty_item = container is :item(_) and line.is_blank()
    @containers.push(container)
    depth += 1
  }

  if line.is_blank() { @close_down_to(depth) } else { @add_text(line, depth) }
}

// Moves past the marks of the containers that this line continues, and returns how many those are.
fn Scanner.enter_containers(edit self, edit line: Line) -> Size {
  for depth in 0..@containers.size {
    continues = match @containers[depth] {
      :quote => line.take_quote_mark(edit @text)
      :item(width) => {
        ends_empty = @is_in_empty_item and depth == @containers.size - 1 and line.is_blank()
        not ends_empty and line.take_indent(width)
      }
      :note(width) => line.take_indent(width)
      :footnote(_, _) => line.take_indent(code_indent)
    }

    if not continues { return depth }
  }

  @containers.size
}

// Moves into the body of a note that was just opened, if the line is its first.
fn Scanner.begin_note_body(edit self, edit line: Line, depth: Size) -> Bool {
  is_direct = depth == @containers.size
  if is_direct and line.is_blank() { return false }
  width = @note_width.take() else return false
  if not is_direct or not line.take_indent(width) { return false }
  @close()
  @containers.push(:note(width))
  true
}

// Adds the line to an open block of code or HTML, if it belongs there.
fn Scanner.continue_verbatim(edit self, line: Line) -> Bool {
  open = @open else return false
  match open.leaf {
    :paragraph | :table => return false
    :indented_code => {
      if line.is_blank() { return true }
      if line.indent() < code_indent { return false }
      @extend(line)
    }
    :fenced_code(fence) => {
      @extend(line)
      if line.indent() < code_indent and fence.is_closed_by(line.rest(@text)) { @close() }
    }
    :html(until) => {
      if until.is_empty() and line.is_blank() { return @follow_example(open.start) }
      @add_html(line, until)
    }
    :html_example(end) => {
      // What's indented right after the example is more of the HTML, and not code.
      is_more = line.start < end or (not line.is_blank() and line.indent() >= code_indent)
      if not is_more and not @follow_example(end) { return false }
      @extend(line)
    }
  }

  true
}

fn Scanner.add_html(edit self, line: Line, until: Str) {
  @extend(line)
  if not until.is_empty() and line.rest(@text).lower_ascii().contains(until) { @close() }
}

// CommonMark would end the open block of HTML here. It's kept open if it has an example, from
// `start` on, that ends further down. Returns whether it has.
fn Scanner.follow_example(edit self, start: Size) -> Bool {
  edit open = @open else panic("no block is open")
  name = inlines.example_left_open(@text, Span { start, end: open.end }) else return false
  open.leaf = :html_example(element_end(@text, open.end, name) else return false)
  true
}

// Returns the position after an element's closing tag, unless another like it is opened first.
fn element_end(text: [u8], start: Size, name: Str) -> Size? {
  var at = start
  loop {
    at += try text[at..].find('<')
    if syntax.tag_name(text, at) is some((found, end)) and found == name {
      return if text[at + 1] == '/' and text.get(end) == '>' { end + 1 } else { none }
    }

    at += 1
  }
}

// Adds what's left of a line that isn't blank, and that's inside `depth` containers.
fn Scanner.add_text(edit self, line: Line, depth: Size) {
  rest = copy line.rest(@text)

  // A paragraph that has left out its containers' marks can't run into a note, or out of one.
  if line.indent() < code_indent
      and depth < @containers.size
      and (opens_note(rest) or @containers[depth..].any(container => container is :note(_))) {
    @close_down_to(depth)
  }

  is_in_paragraph = @open?.leaf is some(:paragraph)
  is_direct = depth == @containers.size
  if line.indent() >= code_indent {
    if is_in_paragraph { @extend(line) } else { @begin(:indented_code, line, depth) }
    return
  }

  if opens_note(rest) {
    if is_in_paragraph { @extend(line) } else { @begin(:paragraph, line, depth) }
    @note_width = line.indent() + code_indent
    return
  }

  if is_in_paragraph and is_direct {
    if underline_level(rest) is some(level) and @close_as_heading(line, level) { return }
    if is_delimiter_row(rest) and @close_as_table(line) { return }
  }

  if marked_heading(@text, line) is some((level, content)) {
    @close_down_to(depth)
    @push(:heading(level), Span { start: line.start, end: line.next }, content)
  } else if opening_fence(rest) is some(fence) {
    @begin(:fenced_code(fence), line, depth)
  } else if html_ending(rest, is_in_paragraph) is some(until) {
    @begin(:html(until), line, depth)
    @add_html(line, until)
  } else if is_rule(rest) {
    @close_down_to(depth)
  } else if @open?.leaf is some(:paragraph) {
    @extend(line)  // A paragraph's later lines may leave out its containers' marks.
  } else if @open?.leaf is some(:table) and is_direct {
    @push_cells(Span { start: line.start, end: line.next }, line.at)
  } else {
    @begin(:paragraph, line, depth)
  }
}

fn Scanner.begin(edit self, take leaf: Leaf, line: Line, depth: Size) {
  @close_down_to(depth)
  @open = OpenBlock {
    leaf,
    line_start: line.start,
    start: line.at,
    last_line_start: line.start,
    end: line.next,
  }
}

fn Scanner.extend(edit self, line: Line) {
  edit open = @open else panic("no block is open")
  (open.last_line_start, open.end) = (line.start, line.next)
}

fn Scanner.push(edit self, take kind: Kind, lines: Span, content: Span) {
  @blocks.push(Block { kind, lines, content, is_nested: not @containers.is_empty() })
}

fn Scanner.close_down_to(edit self, depth: Size) {
  @close()
  while @containers.size > depth {
    if @containers.pop() is some(:footnote(label, start)) {
      lines = Span { start, end: @filled_end }
      @push(:footnote(label), lines, lines)
    }
  }
}

fn Scanner.close(edit self) {
  @take_definitions()
  open = @open.take() else return
  kind: Kind = match open.leaf {
    :table => return
    :paragraph => :paragraph
    :indented_code | :fenced_code(_) => :code
    :html(_) | :html_example(_) => :html
  }

  @push(
    kind,
    Span { start: open.line_start, end: open.end },
    Span { start: open.start, end: open.end },
  )
}

// Makes blocks of the definitions that an open paragraph begins with. That may leave none open.
fn Scanner.take_definitions(edit self) {
  while @open?.leaf is some(:paragraph) {
    open = (copy @open) else return
    found = syntax.link_definition(@text[..open.end], open.start) else return
    @push(
      :definition(found.label),
      Span { start: open.line_start, end: found.end },
      found.destination,
    )
    @open = if found.end == open.end {
      none
    } else {
      OpenBlock { ..open, line_start: found.end, start: @text.skip(found.end, blanks) }
    }
  }
}

fn Scanner.close_as_heading(edit self, underline: Line, level: Int) -> Bool {
  @take_definitions()
  open = @open.take() else return false
  content = Span { start: open.start, end: @text[..open.end].trim_end_chars(white_space).size }
  @push(:heading(level), Span { start: open.line_start, end: underline.next }, content)
  true
}

// Makes the open paragraph's last line the head of a table, if it has as many cells as this row.
fn Scanner.close_as_table(edit self, delimiter: Line) -> Bool {
  open = @open else return false
  head = Span { start: open.last_line_start, end: open.end }
  start = max(open.start, head.start)
  if cells(@text, start).size != cells(@text, delimiter.at).size { return false }

  @open = if open.start < head.start { OpenBlock { ..open, end: head.start } } else { none }
  @begin(:table, delimiter, @containers.size)
  @push_cells(head, start)
  true
}

fn Scanner.push_cells(edit self, row: Span, start: Size) {
  for cell in cells(@text, start) { @push(:cell, row, cell) }
}
