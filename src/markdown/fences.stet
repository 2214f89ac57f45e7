// Where a fenced code example opens and closes.
import ./lines { Line, code_indent, list_mark_size, run_size }
import ./syntax { blanks }

// A fence that was opened by a run of `size` backticks or tildes.
internal data Fence { mark: u8, size: Int }

internal fn opening_fence(rest: [u8]) -> Fence? {
  mark = try rest.first()
  size = run_size(rest, mark)
  is_fence = size >= 3 and (mark == '~' or (mark == '`' and not rest[size..].has('`')))
  if is_fence { Fence { mark, size } } else { none }
}

internal fn Fence.is_closed_by(self, rest: [u8]) -> Bool {
  @size <= run_size(rest, @mark) == rest.trim_end_chars(blanks).size
}

// If the line at `start` opens a fence in marked HTML, returns the position after the line that
// closes it, or else the text's end. The fence may have any indent, and be in a list or a quote.
internal fn fence_end(text: [u8], start: Size) -> Size? {
  var first = Line.starting_at(text, start), quotes = 0
  loop {
    is_quote = first.rest(text).starts_with(">")
    if is_quote { quotes += 1 }
    first.skip_mark(
      text,
      if is_quote { 1 } else { list_mark_size(first.rest(text), false) else break },
    )
  }

  fence = try opening_fence(first.rest(text))
  var line = copy first
  while line.next < text.size {
    line = Line.starting_at(text, line.next)
    for _ in 0..quotes {
      if line.rest(text).starts_with(">") { line.skip_mark(text, 1) }
    }

    if line.column < first.column + code_indent and fence.is_closed_by(line.rest(text)) { break }
  }

  line.next
}
