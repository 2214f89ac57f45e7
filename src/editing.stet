// The only two ways in which a topic's text is changed: its references are respelled, or its parts
// are rearranged. Each parses its result again, and returns none unless that reads as it should.
import ./headings
import ./link_texts
import ./markdown/syntax { Span }
import ./topics { Section, Topic }

pub data Edit { span: Span, text: List<u8> }

// Replaces the spellings of some references or stubs, and any texts that `with_link_texts` added to
// the edits. The new topic is for this `path`.
pub fn respell(topic: Topic, path: Str, edits: [Edit]) -> Topic? {
  // **Code is left alone.** The new text has the same code examples as the old, byte for byte.
  claim if result is some(new) {
    new.code.size == topic.code.size
      and every i, code in topic.code { bytes_at(new, new.code[i]) == bytes_at(topic, code) }
  }

  // **A writer's own words never change,** and an updated text shows what its link now has.
  claim if result is some(new) { only_updates_addresses(new, topic, path) }

  if edits.is_empty() { return copy topic }
  all = edits.sorted_by(change => change.span.start)
  var new = Topic.parse(spliced(topic.text, whole(topic)[0], all))
  pinning = pins_as_before(new, topic)
  if not pinning.is_empty() { new = Topic.parse(spliced(new.text, whole(new)[0], pinning)) }

  changed = Map.of(all, change => (change.span, change.text))
  expected = Reading {
    ..reading(topic, whole(topic)),
    references: topic.references.map(span => changed.get(span) else copy span.of(topic.text)),
    link_texts: topic.link_texts.map(
      link => changed.get(link.words) else copy link.words.of(topic.text)
    ),
  }

  if not has_same_code(new, topic) or not has_sound_texts(new, topic, path) { return none }
  if reading(new, whole(new)) == expected and new.stubs.size == topic.stubs.size {
    new
  } else {
    none
  }
}

// Returns the edits of some spellings, along with those of the links' texts that show them.
// A heading that has no anchor is left out. It can't be pinned, and could come to take another's.
pub fn with_link_texts(topic: Topic, path: Str, edits: [Edit]) -> List<Edit> {
  if edits.is_empty() { return [] }
  spellings = Map.of(edits, change => (change.span, change.text))
  left_out = topic.sections.filter(each => each.anchor.is_empty()).map(each => each.heading.content)
  edits + topic.link_texts.filter_map(link => {
    if covers(left_out, link.words.start) { return none }
    words = try link_texts.updated(topic.text, link, try spellings.get(link.spelling), path)
    some(Edit { span: link.words, text: words.into_bytes() })
  })
}

// A heading whose link has a new text is pinned to the anchor that it had in `topic`.
fn pins_as_before(new: Topic, topic: Topic) -> List<Edit> {
  if new.sections.size != topic.sections.size { return [] }
  if every i, section in topic.sections { new.sections[i].anchor == section.anchor } { return [] }
  sections = List.filled_by(new.sections.size, i => Section {
    ..new.sections[i],
    anchor: topic.sections[i].anchor,
  })

  pins(sections).sorted_by(change => change.span.start)
}

spec fn bytes_at(topic: Topic, span: Span) -> [u8] {
  if span.end <= topic.text.size { topic.text[span.start..span.end] } else { [] }
}

fn has_same_code(new: Topic, topic: Topic) -> Bool {
  claim if result {
    new.code.size == topic.code.size
      and every i, code in topic.code { bytes_at(new, new.code[i]) == bytes_at(topic, code) }
  }

  if new.code.size != topic.code.size { return false }
  for i, code in topic.code {
    if new.code[i].of(new.text) != code.of(topic.text) { return false }
  }

  true
}

// Whether each link has the text that it had, or else showed an address that it no longer has, and
// now shows its new one.
spec fn only_updates_addresses(new: Topic, topic: Topic, path: Str) -> Bool {
  new.link_texts.size == topic.link_texts.size and every i, was in topic.link_texts {
    now = new.link_texts[i]
    bytes_at(new, now.words) == bytes_at(topic, was.words)
      or (bytes_at(new, now.spelling) != bytes_at(topic, was.spelling)
        and link_texts.shows_address(topic.text, was)
        and link_texts.is_current(new.text, now, path))
  }
}

fn has_sound_texts(new: Topic, topic: Topic, path: Str) -> Bool {
  claim if result { only_updates_addresses(new, topic, path) }

  if new.link_texts.size != topic.link_texts.size { return false }
  for i, was in topic.link_texts {
    now = new.link_texts[i]
    if now.words.of(new.text) == was.words.of(topic.text) { continue }
    if now.spelling.of(new.text) == was.spelling.of(topic.text)
        or not link_texts.shows_address(topic.text, was)
        or not link_texts.is_current(new.text, now, path) {
      return false
    }
  }

  true
}

// Whole lines of the topic, or a line to add.
pub type Part = keep(Span) | add(List<u8>)

// Makes a topic of these parts, which have to be in order, with its headings `raise` levels higher.
// A heading that would be numbered differently there is pinned to the anchor that it has now.
pub fn rearrange(topic: Topic, parts: [Part], raise: Int = 0) -> Topic? {
  // The new text has the code examples of the parts that are kept, and no others.
  claim if result is some(new) {
    examples(new, whole(new)) == examples(topic, kept_spans(parts))
  }

  // So no example in a kept part is rewritten or dropped, apart from white space at its end.
  claim if result is some(new) {
    every code in topic.code {
      if parts.any(piece => piece is :keep(span) and span.start <= code.start < span.end) {
        has_example(new, bytes_at(topic, code).trim_end())
      }
    }
  }

  kept = kept_spans(parts)
  if not is_in_order(kept) { panic("the parts are in order") }
  sections = topic.sections.filter(section => covers(kept, section.heading.lines.start))
  edits =
    (raised(topic.text, sections, raise) + pins(sections)).sorted_by(change => change.span.start)
  new = Topic.parse(joined(topic, parts, edits))
  if examples(new, whole(new)) != examples(topic, kept) { return none }
  if reading(new, whole(new)) == reading(topic, kept) { new } else { none }
}

pub fn whole(topic: Topic) -> List<Span> { [Span { start: 0, end: topic.text.size }] }

// Whether one of the spans, which are in order, has this position.
pub fn covers(spans: [Span], at: Size) -> Bool {
  claim if is_in_order(spans) { result == spans.any(span => span.start <= at < span.end) }

  spans.get(spans.partition_point(span => span.end <= at)) is some(span) and span.has(at)
}

fn is_in_order(spans: [Span]) -> Bool {
  every i in 1..spans.size { spans[i - 1].end <= spans[i].start }
}

pub fn kept_spans(parts: [Part]) -> List<Span> {
  claim every piece in parts {
    if piece is :keep(span) { result.has(span) }
  }

  parts.filter_map(piece => if piece is :keep(span) { some(span) } else { none })
}

spec fn has_example(topic: Topic, example: [u8]) -> Bool {
  any code in topic.code { bytes_at(topic, code).trim_end() == example }
}

// An example that ends a file may gain a line ending, so that isn't compared.
fn examples(topic: Topic, within: [Span]) -> List<List<u8>> {
  claim every example in result { has_example(topic, example) }
  claim if is_in_order(within) {
    every code in topic.code {
      if within.any(span => span.start <= code.start < span.end) {
        any example in result { example == bytes_at(topic, code).trim_end() }
      }
    }
  }

  var found = List<List<u8>>()
  for code in topic.code {
    if covers(within, code.start) { found.push(copy code.of(topic.text).trim_end()) }
  }

  found
}

// What references depend on, besides the text itself.
data Reading {
  references: List<List<u8>>,
  link_texts: List<List<u8>>,
  anchors: List<Text>,
  labels: List<Text>,
}

fn reading(topic: Topic, within: [Span]) -> Reading {
  Reading {
    references: topic.references
      .filter(span => covers(within, span.start))
      .map(span => copy span.of(topic.text)),
    link_texts: topic.link_texts
      .filter(link => covers(within, link.words.start))
      .map(link => copy link.words.of(topic.text)),
    anchors: topic.anchors().filter(anchor => covers(within, anchor.at)).map(anchor => anchor.name),
    labels: topic.labels.filter(label => covers(within, label.at)).map(label => label.name),
  }
}

fn spliced(text: [u8], span: Span, edits: [Edit]) -> List<u8> {
  var out = List<u8>(), at = span.start
  for change in edits {
    if change.span.start < span.start or change.span.end > span.end { continue }
    out.extend(text[at..change.span.start])
    out.extend(change.text)
    at = change.span.end
  }

  out.extend(text[at..span.end])
  out
}

// Parts that weren't neighbors get one blank line between them.
fn joined(topic: Topic, parts: [Part], edits: [Edit]) -> List<u8> {
  var out = List<u8>(), kept_end: Size? = 0
  for piece in parts {
    origin: Span? = if piece is :keep(span) { span } else { none }
    text = match piece {
      :keep(span) => spliced(topic.text, span, edits)
      :add(line) => copy line
    }

    if origin is some(span) and kept_end == span.start {
      out.extend(text)
    } else if text.trim().is_empty() {
      continue
    } else {
      end_last_line(edit out, topic.newline())
      if not out.is_empty() { out.extend(topic.newline()) }
      indent = text[..text.skip(0, syntax.white_space)]
      out.extend(text[indent.trim_end_chars(syntax.blanks).size..])
    }

    kept_end = origin?.end
  }

  if kept_end != topic.text.size { end_last_line(edit out, topic.newline()) }
  out
}

// Drops any blank lines from the end, and leaves one line ending.
fn end_last_line(edit text: List<u8>, newline: Str) {
  filled = text.trim_end().size
  if filled == 0 { return text.clear() }
  text.truncate(text.skip(filled, syntax.blanks))
  text.extend(newline)
}

fn raised(text: [u8], sections: [Section], levels: Int) -> List<Edit> {
  var edits = List<Edit>()
  for section in sections {
    heading = section.heading
    if levels == 0 or heading.is_nested { continue }
    after_title = Span { start: heading.content.end, end: heading.lines.end }
    start = text.skip(heading.lines.start, syntax.blanks)
    edits.push(
      if start < heading.content.start {
        Edit { span: Span { start, end: start + min(levels, heading.level - 1) }, text: [] }
      } else {
        underline = Span { start: syntax.next_line(text, after_title.start), end: after_title.end }
        Edit { span: underline, text: underline.of(text).replace("-", "=") }
      }
    )
  }

  edits
}

// Pinning one heading frees the number that it took, so this goes on until none is renumbered.
fn pins(sections: [Section]) -> List<Edit> {
  var pinned = sections.map(section => section.heading), edits = List<Edit>()
  loop {
    pinned_before = edits.size
    for i, anchor in headings.anchors(pinned) {
      wanted = sections[i].anchor
      if anchor == wanted { continue }
      (pinned[i].name, pinned[i].is_pinned) = (wanted, true)
      end = pinned[i].content.end
      edits.push(Edit { span: Span { start: end, end }, text: concat([" \{#{wanted}}"]) })
    }

    if edits.size == pinned_before { return edits }
  }
}
