// A topic's text, with everything in it that a move has to know about.
import ./headings { Heading }
import ./markdown/blocks { Block, Layout }
import ./markdown/inlines { Found, Named }
import ./markdown/syntax { Span }
import ./stubs { Stub }

// A heading and its anchor. `start` is before any anchors of its own that stand just above it.
pub data Section { heading: Heading, anchor: Text, start: Size }

// The lines that define a link's label or a footnote.
pub data Definition { label: Text, lines: Span }

// Each list is in the order of the text. A stub's anchor and link are only listed in `stubs`.
// `opening` is where a reader first sees something of the topic's own, or else the end of the text.
// `opening_text` is what they see there.
pub type Topic {
  pub readonly text: List<u8>,
  pub readonly body_start: Size,
  pub readonly opening: Size,
  pub readonly opening_text: Text,
  pub readonly sections: List<Section>,
  pub readonly html_anchors: List<Named>,
  pub readonly references: List<Span>,
  pub readonly code: List<Span>,
  pub readonly definitions: List<Definition>,
  pub readonly labels: List<Named>,
  pub readonly stubs: List<Stub>,
}

pub fn Topic.parse(take text: List<u8>) -> Topic {
  layout = blocks.scan(text)
  definitions = layout.blocks.filter_map(block => match block.kind {
    :definition(label) | :footnote(label) => some(Definition { label, lines: block.lines })
    else => none
  })

  defined = Set.of(definitions.map(definition => definition.label))
  opening = opening_of(text, layout)
  var all = Found {}, titled = List<Heading>(), starts = List<Size>(), anchors_start: Size? = none
  var found_stubs = List<Stub>()
  for block in layout.blocks {
    if block.kind is :paragraph
        and not block.is_nested
        and stubs.read(text, block.lines) is some(stub) {
      found_stubs.push(stub)
      anchors_start = none
      continue
    }

    // Anchors don't take what the topic opens with, such as a rule, into the section below it.
    if anchors_start is some(start) and start <= opening < block.lines.start {
      anchors_start = none
    }

    inside = scan_block(layout.masked, block, defined)
    if block.kind is :heading(level) {
      titled.push(headings.read(layout.masked, block, level, inside))
      starts.push(anchors_start else block.lines.start)
    }

    anchors_start = if is_only_anchors(text, block, inside) {
      anchors_start else block.lines.start
    } else {
      none
    }

    all.references.extend(inside.references)
    all.anchors.extend(inside.anchors)
    all.labels.extend(inside.labels)
    all.code.extend(inside.code)
  }

  anchors = headings.anchors(titled)
  sections = List.filled_by(titled.size, i => Section {
    heading: titled[i],
    anchor: anchors[i],
    start: starts[i],
  })

  Topic {
    body_start: layout.body_start,
    opening_text: text_at(opening, text, layout, sections, all.references),
    sections,
    html_anchors: all.anchors,
    references: all.references,
    code: all.code,
    labels: all.labels,
    stubs: found_stubs,
    definitions,
    opening,
    text,
  }
}

// Every anchor that a reference can name. One that's given twice is listed twice.
pub fn Topic.anchors(self) -> List<Named> {
  of_headings =
    @sections.map(section => Named { name: section.anchor, at: section.heading.lines.start })
  (of_headings + @html_anchors)
    .filter(anchor => not anchor.name.is_empty())
    .sorted_by(anchor => anchor.at)
}

// Whether this is the stub for a whole topic, and nobody has written anything else in it.
pub fn Topic.is_only_stubs(self) -> Bool {
  @stubs.any(stub => stub.anchor.is_empty())
    and ink(@text) == @stubs.sum(stub => ink(stub.line.of(@text)))
}

pub fn Topic.line_number(self, at: Size) -> Int { 1 + @text[..at].count(byte => byte == '\n') }

// The line ending for any lines that are added.
pub fn Topic.newline(self) -> Text {
  if @text[..@text.find_or_end('\n')].ends_with("\r") { "\r\n" } else { "\n" }
}

fn scan_block(masked: [u8], block: Block, defined: Set<Text>) -> Found {
  var found = Found {}
  match block.kind {
    :paragraph | :cell | :heading(_) => found.scan_text(masked, block.content, defined)
    :html => found.scan_html(masked, block.content)
    :code => found.code.push(block.lines)
    :definition(_) => found.references.push(block.content)
    :footnote(_) => {}
  }

  found
}

fn is_only_anchors(text: [u8], block: Block, inside: Found) -> Bool {
  if block.is_nested or block.kind is not :paragraph or inside.anchors.is_empty() { return false }
  inside.references.is_empty()
    and ink(block.content.of(text)) == inside.markup.sum(tag => ink(tag.of(text)))
}

// A rule, or the mark of a list or a quote, isn't a block, and shows as ink between two of them.
fn opening_of(text: [u8], layout: Layout) -> Size {
  var at = text.skip(layout.body_start, syntax.white_space)
  for block in layout.blocks {
    if block.is_nested { continue }
    if at < block.lines.start or not is_unseen(text, block) { break }
    at = text.skip(block.lines.end, syntax.white_space)
  }

  at
}

// Returns the block at this position, or the line if it's in none, in a form that a move doesn't
// change: without its references' spellings, and with a heading's anchor always written out.
fn text_at(at: Size, text: [u8], layout: Layout, sections: [Section], references: [Span]) -> Text {
  if sections.first_where(section => section.heading.lines.has(at)) is some(section) {
    return "{section.heading.title} \{#{section.anchor}}"
  }

  block = layout.blocks.first_where(each => each.lines.has(at) and each.kind is not :footnote(_))
  shown = Span { start: at, end: block?.lines.end else syntax.next_line(text, at) }
  var kept = List<u8>(), start = at
  for spelling in references {
    if not shown.has(spelling.start) { continue }
    kept.extend(text[start..spelling.start])
    start = spelling.end
  }

  kept.extend(text[start..shown.end])
  kept.trim_end().utf8_lossy()
}

// Whether a block that isn't nested shows a reader nothing of the topic's own.
fn is_unseen(text: [u8], block: Block) -> Bool {
  match block.kind {
    :definition(_) | :footnote(_) => true
    :paragraph => stubs.read(text, block.lines) is not none or is_unseen_html(text, block)
    :html => is_unseen_html(text, block)
    :cell | :heading(_) | :code => false
  }
}

// The elements that show something even when they have no text.
const drawn_tags = Set.of(
  """
    audio button canvas details embed fieldset hr iframe img input li meter object progress select svg
    textarea video
    """.words()
    .map(name => Text(name))
)

// Whether a block has only comments and bare anchors, which may have empty tags around them.
fn is_unseen_html(text: [u8], block: Block) -> Bool {
  inside = scan_block(text, block, Set())
  has_anchor = not inside.anchors.is_empty()
  unseen = inside.markup.filter(span => match syntax.tag(text, span.start) {
    some(tag) => tag.is_closing or (has_anchor and not drawn_tags.has(tag.name))
    none => span.of(text).starts_with("<!--")
  })

  ink(block.content.of(text)) == unseen.sum(span => ink(span.of(text)))
}

// Counts the bytes that aren't white space.
fn ink(text: [u8]) -> Int { text.count(byte => not byte.is_space()) }
