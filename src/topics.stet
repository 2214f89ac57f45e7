// A topic's text, with everything in it that a move has to know about.
import ./headings { Heading }
import ./markdown/blocks { Block }
import ./markdown/inlines { Found, Named }
import ./markdown/syntax { Span }
import ./stubs { Stub }

// A heading and its anchor. `start` is before any anchors of its own that stand just above it.
pub data Section { heading: Heading, anchor: Text, start: Size }

// The lines that define a link's label or a footnote.
pub data Definition { label: Text, lines: Span }

// Each list is in the order of the text. A stub's anchor and link are only listed in `stubs`.
pub type Topic {
  pub readonly text: List<u8>,
  pub readonly body_start: Size,
  pub readonly sections: List<Section>,
  pub readonly html_anchors: List<Named>,
  pub readonly references: List<Span>,
  pub readonly code: List<Span>,
  pub readonly definitions: List<Definition>,
  pub readonly labels: List<Named>,
  pub readonly stubs: List<Stub>,
}

pub fn Topic.parse(take text: List<u8>) -> Topic {
  layout = blocks.scan(text)
  definitions = layout.blocks.filter_map(block => match block.kind {
    :definition(label) | :footnote(label) => some(Definition { label, lines: block.lines })
    else => none
  })

  defined = Set.of(definitions.map(definition => definition.label))
  var all = Found {}, titled = List<Heading>(), starts = List<Size>(), anchors_start: Size? = none
  var found_stubs = List<Stub>()
  for block in layout.blocks {
    if block.kind is :paragraph
        and not block.is_nested
        and stubs.read(text, block.lines) is some(stub) {
      found_stubs.push(stub)
      anchors_start = none
      continue
    }

    inside = scan_block(layout.masked, block, defined)
    if block.kind is :heading(level) {
      titled.push(headings.read(layout.masked, block, level, inside))
      starts.push(anchors_start else block.lines.start)
    }

    anchors_start = if is_only_anchors(text, block, inside) {
      anchors_start else block.lines.start
    } else {
      none
    }

    all.references.extend(inside.references)
    all.anchors.extend(inside.anchors)
    all.labels.extend(inside.labels)
    all.code.extend(inside.code)
  }

  anchors = headings.anchors(titled)
  Topic {
    body_start: layout.body_start,
    sections: List.filled_by(titled.size, i => Section {
      heading: titled[i],
      anchor: anchors[i],
      start: starts[i],
    }),
    html_anchors: all.anchors,
    references: all.references,
    code: all.code,
    labels: all.labels,
    stubs: found_stubs,
    definitions,
    text,
  }
}

// Every anchor that a reference can name. One that's given twice is listed twice.
pub fn Topic.anchors(self) -> List<Named> {
  of_headings =
    @sections.map(section => Named { name: section.anchor, at: section.heading.lines.start })
  (of_headings + @html_anchors)
    .filter(anchor => not anchor.name.is_empty())
    .sorted_by(anchor => anchor.at)
}

// Whether this is the stub for a whole topic, and nobody has written anything else in it.
pub fn Topic.is_only_stubs(self) -> Bool {
  @stubs.any(stub => stub.anchor.is_empty())
    and ink(@text) == @stubs.sum(stub => ink(stub.line.of(@text)))
}

pub fn Topic.line_number(self, at: Size) -> Int { 1 + @text[..at].count(byte => byte == '\n') }

// The line ending for any lines that are added.
pub fn Topic.newline(self) -> Text {
  if @text[..@text.find_or_end('\n')].ends_with("\r") { "\r\n" } else { "\n" }
}

fn scan_block(masked: [u8], block: Block, defined: Set<Text>) -> Found {
  var found = Found {}
  match block.kind {
    :paragraph | :cell | :heading(_) => found.scan_text(masked, block.content, defined)
    :html => found.scan_html(masked, block.content)
    :code => found.code.push(block.lines)
    :definition(_) => found.references.push(block.content)
    :footnote(_) => {}
  }

  found
}

fn is_only_anchors(text: [u8], block: Block, inside: Found) -> Bool {
  if block.is_nested or block.kind is not :paragraph or inside.anchors.is_empty() { return false }
  inside.references.is_empty()
    and ink(block.content.of(text)) == inside.markup.sum(tag => ink(tag.of(text)))
}

// Counts the bytes that aren't white space.
fn ink(text: [u8]) -> Int { text.count(byte => not byte.is_space()) }
