// A topic's text, with everything in it that a move has to know about.
import ./headings { Heading }
import ./markdown/blocks { Block, Layout }
import ./markdown/inlines { Definition, Found, LinkText, Named }
import ./markdown/syntax { Span, Tag }
import ./stubs { Stub }
import ./wordings { Wording }

// A heading and its anchor. `start` is before any anchors of its own that stand just above it.
pub data Section { heading: Heading, anchor: Text, start: Size }

// Each list is in the order of the text. A stub's anchor and link are only listed in `stubs`.
// `example_links` are the references that are inside `code`, and so can't be rewritten.
// `opening` is where a reader first sees something of the topic's own, or else the end of the text.
// `opening_wording` is what they see there.
pub type Topic {
  pub readonly text: List<u8>,
  pub readonly body_start: Size,
  pub readonly opening: Size,
  pub readonly opening_wording: Wording,
  pub readonly sections: List<Section>,
  pub readonly html_anchors: List<Named>,
  pub readonly references: List<Span>,
  pub readonly example_links: Set<Span>,
  pub readonly link_texts: List<LinkText>,
  pub readonly code: List<Span>,
  pub readonly definitions: List<Definition>,
  pub readonly labels: List<Named>,
  pub readonly stubs: List<Stub>,
}

pub fn Topic.parse(take text: List<u8>) -> Topic {
  layout = blocks.scan(text)
  definitions = layout.blocks.flat_map(block => definitions_in(layout.masked, block))
  defined = Set.of(definitions.map(definition => definition.label))
  opening = opening_of(text, layout)
  var all = Found {}, titled = List<Heading>(), starts = List<Size>()
  var found_stubs = List<Stub>()
  for i, block in layout.blocks {
    if block.kind is :paragraph
        and not block.is_nested
        and stubs.read(text, block.lines) is some(stub) {
      found_stubs.push(stub)
      continue
    }

    inside = scan_block(layout.masked, block, defined)
    if block.kind is :heading(level) {
      titled.push(headings.read(layout.masked, block, level, inside))
      starts.push(anchors_above(layout, i, definitions, opening) else block.lines.start)
    }

    all.references.extend(inside.references)
    all.example_links.extend(inside.example_links)
    all.link_texts.extend(inside.link_texts)
    all.anchors.extend(inside.anchors)
    all.labels.extend(inside.labels)
    all.code.extend(inside.code)
  }

  anchors = headings.anchors(titled)
  sections = List.filled_by(titled.size, i => Section {
    heading: titled[i],
    anchor: anchors[i],
    start: starts[i],
  })

  Topic {
    body_start: layout.body_start,
    opening_wording: wording_at(opening, text, layout, sections, all),
    sections,
    html_anchors: all.anchors,
    references: (all.references + all.example_links).sorted_by(span => span.start),
    example_links: Set.of(all.example_links),
    link_texts: all.link_texts,
    code: all.code,
    labels: all.labels,
    stubs: found_stubs,
    definitions,
    opening,
    text,
  }
}

// Every anchor that a reference can name. One that's given twice is listed twice.
pub fn Topic.anchors(self) -> List<Named> {
  of_headings =
    @sections.map(section => Named { name: section.anchor, at: section.heading.lines.start })
  (of_headings + @html_anchors)
    .filter(anchor => not anchor.name.is_empty())
    .sorted_by(anchor => anchor.at)
}

pub fn Topic.spellings(self) -> List<List<u8>> { @references.map(span => copy span.of(@text)) }

pub fn Topic.link_words(self) -> List<List<u8>> {
  @link_texts.map(link => copy link.words.of(@text))
}

// Whether it has the stub for the whole topic, and nobody has written anything else in it.
pub fn Topic.has_moved_leaving_only_stubs(self) -> Bool {
  @stubs.any(stub => stub.anchor.is_empty()) and @holds_only_stubs()
}

// The stubs may all be for sections.
pub fn Topic.holds_only_stubs(self) -> Bool {
  not @stubs.is_empty() and ink(@text) == @stubs.sum(stub => ink(stub.line.of(@text)))
}

pub fn Topic.line_number(self, at: Size) -> Int { 1 + @text[..at].count(byte => byte == '\n') }

// The line ending for any lines that are added.
pub fn Topic.newline(self) -> Text {
  if @text[..@text.find_or_end('\n')].ends_with("\r") { "\r\n" } else { "\n" }
}

fn definitions_in(masked: [u8], block: Block) -> List<Definition> {
  match block.kind {
    :definition(label) | :footnote(label) => [Definition { label, lines: block.lines }]
    :html if block.content.of(masked).contains("]:") => scan_block(masked, block, Set()).definitions
    else => []
  }
}

fn scan_block(masked: [u8], block: Block, defined: Set<Text>) -> Found {
  match block.kind {
    :paragraph | :cell | :heading(_) => inlines.find_in_text(masked, block.content, defined)
    :html => inlines.find_in_html(masked, block.content, defined)
    :code => Found { code: [block.lines] }
    :definition(_) => Found { references: [block.content] }
    :footnote(_) => Found {}
  }
}

// Returns where the anchors begin that lead a reader to the block with this index, because only
// space or a rule is shown between. They don't take what the topic opens with, even if it's a rule.
fn anchors_above(layout: Layout, index: Size, definitions: [Definition], opening: Size) -> Size? {
  var start: Size? = none
  for block in reverse layout.blocks[..index] {
    if block.kind is :definition(_) | :footnote(_) { continue }
    if block.is_nested and definitions.any(each => each.lines.has(block.lines.start)) { continue }
    if last_anchor_lines(layout.masked, block) is some(at) and at > opening {
      start = at
      if at == block.lines.start { continue }
    }

    tags = bare_tags(layout.masked, block) else break
    if block.lines.start <= opening or tags.any(tag => is_drawn(tag) and tag.name != "hr") { break }

    // If the block begins by closing an element, that part belongs to the section before.
    if tags.any(tag => not tag.anchors().is_empty()) and not tags[0].is_closing {
      start = block.lines.start
    }
  }

  start
}

// If a block ends with lines that have nothing but anchors, returns where those begin.
fn last_anchor_lines(masked: [u8], block: Block) -> Size? {
  var start: Size? = none, end = block.content.end
  for span in reverse scan_block(masked, block, Set()).markup {
    if span.end > end or ink(masked[span.end..end]) > 0 { break }
    end = span.start
    if is_comment(span.of(masked)) { continue }
    tag = syntax.loose_tag(masked[..span.end], span.start) else break
    if tag.name is not "a" | "span" { break }
    begins_line = masked[..span.start].last() is some('\n' | '\r')
    if begins_line and not tag.anchors().is_empty() { start = span.start }
  }

  start
}

// A rule, or the mark of a list or a quote, isn't a block, and shows as ink between two of them.
fn opening_of(text: [u8], layout: Layout) -> Size {
  var at = text.skip(layout.body_start, syntax.white_space)
  for block in layout.blocks {
    if block.is_nested { continue }
    if at < block.lines.start or not is_unseen(text, block) { break }
    at = text.skip(block.lines.end, syntax.white_space)
  }

  at
}

// Returns the block at this position, or the line if it's in none, in a form in which a move only
// changes links' texts: without its references' spellings or the anchors that end it, and with a
// heading's anchor always written out.
fn wording_at(at: Size, text: [u8], layout: Layout, sections: [Section], all: Found) -> Wording {
  if sections.first_where(section => section.heading.lines.has(at)) is some(section) {
    var title = section.heading.wording
    title.add(" \{#{section.anchor}}")
    return title
  }

  block = layout.blocks.first_where(each => each.lines.has(at) and each.kind is not :footnote(_))
  var shown = Span { start: at, end: block?.lines.end else syntax.next_line(text, at) }
  if block is some(found) and last_anchor_lines(layout.masked, found) is some(end) and end > at {
    shown = Span { start: at, end }
  }

  links =
    Map.of(all.link_texts.filter(link => shown.has(link.words.start)), link => (link.words, link))
  spellings = all.references.filter(span => shown.has(span.start))
  var wording = Wording {}, start = at
  for span in (spellings + links.keys()).sorted_by(each => each.start) {
    wording.add(text[start..span.start].utf8_lossy())
    if links.get(span) is some(link) { wording.add_link(text, link) }
    start = span.end
  }

  wording.add(text[start..shown.end].trim_end().utf8_lossy())
  wording
}

// Whether a block that isn't nested shows a reader nothing of the topic's own.
fn is_unseen(text: [u8], block: Block) -> Bool {
  match block.kind {
    :definition(_) | :footnote(_) => true
    :paragraph => stubs.read(text, block.lines) is not none or is_unseen_html(text, block)
    :html => is_unseen_html(text, block)
    :cell | :heading(_) | :code => false
  }
}

// The elements that show something even when they have no text.
const drawn_tags = Set.of(
  """
    audio button canvas details embed fieldset hr iframe img input li meter object progress select svg
    textarea video
    """.words()
    .map(name => Text(name))
)

fn is_drawn(tag: Tag) -> Bool { not tag.is_closing and drawn_tags.has(tag.name) }

// Whether a block has only comments and bare anchors, which may have empty tags around them.
fn is_unseen_html(text: [u8], block: Block) -> Bool {
  tags = bare_tags(text, block) else return false
  has_anchor = tags.any(tag => not tag.anchors().is_empty())
  tags.all(tag => tag.is_closing or (has_anchor and not is_drawn(tag)))
}

// Returns a block's tags, if it isn't nested and has nothing else but comments.
fn bare_tags(text: [u8], block: Block) -> List<Tag>? {
  if block.is_nested or block.kind is not :paragraph | :html { return none }
  markup = scan_block(text, block, Set()).markup
  if ink(block.content.of(text)) != markup.sum(span => ink(span.of(text))) { return none }

  var tags = List<Tag>()
  for span in markup {
    if not is_comment(span.of(text)) {
      tags.push(try syntax.loose_tag(text[..span.end], span.start))
    }
  }

  tags
}

fn is_comment(markup: [u8]) -> Bool { markup.starts_with("<!--") }

// Counts the bytes that aren't white space.
fn ink(text: [u8]) -> Int { text.count(byte => not byte.is_space()) }
