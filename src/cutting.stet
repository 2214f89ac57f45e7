// Cuts one topic into the pieces that the plan asks for, and puts stubs in their place.
import ./addresses { Address }
import ./editing { Part }
import ./markdown/syntax { Span }
import ./plan { Order }
import ./refusal { refuse }
import ./stubs
import ./topics { Topic }

// A new topic for `path`. Its references are still spelled as they were in the topic `source`, and
// `positions` says where each of them was there.
pub data Piece { source: Text, path: Text, topic: Topic, positions: List<Size> }

// `left` is what stays at the old path. `moved` has each section's old address and its new one.
pub data Cut { pieces: List<Piece>, left: Topic, moved: Map<Address, Address> }

// Some lines, or an anchor, and the path of the topic that they belong in.
data Segment { span: Span, owner: Text }
data Place { at: Size, owner: Text }

// The lines that an order takes, including any that a smaller order takes from it.
data Extent { span: Span, to: Text, raise: Int = 0, is_whole: Bool = false }

// The orders all have to be for the topic at `path`.
pub fn cut(path: Str, topic: Topic, orders: [Order]) -> Cut {
  extents = orders.map(order => extent(topic, order))
  owners = owners_of_anchors(path, topic, extents)
  segments = segments_of(path, topic, extents)

  var pieces = List<Piece>()
  for taken in extents {
    parts = in_order(kept_parts(topic, segments, taken.to))
    piece = editing.rearrange(topic, parts, taken.raise)
      else fail refuse("the text for {taken.to} would read differently outside {path}")
    kept = editing.kept_spans(parts)
    positions = topic.references.map(span => span.start).filter(at => editing.covers(kept, at))
    pieces.push(Piece { source: path, path: taken.to, topic: piece, positions })
  }

  var moved = Map<Address, Address>(), parts = kept_parts(topic, segments, path)
  for anchor, place in owners {
    if place.owner == path { continue }
    home = Address { path: place.owner, anchor }
    moved[Address { path, anchor }] = home
    parts.push((place.at, :add(stubs.line(path, home, title(topic, anchor)).into_bytes())))
  }

  left = editing.rearrange(topic, in_order(parts))
    else fail refuse("the rest of {path} would read differently after the cut")
  Cut { pieces, left, moved }
}

// A section runs up to the next heading of its level or a higher one.
fn extent(topic: Topic, order: Order) -> Extent {
  if not order.is_split() {
    return Extent { span: Span { start: 0, end: topic.text.size }, to: order.to, is_whole: true }
  }

  sections = topic.sections.filter(section => not section.heading.is_nested)
  at = sections.find_where(section => section.anchor == order.from.anchor)
    else fail refuse("{order.from.label()} isn't a heading, or is inside a list, a quote or a note")
  if sections[at].start <= topic.opening {
    fail refuse(
      "{order.from.label()} opens its topic, so a link to {order.from.path} may mean either. `move` the topic and split off its other sections instead"
    )
  }

  level = sections[at].heading.level
  next = sections[at + 1..].first_where(section => section.heading.level <= level)
  Extent {
    span: Span { start: sections[at].start, end: next?.start else topic.text.size },
    to: order.to,
    raise: level - 1,
  }
}

// Text goes to the innermost extent that has it. A split comes before a move of the same lines.
fn owner_at(path: Str, extents: [Extent], at: Size) -> Text {
  extents
      .filter(taken => taken.span.has(at))
      .min_by(taken => (taken.span.end - taken.span.start, taken.is_whole))?.to
    else path
}

// Older stubs stay, since they stand for addresses at this path. One whose anchor a writer has
// reused no longer does, and is dropped.
fn segments_of(path: Str, topic: Topic, extents: [Extent]) -> List<Segment> {
  stub_lines = topic.stubs.map(stub => stub.line)
  anchors = Set.of(topic.anchors().map(anchor => anchor.name))
  dropped = topic.stubs.filter(stub => anchors.has(stub.anchor)).map(stub => stub.line)
  var edges: List<Size> = [0, topic.text.size]
  for span in extents.map(taken => taken.span) + stub_lines { edges.extend([span.start, span.end]) }
  edges.sort()
  edges.dedup()

  var segments = List<Segment>()
  for i in 1..edges.size {
    start = edges[i - 1]
    if editing.covers(dropped, start) { continue }
    owner = if editing.covers(stub_lines, start) {
      Text(path)
    } else {
      owner_at(path, extents, start)
    }

    segments.push(Segment { span: Span { start, end: edges[i] }, owner })
  }

  segments
}

// Says where each anchor is and where it goes. The top of the topic has the empty anchor.
fn owners_of_anchors(path: Str, topic: Topic, extents: [Extent]) -> Map<Text, Place> {
  top_owner = extents.first_where(taken => taken.is_whole)?.to else path
  var owners: Map<Text, Place> = Map.of_pairs([("", Place { at: 0, owner: top_owner })])
  for anchor in topic.anchors() {
    place = Place { at: anchor.at, owner: owner_at(path, extents, anchor.at) }
    if owners.get_or_insert(anchor.name, place).owner != place.owner {
      fail refuse("{path} has the anchor {anchor.name} on both sides of a split")
    }
  }

  owners
}

// Returns an owner's lines, and the definitions and footnotes that they need from the rest of the
// topic. Each comes with its position.
fn kept_parts(topic: Topic, segments: [Segment], owner: Str) -> List<(Size, Part)> {
  var kept = segments.filter(segment => segment.owner == owner).map(segment => segment.span)
  loop {
    used =
      Set.of(topic.labels.filter(label => editing.covers(kept, label.at)).map(label => label.name))
    missing = topic.definitions.filter(
      definition => used.has(definition.label) and not editing.covers(kept, definition.lines.start)
    )
    if missing.is_empty() { return kept.map(span => (span.start, Part.keep(span))) }

    // A footnote may have definitions inside it, and may use more.
    kept = outermost(kept + missing.map(definition => definition.lines))
  }
}

fn outermost(spans: [Span]) -> List<Span> {
  var outer = List<Span>()
  for span in spans.sorted_by(each => (each.start, -each.end)) {
    if outer.last() is some(last) and last.has(span.start) { continue }
    outer.push(span)
  }

  outer
}

// Where a stub and kept lines have the same position, the stub comes first.
fn in_order(parts: [(Size, Part)]) -> List<Part> {
  parts.sorted_by(((at, piece)) => (at, piece is :keep(_))).map(((_, piece)) => piece)
}

// The words for a stub's link. A whole topic goes by its first heading.
pub fn title(topic: Topic, anchor: Str) -> Text {
  section = topic.sections.first_where(each => anchor.is_empty() or each.anchor == anchor)
  if section is some(found) and not found.heading.title.is_empty() {
    found.heading.title
  } else {
    "its new place"
  }
}
