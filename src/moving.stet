// Works out the stages that take the library from where it is now to where the plan wants it. That
// holds partway through a move too, so a resumed run is worked out just as a new one is.
import ./addresses { Address }
import ./atlas { Atlas, Homes }
import ./cutting { Piece }
import ./editing { Edit, Part }
import ./library { Library }
import ./plan { Order }
import ./refusal { refuse }
import ./rehearsal { Rehearsal, Write }
import ./tidying
import ./topics { Topic }

// `counts` has the number of references that change in each topic, by its final path.
pub data Schedule { run: Rehearsal, counts: Map<Text, Size> }

pub fn schedule(take library: Library, orders: [Order]) -> Schedule {
  claim if succeeds { identical(result.run.library_before(0), old library) }

  var pieces = List<(Text, Piece)>(), stubbed = List<Write>(), moved = Map<Address, Address>()
  for source, group in unfinished(library, orders).group_by(order => order.from.path) {
    topic = library.topics.get(source) else fail refuse("{source} isn't a topic in the library")
    cut = cutting.cut(source, topic, group)
    for from, to in cut.moved { moved[from] = to }
    for piece in cut.pieces { pieces.push((source, piece)) }
    stubbed.push(Write {
      ..Write.in_place(library, source, cut.left),
      copies: group.map(order => order.to),
    })
  }

  var run = Rehearsal(library, Homes { moved })
  var counts = create(edit run, pieces)
  run.add(:stub, stubbed)
  for path, count in tidying.rewrite(edit run) { counts.get_or_insert(path, 0) += count }
  tidying.retire(edit run)
  Schedule { run, counts }
}

// An order is finished once its stub is in place. What follows is the same for any stub.
pub fn unfinished(library: Library, orders: [Order]) -> List<Order> {
  atlas = library.atlas()
  orders.filter(order => {
    top = order.from.top()
    if atlas.is_stub(order.from) and atlas.follow(order.from).path == order.to { return false }
    for address in [order.from, top] {
      if atlas.is_stub(address) {
        fail refuse("{address.label()} has already moved to {atlas.follow(address).label()}")
      }
    }

    true
  })
}

// A new topic can't refer to another before that exists, so one that does is written twice.
fn create(edit run: Rehearsal, pieces: [(Text, Piece)]) -> Map<Text, Size> {
  var drafts = List<Write>(), finals = List<Write>(), counts = Map<Text, Size>()
  for (source, piece) in pieces {
    (draft, _) = relocated(run, source, piece, is_draft: true)
    (final, count) = relocated(run, source, piece, is_draft: false)
    counts[piece.path] = count

    existing: read Topic? = run.library.topics.get(piece.path)
    if existing?.text == final.topic?.text { continue }
    if existing?.text != draft.topic?.text {
      if existing is some(other) { check_replaceable(run, source, piece.path, other) }
      drafts.push(draft)
    }

    if final.topic?.text != draft.topic?.text { finals.push(final) }
  }

  run.add(:create, drafts)
  run.add(:link, finals)
  counts
}

// Only a stub may be replaced, by the topic that it leads to.
fn check_replaceable(run: Rehearsal, source: Str, path: Str, existing: Topic) {
  if not existing.is_only_stubs() {
    fail refuse(
      "{path} already exists. If it's a copy of {source} from a stopped move, one of them has been edited since: put what you want to keep in {source}, and remove the copy"
    )
  }

  end = run.atlas.follow(Address { path })
  if run.homes.of(end) != Address { path } {
    fail refuse("{path} is taken by the stub for {end.label()}")
  }
}

// Spells a piece's references from its new path, and counts those that change. In a draft, a
// reference to another topic keeps its old address.
fn relocated(run: Rehearsal, source: Str, piece: Piece, is_draft: Bool) -> (Write, Int) {
  meant = run.library.targets(source, piece.topic)
  var edits = List<Edit>()
  for i, span in piece.topic.references {
    target = meant[i] else continue
    home = run.atlas.reached(target).map(end => run.homes.of(end)) else target
    path = if is_draft and home.path != piece.path { target.path } else { home.path }
    spelling = span.of(piece.topic.text)
    text = run.library.root.respell(spelling, piece.path, path)
    if text != spelling { edits.push(Edit { span, text }) }
  }

  unreadable = refuse("rewriting the references for {piece.path} would change how it reads")
  respelled = editing.respell(piece.topic, edits) else fail unreadable
  topic = with_stubs_of(respelled, run.library.topics.get(piece.path)) else fail unreadable
  (Write { path: piece.path, topic, origin: source, meant }, edits.size)
}

// When a topic moves back onto its stub, sections that were split off meanwhile keep their stubs.
fn with_stubs_of(take topic: Topic, replaced: read Topic?) -> Topic? {
  previous = replaced else return topic
  anchors = Set.of(topic.anchors().map(anchor => anchor.name))
  kept = previous.stubs.filter(stub => not stub.anchor.is_empty() and not anchors.has(stub.anchor))
  lines = kept.map(stub => Part.add(copy stub.line.of(previous.text)))
  editing.rearrange(topic, editing.whole(topic).map(span => Part.keep(span)) + lines)
}
