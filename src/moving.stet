// Works out the stages that take the library from where it is now to where the plan wants it. That
// holds partway through a move too, so a resumed run is worked out just as a new one is.
import ./addresses { Address, FolderMoves, Link }
import ./atlas { Atlas, Homes }
import ./carrying
import ./counting { Counts, Excerpts }
import ./cutting { Piece }
import ./editing { Edit, Part }
import ./examples { Need }
import ./following
import ./library { Library, link_in }
import ./link_texts
import ./markdown/syntax { Span }
import ./plan { Order }
import ./refusal { refuse }
import ./rehearsal { Rehearsal, Write }
import ./tidying
import ./topics { Topic }

pub data Schedule { rehearsal: Rehearsal, counts: Counts }

pub fn schedule(take library: Library, orders: [Order]) -> Schedule {
  claim if succeeds { identical(result.rehearsal.library_before(0), old library) }

  left = unfinished(library, orders.filter(order => order.kind() is :topic | :section))
  carried = carrying.unfinished(library, orders.filter(order => order.kind() is :file))
  var cuts = cut_all(library, left)
  excerpts = excerpts_by_home(library, cuts)

  // Spellings are chosen as if every new file were there already, so that a resumed run agrees.
  paths = Set.of(library.paths() + (left + carried).map(order => order.to))
  homes = homes_of(library, cuts, carried, plan.folder_moves(orders))
  var rehearsal = Rehearsal(library, homes)
  if clarify(edit rehearsal, paths, cuts.pieces) { cuts = cut_all(rehearsal.library, left) }
  carrying.create(edit rehearsal)
  create(edit rehearsal, paths, cuts.pieces)
  rehearsal.add(:stub, cuts.stubbed)
  tidying.rewrite(edit rehearsal)
  tidying.retire(edit rehearsal)
  Schedule { counts: counting.changes(excerpts, rehearsal.library), rehearsal }
}

// `stubbed` is what's left of the pieces' sources.
data Cuts {
  pieces: List<Piece> = [],
  stubbed: List<Write> = [],
  moved: Map<Address, Address> = Map(),
}

fn cut_all(library: Library, orders: [Order]) -> Cuts {
  var cuts = Cuts {}
  for source, group in orders.group_by(order => order.from.path) {
    topic = library.topics.get(source) else fail refuse("{source} isn't a topic in the library")
    cut = cutting.cut(source, topic, group)
    for from, to in cut.moved { cuts.moved[from] = to }
    cuts.pieces.extend(cut.pieces)
    cuts.stubbed.push(Write {
      ..Write.in_place(library, source, cut.left),
      copies: group.map(order => order.to),
    })
  }

  cuts
}

fn homes_of(library: Library, cuts: Cuts, carried: [Order], take folders: FolderMoves) -> Homes {
  var homes = Homes { moved: cuts.moved, folders }
  for order in carried {
    homes.moved[order.from] = Address { path: order.to }
    homes.files.add(order.from.path)
  }

  for path, topic in library.topics { note_updatable(edit homes, path, topic) }
  for piece in cuts.pieces { note_updatable(edit homes, piece.path, piece.topic) }
  homes
}

// `topic` is to end up at `path`, and none of its references has been respelled yet.
fn note_updatable(edit homes: Homes, path: Str, topic: Topic) {
  for section in topic.sections {
    wording = section.heading.wording
    if wording.links.is_empty() or section.anchor.is_empty() { continue }
    homes.updatable[Address { path, anchor: section.anchor }] = wording.updatable()
  }

  if not topic.opening_text.links.is_empty() {
    homes.updatable[Address { path }] = topic.opening_text.updatable()
  }
}

// How references and links' texts are written now, by the topic that they'll end up in.
fn excerpts_by_home(library: Library, cuts: Cuts) -> Map<Text, Excerpts> {
  var found = Map<Text, Excerpts>()
  for path, topic in library.topics { found[path] = Excerpts(topic) }
  for write in cuts.stubbed {
    if write.topic is some(left) { found[write.path] = Excerpts(left) }
  }

  for piece in cuts.pieces { found[piece.path] = Excerpts(piece.topic) }
  found
}

// An order is finished once its stub is in place. What follows is the same for any stub.
pub fn unfinished(library: Library, orders: [Order]) -> List<Order> {
  if orders.is_empty() { return [] }
  atlas = library.atlas()
  orders.filter(order => {
    top = order.from.top()
    if atlas.is_stub(order.from) and atlas.follow(order.from).path == order.to { return false }
    for address in [order.from, top] {
      if atlas.is_stub(address) {
        fail refuse("{address.label()} has already moved to {atlas.follow(address).label()}")
      }
    }

    if library.files.has(order.to) { fail refusal.not_plain(order.to) }
    true
  })
}

// A new a.md takes the page a.html over from a.markdown, and a new a.html from both. So first,
// links to that page are given their topic's file name, unless a.md is where their section is
// going. Returns whether any were.
fn clarify(edit rehearsal: Rehearsal, paths: Set<Text>, pieces: [Piece]) -> Bool {
  takes_page = rehearsal.homes.files.any(source => {
    Link.to(rehearsal.homes.of(Address { path: source })).pages[1..]
      .any(page => paths.has(page.path))
  })

  if not takes_page
      and not paths.any(path => addresses.rival_of(path) is some(rival) and paths.has(rival)) {
    return false
  }

  var writes = List<Write>()
  for path, topic in rehearsal.library.topics {
    var edits = List<Edit>()
    for span in topic.references {
      link = link_in(rehearsal.library.root, path, topic, span) else continue
      (now, later) = (rehearsal.atlas.target(link), link.among(paths))
      if now == later or now == link.file or following.home_of(rehearsal, now).path == later.path {
        continue
      }

      if topic.example_links.has(span) {
        if rehearsal.atlas.arrival(rehearsal.homes, now) is none { continue }
        fail Need { source: path, at: span.start, path, address: now }.refusal(rehearsal)
      }

      edits.push(Edit { span, text: clarified(rehearsal, paths, pieces, path, span, now) })
    }

    if not edits.is_empty() {
      writes.push(tidying.respelled(rehearsal.library, path, edits))
    }
  }

  is_needed = not writes.is_empty()
  rehearsal.add(:clarify, writes)
  is_needed
}

// Spells a link in the topic `path` with the file name of its `target`.
fn clarified(
  rehearsal: Rehearsal,
  paths: Set<Text>,
  pieces: [Piece],
  path: Str,
  span: Span,
  target: Address,
) -> List<u8> {
  root = rehearsal.library.root
  topic = rehearsal.library.topics[path]
  spelling = root.respell(span.of(topic.text), path, target.path, paths)
  link = topic.link_texts.first_where(each => each.spelling == span) else return spelling
  is_respelled_again = following.home_of(rehearsal, target).path != target.path
    or pieces.any(piece => {
      piece.source == path
        and piece.positions.has(span.start)
        and root.respell(spelling, piece.path, target.path, paths) != spelling
    })

  if is_respelled_again {
    link_texts.interim(topic.text, link, spelling, target.path)
  } else {
    spelling
  }
}

// A new topic can't refer to another before that exists, so one that does is written twice.
fn create(edit rehearsal: Rehearsal, paths: Set<Text>, pieces: [Piece]) {
  claim identical(rehearsal.library_before(0), (old rehearsal).library_before(0))

  var drafts = List<Write>(), finals = List<Write>()
  for piece in pieces {
    (draft, final) = versions(rehearsal, paths, piece)
    existing: read Topic? = rehearsal.library.topics.get(piece.path)
    if existing?.text == final.topic?.text { continue }
    if existing?.text != draft.topic?.text {
      if existing is some(other) {
        check_replaceable(rehearsal, piece.source, piece.path, other)
      }

      drafts.push(draft)
    }

    if final.topic?.text != draft.topic?.text { finals.push(final) }
  }

  var needs = examples.needs(rehearsal, paths, pieces)
  rehearsal.add(:create, examples.stand_ins(rehearsal, pieces, needs))

  // A topic waits until the links in its examples would work, and until it can't lose its page.
  while not drafts.is_empty() {
    needs.retain(need => not rehearsal.atlas.entries.has(need.address))
    rivals = drafts.filter_map(draft => addresses.rival_of(draft.path))
    waiting = Set.of(needs.map(need => need.path) + rivals)
    drafts.sort_by(draft => not waiting.has(draft.path))
    ready = drafts.split_off(drafts.count(draft => waiting.has(draft.path)))
    if ready.is_empty() { fail needs[0].refusal(rehearsal) }
    rehearsal.add(:create, ready)
  }

  rehearsal.add(:link, finals)
}

// Returns a piece's draft and its final text. An older build didn't update links' texts, so a copy
// that it left is finished as it was begun.
fn versions(rehearsal: Rehearsal, paths: Set<Text>, piece: Piece) -> (Write, Write) {
  draft = relocated(rehearsal, paths, piece, is_draft: true)
  final = relocated(rehearsal, paths, piece, is_draft: false)
  existing = rehearsal.library.topics.get(piece.path) else return (draft, final)
  if draft.topic?.text == existing.text or final.topic?.text == existing.text {
    return (draft, final)
  }

  old_draft = relocated(rehearsal, paths, piece, is_draft: true, keeps_texts: true)
  old_final = relocated(rehearsal, paths, piece, is_draft: false, keeps_texts: true)
  is_older = old_draft.topic?.text == existing.text or old_final.topic?.text == existing.text
  if is_older { (old_draft, old_final) } else { (draft, final) }
}

// Only a stub may be replaced, by the topic that it leads to.
fn check_replaceable(rehearsal: Rehearsal, source: Str, path: Str, existing: Topic) {
  if not existing.is_only_stubs() { fail refusal.taken(path, source) }

  end = rehearsal.atlas.follow(Address { path })
  if rehearsal.homes.of(end) != Address { path } {
    fail refuse("{path} is taken by the stub for {end.label()}")
  }
}

// Spells a piece's references from its new path. In a draft, a reference to another topic keeps its
// old address.
fn relocated(
  rehearsal: Rehearsal,
  paths: Set<Text>,
  piece: Piece,
  is_draft: Bool,
  keeps_texts: Bool = false,
) -> Write {
  root = rehearsal.library.root
  meant = rehearsal.library.targets(piece.source, piece.topic)
  var edits = List<Edit>()
  for span in piece.topic.references {
    if piece.topic.example_links.has(span) { continue }
    link = link_in(root, piece.source, piece.topic, span) else continue
    target = link.among(paths)
    home = following.destination(rehearsal, paths, link)
    waits = is_draft and home != piece.path and rehearsal.library.topics.has(target.path)
    spelling = span.of(piece.topic.text)
    text = following.respell(
      rehearsal,
      paths,
      spelling,
      piece.source,
      piece.path,
      if waits { target.path } else { home },
    )
    if text != spelling { edits.push(Edit { span, text }) }
  }

  unreadable = refuse("rewriting the references for {piece.path} would change how it reads")
  respelled = editing.respell(piece.topic, piece.path, edits, keeps_texts) else fail unreadable
  topic = with_stubs_of(respelled, rehearsal.library.topics.get(piece.path)) else fail unreadable
  Write { path: piece.path, topic, origin: piece.source, meant }
}

// When a topic moves back onto its stub, sections that were split off meanwhile keep their stubs.
fn with_stubs_of(take topic: Topic, replaced: read Topic?) -> Topic? {
  previous = replaced else return topic
  anchors = Set.of(topic.anchors().map(anchor => anchor.name))
  kept = previous.stubs.filter(stub => not stub.anchor.is_empty() and not anchors.has(stub.anchor))
  lines = kept.map(stub => Part.add(copy stub.line.of(previous.text)))
  editing.rearrange(topic, editing.whole(topic).map(span => Part.keep(span)) + lines)
}
