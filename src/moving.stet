// Works out the stages that take the library from where it is now to where the plan wants it. That
// holds partway through a move too, so a resumed run is worked out just as a new one is.
import ./addresses { Address, FolderMoves }
import ./atlas { Atlas, Homes }
import ./carrying
import ./clarifying
import ./counting { Counts, Excerpts }
import ./creating
import ./cutting { Piece }
import ./library { Library }
import ./plan { Order }
import ./refusal { refuse }
import ./rehearsal { Rehearsal, Write }
import ./tidying
import ./topics { Topic }

pub data Schedule { rehearsal: Rehearsal, counts: Counts }

pub fn schedule(take library: Library, orders: [Order]) -> Schedule {
  claim if succeeds { identical(result.rehearsal.library_before(0), old library) }

  left = unfinished(library, orders.filter(order => order.kind() is :topic | :section))
  carried = carrying.unfinished(library, orders.filter(order => order.kind() is :file))
  var cuts = cut_all(library, left)
  excerpts = excerpts_by_home(library, cuts)

  // Spellings are chosen as if every new file were there already, so that a resumed run agrees.
  paths = Set.of(library.paths() + (left + carried).map(order => order.to))
  homes = homes_of(library, cuts, carried, plan.folder_moves(orders))
  var rehearsal = Rehearsal(library, homes)
  if clarifying.clarify(edit rehearsal, paths, cuts.pieces) {
    cuts = cut_all(rehearsal.library, left)
  }

  carrying.create(edit rehearsal)
  creating.create(edit rehearsal, paths, cuts.pieces)
  rehearsal.add(:stub, cuts.stubbed)
  tidying.rewrite(edit rehearsal)
  tidying.retire(edit rehearsal)
  Schedule { counts: counting.changes(excerpts, rehearsal.library), rehearsal }
}

// `stubbed` is what's left of the pieces' sources.
data Cuts {
  pieces: List<Piece> = [],
  stubbed: List<Write> = [],
  moved: Map<Address, Address> = Map(),
}

fn cut_all(library: Library, orders: [Order]) -> Cuts {
  var cuts = Cuts {}
  for source, group in orders.group_by(order => order.from.path) {
    topic = library.topics.get(source) else fail refuse("{source} isn't a topic in the library")
    cut = cutting.cut(source, topic, group)
    for from, to in cut.moved { cuts.moved[from] = to }
    cuts.pieces.extend(cut.pieces)
    cuts.stubbed.push(Write {
      ..Write.in_place(library, source, cut.left),
      copies: group.map(order => order.to),
    })
  }

  cuts
}

fn homes_of(library: Library, cuts: Cuts, carried: [Order], take folders: FolderMoves) -> Homes {
  var homes = Homes { moved: cuts.moved, folders }
  for order in carried {
    homes.moved[order.from] = Address { path: order.to }
    homes.files.add(order.from.path)
  }

  for path, topic in library.topics { note_updatable(edit homes, path, topic) }
  for piece in cuts.pieces { note_updatable(edit homes, piece.path, piece.topic) }
  homes
}

// `topic` is to end up at `path`, and none of its references has been respelled yet.
fn note_updatable(edit homes: Homes, path: Str, topic: Topic) {
  for section in topic.sections {
    wording = section.heading.wording
    if wording.links.is_empty() or section.anchor.is_empty() { continue }
    homes.updatable[Address { path, anchor: section.anchor }] = wording.updatable()
  }

  if not topic.opening_wording.links.is_empty() {
    homes.updatable[Address { path }] = topic.opening_wording.updatable()
  }
}

// How references and links' texts are written now, by the topic that they'll end up in.
fn excerpts_by_home(library: Library, cuts: Cuts) -> Map<Text, Excerpts> {
  var found = Map<Text, Excerpts>()
  for path, topic in library.topics { found[path] = Excerpts(topic) }
  for write in cuts.stubbed {
    if write.topic is some(left) { found[write.path] = Excerpts(left) }
  }

  for piece in cuts.pieces { found[piece.path] = Excerpts(piece.topic) }
  found
}

// An order is finished once its stub is in place. What follows is the same for any stub.
pub fn unfinished(library: Library, orders: [Order]) -> List<Order> {
  if orders.is_empty() { return [] }
  atlas = library.atlas()
  orders.filter(order => {
    top = order.from.top()
    if atlas.is_stub(order.from) and atlas.follow(order.from).path == order.to { return false }
    for address in [order.from, top] {
      if atlas.is_stub(address) {
        fail refuse("{address.label()} has already moved to {atlas.follow(address).label()}")
      }
    }

    if library.files.has(order.to) { fail refusal.not_plain(order.to) }
    true
  })
}
