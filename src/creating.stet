// The stages that write the new topics.
import ./addresses { Address }
import ./cutting { Piece }
import ./editing { Edit, Part }
import ./examples
import ./following
import ./library { Library, link_in }
import ./refusal { refuse }
import ./rehearsal { Rehearsal, Write }
import ./topics { Topic }

// A new topic can't refer to another before that exists, so one that does is written twice. In its
// `first` version, references to other topics keep their old addresses.
data Versions { first: Write, final: Write }

// The edits that make each of those versions from a piece.
data Respellings { first: List<Edit> = [], final: List<Edit> = [] }

pub fn create(edit rehearsal: Rehearsal, paths: Set<Text>, pieces: [Piece]) {
  claim identical(rehearsal.library_before(0), (old rehearsal).library_before(0))

  var firsts = List<Write>(), finals = List<Write>()
  for piece in pieces {
    Versions { first, final } = versions(rehearsal, paths, piece)
    existing: read Topic? = rehearsal.library.topics.get(piece.path)
    if existing?.text == final.topic?.text { continue }
    if final.topic?.text != first.topic?.text { finals.push(final) }
    if existing?.text != first.topic?.text {
      if existing is some(other) {
        check_replaceable(rehearsal, piece.source, piece.path, other)
      }

      firsts.push(first)
    }
  }

  var needs = examples.needs(rehearsal, paths, pieces)
  rehearsal.add(:create, examples.stand_ins(rehearsal, pieces, needs))

  // A topic waits until the links in its examples would work, and until it can't lose its page.
  while not firsts.is_empty() {
    needs.retain(need => not rehearsal.atlas.entries.has(need.address))
    rivals = firsts.filter_map(write => addresses.rival_of(write.path))
    waiting = Set.of(needs.map(need => need.path) + rivals)
    firsts.sort_by(write => not waiting.has(write.path))
    ready = firsts.split_off(firsts.count(write => waiting.has(write.path)))
    if ready.is_empty() { fail needs[0].refusal(rehearsal) }
    rehearsal.add(:create, ready)
  }

  rehearsal.add(:link, finals)
}

fn versions(rehearsal: Rehearsal, paths: Set<Text>, piece: Piece) -> Versions {
  edits = respellings(rehearsal, paths, piece)
  current = edits.with_link_texts(piece).applied(rehearsal.library, piece)
  existing = rehearsal.library.topics.get(piece.path) else return current
  if current.has(existing) { return current }

  // An older build didn't update links' texts, so a copy that it left is finished as it was begun.
  older = edits.applied(rehearsal.library, piece)
  if older.has(existing) { older } else { current }
}

fn Versions.has(self, topic: Topic) -> Bool {
  @first.topic?.text == topic.text or @final.topic?.text == topic.text
}

// Spells a piece's references from its new path.
fn respellings(rehearsal: Rehearsal, paths: Set<Text>, piece: Piece) -> Respellings {
  var edits = Respellings {}
  for span in piece.topic.references {
    if piece.topic.example_links.has(span) { continue }
    link = link_in(rehearsal.library.root, piece.source, piece.topic, span) else continue
    (target, home) = (link.among(paths).path, following.destination(rehearsal, paths, link))
    spelling = span.of(piece.topic.text)
    final = following.respell(rehearsal, paths, spelling, piece.source, piece.path, home)
    first = if home != piece.path and rehearsal.library.topics.has(target) {
      following.respell(rehearsal, paths, spelling, piece.source, piece.path, target)
    } else {
      copy final
    }

    if first != spelling { edits.first.push(Edit { span, text: first }) }
    if final != spelling { edits.final.push(Edit { span, text: final }) }
  }

  edits
}

fn Respellings.with_link_texts(self, piece: Piece) -> Respellings {
  Respellings {
    first: editing.with_link_texts(piece.topic, piece.path, @first),
    final: editing.with_link_texts(piece.topic, piece.path, @final),
  }
}

fn Respellings.applied(self, library: Library, piece: Piece) -> Versions {
  Versions { first: relocated(library, piece, @first), final: relocated(library, piece, @final) }
}

fn relocated(library: Library, piece: Piece, edits: [Edit]) -> Write {
  unreadable = refuse("rewriting the references for {piece.path} would change how it reads")
  respelled = editing.respell(piece.topic, piece.path, edits) else fail unreadable
  topic = with_stubs_of(respelled, library.topics.get(piece.path)) else fail unreadable
  meant = library.targets(piece.source, piece.topic)
  Write { path: piece.path, topic, origin: piece.source, meant }
}

// When a topic moves back onto its stub, sections that were split off meanwhile keep their stubs.
fn with_stubs_of(take topic: Topic, replaced: read Topic?) -> Topic? {
  previous = replaced else return topic
  anchors = Set.of(topic.anchors().map(anchor => anchor.name))
  kept = previous.stubs.filter(stub => not stub.anchor.is_empty() and not anchors.has(stub.anchor))
  lines = kept.map(stub => Part.add(copy stub.line.of(previous.text)))
  editing.rearrange(topic, editing.whole(topic).map(span => Part.keep(span)) + lines)
}

// Only a stub may be replaced, by the topic that it leads to.
fn check_replaceable(rehearsal: Rehearsal, source: Str, path: Str, existing: Topic) {
  if not existing.has_moved_leaving_only_stubs() { fail refusal.taken(path, source) }

  end = rehearsal.atlas.follow(Address { path })
  if rehearsal.homes.of(end) != Address { path } {
    fail refuse("{path} is taken by the stub for {end.label()}")
  }
}
