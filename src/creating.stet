// The stages that write the new topics.
import ./addresses { Address }
import ./cutting { Piece }
import ./editing { Edit, Part }
import ./examples
import ./following
import ./library { link_in }
import ./refusal { refuse }
import ./rehearsal { Rehearsal, Write }
import ./topics { Topic }

// A new topic can't refer to another before that exists, so one that does is written twice.
pub fn create(edit rehearsal: Rehearsal, paths: Set<Text>, pieces: [Piece]) {
  claim identical(rehearsal.library_before(0), (old rehearsal).library_before(0))

  var drafts = List<Write>(), finals = List<Write>()
  for piece in pieces {
    (draft, final) = versions(rehearsal, paths, piece)
    existing: read Topic? = rehearsal.library.topics.get(piece.path)
    if existing?.text == final.topic?.text { continue }
    if existing?.text != draft.topic?.text {
      if existing is some(other) {
        check_replaceable(rehearsal, piece.source, piece.path, other)
      }

      drafts.push(draft)
    }

    if final.topic?.text != draft.topic?.text { finals.push(final) }
  }

  var needs = examples.needs(rehearsal, paths, pieces)
  rehearsal.add(:create, examples.stand_ins(rehearsal, pieces, needs))

  // A topic waits until the links in its examples would work, and until it can't lose its page.
  while not drafts.is_empty() {
    needs.retain(need => not rehearsal.atlas.entries.has(need.address))
    rivals = drafts.filter_map(draft => addresses.rival_of(draft.path))
    waiting = Set.of(needs.map(need => need.path) + rivals)
    drafts.sort_by(draft => not waiting.has(draft.path))
    ready = drafts.split_off(drafts.count(draft => waiting.has(draft.path)))
    if ready.is_empty() { fail needs[0].refusal(rehearsal) }
    rehearsal.add(:create, ready)
  }

  rehearsal.add(:link, finals)
}

// Returns a piece's draft and its final text. An older build didn't update links' texts, so a copy
// that it left is finished as it was begun.
fn versions(rehearsal: Rehearsal, paths: Set<Text>, piece: Piece) -> (Write, Write) {
  draft = relocated(rehearsal, paths, piece, is_draft: true)
  final = relocated(rehearsal, paths, piece, is_draft: false)
  existing = rehearsal.library.topics.get(piece.path) else return (draft, final)
  if draft.topic?.text == existing.text or final.topic?.text == existing.text {
    return (draft, final)
  }

  old_draft = relocated(rehearsal, paths, piece, is_draft: true, keeps_texts: true)
  old_final = relocated(rehearsal, paths, piece, is_draft: false, keeps_texts: true)
  is_older = old_draft.topic?.text == existing.text or old_final.topic?.text == existing.text
  if is_older { (old_draft, old_final) } else { (draft, final) }
}

// Spells a piece's references from its new path. In a draft, a reference to another topic keeps its
// old address.
fn relocated(
  rehearsal: Rehearsal,
  paths: Set<Text>,
  piece: Piece,
  is_draft: Bool,
  keeps_texts: Bool = false,
) -> Write {
  root = rehearsal.library.root
  meant = rehearsal.library.targets(piece.source, piece.topic)
  var edits = List<Edit>()
  for span in piece.topic.references {
    if piece.topic.example_links.has(span) { continue }
    link = link_in(root, piece.source, piece.topic, span) else continue
    target = link.among(paths)
    home = following.destination(rehearsal, paths, link)
    waits = is_draft and home != piece.path and rehearsal.library.topics.has(target.path)
    spelling = span.of(piece.topic.text)
    text = following.respell(
      rehearsal,
      paths,
      spelling,
      piece.source,
      piece.path,
      if waits { target.path } else { home },
    )
    if text != spelling { edits.push(Edit { span, text }) }
  }

  unreadable = refuse("rewriting the references for {piece.path} would change how it reads")
  respelled = editing.respell(piece.topic, piece.path, edits, keeps_texts) else fail unreadable
  topic = with_stubs_of(respelled, rehearsal.library.topics.get(piece.path)) else fail unreadable
  Write { path: piece.path, topic, origin: piece.source, meant }
}

// When a topic moves back onto its stub, sections that were split off meanwhile keep their stubs.
fn with_stubs_of(take topic: Topic, replaced: read Topic?) -> Topic? {
  previous = replaced else return topic
  anchors = Set.of(topic.anchors().map(anchor => anchor.name))
  kept = previous.stubs.filter(stub => not stub.anchor.is_empty() and not anchors.has(stub.anchor))
  lines = kept.map(stub => Part.add(copy stub.line.of(previous.text)))
  editing.rearrange(topic, editing.whole(topic).map(span => Part.keep(span)) + lines)
}

// Only a stub may be replaced, by the topic that it leads to.
fn check_replaceable(rehearsal: Rehearsal, source: Str, path: Str, existing: Topic) {
  if not existing.is_only_stubs() { fail refusal.taken(path, source) }

  end = rehearsal.atlas.follow(Address { path })
  if rehearsal.homes.of(end) != Address { path } {
    fail refuse("{path} is taken by the stub for {end.label()}")
  }
}
