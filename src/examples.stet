// A link in an example can't be rewritten, so a new topic that has one has to fit around it. An
// image there counts as a link.
import ./addresses { Address }
import ./cutting { Piece }
import ./editing { Part }
import ./library { Library, link_in }
import ./refusal { Refusal, refuse }
import ./rehearsal { Rehearsal, Write }
import ./stubs

// A link that's at the position `at` in `source`, and has to reach `address` from the topic `path`.
pub data Need { source: Text, at: Size, path: Text, address: Address }

pub fn Need.refusal(self, rehearsal: Rehearsal) -> Refusal {
  line = rehearsal.library.topics[@source].line_number(@at)
  refuse(
    "{@source}:{line}: a link in an example can't be rewritten, and this one wouldn't reach {@address.label()} from {@path}"
  )
}

// Refuses a link that wouldn't reach its section from its piece's path. Returns those that only
// will once another piece is there. `paths` has every file, old or new.
pub fn needs(rehearsal: Rehearsal, paths: Set<Text>, pieces: [Piece]) -> List<Need> {
  var new_addresses = Set.of(rehearsal.homes.moved.values()), found = List<Need>()
  new_addresses.extend(pieces.map(piece => Address { path: piece.path }))
  for piece in pieces {
    for i, span in piece.topic.references {
      if not piece.topic.example_links.has(span) { continue }
      meant = link_in(rehearsal.library.root, piece.source, piece.topic, span) else continue
      link =
        link_in(rehearsal.library.root, piece.path, piece.topic, span) else panic("it names a file")
      now = past_links(rehearsal.library, rehearsal.atlas.target(link))
      later = past_links(rehearsal.library, link.among(paths))
      address = past_links(rehearsal.library, meant.among(paths))
      need = Need { source: piece.source, at: piece.positions[i], path: piece.path, address }

      // Nothing outside the library is looked at, so a file there is taken to exist.
      if addresses.is_outside(address.path)
          and addresses.names_one_file(span.of(piece.topic.text))
          and later != address {
        fail need.refusal(rehearsal)
      }

      // A broken link may come to work as topics are created, and a resumed run can't tell.
      at = rehearsal.atlas.arrival(
        rehearsal.homes,
        past_links(rehearsal.library, rehearsal.atlas.target(meant)),
      ) else {
        is_mended = new_addresses.has(need.address) and later != need.address
        is_taken_over = now != later and rehearsal.atlas.arrival(rehearsal.homes, now) is not none
        if is_mended or is_taken_over { fail need.refusal(rehearsal) }
        continue
      }

      works_now = rehearsal.atlas.arrival(rehearsal.homes, now) == at
      if later != at.home and not (works_now and now == later) {
        fail Need { ..need, address: at.home }.refusal(rehearsal)
      }

      if not works_now and later.path != piece.path { found.push(Need { ..need, address: later }) }
    }
  }

  found
}

// Symbolic links are followed to other files, but not to topics.
fn past_links(library: Library, take address: Address) -> Address {
  if addresses.is_topic(address.path) { return address }
  path = library.real_path(address.path) else return address
  if addresses.is_topic(path) { address } else { Address { path } }
}

// Topics that move together may need each other. So until it's written, each that's needed has
// stubs at its new path, which lead back to the old one. A split-off section can't, since no stub
// can stand for the top of its new topic, and nor can a topic whose page another new one takes.
pub fn stand_ins(rehearsal: Rehearsal, pieces: [Piece], needed: [Need]) -> List<Write> {
  by_path = needed.group_by(need => need.address.path)
  rivals = Set.of(pieces.filter_map(piece => addresses.rival_of(piece.path)))
  var writes = List<Write>()
  for piece in pieces {
    group = by_path.get(piece.path) else continue
    if rehearsal.homes.of(Address { path: piece.source }).path != piece.path
        or rivals.has(piece.path) {
      continue
    }

    var lines = List<Part>()
    if rehearsal.library.topics.get(piece.path) is some(older) {
      lines = older.stubs.map(stub => Part.add(copy stub.line.of(older.text)))
    }

    for anchor in Set.of([Text("")] + group.map(need => need.address.anchor)) {
      if rehearsal.atlas.entries.has(Address { path: piece.path, anchor }) { continue }
      title = cutting.title(piece.topic, anchor)
      lines.push(
        :add(stubs.line(piece.path, Address { path: piece.source, anchor }, title).into_bytes())
      )
    }

    topic = editing.rearrange(piece.topic, lines) else panic("stubs read the same anywhere")
    writes.push(Write { path: piece.path, topic, origin: piece.source, meant: [] })
  }

  writes
}
