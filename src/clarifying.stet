// A new a.md takes the page a.html over from a.markdown, and a new a.html from both. So before
// anything is created, links to that page are given their topic's file name.
import ./addresses { Address, Link }
import ./cutting { Piece }
import ./editing { Edit }
import ./examples { Need }
import ./following
import ./library { link_in }
import ./link_texts
import ./markdown/syntax { Span }
import ./rehearsal { Rehearsal, Write }
import ./tidying

// Returns whether any link was changed. One stays if its section is going to the page's new topic.
pub fn clarify(edit rehearsal: Rehearsal, paths: Set<Text>, pieces: [Piece]) -> Bool {
  takes_page = rehearsal.homes.files.any(source => {
    Link.to(rehearsal.homes.of(Address { path: source })).pages[1..]
      .any(page => paths.has(page.path))
  })

  if not takes_page
      and not paths.any(path => addresses.rival_of(path) is some(rival) and paths.has(rival)) {
    return false
  }

  var writes = List<Write>()
  for path, topic in rehearsal.library.topics {
    var edits = List<Edit>()
    for span in topic.references {
      link = link_in(rehearsal.library.root, path, topic, span) else continue
      (now, later) = (rehearsal.atlas.target(link), link.among(paths))
      if now == later or now == link.file or following.home_of(rehearsal, now).path == later.path {
        continue
      }

      if topic.example_links.has(span) {
        if rehearsal.atlas.arrival(rehearsal.homes, now) is none { continue }
        fail Need { source: path, at: span.start, path, address: now }.refusal(rehearsal)
      }

      edits.push(Edit { span, text: clarified(rehearsal, paths, pieces, path, span, now) })
    }

    if not edits.is_empty() {
      writes.push(tidying.respelled(rehearsal.library, path, edits))
    }
  }

  is_needed = not writes.is_empty()
  rehearsal.add(:clarify, writes)
  is_needed
}

// Spells a link in the topic `path` with the file name of its `target`.
fn clarified(
  rehearsal: Rehearsal,
  paths: Set<Text>,
  pieces: [Piece],
  path: Str,
  span: Span,
  target: Address,
) -> List<u8> {
  root = rehearsal.library.root
  topic = rehearsal.library.topics[path]
  spelling = root.respell(span.of(topic.text), path, target.path, paths)
  link = topic.link_texts.first_where(each => each.spelling == span) else return spelling
  is_respelled_again = following.home_of(rehearsal, target).path != target.path
    or pieces.any(piece => {
      piece.source == path
        and piece.positions.has(span.start)
        and root.respell(spelling, piece.path, target.path, paths) != spelling
    })

  if is_respelled_again {
    link_texts.interim(topic.text, link, spelling, target.path)
  } else {
    spelling
  }
}
