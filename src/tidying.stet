// The last two stages: point references past the stubs, and retire the stubs that nothing needs.
// They go by what's in the library and not by the plan, so they can be repeated at any time.
import ./addresses { Address }
import ./carrying
import ./editing { Edit, Part }
import ./following
import ./library { Library, link_in }
import ./markdown/syntax { Span }
import ./refusal { refuse }
import ./rehearsal { Rehearsal, Write }
import ./stubs { Stub }
import ./topics { Topic }

pub fn rewrite(edit rehearsal: Rehearsal) {
  claim identical(rehearsal.library_before(0), (old rehearsal).library_before(0))

  paths = Set.of(rehearsal.library.paths())
  var writes = carrying.repointed(rehearsal)
  for path, topic in rehearsal.library.topics {
    var edits = topic.references.filter_map(spelling => followed(rehearsal, paths, path, spelling))
    edits.append(topic.stubs.filter_map(stub => shortcut(rehearsal, paths, path, stub)))
    if not edits.is_empty() { writes.push(respelled(rehearsal.library, path, edits)) }
  }

  rehearsal.add(:rewrite, writes)
}

pub fn respelled(library: Library, path: Str, edits: [Edit]) -> Write {
  topic = library.topics[path]
  new = editing.respell(topic, path, editing.with_link_texts(topic, path, edits))
    else fail refuse("rewriting the references in {path} would change how it reads")
  Write { path, topic: new, origin: path, meant: library.targets(path, topic) }
}

// A reference to an anchor that isn't there still follows its topic.
fn followed(rehearsal: Rehearsal, paths: Set<Text>, path: Str, span: Span) -> Edit? {
  topic = rehearsal.library.topics[path]
  if topic.example_links.has(span) { return none }
  link = try link_in(rehearsal.library.root, path, topic, span)
  end = following.destination(rehearsal, paths, link)
  if end == link.among(paths).path { return none }
  Edit { span, text: following.respell(rehearsal, paths, span.of(topic.text), path, path, end) }
}

// A broken stub stays put.
fn shortcut(rehearsal: Rehearsal, paths: Set<Text>, path: Str, stub: Stub) -> Edit? {
  target = try rehearsal.library.target(path, stub.spelling)
  end = try rehearsal.atlas.reached(target)
  if end.path == target.path or end.anchor != target.anchor { return none }
  spelling = stub.spelling.of(rehearsal.library.topics[path].text)
  Edit {
    span: stub.spelling,
    text: rehearsal.library.root.respell(spelling, path, end.path, paths),
  }
}

pub fn retire(edit rehearsal: Rehearsal) {
  claim identical(rehearsal.library_before(0), (old rehearsal).library_before(0))

  var in_use = rehearsal.landings().0
  for _, entry in rehearsal.atlas.entries {
    if entry is :stub(next) { in_use.add(next) }
  }

  var writes = carrying.leave_stubs(edit rehearsal, in_use)
  for path, topic in rehearsal.library.topics {
    unneeded = topic.stubs.filter(stub => {
      address = Address { path, anchor: stub.anchor }
      not in_use.has(address) and not rehearsal.library.published.has(address)
    })

    if unneeded.size == topic.stubs.size and topic.has_moved_leaving_only_stubs() {
      writes.push(Write { path, topic: none, origin: path, meant: [] })
      continue
    }

    // A file that stays has to go on saying that its topic has moved.
    retired = unneeded.filter(stub => not stub.anchor.is_empty())
    if retired.is_empty() { continue }
    new = editing.rearrange(topic, parts_without(topic, retired))
      else fail refuse("retiring the stubs in {path} would change how it reads")
    writes.push(Write.in_place(rehearsal.library, path, new))
  }

  rehearsal.add(:retire, writes)
}

fn parts_without(topic: Topic, retired: [Stub]) -> List<Part> {
  var parts = List<Part>(), start = 0
  for stub in retired {
    parts.push(:keep(Span { start, end: stub.line.start }))
    start = stub.line.end
  }

  parts.push(:keep(Span { start, end: topic.text.size }))
  parts
}
