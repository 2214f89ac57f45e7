// The last two stages: point references past the stubs, and retire the stubs that nothing needs.
// They go by what's in the library and not by the plan, so they can be repeated at any time.
import ./addresses { Address }
import ./carrying
import ./editing { Edit, Part }
import ./following
import ./library { Library, link_in }
import ./markdown/syntax { Span }
import ./refusal { refuse }
import ./rehearsal { Rehearsal, Write }
import ./stubs { Stub }
import ./topics { Topic }

pub fn rewrite(edit run: Rehearsal) {
  claim identical(run.library_before(0), (old run).library_before(0))

  paths = Set.of(run.library.paths())
  var writes = carrying.repointed(run)
  for path, topic in run.library.topics {
    var edits = topic.references.filter_map(spelling => followed(run, paths, path, spelling))
    edits.append(topic.stubs.filter_map(stub => shortcut(run, paths, path, stub)))
    if not edits.is_empty() { writes.push(respelled(run.library, path, edits)) }
  }

  run.add(:rewrite, writes)
}

pub fn respelled(library: Library, path: Str, edits: [Edit]) -> Write {
  topic = library.topics[path]
  new = editing.respell(topic, path, edits)
    else fail refuse("rewriting the references in {path} would change how it reads")
  Write { path, topic: new, origin: path, meant: library.targets(path, topic) }
}

// A reference to an anchor that isn't there still follows its topic.
fn followed(run: Rehearsal, paths: Set<Text>, path: Str, span: Span) -> Edit? {
  topic = run.library.topics[path]
  if topic.example_links.has(span) { return none }
  link = try link_in(run.library.root, path, topic, span)
  end = following.destination(run, paths, link)
  if end == link.among(paths).path { return none }
  Edit { span, text: following.respell(run, paths, span.of(topic.text), path, path, end) }
}

// A broken stub stays put.
fn shortcut(run: Rehearsal, paths: Set<Text>, path: Str, stub: Stub) -> Edit? {
  target = try run.library.target(path, stub.spelling)
  end = try run.atlas.reached(target)
  if end.path == target.path or end.anchor != target.anchor { return none }
  spelling = stub.spelling.of(run.library.topics[path].text)
  Edit { span: stub.spelling, text: run.library.root.respell(spelling, path, end.path, paths) }
}

pub fn retire(edit run: Rehearsal) {
  claim identical(run.library_before(0), (old run).library_before(0))

  var in_use = run.landings().0
  for _, entry in run.atlas.entries {
    if entry is :stub(next) { in_use.add(next) }
  }

  var writes = carrying.leave_stubs(edit run, in_use)
  for path, topic in run.library.topics {
    unneeded = topic.stubs.filter(stub => {
      address = Address { path, anchor: stub.anchor }
      not in_use.has(address) and not run.library.published.has(address)
    })

    if unneeded.size == topic.stubs.size and topic.is_only_stubs() {
      writes.push(Write { path, topic: none, origin: path, meant: [] })
      continue
    }

    // A file that stays has to go on saying that its topic has moved.
    retired = unneeded.filter(stub => not stub.anchor.is_empty())
    if retired.is_empty() { continue }
    new = editing.rearrange(topic, parts_without(topic, retired))
      else fail refuse("retiring the stubs in {path} would change how it reads")
    writes.push(Write.in_place(run.library, path, new))
  }

  run.add(:retire, writes)
}

fn parts_without(topic: Topic, retired: [Stub]) -> List<Part> {
  var parts = List<Part>(), start = 0
  for stub in retired {
    parts.push(:keep(Span { start, end: stub.line.start }))
    start = stub.line.end
  }

  parts.push(:keep(Span { start, end: topic.text.size }))
  parts
}
