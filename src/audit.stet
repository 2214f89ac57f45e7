// Looks for references and stubs that don't lead to a section.
import ./addresses { Address }
import ./atlas { Atlas }
import ./library { Library }
import ./published

table Fault | message: Str {
  no_topic  | "no such topic"
  no_file   | "no such file"
  no_anchor | "no such anchor"
  dead_end  | "its stub leads nowhere"
  circle    | "its stubs form a loop"
}

// Only the references that are tried are counted. Each problem is a line for the user.
pub data Audit {
  topic_count: Int,
  reference_count: Int = 0,
  stub_count: Int = 0,
  problems: List<Text> = [],
}

pub fn audit(library: Library) -> Audit {
  atlas = library.atlas()
  var found = Audit { topic_count: library.topics.size }
  for path, topic in library.topics {
    found.stub_count += topic.stubs.size
    for i, spelling in topic.references + topic.stubs.map(stub => stub.spelling) {
      target = library.target(path, spelling) else continue
      if not is_tried(library, target.path, spelling.of(topic.text)) { continue }
      if i < topic.references.size { found.reference_count += 1 }
      if fault(library, atlas, target) is some(reason) {
        found.problems.push(
          "{path}:{topic.line_number(spelling.start)}: {target.label()}: {reason.message}"
        )
      }
    }
  }

  found.problems.append(published_problems(library, atlas))
  found
}

fn is_tried(library: Library, path: Str, spelling: [u8]) -> Bool {
  if addresses.is_topic(path) { return not addresses.has_placeholder(spelling) }
  if addresses.is_hidden(path) or not addresses.names_one_file(spelling) { return false }
  end = library.real_path(path) else return true
  not library.folders.has(end) and not addresses.is_outside(end)
}

// A mistyped line would leave the address that was meant without its stub.
pub fn published_problems(library: Library, atlas: Atlas) -> List<Text> {
  var problems = List<Text>()
  for address in library.published.addresses {
    if fault(library, atlas, address) is some(reason) {
      problems.push("{published.file_name}: {address.label()}: {reason.message}")
    }
  }

  for folder in library.published.folders {
    if not library.topics.any((path, _) => addresses.is_below(path, folder))
        and not library.files.any(
          (path, _) => addresses.is_below(path, folder) and not addresses.is_hidden(path)
        ) {
      problems.push("{published.file_name}: {folder}/: no topics there")
    }
  }

  problems
}

pub fn Audit.lines(self) -> List<Text> {
  totals = [
    @topic_count.with_noun("topic", "topics"),
    @reference_count.with_noun("reference", "references"),
    @stub_count.with_noun("stub", "stubs"),
    @problems.size.with_noun("problem", "problems"),
  ]

  @problems + [totals.join(", ")]
}

fn fault(library: Library, atlas: Atlas, target: Address) -> Fault? {
  if not addresses.is_topic(target.path) {
    end = library.real_path(target.path) else return :no_file
    return if library.has(end) and library.files.get(end) is not some(:looping) {
      none
    } else {
      :no_file
    }
  }

  if not atlas.entries.has(target.top()) { return :no_topic }
  if not atlas.entries.has(target) { return :no_anchor }
  end = atlas.follow(target)
  if atlas.is_section(end) { none } else if atlas.is_stub(end) { :circle } else { :dead_end }
}
