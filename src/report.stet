// What a run prints when it's done.
import unicode
import ./addresses
import ./counting { Counts }
import ./library { Library }
import ./plan { Order }

// `library` is as the move leaves it.
pub fn lines(library: Library, orders: [Order], counts: Counts) -> List<Text> {
  var by_manual = Map<Text, Int>(), stub_count = 0
  for path, topic in library.topics {
    by_manual[addresses.manual_of(path)] = 0
    stub_count += topic.stubs.size
  }

  for path, count in counts.references {
    by_manual.get_or_insert(addresses.manual_of(path), 0) += count
  }

  var rows: List<List<Text>> = [["manual", "references changed"]]
  for manual in by_manual.keys().sorted() { rows.push([manual, "{by_manual[manual]}"]) }
  rows.push(["total", "{counts.references.values().sum()}"])

  kinds = orders.map(order => order.kind())
  summary = [
    "{kinds.count(kind => kind is :topic).with_noun("topic", "topics")} moved",
    "{kinds.count(kind => kind is :section).with_noun("section", "sections")} split off",
    "{stub_count.with_noun("stub", "stubs")} kept",
  ]

  unicode.format_table(rows, [:left, :right]).lines().map(line => Text(line))
    + [summary.join(", ")]
    + other_file_lines(library, orders)
    + link_text_lines(counts.link_texts.values().sum())
}

fn other_file_lines(library: Library, orders: [Order]) -> List<Text> {
  moved = orders.filter(order => order.kind() is :file)
  if moved.is_empty() { return [] }
  links = moved.count(order => library.files.get(order.from.path) is some(:link(_)))
  summary = [
    "{moved.size.with_noun("other file", "other files")} moved",
    "{links.with_noun("symbolic link", "symbolic links")} left",
  ]

  [summary.join(", ")]
}

fn link_text_lines(count: Int) -> List<Text> {
  if count == 0 { [] } else { ["{count.with_noun("link text", "link texts")} updated"] }
}
