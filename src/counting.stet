// Counts what a move changes, by comparing the topics before and after it. So each reference or
// text counts once, however many stages change it.
import ./library { Library }
import ./topics { Topic }

// How many references and links' texts end up different in each topic, by its final path.
pub data Counts { references: Map<Text, Size> = Map(), link_texts: Map<Text, Size> = Map() }

// How a topic's references and links' texts are written.
pub type Excerpts { references: List<List<u8>>, link_texts: List<List<u8>> }

pub fn Excerpts.new(topic: Topic) -> Excerpts {
  Excerpts { references: topic.spellings(), link_texts: topic.link_words() }
}

// `before` is keyed by the paths that the topics have in `done`.
pub fn changes(before: Map<Text, Excerpts>, done: Library) -> Counts {
  var counts = Counts {}
  for path, topic in done.topics {
    now = Excerpts(topic)
    for i, spelling in now.references {
      if spelling != before[path].references[i] { counts.references.get_or_insert(path, 0) += 1 }
    }

    for i, words in now.link_texts {
      if words != before[path].link_texts[i] { counts.link_texts.get_or_insert(path, 0) += 1 }
    }
  }

  counts
}
