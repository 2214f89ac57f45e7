// What a run leaves for the next one, in case it's killed. The topics themselves show how far it
// got, so the journal only has what they can't.
import json { Json }

pub data Journal {
  plan: Text,
  // Every topic's and section's stub is written. Once those are retired, nothing else shows that.
  is_placed: Bool = false,
  // The references that change in each topic, saved before they do.
  counts: Map<Text, Size> = Map(),
  // The same for links' texts.
  text_counts: Map<Text, Size> = Map(),
  // The topics and files that were below the plan's folders when the move began.
  folder_contents: List<Text> = [],
  // For each folder that the move makes in place of another, the one whose permissions it takes.
  folder_models: Map<Text, Text> = Map(),
}

pub Journal is Json { is_saved = true }

// A resumed run finds some of the same references again, so they mustn't be added twice.
pub fn Journal.note(edit self, counts: Map<Text, Size>, text_counts: Map<Text, Size>) {
  keep_highest(edit @counts, counts)
  keep_highest(edit @text_counts, text_counts)
}

fn keep_highest(edit noted: Map<Text, Size>, found: Map<Text, Size>) {
  for path, count in found { noted[path] = max(count, noted.get(path) else 0) }
}
