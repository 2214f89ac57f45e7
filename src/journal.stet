// What a run leaves for the next one, in case it's killed. The topics themselves show how far it
// got, so the journal only has what they can't.
import json { Json }
import ./counting { Counts }

pub data Journal {
  plan: Text,
  // Every topic's and section's stub is written. Once those are retired, nothing else shows that.
  is_placed: Bool = false,
  // The two halves of a Counts, saved before the changes are made. Older journals have them so.
  counts: Map<Text, Size> = Map(),
  text_counts: Map<Text, Size> = Map(),
  // The topics and files that were below the plan's folders when the move began.
  folder_contents: List<Text> = [],
  // For each folder that the move makes in place of another, the one whose permissions it takes.
  folder_models: Map<Text, Text> = Map(),
}

pub Journal is Json { is_saved = true }

// A resumed run finds some of the same references again, so they mustn't be added twice.
pub fn Journal.note(edit self, counts: Counts) {
  keep_highest(edit @counts, counts.references)
  keep_highest(edit @text_counts, counts.link_texts)
}

pub fn Journal.noted(self) -> Counts { Counts { references: @counts, link_texts: @text_counts } }

fn keep_highest(edit noted: Map<Text, Size>, found: Map<Text, Size>) {
  for path, count in found { noted[path] = max(count, noted.get(path) else 0) }
}
