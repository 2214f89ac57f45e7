// What a run leaves for the next one, in case it's killed. The topics themselves show how far it
// got, so the journal only has what they can't.
import json { Json }
import ./counting { Counts }
import ./library { Library }
import ./plan { Order }

pub data Journal {
  plan: Text,
  // Every topic's and section's stub is written. Once those are retired, nothing else shows that.
  is_placed: Bool = false,
  // The two halves of a Counts, saved before the changes are made. Older journals have them so.
  counts: Map<Text, Size> = Map(),
  text_counts: Map<Text, Size> = Map(),
  // The topics and files that were below the plan's folders when the move began.
  folder_contents: List<Text> = [],
  // For each folder that the move makes in place of another, the one whose permissions it takes.
  folder_models: Map<Text, Text> = Map(),
}

pub Journal is Json { is_saved = true }

// A resumed run finds some of the same references again, so they mustn't be added twice.
pub fn Journal.note(edit self, counts: Counts) {
  keep_highest(edit @counts, counts.references)
  keep_highest(edit @text_counts, counts.link_texts)
}

pub fn Journal.noted(self) -> Counts { Counts { references: @counts, link_texts: @text_counts } }

fn keep_highest(edit noted: Map<Text, Size>, found: Map<Text, Size>) {
  for path, count in found { noted[path] = max(count, noted.get(path) else 0) }
}

// Once the topics are placed, a file that's no longer at its old path has been moved too.
pub fn Journal.orders_left(self, orders: [Order], library: Library) -> List<Order> {
  orders.filter(order => {
    not @is_placed or order.is_folder or library.files.get(order.from.path) is some(:plain)
  })
}
