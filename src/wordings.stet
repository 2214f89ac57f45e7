// The words of a heading or of a topic's opening, which a move has to leave as they are.
import ./link_texts
import ./markdown/inlines { LinkText }

// A link's text, and what follows it up to the next one.
pub data LinkWords { words: Text, shows_address: Bool, after: Text = "" }

// `start` is what comes before the first link's text.
pub data Wording { start: Text = "", links: List<LinkWords> = [] }

pub fn Wording.add(edit self, words: Str) {
  if @links.is_empty() { @start.add(words) } else { @links[@links.size - 1].after.add(words) }
}

pub fn Wording.add_link(edit self, topic: [u8], link: LinkText) {
  @links.push(LinkWords {
    words: link.words.of(topic).utf8_lossy(),
    shows_address: link_texts.shows_address(topic, link),
  })
}

// The indexes of the links whose texts a move may update.
pub fn Wording.updatable(self) -> Set<Size> {
  var indexes = Set<Size>()
  for i, link in @links {
    if link.shows_address { indexes.add(i) }
  }

  indexes
}

// Returns what stays the same if just the links that have these indexes may be updated.
pub fn Wording.without(self, indexes: Set<Size>) -> Wording {
  links = List.filled_by(@links.size, i => LinkWords {
    words: if indexes.has(i) { "" } else { @links[i].words },
    shows_address: indexes.has(i),
    after: @links[i].after,
  })

  Wording { start: @start, links }
}
