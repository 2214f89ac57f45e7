// Whether a link's text shows its address, and what it has to show once that's rewritten.
import html
import ./addresses { Address, split_spelling }
import ./markdown/inlines { LinkText }
import ./markdown/syntax { is_in_word }

// How much of an address a text may show. The first that fits wins.
table Form       | has_query: Bool | has_anchor: Bool {
  file_name      | false           | false
  path           | false           | false
  without_anchor | true            | false
  without_query  | false           | true
  whole          | true            | true
}

// A folder's path stands in for the file name that it doesn't have.
fn Form.of(self, spelling: [u8]) -> List<u8> {
  (path, suffix) = split_spelling(spelling)
  (query, anchor) = split_spelling(suffix, "#")
  is_name = self is :file_name and not addresses.is_folder(spelling)
  concat([
    if is_name { path.cut_last('/').1 else path } else { path },
    if @has_query { query } else { "" },
    if @has_anchor { anchor } else { "" },
  ])
}

// If the address is only an anchor, which the text leaves off, it shows the topic's file name.
fn Form.in_topic(self, spelling: [u8], path: Str) -> List<u8> {
  shown = @of(spelling)
  if shown.is_empty() { addresses.spell(path, Address { path }).into_bytes() } else { shown }
}

// Returns none for a writer's own words.
fn form_of(text: [u8], link: LinkText, spelling: [u8]) -> Form? {
  words = link.words.of(text)
  if not words.has('.') and not words.has('/') { return none }
  seen = as_seen(words, link.is_markdown)
  for form in Form.all {
    if form is :file_name and addresses.is_folder(spelling) { continue }
    if shows(seen, form.of(spelling)) { return form }
  }

  none
}

// Whether a link's text is its address or the file name in it.
pub fn shows_address(text: [u8], link: LinkText) -> Bool {
  form_of(text, link, link.spelling.of(text)) is not none
}

// Returns the new words for a link that gets this `spelling` in the topic `path`, or none if it
// keeps those that it has in `text`.
pub fn updated(text: [u8], link: LinkText, spelling: [u8], path: Str) -> Text? {
  if spelling == link.spelling.of(text) { return none }
  form = try form_of(text, link, link.spelling.of(text))
  words = written(form.in_topic(spelling, path), link.is_markdown)
  is_same = as_seen(words, link.is_markdown) == as_seen(link.words.of(text), link.is_markdown)
  if is_same { none } else { words }
}

// Whether a link in the topic `path` shows the address or the file name that it has.
pub fn is_current(text: [u8], link: LinkText, path: Str) -> Bool {
  seen = as_seen(link.words.of(text), link.is_markdown)
  Form.all.any(form => shows(seen, form.in_topic(link.spelling.of(text), path)))
}

// Spells a link to a page with the file name of its `topic`, until a later stage respells it. That
// stage, perhaps in another run, has to find that the text shows as much as it does now. With the
// `usual` spelling, an address might shrink to a file name, or a writer's words come to match.
pub fn interim(text: [u8], link: LinkText, usual: [u8], topic: Str) -> List<u8> {
  (path, suffix) = split_spelling(link.spelling.of(text))
  stem = path.strip_suffix(".html") else path
  ending = topic.cut_last('.').1 else panic("a topic's name has an ending")
  unshortened = concat([stem, ".{ending}", suffix])
  if shows_address(text, link) { return unshortened }
  if form_of(text, link, usual) is none { return copy usual }
  if form_of(text, link, unshortened) is none { return unshortened }
  concat([stem, "%2E{ending}", suffix])
}

fn shows(seen: Str, spelling: [u8]) -> Bool {
  plain = for_matching(addresses.unescape(spelling))
  seen.bytes == plain or for_matching(seen) == plain
}

// A dot doesn't match its escape, which `interim` relies on.
fn for_matching(spelled: Str) -> List<u8> {
  spelled.replace("%2E", "%252E").bytes.percent_decode_lenient()
}

const margin = ascii_set(" \t>")

// A line break is seen as a space, along with any indent and quote marks after it.
fn as_seen(words: [u8], is_markdown: Bool) -> Text {
  lines = words.split('\n').list()
  later = lines[1..].map(line => line.trim_start_chars(margin).trim_end())
  joined = ([lines[0].trim_end()] + later).join(" ")
  if is_markdown {
    addresses.unescape(joined)
  } else {
    html.unescape_attribute(joined.utf8_lossy())
  }
}

// Writes a spelling as text. From a placeholder on, it stays as it's written.
fn written(spelling: [u8], is_markdown: Bool) -> Text {
  end = min(spelling.find_or_end('{'), spelling.find_bytes(`\{`) else spelling.size)
  (path, suffix) = split_spelling(spelling[..end])
  escaped(decoded(path) + with_spaces(addresses.unescape(suffix)), is_markdown)
    + with_spaces(spelling[end..].utf8_lossy())
}

// A path keeps its other escapes if it couldn't be shown without them, or would have a placeholder.
fn decoded(path: [u8]) -> Text {
  spelled = addresses.unescape(path)
  plain = addresses.decode(spelled)
  if plain.chars.any(char => char == '{' or char.is_unsafe_to_print()) {
    with_spaces(spelled)
  } else {
    plain
  }
}

fn with_spaces(spelled: Str) -> Text { spelled.replace("%20", " ") }

fn escaped(plain: Str, is_markdown: Bool) -> Text {
  var out = List<u8>()
  for at, byte in plain.bytes {
    is_mark = byte is '\\' | '`' | '*' | '[' | ']' | '|' | '~' | '^'
      or (byte == '_' and not (is_in_word(plain.get(at - 1)) and is_in_word(plain.get(at + 1))))
    match byte {
      '<' => out.extend("&lt;")
      '&' if not is_markdown or html.unescape(plain) != plain => out.extend("&amp;")
      ' ' if at == 0 or at == plain.size - 1 => out.extend("&#32;")
      _ if is_markdown and is_mark => out.extend(['\\', byte])
      else => out.push(byte)
    }
  }

  out.utf8_lossy()
}
