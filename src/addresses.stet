// Addresses in the library, and how a reference spells one. Nothing here looks at the disk.
//
// A folder's path never ends in a slash, and the library's own is "". The slash that a user writes
// is taken off when a line is read, and only put back in what's printed.
import html
import system

// `path` is relative to the library's folder, and begins with `..` if it's outside. `anchor` is
// empty for the top of a topic.
pub data Address { path: Text, anchor: Text = "" }

pub fn Address.top(self) -> Address { Address { path: @path } }

pub fn Address.label(self) -> Text {
  if @anchor.is_empty() { @path } else { "{@path}#{@anchor}" }
}

// Reads an address as the plan and published.txt give it: a plain path, and perhaps an anchor.
// Returns none unless the path stays inside the library.
pub fn parse(text: Str) -> Address? {
  (path, anchor) = text.cut_last('#')

  // A name may have a # in it, as in C#/setup.md.
  if has_topic_ending(text) and not has_topic_ending(path) {
    return Address { path: try parse_path(text) }
  }

  Address { path: try parse_path(path), anchor: anchor else "" }
}

// Reads a plain path, and returns none unless it stays inside the library.
pub fn parse_path(text: Str) -> Text? {
  path = text.trim_prefix("./")
  if path.split('/').any(name => name is "" | "." | "..") or path.has(0) {
    none
  } else {
    Text(path)
  }
}

// Whether a file with this path is read as a topic. Hidden files and folders are left alone.
pub fn is_topic(path: Str) -> Bool { has_topic_ending(path) and not is_hidden(path) }

fn has_topic_ending(path: Str) -> Bool {
  name = path.lower_ascii()
  name.ends_with(".md") or name.ends_with(".markdown")
}

pub fn is_hidden(path: Str) -> Bool { path.split('/').any(name => name.starts_with(".")) }

pub fn is_outside(path: Str) -> Bool { path == ".." or path.starts_with("../") }

pub fn folder_of(path: Str) -> Str {
  (folder, name) = path.cut_last('/')
  if name is none { "" } else { folder }
}

// Returns the folders that a path is in, from the deepest to the library's own.
pub fn folders_above(path: Str) -> List<Str> {
  path.bytes.find_all_bytes("/").map(at => path[..at]).reversed() + [path[..0]]
}

pub fn folder_and_above(folder: Str) -> List<Str> { [folder] + folders_above(folder) }

// Whether a path is below a folder other than the library's own.
pub fn is_below(path: Str, folder: Str) -> Bool {
  path.get(folder.size) == '/' and path.starts_with(folder)
}

// Each moving folder's new path, by its old one.
pub data FolderMoves { places: Map<Text, Text> = Map() }

// Returns where the deepest move that covers a path takes it. A move covers its own folder too.
pub fn FolderMoves.place_of(self, path: Str) -> Text? {
  if @places.is_empty() { return none }
  for folder in folder_and_above(path) {
    if @places.get(folder) is some(place) { return place + path[folder.size..] }
  }

  none
}

pub fn FolderMoves.covers(self, path: Str) -> Bool { @place_of(path) is not none }

// Returns "." for a topic that's in no manual.
pub fn manual_of(path: Str) -> Str {
  (manual, rest) = path.cut('/')
  if rest is none { "." } else { manual }
}

// What a reference says. If that may be a page's address, as `setup.html` and `setup` may, `pages`
// has the files that it could name, in the order that they're tried.
pub data Link { file: Address, pages: List<Address> = [] }

// A file with just this name comes before the topics. Its fragment, as in `#page=3`, is no anchor.
pub fn Link.to(take file: Address) -> Link {
  if has_topic_ending(file.path) { return Link { file } }
  stem = file.path.trim_suffix(".html")
  pages: List<Address> = [
    file.top(),
    Address { path: "{stem}.md", anchor: file.anchor },
    Address { path: "{stem}.markdown", anchor: file.anchor },
  ]

  Link { file, pages }
}

// Returns the address that the link names, given which files there are.
pub fn Link.target(self, has_file: fn(Text) -> Bool) -> Address {
  @pages.first_where(page => has_file(page.path)) else @file
}

pub fn Link.among(self, paths: Set<Text>) -> Address { @target(path => paths.has(path)) }

// Returns the topic that would have this one's page if this one weren't there.
pub fn rival_of(path: Str) -> Text? { (try path.strip_suffix(".md")) + ".markdown" }

// What a move doesn't change. `names` are those in the library's absolute path, which tell when a
// reference leaves the library by `..` and comes back in.
pub data Root { names: List<Text> = [] }

// Reads a reference in the topic `from`. Returns none if it names no file.
pub fn Root.link(self, from: Str, spelling: [u8]) -> Link? {
  file = try @target(from, spelling)
  if has_topic_ending(file.path) or is_folder(spelling) { Link { file } } else { Link.to(file) }
}

// Returns the address of the very file that a reference in the topic `from` spells. Returns none if
// it names no file, as a URL or a bare `#` doesn't.
pub fn Root.target(self, from: Str, spelling: [u8]) -> Address? {
  (path, suffix) = split_spelling(spelling)
  plain_path = unescape(path)
  if is_url(plain_path) { return none }
  (_, fragment) = unescape(suffix).cut('#')
  anchor = (fragment else "").bytes.percent_decode_lenient().utf8_lossy()
  if path.is_empty() {
    return if anchor.is_empty() { none } else { Address { path: from, anchor } }
  }

  decoded = decode(plain_path)
  start = if decoded.starts_with("/") { "" } else { folder_of(from) }
  Address { path: @normalize("{start}/{decoded}"), anchor }
}

// Returns a spelling that names the file `path` from the topic `from`, in a library with these
// `paths`. It has the query and the fragment of `spelling`, and is `spelling` itself if that will
// do.
pub fn Root.respell(
  self,
  spelling: [u8],
  from: Str,
  path: Str,
  paths: Set<Text>,
  names_folder: Bool = false,
) -> List<u8> {
  if @is_spelling_of(spelling, from, path, paths) { return copy spelling }
  (old_path, suffix) = split_spelling(spelling)
  if from == path and suffix.size > 1 and suffix[0] == '#' { return copy suffix }

  var new_path = if old_path.starts_with("/") { "/{path}" } else { relative(from, path) }
  if old_path.starts_with("./") and not new_path.starts_with(".") { new_path = "./{new_path}" }
  if old_path.ends_with("/") and not new_path.ends_with("/") { new_path += "/" }

  // A page's address keeps its form if it can, and a folder's mustn't turn into a page's.
  if is_topic(path) and page_ending(old_path) is some(ending) {
    page = new_path.cut_last('.').0 + ending
    if @is_spelling_of(encode(page), from, path, paths) { new_path = page }
  } else if (names_folder or is_folder(old_path))
      and not @is_spelling_of(encode(new_path), from, path, paths) {
    new_path += "/"
  }

  encoded = encode(new_path)
  concat([if is_topic(path) { encoded } else { without_outer_commas(encoded) }, suffix])
}

// In a srcset, a comma at either end would be taken for the one between two paths.
fn without_outer_commas(path: Str) -> Text {
  begun = path.strip_prefix(",").map(rest => "%2C{rest}") else Text(path)
  begun.strip_suffix(",").map(rest => "{rest}%2C") else begun
}

// If a reference in the topic `source` has a placeholder in its path, returns a spelling that names
// the same file from the topic `from`. Only the folders before the placeholder are worked out anew,
// and they follow the `moves`.
pub fn Root.respell_template(
  self,
  spelling: [u8],
  source: Str,
  from: Str,
  moves: FolderMoves = FolderMoves {},
) -> List<u8>? {
  (path, suffix) = split_spelling(spelling)
  start = path[..try path.find('{')].find_last('/').map(at => at + 1) else 0
  before = concat([path[..start], "./"])
  folder = (try @target(source, before)).path
  place = moves.place_of(folder) else folder
  if @target(from, before)?.path == place
      or (place == folder and @target(from, spelling) == @target(source, spelling)) {
    return copy spelling
  }

  var names = List<List<u8>>(), open_braces = 0
  way = if path.starts_with("/") { "/{place}" } else { relative(from, place) }
  if way != "." { names.push(encode(way).into_bytes()) }
  for name in path[start..].split('/') {
    is_kept = open_braces > 0 or name.has('{') or name.ends_with(`\`)
    names.push(if is_kept { copy name } else { encode(decode(unescape(name))).into_bytes() })
    open_braces += name.count(byte => byte == '{') - name.count(byte => byte == '}')
  }

  new_path = names.join("/")
  needs_dot =
    is_url(unescape(new_path)) or (path.starts_with("./") and not new_path.starts_with("."))
  concat([if needs_dot { "./" } else { "" }, new_path, suffix])
}

fn Root.is_spelling_of(self, spelling: [u8], from: Str, path: Str, paths: Set<Text>) -> Bool {
  @link(from, spelling) is some(link) and link.among(paths).path == path
}

// Whether the symbolic link `link`, which leads to `target`, gives the file `path` a second name.
pub fn Root.is_alias(self, link: Str, target: Str, path: Str) -> Bool {
  end = @link_end(link, target)
  end == path or is_below(path, end) or end.split('/').all(name => name is "" | "..")
}

// Returns the path that the symbolic link `link` leads straight to.
pub fn Root.link_end(self, link: Str, target: Str) -> Text {
  @normalize("{@link_start(link, target)}/{target}")
}

// Returns the folder that its target is read from.
pub fn Root.link_start(self, link: Str, target: Str) -> Text {
  if target.starts_with("/") { "../".repeat(@names.size) } else { folder_of(link) }
}

// Spells a new reference from one topic to an address in another.
pub fn spell(from: Str, to: Address) -> Text {
  path = encode(relative(from, to.path))
  if to.anchor.is_empty() { path } else { "{path}#{encode(to.anchor)}" }
}

pub fn Root.normalize(self, path: Str) -> Text {
  var ups = 0, names = List<Str>()
  for name in path.split('/') {
    if name is "" | "." { continue }
    if name == ".." {
      if names.pop() is none { ups += 1 }
    } else if names.is_empty() and @names.get(@names.size - ups) is some(above) and above == name {
      ups -= 1
    } else {
      names.push(name)
    }
  }

  (List.filled(ups, ".."[..]) + names).join("/")
}

pub fn relative(from: Str, path: Str) -> Text {
  here = folder_of(from).split('/').filter(name => not name.is_empty())
  there = path.split('/').filter(name => not name.is_empty())
  var shared = 0
  while shared < min(here.size, there.size) and here[shared] == there[shared] { shared += 1 }
  names = List.filled(here.size - shared, ".."[..]) + there[shared..]
  if names.is_empty() { "." } else { names.join("/") }
}

const suffix_marks = ascii_set("?#")

// Splits a spelling before its query or fragment. The # of an entity such as &#32; begins neither.
pub fn split_spelling(spelling: [u8], marks: AsciiSet = suffix_marks) -> ([u8], [u8]) {
  for at, byte in spelling {
    before = spelling[..at]
    if marks.has(byte) and not (byte == '#' and before.ends_with("&")) {
      end = if before.ends_with(`\`) { at - 1 } else { at }
      return (spelling[..end], spelling[end..])
    }
  }

  (spelling, spelling[spelling.size..])
}

fn last_name(spelling: [u8]) -> Text {
  path = decode(unescape(split_spelling(spelling).0))
  path.cut_last('/').1 else path
}

pub fn is_folder(spelling: [u8]) -> Bool { last_name(spelling) is "" | "." | ".." }

// Whether a spelling stands for one file, and not for a folder or whatever fills a placeholder.
pub fn names_one_file(spelling: [u8]) -> Bool {
  not is_folder(spelling) and not has_placeholder(spelling)
}

pub fn has_placeholder(spelling: [u8]) -> Bool { split_spelling(spelling).0.has('{') }

// Returns what a reference to a topic has in place of the topic's ending, if it names the page.
pub fn page_ending(spelling: [u8]) -> Text? {
  name = last_name(spelling)
  if is_folder(spelling) or has_topic_ending(name) { return none }
  if name.ends_with(".html") { ".html" } else { "" }
}

const scheme_bytes = ascii_set_where(c => c is 'a'..='z' | 'A'..='Z' | '0'..='9' | '+' | '-' | '.')

// A path that begins with a template's placeholder counts too, since it could name anything.
fn is_url(path: [u8]) -> Bool {
  scheme_size = path.skip(0, scheme_bytes)
  path.starts_with("//")
    or path.starts_with("\{")
    or (scheme_size > 0 and path.get(scheme_size) == ':')
}

pub const punctuation = ascii_set_where(c => c is '!'..='/' | ':'..='@' | '['..='`' | '{'..='~')

// Undoes Markdown's backslashes and HTML's entities.
pub fn unescape(spelling: [u8]) -> Text {
  var plain = List<u8>(), at = 0
  while at < spelling.size {
    if spelling[at] == '\\' and spelling.get(at + 1) is some(next) and punctuation.has(next) {
      at += 1
    }

    plain.push(spelling[at])
    at += 1
  }

  html.unescape_attribute(plain.utf8_lossy())
}

pub fn decode(path: Str) -> Text { system.decode_file_name(path.bytes.percent_decode_lenient()) }

const plain_bytes = ascii_set_where(
  c => c is 'a'..='z' | 'A'..='Z' | '0'..='9' | '-' | '.' | '_' | '~' | '/' | '+' | ',' | '@'
)

// Escapes whatever could end a reference or change its meaning, in Markdown, a table or HTML.
// Letters of other scripts stay readable.
fn encode(path: Str) -> Text {
  var encoded = ""
  for char in path.chars {
    raw = system.raw_name_bytes("{char}")
    if raw.size > 1 and not char.is_unsafe_to_print() {
      encoded.push_char(char)
    } else {
      encoded += raw.percent_encode(plain_bytes)
    }
  }

  encoded
}
