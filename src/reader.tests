// A plain model of someone who reads the manuals and follows their references. It's written from
// the spec, and calls nothing of the program's. It only knows the Markdown that the tests write:
// a reference is a line `[name](path#anchor)`, and the line after a heading names its section.
// A line `[name]<code>[run](path#anchor)</code>` is a link in an example.

// Each topic's text, by its path.
pub data Shelf { files: Map<Text, Text> }

// Returns the name of the section that an address leads to, or of the text that it opens on.
pub fn Shelf.section(self, address: Str, hops: Int = 0) -> Text? {
  if hops > 50 { panic("the stubs at {address} form a loop") }
  (path, anchor) = (try @topic_at(address), address.cut('#').1)
  lines = prose(@files[path])
  stub_start = if anchor is some(id) {
    "<a id=\"{id}\"></a>This section has moved"
  } else {
    "This topic has moved"
  }

  if lines.first_where(line => line.starts_with(stub_start)) is some(stub) {
    return @section(followed(path, stub), hops + 1)
  }

  wanted = anchor else return opening(@files[path])
  Text(lines[(try headings(lines).get(wanted)) + 1])
}

pub fn Shelf.topic_at(self, address: Str) -> Text? {
  (name, _) = address.cut('#')
  page = name.trim_suffix(".html")
  [Text(name), "{page}.md", "{page}.markdown"].first_where(path => @files.has(path))
}

// Whether nothing of the topic's own can be seen above this heading.
pub fn Shelf.opens_with(self, path: Str, anchor: Str) -> Bool {
  @section("{path}#{anchor}") == @section(path)
}

// Returns each reference's name and the address that it names. A copy of one is listed again.
pub fn Shelf.references(self) -> List<(Text, Text)> {
  var found = List<(Text, Text)>()
  for path, text in @files {
    for line in prose(text) {
      if line.starts_with("[") and is_seen(line) {
        found.push((line.cut(']').0, followed(path, line)))
      }
    }
  }

  found
}

// Returns the address that each link in an example names.
pub fn Shelf.example_links(self) -> List<Text> {
  @files.keys().flat_map(
    path => prose(@files[path])
      .filter(line => line.contains("<code>"))
      .map(line => followed(path, line))
  )
}

// Whether every reference that worked in `before` is still there, and reaches the same section
// from every copy of it.
pub fn Shelf.reads_like(self, before: Shelf) -> Bool {
  now = @references()
  before.references().all(((name, address)) => {
    section = before.section(address) else return true
    copies = now.filter(reference => reference.0 == name)
    not copies.is_empty() and copies.all(reference => @section(reference.1) == section)
  })
}

// Returns the lines with a link whose text isn't what a move from `before` should have made it.
pub fn Shelf.wrong_texts(self, before: Shelf) -> List<Text> {
  earlier = Map.of(
    before.files.values().flat_map(text => prose(text)),
    line => (Text(line.cut(']').0), links(line)),
  )
  var wrong = List<Text>()
  for path, text in @files {
    for line in prose(text).filter(each => each.starts_with("[")) {
      for i, link in links(line) {
        if link.text != earlier[line.cut(']').0][i].text_for(link.address, path) {
          wrong.push(line)
        }
      }
    }
  }

  wrong
}

data Link { text: Text, address: Text }

fn links(line: Str) -> List<Link> {
  line.split('[').filter_map(piece => {
    (text, rest) = piece.cut_text("](")
    some(Link { text, address: (try rest).cut(')').0 })
  })
}

// The text that a link should have once it has this address, in the topic `path`.
fn Link.text_for(self, address: Text, path: Str) -> Text {
  if address == @address or not (@text.has('.') or @text.has('/')) { return @text }
  old_path = Text(@address.cut('#').0)
  new_path = if address.starts_with("#") { file_name(path) } else { Text(address.cut('#').0) }
  if @text == file_name(old_path) { return file_name(new_path) }
  if @text == old_path { return new_path }
  if @text == @address { address } else { @text }
}

fn file_name(path: Str) -> Text { path.cut_last('/').1 else path }

pub fn Shelf.anchors(self, path: Str) -> List<Text> { headings(prose(@files[path])).keys() }

// The text between each pair of fences, and each line with a `<code>`, sorted.
pub fn Shelf.examples(self) -> List<Text> {
  var found = List<Text>()
  for _, text in @files {
    for i, piece in text.split_text("```") {
      if i % 2 == 1 { found.push(piece) }
    }

    found.extend(prose(text).filter(line => line.contains("<code>")))
  }

  found.sorted()
}

// Names the first thing that can be seen in a topic: a section, an example, a link or other text.
fn opening(text: Str) -> Text? {
  seen = text.trim_prefix("\u{feff}").lines().filter(line => is_seen(line))
  first = try seen.first()
  if first.starts_with("#") { return Text(seen[1]) }
  if first == "```" { return Text(try text.split_text("```").get(1)) }
  Text(first.cut(']').0)
}

// A line that begins with `<` is a comment, a bare anchor or a section's stub.
fn is_seen(line: Str) -> Bool {
  is_front_matter = line == "---" or line.starts_with("id: ")
  not (line.is_empty() or is_front_matter or line.starts_with("<") or line.contains("]: "))
}

fn prose(text: Str) -> List<Text> {
  var lines = List<Text>()
  for i, piece in text.split_text("```") {
    if i % 2 == 0 {
      for line in piece.lines() { lines.push(line) }
    }
  }

  lines
}

// Returns the line of each heading, by its anchor.
fn headings(lines: [Text]) -> Map<Text, Int> {
  var found = Map<Text, Int>()
  for i, line in lines {
    if not line.starts_with("#") { continue }
    (title, pin) = line.trim_chars("#").trim().cut_text(" \{#")
    var anchor = pin.map(name => Text(name.trim_suffix("}"))) else title.lower_ascii(), number = 0
    while pin is none
        and (found.has(anchor) or lines.any(other => other.ends_with("\{#{anchor}}"))) {
      number += 1
      anchor = "{title.lower_ascii()}-{number}"
    }

    found[anchor] = i
  }

  found
}

// Returns the address that the link in this line names.
pub fn followed(from: Str, line: Str) -> Text {
  spelling = (line.cut_text("](").1 else panic("no link")).cut(')').0
  if spelling.starts_with("#") { return "{from}{spelling}" }
  var names = from.split('/').list()
  _ = names.pop()
  for name in spelling.split('/') {
    if name == ".." { _ = names.pop() } else { names.push(name) }
  }

  names.join("/")
}
