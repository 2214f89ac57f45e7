// What the library has besides topics and folders: images, downloads and symbolic links.
import ./addresses { Address, Root }
import ./atlas { Entry }
import ./wordings { Wording }

pub type File =
  | plain
  | link(target: Text)  // a symbolic link, with its target as it's stored
  | looping             // a symbolic link that never comes to an end
  | special             // a pipe, a socket, a device, or something hidden that can't be examined

// To a reader, a file is like a topic with no sections, and a symbolic link is like a stub. But
// links aren't followed to topics, and one with a topic's name isn't that topic.
pub fn File.entry(self, root: Root, path: Str) -> Entry? {
  if addresses.is_topic(path) { return none }
  match self {
    :plain | :special => :section(Wording {})
    :looping => :stub(Address { path: "" })  // Nothing is ever there.
    :link(target) => {
      end = root.link_end(path, target)
      if addresses.is_topic(end) { :section(Wording {}) } else { :stub(Address { path: end }) }
    }
  }
}

// Linux follows no more than this in one path.
const max_links = 40

// Returns where a path leads once every symbolic link in it has been followed, or none if they
// form a loop. `file_at` is asked about each path on the way.
pub fn real_path<E>(root: Root, path: Str, file_at: fn(Text) -> File? fails E) -> Text? fails E {
  var here = "", ahead = names_in(path).reversed(), links = 0
  while ahead.pop() is some(name) {
    next = root.normalize("{here}/{name}")
    if file_at(next) is some(:link(target)) {
      links += 1
      if links > max_links { return none }
      here = root.link_start(next, target)
      ahead.append(names_in(target).reversed())
    } else {
      here = next
    }
  }

  here
}

fn names_in(path: Str) -> List<Text> { path.split('/').map(name => Text(name)) }

test "a path is followed through links, as Linux follows it" {
  links: Map<Text, Text> = Map.of_pairs([
    ("latest", "radio/5g"),
    ("core/a.png", "../latest/../a.png"),
    ("core/b.png", "/srv/docs/core/a.png"),
    ("out", "/srv/images"),
    ("self", "self"),
  ])

  (path, end) = each(
    ("latest/x/y.png", "radio/5g/x/y.png"),
    ("core/b.png", "radio/a.png"),
    ("out/a.png", "../images/a.png"),
    ("self/a.png", "a loop"),
  )

  root = Root { names: ["srv", "docs"] }
  found = real_path(root, path, at => links.get(at).map(target => File.link(target)))
  expect (found else "a loop") == Text(end)
}
