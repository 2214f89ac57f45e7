import ./plan
import ./published

fn root() -> Root { Root { names: ["srv", "docs"] } }

fn read(spelling: Str) -> Text {
  root().target("radio/setup.md", spelling).map(target => target.label()) else "nothing"
}

test "a reference is read from its topic's folder" {
  expect read("alarms.md#power") == "radio/alarms.md#power"
  expect read("./../core//a.md?plain=1#x") == "core/a.md#x"
  expect read("#x") == "radio/setup.md#x"
  expect read("/core/a.md") == "core/a.md"
  expect read("../../other/a.md") == "../other/a.md"
  expect read("../../../srv/docs/core/a.md") == "core/a.md"
}

test "escapes are undone" {
  expect read(`my%20file\(1\).md#caf%C3%A9`) == "radio/my file(1).md#café"
  expect read("q&amp;a&#32;1.md") == "radio/q&a 1.md"
  expect read("100%.md") == "radio/100%.md"
}

test "a URL names no file" {
  spelling =
    each("https://a.example/b.md", "mailto:a@b", "//a.example/b.md", "", "#", "\{\{base}}/a.md")
  expect read(spelling) == "nothing"
}

test "a page's address names a topic, unless a file has just that name or it ends as a folder does" {
  paths: Set<Text> = Set.of(["a.md", "a.markdown", "b.markdown", "c.md", "c.html", "v1.2.md"])
  (spelling, path) = each(
    ("../a.html", "a.md"),
    ("/a?v=1#x", "a.md"),
    ("../b", "b.markdown"),
    ("../v1.2", "v1.2.md"),
    ("../c", "c.md"),
    ("../c.html", "c.html"),
    ("../d.html", "d.html"),
    ("../b.md", "b.md"),
    ("../a/", "a"),
    (".", "a"),
    ("b/..", "a"),
  )

  expect (try Root {}.link("a/index.md", spelling)).among(paths).path == Text(path)
}

test "a page and a folder of the same name aren't spelled as each other" {
  topics: Set<Text> = Set.of(["radio.md"])
  expect root().respell("old#x", "radio/a.md", "radio.md", topics) == "../radio#x".bytes
  expect root().respell(".", "core/a.md", "radio", topics) == "../radio/".bytes
  expect root().respell(".", "core/a.md", "radio", Set()) == "../radio".bytes
}

fn respelled(spelling: Str, path: Str) -> Text {
  root().respell(spelling, "radio/setup.md", path, Set()).utf8_lossy()
}

test "a new spelling keeps the writer's style" {
  expect respelled("../radio/./a.md#x", "radio/a.md") == "../radio/./a.md#x"
  expect respelled("a.md?plain=1#caf%C3%A9", "core/b.md") == "../core/b.md?plain=1#caf%C3%A9"
  expect respelled("./a.md", "radio/old/a.md") == "./old/a.md"
  expect respelled("/radio/a.md", "core/a.md") == "/core/a.md"
  expect respelled("a.md#x", "radio/setup.md") == "#x"
  expect respelled("a.md", "radio/setup.md") == "setup.md"
  expect respelled("../images/", "radio") == "./"
  expect respelled("a.md", "radio/süd (2).md") == "süd%20%282%29.md"
  expect respelled("a.png", "radio/,a,b,") == "%2Ca,b%2C"
}

table Name | text: Str {
  plain    | "a"
  other    | "docs"
  spaced   | "a b"
  scheme   | "c:d"
  marks    | `#?%41&amp;\()<>"'|`
  accented | "é"
  sharp    | "C#"
}

fn path_of(folders: [Name], file: Name) -> Text {
  folders.map(name => "{name.text}/").join("") + file.text + ".md"
}

test "a new spelling names the file that it's meant to" (from: [Name], to: [Name], file: Name) {
  topic = path_of(from, :plain)
  target = Address { path: path_of(to, file), anchor: "x" }
  expect root().target(topic, root().respell("old.md#x", topic, target.path, Set())) == target
  expect root().target(topic, spell(topic, target)) == target
}

test "a plan and published.txt can name any topic, section or folder" (
  folders: [Name],
  file: Name,
) {
  top = Address { path: path_of(folders, file) }
  section = Address { ..top, anchor: each("x", "x.md") }
  expect plan.parse("plan", "move ./{top.path} -> new/{top.path}")
    == [plan.Order { from: top, to: "new/{top.path}" }]
  expect published.parse("./{top.path}\n./{section.label()}").addresses == Set.of([top, section])

  folder = "new/{top.path}".trim_suffix("{file.text}.md")
  expect published.parse(folder).folders == [Text(folder.trim_suffix("/"))]
}

test "an address in a plan stays inside the library" {
  expect parse("./a/b c.md#x") == Address { path: "a/b c.md", anchor: "x" }
  expect parse(each("", "/a.md", "../a.md", "a//b.md", "a/../b.md", "#x")) is none
}

test "a path says whether it's a topic's, and which manual it's in" {
  expect is_topic("a/B.MD") and not is_topic("a/b.txt") and not is_topic(".git/b.md")
  expect manual_of("radio/old/a.md") == "radio" and manual_of("index.md") == "."
}

test "a link to a topic, or to a folder above it, is another name for it" {
  expect root().is_alias(
    "core/link",
    each("../radio/a.md", "../radio/", "..", "/srv", "/srv/docs/radio"),
    "radio/a.md",
  )
  expect not root().is_alias("core/link", each("radio", "../rad", "/srv/images"), "radio/a.md")
}
