fn complaint(text: Str) -> Text {
  _ = parse("plan", text) catch e { return e.message }
  "accepted"
}

test "a plan has moves, splits and comments" {
  expect parse("plan", "# Release 9\r\n\nmove a b.md -> c/d.md\n split\t./a b.md#power->e.md\n")
    == [
      Order { from: Address { path: "a b.md" }, to: "c/d.md" },
      Order { from: Address { path: "a b.md", anchor: "power" }, to: "e.md" },
    ]
}

test "a plan's line that can't be read is refused with its number" {
  line = each(
    "move",
    "move a.md b.md",
    "copy a.md -> b.md",
    "move a.md#x -> b.md",
    "split a.md -> b.md",
    "move a.md -> b.md#x",
    "move a.md -> b.md -> c.md",
  )
  expect complaint("\n{line}") == "plan:2: {usage}"
}

test "a plan can't reach outside the library or into what's hidden, and a topic stays a topic" {
  expect complaint("move a.md -> ../b.md")
    == "plan:1: `../b.md` isn't a plain path inside the library"
  expect complaint(
    each(
      "move a.md -> .git/b.md",
      "move a.png -> b.md",
      "move a.md -> b.png",
      "move .a.png -> b.png",
      "move a.png -> .b/a.png",
    )
  ).contains("isn't a topic's name")
  expect complaint(
    each(
      "move published.txt -> a.txt",
      "move a.txt -> ./published.txt",
      "move a/ -> published.txt/",
    )
  ) == "plan:1: published.txt can't be moved or replaced"
}

test "a line can move another file, whatever its name" {
  path = Text(each("a.png", "C#/a#1.png", "a/published.txt"))
  expect parse("plan", "move {path} -> b/{path}")
    == [Order { from: Address { path }, to: "b/{path}" }]
}

test "a plan whose orders clash is refused" {
  expect complaint("move a.md -> b.md\nmove a.md -> c.md") == "plan:2: a.md is moved twice"
  expect complaint("move a.md -> c.md\nsplit b.md#x -> c.md") == "plan:2: two lines create c.md"
  expect complaint(each("move a.md -> b.md\nmove b.md -> a.md", "move a.md -> a.md"))
    == "plan: a.md is both a source and a destination. That takes two plans"
  expect complaint("move a.md -> c.md\nmove b.md -> c.md/d.md")
    == "plan: c.md can't be both a topic and a folder"
}

test "a folder's line has two folders, which aren't hidden" {
  expect complaint("move ./C#/ -> b.md/\nmove a/ -> b.md/\nmove b.md/c/ -> d/") == "accepted"
  expect complaint(each("move a/ -> b", "move a.png -> b/", "split a.md#x -> b/"))
    .ends_with("is a folder's path")
  expect complaint(each("move a/.b/ -> c/", "move c/ -> a/.b/")) == "plan:1: a/.b/ is hidden"
  expect complaint("move a/ -> {each("/", "./", "../b/")}")
    .ends_with("isn't a folder inside the library")
  expect complaint("move a/ -> b/\nmove a/ -> c/") == "plan:2: a/ is moved twice"
}

test "no destination is inside a folder that moves" {
  (line, path) = each(
    ("move a/c/", "a/d/"),
    ("move c/", "a/"),
    ("move c.png", "a/c.png"),
    ("split c.md#x", "a/d/c.md"),
  )

  expect complaint("{line} -> {path}\nmove a/ -> b/")
    == "plan: {path} is inside a folder that moves"
}

test "a folder's line isn't taken for a line about a file with the same name" {
  expect complaint("move a/ -> b/\nmove a -> c") == "accepted"
  expect complaint(each("move c -> b\nmove a/ -> b/", "move a/ -> b/\nmove c -> b"))
    == "plan: b can't be both a file and a folder"
  expect complaint("move a/ -> b.md")
    == "plan:1: a/ can't become b.md, since only one of them is a folder's path"
}
