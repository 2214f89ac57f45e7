import server/scenarios { CommandResult, run_command }
import ./machine { put, with_files }
import ./samples { stub_to }

const library_files: List<(Str, Str)> = [
  ("img/a.png", "a"),
  (".store/b/b.png", "b"),
  (".store/c.png", "-> ../img/a.png"),
  ("a.png", "-> img/a.png"),
  ("chain.png", "-> .store/c.png"),
  ("latest", "-> img"),
  ("store", "-> .store"),
  ("out", "-> ../elsewhere"),
  ("dangling.png", "-> gone.png"),
  ("loop.png", "-> loop.png"),
]

fn expect_checked(reference: Str, stdout: Str) {
  with_files(library_files, "", () => {
    put("a.md", "[a]({reference})")
    exit_code = if stdout.ends_with("0 problems\n") { 0 } else { 1 }
    expect run_command("check docs") == CommandResult { exit_code, stdout }
  })
}

test "check counts a reference to another file, also through symbolic links" with scenarios {
  expect_checked(
    each("img/a.png?v=2#page=3", "a.png", "chain.png", "latest/a.png", "store/b/b.png"),
    "1 topic, 1 reference, 0 stubs, 0 problems\n",
  )
}

test "check lists a reference that reaches no file" with scenarios {
  path = each(
    "b.png",
    "b.html",
    "img/a.png/b",
    "latest/b.png",
    "store/a.png",
    "dangling.png",
    "loop.png",
  )
  expect_checked(path, "a.md:1: {path}: no such file\n1 topic, 1 reference, 0 stubs, 1 problem\n")
}

test "check skips folders, placeholders, hidden paths and those outside the library"
    with scenarios {
  expect_checked(
    each(
      "img",
      "latest",
      "store/b",
      "/",
      "gone/",
      `img/{{n}}.png`,
      ".gone/a.png",
      "../a.png",
      "out/a.png",
    ),
    "1 topic, 0 references, 0 stubs, 0 problems\n",
  )
}

test "check skips a topic's path that has a placeholder, but not one whose query has"
    with scenarios {
  (reference, stdout) = each(
    (`v/{{n}}/setup.md`, "1 topic, 0 references, 0 stubs, 0 problems\n"),
    (`setup-${N}.md#power`, "1 topic, 0 references, 0 stubs, 0 problems\n"),
    (`b.md?v={{n}}`, "a.md:1: b.md: no such topic\n1 topic, 1 reference, 0 stubs, 1 problem\n"),
  )

  expect_checked(reference, stdout)
}

test "check tries and counts the references beside one that has a placeholder" with scenarios {
  index = `See [your version](../v/{{n}}/setup.md), [the setup](../radio/setup.md) and [the notes](notes.md).`
  with_files(
    [("radio/setup.md", "# Setup\n"), ("core/index.md", "# Index\n\n{index}\n")],
    "",
    () => {
      expect run_command("check docs") == CommandResult {
        exit_code: 1,
        stdout: "core/index.md:3: core/notes.md: no such topic\n2 topics, 2 references, 0 stubs, 1 problem\n",
      }
    },
  )
}

test "published.txt may name another file, or a folder that has no topics" with scenarios {
  with_files(library_files, "", () => {
    put("published.txt", "img/\nimg/a.png\na.png\nb.png\ndangling.png\n")
    expect run_command("check docs").stdout == """
      published.txt: b.png: no such file
      published.txt: dangling.png: no such file
      0 topics, 0 references, 0 stubs, 2 problems

      """
  })
}

test "check counts what works" with scenarios {
  with_files(
    [
      ("a/a.md", "# A\n[b](../old.md) [a](#a) ![c](c.png)"),
      ("a/c.png", ""),
      ("old.md", stub_to("a/a.md")),
      (".git/x.md", "[x](y.md)"),
    ],
    "",
    () => {
      expect run_command("check docs")
        == CommandResult { stdout: "2 topics, 3 references, 1 stub, 0 problems\n" }
    },
  )
}

test "check lists broken references, dead ends and loops" with scenarios {
  with_files(
    [
      ("a.md", "[a](#x)\n[b](b.md) `[c](c.md)`"),
      ("b.md", stub_to("c.md")),
      ("d.md", stub_to("d.md")),
    ],
    "",
    () => {
      expect run_command("check docs") == CommandResult {
        exit_code: 1,
        stdout: """
          a.md:1: a.md#x: no such anchor
          a.md:2: b.md: its stub leads nowhere
          b.md:1: c.md: no such topic
          d.md:1: d.md: its stubs form a loop
          3 topics, 2 references, 2 stubs, 4 problems

          """,
      }
    },
  )
}

test "check tries the published addresses" with scenarios {
  with_files([("a/a.md", "# A"), ("published.txt", "a/\nb/\na/a.md#a\na/a.md#b\n")], "", () => {
    expect run_command("check docs").stdout == """
      published.txt: a/a.md#b: no such anchor
      published.txt: b/: no topics there
      1 topic, 0 references, 0 stubs, 2 problems

      """
  })
}

test "check tries an image in marked HTML" with scenarios {
  topic = "# Setup\n\n<figure markdown=\"1\">\n  ![Rack](rack.png)\n</figure>\n"
  with_files([("radio/setup.md", topic)], "", () => {
    expect run_command("check docs") == CommandResult {
      exit_code: 1,
      stdout: """
        radio/setup.md:4: radio/rack.png: no such file
        1 topic, 1 reference, 0 stubs, 1 problem

        """,
    }
  })
}
