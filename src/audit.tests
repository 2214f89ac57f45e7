import server/scenarios { CommandResult, run_command }
import ./machine { put, with_files }

const library_files: List<(Str, Str)> = [
  ("img/a.png", "a"),
  (".store/b/b.png", "b"),
  (".store/c.png", "-> ../img/a.png"),
  ("a.png", "-> img/a.png"),
  ("chain.png", "-> .store/c.png"),
  ("latest", "-> img"),
  ("store", "-> .store"),
  ("out", "-> ../elsewhere"),
  ("dangling.png", "-> gone.png"),
  ("loop.png", "-> loop.png"),
]

fn expect_checked(reference: Str, stdout: Str) {
  with_files(library_files, "", () => {
    put("a.md", "[a]({reference})")
    exit_code = if stdout.ends_with("0 problems\n") { 0 } else { 1 }
    expect run_command("check docs") == CommandResult { exit_code, stdout }
  })
}

test "check counts a reference to another file, also through symbolic links" with scenarios {
  expect_checked(
    each("img/a.png?v=2#page=3", "a.png", "chain.png", "latest/a.png", "store/b/b.png"),
    "1 topic, 1 reference, 0 stubs, 0 problems\n",
  )
}

test "and lists one that reaches no file" with scenarios {
  path = each(
    "b.png",
    "b.html",
    "img/a.png/b",
    "latest/b.png",
    "store/a.png",
    "dangling.png",
    "loop.png",
  )
  expect_checked(path, "a.md:1: {path}: no such file\n1 topic, 1 reference, 0 stubs, 1 problem\n")
}

test "it skips folders, placeholders, hidden paths and those outside the library" with scenarios {
  expect_checked(
    each(
      "img",
      "latest",
      "store/b",
      "/",
      "gone/",
      `img/{{n}}.png`,
      ".gone/a.png",
      "../a.png",
      "out/a.png",
    ),
    "1 topic, 0 references, 0 stubs, 0 problems\n",
  )
}

test "it skips a topic's path that has a placeholder, but not one whose query has" with scenarios {
  (reference, stdout) = each(
    (`v/{{n}}/setup.md`, "1 topic, 0 references, 0 stubs, 0 problems\n"),
    (`setup-${N}.md#power`, "1 topic, 0 references, 0 stubs, 0 problems\n"),
    (`b.md?v={{n}}`, "a.md:1: b.md: no such topic\n1 topic, 1 reference, 0 stubs, 1 problem\n"),
  )

  expect_checked(reference, stdout)
}

test "the references beside one are still tried and counted" with scenarios {
  index = `See [your version](../v/{{n}}/setup.md), [the setup](../radio/setup.md) and [the notes](notes.md).`
  with_files(
    [("radio/setup.md", "# Setup\n"), ("core/index.md", "# Index\n\n{index}\n")],
    "",
    () => {
      expect run_command("check docs") == CommandResult {
        exit_code: 1,
        stdout: "core/index.md:3: core/notes.md: no such topic\n2 topics, 2 references, 0 stubs, 1 problem\n",
      }
    },
  )
}

test "published.txt may name another file, or a folder that has no topics" with scenarios {
  with_files(library_files, "", () => {
    put("published.txt", "img/\nimg/a.png\na.png\nb.png\ndangling.png\n")
    expect run_command("check docs").stdout == """
      published.txt: b.png: no such file
      published.txt: dangling.png: no such file
      0 topics, 0 references, 0 stubs, 2 problems

      """
  })
}
