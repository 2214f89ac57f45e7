import server/scenarios { CommandResult, run_command }
import ./machine { expect_files, put, snapshot, with_files }

test "a manual is renamed, and check then finds the image that was missing" with scenarios {
  setup = "# Setup\n\n![Rack](img/rack.png) ![Label](img/\{\{lang}}/label.png) ![Chart](img/built.png)\n\nSee [NR](5g/nr.md) and the [index](../core/index.md).\n"
  nr = "# NR\n\n![Rack](../img/rack.png)\n"
  index = "# Index\n\n[Radio](../radio/), [setup](../radio/setup.md), [sheet](../radio/sheet.pdf#page=3).\n"
  library: List<(Str, Str)> = [
    ("radio/setup.md", setup),
    ("radio/5g/nr.md", nr),
    ("radio/img/rack.png", "rack\n"),
    ("radio/img/en/label.png", "label\n"),
    ("radio/sheet.pdf", "sheet\n"),
    ("core/index.md", index),
  ]

  with_files(library, "move radio/ -> ran/\n", () => {
    expect run_command("apply docs plan") == CommandResult {
      stdout: """
        manual  references changed
        core                     3
        ran                      0
        total                    3
        2 topics moved, 0 sections split off, 0 stubs kept
        3 other files moved, 0 symbolic links left

        """,
    }

    expect_files([
      ("ran/setup.md", setup),
      ("ran/5g/nr.md", nr),
      ("ran/img/rack.png", "rack\n"),
      ("ran/img/en/label.png", "label\n"),
      ("ran/sheet.pdf", "sheet\n"),
      ("core/index.md", index.replace("../radio/", "../ran/")),
    ])

    expect run_command("check docs") == CommandResult {
      exit_code: 1,
      stdout: "ran/setup.md:3: ran/img/built.png: no such file\n3 topics, 7 references, 0 stubs, 1 problem\n",
    }
  })
}

// The topic `from` has one reference, and ends up at `to`.
fn expect_respelled(from: Str, to: Str, before: Str, after: Str) {
  library: List<(Str, Str)> = [
    ("r/i/a.png", ""),
    (`r/{v}/a.png`, ""),
    ("r/.a.png", ""),
    ("r/link.png", "-> i/a.png"),
    ("r/shared", "-> ../c"),
    ("c/a.png", ""),
    ("s/on.png", ""),
    ("s/deep/a.png", ""),
    ("media.md", ""),
  ]

  lines = "move r/ -> s/\nmove r/i/ -> media/\nmove s/on.png -> on.png\nmove s/deep/ -> deep/"
  with_files(library, lines, () => {
    put(from, "[a]({before})")
    total = if before == after { 0 } else { 1 }
    expect run_command("apply docs plan").stdout.contains("total                    {total}\n")
    expect snapshot()[to] == "[a]({after})"
  })
}

test "a folder, a missing file or a placeholder follows the deepest folder's line" with scenarios {
  (before, after) = each(
    ("../r", "../s"),
    ("../r/i/?v=2", "../media/?v=2"),
    ("../r/i", "../media/"),  // Without its slash, this would name a page.
    ("../r/gone.md#x", "../s/gone.md#x"),
    ("/r/i/gone/a.png", "/media/gone/a.png"),
    ("../r/on.png", "../on.png"),
    (`../r/{{n}}/a.png`, `../s/{{n}}/a.png`),
    (`/r/i/${N}.png`, `/media/${N}.png`),
    (`../r/{v}/a.png`, `../s/{v}/a.png`),
  )

  expect_respelled("c/a.md", "c/a.md", before, after)
}

test "a path that moves along with its topic stays as it's written" with scenarios {
  path = each(".", "./gone/../gone.png", `./{{n}}/a.png`, `../c/{{n}}.png`)
  expect_respelled("r/a.md", "s/a.md", path, path)
}

test "a path doesn't follow if it's hidden, has a link in it or would have to move again"
    with scenarios {
  path = each(
    ".a.png",
    ".gone/a.png",
    "link.png",
    "shared/",
    "shared/a.png",
    `shared/{{n}}`,
    "deep/b.png",
  )
  expect_respelled("r/a.md", "s/a.md", path, "../r/{path}")
}
