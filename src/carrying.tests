import server/scenarios { CommandResult, main_host, run_command, write_file }
import ./machine { expect_files, expect_refused, put, snapshot, with_files }

const sheet: List<(Str, Str)> = [
  ("radio/sheet.pdf", "sheet"),
  ("radio/setup.md", "[a](sheet.pdf#page=3) [b](/radio/sheet.pdf?v=2) `[c](sheet.pdf)`"),
]

const move_sheet = "move radio/sheet.pdf -> media/a b.pdf\n"

test "a file moves with its bytes and permissions, and its references follow" with scenarios {
  with_files(sheet, move_sheet, () => {
    mode = each(0o664, 0o400)
    machine.set_mode("docs/radio/sheet.pdf", mode)
    if each(false, true) {
      main_host().edit_disk(fake => { fake.supports_links = false })
    }

    report = """
      manual  references changed
      radio                    2
      total                    2
      0 topics moved, 0 sections split off, 0 stubs kept
      1 other file moved, 0 symbolic links left

      """
    expect run_command("preview docs plan").stdout
      == "create media/a b.pdf\nrewrite radio/setup.md\nretire radio/sheet.pdf\n{report}"
    expect_files(sheet)

    expect run_command("apply docs plan") == CommandResult { stdout: report }
    expect_files([
      ("media/a b.pdf", "sheet"),
      (
        "radio/setup.md",
        "[a](../media/a%20b.pdf#page=3) [b](/media/a%20b.pdf?v=2) `[c](sheet.pdf)`",
      ),
    ])

    expect machine.mode_of("docs/media/a b.pdf") == mode
  })
}

test "a destination with the same bytes is taken as the copy" with scenarios {
  with_files(sheet, move_sheet, () => {
    put("media/a b.pdf", "sheet")
    expect run_command("apply docs plan").exit_code == 0
    expect snapshot().keys() == ["media/a b.pdf", "radio/setup.md"]
  })
}

test "a file's move is refused if anything but its copy is in the way" with scenarios {
  (path, text, words) = each(
    ("media/a b.pdf", "sheep", "media/a b.pdf already exists."),
    ("media/a b.pdf", "sheets", "media/a b.pdf already exists."),
    ("media/a b.pdf", "-> c.pdf", "media/a b.pdf already exists, and isn't a plain file"),
    ("media/a b.pdf/c", "", "media/a b.pdf already exists, and isn't a plain file"),
    ("media", "", "media isn't a folder"),
    (
      "latest",
      "-> radio",
      "radio/sheet.pdf has a second address, through the symbolic link latest",
    ),
  )

  with_files(sheet + [(path, text)], move_sheet, () => expect_refused(words))
}

test "only a plain file can move" with scenarios {
  source = each("gone.pdf", "link.pdf", "radio")
  with_files(sheet + [("link.pdf", "-> radio/sheet.pdf")], "move {source} -> new.pdf", () => {
    expect_refused("{source} isn't a ")
  })
}

test "links to a page that a file takes over are given their topic's name" with scenarios {
  library = [("a.md", "# A"), ("b.html", "b"), ("b.md", "[a](a.html#a) [b](b.html#x)")]
  with_files(library, "move b.html -> a.html", () => {
    expect run_command("apply docs plan").exit_code == 0
    expect_files([("a.md", "# A"), ("a.html", "b"), ("b.md", "[a](a.md#a) [b](a.html#x)")])
  })
}

test "a topic never replaces a symbolic link, even with a stand-in" with scenarios {
  library = [("r/a.md", "<code>[b](b.md)</code>"), ("r/b.md", "# B"), ("s/b.md", "-> gone.md")]
  with_files(library, "move r/b.md -> s/b.md\n{each("", "move r/a.md -> s/a.md")}", () => {
    expect_refused("s/b.md already exists, and isn't a plain file")
  })
}

test "a published file leaves a link, which follows it, is never retired, and takes it back"
    with scenarios {
  public = ("published.txt"[..], each("a/b/c/d/e.pdf", "a/b/")[..])
  with_files([("a/b/c/d/e.pdf", "e"), public], "move a/b/c/d/e.pdf -> f.pdf", () => {
    expect run_command("preview docs plan").stdout
      .starts_with("create f.pdf\nstub a/b/c/d/e.pdf\nmanual")
    for _ in 0..2 {
      expect run_command("apply docs plan").stdout
        .ends_with("1 other file moved, 1 symbolic link left\n")
      expect_files([("a/b/c/d/e.pdf", "-> ../../../../f.pdf"), ("f.pdf", "e"), public])
    }

    put("published.txt", "")
    write_file("plan", "move f.pdf -> g.pdf")
    expect run_command("apply docs plan").stdout
      .ends_with("0 stubs kept\n1 other file moved, 0 symbolic links left\n")
    expect_files([("a/b/c/d/e.pdf", "-> ../../../../g.pdf"), ("g.pdf", "e"), ("published.txt", "")])

    write_file("plan", "move g.pdf -> a/b/c/d/e.pdf")
    expect run_command("apply docs plan").exit_code == 0
    expect_files([("a/b/c/d/e.pdf", "e"), ("published.txt", "")])
  })
}

test "any link straight to a file is repointed, and references go on naming the link"
    with scenarios {
  unchanged: List<(Str, Str)> = [
    ("a.md", "[b](b.pdf) [c](chain.pdf) [d](.d/d.pdf)"),
    ("chain.pdf", "-> b.pdf"),
    ("dangling.pdf", "-> gone.pdf"),
    ("loop.pdf", "-> loop.pdf"),
  ]

  links: List<(Str, Str)> = [
    ("b.pdf", "-> /here/docs/a.pdf"),
    ("c.md", "-> a.pdf"),
    (".c", "-> a.pdf"),
    (".d/d.pdf", "-> ../a.pdf"),
  ]
  with_files(unchanged + links + [("a.pdf", "a")], "move a.pdf -> m/a.pdf", () => {
    expect run_command("apply docs plan").stdout.ends_with("0 symbolic links left\n")
    expect_files(
      unchanged + [
        ("m/a.pdf", "a"),
        ("b.pdf", "-> m/a.pdf"),
        ("c.md", "-> m/a.pdf"),
        (".c", "-> m/a.pdf"),
        (".d/d.pdf", "-> ../m/a.pdf"),
      ]
    )
  })
}

// An @ stands for a path.
const examples: List<Text> = [
  "# A\n\n<pre>load <a href='@#page=3'>it</a></pre>",
  "# A\n\n<pre><img src='@'></pre>",
  "# A\n\n<pre><img srcset='@ 2x'><video poster='@'></pre>",
  "# A\n\nSee <code>![a](@)</code>.",
]

test "an example's image, or its link to a file, keeps a stub for that file" with scenarios {
  text = each(examples).replace("@", "../r/a.png")
  (order, topic) = each(("", "c/a.md"), ("move c/a.md -> d/a.md", "d/a.md"))
  with_files(
    [("c/a.md", text), ("c/b", ""), ("r/a.png", "a")],
    "move r/a.png -> a.png\n{order}",
    () => {
      expect run_command("apply docs plan").stdout.ends_with("1 symbolic link left\n")
      expect_files([(topic, text), ("c/b", ""), ("a.png", "a"), ("r/a.png", "-> ../a.png")])
    },
  )
}

test "an example needs no stub if it moves along with its file, and can't move without it"
    with scenarios {
  text = each(examples).replace("@", "a.png")
  with_files([("r/a.md", text), ("r/a.png", "a")], "move r/a.md -> a.md", () => {
    expect_refused("r/a.md:3: ")
    write_file("plan", "move r/a.md -> a.md\nmove r/a.png -> a.png")
    expect run_command("apply docs plan").exit_code == 0
    expect_files([("a.md", text), ("a.png", "a"), ("r/", "")])
  })
}

test "an example can't lose a file that's hidden, behind a link or outside, or gain another"
    with scenarios {
  path = each("a.png", "link.png", "linked/a.png", ".hidden/a.png", "../../a.png", "out/a.png")
  text = examples[1].replace("@", path)
  library: List<(Str, Str)> = [
    ("r/a.md", text),
    ("r/a.png", "a"),
    ("r/.hidden/a.png", "a"),
    ("r/link.png", "-> a.png"),
    ("r/linked", "-> ../s/t"),
    ("r/out", "-> /srv"),
    ("s/t/a.png", "other"),
  ]

  with_files(library, "move r/a.md -> s/t/a.md", () => expect_refused("r/a.md:3: "))
}
