// What `resume` and `abandon` make of a move that was stopped, whatever has changed since.
import server/scenarios { CommandResult, read_file, run_command, write_file }
import ./faults { kill_at }
import ./machine { append, expect_files, put, set_mode, stopped_by, with_files }
import ./reader { Shelf }
import ./samples { labeled, labeled_operations, labeled_report, move_folder, shelf, with_labeled }

// Runs the plan until it has written `path`.
fn kill_once_written(path: Str) {
  before = read_file("docs/{path}")
  for operation in 1..labeled_operations {
    _ = kill_at(operation)
    if read_file("docs/{path}") != before { return }
  }

  panic("{path} was never written")
}

// Stops the move once every file has its new path, before the references have been rewritten.
fn with_stopped_move(scene: fn()) {
  with_files(
    [("r/a.png", "a"), ("r/b.png", "b"), ("c/index.md", "[a](../r/a.png)")],
    move_folder,
    () => {
      set_mode("docs/c", 0o555)
      expect run_command("apply docs plan").exit_code == 3
      set_mode("docs/c", 0o755)
      scene()
    },
  )
}

const stopped_when_moved: List<(Str, Str)> = [
  ("s/a.png", "a"),
  ("s/b.png", "b"),
  ("c/index.md", "[a](../s/a.png)"),
]

test "another plan has to wait until the move is finished or abandoned" with scenarios {
  with_labeled(() => {
    before = shelf()
    kill_once_written("n/d.md")
    write_file("other", "move m/c.md -> c.md")
    expect run_command(each("apply docs other", "preview docs other")).exit_code == 3
    expect run_command("abandon docs")
      == CommandResult { stdout: "n/d.md is left as a copy of a.md\n" }
    expect shelf().reads_like(before)
    expect run_command("apply docs other").exit_code == 0
  })
}

test "a topic that's edited after it was copied stops the move, until the copy is removed"
    with scenarios {
  with_labeled(() => {
    kill_once_written("n/d.md")
    expect append("a.md", "\nA note.\n")
    stopped = run_command("resume docs")
    expect stopped.exit_code == 3 and stopped.stderr.starts_with("topicmove: n/d.md already exists")

    scenarios.remove_file("docs/n/d.md")
    expect run_command("resume docs") == CommandResult { stdout: labeled_report }
    expect read_file("docs/n/d.md") == "@a\n\n# X\n@a x\n\n[1](../b.md#x-1)\n\nA note.\n"
  })
}

test "a file that differs from its copy stops the move, until the copy is removed" with scenarios {
  with_stopped_move(() => {
    put("r/a.png", "new")
    stopped = run_command("resume docs")
    expect stopped.exit_code == 3
      and stopped.stderr.starts_with("topicmove: s/a.png already exists")

    scenarios.remove_file("docs/s/a.png")
    expect run_command("resume docs").exit_code == 0
    expect_files(stopped_when_moved + [("s/a.png", "new")])
  })
}

test "what's added to a folder after its move began stays behind" with scenarios {
  with_stopped_move(() => {
    late: List<(Str, Str)> = [("r/late.png", ""), ("r/late.md", "[a](late.png)")]
    for (path, text) in late { put(path, text) }
    expect run_command("resume docs").stdout
      .ends_with("2 other files moved, 0 symbolic links left\n")
    expect_files(stopped_when_moved + late)
  })
}

test "an address that's published during a move stops it if it's mistyped" with scenarios {
  with_labeled(() => {
    kill_once_written("n/d.md")
    write_file("docs/published.txt", "aa.md\n")
    expect run_command("resume docs") == stopped_by("published.txt: aa.md: no such topic")

    write_file("docs/published.txt", "a.md\n")
    expect run_command("resume docs").exit_code == 0
    expect shelf().section("a.md#x") == "@a x"
  })
}

test "a journal that's damaged stops the move, and nothing is written" with scenarios {
  with_labeled(() => {
    kill_once_written("n/d.md")
    before = shelf()
    write_file("docs/.topicmove/journal.json", "\{")
    stopped = run_command(each("resume docs", "apply docs plan"))
    expect stopped.exit_code == 1 and stopped.stderr.contains("journal.json can't be read")
    expect shelf() == before
  })
}

test "a move that was begun by a build that kept links' texts is resumed" with scenarios {
  files: List<(Str, Str)> = [
    ("r/a.md", "[./b.md](./b.md)"),
    ("r/b.md", "[./a.md](./a.md)"),
    ("s/a.md", each("[./b.md](../r/b.md)", "[./b.md](../t/b.md)")),
    (".topicmove/journal.json", `{"plan": "move r/a.md -> s/a.md\nmove r/b.md -> t/b.md"}`),
  ]

  with_files(files, "", () => {
    expect run_command("resume docs").stdout.ends_with("\n1 link text updated\n")
    expect_files([
      ("r/", ""),
      ("s/a.md", "[./b.md](../t/b.md)"),
      ("t/b.md", "[../s/a.md](../s/a.md)"),
    ])
  })
}

const older_journal: (Str, Str) =
  (".topicmove/journal.json", `{"plan": "move radio/setup.md -> install/radio.md\n"}`)

test "an older build's move blocks other plans, and its finished copy is left as it is"
    with scenarios {
  staying: List<(Str, Str)> = [
    ("install/radio.md", "# Setup\n\nSee [./alarms.md](../radio/alarms.md).\n"),
    ("radio/alarms.md", "# Alarms\n"),
  ]
  changing: List<(Str, Str)> = [
    ("radio/setup.md", "# Setup\n\nSee [./alarms.md](./alarms.md).\n"),
    ("core/index.md", "# Index\n\nSee [setup.md](../radio/setup.md).\n"),
    older_journal,
  ]

  with_files(staying + changing, "move radio/alarms.md -> ops/alarms.md\n", () => {
    expect run_command("apply docs plan") == stopped_by("an earlier run had another plan")
    expect run_command("resume docs") == CommandResult {
      stdout: """
        manual   references changed
        core                      1
        install                   1
        radio                     0
        total                     2
        1 topic moved, 0 sections split off, 0 stubs kept
        1 link text updated

        """,
    }

    expect_files(staying + [("core/index.md", "# Index\n\nSee [radio.md](../install/radio.md).\n")])
  })
}

test "abandon lists the copy that an older build's move left" with scenarios {
  files: List<(Str, Str)> = [
    ("radio/setup.md", "# Setup\n"),
    ("install/radio.md", "# Setup\n"),
    ("core/index.md", "[Setup](../radio/setup.md)\n"),
  ]

  with_files(files + [older_journal], "", () => {
    expect run_command("abandon docs")
      == CommandResult { stdout: "install/radio.md is left as a copy of radio/setup.md\n" }
    expect_files(files)
  })
}

test "abandon doesn't call a topic a copy once someone has written in it" with scenarios {
  with_labeled(() => {
    kill_once_written("n/d.md")
    expect append("n/d.md", "\nA note.\n")
    expect run_command("abandon docs")
      == CommandResult { stdout: "n/d.md is left, and may have text that a.md doesn't\n" }
  })
}

// The lines that are neither headings, references nor stubs.
fn Shelf.words(self) -> Set<Text> {
  lines = @files.values().join("\n").lines().map(line => Text(line))
  Set.of(lines.filter(line => line.starts_with("@") or line == "A note."))
}

test "removing whatever abandon calls a copy loses nobody's text" with scenarios {
  set_time_limit(120s)
  with_labeled(() => {
    kill_once_written(each("n/d.md", "m/e.md", "a.md"))
    path = each("a.md", "b.md", "n/d.md", "m/e.md")
    match each("append", "replace", "remove") {
      "append" => _ = append(path, "\nA note.\n")
      "replace" => write_file("docs/{path}", "@mine\n")
      else => if shelf().files.has(path) { scenarios.remove_file("docs/{path}") }
    }

    before = shelf().words()
    abandoned = run_command("abandon docs")
    expect abandoned.exit_code == 0
    for line in abandoned.stdout.lines() {
      if line.cut_text(" is left as a copy") is (name, some(_)) {
        scenarios.remove_file("docs/{name}")
      }
    }

    expect shelf().words() == before
  })
}

test "abandon lists the files' copies, and the same plan takes them up" with scenarios {
  with_stopped_move(() => {
    put("s/b.png", "c")
    expect run_command("abandon docs").stdout == """
      s/a.png is left as a copy of r/a.png
      s/b.png is left, and may have text that r/b.png doesn't

      """
    put("s/b.png", "b")
    expect run_command("apply docs plan").exit_code == 0
    expect_files(stopped_when_moved)
  })
}

test "abandon doesn't take a file for a copy of the folder that was to have its name"
    with scenarios {
  files: List<(Str, Str)> = [
    ("r/a.png", "a"),
    ("s", ""),
    (".topicmove/journal.json", `{"plan": "move r/ -> s/"}`),
  ]
  with_files(files, "", () => { expect run_command("abandon docs") == CommandResult {} })
}
