// A folder's move that's killed, fails, or meets a writer.
import io
import server/scenarios { CommandResult, main_host, power_loss, read_file, run_command, write_file }
import ./faults { disturb_at_each, expect_any_fault_survived }
import ./machine { expect_files, is_unfinished, put, snapshot, with_files }
import ./reader

// One file has a link to repoint. The other moves back onto its link, and leaves one.
const before: List<(Str, Str)> = [
  ("r/a.md", "[a](i/a.png)\n"),
  ("r/i/a.png", "a"),
  ("r/b.pdf", "b"),
  ("s/b.pdf", "-> ../r/b.pdf"),
  ("link.png", "-> r/i/a.png"),
  ("index.md", "[a](r/i/a.png)\n[a](link.png)\n[b](s/b.pdf)\n![](r/)\n"),
  ("published.txt", "r/b.pdf"),
]

const after: List<(Str, Str)> = [
  ("s/a.md", "[a](i/a.png)\n"),
  ("s/i/a.png", "a"),
  ("r/b.pdf", "-> ../s/b.pdf"),
  ("s/b.pdf", "b"),
  ("link.png", "-> s/i/a.png"),
  ("index.md", "[a](s/i/a.png)\n[a](link.png)\n[b](s/b.pdf)\n![](s/)\n"),
  ("published.txt", "r/b.pdf"),
]

const report = """
  manual  references changed
  .                        2
  s                        0
  total                    2
  1 topic moved, 0 sections split off, 0 stubs kept
  2 other files moved, 1 symbolic link left

  """

const move_folder = "move r/ -> s/"

// A link's words are the bytes that it has to reach.
fn expect_same_bytes() {
  found = snapshot()
  expect machine.read_through_links("r/b.pdf") == "b"
  for path, text in found {
    for line in text.lines().filter(each => each.starts_with("[")) {
      expect machine.read_through_links(reader.followed(path, line)) == Text(line[1..2])
    }
  }
}

fn expect_folder_survives() {
  expect_any_fault_survived("apply docs plan", report, after, () => expect_same_bytes())
}

test "after a kill, a power loss or a disk error, files are still reached and the move resumes"
    with scenarios {
  set_time_limit(120s)
  with_files(before, move_folder, () => expect_folder_survives())
}

test "that holds on a disk like NFS too" with scenarios {
  set_time_limit(120s)
  with_files(before, move_folder, () => {
    machine.make_disk_like_nfs()
    expect_folder_survives()
  })
}

test "and where drafts stay in a private folder" with scenarios {
  set_time_limit(120s)
  with_files(before, move_folder, () => {
    machine.set_mode("docs/r", 0o700)
    main_host().run_function(() => io.sync("docs/r"))
    expect_folder_survives()
  })
}

test "a resumed move updates and counts the same links' texts" with scenarios {
  set_time_limit(120s)
  files: List<(Str, Str)> = [("r/a.md", "# [../b.md](../b.md)"), ("b.md", "[r/a.md](r/a.md#bmd)")]
  with_files(files, "move r/a.md -> s/t/c.md", () => {
    var last = CommandResult {}
    simulate(() => { last = run_command("apply docs plan") })
    if is_unfinished() {
      last = run_command("resume docs")
    } else if snapshot().has("r/a.md") {
      last = run_command("apply docs plan")
    }

    expect last.stdout.ends_with("0 stubs kept\n2 link texts updated\n")
    expect read_file("docs/s/t/c.md") == "# [../../b.md](../../b.md)"
    expect read_file("docs/b.md") == "[s/t/c.md](s/t/c.md#bmd)"
  })
}

test "a move that was begun by a build that kept links' texts is resumed" with scenarios {
  files: List<(Str, Str)> = [
    ("r/a.md", "[./b.md](./b.md)"),
    ("r/b.md", "[./a.md](./a.md)"),
    ("s/a.md", each("[./b.md](../r/b.md)", "[./b.md](../t/b.md)")),
    (".topicmove/journal.json", `{"plan": "move r/a.md -> s/a.md\nmove r/b.md -> t/b.md"}`),
  ]

  with_files(files, "", () => {
    expect run_command("resume docs").stdout.ends_with("\n1 link text updated\n")
    expect_files([
      ("r/", ""),
      ("s/a.md", "[./b.md](../t/b.md)"),
      ("t/b.md", "[../s/a.md](../s/a.md)"),
    ])
  })
}

const one_file: List<(Str, Str)> = [("r/a.png", "a"), ("index.md", "[a](r/a.png)")]

test "and where a file has to be copied" with scenarios {
  set_time_limit(120s)
  with_files(one_file, move_folder, () => {
    main_host().edit_disk(fake => { fake.supports_links = false })
    simulate(() => { _ = run_command("apply docs plan") })
    found = snapshot()
    expect found[reader.followed("index.md", found["index.md"])] == "a"

    _ = run_command("apply docs plan")
    power_loss()
    expect_files([("s/a.png", "a"), ("index.md", "[a](s/a.png)")])
  })
}

// More file operations than moving one file takes.
const operations = 360

test "an edit that's saved to either of a file's paths, at any point, isn't lost" with scenarios {
  set_time_limit(120s)
  with_files(one_file, move_folder, () => {
    match each("linked", "copied", "published") {
      "copied" => main_host().edit_disk(fake => { fake.supports_links = false })
      "published" => put("published.txt", "r/")
      else => {}
    }

    (path, is_in_place) = (Text(each("r/a.png", "s/a.png")), each(false, true))
    outcome = disturb_at_each(operations, _ => machine.save_meanwhile(path, "edited", is_in_place))
    if not outcome.was_disturbed { return }

    if is_unfinished() { _ = run_command("resume docs") }
    expect snapshot().values().has("edited")
  })
}

test "a file isn't lost if its copy is removed while both are there" with scenarios {
  set_time_limit(120s)
  with_files(one_file, move_folder, () => {
    _ = disturb_at_each(operations, _ => if snapshot().values().count(text => text == "a") == 2 {
      main_host().run_function(() => io.remove("docs/s/a.png"))
    })

    if is_unfinished() { expect run_command("resume docs").exit_code == 0 }
    expect_files([("s/a.png", "a"), ("index.md", "[a](s/a.png)")])
  })
}

// Stops the move once every file has its new path, before the references have been rewritten.
fn with_stopped_move(scene: fn()) {
  with_files(
    [("r/a.png", "a"), ("r/b.png", "b"), ("c/index.md", "[a](../r/a.png)")],
    move_folder,
    () => {
      machine.set_mode("docs/c", 0o555)
      expect run_command("apply docs plan").exit_code == 3
      machine.set_mode("docs/c", 0o755)
      scene()
    },
  )
}

const stopped_when_moved: List<(Str, Str)> = [
  ("s/a.png", "a"),
  ("s/b.png", "b"),
  ("c/index.md", "[a](../s/a.png)"),
]

test "what's added to a folder after its move began stays behind" with scenarios {
  with_stopped_move(() => {
    late: List<(Str, Str)> = [("r/late.png", ""), ("r/late.md", "[a](late.png)")]
    for (path, text) in late { put(path, text) }
    expect run_command("resume docs").stdout
      .ends_with("2 other files moved, 0 symbolic links left\n")
    expect_files(stopped_when_moved + late)
  })
}

test "a file that differs from its copy stops the move, until the copy is removed" with scenarios {
  with_stopped_move(() => {
    put("r/a.png", "new")
    stopped = run_command("resume docs")
    expect stopped.exit_code == 3
      and stopped.stderr.starts_with("topicmove: s/a.png already exists")

    scenarios.remove_file("docs/s/a.png")
    expect run_command("resume docs").exit_code == 0
    expect_files(stopped_when_moved + [("s/a.png", "new")])
  })
}

test "abandon lists the files' copies, and the same plan takes them up" with scenarios {
  with_stopped_move(() => {
    put("s/b.png", "c")
    expect run_command("abandon docs").stdout == """
      s/a.png is left as a copy of r/a.png
      s/b.png is left, and may have text that r/b.png doesn't

      """
    put("s/b.png", "b")
    expect run_command("apply docs plan").exit_code == 0
    expect_files(stopped_when_moved)
  })
}
