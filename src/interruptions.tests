// A move that meets a kill, a power loss or a disk error.
import io
import server/scenarios { CommandResult, main_host, power_loss, read_file, run_command }
import ./faults { expect_any_fault_survived, kill_at, kill_at_each }
import ./machine {
  expect_files, is_unfinished, make_disk_like_nfs, read_through_links, set_mode, snapshot,
  with_files,
}
import ./reader
import ./samples {
  labeled_operations, labeled_report, labeled_when_moved, move_folder, one_file, shelf, shelf_with,
  with_labeled,
}

fn expect_topics_survive() {
  first = shelf()
  expect_any_fault_survived("resume docs", labeled_report, labeled_when_moved, () => {
    expect shelf().reads_like(first) and shelf().section("b.md#x") == "@b x"
  })
}

test "after a kill, a power loss or a disk error, the manuals read the same and the move resumes"
    with scenarios {
  with_labeled(() => expect_topics_survive())
}

test "a move of topics survives a kill, a power loss or an error on a disk like NFS"
    with scenarios {
  set_time_limit(120s)
  with_labeled(() => {
    make_disk_like_nfs()
    expect_topics_survive()
  })
}

test "a run that's killed while resuming can be resumed too" with scenarios {
  set_time_limit(120s)
  with_labeled(() => {
    before = shelf()
    _ = kill_at(labeled_operations * each(1..4) / 4)
    expect is_unfinished()

    simulate(() => { _ = run_command("resume docs") })
    expect shelf().reads_like(before)
    if is_unfinished() { expect run_command("resume docs").stdout == labeled_report }
    expect_files(labeled_when_moved)
  })
}

test "what a killed run left unsynced is durable once the move has been resumed" with scenarios {
  set_time_limit(120s)
  with_labeled(() => {
    kill_at_each(labeled_operations)
    if is_unfinished() {
      expect run_command("resume docs").stdout == labeled_report
      power_loss()
      expect_files(labeled_when_moved)
    }
  })
}

test "links in examples and to pages survive a kill, a power loss or a disk error" with scenarios {
  set_time_limit(120s)
  (a, b) = ("@a\n\n[1]<code>[run](b.md#x)</code>\n", "# X\n@b x\n\n[2]<code>[run](a)</code>\n")
  paths = ["m/a.md", "m/b.md", "n/a.md", "n/b.md", "n/a.markdown"]
  files: List<(Str, Str)> = [
    ("m/a.md", a),
    ("m/b.md", b),
    ("n/a.markdown", "@old\n\n[3](a.html)\n\n[4](../m/b#x)\n"),
  ]
  moved: List<(Str, Str)> = [
    ("m/", ""),
    ("n/a.md", a),
    ("n/b.md", b),
    ("n/a.markdown", "@old\n\n[3](a.markdown)\n\n[4](b#x)\n"),
  ]
  printed = """
    manual  references changed
    n                        2
    total                    2
    2 topics moved, 0 sections split off, 0 stubs kept

    """
  with_files(files, "move m/a.md -> n/a.md\nmove m/b.md -> n/b.md\n", () => {
    first = shelf_with(paths)
    expect_any_fault_survived("apply docs plan", printed, moved, () => {
      expect shelf_with(paths).reads_like(first)
    })
  })
}

test "a resumed move updates and counts the same links' texts" with scenarios {
  set_time_limit(120s)
  files: List<(Str, Str)> = [("r/a.md", "# [../b.md](../b.md)"), ("b.md", "[r/a.md](r/a.md#bmd)")]
  with_files(files, "move r/a.md -> s/t/c.md", () => {
    var last = CommandResult {}
    simulate(() => { last = run_command("apply docs plan") })
    if is_unfinished() {
      last = run_command("resume docs")
    } else if snapshot().has("r/a.md") {
      last = run_command("apply docs plan")
    }

    expect last.stdout.ends_with("0 stubs kept\n2 link texts updated\n")
    expect read_file("docs/s/t/c.md") == "# [../../b.md](../../b.md)"
    expect read_file("docs/b.md") == "[s/t/c.md](s/t/c.md#bmd)"
  })
}

// One file has a link to repoint. The other moves back onto its link, and leaves one.
const folder_files: List<(Str, Str)> = [
  ("r/a.md", "[a](i/a.png)\n"),
  ("r/i/a.png", "a"),
  ("r/b.pdf", "b"),
  ("s/b.pdf", "-> ../r/b.pdf"),
  ("link.png", "-> r/i/a.png"),
  ("index.md", "[a](r/i/a.png)\n[a](link.png)\n[b](s/b.pdf)\n![](r/)\n"),
  ("published.txt", "r/b.pdf"),
]

const folder_when_moved: List<(Str, Str)> = [
  ("s/a.md", "[a](i/a.png)\n"),
  ("s/i/a.png", "a"),
  ("r/b.pdf", "-> ../s/b.pdf"),
  ("s/b.pdf", "b"),
  ("link.png", "-> s/i/a.png"),
  ("index.md", "[a](s/i/a.png)\n[a](link.png)\n[b](s/b.pdf)\n![](s/)\n"),
  ("published.txt", "r/b.pdf"),
]

const folder_report = """
  manual  references changed
  .                        2
  s                        0
  total                    2
  1 topic moved, 0 sections split off, 0 stubs kept
  2 other files moved, 1 symbolic link left

  """

// A link's words are the bytes that it has to reach.
fn expect_same_bytes() {
  found = snapshot()
  expect read_through_links("r/b.pdf") == "b"
  for path, text in found {
    for line in text.lines().filter(each => each.starts_with("[")) {
      expect read_through_links(reader.followed(path, line)) == Text(line[1..2])
    }
  }
}

fn expect_folder_survives() {
  expect_any_fault_survived(
    "apply docs plan",
    folder_report,
    folder_when_moved,
    () => expect_same_bytes(),
  )
}

test "after a kill, a power loss or a disk error, files are still reached and the move resumes"
    with scenarios {
  set_time_limit(120s)
  with_files(folder_files, move_folder, () => expect_folder_survives())
}

test "a folder's move survives a kill, a power loss or an error on a disk like NFS" with scenarios {
  set_time_limit(120s)
  with_files(folder_files, move_folder, () => {
    make_disk_like_nfs()
    expect_folder_survives()
  })
}

test "a private folder's move, whose drafts stay in it, survives any fault" with scenarios {
  set_time_limit(120s)
  with_files(folder_files, move_folder, () => {
    set_mode("docs/r", 0o700)
    main_host().run_function(() => io.sync("docs/r"))
    expect_folder_survives()
  })
}

test "a file's move survives any fault on a disk where it has to be copied" with scenarios {
  set_time_limit(120s)
  with_files(one_file, move_folder, () => {
    main_host().edit_disk(fake => { fake.supports_links = false })
    simulate(() => { _ = run_command("apply docs plan") })
    found = snapshot()
    expect found[reader.followed("index.md", found["index.md"])] == "a"

    _ = run_command("apply docs plan")
    power_loss()
    expect_files([("s/a.png", "a"), ("index.md", "[a](s/a.png)")])
  })
}
