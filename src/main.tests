// These tests run the real main on a simulated machine, whose library is the folder docs.
import server/scenarios {
  CommandResult, check_concurrent, main_host, power_loss, read_file, run_command, write_file,
}
import system { FsError }
import ./faults { disturb_at, disturb_at_each, expect_any_fault_survived, kill_at, kill_at_each }
import ./machine { expect_files, is_unfinished, make_disk_like_nfs, mode_of, set_mode, with_files }
import ./reader { Shelf }

fn stub_to(spelling: Str) -> Text {
  "This topic has moved to [A]({spelling}). <!-- forwarding stub -->\n"
}

test "check counts what works" with scenarios {
  with_files(
    [
      ("a/a.md", "# A\n[b](../old.md) [a](#a) ![c](c.png)"),
      ("a/c.png", ""),
      ("old.md", stub_to("a/a.md")),
      (".git/x.md", "[x](y.md)"),
    ],
    "",
    () => {
      expect run_command("check docs")
        == CommandResult { stdout: "2 topics, 3 references, 1 stub, 0 problems\n" }
    },
  )
}

test "check lists what doesn't" with scenarios {
  with_files(
    [
      ("a.md", "[a](#x)\n[b](b.md) `[c](c.md)`"),
      ("b.md", stub_to("c.md")),
      ("d.md", stub_to("d.md")),
    ],
    "",
    () => {
      expect run_command("check docs") == CommandResult {
        exit_code: 1,
        stdout: """
          a.md:1: a.md#x: no such anchor
          a.md:2: b.md: its stub leads nowhere
          b.md:1: c.md: no such topic
          d.md:1: d.md: its stubs form a loop
          3 topics, 2 references, 2 stubs, 4 problems

          """,
      }
    },
  )
}

test "check tries the published addresses" with scenarios {
  with_files([("a/a.md", "# A"), ("published.txt", "a/\nb/\na/a.md#a\na/a.md#b\n")], "", () => {
    expect run_command("check docs").stdout == """
      published.txt: a/a.md#b: no such anchor
      published.txt: b/: no topics there
      1 topic, 0 references, 0 stubs, 2 problems

      """
  })
}

test "a library that can't be read" with scenarios {
  with_files([("a.md", "#\u{0} \u{0}A\u{0}")], "", () => {
    expect run_command("check docs").stderr
      == "topicmove: a.md has NUL bytes. If it's UTF-16, save it as UTF-8\n"
    expect run_command("check other")
      == CommandResult { exit_code: 1, stderr: "topicmove: other: no such file or folder\n" }
    expect run_command("check").exit_code == 2
  })
}

const manuals: List<(Str, Str)> = [
  (
    "radio/setup.md",
    "# Setup\nSee [power](alarms.md#power).\n\n```\n[power](alarms.md#power)\n```\n",
  ),
  (
    "radio/alarms.md",
    "# Alarms\n## Power\nRedo the [setup](setup.md), or see [links](#links).\n## Links\n",
  ),
  ("core/index.md", "[setup](../radio/setup.md#setup) [power](../radio/alarms.md#power)\n"),
  ("published.txt", "radio/setup.md\n"),
]

const orders =
  "move radio/setup.md -> install/radio.md\nsplit radio/alarms.md#power -> power/alarms.md\n"

const report = """
  manual   references changed
  core                      2
  install                   1
  power                     2
  radio                     0
  total                     5
  1 topic moved, 1 section split off, 2 stubs kept

  """

fn with_manuals(scene: fn()) { with_files(manuals, orders, scene) }

fn is_untouched() -> Bool {
  manuals.all(((path, text)) => read_file("docs/{path}") == Text(text))
}

test "a preview lists the writes and changes nothing" with scenarios {
  with_manuals(() => {
    expect run_command("preview docs plan") == CommandResult {
      stdout: """
        create install/radio.md
        create power/alarms.md
        link install/radio.md
        link power/alarms.md
        stub radio/alarms.md
        stub radio/setup.md
        rewrite core/index.md
        retire radio/alarms.md
        {report}
        """,
    }

    expect is_untouched()
  })
}

test "a plan is refused if a published address is mistyped, or a file is in the way"
    with scenarios {
  with_manuals(() => {
    write_file("docs/power", "")
    expect run_command("preview docs plan") == CommandResult {
      exit_code: 1,
      stderr: "topicmove: power isn't a folder, so power/alarms.md can't be created\n",
    }

    write_file("docs/published.txt", "radio/set-up.md")
    expect run_command("preview docs plan").stderr
      == "topicmove: published.txt: radio/set-up.md: no such topic\n"
  })
}

fn expect_moved() {
  expect read_file("docs/core/index.md")
    == "[setup](../install/radio.md#setup) [power](../power/alarms.md#power)\n"
  expect read_file("docs/install/radio.md")
    == "# Setup\nSee [power](../power/alarms.md#power).\n\n```\n[power](alarms.md#power)\n```\n"
  expect read_file("docs/power/alarms.md")
    == "# Power\nRedo the [setup](../install/radio.md), or see [links](../radio/alarms.md#links).\n"
  expect read_file("docs/radio/alarms.md") == "# Alarms\n\n## Links\n"
  expect read_file("docs/radio/setup.md") == """
    This topic has moved to [Setup](../install/radio.md). <!-- forwarding stub -->

    <a id="setup"></a>This section has moved to [Setup](../install/radio.md#setup). <!-- forwarding stub -->

    """
  expect not is_unfinished()
}

test "a plan is carried out" with scenarios {
  with_manuals(() => {
    expect run_command("apply docs plan") == CommandResult { stdout: report }
    expect_moved()
    expect run_command("resume docs")
      == CommandResult { exit_code: 1, stderr: "topicmove: no move is unfinished\n" }
  })
}

test "a plan that's refused leaves no trace" with scenarios {
  with_manuals(() => {
    write_file("plan", "{orders}move core/index.md -> published.txt/index.md")
    expect run_command("apply docs plan").exit_code == 1
    expect is_untouched() and not is_unfinished()
  })
}

test "an empty plan retires the stubs that are no longer published" with scenarios {
  with_manuals(() => {
    expect run_command("apply docs plan").exit_code == 0
    write_file("plan", "")
    expect run_command("apply docs plan").stdout.ends_with("2 stubs kept\n")
    write_file("docs/published.txt", "")
    expect run_command("apply docs plan").stdout.ends_with("0 stubs kept\n")
    expect read_file("docs/radio/setup.md") is none
  })
}

const install_and_remove = "# Install\n\nMount the radio.\n\n# Remove\n\nCut the power.\n"
const split_install = "split radio/setup.md#install -> radio/install.md\n"

// Another manual links to the topic radio/setup.md, and names no section.
fn with_setup(text: Str, plan_text: Str, scene: fn()) {
  index = "[How to install](../radio/setup.md)\n"
  with_files([("radio/setup.md", text), ("core/index.md", index)], plan_text, scene)
}

fn expect_opening_refused() {
  before = main_host().edit_disk(fake => (copy fake.files, copy fake.folders))
  expect run_command(each("apply docs plan", "preview docs plan")) == CommandResult {
    exit_code: 1,
    stderr: "topicmove: radio/setup.md#install opens its topic, so a link to radio/setup.md may mean either. `move` the topic and split off its other sections instead\n",
  }

  expect main_host().edit_disk(fake => (copy fake.files, copy fake.folders)) == before
}

test "a split at a topic's opening heading is refused, whatever else the plan does" with scenarios {
  text = each(install_and_remove, "Install\n=======\n\nMount the radio.\n\n## Remove\n")
  other_order = each(
    "",
    "split radio/setup.md#remove -> radio/remove.md\n",
    "move radio/setup.md -> radio/rest.md\n",
  )

  with_setup(text, "{other_order}{split_install}", () => {
    expect_opening_refused()
    expect run_command("check docs")
      == CommandResult { stdout: "2 topics, 1 reference, 0 stubs, 0 problems\n" }
  })
}

test "it's refused below what a reader doesn't see, and when nothing refers to the topic"
    with scenarios {
  text = """
    ---
    product: 5G
    ---

    <!-- Owner: radio team -->

    [home]: ../core/index.md

    <a id="mount"></a>

    ## Install

    See [home].

    ## Remove

    Cut the power.

    """
  with_setup(text, split_install, () => {
    write_file("docs/core/index.md", "# Index\n")
    expect_opening_refused()
  })
}

test "the topic can be moved instead, and its other sections split off" with scenarios {
  instead =
    "move radio/setup.md -> radio/install.md\nsplit radio/setup.md#remove -> radio/remove.md\n"
  with_setup(install_and_remove, instead, () => {
    expect append("core/index.md", "[How to remove](../radio/setup.md#remove)\n")
    expect run_command("apply docs plan") == CommandResult {
      stdout: """
        manual  references changed
        core                     2
        radio                    0
        total                    2
        1 topic moved, 1 section split off, 0 stubs kept

        """,
    }

    expect read_file("docs/core/index.md")
      == "[How to install](../radio/install.md)\n[How to remove](../radio/remove.md#remove)\n"
  })
}

test "a first heading can be split off from below a sentence or an image" with scenarios {
  (above, link, count) = each(
    ("Read this first.", "[Install](../radio/setup.md#install)\n", 1),
    ("![The rack](rack.png)", "", 0),
  )

  with_setup("{above}\n\n{install_and_remove}", split_install, () => {
    expect append("core/index.md", link)
    expect run_command("apply docs plan") == CommandResult {
      stdout: """
        manual  references changed
        core                     {count}
        radio                    0
        total                    {count}
        0 topics moved, 1 section split off, 0 stubs kept

        """,
    }

    expect read_file("docs/radio/setup.md") == "{above}\n\n# Remove\n\nCut the power.\n"
  })
}

test "a private topic stays private when it moves back onto its stub" with scenarios {
  with_files([("a.md", stub_to("b.md")), ("b.md", "# A\n")], "move b.md -> a.md", () => {
    set_mode("docs/b.md", 0o600)
    expect run_command("apply docs plan").exit_code == 0
    expect mode_of("docs/a.md") == 0o600
  })
}

test "whichever stages write it, a topic has the permissions of the one that its text came from"
    with scenarios {
  with_files([("a.md", "# A\n\n[b](b.md)\n\n## X\n"), ("b.md", "# B\n\n[x](a.md#x)\n")], "", () => {
    (a_mode, b_mode) = each((0o600, 0o664), (0o444, 0o640))
    set_mode("docs/a.md", a_mode)
    set_mode("docs/b.md", b_mode)
    if each(false, true) { write_file("docs/n.md", stub_to("a.md")) }
    write_file("plan", "move a.md -> n.md\nsplit a.md#x -> x.md\n{each("", "move b.md -> m.md")}")

    expect run_command("apply docs plan").exit_code == 0
    expect mode_of("docs/n.md") == a_mode and mode_of("docs/x.md") == a_mode
    expect (mode_of("docs/m.md") else mode_of("docs/b.md")) == b_mode
  })
}

fn stopped_by(message: Str) -> CommandResult {
  CommandResult {
    exit_code: 3,
    stderr: "topicmove: {message}\nThe move is unfinished. Use `resume` to go on, or `abandon` to give it up.\n",
  }
}

test "a topic in a manual that can't be written is named, and the move resumes once it can"
    with scenarios {
  with_setup(install_and_remove, "move radio/setup.md -> radio/install.md", () => {
    set_mode("docs/core", 0o555)
    expect run_command("apply docs plan")
      == stopped_by("can't replace core/index.md: access is denied")

    set_mode("docs/core", 0o755)
    expect run_command("resume docs").exit_code == 0
    expect read_file("docs/core/index.md") == "[How to install](../radio/install.md)\n"
    expect read_file("docs/radio/setup.md") is none
  })
}

test "a run that can't save its journal doesn't say that a move is unfinished" with scenarios {
  with_manuals(() => {
    if each(true, false) {
      set_mode("docs", 0o555)
    } else {
      main_host().edit_disk(fake => { fake.free_bytes = 0 })
    }

    ended = run_command("apply docs plan")
    expect ended.exit_code == 1 and not ended.stderr.contains("unfinished")
    expect is_untouched() and not is_unfinished()
  })
}

test "a destination whose name is too long is named" with scenarios {
  path = "new/{"y".repeat(300)}.md"
  with_setup(install_and_remove, "move radio/setup.md -> {path}", () => {
    expect run_command("apply docs plan")
      == stopped_by("can't create {path}: the path or the operation is invalid")
  })
}

// In each stage, a topic that can be written comes before one in another manual.
fn with_two_moves(destination: Str, scene: fn()) {
  with_files(
    [
      ("a/a.md", "# A\n"),
      ("a/index.md", "[b](../b/b.md)\n"),
      ("b/b.md", "# B\n{"Text.\n".repeat(1000)}"),
      ("core/index.md", "[a](../a/a.md)\n"),
      ("new/other.md", ""),
      ("old/old.md", stub_to("../new/other.md")),
    ],
    "move a/a.md -> a/moved.md\nmove b/b.md -> {destination}\n",
    scene,
  )
}

fn expect_two_moves_resumed() {
  expect run_command("resume docs").stdout
    .ends_with("2 topics moved, 0 sections split off, 0 stubs kept\n")
  expect run_command("check docs").stdout == "5 topics, 2 references, 0 stubs, 0 problems\n"
}

test "whichever stage is denied a manual, the topic there is named" with scenarios {
  (destination, manual, failure) = each(
    ("new/b.md", "new", "create new/b.md"),
    ("new/c/d/b.md", "new", "create new/c/d/b.md: docs/new/c/d"),
    ("new/b.md", "b", "replace b/b.md"),
    ("new/b.md", "core", "replace core/index.md"),
    ("new/b.md", "old", "remove old/old.md"),
  )

  with_two_moves(destination, () => {
    set_mode("docs/{manual}", 0o555)
    expect run_command("apply docs plan") == stopped_by("can't {failure}: access is denied")
    set_mode("docs/{manual}", 0o755)
    expect_two_moves_resumed()
  })
}

test "a topic that doesn't fit on the disk is named" with scenarios {
  with_two_moves("new/b.md", () => {
    room = main_host().edit_disk(fake => replace(edit fake.free_bytes, 5000))
    expect run_command("apply docs plan") == stopped_by("can't create new/b.md: {FsError.full}")
    main_host().edit_disk(fake => { fake.free_bytes = room })
    expect_two_moves_resumed()
  })
}

test "a name that's found to be too long before the move starts is named too" with scenarios {
  long = "y".repeat(300)
  (path, detail) = each(("new/{long}.md", Text("")), ("{long}/b.md", ": docs/{long}"))
  with_two_moves(path, () => {
    expect run_command(each("apply docs plan", "preview docs plan")) == CommandResult {
      exit_code: 1,
      stderr: "topicmove: can't create {path}{detail}: the path or the operation is invalid\n",
    }
  })
}

// Each section has a label, such as `@a x`, by which the model reader knows it. The plan needs
// every stage.
const labeled: List<(Str, Str)> = [
  ("a.md", "@a\n\n# X\n@a x\n\n[1](b.md#x-1)\n"),
  ("b.md", "@b\n\n# X\n@b x\n\n[2](a.md#x)\n\n[3](#x-1)\n\n# X\n@b x 1\n"),
  ("m/c.md", "@c\n\n[4](../a.md)\n\n[5](../b.md#x)\n"),
  ("published.txt", "b.md#x\n"),
]

fn with_labeled(scene: fn()) {
  with_files(labeled, "move a.md -> n/d.md\nsplit b.md#x -> m/e.md\n", scene)
}

fn shelf() -> Shelf { shelf_with(["a.md", "b.md", "m/c.md", "n/d.md", "m/e.md"]) }

fn shelf_with(paths: [Str]) -> Shelf {
  var files = Map<Text, Text>()
  for path in paths {
    if read_file("docs/{path}") is some(text) { files[path] = text }
  }

  Shelf { files }
}

const labeled_when_moved: List<(Str, Str)> = [
  (
    "b.md",
    "@b\n\n<a id=\"x\"></a>This section has moved to [X](m/e.md#x). <!-- forwarding stub -->\n\n# X \{#x-1}\n@b x 1\n",
  ),
  ("m/c.md", "@c\n\n[4](../n/d.md)\n\n[5](e.md#x)\n"),
  ("n/d.md", "@a\n\n# X\n@a x\n\n[1](../b.md#x-1)\n"),
  ("m/e.md", "# X\n@b x\n\n[2](../n/d.md#x)\n\n[3](../b.md#x-1)\n"),
  ("published.txt", "b.md#x\n"),
]

const labeled_report = """
  manual  references changed
  .                        0
  m                        4
  n                        1
  total                    5
  1 topic moved, 1 section split off, 1 stub kept

  """

fn expect_topics_survive() {
  first = shelf()
  expect_any_fault_survived("resume docs", labeled_report, labeled_when_moved, () => {
    expect shelf().reads_like(first) and shelf().section("b.md#x") == "@b x"
  })
}

test "after a kill, a power loss or a disk error, the manuals read the same and the move resumes"
    with scenarios {
  with_labeled(() => expect_topics_survive())
}

test "that holds on a disk like NFS too" with scenarios {
  set_time_limit(120s)
  with_labeled(() => {
    make_disk_like_nfs()
    expect_topics_survive()
  })
}

// More file operations than a whole run makes.
const operations = 420

test "a run that's killed while resuming can be resumed too" with scenarios {
  set_time_limit(120s)
  with_labeled(() => {
    before = shelf()
    _ = kill_at(operations * each(1..4) / 4)
    expect is_unfinished()

    simulate(() => { _ = run_command("resume docs") })
    expect shelf().reads_like(before)
    if is_unfinished() { expect run_command("resume docs").stdout == labeled_report }
    expect_files(labeled_when_moved)
  })
}

test "what a killed run left unsynced is durable once the move has been resumed" with scenarios {
  set_time_limit(120s)
  with_labeled(() => {
    kill_at_each(operations)
    if is_unfinished() {
      expect run_command("resume docs").stdout == labeled_report
      power_loss()
      expect_files(labeled_when_moved)
    }
  })
}

test "two runs at once don't mix" with scenarios {
  with_labeled(() => {
    check_concurrent("apply docs plan", each("apply docs plan", "check docs"), busy: [
      "another run",
    ])
  })
}

fn append(path: Str, text: Str) -> Bool {
  had = read_file("docs/{path}") else return false
  write_file("docs/{path}", had + text)
  true
}

test "an edit that's saved at any point in a run isn't lost" with scenarios {
  set_time_limit(120s)
  with_labeled(() => {
    path = Text(each("a.md", "b.md", "m/c.md", "n/d.md"))
    _ = disturb_at_each(operations, _ => if append(path, "\nA note.\n") {
      write_file("edited", "")
    })

    if is_unfinished() { _ = run_command("resume docs") }
    expect shelf().files.any((_, text) => text.contains("A note."))
      == (read_file("edited") is not none)
  })
}

test "on a disk like NFS, an edit is only lost between the last look at its topic and the rename"
    with scenarios {
  set_time_limit(120s)
  with_setup(install_and_remove, "move radio/setup.md -> radio/install.md", () => {
    make_disk_like_nfs()
    (old_link, new_link) = ("[a](../radio/setup.md)\n", "[a](../radio/install.md)\n")
    var lost_at = List<Int>(), renamed_at = 0
    for operation in 1..=operations {
      write_file("docs/core/index.md", old_link)
      write_file("docs/radio/setup.md", install_and_remove)
      _ = disturb_at(operation, _ => {
        write_file("seen", read_file("docs/core/index.md") else "")
        expect append("core/index.md", "A note.\n")
      })

      seen = read_file("seen") else break
      expect operation < operations
      if seen == old_link { renamed_at = operation }
      if is_unfinished() { expect run_command("resume docs").exit_code == 0 }
      index = read_file("docs/core/index.md")
      if index == Text(new_link) {
        lost_at.push(operation)
      } else {
        expect index == "{new_link}A note.\n"
      }

      for path in ["seen", "docs/radio/install.md"] { scenarios.remove_file(path) }
    }

    // Finishing that look and starting the rename take five file operations.
    expect lost_at == List.filled_by(5, i => renamed_at - 4 + i)
  })
}

test "a file that someone saves at a destination is never overwritten" with scenarios {
  set_time_limit(120s)
  with_setup(install_and_remove, "move radio/setup.md -> radio/install.md", () => {
    if each(false, true) { make_disk_like_nfs() }
    ended = disturb_at_each(operations, _ => if read_file("docs/radio/install.md") is none {
      write_file("docs/radio/install.md", "Mine.\n")
      write_file("saved", "")
    }).ended

    if read_file("saved") is none {
      expect ended.exit_code == 0
    } else {
      expect ended.exit_code == if is_unfinished() { 3 } else { 1 }
      expect ended.stderr.contains("radio/install.md")
      expect read_file("docs/radio/install.md") == "Mine.\n"
      expect read_file("docs/radio/setup.md") == Text(install_and_remove)
    }
  })
}

// Runs the plan until it has written `path`.
fn kill_once_written(path: Str) {
  before = read_file("docs/{path}")
  for operation in 1..operations {
    _ = kill_at(operation)
    if read_file("docs/{path}") != before { return }
  }

  panic("{path} was never written")
}

test "a reference that's added during a move is rewritten before its stub is retired"
    with scenarios {
  with_labeled(() => {
    _ = disturb_at_each(operations, _ => if shelf().files.get("m/c.md") == Text(labeled[2].1) {
      write_file("docs/late.md", "[6](a.md#x)")
    })

    expect read_file("docs/late.md") is none | some("[6](n/d.md#x)")
  })
}

test "a topic that's edited after it was copied stops the move, until the copy is removed"
    with scenarios {
  with_labeled(() => {
    kill_once_written("n/d.md")
    expect append("a.md", "\nA note.\n")
    stopped = run_command("resume docs")
    expect stopped.exit_code == 3 and stopped.stderr.starts_with("topicmove: n/d.md already exists")

    scenarios.remove_file("docs/n/d.md")
    expect run_command("resume docs") == CommandResult { stdout: labeled_report }
    expect read_file("docs/n/d.md") == "@a\n\n# X\n@a x\n\n[1](../b.md#x-1)\n\nA note.\n"
  })
}

test "an address that's published during a move stops it if it's mistyped" with scenarios {
  with_labeled(() => {
    kill_once_written("n/d.md")
    write_file("docs/published.txt", "aa.md\n")
    expect run_command("resume docs") == stopped_by("published.txt: aa.md: no such topic")

    write_file("docs/published.txt", "a.md\n")
    expect run_command("resume docs").exit_code == 0
    expect shelf().section("a.md#x") == "@a x"
  })
}

test "a journal that's damaged stops the move, and nothing is written" with scenarios {
  with_labeled(() => {
    kill_once_written("n/d.md")
    before = shelf()
    write_file("docs/.topicmove/journal.json", "\{")
    stopped = run_command(each("resume docs", "apply docs plan"))
    expect stopped.exit_code == 1 and stopped.stderr.contains("journal.json can't be read")
    expect shelf() == before
  })
}

test "abandon doesn't call a topic a copy once someone has written in it" with scenarios {
  with_labeled(() => {
    kill_once_written("n/d.md")
    expect append("n/d.md", "\nA note.\n")
    expect run_command("abandon docs")
      == CommandResult { stdout: "n/d.md is left, and may have text that a.md doesn't\n" }
  })
}

test "removing whatever abandon calls a copy loses nobody's text" with scenarios {
  set_time_limit(120s)
  with_labeled(() => {
    kill_once_written(each("n/d.md", "m/e.md", "a.md"))
    path = each("a.md", "b.md", "n/d.md", "m/e.md")
    match each("append", "replace", "remove") {
      "append" => _ = append(path, "\nA note.\n")
      "replace" => write_file("docs/{path}", "@mine\n")
      else => if shelf().files.has(path) { scenarios.remove_file("docs/{path}") }
    }

    before = shelf().words()
    abandoned = run_command("abandon docs")
    expect abandoned.exit_code == 0
    for line in abandoned.stdout.lines() {
      if line.cut_text(" is left as a copy") is (name, some(_)) {
        scenarios.remove_file("docs/{name}")
      }
    }

    expect shelf().words() == before
  })
}

// The lines that are neither headings, references nor stubs.
fn Shelf.words(self) -> Set<Text> {
  lines = @files.values().join("\n").lines().map(line => Text(line))
  Set.of(lines.filter(line => line.starts_with("@") or line == "A note."))
}

test "another plan has to wait until the move is finished or abandoned" with scenarios {
  with_labeled(() => {
    before = shelf()
    kill_once_written("n/d.md")
    write_file("other", "move m/c.md -> c.md")
    expect run_command(each("apply docs other", "preview docs other")).exit_code == 3
    expect run_command("abandon docs")
      == CommandResult { stdout: "n/d.md is left as a copy of a.md\n" }
    expect shelf().reads_like(before)
    expect run_command("apply docs other").exit_code == 0
  })
}

const setup = "# Setup\n\nMount the radio.\n\n## Power\n\nUse 48 V.\n"
const move_setup = "move radio/setup.md -> install/radio.md\n"

// The library has radio/setup.md, and this text in core/index.md.
fn with_index(index: Str, plan_text: Str, scene: fn()) {
  with_files([("radio/setup.md", setup), ("core/index.md", index)], plan_text, scene)
}

test "links in notes follow a move, and examples in notes don't" with scenarios {
  index = """
    # Index

    !!! warning "Mains"

        See [power](@#power), and not `[a](../radio/setup.md)`.

        ```
        [b](../radio/setup.md)
        ```

            [c](../radio/setup.md)

        ??? tip

            Read the [setup](@).

    === "Linux"

        Do the [setup](@#setup).

    1. Mount it.

        ???+ note

            Check the [power](@#power).

    An example:

        [d](../radio/setup.md)

    """
  with_index(index.replace("@", "../radio/setup.md"), move_setup, () => {
    expect run_command("apply docs plan") == CommandResult {
      stdout: """
        manual   references changed
        core                      4
        install                   0
        total                     4
        1 topic moved, 0 sections split off, 0 stubs kept

        """,
    }

    expect read_file("docs/core/index.md") == index.replace("@", "../install/radio.md")
    expect run_command("check docs")
      == CommandResult { stdout: "2 topics, 4 references, 0 stubs, 0 problems\n" }
  })
}

test "links to a page's address follow a move and a split, unless a file has that name"
    with scenarios {
  index = "# Index\n\n[Power](../radio/setup.html#power), [setup](../radio/setup), [alarms](../radio/alarms.html).\n"
  others =
    "split radio/setup.md#power -> install/power.md\nmove radio/alarms.md -> install/alarms.md\n"
  with_index(index, move_setup + others, () => {
    write_file("docs/radio/alarms.md", "# Alarms\n")
    write_file("docs/radio/alarms.html", "<p>Written by hand.</p>\n")
    expect run_command("apply docs plan") == CommandResult {
      stdout: """
        manual   references changed
        core                      2
        install                   0
        total                     2
        2 topics moved, 1 section split off, 0 stubs kept

        """,
    }

    expect read_file("docs/core/index.md")
      == "# Index\n\n[Power](../install/power.html#power), [setup](../install/radio), [alarms](../radio/alarms.html).\n"
    expect run_command("check docs")
      == CommandResult { stdout: "4 topics, 3 references, 0 stubs, 0 problems\n" }
  })
}

test "a link to a page keeps its form, unless that would name something else" with scenarios {
  (ending, kept) = (each(".html", ""), each(".md", ".markdown"))
  (beside, is_in_the_way) = each(
    (Text("radio{ending}"), true),
    (Text("radio.md"), true),
    (Text("radio.markdown"), false),
    (Text("radio{ending}/rack.png"), false),
  )

  if beside == "radio{kept}" { return }
  plan_text = "move radio/setup.md -> install/radio{kept}"
  with_index("[a](../radio/setup{ending}?v=2#power) [b](../radio/setup/)", plan_text, () => {
    write_file("docs/install/{beside}", "# Power\n")
    write_file("docs/radio/setup/rack.png", "")
    expect run_command("apply docs plan").exit_code == 0
    expect read_file("docs/core/index.md")
      == "[a](../install/radio{if is_in_the_way { kept } else { ending }}?v=2#power) [b](../radio/setup/)"
  })
}

test "a link in an HTML example keeps its stubs, until the first run after it's gone"
    with scenarios {
  index = """
    # Index

    <pre>run <a href="../radio/setup.md#power">power</a></pre>

    See the [setup](@).

    ```
    <a href="../radio/setup.md#setup">setup</a>
    ```

    """
  with_index(index.replace("@", "../radio/setup.md"), move_setup, () => {
    expect run_command("apply docs plan") == CommandResult {
      stdout: """
        manual   references changed
        core                      1
        install                   0
        radio                     0
        total                     1
        1 topic moved, 0 sections split off, 2 stubs kept

        """,
    }

    expect read_file("docs/core/index.md") == index.replace("@", "../install/radio.md")
    expect run_command("check docs").stdout == "3 topics, 2 references, 2 stubs, 0 problems\n"

    write_file("plan", "")
    expect run_command("apply docs plan").stdout.ends_with("2 stubs kept\n")
    write_file("docs/core/index.md", "# Index\n")
    expect run_command("apply docs plan").stdout.ends_with("0 stubs kept\n")
    expect read_file("docs/radio/setup.md") is none
  })
}

test "a plan that would take such a link out of reach of its section is refused" with scenarios {
  index = "# Index\n\nType <code><a href=\"../radio/setup.md#power\">power</a></code>.\n"
  with_index(index, "move core/index.md -> core/start/index.md\n", () => {
    before = main_host().edit_disk(fake => (copy fake.files, copy fake.folders))
    expect run_command(each("apply docs plan", "preview docs plan")) == CommandResult {
      exit_code: 1,
      stderr: "topicmove: core/index.md:3: a link in an example can't be rewritten, and this one wouldn't reach radio/setup.md#power from core/start/index.md\n",
    }

    expect main_host().edit_disk(fake => (copy fake.files, copy fake.folders)) == before
  })
}

test "check tries links in notes, in HTML examples and to pages" with scenarios {
  index = """
    # Index

    !!! note

        See the [fans](../radio/setup.md#fans).

    <pre>run <a href="../radio/reset.md">reset</a></pre>

    [Power](../radio/setup.html#power)

    """
  with_index(index, "", () => {
    expect run_command("check docs") == CommandResult {
      exit_code: 1,
      stdout: """
        core/index.md:5: radio/setup.md#fans: no such anchor
        core/index.md:7: radio/reset.md: no such topic
        2 topics, 3 references, 0 stubs, 2 problems

        """,
    }
  })
}

test "a placeholder in a path stays as it's written when its topic moves" with scenarios {
  text = "# Setup\n\n![Rack](@img/\{\{lang}}/a.png) [Home](\{\{base}}/index.html)\n\n!!! note\n\n    ![Fan](@img/$\{LANG}/fan.png)\n"
  with_files([("radio/setup.md", text.replace("@", ""))], move_setup, () => {
    expect run_command("apply docs plan") == CommandResult {
      stdout: """
        manual   references changed
        install                   2
        total                     2
        1 topic moved, 0 sections split off, 0 stubs kept

        """,
    }

    expect read_file("docs/install/radio.md") == text.replace("@", "../radio/")
  })
}

test "links in examples and to pages survive a kill, a power loss or a disk error" with scenarios {
  set_time_limit(120s)
  (a, b) = ("@a\n\n[1]<code>[run](b.md#x)</code>\n", "# X\n@b x\n\n[2]<code>[run](a)</code>\n")
  paths = ["m/a.md", "m/b.md", "n/a.md", "n/b.md", "n/a.markdown"]
  files: List<(Str, Str)> = [
    ("m/a.md", a),
    ("m/b.md", b),
    ("n/a.markdown", "@old\n\n[3](a.html)\n\n[4](../m/b#x)\n"),
  ]
  moved: List<(Str, Str)> = [
    ("m/", ""),
    ("n/a.md", a),
    ("n/b.md", b),
    ("n/a.markdown", "@old\n\n[3](a.markdown)\n\n[4](b#x)\n"),
  ]
  printed = """
    manual  references changed
    n                        2
    total                    2
    2 topics moved, 0 sections split off, 0 stubs kept

    """
  with_files(files, "move m/a.md -> n/a.md\nmove m/b.md -> n/b.md\n", () => {
    first = shelf_with(paths)
    expect_any_fault_survived("apply docs plan", printed, moved, () => {
      expect shelf_with(paths).reads_like(first)
    })
  })
}

test "links below front matter that ends in dots follow a move, and examples there don't"
    with scenarios {
  index = "---\ntitle: Index\n...\n\n# Index\n\nSee [the setup](@).\n\n---\n\nThe end.\n"
  help = """
    ---
    title: Help
    ...{" "}

    ```yaml
    ---
    help: "[the setup](../radio/setup.md)"
    top: "[the top](../radio/setup.md#setup)"
    more: "[power](../radio/setup.md#power)"
    ```

    See [the setup](@).

    """
  with_index(index.replace("@", "../radio/setup.md"), move_setup, () => {
    write_file("docs/ops/help.md", help.replace("@", "../radio/setup.md"))
    expect run_command("apply docs plan") == CommandResult {
      stdout: """
        manual   references changed
        core                      1
        install                   0
        ops                       1
        total                     2
        1 topic moved, 0 sections split off, 0 stubs kept

        """,
    }

    expect read_file("docs/core/index.md") == index.replace("@", "../install/radio.md")
    expect read_file("docs/ops/help.md") == help.replace("@", "../install/radio.md")
    expect run_command("check docs").stdout == "3 topics, 2 references, 0 stubs, 0 problems\n"
  })
}

test "a space after front matter's first line doesn't let the opening heading be split off"
    with scenarios {
  with_files(
    [("radio/setup.md", "--- \ntitle: Setup\n---\n\n{setup}")],
    "split radio/setup.md#setup -> radio/fitting.md\n",
    () => machine.expect_refused("opens"),
  )
}

test "Markdown links in marked HTML follow a move, and examples there don't" with scenarios {
  topic = """
    # Setup

    <figure markdown="span">
        ![Rack](@)\{ width="300" }
        <figcaption>The rack</figcaption>
    </figure>

    <div>
    ![Rack](rack.png)
    </div>

    <div markdown="0">
    ![Rack](rack.png)
    </div>

    ## Power

    Switch it on.

    """
  index = """
    # Index

    <div class="grid" markdown>
    See [power](@#power), written `[power](../radio/setup.md#power)`.
    ~~~
    [power](../radio/setup.md#power)
    ~~~
    </div>
    [not a link](../radio/setup.md)

    """
  with_index(index.replace("@", "../radio/setup.md"), move_setup, () => {
    write_file("docs/radio/setup.md", topic.replace("@", "rack.png"))
    write_file("docs/radio/rack.png", "rack\n")
    expect run_command("apply docs plan") == CommandResult {
      stdout: """
        manual   references changed
        core                      1
        install                   1
        total                     2
        1 topic moved, 0 sections split off, 0 stubs kept

        """,
    }

    expect read_file("docs/core/index.md") == index.replace("@", "../install/radio.md")
    expect read_file("docs/install/radio.md") == topic.replace("@", "../radio/rack.png")
    expect run_command("check docs").stdout == "2 topics, 2 references, 0 stubs, 0 problems\n"
  })
}

test "check tries an image in marked HTML" with scenarios {
  topic = "# Setup\n\n<figure markdown=\"1\">\n  ![Rack](rack.png)\n</figure>\n"
  with_files([("radio/setup.md", topic)], "", () => {
    expect run_command("check docs") == CommandResult {
      exit_code: 1,
      stdout: """
        radio/setup.md:4: radio/rack.png: no such file
        1 topic, 1 reference, 0 stubs, 1 problem

        """,
    }
  })
}
