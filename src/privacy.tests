// Who can read what, while a move is unfinished and afterwards.
import file_details
import io
import system
import server/scenarios { main_host, power_loss, run_command, write_file }
import ./addresses
import ./faults
import ./machine { is_unfinished, mode_of, set_mode, snapshot, with_files }
import ./samples { stub_to }

// The bits of a mode that apply to a stranger.
const stranger = 0o007

// Whether such a reader can get at a file with these words, by any name and wherever it is.
fn can_read(reader: Int, words: Str, except: Str = "") -> Bool {
  (wanted, excepted) = (Text(words), Text(except))
  main_host().run_function(() => {
    docs = io.Folder.open_to_read("docs")
    for entry in docs.walk(enter: _ => true) {
      if entry.stat.kind is not :file or not docs.read_text(entry.name).contains(wanted) {
        continue
      }

      var is_allowed = entry.name != excepted and allows(docs, entry.name, reader & 0o444)
      for folder in addresses.folders_above(entry.name) {
        if not allows(docs, folder, reader & 0o111) { is_allowed = false }
      }

      if is_allowed { return true }
    }

    false
  })
}

fn allows(docs: io.Folder, path: Str, right: Int) -> Bool {
  file_details.metadata_in(docs, path) is some(found) and (found.mode & right) != 0
}

test "a stopped move doesn't expose a topic that's in a private folder" with scenarios {
  link = "[a](../radio/setup.md)"
  files: List<(Str, Str)> = [
    ("radio/setup.md", ""),
    ("core/i.md", link),
    ("secret/keys.md", "PIN [a](../radio/setup.md)"),
  ]
  with_files(files, "move radio/setup.md -> install/radio.md", () => {
    set_mode("docs/secret", 0o700)
    set_mode("docs/core", 0o555)
    expect run_command("apply docs plan").exit_code == 3
    expect can_read(stranger, link) and not can_read(stranger, "PIN")
  })
}

const group_member = 0o070

// More file operations than any of these moves takes.
const operations = 560

// Kills the move at each file operation in turn. Resuming or abandoning it has to leave no drafts.
fn at_every_step(files: [(Str, Str)], plan: Str, prepare: fn(), check: fn()) {
  with_files(files, plan, () => {
    prepare()
    main_host().run_function(() => io.sync_tree("docs"))
    faults.kill_at_each(operations)
    check()
    if is_unfinished() {
      expect run_command("{each("resume", "abandon")} docs").exit_code == 0
    }

    power_loss()
    check()
    expect not snapshot().keys().any(path => addresses.is_hidden(path))
  })
}

test "at no step of any kind of move do its working files show what a folder keeps private"
    with scenarios {
  set_time_limit(120s)
  files: List<(Str, Str)> = [
    ("a.md", ""),
    ("s/t/k.md", "PIN [a](../../a.md)\n\n# X\n\nPIN\n"),
    ("s/k.png", "PIN"),
    ("s/p.png", "PIN"),
    ("published.txt", "s/p.png"),
  ]

  // The last two make one file public on purpose.
  (plan, public) = each(
    ("move a.md -> b.md", ""),
    ("move s/t/k.md -> s/k.md", ""),
    ("move s/p.png -> s/t/p.png", ""),
    ("move s/k.png -> k.png", "k.png"),
    ("split s/t/k.md#x -> x.md", "x.md"),
  )

  (mode, reader) = if plan.contains("png") { (0o705, group_member) } else { (0o750, stranger) }
  at_every_step(
    files,
    plan,
    () => set_mode("docs/s", mode),
    () => { expect not can_read(reader, "PIN", except: public) },
  )
}

test "a private folder stays private when it's renamed" with scenarios {
  with_files([("radio/a.md", ""), ("radio/drafts/b.md", "PIN")], "move radio/ -> ran/", () => {
    main_host().run_function(() => file_details.chown("docs/radio", none, 50))
    set_mode("docs/radio", 0o2770)
    set_mode("docs/radio/drafts", 0o700)
    expect run_command("apply docs plan").exit_code == 0
    expect mode_of("docs/ran") == 0o2770 and mode_of("docs/ran/drafts") == 0o700
    expect main_host().run_function(() => file_details.metadata("docs/ran", follow: false))?.group
      == 50
  })
}

// Each folder's old path, its new one and its mode.
const renamed: List<(Text, Text, Int)> = [
  ("r", "m/n", 0o2750),
  ("r/d", "m/n/d", 0o1711),
  ("r/i", "i", 0o700),
]

const renamed_files: List<(Str, Str)> = [("r/d/a.md", "PIN"), ("r/i/a.png", "PIN")]
const renaming = "move r/ -> m/n/\nmove r/i/ -> i/"

fn set_old_modes() {
  for (from, _, mode) in renamed { set_mode(system.any_path("docs/{from}"), mode) }
  main_host().run_function(() => io.sync_tree("docs"))
}

fn expect_modes_kept() {
  expect not can_read(stranger, "PIN")
  for (from, to, mode) in renamed {
    expect (mode_of(system.any_path("docs/{to}")) else mode_of(system.any_path("docs/{from}")))
      == mode
  }
}

test "a new folder has the old one's mode for as long as it's there" with scenarios {
  set_time_limit(120s)
  at_every_step(renamed_files, renaming, () => set_old_modes(), () => expect_modes_kept())
}

test "a new folder has the old one's mode through power losses and disk errors, on any disk"
    with scenarios {
  set_time_limit(120s)
  with_files(renamed_files, renaming, () => {
    set_old_modes()
    if each(false, true) { machine.make_disk_like_nfs() }
    simulate(() => { _ = run_command("apply docs plan") })
    expect_modes_kept()

    _ = run_command("apply docs plan")
    power_loss()
    expect_modes_kept()
    machine.expect_files([("m/n/d/a.md", "PIN"), ("i/a.png", "PIN")])
  })
}

const two_manuals: List<(Str, Str)> = [
  ("a/i/a.png", ""),
  ("a/e/", ""),
  ("b/i/b.png", ""),
  ("b/e/b.md", ""),
]

const merging = "move a/ -> n/\nmove b/ -> n/"

test "folders that differ can't be merged into a new one, but can into one that exists"
    with scenarios {
  with_files(two_manuals, merging, () => {
    below = each("", "/i")
    odd = "docs/{each("a", "b")}{below}"
    if each(true, false) {
      set_mode(system.any_path(odd), 0o2755)
    } else {
      main_host().run_function(() => file_details.chown(system.any_path(odd), none, 50))
    }

    machine.expect_refused("a{below}/ and b{below}/ have different permissions")
    machine.put("n{below}/", "")
    set_mode(system.any_path("docs/n{below}"), 0o711)
    expect run_command("apply docs plan").exit_code == 0
    expect mode_of(system.any_path("docs/n{below}")) == 0o711
  })
}

test "an empty folder's mode only counts if no other folder goes to the same place" with scenarios {
  (plan, mode) = each((merging, 0o755), ("move a/ -> n/\nmove b/e/b.md -> n/e/b.md", 0o700))
  with_files(two_manuals, plan, () => {
    set_mode("docs/a/e", 0o700)
    expect run_command("apply docs plan").exit_code == 0
    expect mode_of("docs/n/e") == mode
  })
}

test "a read-only folder's new one is filled, and then made read-only, even by a resumed run"
    with scenarios {
  with_files([("r/d/a.md", ""), ("published.txt", "r/")], "move r/ -> n/", () => {
    set_mode("docs/r", 0o550)
    set_mode("docs/r/d", 0o555)
    expect run_command("apply docs plan").stderr
      .starts_with("topicmove: can't create n/d/a.md: docs/r/d: access is denied")
    set_mode("docs/r/d", 0o755)
    expect run_command("resume docs").exit_code == 0
    expect mode_of("docs/n") == 0o550 and mode_of("docs/n/d") == 0o755
  })
}

test "a private topic stays private when it moves back onto its stub" with scenarios {
  with_files([("a.md", stub_to("b.md")), ("b.md", "# A\n")], "move b.md -> a.md", () => {
    set_mode("docs/b.md", 0o600)
    expect run_command("apply docs plan").exit_code == 0
    expect mode_of("docs/a.md") == 0o600
  })
}

test "whichever stages write it, a topic has the permissions of the one that its text came from"
    with scenarios {
  with_files([("a.md", "# A\n\n[b](b.md)\n\n## X\n"), ("b.md", "# B\n\n[x](a.md#x)\n")], "", () => {
    (a_mode, b_mode) = each((0o600, 0o664), (0o444, 0o640))
    set_mode("docs/a.md", a_mode)
    set_mode("docs/b.md", b_mode)
    if each(false, true) { write_file("docs/n.md", stub_to("a.md")) }
    write_file("plan", "move a.md -> n.md\nsplit a.md#x -> x.md\n{each("", "move b.md -> m.md")}")

    expect run_command("apply docs plan").exit_code == 0
    expect mode_of("docs/n.md") == a_mode and mode_of("docs/x.md") == a_mode
    expect (mode_of("docs/m.md") else mode_of("docs/b.md")) == b_mode
  })
}
