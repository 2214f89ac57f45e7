// A published address has to keep working, whichever folder is given as the library.
import server/scenarios { CommandResult, run_command }
import ./helpers { stub }
import ./machine { expect_files, snapshot, with_files }

test "one manual isn't taken as the library, which would retire its published stubs"
    with scenarios {
  stubs = ["", "#setup", "#power"]
    .map(anchor => stub("radio/setup.md", "radio/fitting.md{anchor}"))
    .join("\n")
  files: List<(Str, Str)> = [
    ("published.txt", "radio/setup.md\n"),
    ("radio/setup.md", stubs),
    ("radio/fitting.md", "# Setup\n\nMount it.\n\n## Power\n\nSwitch it on.\n"),
    ("radio/alarms.md", "# Alarms\n"),
    ("core/index.md", "# Index\n\nSee [the alarms](../radio/alarms.md).\n"),
  ]

  with_files(files, "move alarms.md -> faults.md\n", () => {
    ended = run_command("{each("apply", "preview")} docs/radio plan")
    expect ended.exit_code == 1
      and ended.stdout == ""
      and ended.stderr.contains("docs/published.txt")
    expect_files(files)
    expect run_command("check docs")
      == CommandResult { stdout: "4 topics, 1 reference, 3 stubs, 0 problems\n" }
  })
}

test "wherever the list is, and whichever folder is given, a published topic keeps its address"
    with scenarios {
  topic = "a/b/c/t.md"
  folders = ["", "a/", "a/b/", "a/b/c/"]
  (home, given) = (each(folders), each(folders))
  (list, link) = ("{home}published.txt", "-> ../docs/{given}")
  files: List<(Str, Str)> = [(topic, "# T\n"), (list, topic[home.size..])]
  name = topic[given.size..]
  with_files(files, "move {name} -> {name.replace("t.md", "u.md")}", () => {
    machine.put("../links/manuals", link)
    ended = run_command("apply {each("docs/{given}", "links/manuals")} plan")
    if home == given {
      expect ended.exit_code == 0 and snapshot()[topic].contains("(u.md)")
    } else {
      expect_files(files)
      expect ended.exit_code == 1 and ended.stderr.contains(list.trim_prefix(given))
    }
  })
}

test "a list that appears above a stopped move stops resume, but not check or abandon"
    with scenarios {
  with_files([("r/a.md", "# A\n"), ("r/c/i.md", "[a](../a.md)\n")], "move a.md -> b.md", () => {
    machine.set_mode("docs/r/c", 0o555)
    expect run_command("apply docs/r plan").exit_code == 3
    machine.set_mode("docs/r/c", 0o755)
    machine.put("published.txt", each("", "-> gone"))

    before = snapshot()
    for (command, exit_code) in [
      ("resume docs/r", 3),
      ("apply docs/r plan", 1),
      ("preview docs/r plan", 1),
    ] {
      ended = run_command(command)
      expect ended.exit_code == exit_code and ended.stderr.contains("docs/published.txt")
    }

    expect snapshot() == before
    expect run_command("check docs/r").exit_code == 0
    expect run_command("abandon docs/r").exit_code == 0
  })
}

test "a plan goes on if what's called published.txt is a folder, or loses no address"
    with scenarios {
  (line, other) = each(
    ("move m/a.md -> m/c.md", "published.txt/"),
    ("move m/ -> n/", "s/published.txt"),
    ("move m/b.md -> m/c.md", "r/published.txt"),
  )
  files: List<(Str, Str)> = [
    ("r/m/a.md", ""),
    ("r/m/b.md", ""),
    ("r/m/published.txt", "../x\nb.md"),
    (other, ""),
  ]
  with_files(files, line, () => { expect run_command("apply docs/r plan").exit_code == 0 })
}

test "apply checks published.txt against what the move would leave, and preview doesn't"
    with scenarios {
  files: List<(Str, Str)> = [("a.md", "# A\n"), ("a.txt", "-> a.md"), ("published.txt", "a.txt\n")]
  with_files(files, "move a.md -> b.md", () => {
    expect run_command("apply docs plan")
      == CommandResult { exit_code: 1, stderr: "topicmove: published.txt: a.txt: no such file\n" }
    expect run_command("preview docs plan") == CommandResult {
      exit_code: 1,
      stderr: "topicmove: a.md has a second address, through the symbolic link a.txt. Remove the link first\n",
    }

    expect_files(files)
  })
}
