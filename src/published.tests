// A published address has to keep working, whichever folder is given as the library.
import server/scenarios { CommandResult, run_command }
import ./helpers { stub }
import ./machine { expect_files, snapshot, with_files }

test "one manual isn't taken as the library, which would retire its published stubs"
    with scenarios {
  stubs = ["", "#setup", "#power"]
    .map(anchor => stub("radio/setup.md", "radio/fitting.md{anchor}"))
    .join("\n")
  files: List<(Str, Str)> = [
    ("published.txt", "radio/setup.md\n"),
    ("radio/setup.md", stubs),
    ("radio/fitting.md", "# Setup\n\nMount it.\n\n## Power\n\nSwitch it on.\n"),
    ("radio/alarms.md", "# Alarms\n"),
    ("core/index.md", "# Index\n\nSee [the alarms](../radio/alarms.md).\n"),
  ]

  with_files(files, "move alarms.md -> faults.md\n", () => {
    ended = run_command("{each("apply", "preview")} docs/radio plan")
    expect ended.exit_code == 1
      and ended.stdout == ""
      and ended.stderr.contains("docs/published.txt")
    expect_files(files)
    expect run_command("check docs")
      == CommandResult { stdout: "4 topics, 1 reference, 3 stubs, 0 problems\n" }
  })
}

test "wherever the list is, and whichever folder is given, a published topic keeps its address"
    with scenarios {
  topic = "a/b/c/t.md"
  folders = ["", "a/", "a/b/", "a/b/c/"]
  (home, given) = (each(folders), each(folders))
  (list, link) = ("{home}published.txt", "-> ../docs/{given}")
  files: List<(Str, Str)> = [(topic, "# T\n"), (list, topic[home.size..])]
  name = topic[given.size..]
  with_files(files, "move {name} -> {name.replace("t.md", "u.md")}", () => {
    machine.put("../links/manuals", link)
    ended = run_command("apply {each("docs/{given}", "links/manuals")} plan")
    if home == given {
      expect ended.exit_code == 0 and snapshot()[topic].contains("(u.md)")
    } else {
      expect_files(files)
      expect ended.exit_code == 1 and ended.stderr.contains(list.trim_prefix(given))
    }
  })
}
