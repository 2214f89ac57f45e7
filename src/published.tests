// A published address has to keep working, whichever folder is given as the library.
import server/scenarios { CommandResult, run_command }
import ./helpers { stub }
import ./machine { expect_files, with_files }

test "one manual isn't taken as the library, which would retire its published stubs"
    with scenarios {
  stubs = ["", "#setup", "#power"]
    .map(anchor => stub("radio/setup.md", "radio/fitting.md{anchor}"))
    .join("\n")
  files: List<(Str, Str)> = [
    ("published.txt", "radio/setup.md\n"),
    ("radio/setup.md", stubs),
    ("radio/fitting.md", "# Setup\n\nMount it.\n\n## Power\n\nSwitch it on.\n"),
    ("radio/alarms.md", "# Alarms\n"),
    ("core/index.md", "# Index\n\nSee [the alarms](../radio/alarms.md).\n"),
  ]

  with_files(files, "move alarms.md -> faults.md\n", () => {
    ended = run_command("{each("apply", "preview")} docs/radio plan")
    expect ended.exit_code == 1
      and ended.stdout == ""
      and ended.stderr.contains("docs/published.txt")
    expect_files(files)
    expect run_command("check docs")
      == CommandResult { stdout: "4 topics, 1 reference, 3 stubs, 0 problems\n" }
  })
}
