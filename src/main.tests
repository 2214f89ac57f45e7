// The commands' main job, and how they fail.
import server/scenarios { CommandResult, read_file, run_command, write_file }
import ./machine { expect_refused, is_unfinished, put, with_files }
import ./samples { are_manuals_untouched, manuals_plan, stub_to, with_manuals }

test "a library that can't be read, or isn't given, is reported" with scenarios {
  with_files([("a.md", "#\u{0} \u{0}A\u{0}")], "", () => {
    expect run_command("check docs").stderr
      == "topicmove: a.md has NUL bytes. If it's UTF-16, save it as UTF-8\n"
    expect run_command("check other")
      == CommandResult { exit_code: 1, stderr: "topicmove: other: no such file or folder\n" }
    expect run_command("check").exit_code == 2
  })
}

const report = """
  manual   references changed
  core                      2
  install                   1
  power                     2
  radio                     0
  total                     5
  1 topic moved, 1 section split off, 2 stubs kept

  """

test "a preview lists the writes and changes nothing" with scenarios {
  with_manuals(() => {
    expect run_command("preview docs plan") == CommandResult {
      stdout: """
        create install/radio.md
        create power/alarms.md
        link install/radio.md
        link power/alarms.md
        stub radio/alarms.md
        stub radio/setup.md
        rewrite core/index.md
        retire radio/alarms.md
        {report}
        """,
    }

    expect are_manuals_untouched()
  })
}

test "a preview lists other files' writes and the folders that would go" with scenarios {
  files: List<(Str, Str)> = [
    ("radio/setup.md", "# Setup\n\nSee [power](alarms.md#power).\n"),
    ("radio/alarms.md", "# Alarms\n\n## Power\n\nRedo the [setup](setup.md).\n"),
    ("radio/img/rack.png", "rack\n"),
    ("core/index.md", "# Index\n\n[Setup](../radio/setup.md) ![Rack](../radio/img/rack.png)\n"),
    ("published.txt", "radio/setup.md\n"),
  ]

  lines = """
    move radio/setup.md -> install/radio.md
    split radio/alarms.md#power -> radio/power.md
    move radio/img/ -> media/
    """
  with_files(files, lines, () => {
    expect run_command("preview docs plan") == CommandResult {
      stdout: """
        create media/rack.png
        create install/radio.md
        create radio/power.md
        link install/radio.md
        link radio/power.md
        stub radio/alarms.md
        stub radio/setup.md
        rewrite core/index.md
        retire radio/alarms.md
        retire radio/img/rack.png
        remove radio/img/
        manual   references changed
        core                      2
        install                   1
        radio                     1
        total                     4
        1 topic moved, 1 section split off, 2 stubs kept
        1 other file moved, 0 symbolic links left

        """,
    }
  })
}

test "a plan is refused if the library's stubs form a loop" with scenarios {
  files: List<(Str, Str)> = [
    ("radio/a.md", stub_to("b.md")),
    ("radio/b.md", stub_to("a.md")),
    ("radio/setup.md", "# Setup\n"),
  ]

  with_files(files, "move radio/setup.md -> install/radio.md\n", () => expect_refused("loop"))
}

test "a plan is refused if a published address is mistyped, or a file is in the way"
    with scenarios {
  with_manuals(() => {
    write_file("docs/power", "")
    expect run_command("preview docs plan") == CommandResult {
      exit_code: 1,
      stderr: "topicmove: power isn't a folder, so power/alarms.md can't be created\n",
    }

    write_file("docs/published.txt", "radio/set-up.md")
    expect run_command("preview docs plan").stderr
      == "topicmove: published.txt: radio/set-up.md: no such topic\n"
  })
}

fn expect_moved() {
  expect read_file("docs/core/index.md")
    == "[setup](../install/radio.md#setup) [power](../power/alarms.md#power)\n"
  expect read_file("docs/install/radio.md")
    == "# Setup\nSee [power](../power/alarms.md#power).\n\n```\n[power](alarms.md#power)\n```\n"
  expect read_file("docs/power/alarms.md")
    == "# Power\nRedo the [setup](../install/radio.md), or see [links](../radio/alarms.md#links).\n"
  expect read_file("docs/radio/alarms.md") == "# Alarms\n\n## Links\n"
  expect read_file("docs/radio/setup.md") == """
    This topic has moved to [Setup](../install/radio.md). <!-- forwarding stub -->

    <a id="setup"></a>This section has moved to [Setup](../install/radio.md#setup). <!-- forwarding stub -->

    """
  expect not is_unfinished()
}

test "a plan is carried out" with scenarios {
  with_manuals(() => {
    expect run_command("apply docs plan") == CommandResult { stdout: report }
    expect_moved()
    expect run_command("resume docs")
      == CommandResult { exit_code: 1, stderr: "topicmove: no move is unfinished\n" }
  })
}

test "a plan that's refused leaves no trace" with scenarios {
  with_manuals(() => {
    write_file("plan", "{manuals_plan}move core/index.md -> published.txt/index.md")
    expect run_command("apply docs plan").exit_code == 1
    expect are_manuals_untouched() and not is_unfinished()
  })
}

test "an empty plan retires the stubs that are no longer published" with scenarios {
  with_manuals(() => {
    expect run_command("apply docs plan").exit_code == 0
    write_file("plan", "")
    expect run_command("apply docs plan").stdout.ends_with("2 stubs kept\n")
    write_file("docs/published.txt", "")
    expect run_command("apply docs plan").stdout.ends_with("0 stubs kept\n")
    expect read_file("docs/radio/setup.md") is none
  })
}

test "an empty plan points a published stub past another, and retires that one" with scenarios {
  staying: List<(Str, Str)> = [
    ("install/radio.md", "# Setup\n"),
    ("published.txt", "radio/old.md\n"),
  ]
  with_files(staying, "# Nothing moves.\n", () => {
    put("radio/old.md", stub_to("setup.md"))
    put("radio/setup.md", stub_to("../install/radio.md"))
    put("core/index.md", "# Index\n\n[Setup](../radio/old.md)\n")
    expect run_command("apply docs plan") == CommandResult {
      stdout: """
        manual   references changed
        core                      1
        install                   0
        radio                     0
        total                     1
        0 topics moved, 0 sections split off, 1 stub kept

        """,
    }

    expect read_file("docs/radio/setup.md") is none
    expect read_file("docs/radio/old.md") == stub_to("../install/radio.md")
    expect read_file("docs/core/index.md") == "# Index\n\n[Setup](../install/radio.md)\n"
  })
}
