// These tests run the real main on a simulated machine, whose library is the folder docs.
import server/scenarios { CommandResult, read_file, run_command, write_file }

fn with_library(files: [(Str, Str)], scene: fn()) {
  scenarios.run(main, autostart: false, () => {
    for (path, text) in files { write_file("docs/{path}", text) }
    scene()
  })
}

fn stub_to(spelling: Str) -> Text {
  "This topic has moved to [A]({spelling}). <!-- forwarding stub -->\n"
}

test "check counts what works" with scenarios {
  with_library(
    [
      ("a/a.md", "# A\n[b](../old.md) [a](#a) ![c](c.png)"),
      ("old.md", stub_to("a/a.md")),
      (".git/x.md", "[x](y.md)"),
    ],
    () => {
      expect run_command("check docs")
        == CommandResult { stdout: "2 topics, 2 references, 1 stub, 0 problems\n" }
    },
  )
}

test "check lists what doesn't" with scenarios {
  with_library(
    [
      ("a.md", "[a](#x)\n[b](b.md) `[c](c.md)`"),
      ("b.md", stub_to("c.md")),
      ("d.md", stub_to("d.md")),
    ],
    () => {
      expect run_command("check docs") == CommandResult {
        exit_code: 1,
        stdout: """
          a.md:1: a.md#x: no such anchor
          a.md:2: b.md: its stub leads nowhere
          b.md:1: c.md: no such topic
          d.md:1: d.md: its stubs form a loop
          3 topics, 2 references, 2 stubs, 4 problems

          """,
      }
    },
  )
}

test "check tries the published addresses" with scenarios {
  with_library([("a/a.md", "# A"), ("published.txt", "a/\nb/\na/a.md#a\na/a.md#b\n")], () => {
    expect run_command("check docs").stdout == """
      published.txt: a/a.md#b: no such anchor
      published.txt: b/: no topics there
      1 topic, 0 references, 0 stubs, 2 problems

      """
  })
}

test "a library that can't be read" with scenarios {
  with_library([("a.md", "#\u{0} \u{0}A\u{0}")], () => {
    expect run_command("check docs").stderr
      == "topicmove: a.md has NUL bytes. If it's UTF-16, save it as UTF-8\n"
    expect run_command("check other")
      == CommandResult { exit_code: 1, stderr: "topicmove: other: no such file or folder\n" }
    expect run_command("check").exit_code == 2
  })
}

const manuals: List<(Str, Str)> = [
  (
    "radio/setup.md",
    "# Setup\nSee [power](alarms.md#power).\n\n```\n[power](alarms.md#power)\n```\n",
  ),
  (
    "radio/alarms.md",
    "# Alarms\n## Power\nRedo the [setup](setup.md), or see [links](#links).\n## Links\n",
  ),
  ("core/index.md", "[setup](../radio/setup.md#setup) [power](../radio/alarms.md#power)\n"),
  ("published.txt", "radio/setup.md\n"),
]

const orders =
  "move radio/setup.md -> install/radio.md\nsplit radio/alarms.md#power -> power/alarms.md\n"

const report = """
  manual   references changed
  core                      2
  install                   1
  power                     2
  radio                     0
  total                     5
  1 topic moved, 1 section split off, 2 stubs kept

  """

fn with_manuals(scene: fn()) {
  with_library(manuals, () => {
    write_file("plan", orders)
    scene()
  })
}

fn is_untouched() -> Bool {
  manuals.all(((path, text)) => read_file("docs/{path}") == Text(text))
}

test "a preview lists the writes and changes nothing" with scenarios {
  with_manuals(() => {
    expect run_command("preview docs plan") == CommandResult {
      stdout: """
        create install/radio.md
        create power/alarms.md
        link install/radio.md
        link power/alarms.md
        stub radio/alarms.md
        stub radio/setup.md
        rewrite core/index.md
        retire radio/alarms.md
        {report}
        """,
    }

    expect is_untouched()
  })
}

test "a plan is refused if a published address is mistyped, or a file is in the way"
    with scenarios {
  with_manuals(() => {
    write_file("docs/power", "")
    expect run_command("preview docs plan") == CommandResult {
      exit_code: 1,
      stderr: "topicmove: power isn't a folder, so power/alarms.md can't be created\n",
    }

    write_file("docs/published.txt", "radio/set-up.md")
    expect run_command("preview docs plan").stderr
      == "topicmove: published.txt: radio/set-up.md: no such topic\n"
  })
}

fn expect_moved() {
  expect read_file("docs/core/index.md")
    == "[setup](../install/radio.md#setup) [power](../power/alarms.md#power)\n"
  expect read_file("docs/install/radio.md")
    == "# Setup\nSee [power](../power/alarms.md#power).\n\n```\n[power](alarms.md#power)\n```\n"
  expect read_file("docs/power/alarms.md")
    == "# Power\nRedo the [setup](../install/radio.md), or see [links](../radio/alarms.md#links).\n"
  expect read_file("docs/radio/alarms.md") == "# Alarms\n\n## Links\n"
  expect read_file("docs/radio/setup.md") == """
    This topic has moved to [Setup](../install/radio.md). <!-- forwarding stub -->

    <a id="setup"></a>This section has moved to [Setup](../install/radio.md#setup). <!-- forwarding stub -->

    """
  expect read_file("docs/.topicmove/journal.json") is none
}

test "a plan is carried out" with scenarios {
  with_manuals(() => {
    expect run_command("apply docs plan") == CommandResult { stdout: report }
    expect_moved()
    expect run_command("resume docs")
      == CommandResult { exit_code: 1, stderr: "topicmove: no move is unfinished\n" }
  })
}

test "a plan that's refused leaves no trace" with scenarios {
  with_manuals(() => {
    write_file("plan", "{orders}move core/index.md -> published.txt/index.md")
    expect run_command("apply docs plan").exit_code == 1
    expect is_untouched() and read_file("docs/.topicmove/journal.json") is none
  })
}

test "an empty plan retires the stubs that are no longer published" with scenarios {
  with_manuals(() => {
    expect run_command("apply docs plan").exit_code == 0
    write_file("plan", "")
    expect run_command("apply docs plan").stdout.ends_with("2 stubs kept\n")
    write_file("docs/published.txt", "")
    expect run_command("apply docs plan").stdout.ends_with("0 stubs kept\n")
    expect read_file("docs/radio/setup.md") is none
  })
}
