// Moves that update links' texts, from the command line to the report.
import server/scenarios { CommandResult, read_file, run_command, write_file }
import ./machine { with_files }

const radio: List<(Str, Str)> = [
  ("radio/setup.md", "# Setup\n\nMount it.\n\n## Power\n\nSwitch it on.\n"),
]

fn expect_report(lines: Str) {
  expect run_command("preview docs plan").stdout.ends_with("\n{lines}\n")
  expect run_command("apply docs plan") == CommandResult { stdout: "{lines}\n" }
}

test "the report ends with the number of texts that ended up different" with scenarios {
  index = "# Index\n\nSee [../radio/setup.md](../radio/setup.md), [setup.md](../radio/setup.md#power) and [the setup](../radio/setup.md).\n"
  with_files(radio + [("core/index.md", index)], "move radio/setup.md -> install/radio.md", () => {
    expect_report("""
      manual   references changed
      core                      3
      install                   0
      total                     3
      1 topic moved, 0 sections split off, 0 stubs kept
      2 link texts updated
      """)

    write_file("plan", "move install/radio.md -> ops/radio.md")
    expect_report("""
      manual  references changed
      core                     3
      ops                      0
      total                    3
      1 topic moved, 0 sections split off, 0 stubs kept
      1 link text updated
      """)
    expect read_file("docs/core/index.md")
      == "# Index\n\nSee [../ops/radio.md](../ops/radio.md), [radio.md](../ops/radio.md#power) and [the setup](../ops/radio.md).\n"
  })
}

test "a split updates the texts of the links that follow it" with scenarios {
  index = """
    # Index

    - [**@.md**](../radio/@.md#power)
    - [../radio/@.md](../radio/@.md#power)
    - <a href="../radio/@.md#power">../radio/@.md#power</a>
    - [*@.html*](../radio/@.html#power)
    - [setup.md](../radio/setup.md)
    """
  with_files(radio, "split radio/setup.md#power -> radio/power.md", () => {
    machine.put("core/index.md", index.replace("@", "setup"))
    expect_report("""
      manual  references changed
      core                     4
      radio                    0
      total                    4
      0 topics moved, 1 section split off, 0 stubs kept
      4 link texts updated
      """)
    expect read_file("docs/core/index.md") == index.replace("@", "power")
  })
}

test "the report has no line for links' texts if every link keeps its text" with scenarios {
  index = """
    # Index

    - [see setup.md](@.md)
    - [Setup.md](@.md)
    - [setup](@)
    - [setup.md][s]
    - ![rack.png](%.png)

    [s]: @.md
    """
  orders = "move radio/setup.md -> radio/fitting.md\nmove radio/rack.png -> radio/frame.png"
  with_files(radio + [("radio/rack.png", "rack\n")], orders, () => {
    machine.put("radio/index.md", index.replace("@", "setup").replace("%", "rack"))
    expect_report("""
      manual  references changed
      radio                    5
      total                    5
      1 topic moved, 0 sections split off, 0 stubs kept
      1 other file moved, 0 symbolic links left
      """)
    expect read_file("docs/radio/index.md") == index.replace("@", "fitting").replace("%", "frame")
  })
}

test "in a topic that moves, a text that's a file name stays and one that's an address doesn't"
    with scenarios {
  index = "# Index\n\nSee [setup.md](setup.md) and [setup.md#power](setup.md#power).\n"
  with_files(radio + [("radio/index.md", index)], "move radio/index.md -> core/index.md", () => {
    expect_report("""
      manual  references changed
      core                     2
      radio                    0
      total                    2
      1 topic moved, 0 sections split off, 0 stubs kept
      1 link text updated
      """)
    expect read_file("docs/core/index.md")
      == "# Index\n\nSee [setup.md](../radio/setup.md) and [../radio/setup.md#power](../radio/setup.md#power).\n"
  })
}

test "the texts of links to folders and other files count, and the texts' line comes last"
    with scenarios {
  index = "# Index\n\nSee [../radio/](../radio/), [data sheet.pdf](../radio/data%20sheet.pdf#page=3) and [setup.md](../radio/setup.md).\n"
  orders = "move radio/ -> ran/\nmove radio/data sheet.pdf -> ran/fact sheet.pdf"
  with_files(
    radio + [("radio/data sheet.pdf", "sheet\n"), ("core/index.md", index)],
    orders,
    () => {
      expect_report("""
        manual  references changed
        core                     3
        ran                      0
        total                    3
        1 topic moved, 0 sections split off, 0 stubs kept
        1 other file moved, 0 symbolic links left
        2 link texts updated
        """)
      expect read_file("docs/core/index.md")
        == "# Index\n\nSee [../ran/](../ran/), [fact sheet.pdf](../ran/fact%20sheet.pdf#page=3) and [setup.md](../ran/setup.md).\n"
    },
  )
}
