import server/scenarios { CommandResult, run_command, write_file }
import ./helpers { stub }
import ./machine { expect_files, expect_refused, put, snapshot, with_files }

test "a line for a file or a deeper folder wins, in any order, and splits mix with both"
    with scenarios {
  library: List<(Str, Str)> = [
    (
      "radio/setup.md",
      "# Setup\n\n<img src=\"img/rack.png\" srcset=\"img/rack.png 1x, img/big.png 2x\">\n\n## Power\n\n<video src=\"fit.mp4\" poster=\"img/big.png\"></video>\n",
    ),
    ("radio/img/rack.png", "rack\n"),
    ("radio/img/big.png", "big\n"),
    ("radio/fit.mp4", "film\n"),
  ]

  lines: List<Text> = [
    "move radio/img/ -> media/",
    "move radio/ -> ran/",
    "move radio/img/big.png -> ran/big.png",
    "split radio/setup.md#power -> ops/power.md",
  ]

  with_files(library, each(lines, lines.reversed()).join("\n"), () => {
    expect run_command("apply docs plan") == CommandResult {
      stdout: """
        manual  references changed
        ops                      2
        ran                      3
        total                    5
        1 topic moved, 1 section split off, 0 stubs kept
        3 other files moved, 0 symbolic links left

        """,
    }

    expect_files([
      (
        "ran/setup.md",
        "# Setup\n\n<img src=\"../media/rack.png\" srcset=\"../media/rack.png 1x, big.png 2x\">\n",
      ),
      (
        "ops/power.md",
        "# Power\n\n<video src=\"../ran/fit.mp4\" poster=\"../ran/big.png\"></video>\n",
      ),
      ("media/rack.png", "rack\n"),
      ("ran/big.png", "big\n"),
      ("ran/fit.mp4", "film\n"),
    ])
  })
}

test "a folder leaves links for what's published or in an example, and can move back"
    with scenarios {
  library: List<(Str, Str)> = [
    ("radio/setup.md", "# Setup\n\n[Sheet](sheet.pdf) ![Rack](rack.png)\n"),
    ("radio/sheet.pdf", "sheet\n"),
    ("radio/rack.png", "rack\n"),
    ("radio/site.cfg", "band 78\n"),
    (
      "core/index.md",
      "# Index\n\n<pre>load <a href=\"../radio/site.cfg\">site.cfg</a></pre>\n\n[Sheet](../radio/sheet.pdf)\n",
    ),
    ("published.txt", "radio/sheet.pdf\n"),
  ]

  with_files(library, "move radio/ -> ran/\n", () => {
    expect run_command("apply docs plan") == CommandResult {
      stdout: """
        manual  references changed
        core                     1
        ran                      0
        total                    1
        1 topic moved, 0 sections split off, 0 stubs kept
        3 other files moved, 2 symbolic links left

        """,
    }

    expect snapshot()["radio/site.cfg"] == "-> ../ran/site.cfg"
    expect run_command("check docs")
      == CommandResult { stdout: "2 topics, 4 references, 0 stubs, 0 problems\n" }

    write_file("plan", "move ran/ -> radio/\n")
    expect run_command("apply docs plan") == CommandResult {
      stdout: """
        manual  references changed
        core                     1
        radio                    0
        total                    1
        1 topic moved, 0 sections split off, 0 stubs kept
        3 other files moved, 0 symbolic links left

        """,
    }

    expect_files(library)
  })
}

test "what's hidden, links and stubs stay, and only folders that end up empty go" with scenarios {
  (old_stub, new_stub) = (stub("m/r/s/s.md", "m/r/a.md"), stub("m/r/s/s.md", "n/a.md"))
  staying: List<(Str, Str)> = [
    ("m/r/h/.a.png", ""),
    ("m/r/g/.git/", ""),
    ("m/r/l/l.png", "-> gone.png"),
    ("n/b.png", "b"),
    ("published.txt", "m/r/s/"),
  ]

  moving: List<(Str, Str)> = [
    ("m/r/a.md", ""),
    ("m/r/e/f/", ""),
    ("m/r/i/a.png", "a"),
    ("o/p/c.png", "c"),
  ]
  with_files(staying + moving, "move m/r/ -> n/\nmove o/p/ -> n/", () => {
    put("m/r/s/s.md", old_stub)
    expect run_command("preview docs plan").stdout.cut_text("manual").0 == """
      create n/c.png
      create n/i/a.png
      create n/a.md
      stub m/r/a.md
      rewrite m/r/s/s.md
      retire m/r/a.md
      retire m/r/i/a.png
      retire o/p/c.png
      remove o/p/
      remove m/r/i/
      remove m/r/e/f/
      remove m/r/e/

      """
    expect run_command("apply docs plan").exit_code == 0
    expect_files(
      staying + [
        ("n/a.md", ""),
        ("n/i/a.png", "a"),
        ("n/c.png", "c"),
        ("m/r/s/s.md", new_stub),
        ("o/", ""),
      ]
    )
  })
}

test "a folder's move is refused with the path that's at fault" with scenarios {
  library: List<(Str, Str)> = [
    ("radio/setup.md", "# Setup\n\n![Rack](img/rack.png)\n"),
    ("radio/img/rack.png", "the 4G rack\n"),
    ("ran/nr.md", "# NR\n\n![Rack](img/rack.png)\n"),
    ("ran/img/rack.png", "the 5G rack\n"),
    ("core/index.md", "# Index\n"),
    ("core/img", ""),
    ("old/.a.png", ""),
    ("old/b.png", "-> .a.png"),
  ]

  (lines, words) = each(
    ("move radio/ -> ran/", "ran/img/rack.png already exists"),
    (
      "move radio/ -> ran/\nmove core/index.md -> radio/index.md",
      "radio/index.md is inside a folder",
    ),
    ("move radio/ -> ran/\nmove ran/img/ -> media/", "ran/img/rack.png is inside a folder"),
    ("move radio/ -> new/\nmove ran/ -> new/", "two lines create new/img/rack.png"),
    ("move radio/ -> new/\nmove core/ -> new/", "new/img can't be both a file and a folder"),
    ("move radio/ -> core/", "core/img isn't a folder"),
    ("move old/ -> new/", "old/ holds nothing that can move"),
    ("move rad/ -> new/", "rad/ holds nothing that can move"),
  )

  with_files(library, lines, () => expect_refused(words))
}
