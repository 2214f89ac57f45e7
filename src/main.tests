// These tests run the real main on a simulated machine, whose library is the folder docs.
import server/scenarios { CommandResult, run_command, write_file }

fn with_library(files: [(Str, Str)], scene: fn()) {
  scenarios.run(main, autostart: false, () => {
    for (path, text) in files { write_file("docs/{path}", text) }
    scene()
  })
}

fn stub_to(spelling: Str) -> Text {
  "This topic has moved to [A]({spelling}). <!-- forwarding stub -->\n"
}

test "check counts what works" with scenarios {
  with_library(
    [
      ("a/a.md", "# A\n[b](../old.md) [a](#a) ![c](c.png)"),
      ("old.md", stub_to("a/a.md")),
      (".git/x.md", "[x](y.md)"),
    ],
    () => {
      expect run_command("check docs")
        == CommandResult { stdout: "2 topics, 2 references, 1 stub, 0 problems\n" }
    },
  )
}

test "check lists what doesn't" with scenarios {
  with_library(
    [
      ("a.md", "[a](#x)\n[b](b.md) `[c](c.md)`"),
      ("b.md", stub_to("c.md")),
      ("d.md", stub_to("d.md")),
    ],
    () => {
      expect run_command("check docs") == CommandResult {
        exit_code: 1,
        stdout: """
          a.md:1: a.md#x: no such anchor
          a.md:2: b.md: its stub leads nowhere
          b.md:1: c.md: no such topic
          d.md:1: d.md: its stubs form a loop
          3 topics, 2 references, 2 stubs, 4 problems

          """,
      }
    },
  )
}

test "check tries the published addresses" with scenarios {
  with_library([("a/a.md", "# A"), ("published.txt", "a/\nb/\na/a.md#a\na/a.md#b\n")], () => {
    expect run_command("check docs").stdout == """
      published.txt: a/a.md#b: no such anchor
      published.txt: b/: no topics there
      1 topic, 0 references, 0 stubs, 2 problems

      """
  })
}

test "a library that can't be read" with scenarios {
  with_library([("a.md", "#\u{0} \u{0}A\u{0}")], () => {
    expect run_command("check docs").stderr
      == "topicmove: a.md has NUL bytes. If it's UTF-16, save it as UTF-8\n"
    expect run_command("check other")
      == CommandResult { exit_code: 1, stderr: "topicmove: other: no such file or folder\n" }
    expect run_command("check").exit_code == 2
  })
}
