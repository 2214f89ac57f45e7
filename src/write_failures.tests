// A run that can't write a file says which, and can be resumed.
import system { FsError }
import server/scenarios { CommandResult, main_host, read_file, run_command }
import ./machine { is_unfinished, set_mode, stopped_by, with_files }
import ./samples { are_manuals_untouched, install_and_remove, stub_to, with_manuals, with_setup }

test "a topic in a manual that can't be written is named, and the move resumes once it can"
    with scenarios {
  with_setup(install_and_remove, "move radio/setup.md -> radio/install.md", () => {
    set_mode("docs/core", 0o555)
    expect run_command("apply docs plan")
      == stopped_by("can't replace core/index.md: access is denied")

    set_mode("docs/core", 0o755)
    expect run_command("resume docs").exit_code == 0
    expect read_file("docs/core/index.md") == "[How to install](../radio/install.md)\n"
    expect read_file("docs/radio/setup.md") is none
  })
}

test "a run that can't save its journal doesn't say that a move is unfinished" with scenarios {
  with_manuals(() => {
    if each(true, false) {
      set_mode("docs", 0o555)
    } else {
      main_host().edit_disk(fake => { fake.free_bytes = 0 })
    }

    ended = run_command("apply docs plan")
    expect ended.exit_code == 1 and not ended.stderr.contains("unfinished")
    expect are_manuals_untouched() and not is_unfinished()
  })
}

test "a destination whose name is too long is named" with scenarios {
  path = "new/{"y".repeat(300)}.md"
  with_setup(install_and_remove, "move radio/setup.md -> {path}", () => {
    expect run_command("apply docs plan")
      == stopped_by("can't create {path}: the path or the operation is invalid")
  })
}

// In each stage, a topic that can be written comes before one in another manual.
fn with_two_moves(destination: Str, scene: fn()) {
  with_files(
    [
      ("a/a.md", "# A\n"),
      ("a/index.md", "[b](../b/b.md)\n"),
      ("b/b.md", "# B\n{"Text.\n".repeat(1000)}"),
      ("core/index.md", "[a](../a/a.md)\n"),
      ("new/other.md", ""),
      ("old/old.md", stub_to("../new/other.md")),
    ],
    "move a/a.md -> a/moved.md\nmove b/b.md -> {destination}\n",
    scene,
  )
}

fn expect_two_moves_resumed() {
  expect run_command("resume docs").stdout
    .ends_with("2 topics moved, 0 sections split off, 0 stubs kept\n")
  expect run_command("check docs").stdout == "5 topics, 2 references, 0 stubs, 0 problems\n"
}

test "whichever stage is denied a manual, the topic there is named" with scenarios {
  (destination, manual, failure) = each(
    ("new/b.md", "new", "create new/b.md"),
    ("new/c/d/b.md", "new", "create new/c/d/b.md: docs/new/c/d"),
    ("new/b.md", "b", "replace b/b.md"),
    ("new/b.md", "core", "replace core/index.md"),
    ("new/b.md", "old", "remove old/old.md"),
  )

  with_two_moves(destination, () => {
    set_mode("docs/{manual}", 0o555)
    expect run_command("apply docs plan") == stopped_by("can't {failure}: access is denied")
    set_mode("docs/{manual}", 0o755)
    expect_two_moves_resumed()
  })
}

test "a topic that doesn't fit on the disk is named" with scenarios {
  with_two_moves("new/b.md", () => {
    room = main_host().edit_disk(fake => replace(edit fake.free_bytes, 5000))
    expect run_command("apply docs plan") == stopped_by("can't create new/b.md: {FsError.full}")
    main_host().edit_disk(fake => { fake.free_bytes = room })
    expect_two_moves_resumed()
  })
}

test "a destination whose name is found to be too long before the move starts is named"
    with scenarios {
  long = "y".repeat(300)
  (path, detail) = each(("new/{long}.md", Text("")), ("{long}/b.md", ": docs/{long}"))
  with_two_moves(path, () => {
    expect run_command(each("apply docs plan", "preview docs plan")) == CommandResult {
      exit_code: 1,
      stderr: "topicmove: can't create {path}{detail}: the path or the operation is invalid\n",
    }
  })
}
