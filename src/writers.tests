// Writers and other runs that use the library during a move.
import io
import server/scenarios { check_concurrent, main_host, read_file, run_command, write_file }
import ./faults { disturb_at, disturb_at_each }
import ./machine {
  append, expect_files, is_unfinished, make_disk_like_nfs, put, save_meanwhile, snapshot,
  with_files,
}
import ./samples {
  install_and_remove, labeled, labeled_operations, move_folder, one_file, one_file_operations,
  shelf, with_labeled, with_setup,
}

test "two runs at once don't mix" with scenarios {
  with_labeled(() => {
    check_concurrent("apply docs plan", each("apply docs plan", "check docs"), busy: [
      "another run",
    ])
  })
}

test "an edit that's saved at any point in a run isn't lost" with scenarios {
  set_time_limit(120s)
  with_labeled(() => {
    path = Text(each("a.md", "b.md", "m/c.md", "n/d.md"))
    _ = disturb_at_each(labeled_operations, _ => if append(path, "\nA note.\n") {
      write_file("edited", "")
    })

    if is_unfinished() { _ = run_command("resume docs") }
    expect shelf().files.any((_, text) => text.contains("A note."))
      == (read_file("edited") is not none)
  })
}

test "on a disk like NFS, an edit is only lost between the last look at its topic and the rename"
    with scenarios {
  set_time_limit(120s)
  with_setup(install_and_remove, "move radio/setup.md -> radio/install.md", () => {
    make_disk_like_nfs()
    (old_link, new_link) = ("[a](../radio/setup.md)\n", "[a](../radio/install.md)\n")
    var lost_at = List<Int>(), renamed_at = 0
    for operation in 1..=labeled_operations {
      write_file("docs/core/index.md", old_link)
      write_file("docs/radio/setup.md", install_and_remove)
      _ = disturb_at(operation, _ => {
        write_file("seen", read_file("docs/core/index.md") else "")
        expect append("core/index.md", "A note.\n")
      })

      seen = read_file("seen") else break
      expect operation < labeled_operations
      if seen == old_link { renamed_at = operation }
      if is_unfinished() { expect run_command("resume docs").exit_code == 0 }
      index = read_file("docs/core/index.md")
      if index == Text(new_link) {
        lost_at.push(operation)
      } else {
        expect index == "{new_link}A note.\n"
      }

      for path in ["seen", "docs/radio/install.md"] { scenarios.remove_file(path) }
    }

    // Finishing that look and starting the rename take five file operations.
    expect lost_at == List.filled_by(5, i => renamed_at - 4 + i)
  })
}

test "a file that someone saves at a destination is never overwritten" with scenarios {
  set_time_limit(120s)
  with_setup(install_and_remove, "move radio/setup.md -> radio/install.md", () => {
    if each(false, true) { make_disk_like_nfs() }
    ended = disturb_at_each(labeled_operations, _ => if read_file("docs/radio/install.md") is none {
      write_file("docs/radio/install.md", "Mine.\n")
      write_file("saved", "")
    }).ended

    if read_file("saved") is none {
      expect ended.exit_code == 0
    } else {
      expect ended.exit_code == if is_unfinished() { 3 } else { 1 }
      expect ended.stderr.contains("radio/install.md")
      expect read_file("docs/radio/install.md") == "Mine.\n"
      expect read_file("docs/radio/setup.md") == Text(install_and_remove)
    }
  })
}

test "a reference that's added during a move is rewritten before its stub is retired"
    with scenarios {
  with_labeled(() => {
    _ = disturb_at_each(
      labeled_operations,
      _ => if shelf().files.get("m/c.md") == Text(labeled[2].1) {
        write_file("docs/late.md", "[6](a.md#x)")
      },
    )

    expect read_file("docs/late.md") is none | some("[6](n/d.md#x)")
  })
}

test "an edit that's saved to either of a file's paths, at any point, isn't lost" with scenarios {
  set_time_limit(120s)
  with_files(one_file, move_folder, () => {
    match each("linked", "copied", "published") {
      "copied" => main_host().edit_disk(fake => { fake.supports_links = false })
      "published" => put("published.txt", "r/")
      else => {}
    }

    (path, is_in_place) = (Text(each("r/a.png", "s/a.png")), each(false, true))
    outcome = disturb_at_each(one_file_operations, _ => save_meanwhile(path, "edited", is_in_place))
    if not outcome.was_disturbed { return }

    if is_unfinished() { _ = run_command("resume docs") }
    expect snapshot().values().has("edited")
  })
}

test "a file isn't lost if its copy is removed while both are there" with scenarios {
  set_time_limit(120s)
  with_files(one_file, move_folder, () => {
    _ = disturb_at_each(
      one_file_operations,
      _ => if snapshot().values().count(text => text == "a") == 2 {
        main_host().run_function(() => io.remove("docs/s/a.png"))
      },
    )

    if is_unfinished() { expect run_command("resume docs").exit_code == 0 }
    expect_files([("s/a.png", "a"), ("index.md", "[a](s/a.png)")])
  })
}
