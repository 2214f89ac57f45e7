import system { FakeDisk }
import unix { FakeProcess }
import ./moving
import ./plan
import ./refusal { Refusal }

with Fs, Disk, FileInfo, FileControl = FakeDisk.new(), Process = FakeProcess {}

// Two topics are created, stubbed, rewritten and removed, each in a folder of its own.
fn stages_of_move() -> List<Stage> {
  for name in ["a", "b"] {
    Fs.write_file("docs/{name}/old.md", "# Old\n")
    Fs.write_file("docs/{name}-index/index.md", "[old](../{name}/old.md)\n")
  }

  orders = plan.parse("plan", "move a/old.md -> c/d/new.md\nmove b/old.md -> e/new.md")
  moving.schedule(open_to_read("docs").load(), orders).rehearsal.stages
}

// More calls than a stage makes.
const calls = 120

test "whichever call fails, the message names the topic that it was for, and the reason" {
  is_like_nfs = each(false, true)
  (Fs.supports_swaps, Fs.supports_new_renames) = (not is_like_nfs, not is_like_nfs)
  stages = stages_of_move()
  if each(false, true) { file_details.chmod("docs/a", 0o700) }
  folder = open_to_edit("docs")
  at = each(0..4)
  for earlier in stages[..at] { folder.commit(earlier) }
  (verb, paths) =
    (["create", "replace", "replace", "remove"][at], stages[at].changes.map(change => change.path))

  call = each(0..=calls)
  Fs.failing_calls = [call]
  folder.commit(stages[at]) catch Refusal(refused) {
    (subject, cause) = refused.message.cut_text(": ")
    expect call < calls and (try cause).ends_with("{system.FsError.other}")
    expect not refused.message.contains("drafts/")
      and not refused.message.contains(".topicmove-draft-")

    // Only the drafts' folder is shared by both topics.
    if subject == "can't {verb} {paths[0]} and 1 other topic" {
      expect (try cause).starts_with("docs/.topicmove")
    } else {
      expect paths.any(path => subject == "can't {verb} {path}")
    }
  }
}

test "saving the journal makes the topics that were read durable" {
  io.make_folders("docs")
  io.make_folders("docs/a/b", durable: false)
  io.save("docs/a/b/c.md", "# C\n", durable: false)
  open_to_edit("docs").save_journal(Journal { plan: "" })
  Disk.restart(each(0..10))
  expect io.read_text("docs/a/b/c.md") == "# C\n"
}

test "a topic doesn't give way to its stub if its copy has been removed" {
  stages = stages_of_move()
  folder = open_to_edit("docs")
  folder.commit(stages[0])
  io.remove("docs/e/new.md")
  expect folder.commit(stages[1]) fails Refusal { message: "e/new.md was removed during the move" }
  expect io.read_text("docs/b/old.md") == "# Old\n"
}

test "published.txt isn't trusted while someone is writing it" {
  Fs.write_file("docs/a.md", "# A\n")
  _unfinished = io.open_to_write("docs/published.txt")
  expect open_to_edit("docs").load() fails Refusal { .. }
}

test "published.txt may begin with a byte order mark" {
  Fs.write_file("docs/published.txt", "\u{feff}a/\r\n")
  expect open_to_read("docs").load().published.folders == ["a"]
}
