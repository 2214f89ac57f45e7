// Runs the real main on a simulated machine, and reads back all that's in its library, docs.
import file_details
import io
import system
import server/scenarios { CommandResult, main_host, read_file, run_command, write_file }
import ./addresses
import ./main as program

// A file whose text is `-> TARGET` is a symbolic link, and a path that ends in `/` is an empty
// folder.
pub fn with_files(files: [(Str, Str)], plan: Str, scene: fn()) {
  scenarios.run(program.main, autostart: false, () => {
    for (path, text) in files { put(path, text) }
    write_file("plan", plan)
    scene()
  })
}

// As most editors do, this saves a new file in place of the old one.
pub fn put(path: Str, text: Str) {
  (at, contents) = ("docs/{path}", Text(text))
  main_host().run_function(() => {
    io.make_folders(system.any_path(addresses.folder_of(at)))
    if contents.strip_prefix("-> ") is some(target) {
      file_details.make_symlink(system.any_path(target), system.any_path(at))
    } else if not at.ends_with("/") {
      io.save(system.any_path(at), contents)
    }

    io.sync_tree("docs")
  })
}

// Each file's text by its path, with links and empty folders as `with_files` takes them.
pub fn snapshot() -> Map<Text, Text> {
  main_host().run_function(() => {
    docs = io.Folder.open_to_read("docs")
    var found = Map<Text, Text>()
    for entry in docs.walk(enter: below => below != ".topicmove") {
      name = entry.name
      match entry.stat.kind {
        :folder => if name != ".topicmove" and docs.list_names(name).is_empty() {
          found["{name}/"] = ""
        }
        :link => found[name] = "-> {file_details.link_target_in(docs, name).utf8_lossy()}"
        else => found[name] = docs.read_text(name)
      }
    }

    found
  })
}

pub fn expect_files(files: [(Str, Str)]) {
  expect snapshot() == Map.of(files, ((path, text)) => (Text(path), Text(text)))
}

pub fn is_unfinished() -> Bool { read_file("docs/.topicmove/journal.json") is not none }

// The plan has to be refused with these words, and change nothing.
pub fn expect_refused(words: Str) {
  before = snapshot()
  for command in ["preview docs plan", "apply docs plan"] {
    ended = run_command(command)
    expect ended.stderr.contains(words) and ended.exit_code == 1 and ended.stdout == ""
  }

  expect snapshot() == before
}

pub fn read_through_links(path: Str) -> Text {
  at = "docs/{path}"
  main_host().run_function(() => io.read_text(system.any_path(at)))
}

// Saves a file as a writer does, by writing into it or by putting a new one in its place.
pub fn save_meanwhile(path: Str, text: Str, is_in_place: Bool) {
  (at, contents) = ("docs/{path}", Text(text))
  main_host().run_function(() => {
    io.make_folders(system.any_path(addresses.folder_of(at)))
    if is_in_place {
      io.open_to_write(system.any_path(at)).write_at(0, contents)
    } else {
      io.save("saved", contents)
      io.rename("saved", system.any_path(at))
    }
  })
}

pub fn set_mode(path: Path, mode: Int) {
  main_host().run_function(() => file_details.chmod(path, mode))
}

pub fn mode_of(path: Path) -> Int? {
  main_host().run_function(() => file_details.metadata(path, follow: false))?.mode
}

// Such a disk can't swap two names, or rename a file only if the new name is free.
pub fn make_disk_like_nfs() {
  main_host().edit_disk(fake => {
    fake.supports_swaps = false
    fake.supports_new_renames = false
  })
}

// Adds to a topic as a writer does. Returns false if it isn't there.
pub fn append(path: Str, text: Str) -> Bool {
  had = read_file("docs/{path}") else return false
  write_file("docs/{path}", had + text)
  true
}

// How a run ends if it leaves its move unfinished.
pub fn stopped_by(message: Str) -> CommandResult {
  CommandResult {
    exit_code: 3,
    stderr: "topicmove: {message}\nThe move is unfinished. Use `resume` to go on, or `abandon` to give it up.\n",
  }
}
