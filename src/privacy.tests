// Who can read what, while a move is unfinished and afterwards.
import file_details
import io
import server/scenarios { main_host, run_command }
import ./addresses
import ./machine { set_mode, with_files }

// The bits of a mode that apply to a stranger.
const stranger = 0o007

// Whether such a reader can get at a file with these words, by any name and wherever it is.
fn can_read(reader: Int, words: Str) -> Bool {
  wanted = Text(words)
  main_host().run_function(() => {
    docs = io.Folder.open_to_read("docs")
    for entry in docs.walk(enter: _ => true) {
      if entry.stat.kind is not :file or not docs.read_text(entry.name).contains(wanted) {
        continue
      }

      var is_allowed = allows(docs, entry.name, reader & 0o444)
      for folder in addresses.folders_above(entry.name) {
        if not allows(docs, folder, reader & 0o111) { is_allowed = false }
      }

      if is_allowed { return true }
    }

    false
  })
}

fn allows(docs: io.Folder, path: Str, right: Int) -> Bool {
  file_details.metadata_in(docs, path) is some(found) and (found.mode & right) != 0
}

test "a stopped move doesn't expose a topic that's in a private folder" with scenarios {
  link = "[a](../radio/setup.md)"
  files: List<(Str, Str)> = [
    ("radio/setup.md", ""),
    ("core/i.md", link),
    ("secret/keys.md", "PIN [a](../radio/setup.md)"),
  ]
  with_files(files, "move radio/setup.md -> install/radio.md", () => {
    set_mode("docs/secret", 0o700)
    set_mode("docs/core", 0o555)
    expect run_command("apply docs plan").exit_code == 3
    expect can_read(stranger, link) and not can_read(stranger, "PIN")
  })
}
