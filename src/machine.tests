// Runs the real main on a simulated machine, and reads back all that's in its library, docs.
import file_details
import io
import system
import server/scenarios { main_host, write_file }
import ./addresses
import ./main as program

// A file whose text is `-> TARGET` is a symbolic link.
pub fn with_files(files: [(Str, Str)], plan: Str, scene: fn()) {
  scenarios.run(program.main, autostart: false, () => {
    for (path, text) in files { put(path, text) }
    write_file("plan", plan)
    scene()
  })
}

pub fn put(path: Str, text: Str) {
  target = Text(text.strip_prefix("-> ") else return write_file("docs/{path}", text))
  at = "docs/{path}"
  main_host().run_function(() => {
    io.make_folders(system.any_path(addresses.folder_of(at)))
    file_details.make_symlink(system.any_path(target), system.any_path(at))
    io.sync_tree("docs")
  })
}
