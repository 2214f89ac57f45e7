// Looks for a published.txt above or below the library, which shows that the wrong folder was
// given.
part of disk

// Refuses a folder that's only a part of a library, since what's published there wouldn't be seen.
// `path` is what it was opened by.
pub fn LibraryFolder.check_whole(self, path: Path) {
  for depth in reverse 0..@root.names.size {
    absolute = @root.names[..depth].map(name => "/{name}").join("") + "/{published.file_name}"
    relative = "{path}/{"../".repeat(@root.names.size - depth)}{published.file_name}"

    // A folder that can't be entered blocks the way down to those below it, and up to those above.
    if is_list(absolute) else is_list(relative) else false {
      fail refuse(
        "{absolute} is above {@folder.name}. Give the folder that holds it as the library"
      )
    }
  }
}

// Whether anything but a folder is at this path, or none if that can't be seen.
fn is_list(path: Str) -> Bool? {
  found = file_details.metadata(
    system.any_path(path),
    follow: false,
  ) catch io.Error { reason: :denied, .. } {
    return none
  }

  found is some(file) and file.kind is not :folder
}

// A folder with no published.txt may be above the real library. Returns the addresses that a list
// further down publishes, each with that list's path.
pub fn LibraryFolder.published_below(self, library: Library) -> Map<Address, Text> {
  var found = Map<Address, Text>()
  lists = library.files.keys().filter(path => path.ends_with("/{published.file_name}"))
  if lists.is_empty() or library.files.has(published.file_name) { return found }
  atlas = library.atlas()
  for path in lists {
    if library.files[path] is not :plain { continue }
    text = @folder.read(path) catch io.Error { reason: :denied, .. } { continue }
    list = published.parse_below(addresses.folder_of(path), text.utf8_lossy())
    for address, _ in atlas.entries {
      if list.has(address) { found[address] = path }
    }
  }

  found
}
