// Reads the library into memory.
part of disk

// A topic that can't be read is a failure, since it may refer to one that's about to move.
pub fn LibraryFolder.load(self) -> Library {
  var topics = Map<Text, Topic>(), others = Map<Text, File>(), folders = Set.of([Text("")])
  for entry in @entries() {
    if entry.stat.kind is :folder { folders.add(entry.name) }
    if not is_topic_file(entry) {
      if @other_file(entry.name, entry.stat) is some(file) { others[entry.name] = file }
      continue
    }

    text = @folder.read(entry.name)
    if text.has(0) {
      fail refuse("{entry.name} has NUL bytes. If it's UTF-16, save it as UTF-8")
    }

    topics[entry.name] = Topic.parse(text)
  }

  var library = Library {
    root: @root,
    topics,
    files: others,
    folders,
    published: @read_published(),
  }

  for path in unlisted_paths(library) { @add_hidden(edit library, path) }
  for path in library.files.keys().filter(path => library.real_path(path) is none) {
    library.files[path] = :looping
  }

  library
}

// The paths that are in use, and may lead into a hidden folder.
fn unlisted_paths(library: Library) -> Set<Text> {
  var paths = Set.of(library.published.addresses.keys().map(address => address.path))
  for path, file in library.files {
    if file is :link(_) { paths.add(path) }
  }

  for path, topic in library.topics {
    for spelling in topic.references {
      target = target_in(library.root, path, topic, spelling) else continue
      if not library.has(target.path) { paths.add(target.path) }
    }
  }

  paths
}

// Hidden folders can be huge or private, so only what's on the way to this path is looked at.
fn LibraryFolder.add_hidden(self, edit library: Library, path: Str) {
  _ = other_files.real_path(@root, path, at => {
    folder = addresses.folder_of(at)
    if addresses.is_hidden(folder) and library.folders.has(folder) and not library.files.has(at) {
      @add_entry(edit library, at) catch io.Error { reason: :denied, .. } {
        library.files[at] = :special
      }
    }

    library.file(at)
  })
}

fn LibraryFolder.add_entry(self, edit library: Library, path: Str) {
  stat = (@folder.stat(path) catch io.Error { reason: :invalid, .. } { none }) else return
  if stat.kind is :folder { library.folders.add(path) }
  if @other_file(path, stat) is some(file) { library.files[path] = file }
}

// A stub that's retired because its line was missing can't be brought back.
fn LibraryFolder.read_published(self) -> Published {
  // **The list of what's published wasn't half written,** as far as Linux can tell.
  claim before published.parse(list) {
    LibraryFolder.still_has(path: published.file_name, text: list.bytes) returned true
  }

  name = published.file_name
  text = @folder.read_text(name) catch io.Error { reason: :missing, .. } { return Published {} }
  if not @still_has(name, text) {
    fail refuse("{name} is being edited, or is open for writing")
  }

  published.parse(text)
}
