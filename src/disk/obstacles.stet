// Looks on the disk for what would stop a stage, before any is written.
part of disk

// Refuses stages that something on the disk stands in the way of. `library` is as they leave it.
pub fn LibraryFolder.check_paths(self, stages: [Stage], library: Library) {
  // There may be thousands of links to other files, and those lead to no topic.
  var links = List<(Text, Text)>()
  for path, file in library.files {
    :link(target) = file else continue
    if addresses.is_hidden(path) or library.files.has(@root.link_end(path, target)) { continue }
    links.push((path, target))
  }

  for stage in stages {
    for change in stage.changes {
      if stage.step is :create and change.before is none {
        @check_free(change.path) catch io.Error(failure) { fail @unwritten([change], failure) }
      }

      if change.before is some(:other(:plain)) {
        for name in change.copies {
          if @folder.stat(name)?.kind is some(:file) and not @has_same_bytes(change.path, name) {
            fail refusal.taken(name, change.path)
          }
        }
      }

      // A reference by way of a link isn't seen, so it would break when its stub is retired.
      if stage.step is not :stub | :retire or change.before is not some(:text(_)) { continue }
      if links.first_where(((name, target)) => @root.is_alias(name, target, change.path))
          is some((link, _)) {
        fail refusal.has_alias(change.path, link)
      }
    }
  }
}

fn LibraryFolder.check_free(self, path: Str) {
  for at in path.bytes.find_all_bytes("/") {
    stat = @folder.stat(path[..at]) else return
    if stat.kind is not :folder {
      fail refuse("{path[..at]} isn't a folder, so {path} can't be created")
    }
  }

  if @folder.exists(path) { fail refusal.not_plain(path) }
}
