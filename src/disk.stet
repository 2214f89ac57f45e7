// The library's folder. No symbolic link in it is followed.
import file_details
import io
import system
import ./addresses { Root }
import ./library { Library }
import ./published
import ./refusal { refuse }
import ./rehearsal { Stage }
import ./topics { Topic }

// While one is open, no other run can change the library.
pub type LibraryFolder { folder: io.Folder, root: Root, lock: io.Lock }

pub fn open_to_read(path: Path) -> LibraryFolder {
  locked(path, io.Folder.open_to_read(path), shared: true)
}

fn locked(path: Path, take folder: io.Folder, shared: Bool) -> LibraryFolder {
  lock = folder.lock(wait: 0s, shared: shared) catch io.Error { reason: :busy, .. } {
    fail refuse("another run is using the library")
  }

  names = io.real_path(path).split('/').filter(name => not name.is_empty()).map(name => Text(name))
  LibraryFolder { folder, root: Root { names }, lock }
}

// A topic that can't be read is a failure, since it may refer to one that's about to move.
pub fn LibraryFolder.load(self) -> Library {
  var topics = Map<Text, Topic>()
  for entry in @entries() {
    if entry.stat.kind is not :file or not addresses.is_topic(entry.name) { continue }
    text = @folder.read(entry.name)
    if text.has(0) {
      fail refuse("{entry.name} has NUL bytes. If it's UTF-16, save it as UTF-8")
    }

    topics[entry.name] = Topic.parse(text)
  }

  list = @folder.read_text(published.file_name) catch io.Error { reason: :missing, .. } { "" }
  Library { root: @root, topics, published: published.parse(list) }
}

fn LibraryFolder.entries(self) -> List<io.Entry> {
  @folder.walk(enter: below => not addresses.is_hidden(below))
}

// Refuses stages that something other than a topic stands in the way of.
pub fn LibraryFolder.check_paths(self, stages: [Stage]) {
  var links = List<(Text, Text)>()
  for entry in @entries() {
    if entry.stat.kind is not :link or addresses.is_hidden(entry.name) { continue }
    links.push(
      (entry.name, system.decode_file_name(file_details.link_target_in(@folder, entry.name)))
    )
  }

  for stage in stages {
    for change in stage.changes {
      if stage.step is :create and change.before is none { @check_free(change.path) }

      // A reference by way of a link isn't seen, so it would break when its stub is retired.
      if stage.step is not :stub | :retire { continue }
      if links.first_where(((name, target)) => @root.is_alias(name, target, change.path))
          is some((link, _)) {
        fail refuse(
          "{change.path} has a second address, through the symbolic link {link}. Remove the link first"
        )
      }
    }
  }
}

fn LibraryFolder.check_free(self, path: Str) {
  for at in path.bytes.find_all_bytes("/") {
    stat = @folder.stat(path[..at]) else return
    if stat.kind is not :folder {
      fail refuse("{path[..at]} isn't a folder, so {path} can't be created")
    }
  }

  if @folder.exists(path) { fail refuse("{path} already exists, and isn't a plain file") }
}
