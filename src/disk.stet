// The library's folder. No symbolic link in it is followed.
import io
import ./addresses { Root }
import ./library { Library }
import ./published
import ./refusal { refuse }
import ./topics { Topic }

// While one is open, no other run can change the library.
pub type LibraryFolder { folder: io.Folder, root: Root, lock: io.Lock }

pub fn open_to_read(path: Path) -> LibraryFolder {
  locked(path, io.Folder.open_to_read(path), shared: true)
}

fn locked(path: Path, take folder: io.Folder, shared: Bool) -> LibraryFolder {
  lock = folder.lock(wait: 0s, shared: shared) catch io.Error { reason: :busy, .. } {
    fail refuse("another run is using the library")
  }

  names = io.real_path(path).split('/').filter(name => not name.is_empty()).map(name => Text(name))
  LibraryFolder { folder, root: Root { names }, lock }
}

// A topic that can't be read is a failure, since it may refer to one that's about to move.
pub fn LibraryFolder.load(self) -> Library {
  var topics = Map<Text, Topic>()
  for entry in @folder.walk(enter: below => not addresses.is_hidden(below)) {
    if entry.stat.kind is not :file or not addresses.is_topic(entry.name) { continue }
    text = @folder.read(entry.name)
    if text.has(0) {
      fail refuse("{entry.name} has NUL bytes. If it's UTF-16, save it as UTF-8")
    }

    topics[entry.name] = Topic.parse(text)
  }

  list = @folder.read_text(published.file_name) catch io.Error { reason: :missing, .. } { "" }
  Library { root: @root, topics, published: published.parse(list) }
}
