// Tells whether a file is still as it was read, or the same as its copy.
part of disk

// Whether nothing is lost if what's at `path` is replaced.
fn LibraryFolder.is_unedited(self, path: Str, before: Contents, copies: [Text]) -> Bool {
  match before {
    :text(text) => @still_has(path, text)
    :other(:plain) => @has_copy(path, copies[0])
    :other(file) => @is_still(path, file)
  }
}

// A file that's open for writing counts as edited, since what's written next would be lost.
fn LibraryFolder.still_has(self, path: Str, text: [u8]) -> Bool {
  claim if succeeds and result {
    last io.Folder.read(path: path) returned found and found == text
  }

  @folder.is_open_for_writing(path) != true and @folder.read(path) == text
}

fn LibraryFolder.is_still(self, path: Str, file: File) -> Bool {
  @folder.stat(path) is some(stat) and @other_file(path, stat) == file
}

// What's written to an open file only reaches its copy if that's a hard link.
fn LibraryFolder.has_copy(self, path: Str, other: Str) -> Bool {
  @is_same_file(path, other)
    or (@folder.is_open_for_writing(path) != true and @has_same_bytes(path, other))
}

const chunk_bytes = 1 << 18

// Whether both are plain files with the same bytes. Two names of one file needn't be readable.
pub fn LibraryFolder.has_same_bytes(self, path: Str, other: Str) -> Bool {
  if @is_same_file(path, other) { return true }
  (file, twin) = (@folder.open(path), @folder.open(other))
  stat = file.stat()
  if stat.size != twin.size() { return false }
  for at in 0..stat.size by chunk_bytes {
    size = min(chunk_bytes, stat.size - at)
    if file.read_exact(at, size) != twin.read_exact(at, size) { return false }
  }

  file.stat() == stat
}

fn LibraryFolder.is_same_file(self, path: Str, other: Str) -> Bool {
  @folder.stat(path) is some(one)
    and one.kind is :file
    and @folder.stat(other) is some(two)
    and one.is_same_file(two)
}
