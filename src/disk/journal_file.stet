// Reads, saves and removes the journal.
part of disk

const journal_file = ".topicmove/journal.json"

pub fn LibraryFolder.journal(self) -> Journal? {
  text = @folder.read(journal_file) catch io.Error { reason: :missing, .. } { return none }
  json.decode_saved<Journal>(text) catch e {
    fail refuse("{journal_file} can't be read, so remove it to give up the move: {e}")
  }
}

pub fn LibraryFolder.may_have_journal(self) -> Bool {
  @folder.exists(journal_file) catch _ { true }
}

// This also syncs the topics and their folders. A killed run may have left changes that can be seen
// and aren't durable, and the stages that follow build on them. Other files may be private.
pub fn LibraryFolder.save_journal(self, journal: Journal) {
  claim before io.Folder.save(_, path, _, _, _) { path == journal_file }
  claim never uses files except [
    files.read,
    io.Folder.make_folders,
    io.Folder.sync_tree,
    io.Folder.sync_all,
    io.Folder.save,
  ]

  @folder.make_folders(work_folder)
  @folder.sync_tree(work_folder)
  own = @entries().filter(entry => is_topic_file(entry) or is_plain_folder(entry))
  @folder.sync_all([""] + own.map(entry => entry.name))
  @folder.save(journal_file, json.encode(journal))
}

pub fn LibraryFolder.remove_journal(self) {
  claim before io.Folder.remove_tree(_, path, _) { path == work_folder }
  claim never uses files except [io.Folder.remove_tree]

  @folder.remove_tree(work_folder)
}
