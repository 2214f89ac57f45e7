// Writes a stage.
part of disk

// Makes a stage's changes, each by one rename, and returns once they're all durable. It can't fail
// with a bare io.Error, since that may name a draft or a folder and not the topic.
pub fn LibraryFolder.commit(self, stage: Stage, models: Map<Text, Text> = Map()) fails Refusal {
  claim before LibraryFolder.write(_, written, _, _) { identical(written, stage) }
  claim if succeeds { LibraryFolder.write returned _ }
  claim never uses files except [files.read, LibraryFolder.write]

  drafts = @drafts_for(stage)
  @write(stage, drafts, models) catch io.Error(failure) {
    fail @unwritten(@changes_needing(stage, drafts, failure), failure)
  }
}

// The files are written first and synced together, which is far quicker than a sync for each.
fn LibraryFolder.write(self, stage: Stage, drafts: Drafts, models: Map<Text, Text>) {
  // **Only the stage's changes are made,** each from a draft that has its text and has been synced.
  claim before LibraryFolder.put_in_place(_, change, draft) {
    stage.changes.has(change)
      and if change.after is some(:text(text)) {
        (any io.Folder.stage(_, _, bytes, at, _, _, _) returned _ { at == draft and bytes == text })
          and any io.Folder.sync_all(_, paths) returned _ { paths.has(draft) }
      }
  }

  // None is left out.
  claim if succeeds {
    every change in stage.changes { LibraryFolder.put_in_place(change: change) returned _ }
  }

  claim before io.Folder.stage(_, _, _, at, _, _, _) {
    any i in 0..stage.changes.size { at == drafts.name(i) }
  }

  claim before LibraryFolder.put_in_place(_, _, draft) {
    any i in 0..stage.changes.size { draft == drafts.name(i) }
  }

  claim before LibraryFolder.prepare_file(_, _, draft) {
    any i in 0..stage.changes.size { draft == drafts.name(i) }
  }

  claim before io.Folder.remove_tree(_, path, _) { path == draft_names.shared_folder }
  claim never uses files except [
    files.read,
    io.Folder.remove_tree,
    io.Folder.make_folders,
    io.Folder.stage,
    io.Folder.sync,
    io.Folder.sync_all,
    LibraryFolder.make_folders,
    LibraryFolder.make_private_subfolders,
    LibraryFolder.clear_private_drafts,
    LibraryFolder.prepare_file,
    LibraryFolder.put_in_place,
  ]

  @folder.remove_tree(draft_names.shared_folder, durable: false)
  @folder.make_folders(draft_names.shared_subfolder(drafts.depth))
  folders = Set.of(stage.changes.map(change => Text(addresses.folder_of(change.path)))).keys()
  if stage.step is :create {
    for name in folders {
      if name.is_empty() { continue }
      @make_folders(name, models) catch e {
        fail @unwritten(stage.changes.filter(change => addresses.folder_of(change.path) == name), e)
      }
    }
  }

  @make_private_subfolders(stage, drafts)
  var unsynced = List<Text>()
  for i, change in stage.changes {
    invariant every done in 0..i {
      if stage.changes[done].after is some(:text(wanted)) {
        unsynced.has(drafts.name(done))
          and any io.Folder.stage(_, _, bytes, at, _, _, _) returned _ {
            at == drafts.name(done) and bytes == wanted
          }
      }
    }

    unsynced.append(@prepare_file(change, drafts.name(i)) catch e { fail @unwritten([change], e) })

    some(:text(text)) = change.after else continue
    permissions_from = if stage.step is :create { change.origin } else { change.path }
    @folder.stage(permissions_from, text, at: drafts.name(i), durable: false) catch e {
      fail @unwritten([change], e)
    }

    unsynced.push(drafts.name(i))
  }

  @folder.sync_all(unsynced)
  for i, change in stage.changes {
    @put_in_place(change, drafts.name(i)) catch io.Error(failure) {
      fail @unwritten([change], failure)
    }
  }

  @folder.sync_all(folders)

  // A removal was a move into the drafts, which only lasts once its new folder is synced as well.
  if stage.changes.any(change => change.after is none) {
    @folder.sync(draft_names.shared_subfolder(drafts.depth))
    @folder.sync_all(folders)
  }

  @clear_private_drafts(stage, drafts)
}

// Makes the draft of a file that isn't a topic. Returns what has to be synced before the change.
fn LibraryFolder.prepare_file(self, change: Change, draft: Str) -> List<Text> {
  claim before file_details.make_hard_link_in(_, from, at) { from == change.origin and at == draft }
  claim before io.Folder.stage_with(_, from, at, _, _, _, _) {
    from == change.origin and at == draft
  }

  claim before file_details.make_symlink_below(_, at, _) { at == draft }
  claim never uses files except [
    files.read,
    file_details.make_hard_link_in,
    file_details.make_symlink_below,
    io.Folder.stage_with,
  ]

  if change.after is some(:other(:link(target))) {
    file_details.make_symlink_below(@folder, draft, target)
  }

  if change.after is some(:other(:plain)) {
    // Linux won't link a colleague's file that this user can't write, and some disks link none.
    file_details.make_hard_link_in(@folder, change.origin, draft) catch io.Error {
      reason: :denied | :unsupported | :invalid,
      ..,
    } {
      source = @folder.open(change.origin)
      @folder.stage_with(
        change.origin,
        at: draft,
        durable: false,
        fill: add => source.read_with(f: add),
      )
      return [Text(draft)]
    }
  }

  // A copy that was already there may not be durable.
  if change.before is not some(:other(:plain)) { return [] }
  change.copies.filter(name => not @is_same_file(change.path, name))
}

// Writers don't take the library's lock, and can save a topic at any moment. So the old version is
// moved aside, looked at once more, and put back unless it's seen to be unedited.
fn LibraryFolder.put_in_place(self, change: Change, draft: Str) {
  // **No other topic is overwritten,** and this one only if it was just seen to be as it was read.
  claim before io.Folder.rename_new(_, from, to, _, _) { from == draft and to == change.path }
  claim before io.Folder.swap(_, from, to, _) {
    from == draft and to == change.path and is_seen_unedited(change)
  }

  claim before io.Folder.rename(_, from, to, _, _) {
    ((from == draft and to == change.path) or (from == change.path and to == draft))
      and is_seen_unedited(change)
  }

  // It only returns once the change has been made, whether or not the disk can swap.
  claim if succeeds {
    if change.before is not none and change.after is none {
      io.Folder.rename(from: change.path, to: draft) returned _
    } else {
      io.Folder.rename_new returned _
        or io.Folder.swap returned true
        or io.Folder.rename(from: draft, to: change.path) returned _
    }
  }

  claim never uses files except [files.read, io.Folder.rename_new, io.Folder.swap, io.Folder.rename]

  path = change.path
  before = change.before else {
    // The draft's folder has just been written in, so it's the other that's at fault.
    return @folder.rename_new(draft, path, durable: false) catch e {
      fail @folder.error(path, e.reason)
    }
  }

  for name in change.copies {
    if not @folder.exists(name) { fail refuse("{name} was removed during the move") }
  }

  edited = refuse("{path} was edited during the move, or is open for writing")
  if not @is_unedited(path, before, change.copies) { fail edited }
  if change.after is none {
    @folder.rename(path, draft, durable: false)
  } else if not @folder.swap(draft, path, durable: false) {
    return @folder.rename(draft, path, durable: false)  // This disk can't swap, as NFS can't.
  }

  {
    if not @is_unedited(draft, before, change.copies) { fail edited }
  } catch e {
    @folder.rename(draft, path)
    fail e
  }
}

spec fn is_seen_unedited(change: Change) -> Bool {
  match change.before {
    some(:text(before)) => LibraryFolder.still_has(path: change.path, text: before) returned true
    some(:other(:plain)) => change.copies.first() is some(name)
      and LibraryFolder.has_copy(path: change.path, other: name) returned true
    some(:other(file)) => LibraryFolder.is_still(path: change.path, file: file) returned true
    none => false
  }
}
