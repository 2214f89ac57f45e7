// A stage's new files are made under temporary names, and the old ones are moved aside to those.
// Either is a draft, and nobody may be able to read it who couldn't read the file that it came
// from.
part of disk

// Most drafts are `depth` below the shared folder. But those from a folder that keeps anyone out
// stay in that folder, where its permissions cover them, and where a colleague who may write there
// can clear them away. `kept_in` has those folders, by their changes' indexes.
type Drafts { depth: Size, kept_in: Map<Size, Text>, user: Int }

fn Drafts.name(self, index: Size) -> Text {
  folder = @kept_in.get(index) else return draft_names.shared_file(@depth, index)
  draft_names.private_file(folder, @user, index)
}

fn LibraryFolder.drafts_for(self, stage: Stage) -> Drafts {
  user = Process.user()
  var kept_in = Map<Size, Text>(), known = Map<Text, Text?>()
  for i, change in stage.changes {
    // A draft has its origin's contents at first, and then those that it replaced.
    for path in [change.origin, if change.before is none { change.origin } else { change.path }] {
      folder = addresses.folder_of(path)
      if not known.has(folder) {
        known[folder] = @private_drafts_folder(folder, user) catch e {
          fail @unwritten([change], e)
        }
      }

      if known[folder] is some(private) {
        kept_in[i] = private
        break
      }
    }
  }

  Drafts { depth: drafts_depth(stage), kept_in, user }
}

// Returns where a folder's drafts stay, or none if all who can enter the library can enter it.
fn LibraryFolder.private_drafts_folder(self, folder: Str, user: Int) -> Text? {
  for name in addresses.folder_and_above(folder) {
    if name.is_empty() or @permissions_of(name).lets_everyone_in() { continue }

    // `stage` fails for a file of a group that this user isn't in, if the draft inherits an ACL.
    has_default_acl = not @permissions_of(folder).default_acl.is_empty()
    return if has_default_acl { draft_names.private_subfolder(folder, user) } else { Text(folder) }
  }

  none
}

fn LibraryFolder.permissions_of(self, folder: Str) -> Permissions {
  permissions.of(@folder.subfolder(folder))
}

// Makes the subfolders in which drafts inherit no ACL.
fn LibraryFolder.make_private_subfolders(self, stage: Stage, drafts: Drafts) {
  claim before io.Folder.make_folders(_, path, _, _) { is_draft(path) }
  claim never uses files except [files.read, io.Folder.make_folders, permissions.remove_default_acl]

  var made = Set<Text>()
  for i, folder in drafts.kept_in {
    if not is_draft(folder) or made.has(folder) { continue }
    made.add(folder)
    {
      @folder.make_folders(folder)
      permissions.remove_default_acl(@folder.subfolder(folder))
    } catch e {
      fail @unwritten([stage.changes[i]], e)
    }
  }
}

// Removes what a finished stage has left in private folders.
fn LibraryFolder.clear_private_drafts(self, stage: Stage, drafts: Drafts) {
  claim before io.Folder.remove(_, path, _) {
    is_draft(path) or any i, _ in drafts.kept_in { path == drafts.name(i) }
  }

  claim never uses files except [io.Folder.remove, io.Folder.sync_all]

  for i, _ in drafts.kept_in {
    @folder.remove(drafts.name(i), durable: false) catch e {
      fail @unwritten([stage.changes[i]], e)
    }
  }

  folders = Set.of(drafts.kept_in.values()).keys()
  @folder.sync_all(folders)
  for folder in folders {
    if is_draft(folder) { @folder.remove(folder) }
  }
}

// A symbolic link can't be made where it would lead out of the library, even as a draft. So drafts
// go as deep below their folder as the stage's deepest link is in the library.
fn drafts_depth(stage: Stage) -> Size {
  links = stage.changes.filter_map(change => if change.after is some(:other(:link(_))) {
    some(change.path.count("/"))
  } else {
    none
  })

  links.max() else 0
}

// Removes the drafts that a run has left among the library's files.
pub fn LibraryFolder.remove_drafts(self) {
  claim before io.Folder.remove(_, path, _) { is_draft(path) }
  claim before io.Folder.remove_tree(_, path, _) { is_draft(path) }
  claim never uses files except [
    files.read,
    io.Folder.remove,
    io.Folder.remove_tree,
    io.Folder.sync_all,
  ]

  entries = @all_entries()
  for entry in entries {
    if not is_draft(entry.name) { continue }

    // A colleague's may be an empty folder that this user can't list, or be where they can't write.
    {
      @folder.remove(entry.name, durable: false) catch io.Error { reason: :not_empty, .. } {
        @folder.remove_tree(entry.name, durable: false)
      }
    } catch io.Error { reason: :denied, .. } {}
  }

  // A killed run may have removed others, and not made that durable.
  @folder.sync_all([""] + entries.filter(entry => is_plain_folder(entry)).map(entry => entry.name))
}
