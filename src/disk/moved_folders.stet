// Makes a move's new folders, and removes its old ones. A new folder that stands for a moved one
// takes its permissions from that one, which is its model.
part of disk

// Returns each new folder's model, or refuses if the folders that it stands for differ.
pub fn LibraryFolder.models_for(self, origins: Map<Text, List<Text>>) -> Map<Text, Text> {
  var models = Map<Text, Text>()
  for path, olds in origins {
    model = olds[0]
    for other in olds[1..] {
      if not @permissions_of(other).matches(@permissions_of(model)) {
        fail refuse(
          "{model}/ and {other}/ have different permissions, so they can't be merged into the new folder {path}/"
        )
      }
    }

    models[path] = model
  }

  models
}

// Makes a folder and any missing ones above it.
fn LibraryFolder.make_folders(self, path: Str, models: Map<Text, Text>) {
  claim never uses files except [files.read, io.Folder.make_folders, LibraryFolder.make_like]

  for name in reverse addresses.folder_and_above(path) {
    if models.get(name) is some(model) and not @folder.exists(name) {
      wanted = @permissions_of(model)
      @make_like(name, wanted) catch e { fail @folder.error(name, e.reason) }
    }
  }

  @folder.make_folders(path)
}

// The folder is set up as a draft, since a resumed run leaves one that exists as it is.
fn LibraryFolder.make_like(self, path: Str, wanted: Permissions) {
  // **It only gets its name once it has its permissions.**
  claim before io.Folder.rename_new(_, _, to, _, _) {
    to == path and Permissions.give_to(wanted, _) returned _
  }

  claim never uses files except [
    files.read,
    io.Folder.make_folders,
    Permissions.give_to,
    io.Folder.rename_new,
  ]

  parent = addresses.folder_of(path)
  if not parent.is_empty() and not @folder.exists(parent) { @folder.make_folders(parent) }
  draft = draft_names.new_folder(parent, Process.user())
  @folder.make_folders(draft, mode: 0o700, durable: false)
  wanted.give_to(@folder.subfolder(draft))
  @folder.rename_new(draft, path)
}

// Makes each new folder read-only if its model is, now that everything has been moved into it.
pub fn LibraryFolder.limit_owners(self, models: Map<Text, Text>) {
  claim never uses files except [files.read, Permissions.limit_owner_of]

  for path, model in models {
    if @folder.exists(model) and @folder.exists(path) {
      @permissions_of(model).limit_owner_of(@folder.subfolder(path))
    }
  }
}

// Each folder has to come before its parent. One stays if someone has just saved a file in it.
pub fn LibraryFolder.remove_empty(self, folders: [Text]) {
  claim before io.Folder.remove_folder_if_empty(_, path, _) { folders.has(path) }
  claim never uses files except [io.Folder.remove_folder_if_empty, io.Folder.sync_all]

  var parents = Set<Text>()
  for name in folders {
    if @folder.remove_folder_if_empty(name, durable: false) {
      _ = parents.swap_remove(name)
      parents.add(addresses.folder_of(name))
    }
  }

  @folder.sync_all(parents.keys())
}
