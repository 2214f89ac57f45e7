// Words a failed write by the topics that it was for, since a draft's path means nothing to a user.
part of disk

// Says which topics a failure kept from being written, and what other file was at fault, if any.
fn LibraryFolder.unwritten(self, changes: [Change], failure: io.Error) -> Refusal {
  first = changes[0]
  verb = if first.before is none {
    "create"
  } else if first.after is none {
    "remove"
  } else {
    "replace"
  }

  noun = if changes.all(change => addresses.is_topic(change.path)) { "topic" } else { "file" }
  others = if changes.size > 1 {
    " and {(changes.size - 1).with_noun("other {noun}", "other {noun}s")}"
  } else {
    ""
  }

  refuse("can't {verb} {first.path}{others}: {@cause(first.path, failure)}")
}

// Says why `path` couldn't be written. It only names what was at fault if that's another file, or
// another folder that its draft was in.
fn LibraryFolder.cause(self, path: Str, failure: io.Error) -> Text {
  if failure.path == @folder.name_of(path)
      or failure.path.starts_with("{@folder.name_of(draft_names.shared_folder)}/") {
    return "{failure.reason}"
  }

  host = draft_names.host_folder(failure.path) else return failure.unquoted()
  is_own_folder = host == @folder.name_of(addresses.folder_of(path))
  if is_own_folder { "{failure.reason}" } else { "{host}: {failure.reason}" }
}

// When a step that topics share fails, such as a sync, its path has to say which it was for.
fn LibraryFolder.changes_needing(
  self,
  stage: Stage,
  drafts: Drafts,
  failure: io.Error,
) -> List<Change> {
  var concerned = List<Change>()
  for i, change in stage.changes {
    folder = addresses.folder_of(change.path)
    needed = [drafts.name(i), folder, drafts.kept_in.get(i) else folder]
    if needed.any(path => @folder.name_of(path) == failure.path) { concerned.push(change) }
  }

  if concerned.is_empty() { stage.changes } else { concerned }
}
