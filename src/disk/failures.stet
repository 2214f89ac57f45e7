// Words a failed write by the topics that it was for, since a draft's path means nothing to a user.
part of disk

// Says which topics a failure kept from being written, and what other file was at fault, if any.
fn LibraryFolder.unwritten(self, changes: [Change], failure: io.Error) -> Refusal {
  first = changes[0]
  verb = if first.before is none {
    "create"
  } else if first.after is none {
    "remove"
  } else {
    "replace"
  }

  noun = if changes.all(change => addresses.is_topic(change.path)) { "topic" } else { "file" }
  others = if changes.size > 1 {
    " and {(changes.size - 1).with_noun("other {noun}", "other {noun}s")}"
  } else {
    ""
  }

  is_own_file = failure.path == @folder.name_of(first.path)
    or failure.path.starts_with("{@folder.name_of(drafts_folder)}/")
  (folder, draft) = failure.path.cut_text("/{draft_prefix}")
  cause = if is_own_file
      or (draft is not none and folder == @folder.name_of(addresses.folder_of(first.path))) {
    "{failure.reason}"
  } else if draft is not none {
    "{folder}: {failure.reason}"
  } else {
    failure.unquoted()
  }

  refuse("can't {verb} {first.path}{others}: {cause}")
}
