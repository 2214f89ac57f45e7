// What drafts are called. Those that are among the library's files have their user's id in their
// names, so that a colleague's are never in the way.

// Where drafts go unless they have to stay in a private folder.
pub const shared_folder = ".topicmove/drafts"

const prefix = ".topicmove-draft-"

pub fn shared_subfolder(depth: Size) -> Text { shared_folder + "/d".repeat(depth) }

// `index` is that of the draft's change in its stage.
pub fn shared_file(depth: Size, index: Size) -> Text { "{shared_subfolder(depth)}/{index}" }

pub fn private_file(folder: Str, user: Int, index: Size) -> Text {
  "{folder}/{prefix}{user}-{index}"
}

// Holds a private folder's drafts, if they mustn't inherit its ACL.
pub fn private_subfolder(folder: Str, user: Int) -> Text { "{folder}/{prefix}{user}" }

pub fn new_folder(parent: Str, user: Int) -> Text {
  "{parent}/{prefix}{user}-folder".trim_prefix("/")
}

// Whether a file or a folder among the library's own has one of these names.
pub fn is_draft(path: Str) -> Bool { (path.cut_last('/').1 else path).starts_with(prefix) }

// If a path leads to or through such a name, returns the library's folder that has it.
pub fn host_folder(path: Str) -> Str? {
  (folder, rest) = path.cut_text("/{prefix}")
  if rest is none { none } else { folder }
}

test "each name among the library's files is known for a draft's, and gives its folder back" {
  subfolder = private_subfolder("a/b", 7)
  path =
    each(private_file("a/b", 7, 0), subfolder, private_file(subfolder, 7, 0), new_folder("a/b", 7))
  expect is_draft(path) and host_folder(path) == "a/b"
  expect not is_draft("a/b/c.md") and host_folder("a/b/c.md") is none
}
