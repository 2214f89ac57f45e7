// Who may do what in a folder.
import file_details
import io
import unix

const access_name = "system.posix_acl_access"
const default_name = "system.posix_acl_default"

// An ACL is as Linux stores it, and is empty if the folder has none.
pub data Permissions {
  mode: Int,
  user: Int,
  group: Int,
  access_acl: List<u8>,
  default_acl: List<u8>,
}

pub fn of(folder: io.Folder) -> Permissions {
  found = file_details.metadata_of(folder)
  Permissions {
    mode: found.mode,
    user: found.user,
    group: found.group,
    access_acl: acl_of(folder, access_name),
    default_acl: acl_of(folder, default_name),
  }
}

fn acl_of(folder: io.Folder, name: Str) -> List<u8> {
  match FileInfo.get_attribute(folder.handle, name) {
    :ok(acl) => acl
    :failed(:missing | :unsupported) => []
    :failed(reason) => fail folder.error("", reason)
  }
}

// An ACL may keep someone out whatever the mode says.
pub fn Permissions.lets_everyone_in(self) -> Bool {
  (@mode & 0o555) == 0o555 and @access_acl.is_empty()
}

const root = 0

// Whether one new folder can stand for both. Their owners only count for root, who would keep them.
pub fn Permissions.matches(self, other: Permissions) -> Bool {
  self == Permissions { ..other, user: if Process.user() == root { other.user } else { @user } }
}

const owners_rights = 0o700

// Sets up a new, empty folder. Its owner keeps every right for now, so that it can be filled.
pub fn Permissions.give_to(self, folder: io.Folder) {
  try_to_give(folder, group: @group)
  given = if file_details.metadata_of(folder).group == @group { self } else { @for_another_group() }
  set_acl(folder, access_name, given.access_acl)
  set_acl(folder, default_name, given.default_acl)
  set_mode(folder, given.mode | owners_rights)
  try_to_give(folder, user: @user)
  folder.sync()
}

// Once a new folder has been filled, takes the rights from its owner that the old one didn't give.
pub fn Permissions.limit_owner_of(self, folder: io.Folder) {
  withheld = owners_rights & ~@mode
  if withheld == 0 { return }
  set_mode(folder, file_details.metadata_of(folder).mode & ~withheld)
  folder.sync()
}

// Only root can give a folder to another user, or to a group that they aren't in.
fn try_to_give(folder: io.Folder, user: Int? = none, group: Int? = none) {
  file_details.set_metadata(folder, user: user, group: group) catch io.Error {
    reason: :denied | :invalid | :unsupported,
    ..,
  } {}
}

// Anyone may be in the new group, and the old one's members become everyone else. So each of those
// gets only the rights that both had.
fn Permissions.for_another_group(self) -> Permissions {
  access_acl = acl_for_another_group(@access_acl)
  shared = @mode & (@mode >> 3) & rights_in(access_acl, [others_tag])

  // With an ACL, the mode's middle bits limit the users and groups that it names.
  middle = if access_acl.is_empty() { shared << 3 } else { @mode & 0o070 }
  Permissions {
    ..self,
    mode: (@mode & 0o7700) | middle | shared,
    access_acl,
    default_acl: acl_for_another_group(@default_acl),
  }
}

// After a version, each of an ACL's entries has a tag, rights and an id, with their low bytes
// first.
const first_entry = 4
const entry_size = 8
const rights_offset = 2
const group_tag: u8 = 0x04
const named_group_tag: u8 = 0x08
const mask_tag: u8 = 0x10
const others_tag: u8 = 0x20

fn acl_for_another_group(acl: [u8]) -> List<u8> {
  shared = rights_in(acl, [group_tag, mask_tag, others_tag])
  var narrowed = copy acl
  for at in first_entry..acl.size by entry_size {
    if acl[at] == others_tag { narrowed[at + rights_offset] = shared }
    if acl[at] == group_tag {
      narrowed[at + rights_offset] = shared & rights_in(acl, [named_group_tag])
    }
  }

  narrowed
}

// Returns the rights that every entry with one of these tags gives.
fn rights_in(acl: [u8], tags: [u8]) -> u8 {
  var rights: u8 = 0o7
  for at in first_entry..acl.size by entry_size {
    if tags.has(acl[at]) { rights &= acl[at + rights_offset] }
  }

  rights
}

fn set_mode(folder: io.Folder, mode: Int) {
  // Some disks give every folder one mode, and refuse to set it.
  if file_details.metadata_of(folder).mode != mode { file_details.set_metadata(folder, mode: mode) }
}

pub fn remove_default_acl(folder: io.Folder) { set_acl(folder, default_name, []) }

fn set_acl(folder: io.Folder, name: Str, acl: [u8]) {
  if acl_of(folder, name) == acl { return }  // The disk may not have ACLs at all.
  if FileControl.set_attribute(folder.handle, name, acl) is :failed(reason) {
    fail folder.error("", reason)
  }
}
