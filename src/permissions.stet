// Who may do what in a folder.
import file_details
import io
import unix

const access_name = "system.posix_acl_access"
const default_name = "system.posix_acl_default"

// An ACL is as Linux stores it, and is empty if the folder has none.
pub data Permissions { mode: Int, access_acl: List<u8>, default_acl: List<u8> }

pub fn of(folder: io.Folder) -> Permissions {
  Permissions {
    mode: file_details.metadata_of(folder).mode,
    access_acl: acl_of(folder, access_name),
    default_acl: acl_of(folder, default_name),
  }
}

fn acl_of(folder: io.Folder, name: Str) -> List<u8> {
  match FileInfo.get_attribute(folder.handle, name) {
    :ok(acl) => acl
    :failed(:missing | :unsupported) => []
    :failed(reason) => fail folder.error("", reason)
  }
}

// An ACL may keep someone out whatever the mode says.
pub fn Permissions.lets_everyone_in(self) -> Bool {
  (@mode & 0o555) == 0o555 and @access_acl.is_empty()
}

pub fn remove_default_acl(folder: io.Folder) { set_acl(folder, default_name, []) }

fn set_acl(folder: io.Folder, name: Str, acl: [u8]) {
  if acl_of(folder, name) == acl { return }  // The disk may not have ACLs at all.
  if FileControl.set_attribute(folder.handle, name, acl) is :failed(reason) {
    fail folder.error("", reason)
  }
}
