// The library's folder. No symbolic link in it is followed. This file opens and lists it, and each
// part does one job there.
part disk/loading, disk/other_lists, disk/obstacles, disk/comparing
part disk/journal_file, disk/writing, disk/drafts, disk/moved_folders, disk/failures

import file_details
import io
import json
import system
import unix
import ./addresses { Address, Root }
import ./disk/draft_names { is_draft }
import ./journal { Journal }
import ./library { Library, target_in }
import ./other_files { File }
import ./permissions { Permissions }
import ./published { Published }
import ./refusal { Refusal, refuse }
import ./rehearsal { Change, Contents, Stage }
import ./topics { Topic }

const work_folder = ".topicmove"

// While one is open, no other run can change the library.
pub type LibraryFolder { folder: io.Folder, root: Root, lock: io.Lock }

pub fn open_to_read(path: Path) -> LibraryFolder {
  locked(path, io.Folder.open_to_read(path), shared: true)
}

pub fn open_to_edit(path: Path) -> LibraryFolder {
  locked(path, io.Folder.open_to_edit(path), shared: false)
}

fn locked(path: Path, take folder: io.Folder, shared: Bool) -> LibraryFolder {
  lock = folder.lock(wait: 0s, shared: shared) catch io.Error { reason: :busy, .. } {
    fail refuse("another run is using the library")
  }

  names = io.real_path(path).split('/').filter(name => not name.is_empty()).map(name => Text(name))
  LibraryFolder { folder, root: Root { names }, lock }
}

// Returns none for a folder, or for a link that has just gone, as an editor's lock may have.
fn LibraryFolder.other_file(self, path: Str, stat: system.Stat) -> File? {
  match stat.kind {
    :folder => none
    :file => :plain
    :link => {
      target = file_details.link_target_in(@folder, path) catch io.Error { reason: :missing, .. } {
        return none
      }

      :link(system.decode_file_name(target))
    }
    else => :special
  }
}

fn LibraryFolder.entries(self) -> List<io.Entry> {
  var found = @all_entries()
  found.retain(entry => not is_draft(entry.name))
  found
}

fn LibraryFolder.all_entries(self) -> List<io.Entry> {
  @folder.walk(enter: below => not addresses.is_hidden(below))
}

fn is_topic_file(entry: io.Entry) -> Bool {
  entry.stat.kind is :file and addresses.is_topic(entry.name)
}

fn is_plain_folder(entry: io.Entry) -> Bool {
  entry.stat.kind is :folder and not addresses.is_hidden(entry.name)
}
