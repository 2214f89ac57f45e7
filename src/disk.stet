// The library's folder. No symbolic link in it is followed.
part drafts, new_folders

import file_details
import io
import json
import system
import unix
import ./addresses { Address, Root }
import ./journal { Journal }
import ./library { Library, target_in }
import ./other_files { File }
import ./permissions { Permissions }
import ./published { Published }
import ./refusal { Refusal, refuse }
import ./rehearsal { Change, Contents, Stage }
import ./topics { Topic }

const work_folder = ".topicmove"
const journal_file = ".topicmove/journal.json"

// While one is open, no other run can change the library.
pub type LibraryFolder { folder: io.Folder, root: Root, lock: io.Lock }

pub fn open_to_read(path: Path) -> LibraryFolder {
  locked(path, io.Folder.open_to_read(path), shared: true)
}

pub fn open_to_edit(path: Path) -> LibraryFolder {
  locked(path, io.Folder.open_to_edit(path), shared: false)
}

fn locked(path: Path, take folder: io.Folder, shared: Bool) -> LibraryFolder {
  lock = folder.lock(wait: 0s, shared: shared) catch io.Error { reason: :busy, .. } {
    fail refuse("another run is using the library")
  }

  names = io.real_path(path).split('/').filter(name => not name.is_empty()).map(name => Text(name))
  LibraryFolder { folder, root: Root { names }, lock }
}

// Refuses a folder that's only a part of a library, since what's published there wouldn't be seen.
// `path` is what it was opened by.
pub fn LibraryFolder.check_whole(self, path: Path) {
  for depth in reverse 0..@root.names.size {
    absolute = @root.names[..depth].map(name => "/{name}").join("") + "/{published.file_name}"
    relative = "{path}/{"../".repeat(@root.names.size - depth)}{published.file_name}"

    // A folder that can't be entered blocks the way down to those below it, and up to those above.
    if is_list(absolute) else is_list(relative) else false {
      fail refuse(
        "{absolute} is above {@folder.name}. Give the folder that holds it as the library"
      )
    }
  }
}

// Whether anything but a folder is at this path, or none if that can't be seen.
fn is_list(path: Str) -> Bool? {
  found = file_details.metadata(
    system.any_path(path),
    follow: false,
  ) catch io.Error { reason: :denied, .. } {
    return none
  }

  found is some(file) and file.kind is not :folder
}

// A folder with no published.txt may be above the real library. Returns the addresses that a list
// further down publishes, each with that list's path.
pub fn LibraryFolder.published_below(self, library: Library) -> Map<Address, Text> {
  var found = Map<Address, Text>()
  lists = library.files.keys().filter(path => path.ends_with("/{published.file_name}"))
  if lists.is_empty() or library.files.has(published.file_name) { return found }
  atlas = library.atlas()
  for path in lists {
    if library.files[path] is not :plain { continue }
    text = @folder.read(path) catch io.Error { reason: :denied, .. } { continue }
    list = published.parse_below(addresses.folder_of(path), text.utf8_lossy())
    for address, _ in atlas.entries {
      if list.has(address) { found[address] = path }
    }
  }

  found
}

// A topic that can't be read is a failure, since it may refer to one that's about to move.
pub fn LibraryFolder.load(self) -> Library {
  var topics = Map<Text, Topic>(), others = Map<Text, File>(), folders = Set.of([Text("")])
  for entry in @entries() {
    if entry.stat.kind is :folder { folders.add(entry.name) }
    if not is_topic_file(entry) {
      if @other_file(entry.name, entry.stat) is some(file) { others[entry.name] = file }
      continue
    }

    text = @folder.read(entry.name)
    if text.has(0) {
      fail refuse("{entry.name} has NUL bytes. If it's UTF-16, save it as UTF-8")
    }

    topics[entry.name] = Topic.parse(text)
  }

  var library = Library {
    root: @root,
    topics,
    files: others,
    folders,
    published: @read_published(),
  }

  for path in unlisted_paths(library) { @add_hidden(edit library, path) }
  for path in library.files.keys().filter(path => library.real_path(path) is none) {
    library.files[path] = :looping
  }

  library
}

// The paths that are in use, and may lead into a hidden folder.
fn unlisted_paths(library: Library) -> Set<Text> {
  var paths = Set.of(library.published.addresses.keys().map(address => address.path))
  for path, file in library.files {
    if file is :link(_) { paths.add(path) }
  }

  for path, topic in library.topics {
    for spelling in topic.references {
      target = target_in(library.root, path, topic, spelling) else continue
      if not library.has(target.path) { paths.add(target.path) }
    }
  }

  paths
}

// Hidden folders can be huge or private, so only what's on the way to this path is looked at.
fn LibraryFolder.add_hidden(self, edit library: Library, path: Str) {
  _ = other_files.real_path(@root, path, at => {
    folder = addresses.folder_of(at)
    if addresses.is_hidden(folder) and library.folders.has(folder) and not library.files.has(at) {
      @add_entry(edit library, at) catch io.Error { reason: :denied, .. } {
        library.files[at] = :special
      }
    }

    library.file(at)
  })
}

fn LibraryFolder.add_entry(self, edit library: Library, path: Str) {
  stat = (@folder.stat(path) catch io.Error { reason: :invalid, .. } { none }) else return
  if stat.kind is :folder { library.folders.add(path) }
  if @other_file(path, stat) is some(file) { library.files[path] = file }
}

// Returns none for a folder, or for a link that has just gone, as an editor's lock may have.
fn LibraryFolder.other_file(self, path: Str, stat: system.Stat) -> File? {
  match stat.kind {
    :folder => none
    :file => :plain
    :link => {
      target = file_details.link_target_in(@folder, path) catch io.Error { reason: :missing, .. } {
        return none
      }

      :link(system.decode_file_name(target))
    }
    else => :special
  }
}

// A stub that's retired because its line was missing can't be brought back.
fn LibraryFolder.read_published(self) -> Published {
  // **The list of what's published wasn't half written,** as far as Linux can tell.
  claim before published.parse(list) {
    LibraryFolder.still_has(path: published.file_name, text: list.bytes) returned true
  }

  name = published.file_name
  text = @folder.read_text(name) catch io.Error { reason: :missing, .. } { return Published {} }
  if not @still_has(name, text) {
    fail refuse("{name} is being edited, or is open for writing")
  }

  published.parse(text)
}

fn LibraryFolder.entries(self) -> List<io.Entry> {
  var found = @all_entries()
  found.retain(entry => not is_draft(entry.name))
  found
}

fn LibraryFolder.all_entries(self) -> List<io.Entry> {
  @folder.walk(enter: below => not addresses.is_hidden(below))
}

fn is_topic_file(entry: io.Entry) -> Bool {
  entry.stat.kind is :file and addresses.is_topic(entry.name)
}

fn is_plain_folder(entry: io.Entry) -> Bool {
  entry.stat.kind is :folder and not addresses.is_hidden(entry.name)
}

// Refuses stages that something on the disk stands in the way of. `library` is as they leave it.
pub fn LibraryFolder.check_paths(self, stages: [Stage], library: Library) {
  // There may be thousands of links to other files, and those lead to no topic.
  var links = List<(Text, Text)>()
  for path, file in library.files {
    :link(target) = file else continue
    if addresses.is_hidden(path) or library.files.has(@root.link_end(path, target)) { continue }
    links.push((path, target))
  }

  for stage in stages {
    for change in stage.changes {
      if stage.step is :create and change.before is none {
        @check_free(change.path) catch io.Error(failure) { fail @unwritten([change], failure) }
      }

      if change.before is some(:other(:plain)) {
        for name in change.copies {
          if @folder.stat(name)?.kind is some(:file) and not @has_same_bytes(change.path, name) {
            fail refusal.taken(name, change.path)
          }
        }
      }

      // A reference by way of a link isn't seen, so it would break when its stub is retired.
      if stage.step is not :stub | :retire or change.before is not some(:text(_)) { continue }
      if links.first_where(((name, target)) => @root.is_alias(name, target, change.path))
          is some((link, _)) {
        fail refusal.has_alias(change.path, link)
      }
    }
  }
}

fn LibraryFolder.check_free(self, path: Str) {
  for at in path.bytes.find_all_bytes("/") {
    stat = @folder.stat(path[..at]) else return
    if stat.kind is not :folder {
      fail refuse("{path[..at]} isn't a folder, so {path} can't be created")
    }
  }

  if @folder.exists(path) { fail refusal.not_plain(path) }
}

pub fn LibraryFolder.journal(self) -> Journal? {
  text = @folder.read(journal_file) catch io.Error { reason: :missing, .. } { return none }
  json.decode_saved<Journal>(text) catch e {
    fail refuse("{journal_file} can't be read, so remove it to give up the move: {e}")
  }
}

pub fn LibraryFolder.may_have_journal(self) -> Bool {
  @folder.exists(journal_file) catch _ { true }
}

// This also syncs the topics and their folders. A killed run may have left changes that can be seen
// and aren't durable, and the stages that follow build on them. Other files may be private.
pub fn LibraryFolder.save_journal(self, journal: Journal) {
  claim before io.Folder.save(_, path, _, _, _) { path == journal_file }
  claim never uses files except [
    files.read,
    io.Folder.make_folders,
    io.Folder.sync_tree,
    io.Folder.sync_all,
    io.Folder.save,
  ]

  @folder.make_folders(work_folder)
  @folder.sync_tree(work_folder)
  own = @entries().filter(entry => is_topic_file(entry) or is_plain_folder(entry))
  @folder.sync_all([""] + own.map(entry => entry.name))
  @folder.save(journal_file, json.encode(journal))
}

pub fn LibraryFolder.remove_journal(self) {
  claim before io.Folder.remove_tree(_, path, _) { path == work_folder }
  claim never uses files except [io.Folder.remove_tree]

  @folder.remove_tree(work_folder)
}

// Each folder has to come before its parent. One stays if someone has just saved a file in it.
pub fn LibraryFolder.remove_empty(self, folders: [Text]) {
  claim before io.Folder.remove_folder_if_empty(_, path, _) { folders.has(path) }
  claim never uses files except [io.Folder.remove_folder_if_empty, io.Folder.sync_all]

  var parents = Set<Text>()
  for name in folders {
    if @folder.remove_folder_if_empty(name, durable: false) {
      _ = parents.swap_remove(name)
      parents.add(addresses.folder_of(name))
    }
  }

  @folder.sync_all(parents.keys())
}

// Makes a stage's changes, each by one rename, and returns once they're all durable. It can't fail
// with a bare io.Error, since that may name a draft or a folder and not the topic.
pub fn LibraryFolder.commit(self, stage: Stage, models: Map<Text, Text> = Map()) fails Refusal {
  claim before LibraryFolder.write(_, written, _, _) { identical(written, stage) }
  claim if succeeds { LibraryFolder.write returned _ }
  claim never uses files except [files.read, LibraryFolder.write]

  drafts = @drafts_for(stage)
  @write(stage, drafts, models) catch io.Error(failure) {
    // This was a step that topics share, such as a sync, so its path has to say which it was for.
    var concerned = List<Change>()
    for i, change in stage.changes {
      folder = addresses.folder_of(change.path)
      needed = [drafts.name(i), folder, drafts.kept_in.get(i) else folder]
      if needed.any(path => @folder.name_of(path) == failure.path) { concerned.push(change) }
    }

    fail @unwritten(if concerned.is_empty() { stage.changes } else { concerned }, failure)
  }
}

// Says which topics a failure kept from being written, and what other file was at fault, if any.
fn LibraryFolder.unwritten(self, changes: [Change], failure: io.Error) -> Refusal {
  first = changes[0]
  verb = if first.before is none {
    "create"
  } else if first.after is none {
    "remove"
  } else {
    "replace"
  }

  noun = if changes.all(change => addresses.is_topic(change.path)) { "topic" } else { "file" }
  others = if changes.size > 1 {
    " and {(changes.size - 1).with_noun("other {noun}", "other {noun}s")}"
  } else {
    ""
  }

  is_own_file = failure.path == @folder.name_of(first.path)
    or failure.path.starts_with("{@folder.name_of(drafts_folder)}/")
  (folder, draft) = failure.path.cut_text("/{draft_prefix}")
  cause = if is_own_file
      or (draft is not none and folder == @folder.name_of(addresses.folder_of(first.path))) {
    "{failure.reason}"
  } else if draft is not none {
    "{folder}: {failure.reason}"
  } else {
    failure.unquoted()
  }

  refuse("can't {verb} {first.path}{others}: {cause}")
}

// The files are written first and synced together, which is far quicker than a sync for each.
fn LibraryFolder.write(self, stage: Stage, drafts: Drafts, models: Map<Text, Text>) {
  // **Only the stage's changes are made,** each from a draft that has its text and has been synced.
  claim before LibraryFolder.put_in_place(_, change, draft) {
    stage.changes.has(change)
      and if change.after is some(:text(text)) {
        (any io.Folder.stage(_, _, bytes, at, _, _, _) returned _ { at == draft and bytes == text })
          and any io.Folder.sync_all(_, paths) returned _ { paths.has(draft) }
      }
  }

  // None is left out.
  claim if succeeds {
    every change in stage.changes { LibraryFolder.put_in_place(change: change) returned _ }
  }

  claim before io.Folder.stage(_, _, _, at, _, _, _) {
    any i in 0..stage.changes.size { at == drafts.name(i) }
  }

  claim before LibraryFolder.put_in_place(_, _, draft) {
    any i in 0..stage.changes.size { draft == drafts.name(i) }
  }

  claim before LibraryFolder.prepare_file(_, _, draft) {
    any i in 0..stage.changes.size { draft == drafts.name(i) }
  }

  claim before io.Folder.remove_tree(_, path, _) { path == drafts_folder }
  claim never uses files except [
    files.read,
    io.Folder.remove_tree,
    io.Folder.make_folders,
    io.Folder.stage,
    io.Folder.sync,
    io.Folder.sync_all,
    LibraryFolder.make_folders,
    LibraryFolder.make_places,
    LibraryFolder.clear_places,
    LibraryFolder.prepare_file,
    LibraryFolder.put_in_place,
  ]

  @folder.remove_tree(drafts_folder, durable: false)
  @folder.make_folders(drafts.place())
  folders = Set.of(stage.changes.map(change => Text(addresses.folder_of(change.path)))).keys()
  if stage.step is :create {
    for name in folders {
      if name.is_empty() { continue }
      @make_folders(name, models) catch e {
        fail @unwritten(stage.changes.filter(change => addresses.folder_of(change.path) == name), e)
      }
    }
  }

  @make_places(stage, drafts)
  var unsynced = List<Text>()
  for i, change in stage.changes {
    invariant every done in 0..i {
      if stage.changes[done].after is some(:text(wanted)) {
        unsynced.has(drafts.name(done))
          and any io.Folder.stage(_, _, bytes, at, _, _, _) returned _ {
            at == drafts.name(done) and bytes == wanted
          }
      }
    }

    unsynced.append(@prepare_file(change, drafts.name(i)) catch e { fail @unwritten([change], e) })

    some(:text(text)) = change.after else continue
    permissions_from = if stage.step is :create { change.origin } else { change.path }
    @folder.stage(permissions_from, text, at: drafts.name(i), durable: false) catch e {
      fail @unwritten([change], e)
    }

    unsynced.push(drafts.name(i))
  }

  @folder.sync_all(unsynced)
  for i, change in stage.changes {
    @put_in_place(change, drafts.name(i)) catch io.Error(failure) {
      fail @unwritten([change], failure)
    }
  }

  @folder.sync_all(folders)

  // A removal was a move into the drafts, which only lasts once its new folder is synced as well.
  if stage.changes.any(change => change.after is none) {
    @folder.sync(drafts.place())
    @folder.sync_all(folders)
  }

  @clear_places(stage, drafts)
}

// Makes the draft of a file that isn't a topic. Returns what has to be synced before the change.
fn LibraryFolder.prepare_file(self, change: Change, draft: Str) -> List<Text> {
  claim before file_details.make_hard_link_in(_, from, at) { from == change.origin and at == draft }
  claim before io.Folder.stage_with(_, from, at, _, _, _, _) {
    from == change.origin and at == draft
  }

  claim before file_details.make_symlink_below(_, at, _) { at == draft }
  claim never uses files except [
    files.read,
    file_details.make_hard_link_in,
    file_details.make_symlink_below,
    io.Folder.stage_with,
  ]

  if change.after is some(:other(:link(target))) {
    file_details.make_symlink_below(@folder, draft, target)
  }

  if change.after is some(:other(:plain)) {
    // Linux won't link a colleague's file that this user can't write, and some disks link none.
    file_details.make_hard_link_in(@folder, change.origin, draft) catch io.Error {
      reason: :denied | :unsupported | :invalid,
      ..,
    } {
      source = @folder.open(change.origin)
      @folder.stage_with(
        change.origin,
        at: draft,
        durable: false,
        fill: add => source.read_with(f: add),
      )
      return [Text(draft)]
    }
  }

  // A copy that was already there may not be durable.
  if change.before is not some(:other(:plain)) { return [] }
  change.copies.filter(name => not @is_same_file(change.path, name))
}

// Writers don't take the library's lock, and can save a topic at any moment. So the old version is
// moved aside, looked at once more, and put back unless it's seen to be unedited.
fn LibraryFolder.put_in_place(self, change: Change, draft: Str) {
  // **No other topic is overwritten,** and this one only if it was just seen to be as it was read.
  claim before io.Folder.rename_new(_, from, to, _, _) { from == draft and to == change.path }
  claim before io.Folder.swap(_, from, to, _) {
    from == draft and to == change.path and is_seen_unedited(change)
  }

  claim before io.Folder.rename(_, from, to, _, _) {
    ((from == draft and to == change.path) or (from == change.path and to == draft))
      and is_seen_unedited(change)
  }

  // It only returns once the change has been made, whether or not the disk can swap.
  claim if succeeds {
    if change.before is not none and change.after is none {
      io.Folder.rename(from: change.path, to: draft) returned _
    } else {
      io.Folder.rename_new returned _
        or io.Folder.swap returned true
        or io.Folder.rename(from: draft, to: change.path) returned _
    }
  }

  claim never uses files except [files.read, io.Folder.rename_new, io.Folder.swap, io.Folder.rename]

  path = change.path
  before = change.before else {
    // The draft's folder has just been written in, so it's the other that's at fault.
    return @folder.rename_new(draft, path, durable: false) catch e {
      fail @folder.error(path, e.reason)
    }
  }

  for name in change.copies {
    if not @folder.exists(name) { fail refuse("{name} was removed during the move") }
  }

  edited = refuse("{path} was edited during the move, or is open for writing")
  if not @is_unedited(path, before, change.copies) { fail edited }
  if change.after is none {
    @folder.rename(path, draft, durable: false)
  } else if not @folder.swap(draft, path, durable: false) {
    return @folder.rename(draft, path, durable: false)  // This disk can't swap, as NFS can't.
  }

  {
    if not @is_unedited(draft, before, change.copies) { fail edited }
  } catch e {
    @folder.rename(draft, path)
    fail e
  }
}

spec fn is_seen_unedited(change: Change) -> Bool {
  match change.before {
    some(:text(before)) => LibraryFolder.still_has(path: change.path, text: before) returned true
    some(:other(:plain)) => change.copies.first() is some(name)
      and LibraryFolder.has_copy(path: change.path, other: name) returned true
    some(:other(file)) => LibraryFolder.is_still(path: change.path, file: file) returned true
    none => false
  }
}

// Whether nothing is lost if what's at `path` is replaced.
fn LibraryFolder.is_unedited(self, path: Str, before: Contents, copies: [Text]) -> Bool {
  match before {
    :text(text) => @still_has(path, text)
    :other(:plain) => @has_copy(path, copies[0])
    :other(file) => @is_still(path, file)
  }
}

fn LibraryFolder.is_still(self, path: Str, file: File) -> Bool {
  @folder.stat(path) is some(stat) and @other_file(path, stat) == file
}

// What's written to an open file only reaches its copy if that's a hard link.
fn LibraryFolder.has_copy(self, path: Str, other: Str) -> Bool {
  @is_same_file(path, other)
    or (@folder.is_open_for_writing(path) != true and @has_same_bytes(path, other))
}

const chunk_bytes = 1 << 18

// Whether both are plain files with the same bytes. Two names of one file needn't be readable.
pub fn LibraryFolder.has_same_bytes(self, path: Str, other: Str) -> Bool {
  if @is_same_file(path, other) { return true }
  (file, twin) = (@folder.open(path), @folder.open(other))
  stat = file.stat()
  if stat.size != twin.size() { return false }
  for at in 0..stat.size by chunk_bytes {
    size = min(chunk_bytes, stat.size - at)
    if file.read_exact(at, size) != twin.read_exact(at, size) { return false }
  }

  file.stat() == stat
}

fn LibraryFolder.is_same_file(self, path: Str, other: Str) -> Bool {
  @folder.stat(path) is some(one)
    and one.kind is :file
    and @folder.stat(other) is some(two)
    and one.is_same_file(two)
}

// A file that's open for writing counts as edited, since what's written next would be lost.
fn LibraryFolder.still_has(self, path: Str, text: [u8]) -> Bool {
  claim if succeeds and result {
    last io.Folder.read(path: path) returned found and found == text
  }

  @folder.is_open_for_writing(path) != true and @folder.read(path) == text
}
