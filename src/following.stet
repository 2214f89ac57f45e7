// Where a reference has to lead once the move is done, and how it's spelled then.
import ./addresses { Address, Link }
import ./rehearsal { Rehearsal }

// Where a reference's section or file will be, or else what it names. It follows a topic's stubs,
// but goes on naming a symbolic link.
pub fn home_of(rehearsal: Rehearsal, target: Address) -> Address {
  if rehearsal.library.files.has(target.path) { return rehearsal.homes.of(target.top()) }
  rehearsal.atlas.reached(target).map(end => rehearsal.homes.of(end)) else target
}

// Returns the path that a link has to name. `paths` has every file, old or new.
pub fn destination(rehearsal: Rehearsal, paths: Set<Text>, link: Link) -> Text {
  target = link.among(paths)
  if paths.has(target.path) { return home_of(rehearsal, target).path }
  place = place_with_folder(rehearsal, target.path) else return target.path
  if rehearsal.library.folders.has(target.path) { return place }

  // Something may be there that moves on. If so, the link is only respelled once.
  moved = Address { path: place, anchor: target.anchor }
  found = if link.pages.is_empty() { moved } else { Link.to(moved).among(paths) }
  home = home_of(rehearsal, found)
  if home.path == found.path { place } else { home.path }
}

// Returns where a folder's line takes a path that names no file. That's never into a folder that
// moves, or each round would take it further.
fn place_with_folder(rehearsal: Rehearsal, path: Str) -> Text? {
  place = try rehearsal.homes.folders.place_of(path)
  is_behind_link = addresses.folders_above(path)
    .any(folder => rehearsal.library.files.get(folder) is some(:link(_) | :looping))
  if is_behind_link or addresses.is_hidden(path) or rehearsal.homes.folders.covers(place) {
    none
  } else {
    place
  }
}

// Spells a reference that's in the topic `source` so that it names `path` from the topic `from`.
pub fn respell(
  rehearsal: Rehearsal,
  paths: Set<Text>,
  spelling: [u8],
  source: Str,
  from: Str,
  path: Str,
) -> List<u8> {
  root = rehearsal.library.root
  if not spelling.has('{') and addresses.is_topic(path) {
    return root.respell(spelling, from, path, paths)
  }

  named = (root.link(source, spelling) else panic("it names a file")).among(paths).path
  if path == named and root.respell_template(spelling, source, from) is some(template) {
    return template
  }

  // A placeholder also stays as it's written if it's only a folder above it that moves.
  if root.respell_template(spelling, source, from, rehearsal.homes.folders) is some(template)
      and root.link(from, template) is some(link)
      and (link.file.path == path or link.among(paths).path == path) {
    return template
  }

  root.respell(spelling, from, path, paths, names_folder: rehearsal.library.folders.has(named))
}
