// Where every address in the library leads, and which changes to that are safe.
//
// A move is made in stages, each of which writes many files. A kill or a power failure can leave
// any of a stage's files old and the rest new, so a stage is only safe if every such mix is.
import ./addresses { Address, FolderMoves, Link }
import ./published { Published }
import ./wordings { Wording }

// A section has the text that a reader sees first there. That's its heading, or for the top of a
// topic, whatever the topic opens with.
pub type Entry = section(opening: Wording) | stub(Address)

pub data Atlas { entries: Map<Address, Entry> }

// Where the plan takes each section that it moves. A section and its copy have the same home.
// `files` are the old paths of the files among them that aren't topics. `updatable` says which of
// the links in a section's opening may have their texts updated, by its home. That's settled before
// the first stage, since a writer's words may come to match an address, and a new text may not.
pub data Homes {
  moved: Map<Address, Address>,
  files: Set<Text> = Set(),
  folders: FolderMoves = FolderMoves {},
  updatable: Map<Address, Set<Size>> = Map(),
}

pub fn Homes.of(self, address: Address) -> Address { @moved.get(address) else address }

pub fn Atlas.is_section(self, address: Address) -> Bool {
  @entries.get(address) is some(:section(_))
}

pub fn Atlas.is_stub(self, address: Address) -> Bool { @entries.get(address) is some(:stub(_)) }

pub fn Atlas.has_file(self, path: Str) -> Bool { @entries.has(Address { path }) }

pub fn Atlas.target(self, link: Link) -> Address { link.target(path => @has_file(path)) }

// Where a reader is after following at most `hops` stubs.
pub spec fn walk(atlas: Atlas, address: Address, hops: Int) -> Address {
  if hops > 0 and atlas.entries.get(address) is some(:stub(next)) {
    walk(atlas, next, hops - 1)
  } else {
    address
  }
}

// Follows stubs to their end, which is a section unless the way is broken. In a loop, it gives up
// at one of the stubs.
pub fn Atlas.follow(self, address: Address) -> Address {
  claim result == walk(self, address, @entries.size)

  var here = address
  for hops in 0..@entries.size {
    invariant walk(self, here, @entries.size - hops) == walk(self, address, @entries.size)

    :stub(next) = (@entries.get(here) else return here) else return here
    here = next
  }

  here
}

// Where a reference lands. As in a browser, an anchor that isn't there means the top of the topic.
pub fn Atlas.landing(self, target: Address) -> Address {
  if @entries.has(target) { target } else { target.top() }
}

// Returns the section that a reference reaches, directly or through stubs.
pub fn Atlas.reached(self, target: Address) -> Address? {
  end = @follow(@landing(target))
  if @is_section(end) { end } else { none }
}

// What a reader finds at a section. That's the same for a section and its copy.
pub data Arrival { home: Address, opening: Wording }

// A reader has to find all the same words, apart from the links' texts that may be updated.
fn Homes.arrival(self, address: Address, opening: Wording) -> Arrival {
  home = @of(address)
  if opening.links.is_empty() { return Arrival { home, opening } }
  Arrival { home, opening: opening.without(@updatable.get(home) else Set()) }
}

// Returns none unless a section is at this very address.
pub fn Atlas.arrival_at(self, homes: Homes, address: Address) -> Arrival? {
  :section(opening) = (try @entries.get(address)) else return none
  homes.arrival(address, opening)
}

pub fn Atlas.arrival(self, homes: Homes, target: Address) -> Arrival? {
  @arrival_at(homes, @follow(target))
}

// Whether a reader who follows at most `hops` stubs is then at a section with this home, and sees
// this text first.
pub spec fn arrives(atlas: Atlas, homes: Homes, address: Address, hops: Int, at: Arrival) -> Bool {
  atlas.arrival_at(homes, walk(atlas, address, hops)) == at
}

// A stage, as the library before it and after it. `referenced` has the addresses that references
// land on before it, and `page_links` those references that may be a page's address.
pub data Transition {
  before: Atlas,
  after: Atlas,
  homes: Homes,
  referenced: Set<Address>,
  page_links: Set<Link> = Set(),
  published: Published,
}

fn Transition.needs(self, address: Address) -> Bool {
  @referenced.has(address) or @published.has(address)
}

// A topic's section has to give way to a stub first, but another file only needs its copy to stay.
fn Transition.may_drop(self, address: Address, entry: Entry) -> Bool {
  if @needs(address) { return false }
  home = @homes.of(address)
  entry is :stub(_)
    or (@homes.files.has(address.path) and @before.is_section(home) and @after.is_section(home))
}

// Returns an address that the stage would harm, or none if it's safe.
pub fn Transition.harmed(self) -> Address? {
  claim if result is none { @is_safe() }

  for address, entry in @before.entries {
    if not @after.entries.has(address) and not @may_drop(address, entry) { return address }

    if entry is :stub(next) and @before.entries.has(next) and not @after.entries.has(next) {
      return next
    }
  }

  for address, entry in @after.entries {
    if not @may_have(address, entry) { return address }
  }

  for link in @page_links {
    // Most of these name an image that's there all through the stage, which was checked above.
    if link.pages.first() is some(file)
        and file.anchor == ""
        and @before.is_section(file)
        and @after.is_section(file) {
      continue
    }

    if not @keeps_page(link) { return link.file }
  }

  none
}

// A link to a page can be harmed by a topic that it didn't name, if that takes the page over.
pub fn Transition.keeps_page(self, link: Link) -> Bool {
  at = @before.arrival(@homes, @before.target(link)) else return true
  @may_link(none, link, at)
}

// An entry that changes has to lead straight to a section that's there all through the stage, and
// to the same one as before, which opens on the same text.
fn Transition.may_have(self, address: Address, entry: Entry) -> Bool {
  if @before.entries.get(address) == entry { return true }
  if entry is :stub(next)
      and not (@before.is_section(next)
        and @before.arrival_at(@homes, next) == @after.arrival_at(@homes, next)) {
    return false
  }

  if not @before.entries.has(address) { return true }

  was = @before.arrival(@homes, address)
  now = if entry is :stub(next) { next } else { address }
  was is not none and was == @after.arrival_at(@homes, now)
}

// Whether a reference that the stage writes in the topic `from` is sure to arrive. A section in
// that file is written along with it, but any other file may still be old.
pub fn Transition.may_refer(self, from: Str?, target: Address, at: Arrival) -> Bool {
  (target.path == from and @after.arrival_at(@homes, target) == at)
    or (@before.arrival(@homes, target) == at and @after.arrival(@homes, target) == at)
}

// The same for a link, whichever of its pages are there. Any that's tried before the first that's
// sure to be there has to be new, and to have the section.
pub fn Transition.may_link(self, from: Str?, link: Link, at: Arrival) -> Bool {
  sure = link.pages.find_where(page => @is_sure_of(from, page.path)) else link.pages.size
  @may_refer(from, link.pages.get(sure) else link.file, at) and link.pages[..sure].all(page => {
    not @before.has_file(page.path)
      and (not @after.has_file(page.path) or @after.arrival_at(@homes, page) == at)
  })
}

fn Transition.is_sure_of(self, from: Str?, path: Str) -> Bool {
  @after.has_file(path) and (path == from or @before.has_file(path))
}

pub spec fn Transition.is_safe(self) -> Bool {
  (every address, entry in @before.entries {
    (@after.entries.has(address) or @may_drop(address, entry))
      and if entry is :stub(next) and @before.entries.has(next) { @after.entries.has(next) }
  })
    and (every address, entry in @after.entries { @may_have(address, entry) })
    and every link in @page_links { @keeps_page(link) }
}

// Whether the library could be left like this partway through the stage, or at either end of it.
pub spec fn is_partway(stage: Transition, now: Atlas) -> Bool {
  every address: Address {
    now.entries.get(address) == stage.before.entries.get(address)
      or now.entries.get(address) == stage.after.entries.get(address)
  }
}

// **References keep working.** If a referenced or published address led to a section before a stage
// that passes the check, it leads to that section or its copy however much of the stage is done.
// The reader sees the same text first, even if the address names only a topic.
pub proof fn references_keep_working(
  stage: Transition,
  now: Atlas,
  address: Address,
  hops: Int,
  at: Arrival,
) {
  require stage.is_safe(), is_partway(stage, now), hops >= 0
  require stage.referenced.has(address) or stage.published.has(address)
  require arrives(stage.before, stage.homes, address, hops, at)
  claim arrives(now, stage.homes, address, hops + 1, at)

  kept_address_works(stage, now, address, hops, at)
}

// **No loops.** If the stubs from an address came to an end before a stage that passes the check,
// they do however much of the stage has been done. That covers addresses that the stage adds.
pub proof fn stubs_never_loop(stage: Transition, now: Atlas, address: Address, hops: Int) {
  require stage.is_safe(), is_partway(stage, now), hops >= 0
  require not stage.before.is_stub(walk(stage.before, address, hops))
  claim not now.is_stub(walk(now, address, hops + 1))

  if stage.before.entries.get(address) is some(:stub(next)) {
    stubs_never_loop(stage, now, next, hops - 1)
  }
}

// The same holds for any address that the stage keeps.
pub proof fn kept_address_works(
  stage: Transition,
  now: Atlas,
  address: Address,
  hops: Int,
  at: Arrival,
) {
  require stage.is_safe(), is_partway(stage, now), hops >= 0
  require stage.after.entries.has(address), arrives(stage.before, stage.homes, address, hops, at)
  claim arrives(now, stage.homes, address, hops + 1, at)

  one_end(stage.before, address, hops, stage.before.entries.size)
  if stage.before.entries.get(address) is some(:stub(next)) {
    kept_address_works(stage, now, next, hops - 1, at)
  }
}

proof fn one_end(atlas: Atlas, address: Address, hops: Int, other_hops: Int) {
  claim if atlas.is_section(walk(atlas, address, hops))
      and atlas.is_section(walk(atlas, address, other_hops)) {
    walk(atlas, address, hops) == walk(atlas, address, other_hops)
  }

  if hops > 0 and atlas.entries.get(address) is some(:stub(next)) {
    one_end(atlas, next, hops - 1, other_hops - 1)
  }
}
