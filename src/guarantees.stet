// What the checks mean for a reader, whichever of a stage's files have been written. A file that
// isn't a topic counts as a section here, and a symbolic link to one as a stub.
part of rehearsal

// Whether each file is as it was before the stage or as it is after it, and `now` is their atlas.
spec fn Trial.may_leave(self, library: Library, now: Atlas) -> Bool {
  library.root == @before.root and library.is_charted_by(now) and every path: Text {
    is_same_at(path, library, @before) or is_same_at(path, library, @after)
  }
}

spec fn is_same_at(path: Text, library: Library, other: Library) -> Bool {
  library.topics.get(path) == other.topics.get(path)
    and library.files.get(path) == other.files.get(path)
}

spec fn Trial.led_to(self, address: Address, at: Arrival) -> Bool {
  @transition.before.arrival(@transition.homes, address) == at
}

spec fn Trial.leads_to(self, now: Atlas, address: Address, at: Arrival) -> Bool {
  arrives(now, @transition.homes, address, @transition.before.entries.size + 1, at)
}

// **A reference that hasn't been rewritten keeps working.** It reaches the same section or its
// copy, which opens on the same text.
pub proof fn old_references_keep_working(
  stage: Stage,
  library: Library,
  now: Atlas,
  path: Text,
  spelling: Span,
  link: Link,
  at: Arrival,
) {
  require stage.trial.may_leave(library, now)
  require stage.trial.led_to(stage.trial.transition.before.target(link), at)
  require stage.trial.before.topics.get(path) is some(topic)
    and topic.references.has(spelling)
    and link_in(library.root, path, topic, spelling) == link
  claim stage.trial.leads_to(now, now.target(link), at)

  spec transition = stage.trial.transition
  files_mix_entries(stage, library, now)
  if link.pages.is_empty() {
    atlas.references_keep_working(transition, now, link.file, transition.before.entries.size, at)
  } else {
    prove transition.page_links.has(link)
    prove transition.keeps_page(link)
    checked_link_works(stage, library, now, none, link, at)
  }
}

// **A reference works as soon as its topic is written,** and reaches what it was meant to.
pub proof fn written_references_work(
  stage: Stage,
  library: Library,
  now: Atlas,
  path: Text,
  topic: Topic,
  i: Size,
  at: Arrival,
) {
  require stage.trial.may_leave(library, now),
    library.topics.get(path) == topic,
    i < topic.references.size
  require stage.trial.writes.get(path) is some(write)
    and write.topic == topic
    and write.meant.get(i) is some(some(meant))
    and stage.trial.led_to(meant, at)
  claim link_in(library.root, path, topic, topic.references[i]) is some(link)
    and stage.trial.leads_to(now, now.target(link), at)

  prove keeps_meanings(stage.trial.transition, library.root, path, stage.trial.writes[path])

  if link_in(library.root, path, topic, topic.references[i]) is some(link) {
    checked_link_works(stage, library, now, path, link, at)
  }
}

// `from` is a topic that has been written.
proof fn checked_link_works(
  stage: Stage,
  library: Library,
  now: Atlas,
  from: Text?,
  link: Link,
  at: Arrival,
) {
  require stage.trial.may_leave(library, now), stage.trial.transition.may_link(from, link, at)
  require if from is some(path) {
    library.topics.has(path) and library.topics.get(path) == stage.trial.after.topics.get(path)
  }

  claim stage.trial.leads_to(now, now.target(link), at)

  spec transition = stage.trial.transition
  spec target = now.target(link)
  files_mix_entries(stage, library, now)
  if transition.after.arrival_at(transition.homes, target) == at
      and (target.path == from or not transition.before.has_file(target.path)) {
    prove now.entries.get(target) == transition.after.entries.get(target)
  } else {
    prove transition.may_refer(from, target, at)
    atlas.kept_address_works(transition, now, target, transition.before.entries.size, at)
  }
}

// **A published address works all through a move.** At any point in any stage, it reaches the
// section that it did at the start or its copy, which opens on the same text.
pub proof fn published_addresses_keep_working(
  rehearsal: Rehearsal,
  index: Size,
  library: Library,
  now: Atlas,
  address: Address,
  hops: Int,
  at: Arrival,
) {
  require index < rehearsal.stages.size,
    rehearsal.stages[index].trial.may_leave(library, now),
    hops >= 0
  require rehearsal.library_before(0).published.has(address)
  require arrives(rehearsal.atlas_before(0), rehearsal.homes, address, hops, at)
  claim arrives(now, rehearsal.homes, address, hops + index + 1, at)

  spec trial = rehearsal.stages[index].trial
  if index > 0 {
    published_addresses_keep_working(
      rehearsal,
      index - 1,
      trial.before,
      trial.transition.before,
      address,
      hops,
      at,
    )
  }

  published_list_stays(rehearsal, index)
  atlas.references_keep_working(trial.transition, now, address, hops + index, at)
}

// **Stubs never form a loop.** At any point in any stage, those from every address come to an end.
pub proof fn no_move_makes_a_loop(
  rehearsal: Rehearsal,
  index: Size,
  library: Library,
  now: Atlas,
  address: Address,
) {
  require index < rehearsal.stages.size, rehearsal.stages[index].trial.may_leave(library, now)
  claim not now.is_stub(walk(now, address, rehearsal.atlas_before(0).entries.size + index + 1))

  spec trial = rehearsal.stages[index].trial
  if index > 0 {
    no_move_makes_a_loop(rehearsal, index - 1, trial.before, trial.transition.before, address)
  }

  atlas.stubs_never_loop(
    trial.transition,
    now,
    address,
    rehearsal.atlas_before(0).entries.size + index,
  )
}

// **No file is lost,** even if nothing refers to it. At any point in a stage, a file or a section
// that was there can still be reached at its old address, or else is at its new one.
pub proof fn nothing_is_lost(
  stage: Stage,
  library: Library,
  now: Atlas,
  address: Address,
  at: Arrival,
) {
  require stage.trial.may_leave(library, now)
  require stage.trial.transition.before.arrival_at(stage.trial.transition.homes, address) == at
  claim stage.trial.leads_to(now, address, at) or now.is_section(at.home)

  spec transition = stage.trial.transition
  files_mix_entries(stage, library, now)
  if transition.after.entries.has(address) {
    atlas.kept_address_works(transition, now, address, transition.before.entries.size, at)
  }
}

proof fn published_list_stays(rehearsal: Rehearsal, index: Size) {
  require index < rehearsal.stages.size
  claim identical(rehearsal.library_before(index).published, rehearsal.library_before(0).published)

  if index > 0 { published_list_stays(rehearsal, index - 1) }
}

// An entry depends on one file, so a mix of old and new files is a mix of old and new entries.
proof fn files_mix_entries(stage: Stage, library: Library, now: Atlas) {
  require stage.trial.may_leave(library, now)
  claim atlas.is_partway(stage.trial.transition, now)
}
