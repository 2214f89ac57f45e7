// What the checks mean for a reader, whichever of a stage's files have been written.
part of rehearsal

// Whether each topic is as it was before the stage or as it is after it, and `now` is their atlas.
spec fn Trial.may_leave(self, library: Library, now: Atlas) -> Bool {
  library.root == @before.root and library.is_charted_by(now) and every path: Text {
    library.topics.get(path) == @before.topics.get(path)
      or library.topics.get(path) == @after.topics.get(path)
  }
}

spec fn Trial.led_to(self, address: Address, at: Arrival) -> Bool {
  @transition.before.arrival(@transition.homes, address) == at
}

spec fn Trial.leads_to(self, now: Atlas, address: Address, at: Arrival) -> Bool {
  arrives(now, @transition.homes, address, @transition.before.entries.size + 1, at)
}

// **A reference that hasn't been rewritten keeps working.** It reaches the same section or its
// copy, which opens on the same text.
pub proof fn old_references_keep_working(
  stage: Stage,
  library: Library,
  now: Atlas,
  path: Text,
  spelling: Span,
  target: Address,
  at: Arrival,
) {
  require stage.trial.may_leave(library, now), stage.trial.led_to(target, at)
  require stage.trial.before.topics.get(path) is some(topic)
    and topic.references.has(spelling)
    and target_in(library.root, path, topic, spelling) == target
  claim stage.trial.leads_to(now, target, at)

  spec transition = stage.trial.transition
  files_mix_entries(stage, library, now)
  atlas.references_keep_working(transition, now, target, transition.before.entries.size, at)
}

// **A reference works as soon as its topic is written,** and reaches what it was meant to.
pub proof fn written_references_work(
  stage: Stage,
  library: Library,
  now: Atlas,
  path: Text,
  topic: Topic,
  i: Size,
  at: Arrival,
) {
  require stage.trial.may_leave(library, now),
    library.topics.get(path) == topic,
    i < topic.references.size
  require stage.trial.writes.get(path) is some(write)
    and write.topic == topic
    and write.meant.get(i) is some(some(meant))
    and stage.trial.led_to(meant, at)
  claim target_in(library.root, path, topic, topic.references[i]) is some(target)
    and stage.trial.leads_to(now, target, at)

  spec transition = stage.trial.transition
  files_mix_entries(stage, library, now)
  prove keeps_meanings(transition, library.root, path, stage.trial.writes[path])
  if target_in(library.root, path, topic, topic.references[i]) is some(target) {
    prove transition.may_refer(path, target, at)
    if target.path == path and transition.after.arrival_at(transition.homes, target) == at {
      prove now.entries.get(target) == transition.after.entries.get(target)
    } else {
      atlas.kept_address_works(transition, now, target, transition.before.entries.size, at)
    }
  }
}

// An entry depends on one file, so a mix of old and new files is a mix of old and new entries.
proof fn files_mix_entries(stage: Stage, library: Library, now: Atlas) {
  require stage.trial.may_leave(library, now)
  claim atlas.is_partway(stage.trial.transition, now)
}
