// Where a reference has to lead once the move is done.
import ./addresses { Address }
import ./rehearsal { Rehearsal }

// Where a reference's section or file will be, or else what it names. It follows a topic's stubs,
// but goes on naming a symbolic link.
pub fn home_of(run: Rehearsal, target: Address) -> Address {
  if run.library.files.has(target.path) { return run.homes.of(target.top()) }
  run.atlas.reached(target).map(end => run.homes.of(end)) else target
}
