// The stages for files that aren't topics. Each is given its new path first, and keeps the old one
// until nothing leads there any more.
import ./addresses { Address }
import ./library { Library }
import ./plan { Order }
import ./refusal { refuse }
import ./rehearsal { Rehearsal, Write }

// Refuses an order whose source isn't a file that can move.
pub fn unfinished(library: Library, orders: [Order]) -> List<Order> {
  orders.filter(order => {
    source = order.from.path
    match library.files.get(source) {
      some(:plain) => true
      some(_) => fail refuse("{source} isn't a plain file, so it can't move")
      none => fail refuse("{source} isn't a file in the library")
    }
  })
}

// A file that's there already is taken as the copy. Only the disk can say whether it is one.
pub fn create(edit run: Rehearsal) {
  var writes = List<Write>()
  for source in run.homes.files {
    path = home(run, source)
    match run.library.files.get(path) {
      some(:plain) => continue
      some(_) => fail refusal.not_plain(path)
      none => writes.push(Write { path, file: :plain, origin: source })
    }
  }

  run.add(:create, writes)
}

// Returns the writes that take the files from their old paths.
pub fn departures(run: Rehearsal) -> List<Write> {
  run.homes.files.map(path => Write { path, origin: path, copies: [home(run, path)] })
}

fn home(run: Rehearsal, path: Str) -> Text { run.homes.of(Address { path }).path }
