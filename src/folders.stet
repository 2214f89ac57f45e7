// What a folder's line in the plan stands for.
import ./addresses { Address }
import ./library { Library }
import ./plan { Order }
import ./refusal { refuse }

// Returns the topics and files that can move with the plan's folders. A move asks once, when it
// begins, and keeps the answer in its journal.
pub fn contents(library: Library, orders: [Order]) -> List<Text> {
  moves = plan.folder_moves(orders)
  var found = library.topics.filter_map((path, topic) => {
    if moves.covers(path) and not topic.holds_only_stubs() { some(copy path) } else { none }
  })

  for path, file in library.files {
    if moves.covers(path) and file is :plain and not addresses.is_hidden(path) { found.push(path) }
  }

  for folder, _ in moves.places {
    if not found.any(path => addresses.is_below(path, folder)) {
      fail refuse("{folder}/ holds nothing that can move")
    }
  }

  found
}

// Adds an order for each of the folders' contents that has no line of its own.
pub fn expand(take orders: List<Order>, paths: [Text]) -> List<Order> {
  moves = plan.folder_moves(orders)
  named = Set.of(orders.filter(order => not order.is_folder).map(order => order.from))
  for path in paths {
    from = Address { path }
    to = moves.place_of(path)
      else fail refuse("the journal has {path}, which its plan doesn't move")
    if not named.has(from) { orders.push(Order { from, to }) }
  }

  plan.check_destinations("plan", orders)
  orders
}

// Returns the new folders that the orders need, each with the old ones that it stands for, if any.
// An old one that holds nothing to move only counts if there's no other.
pub fn origins(library: Library, orders: [Order]) -> Map<Text, List<Text>> {
  moves = plan.folder_moves(orders)
  var sources = Set<Text>(), needed = Set<Text>()
  for order in orders {
    if order.is_folder { continue }
    for folder in addresses.folders_above(order.from.path) { sources.add(folder) }
    for folder in addresses.folders_above(order.to) { needed.add(folder) }
  }

  var found = Map<Text, List<Text>>()
  for folder in library.folders {
    place = moves.place_of(folder) else continue
    if needed.has(place) and not library.folders.has(place) {
      found.get_or_insert(place, []).push(folder)
    }
  }

  for _, edit olds in found {
    if olds.any(folder => sources.has(folder)) { olds.retain(folder => sources.has(folder)) }
  }

  found
}

// Returns the old folders and subfolders that have nothing left in them, each before its parent.
// `library` is as the move leaves it.
pub fn emptied(library: Library, orders: [Order]) -> List<Text> {
  moves = plan.folder_moves(orders)
  old_folders = library.folders.keys().filter(folder => moves.covers(folder))
  var kept = Set.of(old_folders.filter(folder => addresses.is_hidden(folder)))
  for path in library.paths().filter(path => moves.covers(path)) + kept.keys() {
    for folder in addresses.folders_above(path) { kept.add(folder) }
  }

  old_folders.filter(folder => not kept.has(folder)).sorted().reversed()
}
