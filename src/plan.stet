// The plan that a writer gives: what to move, and where to split topics.
import ./addresses { Address, FolderMoves }
import ./published
import ./refusal { Refusal, refuse }

// Moves what's at `from` to the new path `to`. A section becomes a topic. A folder's two paths end
// in a slash.
pub data Order { from: Address, to: Text }

pub type Kind = topic | section | file | folder

pub fn Order.kind(self) -> Kind {
  if @to.ends_with("/") { return :folder }
  if @is_split() { :section } else if addresses.is_topic(@to) { :topic } else { :file }
}

pub fn Order.is_split(self) -> Bool { not @from.anchor.is_empty() }

pub fn folder_moves(orders: [Order]) -> FolderMoves {
  lines = orders.filter(order => order.kind() is :folder)
  FolderMoves {
    places: Map.of(
      lines,
      line => (Text(line.from.path.trim_suffix("/")), Text(line.to.trim_suffix("/"))),
    ),
  }
}

// Calls `f` with each line that isn't blank or a comment, and says where a refusal came from.
pub fn each_entry(name: Str, text: Str, f: fn(Str) fails Refusal) {
  for index, line in text.trim_prefix("\u{feff}").lines() {
    entry = line.trim()
    if entry.is_empty() or entry.starts_with("#") { continue }
    f(entry) catch e { fail refuse("{name}:{index + 1}: {e.message}") }
  }
}

// Every order names the library as it is before the move, so their sequence doesn't matter.
pub fn parse(name: Str, text: Str) -> List<Order> {
  var orders = List<Order>(), sources = Set<Address>(), destinations = Set<Text>()
  each_entry(name, text, entry => {
    order = parse_order(entry)
    if sources.has(order.from) { fail refuse("{order.from.label()} is moved twice") }
    if destinations.has(order.to) { fail refuse("two lines create {order.to}") }
    sources.add(order.from)
    if order.kind() is not :folder { destinations.add(order.to) }
    orders.push(order)
  })

  check_destinations(name, orders)
  orders
}

// Two folders may move into one, but no two files to one path.
pub fn check_destinations(name: Str, orders: [Order]) {
  moves = folder_moves(orders)
  var destinations = Set<Text>()
  for order in orders {
    if moves.covers(order.to) {
      fail refuse("{name}: {order.to} is inside a folder that moves")
    }

    if destinations.has(order.to) { fail refuse("{name}: two lines create {order.to}") }
    if order.kind() is not :folder { destinations.add(order.to) }
  }

  for order in orders {
    if destinations.has(order.from.path) {
      fail refuse(
        "{name}: {order.from.path} is both a source and a destination. That takes two plans"
      )
    }

    var folder = addresses.folder_of(order.to)
    while not folder.is_empty() {
      if destinations.has(folder) {
        noun = if addresses.is_topic(folder) { "topic" } else { "file" }
        fail refuse("{name}: {folder} can't be both a {noun} and a folder")
      }

      folder = addresses.folder_of(folder)
    }
  }
}

const usage =
  "expected `move OLD.md -> NEW.md`, `move OLD/ -> NEW/` or `split OLD.md#heading -> NEW.md`"

fn parse_order(entry: Str) -> Order {
  (verb, some(operands)) = entry.cut_in(ascii_set(" \t")) else fail refuse(usage)
  (source, some(destination)) = operands.cut_text("->") else fail refuse(usage)
  (from, to) = (operand(source.trim()), operand(destination.trim()))
  expected_verb = if from.anchor.is_empty() { "move" } else { "split" }
  if verb != expected_verb or not to.anchor.is_empty() or destination.contains("->") {
    fail refuse(usage)
  }

  if from.path.ends_with("/") != to.path.ends_with("/") {
    fail refuse("{from.label()} can't become {to.path}, since only one of them is a folder's path")
  }

  for path in [from.path, to.path] {
    if not addresses.is_topic(path)
        and (addresses.is_topic(from.path) or addresses.is_topic(to.path)) {
      fail refuse(
        "{path} isn't a topic's name, which ends in .md and isn't hidden, so {from.label()} can't become {to.path}"
      )
    }

    if path.cut('/').0 == published.file_name {
      fail refuse("{published.file_name} can't be moved or replaced")
    }
  }

  Order { from, to: to.path }
}

fn operand(text: Str) -> Address {
  name = text.strip_suffix("/") else return address(text)
  folder = addresses.parse_path(name) else fail refuse("`{text}` isn't a folder inside the library")
  if addresses.is_hidden(folder) { fail refuse("{folder}/ is hidden") }
  Address { path: "{folder}/" }
}

// Reads the address of a topic, a section or another file, in whose name a # means nothing.
pub fn address(text: Str) -> Address {
  if addresses.parse(text) is some(found) and addresses.is_topic(found.path) { return found }
  path =
    addresses.parse_path(text) else fail refuse("`{text}` isn't a plain path inside the library")
  if addresses.is_hidden(path) {
    fail refuse("{path} is hidden, so it isn't a topic's name or another file's")
  }

  Address { path }
}
