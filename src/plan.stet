// The plan that a writer gives: what to move, and where to split topics.
import ./addresses { Address, FolderMoves }
import ./published
import ./refusal { Refusal, refuse }

// Moves what's at `from` to the new path `to`. A section becomes a topic.
pub data Order { from: Address, to: Text, is_folder: Bool = false }

pub type Kind = topic | section | file | folder

pub fn Order.kind(self) -> Kind {
  if @is_folder { return :folder }
  if @is_split() { :section } else if addresses.is_topic(@to) { :topic } else { :file }
}

pub fn Order.is_split(self) -> Bool { not @from.anchor.is_empty() }

// What one side of a line names. A folder is never the same thing as a file with its path.
data Operand { address: Address, is_folder: Bool }

fn Order.source(self) -> Operand { Operand { address: @from, is_folder: @is_folder } }

fn Order.destination(self) -> Operand {
  Operand { address: Address { path: @to }, is_folder: @is_folder }
}

fn Operand.label(self) -> Text {
  if @is_folder { "{@address.path}/" } else { @address.label() }
}

fn Operand.is_topic(self) -> Bool { not @is_folder and addresses.is_topic(@address.path) }

pub fn folder_moves(orders: [Order]) -> FolderMoves {
  lines = orders.filter(order => order.is_folder)
  FolderMoves { places: Map.of(lines, line => (line.from.path, line.to)) }
}

// Calls `f` with each line that isn't blank or a comment, and says where a refusal came from.
pub fn each_entry(name: Str, text: Str, f: fn(Str) fails Refusal) {
  for index, line in text.trim_prefix("\u{feff}").lines() {
    entry = line.trim()
    if entry.is_empty() or entry.starts_with("#") { continue }
    f(entry) catch e { fail refuse("{name}:{index + 1}: {e.message}") }
  }
}

// Every order names the library as it is before the move, so their sequence doesn't matter.
pub fn parse(name: Str, text: Str) -> List<Order> {
  var orders = List<Order>(), sources = Set<Operand>(), created = Set<Text>()
  each_entry(name, text, entry => {
    order = parse_order(entry)
    source = order.source()
    if sources.has(source) { fail refuse("{source.label()} is moved twice") }
    sources.add(source)
    add_created(edit created, order)  // Here the refusal can give the line's number.
    orders.push(order)
  })

  check_destinations(name, orders)
  orders
}

// Two folders may move into one, but no two files to one path.
fn add_created(edit created: Set<Text>, order: Order) {
  if order.is_folder { return }
  if created.has(order.to) { fail refuse("two lines create {order.to}") }
  created.add(order.to)
}

// Refuses orders that clash. They may include those for folders' contents, which have no lines.
pub fn check_destinations(name: Str, orders: [Order]) {
  moves = folder_moves(orders)
  var created = Set<Text>()
  {
    for order in orders {
      if moves.covers(order.to) {
        fail refuse("{order.destination().label()} is inside a folder that moves")
      }

      add_created(edit created, order)
    }

    for order in orders { check_clear_of(created, order) }
  } catch e {
    fail refuse("{name}: {e.message}")
  }
}

// No file that's `created` may be the order's source, or stand where it needs a folder.
fn check_clear_of(created: Set<Text>, order: Order) {
  if not order.is_folder and created.has(order.from.path) {
    fail refuse("{order.from.path} is both a source and a destination. That takes two plans")
  }

  deepest = if order.is_folder { order.to[..] } else { addresses.folder_of(order.to) }
  for folder in addresses.folder_and_above(deepest) {
    if created.has(folder) {
      noun = if addresses.is_topic(folder) { "topic" } else { "file" }
      fail refuse("{folder} can't be both a {noun} and a folder")
    }
  }
}

const usage =
  "expected `move OLD.md -> NEW.md`, `move OLD/ -> NEW/` or `split OLD.md#heading -> NEW.md`"

fn parse_order(entry: Str) -> Order {
  (verb, some(operands)) = entry.cut_in(ascii_set(" \t")) else fail refuse(usage)
  (source, some(destination)) = operands.cut_text("->") else fail refuse(usage)
  (from, to) = (parse_operand(source.trim()), parse_operand(destination.trim()))
  expected_verb = if from.address.anchor.is_empty() { "move" } else { "split" }
  if verb != expected_verb or not to.address.anchor.is_empty() or destination.contains("->") {
    fail refuse(usage)
  }

  if from.is_folder != to.is_folder {
    fail refuse(
      "{from.label()} can't become {to.label()}, since only one of them is a folder's path"
    )
  }

  for side in [from, to] {
    path = side.address.path
    if not side.is_topic() and (from.is_topic() or to.is_topic()) {
      fail refuse(
        "{path} isn't a topic's name, which ends in .md and isn't hidden, so {from.label()} can't become {to.label()}"
      )
    }

    if path.cut('/').0 == published.file_name {
      fail refuse("{published.file_name} can't be moved or replaced")
    }
  }

  Order { from: from.address, to: to.address.path, is_folder: to.is_folder }
}

fn parse_operand(text: Str) -> Operand {
  path = parse_folder(text) else return Operand { address: parse_address(text), is_folder: false }
  if addresses.is_hidden(path) { fail refuse("{path}/ is hidden") }
  Operand { address: Address { path }, is_folder: true }
}

// Reads a folder's path, which a user ends with a slash. Returns none if there's no slash.
pub fn parse_folder(text: Str) -> Text? {
  name = try text.strip_suffix("/")
  addresses.parse_path(name) else fail refuse("`{text}` isn't a folder inside the library")
}

// Reads the address of a topic, a section or another file, in whose name a # means nothing.
pub fn parse_address(text: Str) -> Address {
  if addresses.parse(text) is some(found) and addresses.is_topic(found.path) { return found }
  path =
    addresses.parse_path(text) else fail refuse("`{text}` isn't a plain path inside the library")
  if addresses.is_hidden(path) {
    fail refuse("{path} is hidden, so it isn't a topic's name or another file's")
  }

  Address { path }
}
