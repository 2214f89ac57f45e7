// The plan that a writer gives: what to move, and where to split topics.
import ./addresses { Address }
import ./published
import ./refusal { Refusal, refuse }

// Moves what's at `from` to the new path `to`. A section becomes a topic.
pub data Order { from: Address, to: Text }

pub type Kind = topic | section | file

pub fn Order.kind(self) -> Kind {
  if @is_split() { :section } else if addresses.is_topic(@to) { :topic } else { :file }
}

pub fn Order.is_split(self) -> Bool { not @from.anchor.is_empty() }

// Calls `f` with each line that isn't blank or a comment, and says where a refusal came from.
pub fn each_entry(name: Str, text: Str, f: fn(Str) fails Refusal) {
  for index, line in text.trim_prefix("\u{feff}").lines() {
    entry = line.trim()
    if entry.is_empty() or entry.starts_with("#") { continue }
    f(entry) catch e { fail refuse("{name}:{index + 1}: {e.message}") }
  }
}

// Every order names the library as it is before the move, so their sequence doesn't matter.
pub fn parse(name: Str, text: Str) -> List<Order> {
  var orders = List<Order>(), sources = Set<Address>(), destinations = Set<Text>()
  each_entry(name, text, entry => {
    order = parse_order(entry)
    if sources.has(order.from) { fail refuse("{order.from.label()} is moved twice") }
    if destinations.has(order.to) { fail refuse("two lines create {order.to}") }
    sources.add(order.from)
    destinations.add(order.to)
    orders.push(order)
  })

  for order in orders {
    if destinations.has(order.from.path) {
      fail refuse(
        "{name}: {order.from.path} is both a source and a destination. That takes two plans"
      )
    }

    var folder = addresses.folder_of(order.to)
    while not folder.is_empty() {
      if destinations.has(folder) {
        noun = if addresses.is_topic(folder) { "topic" } else { "file" }
        fail refuse("{name}: {folder} can't be both a {noun} and a folder")
      }

      folder = addresses.folder_of(folder)
    }
  }

  orders
}

const usage = "expected `move OLD.md -> NEW.md` or `split OLD.md#heading -> NEW.md`"

fn parse_order(entry: Str) -> Order {
  (verb, some(operands)) = entry.cut_in(ascii_set(" \t")) else fail refuse(usage)
  (source, some(destination)) = operands.cut_text("->") else fail refuse(usage)
  (from, to) = (address(source.trim()), address(destination.trim()))
  expected_verb = if from.anchor.is_empty() { "move" } else { "split" }
  if verb != expected_verb or not to.anchor.is_empty() or destination.contains("->") {
    fail refuse(usage)
  }

  for path in [from.path, to.path] {
    if not addresses.is_topic(path)
        and (addresses.is_topic(from.path) or addresses.is_topic(to.path)) {
      fail refuse(
        "{path} isn't a topic's name, which ends in .md and isn't hidden, so {from.label()} can't become {to.path}"
      )
    }

    if path == published.file_name { fail refuse("{path} can't be moved or replaced") }
  }

  Order { from, to: to.path }
}

// Reads the address of a topic, a section or another file, in whose name a # means nothing.
pub fn address(text: Str) -> Address {
  if addresses.parse(text) is some(found) and addresses.is_topic(found.path) { return found }
  path =
    addresses.parse_path(text) else fail refuse("`{text}` isn't a plain path inside the library")
  if addresses.is_hidden(path) {
    fail refuse("{path} is hidden, so it isn't a topic's name or another file's")
  }

  Address { path }
}
