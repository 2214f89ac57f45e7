// The addresses that are known outside the library, where their references can't be rewritten.
import ./addresses { Address }
import ./plan
import ./refusal { Refusal, refuse }

pub const file_name = "published.txt"

pub data Published { addresses: Set<Address> = Set(), folders: List<Text> = [] }

// A published topic's sections are published too, and so is everything below a published folder.
pub fn Published.has(self, address: Address) -> Bool {
  @addresses.has(address)
    or @addresses.has(address.top())
    or @folders.any(folder => addresses.is_below(address.path, folder))
}

pub fn parse(text: Str) -> Published {
  var published = Published {}
  plan.each_entry(file_name, text, entry => published.add(entry))
  published
}

// Reads a list that's in one of the library's folders. It may not be meant as one, so a line that
// isn't an address is skipped.
pub fn parse_below(folder: Str, text: Str) -> Published {
  var published = Published {}
  plan.each_entry(file_name, text, entry => {
    published.add("{folder}/{entry.trim_prefix("./")}") catch _ {}
  })

  published
}

fn Published.add(edit self, entry: Str) {
  match plan.parse_folder(entry) {
    some(folder) => @folders.push(folder)
    none => @addresses.add(plan.parse_address(entry))
  }
}

test "a line publishes a section, a topic, another file or a folder" {
  published = parse("# On the labels of the cabinets\na.md#x\nb.md\nc/\nC#/a.pdf")
  expect published.has(try addresses.parse(each("a.md#x", "b.md", "b.md#y", "c/d/e.md#z")))
  expect published.has(Address { path: each("C#/a.pdf", "c/a.png") })
  expect not published.has(try addresses.parse(each("a.md", "a.md#y", "cc/d.md")))
  expect parse(each("https://docs.example/a.md", ".a.pdf")) fails Refusal { .. }
}
