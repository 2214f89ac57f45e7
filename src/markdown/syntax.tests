fn destination_of(text: Str) -> Text {
  (span, _) = destination(text, 0) else return "none"
  span.of(text).utf8_lossy()
}

test "a destination ends at a space or at a parenthesis that it didn't open" {
  expect destination_of("a.md) b") == "a.md"
  expect destination_of(`a(1)\).md "title"`) == `a(1)\).md`
  expect destination_of("<a b.md>") == "a b.md"
  expect destination_of(each("a(.md", "<a\nb>")) == "none"
}

test "a definition has nothing after its title" {
  expect link_definition("[Power  Up]:\n a.md\n 'title' \nrest", 0)
    == LinkDefinition { label: "power up", destination: Span { start: 14, end: 18 }, end: 29 }
  expect link_definition("[a]: a.md\n'title' rest", 0)?.end == 10
  expect link_definition(each("[a]: a.md rest", "[a]:", "[ ]: a.md", "[a] a.md"), 0) is none
}

test "a tag's values may be quoted or bare" {
  text = `<A HREF = "a>b" hidden id=x/y>`
  found = try tag(text, 0)
  expect found.name == "a" and found.end == text.size
  expect found.attributes.map(((key, value)) => "{key} {value.of(text).utf8_lossy()}")
    == ["href a>b", "id x/y"]
  expect tag(each("<a", "< a>", "<a b=>", "<https://a.example>"), 0) is none
}
