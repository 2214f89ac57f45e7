// A move rewrites references in any kind of markup, and leaves code, URLs and placeholders alone.
import random
import ./helpers { containers, inside, library_of, moved, notes, text_of }

// An @ stands for a reference.
const code_blocks: List<Text> = [
  "```\n@\n```",
  "~~~md\n```\n\n@\n~~~",
  "````\n```\n@\n```\n````",
  "Text.\n\n    @\n\n    @",
  "`@`",
  "`` ` @ ``",
  "`a\n@`",
  "<pre>\n\n@\n</pre>",
  "A <code>@</code>",
  "| a |\n|-|\n| `@` |",
]

const prose_blocks: List<Text> = [
  "@", "Text.\n    @", "`a` @ `b`", "\\`@\\`", "# @", "| a |\n|-|\n| @ |",
]

fn expect_only_prose_rewritten(outer: (Text, Text), inner: (Text, Text)) {
  (code, prose) = (each(code_blocks), each(prose_blocks))
  newline = each("\n", "\r\n")
  blocks = [code.replace("@", "[c](a.md)"), prose.replace("@", "[p](a.md)")]
  body = if each(true, false) { blocks.join("\n\n") } else { "{blocks[1]}\n\n{blocks[0]}" }
  text = inside(outer, inside(inner, body)).replace("\n", newline)

  library = moved(library_of([("a.md", "# A"), ("b.md", text)]), "move a.md -> m.md")
  expect text_of(library, "b.md") == text.replace("[p](a.md)", "[p](m.md)")
}

test "in any list or quote, a move rewrites the references in prose and none in code" {
  expect_only_prose_rewritten(each(containers), each(containers))
}

test "in a note, however it's nested, a move rewrites the references in prose and none in code" {
  (note, other) = (each(notes), each(containers + notes))
  (outer, inner) = each((note, other), (other, note))
  expect_only_prose_rewritten(outer, inner)
}

test "a tag that only begins like <pre> doesn't hide the references below it" {
  text = "<table><tr><td>Dial <prefix> first.</td></tr></table>\n\n[a](a.md)\n"
  library = moved(library_of([("a.md", "# A"), ("b.md", text)]), "move a.md -> m.md")
  expect text_of(library, "b.md") == text.replace("a.md", "m.md")
}

test "an example in a <textarea> isn't rewritten below a blank line" {
  text = "<div>\n<textarea>\nFirst\n\n<a href=a.md>\n</textarea>\n</div>\n"
  library = moved(library_of([("a.md", "# A"), ("b.md", text)]), "move a.md -> m.md")
  expect text_of(library, "b.md") == text
}

// Cells of an HTML table. A % stands for the name of an element that holds code, and an @ for a
// reference in an example.
const html_cells: List<Text> = [
  "<%>@</%>",
  "<%>\n@\n</%>",
  "<% class=x>\n@\n\n@\n\n\n# @\n</%>",
  "<%>\n\n@</%><%>\n\n@</%>",
  "<%fix>",
  "<%-key>",
  "<!-- <%> -->",
  "<b title='<%>'>",
]

test "in a block of HTML, a move rewrites the references around an example and none in it" {
  name = each("pre", "PRE", "code", "script", "style", "textarea")
  link = "<a href=a.md>"
  cells = [each(html_cells), each(html_cells)].map(cell => "<td>{cell}</td>\n<td>{link}</td>")
  table = "<table>\n{cells.join("\n")}\n</table>\n\n[p](a.md)".replace("%", name)
  text = inside(each(containers), table)

  library = library_of([("a.md", "# A"), ("b.md", text.replace("@", link))])
  expect text_of(moved(library, "move a.md -> m.md"), "b.md")
    == text.replace("a.md", "m.md").replace("@", link)
}

test "an HTML example doesn't hide the indented HTML after it, nor the rest if it's never closed" {
  name = each("pre", "code", "textarea")
  text = each(
    "<table>\n    <td><{name}>\nx\n</{name}></td>\n    <td><a href=a.md></td>\n</table>\n",
    "<table>\n    <td><{name}>\nx\n\ny\n</{name}></td>\n    <td><a href=a.md></td>\n</table>\n",
    "<table><td><{name}>x</td></table>\n\n[p](a.md)\n",
    "<table><td><{name}>x</td></table>\n\n[p](a.md) <{name}>y</{name}>\n",
  )

  library = moved(library_of([("a.md", "# A"), ("b.md", text)]), "move a.md -> m.md")
  expect text_of(library, "b.md") == text.replace("a.md", "m.md")
}

// What may stand in an element. An @ is an address that has to follow a move, and a % one that has
// to if the element is marked as Markdown, or is inside one that is.
const in_any_element: List<Text> = [
  "[p](%)",
  "![p](<%> 'title')",
  "[![p](%)\nq](%)",
  "- [p](%) `q` [p](%)",
  "\n[label]: %\n",
  "<a href=\"@\"title=x>p</a>",
  "<!-- [c](a.md) </div> <div markdown> -->",
  "<code>[c](a.md)</code>",
  "<pre markdown>\n~~~\n[c](a.md)</pre>",
]

const in_marked_element: List<Text> = [
  "`[c](a.md) <a href=a.md>`",
  "`` ` </div></span> <pre> ``",
  "`<div>\n[c](a.md)</div>`",
  "\\[c](a.md)",
  "x<y [p](@)",
  "\n~~~\n[c](a.md) </div></span>\n```\n<a href=a.md>\n~~~~\n",
  "\n````md\n```\n[c](a.md)\n```\n[c](a.md)\n`````\n",
  "\n~~~\n    ~~~\n[c](a.md)\n~~~\n",
  "\n1. - ~~~\n     [c](a.md)\n     ~~~\n",
  "\nq\n > ~~~\n > [c](a.md)\n > ~~~\n",
  "q ``` [p](@)\n```\n[c](a.md)\n```\n",
]

const marking: List<Text> = [" markdown", " markdown=1", " id=x MARKDOWN='span'", " markdown=\"\""]
const not_marking: List<Text> = ["", " markdown=\"0\"", " data-markdown", " class=markdown"]

fn element(edit rng: random.Rng, name: Str, is_inside_marked: Bool, depth: Int) -> Text {
  attribute = rng.choice(marking + not_marking) else panic("there are choices")
  is_marked = is_inside_marked or marking.has(attribute)
  choices = if is_marked { in_any_element + in_marked_element } else { copy in_any_element }
  var text = "<{name}{attribute}>"
  for _ in 0..rng.below(5) {
    child = if depth > 0 and rng.below(3) == 0 {
      inner = ["div", "span"][rng.below(2)]
      element(edit rng, inner, is_marked, depth - 1)
    } else {
      choices[rng.below(choices.size)].replace("%", if is_marked { "@" } else { "a.md" })
    }

    gap = [" ", "\n"][rng.below(2)]
    text += "{gap}{child}".replace("\n", "\n" + " ".repeat(rng.below(9)))
  }

  "{text}</{name}>".lines().filter(line => not line.is_blank()).join("\n")
}

test "in marked HTML, a move rewrites Markdown's references too, and none in code" (seed: u64) {
  var rng = random.new(seed)
  block = element(edit rng, "div", is_inside_marked: false, depth: 3)
  text = inside(each(containers + notes), "{block}\n[c](a.md)\n\n    [c](a.md)\n\n[p](@)")
    .replace("\n", each("\n", "\r\n"))
  library = library_of([("a.md", "# A"), ("b.md", text.replace("@", "a.md"))])
  expect text_of(moved(library, "move a.md -> m.md"), "b.md") == text.replace("@", "m.md")
}

test "a link in marked HTML has its text updated, and takes its label's definition along" {
  block = "<p markdown>[**a.md**](a.md) <a href=a.md>*a.md*</a> [b] [c]</p>\n"
  definitions = "[b]: a.md\n\n<div markdown>\n[c]: a.md\n</div>\n"
  library = library_of([("a.md", "# A"), ("b.md", "# B\n\n{definitions}\n# X\n\n{block}")])
  expect text_of(moved(library, "move a.md -> m.md\nsplit b.md#x -> x.md"), "x.md")
    == "[b]: a.md\n\n[c]: a.md\n\n# X\n\n{block}".replace("a.md", "m.md")
}

test "a link in a block of HTML is rewritten even if its tag has a slip that browsers forgive" {
  text = "<p><a href=\"a.md\"target=\"_blank\">A</a></p>\n"
  library = moved(library_of([("a.md", "# A"), ("b.md", text)]), "move a.md -> m.md")
  expect text_of(library, "b.md") == text.replace("a.md", "m.md")
}

test "a URL isn't taken for a path if it has a space before it, or is escaped" {
  text = "<a href=\" https://a.example/\">Web</a> [Mail](&#109;ailto:ann@a.example)\n"
  expect text_of(moved(library_of([("r/a.md", text)]), "move r/a.md -> s/a.md"), "s/a.md") == text
}

// Where a reference can stand, in place of the @.
const reference_forms: List<Text> = [
  "[a](@)",
  "[a]: @",
  "<a href='@'>a</a>",
  "<a href=' @ '>a</a>",
  "<p><img src='\n\t@\n'></p>",
  "<video poster='@'></video>",
  "<object data='@'></object>",
  "<img srcset='@ 1x,@ 2x, @'>",
]

test "however a reference is padded or escaped, a path is rewritten and a URL isn't" {
  (plain, rewritten) = each(
    ("https://a.example/a.md", ""),
    ("//a.example/a.md", ""),
    ("mailto:ann@a.example", ""),
    ("a.md", "../r/a.md"),
    ("b.md", "c.md"),
  )

  at = each(0..plain.size)
  spelling = each(Text(plain), "{plain[..at]}&#{Int(plain[at])};{plain[at + 1..]}")
  form = each(reference_forms)
  library = library_of([("r/a.md", ""), ("r/b.md", form.replace("@", spelling))])
  expect text_of(moved(library, "move r/b.md -> s/c.md"), "s/c.md")
    == form.replace("@", if rewritten.is_empty() { spelling } else { Text(rewritten) })
}

const placeholders: List<Text> = [
  `{{lang}}`,
  `${LANG}`,
  `{{ lang | default: "en" }}`,
  `a%20{b}&amp;c`,
  `{%if x%}a{%endif%}`,
  `{{#if x}}a{{/if}}`,
  `{{ a / b }}`,
  `{x}:y`,
  `c:{x}`,
]

test "filling in a placeholder after a move names the file that filling it in before did" {
  placeholder = each(placeholders)
  spelling = each("./", "i/", "../s/", "/i/", "i j/") + each("@", "@/a.png", "@/../@/a b.png?v=@")
  to = each("a.md", "s/a.md", "r/b.md", "r/i/a.md")
  text = "<img src='{spelling.replace("@", placeholder)}'>"
  done = moved(library_of([("r/a.md", text)]), "move r/a.md -> {to}")
  new = done.topics[to].spellings()[0].utf8_lossy()

  expect not new.starts_with("\{") and done.root.target(to, new) is not none
  expect new.count(placeholder) == spelling.count("@")
  expect done.root.target(to, new.replace(placeholder, "en"))
    == done.root.target("r/a.md", spelling.replace("@", "en"))
}

test "only names that are written with a brace stay as written, and only for the same file" {
  (before, after) = each(
    (`../s/t/{{lang}}/a.png`, `./{{lang}}/a.png`),
    (`../s/t/${LANG}/a.png`, `${LANG}/a.png`),
    (`a b/%7Bc%7D/{d} e/f g.png`, `../../r/a%20b/%7Bc%7D/{d} e/f%20g.png`),
    (`./{v}/b.md`, `../../r/{v}/b.md`),
    (`./{v}/c.md`, `../../r/%7Bv%7D/d.md`),
  )

  library =
    library_of([("r/a.md", "[a](<{before}>)"), (`r/{v}/b.md`, "# B"), (`r/{v}/c.md`, "# C")])
  done = moved(library, "move r/a.md -> s/t/a.md\n" + `move r/{v}/c.md -> r/{v}/d.md`)
  expect text_of(done, "s/t/a.md") == "[a](<{after}>)"
}
