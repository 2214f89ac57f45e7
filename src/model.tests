// Runs generated plans on generated libraries, and has the model reader try every state between.
import random
import ./addresses { Root }
import ./journal { Journal }
import ./library { Library }
import ./moving
import ./plan { Order }
import ./published
import ./reader { Shelf }
import ./rehearsal { Change }
import ./topics { Topic }

// What libraries are drawn from. A reference may have one of the `endings` in place of its topic's.
data Mix {
  paths: List<Text>,
  endings: List<Text> = [],
  has_example_links: Bool = false,
  has_shown_addresses: Bool = false,
}

const by_file_name = Mix {
  paths: ["a.md", "m/b.md", "m/c.md", "n/d/e.md", "n/f.md", "g.md", "m/h.md", "o/i.md"],
}

// Many of these paths have the same page, and some pages have a folder's name.
const by_page = Mix {
  paths: [
    "a.markdown", "m/b.md", "m/c.markdown", "a.md", "m/b.markdown", "m/c.md", "m.md", "n.md",
    "n/f.markdown",
  ],
  endings: [".html", ""],
}

// The folders have the same names in them, so that topics can move together.
const with_example_links = Mix {
  paths: ["m/a.md", "m/b.md", "n/c.md", "n/a.md", "n/b.md", "m/c.md", "m/d/e.md"],
  endings: [".html"],
  has_example_links: true,
}

const anchors: List<Text> = ["", "#x", "#y", "#x-1", "#x-2", "#y-1"]

// What a topic may begin with, and a reader doesn't see.
const unseen: List<Text> = [
  "",
  "\n",
  "\u{feff}\n",
  "---\nid: 7\n---\n",
  "<!-- c -->\n",
  "<a id=\"z\"></a>\n\n",
  "[d]: https://d.example\n\n",
  "[^n]: A note.\n\n",
]

fn pick(edit rng: random.Rng, choices: [Text]) -> Text { choices[rng.below(choices.size)] }

// The first three paths have topics. Their headings have few titles, so that many are numbered.
fn generated_shelf(edit rng: random.Rng, mix: Mix) -> Shelf {
  var files = Map<Text, Text>()
  for path in mix.paths[..3] {
    var text = pick(edit rng, unseen) + pick(edit rng, ["@{path}\n\n", ""])
    for i in 0..rng.below(14) {
      target = pick(edit rng, mix.paths[..3])
      way = if target == path and rng.below(2) == 0 {
        ""
      } else {
        names = [target] + mix.endings.map(ending => target.cut('.').0 + ending)
        "../".repeat(path.count("/")) + pick(edit rng, names)
      }

      anchor = pick(edit rng, anchors[if way.is_empty() { 1 } else { 0 }..])
      link = if mix.has_example_links and rng.below(2) == 0 {
        "[{path} {i}]<code>[run]({way.trim_prefix("../{path.cut('/').0}/")}{anchor})</code>"
      } else if mix.has_shown_addresses {
        name = way.cut_last('/').1 else way
        [
          "{path} {i}",
          "{name}",
          "{way}",
          "{way}{anchor}",
          "{name}{anchor}",
          pick(edit rng, mix.paths),
        ]
          .map(words => "[{words}]({way}{anchor})")
          .join(" ")
      } else {
        "[{path} {i}]({way}{anchor})"
      }

      text += match rng.below(5) {
        0 | 1 => "{"#".repeat(1 + rng.below(3))} {pick(edit rng, ["X", "X", "Y"])}\n@{path} {i}\n\n"
        2 => "```\n# X\n{link}\n```\n"
        else => "{link}\n\n"
      }
    }

    files[path] = text
  }

  Shelf { files }
}

// Moves and splits at random. A topic may go to a free path, or back onto a stub of its own.
fn generated_plan(edit rng: random.Rng, mix: Mix, shelf: Shelf) -> Text {
  var orders = "", taken = Set<Text>()
  for path, text in shelf.files {
    if text.starts_with("This topic has moved") { continue }
    for from in [path] + shelf.anchors(path).map(anchor => "{path}#{anchor}") {
      to = pick(edit rng, mix.paths)
      is_way_back = from == path
        and to != path
        and shelf.section(to) is some(top)
        and shelf.section(path) == top
      if taken.has(to) or not (is_way_back or (not shelf.files.has(to) and rng.below(2) == 0)) {
        continue
      }

      taken.add(to)
      orders += "{if from == path { "move" } else { "split" }} {from} -> {to}\n"
    }
  }

  orders
}

// A plan may only be refused for splitting at an opening heading, or for a link in an example that
// it can't keep working. Then it goes on without the orders at fault.
fn accepted_plan(edit rng: random.Rng, mix: Mix, shelf: Shelf, public: Str) -> List<Order> {
  var orders = plan.parse("plan", generated_plan(edit rng, mix, shelf))
  loop {
    _ = moving.schedule(shelf.library(public), orders) catch e {
      count = orders.size
      orders.retain(
        order => not (order.is_split() and shelf.opens_with(order.from.path, order.from.anchor))
      )
      if orders.size < count { continue }

      (path, some(rest)) = e.message.cut(':') else panic("{e.message}")
      line = shelf.files[path].lines()[(rest.cut(':').0.to_int() else panic("{e.message}")) - 1]
      expect line.contains("<code>")

      // Sections may need each other, and a link to a destination counts as working.
      stem = reader.followed(path, line).cut('.').0
      is_excused =
        orders.count(order => order.is_split()) > 1 or orders.any(order => order.to == "{stem}.md")
      expect is_excused or breaks_a_link(shelf, orders)
      orders.retain(order => order.from.path != path)
      expect orders.size < count
      continue
    }

    return orders
  }
}

// Whether a link would be broken in the end, even if every stub were kept and its example ignored.
fn breaks_a_link(take shelf: Shelf, orders: [Order]) -> Bool {
  // The reader can only tell which topic they're in if it has some text.
  for path in shelf.files.keys() {
    if shelf.section(path) is none and not shelf.files[path].starts_with("This topic") {
      shelf.files[path] += "\n@{path}\n"
    }
  }

  blind = moving.schedule(shelf.replacing("code>", "textarea>").library("m/\nn/"), orders)
  not shelf_of(blind.rehearsal.library).replacing("textarea>", "code>").reads_like(shelf)
}

fn Shelf.replacing(self, before: Str, after: Str) -> Shelf {
  Shelf { files: Map.of(@files.keys(), path => (path, @files[path].replace(before, after))) }
}

fn Shelf.library(self, public: Str) -> Library {
  topics = Map.of(@files.entry_list(), file => (file.key, Topic.parse(copy file.value.bytes)))
  Library { root: Root {}, topics, published: published.parse(public) }
}

fn Shelf.apply(edit self, change: Change) {
  match change.after {
    some(:text(text)) => @files[change.path] = text.utf8_lossy()
    some(:other(_)) => panic("these libraries only have topics")
    none => _ = @files.swap_remove(change.path)
  }
}

fn shelf_of(library: Library) -> Shelf {
  Shelf {
    files: Map.of(library.topics.keys(), path => (path, library.topics[path].text.utf8_lossy())),
  }
}

test "the manuals read the same at every step, and a resumed move ends the same" (seed: u64) {
  expect_same_reading(seed, by_file_name)
}

test "links to pages read the same at every step, even where two topics have the same page" (
  seed: u64,
) {
  expect_same_reading(seed, by_page)
}

test "links in examples read the same at every step, or the plan is refused with one's line" (
  seed: u64,
) {
  expect_same_reading(seed, with_example_links)
}

test "links' texts are as the model has them, however often they're respelled" (seed: u64) {
  set_time_limit(120s)
  expect_same_reading(seed, Mix { ..by_page, has_shown_addresses: true })
}

fn expect_same_reading(seed: u64, mix: Mix) {
  var rng = random.new(seed)
  first = generated_shelf(edit rng, mix)
  public = "{pick(edit rng, mix.paths[..3])}{pick(edit rng, anchors[..2])}"
  (public_path, _) = public.cut('#')
  public_addresses = if public == public_path {
    [public] + first.anchors(public).map(anchor => "{public}#{anchor}")
  } else {
    [public]
  }

  var shelf = copy first
  for _ in 0..3 {
    before = copy shelf
    orders = accepted_plan(edit rng, mix, shelf, public)
    whole = moving.schedule(shelf.library(public), orders)
    for stage in whole.rehearsal.stages {
      var changes = copy stage.changes
      rng.shuffle(edit changes)
      for change in changes {
        shelf.apply(change)
        expect shelf.reads_like(first)
        if mix.has_shown_addresses { expect shelf.wrong_texts(before) == [] }

        // Every topic opens on the same text, even if nothing refers to it or a split made it.
        for path, _ in before.files {
          expect not shelf.files.has(path) or shelf.section(path) == before.section(path)
        }

        for address in public_addresses {
          expect first.section(address) is none or shelf.section(address) == first.section(address)
        }

        resumed =
          moving.schedule(shelf.library(public), if stage.step is :retire { [] } else { orders })
        expect shelf_of(resumed.rehearsal.library) == shelf_of(whole.rehearsal.library)
        var journal = Journal { plan: "" }
        journal.note(whole.counts)
        journal.note(resumed.counts)
        expect journal.noted() == whole.counts
      }
    }

    expect shelf.examples() == first.examples()
    expect shelf.references().size == first.references().size
    needed =
      [Text(public_path)] + shelf.example_links().filter_map(address => shelf.topic_at(address))
    expect shelf.files.all((path, text) => needed.has(path) or not text.contains("forwarding stub"))
  }
}
