fn at(path: Str) -> Address { Address { path } }

// In "a>b b", a is a stub that leads to the section b. In "b:x", b opens on the text x.
fn atlas_of(text: Str) -> Atlas {
  Atlas {
    entries: Map.of(text.words().list(), word => {
      (from, to) = word.cut('>')
      (path, opening) = from.cut(':')
      (
        at(path),
        if to is some(next) {
          Entry.stub(at(next))
        } else {
          Entry.section(Wording { start: opening else "" })
        },
      )
    }),
  }
}

// The plan moves the topic a to b, and the file a.png to b.png.
fn harmed(before: Str, after: Str, referenced: Str = "", public: Str = "") -> Text {
  stage = Transition {
    before: atlas_of(before),
    after: atlas_of(after),
    homes: Homes {
      moved: Map.of_pairs([(at("a"), at("b")), (at("a.png"), at("b.png"))]),
      files: Set.of(["a.png"]),
    },
    referenced: Set.of(referenced.words().map(path => at(path))),
    published: Published { addresses: Set.of(public.words().map(path => at(path))) },
  }

  stage.harmed()?.path else "nothing"
}

test "stubs are followed to their end" {
  atlas = atlas_of("a>b b>c c d>gone e>f f>e")
  expect atlas.follow(at("a")) == at("c") and atlas.follow(at("c")) == at("c")
  expect atlas.follow(at("d")) == at("gone")
  expect atlas.is_stub(atlas.follow(at("e")))
}

test "each stage of a move is safe" {
  expect harmed("a old>a", "a b old>a", "a old") == "nothing"
  expect harmed("a b old>a", "a>b b old>a", "a old") == "nothing"
  expect harmed("a>b b old>a", "a>b b old>b", "a b old") == "nothing"
  expect harmed("a>b b old>b", "b old>b", "b old") == "nothing"
}

test "stages that could go wrong halfway are refused" {
  expect harmed("a", "a>b b") == "a"      // The stub could come before the copy.
  expect harmed("a b>a", "a>b b") == "a"  // That could be a loop.
  expect harmed("a>b b old>a", "b old>b") == "a"
}

test "stages that end badly are refused" {
  expect harmed("a c", "a>c c") == "a"
  expect harmed("a b>c c", "a b c") == "b"
  expect harmed("a>b b", "b", referenced: "a") == "a"
  expect harmed("a>b b", "b", public: "a") == "a"
  expect harmed("a b", "b") == "a"
}

test "a stage after which an address would open on other text is refused" {
  expect harmed("a:x b:x", "a>b b:x") == "nothing"
  expect harmed("a:x", "a:y") == "a"
  expect harmed("a:x b:y", "a>b b:y") == "a"
  expect harmed("a:x b>a", "a:x b:y") == "b"
}

test "a file can only go if nothing needs it, and its copy is there all through the stage" {
  expect harmed("a.png b.png", "b.png") == "nothing"
  expect harmed("a.png", "b.png") == "a.png" and harmed("a.png b.png", "") == "a.png"
  expect harmed("a.png b.png", "b.png", referenced: "a.png") == "a.png"
  expect harmed("a.png b.png", "b.png", public: "a.png") == "a.png"
  expect harmed("a.png b.png c>a.png", "b.png c>a.png") == "a.png"
}
