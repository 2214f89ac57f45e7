// Runs generated plans for folders, with kills, against a plain model that's written from the spec.
import random
import server/scenarios { CommandResult, run_command }
import ./faults
import ./machine { is_unfinished, put, snapshot, with_files }
import ./reader

// The library as `snapshot` gives it. Each file's first line is the path that it began at.
type Tree = Map<Text, Text>

const folders: List<Text> = ["a/", "a/i/", "b/", "b/i/", "c/", "c/d/", ""]
const names: List<Text> = ["t.md", "u.md", "p.png", "q.png", "t.html", ".h.png"]

fn pick(edit rng: random.Rng, choices: [Text]) -> Text { choices[rng.below(choices.size)] }

fn any_path(edit rng: random.Rng) -> Text { pick(edit rng, folders[..4]) + pick(edit rng, names) }

fn spelled(from: Str, to: Str) -> Text {
  folder = from[..from.bytes.find_last('/').map(at => at + 1) else 0]
  if to.starts_with(folder) and to != folder {
    to[folder.size..]
  } else {
    "../".repeat(from.count("/")) + to
  }
}

fn generated_tree(edit rng: random.Rng) -> Tree {
  var tree = Map<Text, Text>()
  for path in [Text("a/t.md"), "a/i/p.png", "b/u.md"] + List.filled_by(4, _ => any_path(edit rng)) {
    tree[path] = "{path}\n"
  }

  for _ in 0..rng.below(3) {
    path = pick(edit rng, folders) + pick(edit rng, names[2..])
    target = pick(edit rng, tree.keys().filter(name => not name.ends_with(".md")) + [path])
    if not tree.has(path) { tree[path] = "-> {spelled(path, target)}" }
  }

  for path in tree.keys().filter(name => name.ends_with(".md")) {
    for i in 0..rng.below(6) {
      target = pick(edit rng, tree.keys() + [any_path(edit rng), any_path(edit rng), "a/i/"])
      link = "[{path} {i}]({spelled(path, target)})"
      tree[path] += if rng.below(8) == 0 { "\nSee <code>{link}</code>\n" } else { "\n{link}\n" }
    }
  }

  tree["published.txt"] = pick(edit rng, ["", "", "a/", "a/i/", "a/i/p.png"])
  tree
}

fn generated_moves(edit rng: random.Rng, tree: Tree) -> Map<Text, Text> {
  var moves = Map<Text, Text>()
  for _ in 0..=rng.below(2) {
    moves[pick(edit rng, folders[..3])] = pick(edit rng, folders[2..6])
  }

  path = pick(edit rng, tree.keys())
  if can_move(tree, path) {
    name = pick(edit rng, if path.ends_with(".md") { names[..2] } else { names[2..5] })
    moves[path] = pick(edit rng, folders[2..]) + name
  }

  moves
}

fn can_move(tree: Tree, path: Str) -> Bool {
  not (tree[path].starts_with("-> ") or path.ends_with(".h.png") or path == "published.txt")
}

// The longest source that matches wins.
fn place_of(moves: Map<Text, Text>, path: Str) -> Text {
  sources = moves.keys().filter(source => path.starts_with(source))
  source = sources.max_by(each => each.size) else return path
  moves[source] + path[source.size..]
}

// Returns the first line of the file that a reader gets to, by way of any page, stub or link.
fn reached(tree: Tree, path: Str, hops: Int = 0) -> Text? {
  if hops > 10 or path.ends_with("/") { return none }
  name = if tree.has(path) { Text(path) } else { path.replace(".html", ".md") }
  line = (try tree.get(name)).cut('\n').0
  link = line.strip_prefix("-> ").map(target => "[]({target})") else Text(line)
  if link.contains("](") { reached(tree, reader.followed(name, link), hops + 1) } else { link }
}

// Returns each reference's words and what it reaches. A copy of one is listed again.
fn readings(tree: Tree) -> List<(Text, Text?)> {
  var found = List<(Text, Text?)>()
  for path, text in tree {
    for line in text.lines().filter(each => each.contains("](") and not each.contains("stub")) {
      found.push((line.cut(']').0, reached(tree, reader.followed(path, line))))
    }
  }

  found
}

fn expect_same_reading(first: Tree, now: Tree) {
  found = readings(now)
  for (words, end) in readings(first).filter(reading => reading.1 is not none) {
    expect Set.of(found.filter(reading => reading.0 == words).map(reading => reading.1))
      == Set.of([end])
  }

  public = first["published.txt"]
  for path, _ in first {
    if public != "" and path.starts_with(public) and reached(first, path) is some(end) {
      expect reached(now, path) == end
    }
  }
}

fn with_tree(tree: Tree, moves: Map<Text, Text>, scene: fn()) {
  with_files([], moves.map((from, to) => "move {from} -> {to}").join("\n"), () => {
    for path, text in tree { put(path, text) }
    scene()
  })
}

const reasons: List<Text> = [
  "is inside a folder that moves",
  "two lines create",
  "already exists",
  "both a source and a destination",
  "a link in an example",
]

// Returns false if the plan was refused.
fn is_carried_out(edit rng: random.Rng) -> Bool {
  first = generated_tree(edit rng)
  moves = generated_moves(edit rng, first)
  var calm = CommandResult {}, last = copy first
  with_tree(first, moves, () => {
    calm = run_command("apply docs plan")
    last = snapshot()
  })

  if calm.exit_code != 0 {
    expect reasons.any(reason => calm.stderr.contains(reason))
    expect calm.exit_code == 1 and last == first
    return false
  }

  expect_same_reading(first, last)
  for path, _ in first {
    if can_move(first, path) {
      expect last[place_of(moves, path)].starts_with("{path}\n")
    } else {
      expect last.has(path)
    }
  }

  with_tree(first, moves, () => {
    var operation = 0
    loop {
      operation += 1 + rng.below(150)
      ended = faults.kill_at(operation)
      expect_same_reading(first, snapshot())
      if ended.stdout != "" or ended.stderr != "" {
        expect ended.stderr == "" and ended.stdout == calm.stdout and snapshot() == last
        if not is_unfinished() { break }
      }
    }
  })

  true
}

test "files go where the plan says, are reached at every step, and kills change nothing" (seed: u64)
    with scenarios {
  set_time_limit(120s)
  var rng = random.new(seed), tries = 1
  while not is_carried_out(edit rng) {
    tries += 1
    expect tries < 100
  }
}
