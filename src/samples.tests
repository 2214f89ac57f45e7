// Libraries and plans that tests on several subjects share.
import server/scenarios { read_file }
import ./machine { with_files }
import ./reader { Shelf }

pub fn stub_to(spelling: Str) -> Text {
  "This topic has moved to [A]({spelling}). <!-- forwarding stub -->\n"
}

pub const manuals: List<(Str, Str)> = [
  (
    "radio/setup.md",
    "# Setup\nSee [power](alarms.md#power).\n\n```\n[power](alarms.md#power)\n```\n",
  ),
  (
    "radio/alarms.md",
    "# Alarms\n## Power\nRedo the [setup](setup.md), or see [links](#links).\n## Links\n",
  ),
  ("core/index.md", "[setup](../radio/setup.md#setup) [power](../radio/alarms.md#power)\n"),
  ("published.txt", "radio/setup.md\n"),
]

pub const manuals_plan =
  "move radio/setup.md -> install/radio.md\nsplit radio/alarms.md#power -> power/alarms.md\n"

pub fn with_manuals(scene: fn()) { with_files(manuals, manuals_plan, scene) }

pub fn are_manuals_untouched() -> Bool {
  manuals.all(((path, text)) => read_file("docs/{path}") == Text(text))
}

pub const setup_and_power = "# Setup\n\nMount the radio.\n\n## Power\n\nUse 48 V.\n"
pub const install_and_remove = "# Install\n\nMount the radio.\n\n# Remove\n\nCut the power.\n"

// Another manual links to the topic radio/setup.md, and names no section.
pub fn with_setup(text: Str, plan_text: Str, scene: fn()) {
  index = "[How to install](../radio/setup.md)\n"
  with_files([("radio/setup.md", text), ("core/index.md", index)], plan_text, scene)
}

// Each section has a label, such as `@a x`, by which the model reader knows it. The plan needs
// every stage.
pub const labeled: List<(Str, Str)> = [
  ("a.md", "@a\n\n# X\n@a x\n\n[1](b.md#x-1)\n"),
  ("b.md", "@b\n\n# X\n@b x\n\n[2](a.md#x)\n\n[3](#x-1)\n\n# X\n@b x 1\n"),
  ("m/c.md", "@c\n\n[4](../a.md)\n\n[5](../b.md#x)\n"),
  ("published.txt", "b.md#x\n"),
]

pub fn with_labeled(scene: fn()) {
  with_files(labeled, "move a.md -> n/d.md\nsplit b.md#x -> m/e.md\n", scene)
}

pub fn shelf() -> Shelf { shelf_with(["a.md", "b.md", "m/c.md", "n/d.md", "m/e.md"]) }

pub fn shelf_with(paths: [Str]) -> Shelf {
  var files = Map<Text, Text>()
  for path in paths {
    if read_file("docs/{path}") is some(text) { files[path] = text }
  }

  Shelf { files }
}

pub const labeled_when_moved: List<(Str, Str)> = [
  (
    "b.md",
    "@b\n\n<a id=\"x\"></a>This section has moved to [X](m/e.md#x). <!-- forwarding stub -->\n\n# X \{#x-1}\n@b x 1\n",
  ),
  ("m/c.md", "@c\n\n[4](../n/d.md)\n\n[5](e.md#x)\n"),
  ("n/d.md", "@a\n\n# X\n@a x\n\n[1](../b.md#x-1)\n"),
  ("m/e.md", "# X\n@b x\n\n[2](../n/d.md#x)\n\n[3](../b.md#x-1)\n"),
  ("published.txt", "b.md#x\n"),
]

pub const labeled_report = """
  manual  references changed
  .                        0
  m                        4
  n                        1
  total                    5
  1 topic moved, 1 section split off, 1 stub kept

  """

// More file operations than that plan takes.
pub const labeled_operations = 420

pub const one_file: List<(Str, Str)> = [("r/a.png", "a"), ("index.md", "[a](r/a.png)")]

pub const move_folder = "move r/ -> s/"

// More file operations than moving one file takes.
pub const one_file_operations = 360
