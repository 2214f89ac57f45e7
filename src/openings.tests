// A topic can't be split at its opening heading.
import server/scenarios { CommandResult, main_host, read_file, run_command, write_file }
import ./machine { append, expect_refused, with_files }
import ./samples { install_and_remove, setup_and_power, with_setup }

const split_install = "split radio/setup.md#install -> radio/install.md\n"

fn expect_opening_refused() {
  before = main_host().edit_disk(fake => (copy fake.files, copy fake.folders))
  expect run_command(each("apply docs plan", "preview docs plan")) == CommandResult {
    exit_code: 1,
    stderr: "topicmove: radio/setup.md#install opens its topic, so a link to radio/setup.md may mean either. `move` the topic and split off its other sections instead\n",
  }

  expect main_host().edit_disk(fake => (copy fake.files, copy fake.folders)) == before
}

test "a split at a topic's opening heading is refused, whatever else the plan does" with scenarios {
  text = each(install_and_remove, "Install\n=======\n\nMount the radio.\n\n## Remove\n")
  other_order = each(
    "",
    "split radio/setup.md#remove -> radio/remove.md\n",
    "move radio/setup.md -> radio/rest.md\n",
  )

  with_setup(text, "{other_order}{split_install}", () => {
    expect_opening_refused()
    expect run_command("check docs")
      == CommandResult { stdout: "2 topics, 1 reference, 0 stubs, 0 problems\n" }
  })
}

test "a heading below what a reader doesn't see can't be split off, even if nothing refers to it"
    with scenarios {
  text = """
    ---
    product: 5G
    ---

    <!-- Owner: radio team -->

    [home]: ../core/index.md

    <a id="mount"></a>

    ## Install

    See [home].

    ## Remove

    Cut the power.

    """
  with_setup(text, split_install, () => {
    write_file("docs/core/index.md", "# Index\n")
    expect_opening_refused()
  })
}

test "a topic can move with its opening section, while its other sections are split off"
    with scenarios {
  instead =
    "move radio/setup.md -> radio/install.md\nsplit radio/setup.md#remove -> radio/remove.md\n"
  with_setup(install_and_remove, instead, () => {
    expect append("core/index.md", "[How to remove](../radio/setup.md#remove)\n")
    expect run_command("apply docs plan") == CommandResult {
      stdout: """
        manual  references changed
        core                     2
        radio                    0
        total                    2
        1 topic moved, 1 section split off, 0 stubs kept

        """,
    }

    expect read_file("docs/core/index.md")
      == "[How to install](../radio/install.md)\n[How to remove](../radio/remove.md#remove)\n"
  })
}

test "a first heading can be split off from below a sentence or an image" with scenarios {
  (above, link, count) = each(
    ("Read this first.", "[Install](../radio/setup.md#install)\n", 1),
    ("![The rack](rack.png)", "", 0),
  )

  with_setup("{above}\n\n{install_and_remove}", split_install, () => {
    expect append("core/index.md", link)
    expect run_command("apply docs plan") == CommandResult {
      stdout: """
        manual  references changed
        core                     {count}
        radio                    0
        total                    {count}
        0 topics moved, 1 section split off, 0 stubs kept

        """,
    }

    expect read_file("docs/radio/setup.md") == "{above}\n\n# Remove\n\nCut the power.\n"
  })
}

test "a space after front matter's first line doesn't let the opening heading be split off"
    with scenarios {
  with_files(
    [("radio/setup.md", "--- \ntitle: Setup\n---\n\n{setup_and_power}")],
    "split radio/setup.md#setup -> radio/fitting.md\n",
    () => expect_refused("opens"),
  )
}
