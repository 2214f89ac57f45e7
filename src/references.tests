// Each kind of reference follows a move, from the command line to the files.
import server/scenarios { CommandResult, main_host, read_file, run_command, write_file }
import ./machine { with_files }
import ./samples { setup_and_power }

const move_setup = "move radio/setup.md -> install/radio.md\n"

// The library has radio/setup.md, and this text in core/index.md.
fn with_index(index: Str, plan_text: Str, scene: fn()) {
  with_files([("radio/setup.md", setup_and_power), ("core/index.md", index)], plan_text, scene)
}

test "links in notes follow a move, and examples in notes don't" with scenarios {
  index = """
    # Index

    !!! warning "Mains"

        See [power](@#power), and not `[a](../radio/setup.md)`.

        ```
        [b](../radio/setup.md)
        ```

            [c](../radio/setup.md)

        ??? tip

            Read the [setup](@).

    === "Linux"

        Do the [setup](@#setup).

    1. Mount it.

        ???+ note

            Check the [power](@#power).

    An example:

        [d](../radio/setup.md)

    """
  with_index(index.replace("@", "../radio/setup.md"), move_setup, () => {
    expect run_command("apply docs plan") == CommandResult {
      stdout: """
        manual   references changed
        core                      4
        install                   0
        total                     4
        1 topic moved, 0 sections split off, 0 stubs kept

        """,
    }

    expect read_file("docs/core/index.md") == index.replace("@", "../install/radio.md")
    expect run_command("check docs")
      == CommandResult { stdout: "2 topics, 4 references, 0 stubs, 0 problems\n" }
  })
}

test "Markdown links in marked HTML follow a move, and examples there don't" with scenarios {
  topic = """
    # Setup

    <figure markdown="span">
        ![Rack](@)\{ width="300" }
        <figcaption>The rack</figcaption>
    </figure>

    <div>
    ![Rack](rack.png)
    </div>

    <div markdown="0">
    ![Rack](rack.png)
    </div>

    ## Power

    Switch it on.

    """
  index = """
    # Index

    <div class="grid" markdown>
    See [power](@#power), written `[power](../radio/setup.md#power)`.
    ~~~
    [power](../radio/setup.md#power)
    ~~~
    </div>
    [not a link](../radio/setup.md)

    """
  with_index(index.replace("@", "../radio/setup.md"), move_setup, () => {
    write_file("docs/radio/setup.md", topic.replace("@", "rack.png"))
    write_file("docs/radio/rack.png", "rack\n")
    expect run_command("apply docs plan") == CommandResult {
      stdout: """
        manual   references changed
        core                      1
        install                   1
        total                     2
        1 topic moved, 0 sections split off, 0 stubs kept

        """,
    }

    expect read_file("docs/core/index.md") == index.replace("@", "../install/radio.md")
    expect read_file("docs/install/radio.md") == topic.replace("@", "../radio/rack.png")
    expect run_command("check docs").stdout == "2 topics, 2 references, 0 stubs, 0 problems\n"
  })
}

test "links below front matter that ends in dots follow a move, and examples there don't"
    with scenarios {
  index = "---\ntitle: Index\n...\n\n# Index\n\nSee [the setup](@).\n\n---\n\nThe end.\n"
  help = """
    ---
    title: Help
    ...{" "}

    ```yaml
    ---
    help: "[the setup](../radio/setup.md)"
    top: "[the top](../radio/setup.md#setup)"
    more: "[power](../radio/setup.md#power)"
    ```

    See [the setup](@).

    """
  with_index(index.replace("@", "../radio/setup.md"), move_setup, () => {
    write_file("docs/ops/help.md", help.replace("@", "../radio/setup.md"))
    expect run_command("apply docs plan") == CommandResult {
      stdout: """
        manual   references changed
        core                      1
        install                   0
        ops                       1
        total                     2
        1 topic moved, 0 sections split off, 0 stubs kept

        """,
    }

    expect read_file("docs/core/index.md") == index.replace("@", "../install/radio.md")
    expect read_file("docs/ops/help.md") == help.replace("@", "../install/radio.md")
    expect run_command("check docs").stdout == "3 topics, 2 references, 0 stubs, 0 problems\n"
  })
}

test "links to a page's address follow a move and a split, unless a file has that name"
    with scenarios {
  index = "# Index\n\n[Power](../radio/setup.html#power), [setup](../radio/setup), [alarms](../radio/alarms.html).\n"
  others =
    "split radio/setup.md#power -> install/power.md\nmove radio/alarms.md -> install/alarms.md\n"
  with_index(index, move_setup + others, () => {
    write_file("docs/radio/alarms.md", "# Alarms\n")
    write_file("docs/radio/alarms.html", "<p>Written by hand.</p>\n")
    expect run_command("apply docs plan") == CommandResult {
      stdout: """
        manual   references changed
        core                      2
        install                   0
        total                     2
        2 topics moved, 1 section split off, 0 stubs kept

        """,
    }

    expect read_file("docs/core/index.md")
      == "# Index\n\n[Power](../install/power.html#power), [setup](../install/radio), [alarms](../radio/alarms.html).\n"
    expect run_command("check docs")
      == CommandResult { stdout: "4 topics, 3 references, 0 stubs, 0 problems\n" }
  })
}

test "a link to a page keeps its form, unless that would name something else" with scenarios {
  (ending, kept) = (each(".html", ""), each(".md", ".markdown"))
  (beside, is_in_the_way) = each(
    (Text("radio{ending}"), true),
    (Text("radio.md"), true),
    (Text("radio.markdown"), false),
    (Text("radio{ending}/rack.png"), false),
  )

  if beside == "radio{kept}" { return }
  plan_text = "move radio/setup.md -> install/radio{kept}"
  with_index("[a](../radio/setup{ending}?v=2#power) [b](../radio/setup/)", plan_text, () => {
    write_file("docs/install/{beside}", "# Power\n")
    write_file("docs/radio/setup/rack.png", "")
    expect run_command("apply docs plan").exit_code == 0
    expect read_file("docs/core/index.md")
      == "[a](../install/radio{if is_in_the_way { kept } else { ending }}?v=2#power) [b](../radio/setup/)"
  })
}

test "a preview lists the topics whose links to a page are clarified first" with scenarios {
  files: List<(Str, Str)> = [
    ("radio/setup.markdown", "# Old setup\n"),
    ("radio/draft.md", "# New setup\n"),
    ("core/index.md", "# Index\n\nSee [setup.html](../radio/setup.html).\n"),
  ]

  with_files(files, "move radio/draft.md -> radio/setup.md\n", () => {
    expect run_command("preview docs plan") == CommandResult {
      stdout: """
        clarify core/index.md
        create radio/setup.md
        stub radio/draft.md
        retire radio/draft.md
        manual  references changed
        core                     1
        radio                    0
        total                    1
        1 topic moved, 0 sections split off, 0 stubs kept
        1 link text updated

        """,
    }
  })
}

test "a link in an HTML example keeps its stubs, until the first run after it's gone"
    with scenarios {
  index = """
    # Index

    <pre>run <a href="../radio/setup.md#power">power</a></pre>

    See the [setup](@).

    ```
    <a href="../radio/setup.md#setup">setup</a>
    ```

    """
  with_index(index.replace("@", "../radio/setup.md"), move_setup, () => {
    expect run_command("apply docs plan") == CommandResult {
      stdout: """
        manual   references changed
        core                      1
        install                   0
        radio                     0
        total                     1
        1 topic moved, 0 sections split off, 2 stubs kept

        """,
    }

    expect read_file("docs/core/index.md") == index.replace("@", "../install/radio.md")
    expect run_command("check docs").stdout == "3 topics, 2 references, 2 stubs, 0 problems\n"

    write_file("plan", "")
    expect run_command("apply docs plan").stdout.ends_with("2 stubs kept\n")
    write_file("docs/core/index.md", "# Index\n")
    expect run_command("apply docs plan").stdout.ends_with("0 stubs kept\n")
    expect read_file("docs/radio/setup.md") is none
  })
}

test "a plan is refused if it would take a link in an HTML example out of reach of its section"
    with scenarios {
  index = "# Index\n\nType <code><a href=\"../radio/setup.md#power\">power</a></code>.\n"
  with_index(index, "move core/index.md -> core/start/index.md\n", () => {
    before = main_host().edit_disk(fake => (copy fake.files, copy fake.folders))
    expect run_command(each("apply docs plan", "preview docs plan")) == CommandResult {
      exit_code: 1,
      stderr: "topicmove: core/index.md:3: a link in an example can't be rewritten, and this one wouldn't reach radio/setup.md#power from core/start/index.md\n",
    }

    expect main_host().edit_disk(fake => (copy fake.files, copy fake.folders)) == before
  })
}

test "check tries links in notes, in HTML examples and to pages" with scenarios {
  index = """
    # Index

    !!! note

        See the [fans](../radio/setup.md#fans).

    <pre>run <a href="../radio/reset.md">reset</a></pre>

    [Power](../radio/setup.html#power)

    """
  with_index(index, "", () => {
    expect run_command("check docs") == CommandResult {
      exit_code: 1,
      stdout: """
        core/index.md:5: radio/setup.md#fans: no such anchor
        core/index.md:7: radio/reset.md: no such topic
        2 topics, 3 references, 0 stubs, 2 problems

        """,
    }
  })
}

test "a placeholder in a path stays as it's written when its topic moves" with scenarios {
  text = "# Setup\n\n![Rack](@img/\{\{lang}}/a.png) [Home](\{\{base}}/index.html)\n\n!!! note\n\n    ![Fan](@img/$\{LANG}/fan.png)\n"
  with_files([("radio/setup.md", text.replace("@", ""))], move_setup, () => {
    expect run_command("apply docs plan") == CommandResult {
      stdout: """
        manual   references changed
        install                   2
        total                     2
        1 topic moved, 0 sections split off, 0 stubs kept

        """,
    }

    expect read_file("docs/install/radio.md") == text.replace("@", "../radio/")
  })
}
