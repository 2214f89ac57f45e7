# Reviews

## 2027-01-07, at 0272219

**Tried.** 1,500 random plans of moves, splits and folder moves, with odd names, pages, queries and
each form of link text, against a separate reader. Sixty of them were also killed at their renames,
698 times in all, then read and resumed. No address, text or count was wrong. By hand: links in
headings, tables, notes and footnotes, text that only looks like a link, CRLF, Latin-1, symbolic links,
permissions, repeating and undoing a move, a journal cut short, and output to a full disk. Previewing
4,000 splits of one topic takes 3 seconds.

### Bugs, worst first
In each, `apply` exits with 0 and gives no warning.

1. **Renaming a private folder opens it to everyone.**
   - Input: `radio/` has mode 2770 and the group `staff`, `radio/drafts/` has mode 700, and their files
     have mode 644. The umask is 022, and the plan is `move radio/ -> ran/`.
   - Right: the new folders let the same people in as the old ones did, or the plan is refused.
     A rename mustn't show people what isn't theirs.
   - Got: `ran/` and `ran/drafts/` have mode 755 and the mover's group. Anyone can read the drafts, and
     `staff` can no longer add a topic. The old folders are removed, so their settings are lost too.

2. **A split inside `<details>` hides the rest of the topic.**
   - Input: `split radio/setup.md#power -> radio/power.md`, where the topic is
     `# Setup\n\n<details>\n<summary>Old racks</summary>\n\n## Power\n\nOn.\n\n</details>\n\nWear gloves.\n\n## Safety\n\nCareful.\n`.
   - Right: Safety still shows as it did, since the plan doesn't name it. Or the split is refused, as
     one in a note is.
   - Got: `</details>` goes to power.md. In setup.md the element is never closed, so Safety is folded
     away under "Old racks". `check` finds no problem.

3. **A link to a folder that stays behind is pointed at one that doesn't exist.**
   - Input: `radio/setup.md`, `radio/logs/.gitkeep`, and `[l](../radio/logs/)` in `core/i.md`. The plan
     is `move radio/ -> ran/`. A folder that holds only symbolic links does the same.
   - Right: the link still reaches a folder, or the plan is refused (NOTES.md, rule 1). README.md has
     such a path follow the folder's line, but this folder doesn't move.
   - Got: `[l](../ran/logs/)`. There's no `ran/logs/`, and `radio/logs/` is still there. `check` finds
     no problem.

4. **An HTML path with backslashes is broken by a move.**
   - Input: `<img src="img\a.png">` in `radio/setup.md`, the file `radio/img/a.png`, and
     `<a href="..\radio\setup.md">Setup</a>` in `core/i.md`. The plan is
     `move radio/setup.md -> install/radio.md`.
   - Right: both keep working (rule 1), since the URL standard has a browser read `\` as `/`. If they
     count as broken, `check` should list both beforehand, as NOTES.md says.
   - Got: `src="../radio/img%5Ca.png"`, which names no file. The link is unchanged, and its topic is gone
     with no stub. `check` lists the image, but not the link, before or after.

5. **A readable link text is turned into percent escapes.**
   - Input: `[../radio/setup.md#電源](../radio/setup.md#%E9%9B%BB%E6%BA%90)` in `core/i.md`, with the plan
     of bug 4.
   - Right: the text `../install/radio.md#電源`. If escapes in an anchor aren't meant to match, then
     the text should stay.
   - Got: the text `../install/radio.md#%E9%9B%BB%E6%BA%90`, which has to be corrected by hand.
   - Also after a placeholder: with `move radio/ -> ran/`,
     `[../radio/{{v}}/a (1).pdf](<../radio/{{v}}/a (1).pdf>)` gets the text `../ran/{{v}}/a %281%29.pdf`.
     NOTES.md says that new text shows the brackets.

6. **Latin-1 letters in a path are destroyed.**
   - Input: `![x](größe.png)` in `radio/setup.md`, with the topic and the image's name both in Latin-1,
     and the plan of bug 4.
   - Right: it goes on naming the same file, as NOTES.md says of even a broken reference. Or the plan
     is refused.
   - Got: `../radio/gr��e.png`, with U+FFFD for each letter. `check` says `no such file`, before as
     well as after.

### For the owner to decide
Each of these was seen, and could hurt a user. Most are named in README.md or NOTES.md.
- **A lost edit.** If a program holds a colleague's topic open, what it writes after the topic is
  replaced is lost.
- **Access.** A folder's `.htaccess` stays behind, so the moved files are no longer under it. A file of
  mode 600 may be merged into a readable one that has the same bytes.
- **A manual's own published.txt** is ignored, so its addresses lose their stubs with no warning.
- **References that break, and that `check` doesn't list:** `../radio/setup/` when setup.md moves,
  `../radio/#power` when that section leaves index.md, `../{{m}}/setup.md`, a path in `nav.yml`, and an
  example's link to a folder. `${BASE}/a.md` becomes `../radio/${BASE}/a.md`.
- **Text that only looks like a link** is rewritten when its topic changes folder. `$H[k](f)$` becomes
  `$H[k](../radio/f)$`, and the same happens in `$$`, `<samp>` and `+++` front matter, and to
  `href="<%= url %>"`. `[www.x.com/docs](www.x.com/docs)` gets `../radio/` in its text too.
- **A fence right below `</summary>`,** with no blank line, has its `<a href>` rewritten. CommonMark
  takes that for HTML, but its writer meant it as code.
- **A heading in HTML doesn't end a section.** Splitting off `## Power` takes the next `<h2>` along.
- **A topic that opens with `<br>`** can lose its first section, and links to it then show the second.
- **Texts that go on showing a file that's gone:** ``[`setup.md`](../radio/setup.md)``,
  `[setup.md#power](../radio/setup.md#power)`, and a name in a `<span>` or after an icon. No page
  names the last two.
- **A pin is put after a heading's attributes,** and is made from them too, as in
  `## [radio.md](../install/radio.md) {: .wide } {#setupmd--wide-}`.

## 2027-01-07, second review, at b7fdaab

The code is as it was for the review above, so its six bugs are still open.

**Tried.** 1,200 libraries with published addresses, each given 14 random plans in a row, and read by
a separate reader after each. Some runs were killed, and then resumed or abandoned. In the 7,321 plans
that went through, no reference or published address broke, and `preview` agreed with `apply`. 5,000
random topics were rendered by rustdoc before and after a move. They differed only on odd markup, such
as a link that runs over two lines into a table's head. By hand: what a stopped run leaves behind,
edits between plans and during one, a colleague's journal, ACLs, front matter, anchors in examples,
Latin-1 file names, and a library that's reached through a link or is inside another. Fifteen large
inputs, such as 5,000 folder lines or an index of 60,000 links, took 15 seconds at most. One more was
slow, and is listed last.

### Bugs, worst first
Unless another is given, the plan is `move radio/setup.md -> install/radio.md`, and radio/setup.md is
`# Setup\n\nMount.\n\n## Power\n\nOn.\n`.

1. **A stopped move leaves private topics where anyone can read them.**
   - Input: `secret/` has mode 700, and `secret/keys.md` has mode 644 and the text
     `PIN 1234. [a](../radio/setup.md)`. `core/i.md` links there too, and is open for writing, so
     `apply` stops with 3. The umask is 022. A kill while references are rewritten does the same.
   - Right: only those who could read keys.md can read its text. The plan doesn't even name it.
   - Got: `.topicmove/drafts/1` has its whole text, with mode 644, in folders of mode 755. It stays
     there while the move is unfinished. The journal, also 644, gives the topic's name.

2. **Front matter that ends in `...` hides links, and gets a code example rewritten.**
   - Input: `core/i.md` is `---\ntitle: I\n...\n\n# I\n\n[s](../radio/setup.md)\n\n---\n\nend\n`.
   - Right: the link is rewritten (NOTES.md, rule 1). YAML lets `...` end the front matter, and to a
     reader that knows no front matter it's a link as well.
   - Got: the link is unchanged, and its topic is gone with no stub. `apply` exits with 0, and `check`
     finds no problem, before or after.
   - Also with ````---\ntitle: I\n...\n\n```yaml\n---\nhelp: "[s](../radio/setup.md)"\n```\n\n[s](../radio/setup.md)\n````.
     The example in the fence is rewritten (rule 4), and the real link below it is left broken.
   - Also with a space after the first `---`. If setup.md begins with `--- \ntitle: S\n---\n\n`, then
     `split radio/setup.md#setup -> radio/x.md` should be refused, as it is at any opening heading. It
     goes through, and links to setup.md then show a topic that has only its front matter (rule 7).

3. **A symbolic link breaks if its target spells the library's path through another link.**
   - Input: `manuals` is a symbolic link to the library's folder, `docs`. In it, a writer ran
     `ln -s "$PWD/radio/a.pdf" core/a.pdf`, so the target is `/…/manuals/radio/a.pdf`. `core/i.md` has
     `[a](a.pdf)`, and the plan is `move radio/a.pdf -> ran/a.pdf`.
   - Right: the link is repointed, or the plan is refused (rule 10).
   - Got: core/a.pdf leads nowhere. `apply` exits with 0, and `check` finds no problem afterwards.
   - Also for a link to a folder, `latest -> /…/manuals/radio`. Moving radio/setup.md should then be
     refused, but goes through, and `../latest/setup.md` breaks.

4. **An anchor inside `<pre>` or `<code>` isn't followed.**
   - Input: setup.md is `# Setup\n\n## Power\n\n<pre><a id="reset"></a>reset psu</pre>\n`, and
     `core/i.md` has `[r](../radio/setup.md#reset)`. The plan is
     `split radio/setup.md#power -> radio/power.md`. `<pre><code id="cfg">` does the same.
   - Right: the link becomes `../radio/power.md#reset` (rule 1). Tags in those elements are still
     HTML, as the program allows for links, and the example itself needn't change.
   - Got: the link is unchanged, its anchor has gone to power.md, and `apply` exits with 0. `check`
     says `no such anchor`, even beforehand, when it's there.
   - Also, if the topic is published and moves, `#reset` gets no stub (rule 3), and `check` says
     nothing. If published.txt names `radio/setup.md#reset`, the plan is refused.

5. **A published stub is left pointing at a topic that's gone.**
   - Input: published.txt has `radio/setup.md`. Apply the plan. A writer then renames `## Power` to
     `## Power supply`, so the stub for `#power` leads to the top of install/radio.md. Now apply
     `move install/radio.md -> ops/radio.md`.
   - Right: that stub leads to ops/radio.md, or a stub stays at install/radio.md. NOTES.md has a
     reference or an example's link follow its topic even if its anchor isn't there.
   - Got: it still says `../install/radio.md#power`, and that file is removed. `apply` exits with 0.
     `check` goes from `no such anchor` to `no such topic`.

6. **`resume` reports a reference as changed, and leaves it broken.**
   - Input: the plan is `move radio/a.png -> ran/a.png`. `core/i.md` has `![](../radio/a.png)` and is
     open for writing, so `apply` stops. A writer sees the image at both paths and removes the old
     one. Then core/i.md is closed, and the move is resumed.
   - Right: the reference is pointed at ran/a.png, or the move stops. The report counts what changed.
   - Got: exit 0, with one reference changed and `1 other file moved`. core/i.md still names
     radio/a.png. `check` does list it.

### For the owner to decide
Each of these was seen, and could hurt a user.
- **One manual given as the library.** `apply docs/radio plan` doesn't see docs/published.txt, so it
  retires that manual's published stubs, whatever the plan. The report only says `0 stubs kept`.
- **A split drops what restricts a section.** The new topic has neither its source's `draft: true` nor
  the `{% if internal %}` that the section was in.
- **MkDocs' other markup.** An image in `<figure markdown>`, or a link in a definition list's second
  paragraph, breaks when its topic moves. `check` lists neither.
- **A colleague's stopped move blocks every plan.** With a umask of 022, nobody else can `resume` or
  `abandon` it, even in a library that the whole group may write in.
- **An abandoned folder move may not be taken up again.** Once its topics are stubs, the plan is
  refused with `radio/ holds nothing that can move`. An empty plan then tidies up, but leaves links
  to `../radio/` at an empty folder.
- **A new topic takes over a link to a folder.** Once a plan creates radio/5g.md, `../radio/5g` is
  taken for that topic and not for the folder `radio/5g/`, and follows the topic's next move.
- **A hidden symbolic link,** such as `.cur -> radio`, doesn't stop a topic's move. Links through it
  break, and `check` doesn't list them.
- **A comment after a file's line** becomes part of its name: `move radio/a.png -> ran/a.png  # new logo`
  creates `ran/a.png  # new logo`.
- **`<a name="pwr">&nbsp;</a>` above a heading** stays behind in a split, so its links show nothing.
- **`## I²C bus`** gets the anchor `i²c-bus`, so links to `#ic-bus` don't follow a split. The latter is
  GitHub's anchor as I remember its rule, which I couldn't check here.
- **A long list of links right above `---`** is one heading, and is slow: 10,000 lines take 18 seconds,
  and 0.1 with a blank line between. 30,000 lines of other markup took 81.
