# Reviews

## 2027-01-07, at 0272219

**Tried.** 1,500 random plans of moves, splits and folder moves, with odd names, pages, queries and
each form of link text, against a separate reader. Sixty of them were also killed at their renames,
698 times in all, then read and resumed. No address, text or count was wrong. By hand: links in
headings, tables, notes and footnotes, text that only looks like a link, CRLF, Latin-1, symbolic links,
permissions, repeating and undoing a move, a journal cut short, and output to a full disk. Previewing
4,000 splits of one topic takes 3 seconds.

### Bugs, worst first
In each, `apply` exits with 0 and gives no warning.

1. **Renaming a private folder opens it to everyone.**
   - Input: `radio/` has mode 2770 and the group `staff`, `radio/drafts/` has mode 700, and their files
     have mode 644. The umask is 022, and the plan is `move radio/ -> ran/`.
   - Right: the new folders let the same people in as the old ones did, or the plan is refused.
     A rename mustn't show people what isn't theirs.
   - Got: `ran/` and `ran/drafts/` have mode 755 and the mover's group. Anyone can read the drafts, and
     `staff` can no longer add a topic. The old folders are removed, so their settings are lost too.

2. **A split inside `<details>` hides the rest of the topic.**
   - Input: `split radio/setup.md#power -> radio/power.md`, where the topic is
     `# Setup\n\n<details>\n<summary>Old racks</summary>\n\n## Power\n\nOn.\n\n</details>\n\nWear gloves.\n\n## Safety\n\nCareful.\n`.
   - Right: Safety still shows as it did, since the plan doesn't name it. Or the split is refused, as
     one in a note is.
   - Got: `</details>` goes to power.md. In setup.md the element is never closed, so Safety is folded
     away under "Old racks". `check` finds no problem.

3. **A link to a folder that stays behind is pointed at one that doesn't exist.**
   - Input: `radio/setup.md`, `radio/logs/.gitkeep`, and `[l](../radio/logs/)` in `core/i.md`. The plan
     is `move radio/ -> ran/`. A folder that holds only symbolic links does the same.
   - Right: the link still reaches a folder, or the plan is refused (NOTES.md, rule 1). README.md has
     such a path follow the folder's line, but this folder doesn't move.
   - Got: `[l](../ran/logs/)`. There's no `ran/logs/`, and `radio/logs/` is still there. `check` finds
     no problem.

4. **An HTML path with backslashes is broken by a move.**
   - Input: `<img src="img\a.png">` in `radio/setup.md`, the file `radio/img/a.png`, and
     `<a href="..\radio\setup.md">Setup</a>` in `core/i.md`. The plan is
     `move radio/setup.md -> install/radio.md`.
   - Right: both keep working (rule 1), since the URL standard has a browser read `\` as `/`. If they
     count as broken, `check` should list both beforehand, as NOTES.md says.
   - Got: `src="../radio/img%5Ca.png"`, which names no file. The link is unchanged, and its topic is gone
     with no stub. `check` lists the image, but not the link, before or after.

5. **A readable link text is turned into percent escapes.**
   - Input: `[../radio/setup.md#電源](../radio/setup.md#%E9%9B%BB%E6%BA%90)` in `core/i.md`, with the plan
     of bug 4.
   - Right: the text `../install/radio.md#電源`. If escapes in an anchor aren't meant to match, then
     the text should stay.
   - Got: the text `../install/radio.md#%E9%9B%BB%E6%BA%90`, which has to be corrected by hand.
   - Also after a placeholder: with `move radio/ -> ran/`,
     `[../radio/{{v}}/a (1).pdf](<../radio/{{v}}/a (1).pdf>)` gets the text `../ran/{{v}}/a %281%29.pdf`.
     NOTES.md says that new text shows the brackets.

6. **Latin-1 letters in a path are destroyed.**
   - Input: `![x](größe.png)` in `radio/setup.md`, with the topic and the image's name both in Latin-1,
     and the plan of bug 4.
   - Right: it goes on naming the same file, as NOTES.md says of even a broken reference. Or the plan
     is refused.
   - Got: `../radio/gr��e.png`, with U+FFFD for each letter. `check` says `no such file`, before as
     well as after.

### For the owner to decide
Each of these was seen, and could hurt a user. Most are named in README.md or NOTES.md.
- **A lost edit.** If a program holds a colleague's topic open, what it writes after the topic is
  replaced is lost.
- **Access.** A folder's `.htaccess` stays behind, so the moved files are no longer under it. A file of
  mode 600 may be merged into a readable one that has the same bytes.
- **A manual's own published.txt** is ignored, so its addresses lose their stubs with no warning.
- **References that break, and that `check` doesn't list:** `../radio/setup/` when setup.md moves,
  `../radio/#power` when that section leaves index.md, `../{{m}}/setup.md`, a path in `nav.yml`, and an
  example's link to a folder. `${BASE}/a.md` becomes `../radio/${BASE}/a.md`.
- **Text that only looks like a link** is rewritten when its topic changes folder. `$H[k](f)$` becomes
  `$H[k](../radio/f)$`, and the same happens in `$$`, `<samp>` and `+++` front matter, and to
  `href="<%= url %>"`. `[www.x.com/docs](www.x.com/docs)` gets `../radio/` in its text too.
- **A fence right below `</summary>`,** with no blank line, has its `<a href>` rewritten. CommonMark
  takes that for HTML, but its writer meant it as code.
- **A heading in HTML doesn't end a section.** Splitting off `## Power` takes the next `<h2>` along.
- **A topic that opens with `<br>`** can lose its first section, and links to it then show the second.
- **Texts that go on showing a file that's gone:** ``[`setup.md`](../radio/setup.md)``,
  `[setup.md#power](../radio/setup.md#power)`, and a name in a `<span>` or after an icon. No page
  names the last two.
- **A pin is put after a heading's attributes,** and is made from them too, as in
  `## [radio.md](../install/radio.md) {: .wide } {#setupmd--wide-}`.
