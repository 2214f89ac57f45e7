# Notes

## Rules that must always hold
1. A reference that worked before the move reaches the same section, or the same file's bytes, at every
   step, directly or through a stub, even if the run is killed or the power fails. Otherwise the plan is
   refused. That includes links in notes, in marked HTML, below front matter, to pages and in HTML examples.
   Known limits: references that [break unseen](README.md#references-can-break-unseen), and
   [those that `check` lists](README.md#references-can-break-though-check-lists-them).
2. Stubs never form a loop, and symbolic links never come to form one.
3. A published address keeps working as a reference does, whichever folder is given as the library: its
   stub is never retired. Known limits: [lost stubs](README.md#published-addresses-can-lose-their-stubs).
4. Text inside a code example is never rewritten, even in a note, in marked HTML or below front
   matter. Known limits: [fences in HTML](README.md#text-can-be-lost-or-changed).
5. Nobody's writing is lost. A move loses no file, overwrites no other topic, and loses no edit that was
   saved while it was unfinished.
   Known limits: [open files and last-instant edits](README.md#text-can-be-lost-or-changed).
6. A killed run, once resumed, ends with the same files, folders and report as one that wasn't.
   Known limits: [moves that get stuck](README.md#a-move-can-get-stuck).
7. A link to a topic that names no section opens on the same text at every step of a move, and
   afterwards. Only addresses there may differ, and the links' texts that rule 10 lets change.
   Known limit: [an opening that shows nothing](README.md#a-split-can-show-the-wrong-text).
8. A plan that's refused changes nothing.
9. A run that can't write a topic, or another file, says which.
10. A writer's own words never change. Only text that showed its link's old address or file name does,
    and it then shows the one that its link now has.
    Known limits: [text that only looks like a link](README.md#text-can-be-lost-or-changed).
11. At no step does a folder's rename, or a run's working files, let anyone read contents that they
    couldn't before. Known limits: [exposed text](README.md#text-can-be-exposed).

## Other rules
### The library
- Topics are Markdown (CommonMark, with GitHub's tables, footnotes and heading anchors), in files that
  end in `.md` or `.markdown`.
- Without a published.txt, no stub is kept as published.
- Above the library, any published.txt counts but a folder, even if it's empty or leads nowhere.
  `apply` then exits with 1 even if a move is unfinished, and so does `resume` if none is.
- The report lists topics that are in no manual under `.`.
- A section keeps its anchor for good. If a split would renumber a repeated heading, it's pinned, as
  in `## Steps {#steps-1}`, which the manuals' renderer reads.
- A line break in a heading counts as one space in its anchor.

### References
- References are links, images, link definitions, and HTML's `href`, `src`, `poster`, `<object data>`
  and each path in a `srcset`. URLs, and anything in a comment, are left alone.
  A path that begins with `/` starts at the library.
- An HTML example's images are its Markdown images, and all those attributes but `href` and a
  script's `src`.
- Code examples are fenced blocks, indented blocks, code spans, and HTML's `pre`, `code`, `script`,
  `style` and `textarea`. In a block of HTML, such an element goes on past blank lines to its closing tag,
  if it has one. One that begins in a paragraph has to end in that paragraph.
- A link in an HTML example can be clicked in a heading or a cell, as it can in a paragraph. If it uses
  a label, the definition is rewritten and copied as any other is.
- A note's first line is prose, so links in its title are followed. Its body ends at the first line
  that's indented too little, even in the middle of a paragraph. A heading in it has an anchor.
  A code span can't reach into the body from above, any more than into a list.
- Inside marked HTML, `markdown="0"` changes nothing. A `pre` or a `code` is an example even if it has
  the attribute. A line there that's a whole link definition counts as one.
- A fence in marked HTML may have any indent. A code span there can't reach into one, and can't leave
  its marked element unless it's all on one line.
- A path that ends in `.` or `..` names a folder, and never a page. One that ends in `.md`,
  `.markdown` or `.html` isn't tried with a second ending. A symbolic link counts as a file.
- A link to a page gets its topic's file name if its form would name another file at any step, even
  a stub, or a new `setup.md` beside `setup.markdown` that isn't where its section is going. From then
  on it follows its topic by file name. So it does when `setup.md` becomes `setup.markdown`, or when
  another file moves to `setup.html`.
- A placeholder that has a `/` between its braces stays whole, and so does a `..` after one.
- A bare `#` names no file, and means the top of whichever topic it ends up in.
- A broken reference doesn't stop a move, and goes on naming the same file, unless a folder's line
  covers it. One whose anchor isn't there follows its topic's move, but not a split.
- A path doesn't follow a folder's line if it's hidden, goes through a symbolic link, or would end up
  in another folder that moves.
- `check` skips a path that a symbolic link takes out of the library, and tries one that a link takes
  to a hidden file. A link that leads nowhere, or round in a loop, is `no such file`.
- A reference counts once if its spelling ends up different, for the manual that it ends up in. A link's
  text counts once in the same way. A stub's own link isn't counted.

### Links' texts
- Bold and italics are `*`, `_`, `<b>`, `<strong>`, `<i>` and `<em>`. In a block of HTML, only the tags
  are, unless it's marked. An `<a>` has to be closed in the block that it begins in.
- Text is matched as it's shown: past escapes, entities and the white space around it, and with a line
  break as a space. New text is escaped where it would be read as markup, up to any placeholder.
- In a path, other escapes count as `%20` does. So `a (1).pdf` matches `a%20%281%29.pdf`, and new text
  shows the brackets.
- Text may leave off the query, the anchor or both. A path that ends in `/`, `.` or `..` has no file
  name, so a name whose link gets such a path becomes that path.
- A stub's link keeps its title. So does a link in a heading that has no anchor to pin, like `# [../](../)`.
- A link to a page that's taken over may be spelled oddly while the move is unfinished, as in
  `setup%2Emd`, so that a writer's words don't come to match it. A `.` doesn't match `%2E`.

### Plans
- Every line names the library as it is before the move. A topic can be both split and moved, and
  splits can be nested, but a swap or a chain of moves takes more than one plan.
- A destination has to be free, be a copy already, or be the stub that leads to what's moving back
  there. A topic that only lacks the new links' texts counts as a copy, and keeps its texts, so that a
  move that an older build began can be resumed.
- Two folders may move into one. The library's own folder can't be a source or a destination.
- A folder can't move if it holds a topic's stub with someone's note in it.
- A folder holds something that can move even if other lines take all of it.
- A line can't move a symbolic link. If the link leads straight to the line's destination, the line
  counts as done, as it does for a topic's stub.
- A split raises its heading to level 1, and the subheadings with it. Each side gets a copy of the
  link definitions and footnotes that it uses.
- Bare anchors on lines of their own go with the heading below them, if all that's between is comments,
  definitions, empty tags and rules. That holds even right below another heading.
- A split is refused at a heading inside a list, a quote or a note, and if one anchor is on both sides.
- A link in an example also gets a plan refused if a new topic would take over the page that it names, if
  it leads out of the library and would come to name another path, or if two split-off sections, or two
  new topics with one page, would each need the other to be there first. One that's broken counts as
  working if it would work partway through the move.
- A split at an opening heading is refused even if nothing refers to the topic, or the plan moves it.
  A resumed move that has yet to make one stops, and can be abandoned.
- A bare anchor is HTML that has an `id` or an `<a name>`, no text, and nothing that's drawn, as an
  `<img>` or an `<hr>` is. A rule, a list or a quote counts as a topic's opening, even if it's empty.
- What a topic opens with stays in it after a split, and so does an anchor above that.
- A new topic gets its source's permissions, even in place of a stub. A read-only topic is rewritten,
  and stays read-only.
- A new folder that can't keep its group gives its new group, and everyone else, only the rights that
  both had. In a set-group-ID folder, the new group is that folder's.
- When root merges folders into a new one, their owners have to match too. A subfolder that holds
  nothing to move isn't compared, and only gives the new one its settings if no other does.
- A topic's line doesn't move its images. Only a folder's line removes folders that end up empty, and
  not those above its own. An empty subfolder isn't made again. Pipes, sockets and devices stay behind.
- Another file gets its new path as a hard link, so it keeps its owner and times too. Where Linux
  refuses that, as for a colleague's read-only file, it's copied, and belongs to whoever a topic would.

### Stubs
- Every run tidies the whole library, so an empty plan retires stubs that are no longer needed.
- A link in an example whose anchor isn't there keeps its topic's stub.
- If a new topic's example links to another that's moving too, that one's new path has stubs that
  lead back to the old one until it's written. `preview` lists it as created twice.
- A stub that's kept is pointed straight at its section when that moves again.
- A stub's line that someone has reworded, or pointed at a page, is their text, and is never retired.
  A file in which they've added a note keeps the note and the topic's stub.
- A plan is refused if retiring a stub would change what its topic opens on, as when the text below
  it would turn into front matter.
- A plan is refused if an address in published.txt doesn't work, or if stubs already form a loop.
  A move that has begun stops for the same reasons, and can be resumed.
- No command goes on while published.txt is open for writing. A line that's added after the library's
  last reading comes too late to keep a stub.

### Files
- Hidden files and folders are skipped. A topic that can't be read, or has NUL bytes, stops the run.
  Other files needn't be readable, apart from published.txt and any that has to be copied or compared.
- Names that begin with `.topicmove-draft-` are the program's own, and any run may remove such a file.
  Nothing is copied out of a private folder that the user can't write in: the move stops, and names it.
- A run that can't save its first journal exits with 1, since no move has begun.
- A failed write gives the topic and the reason, and any folder or other topic that was at fault. If
  several topics needed the step that failed, it names the first and counts the others.
- Symbolic links aren't followed to topics, and a topic that one leads straight to, or is above, can't
  be moved or split.
- When another file moves, hidden symbolic links count too. One in a hidden folder is only seen if a
  reference or another link goes through it. A link that's repointed becomes relative.

### Writers who work during a move
- Only one run changes a library at a time, and another is refused. Writers aren't locked out.
- If a topic is edited, or is open for writing, when its turn comes, the run stops and can be resumed.
- A topic has both its paths until its stub is written, and another file until the references have been
  rewritten. If an edit to either makes them differ, the move stops until the copy is removed.
- A reference to an old address that's added during the move is rewritten too, unless it comes after
  the library's last reading, just before stubs are retired. The report may not count it.
- `abandon` lists the copies that it leaves. Applying the same plan again takes them up. If any of
  them, or a source, has been edited, it says that they may have text of their own.
- References may already name a file's copy that `abandon` leaves. If it's a hard link, writing into
  either changes both.
