# Notes

## Open questions about the spec
- **What format are topics in?** The spec says "text topics" with headings, relative paths and code
  examples. They're taken to be Markdown (CommonMark, with GitHub's tables, footnotes and heading
  anchors), in files that end in `.md` or `.markdown`. References in other files aren't seen.
- **Who says what's published?** The library's `published.txt` does. Without that file, nothing is.
- **What's a manual?** A folder directly in the library's folder.

## Rules that must always hold
1. A reference that worked before the move reaches the same section at every step, directly or
   through a stub, even if the run is killed or the power fails.
2. Stubs never form a loop.
3. A published address keeps working: its stub is never retired.
4. Text inside a code example is never rewritten.
5. Nobody's writing is lost. A move overwrites no other topic, and no edit that was saved during an
   unfinished move.
6. A killed run, once resumed, ends with the same files and the same report as one that wasn't.
