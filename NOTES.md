# Notes

## Open questions about the spec
- **Should links that leave the library be followed?** An export would follow them, so they are.
  The folders that they reach are counted and reported like any other shelf.
- **Does "size" mean length or disk space?** It's taken as the files' lengths in bytes. A sparse
  file counts in full, each name of a hard-linked file counts, and folders count for nothing.
- **Does "leave out" mean that the export skips a link, or that it's deleted?** The numbers are for
  skipping it wherever it's met. Deleting the suggested links ends the export too, but it also
  breaks any other link whose target is spelled through one of them, so even less may be copied.
- **Does "every cycle" include one that the export no longer reaches?** It's taken to. With
  `lib/up -> ..`, a cycle in a folder beside `lib` is shown and gets a suggestion of its own, though
  leaving out `up` is enough to end the export. So a link to `/` may bring many such suggestions.
- **Must the suggested links be the fewest possible?** Finding the fewest is NP-hard, so they
  aren't always. None of them is needless, though.
- **Is a link that only leads round other links (`a -> b -> a`) a cycle?** An export can't enter
  it, so it's treated as a broken link, and doesn't make its shelf endless.
- **Should a chain of more than 40 links to links count, if it does end at a book or a shelf?**
  Linux won't open one, so it's treated like that loop: it's listed under "Not counted", no total
  gets a `+`, and the exit code can be 0. An export that resolves links by itself would copy more.
- **Which matters more, few suggestions or keeping the books?** Keeping them. If 10,000 outside
  shelves each link to the next and back to the first, the 9,999 links back are suggested. Leaving
  out the first link forward would be enough, but the export would lose every shelf after it.
- **Should folders beyond Linux's limit on a path's length be counted?** Some exports can reach
  them. They're reported as unreadable, so the totals say "at least".

## Rules that must always hold
1. A shelf's total is exactly what an export would copy, however large the numbers grow.
2. A shelf that can reach a cycle is called endless and has no total. Every other shelf has one.
3. Leaving out the suggested links leaves no cycle, from any shelf in the report.
4. I'm only told to leave out links, never a real folder, and never a link that I could keep without
   leaving a cycle.
5. The bulk shown for a link is exactly what I'd save by leaving out that link too.
6. Each real folder is read once, and nothing on the disk is changed.
7. If something couldn't be read, I'm told, and no number that misses it is passed off as exact.

## Other rules
- Every folder that an export reaches is a shelf. A link to a file adds one copy of that file.
- A real folder is known by its path once links are resolved, so one that's mounted in two places
  is two shelves. Mounts are crossed.
- The counts are for an export that has no limit of its own on depth, or on the number of linked
  shelves that one path goes through.
- A link that first brings an outside folder into the export is kept, unless it closes a cycle with
  real folders and other such links. A link to the library's parent is one that can't be kept.
- A suggested link's cycle is shown whole if it has up to 20 shelves. A longer one is shown by its
  first 10 and its last 10, with the number between them. All its links are still under "Cycles".
- A link isn't ranked if the export no longer reaches it without the suggested links.
- Links are ranked by bytes, then by files, and then in the order in which the scan met them.
- Anything unreadable may hide a link to anywhere. So if the export still reaches something
  unreadable without the suggested links, every number in the ranking has a `+`.
- Names inside the library are shown relative to it, and others in full. A backslash is doubled,
  and control characters and bytes that aren't UTF-8 are shown as `\xNN`.
- The scan isn't a snapshot. If the library changes meanwhile, each folder counts as it was read.
  An entry that's gone by the time it's looked up is reported as unreadable, and so is a link whose
  target changes just as it's being followed.
- An entry that can't be looked up is reported by name, and the rest of its folder still counts. A
  folder that may be listed but not entered is unreadable as a whole, even if it's empty.
