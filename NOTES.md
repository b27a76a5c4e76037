# Notes

## Rules that must always hold
1. A shelf that can reach a cycle is called endless and has no total. Every other shelf has one,
   which is exactly what an export would copy, however large the numbers grow.
2. Leaving out the suggested links leaves no cycle, from any shelf in the report. Only links are
   suggested, never a real folder, and never a link that could stay without leaving a cycle. That's
   judged before trimming, and doesn't cover trimmed links.
3. The suggestions cut off a shelf only if every choice would cut one off, and I'm told of all that
   they cut off. The least loss isn't promised.
4. The bulk shown for a ranked link is exactly what I'd save by leaving out that link too. For a
   trimmed link, it's exactly what putting only that link back would add.
5. Each real folder is read once, and nothing on the disk is changed.
6. If something couldn't be read, I'm told, and no number that misses it is passed off as exact.
7. Trimming takes only links, and never loses a book or a shelf: each that the export reached before
   trimming is still reached.
8. Whenever each book once fits, the trimmed export fits, its total is exact, and putting back any
   one trimmed link would go over SIZE. The one exception is when no plan at all fits without taking
   a kept link or losing a book or a shelf. Then, and only then, I'm told that it can't fit with the
   kept links. If a shelf has to be cut off, that's judged once the suggested links are left out.
9. A skipped link adds nothing by any path, and is never suggested, trimmed or ranked.
10. A kept link is never in a plan that's printed, and keeping it changes no shelf's total.
11. What `--print0` prints, given back through `--skip-from`, yields the promised total, with
    nothing left to suggest.
12. Deleting the planned links that aren't called unsafe doesn't change the planned export. So a
    planned link that LIBRARY is spelled through is unsafe.

## Other rules

### What's counted
- Every folder that an export reaches is a shelf, inside the library or outside it. A link to a file
  adds one copy of that file.
- Folders and books are known by their real paths. So a folder that's mounted in two places is two
  shelves, and each name of a hard-linked file is a book. Mounts are crossed.
- Size is the files' lengths in bytes. A sparse file counts in full.
- The counts are for an export that has no limit of its own on depth.
- A link that only leads round other links (`a -> b -> a`), or through more than 40 links to links,
  is broken. It's neither a cycle nor unreadable, so no total gets a `+`.
- `Broken` counts each broken link once, even if it's kept or is in a shelf that's cut off.

### What can't be read
- An entry that can't be looked up is reported by name, and the rest of its folder still counts. A
  folder that may be listed but not entered is unreadable as a whole, even if it's empty.
- If the library changes during the scan, each folder counts as it was read. An entry that's gone by
  the time it's looked up is unreadable, and so is a link whose target changes as it's followed.
- Anything unreadable may hide a link to anywhere. So if the export still reaches something
  unreadable without the suggested links, every number in the ranking and in "Links to trim" has a
  `+`. `Each book once` and `Trimmed` then say "at least", and `Trimmed` ends `, so it may not fit`.

### Suggestions
- A cycle counts even where the export no longer goes. With `lib/up -> ..`, a cycle in a folder
  beside `lib` is shown and gets a suggestion of its own, or is an error if its links are all kept,
  though leaving out `up` is enough to end the export.
- Reaching the books matters more than suggesting few links. If 10,000 outside shelves each link to
  the next and back to the first, the 9,999 links back are suggested.
- A link to the library's parent can never stay. Likewise, keeping a link that leads back from an
  outside folder can cost the way into that folder.
- `Cut off by the suggestions` counts the folders above the library too, if a link led to them. A
  book in a shelf that's cut off isn't counted if a link that stays still leads to it.

### Skipping and keeping
- A skipped or kept link is known by the real path of its folder and its own name. It's counted
  once, even if it's broken. There's no `Skipped` or `Kept` line if there are none.
- A skipped link isn't looked at, so a broken one isn't under "Not counted". What only skipped links
  lead to isn't read. Other links, and LIBRARY itself, may still be spelled through them.
- `--skip-from` may be repeated, and FILE may be empty. Its last name needs no NUL, and an empty
  name is an error, like any other that isn't a symbolic link.
- Keeping a link doesn't make the export reach its folder, and may change the plan even if the link
  wasn't in it.

### Trimming
- SIZE is decimal digits, and at most one of the capitals K, M, G and T. Exactly SIZE fits.
- The suggestions don't depend on SIZE. "Cycles" and "Shelves" leave out only the skipped links.
- If one link is enough, the one that's trimmed is the highest in the ranking that isn't kept and
  loses no book or shelf.
- If the export can't fit, nothing is trimmed. The skipped and suggested links are still judged safe
  or unsafe, for the export without them.

### Deleting
- A link that's spelled through a planned one doesn't make it unsafe if it's planned too, is in a
  shelf that's cut off, or is under "Not counted".
- Spellings are read after the scan, and only if some link is planned. If one can't be read, I'm
  told which, every planned link is called unsafe, and the exit code is 2.

### The report
- Only the links that the planned export follows are ranked: by bytes, then by files, and then in
  the order in which the scan met them. They're "Remaining links" if any is suggested or trimmed.
- A suggested link's cycle is shown whole if it has up to 20 shelves. A longer one is shown by its
  first 10 and its last 10, with the number between them. All its links are still under "Cycles".
- Names inside the library are shown relative to it, and others in full. A backslash is doubled,
  and control characters and bytes that aren't UTF-8 are shown as `\xNN`.
