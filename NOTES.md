# Notes

## Open questions about the spec
- If something has to be cut off, does it matter what? Rule 14 can't hold for each shelf by itself.
  With `lib/a -> x/in`, `lib/b -> y/in`, `x/in/c -> y` and `y/in/d -> x`, a plan can reach `x` or
  `y`, but not both. For now the suggestions try to cut off little, and the least isn't promised.
- Is a planned link unsafe to delete if LIBRARY itself is spelled through it, as in
  `--skip view view`? The ticket speaks only of the links that the export follows. For now it is,
  since the export couldn't start without it, which would break rule 15.

## Rules that must always hold
1. A shelf's total is exactly what an export would copy, however large the numbers grow.
2. A shelf that can reach a cycle is called endless and has no total. Every other shelf has one.
3. Leaving out the suggested links leaves no cycle, from any shelf in the report.
4. Only links are suggested, never a real folder, and never a link that I could keep without leaving
   a cycle. That's judged before trimming, and doesn't cover trimmed links.
5. The bulk shown for a ranked link is exactly what I'd save by leaving out that link too. For a
   trimmed link, it's exactly what putting only that link back would add.
6. Each real folder is read once, and nothing on the disk is changed.
7. If something couldn't be read, I'm told, and no number that misses it is passed off as exact.
8. Trimming takes only links, and never loses a book or a shelf: each that the export reached before
   trimming is still reached.
9. Whenever each book once fits, the trimmed export fits, its total is exact, and putting back any
   one trimmed link would go over SIZE. The one exception is when no plan at all fits without taking
   a kept link or losing a book or a shelf. Then, and only then, I'm told that it can't fit with the
   kept links. If a shelf has to be cut off, that's judged once the suggested links are left out.
10. A skipped link adds nothing by any path, and is never suggested, trimmed or ranked.
11. What `--print0` prints, given back through `--skip-from`, yields the promised total, with
    nothing left to suggest.
12. A link that I keep is never in a plan that's printed.
13. Keeping a link changes no shelf's total.
14. The suggestions cut off a shelf only if every choice would cut one off, and I'm told of all that
    they cut off.
15. Deleting the planned links that aren't called unsafe doesn't change the planned export.

## Other rules
- Links that leave the library are followed. The folders that they reach are counted and reported
  like any other shelf.
- Size is the files' lengths in bytes. A sparse file counts in full, each name of a hard-linked file
  counts, and folders count for nothing.
- To leave a link out is to skip it wherever it's met. Deleting it also breaks any other link whose
  target is spelled through it. That makes it unsafe only if the planned export follows the other
  link, so not if that one is planned too, is in a shelf that's cut off, or is under "Not counted".
- If the export can't fit, the skipped and suggested links are still judged safe or unsafe, for the
  export without them.
- Spellings are read after the scan, and only if some link is planned. If one can't be read, I'm
  told which, every planned link is called unsafe, and the exit code is 2.
- "Every cycle" includes one that the export no longer reaches. With `lib/up -> ..`, a cycle in a
  folder beside `lib` is shown and gets a suggestion of its own, though leaving out `up` is enough
  to end the export.
- The suggested links needn't be the fewest possible, and keeping the books matters more. If 10,000
  outside shelves each link to the next and back to the first, the 9,999 links back are suggested.
- A link that only leads round other links (`a -> b -> a`) is treated as a broken link, and not as a
  cycle. So is a chain of more than 40 links to links: it's listed under "Not counted", no total
  gets a `+`, and the exit code can be 0.
- `Broken` counts each such link once, even if it's kept or is in a shelf that's cut off.
- Folders beyond Linux's limit on a path's length are unreadable, so the totals say "at least".
- Every folder that an export reaches is a shelf. A link to a file adds one copy of that file.
- A real folder is known by its path once links are resolved, so one that's mounted in two places
  is two shelves. Mounts are crossed.
- The counts are for an export that has no limit of its own on depth, or on the number of linked
  shelves that one path goes through.
- A link to the library's parent can never stay. Likewise, keeping a link that leads back from an
  outside folder can cost the way into that folder.
- `Cut off by the suggestions` counts the folders above the library too, if a link led to them. A
  book in a shelf that's cut off isn't counted if a link that stays still leads to it.
- A suggested link's cycle is shown whole if it has up to 20 shelves. A longer one is shown by its
  first 10 and its last 10, with the number between them. All its links are still under "Cycles".
- A link isn't ranked if the export no longer reaches it without the suggested links. The ranking is
  of "Remaining links" if any link is suggested or trimmed.
- Links are ranked by bytes, then by files, and then in the order in which the scan met them.
- Anything unreadable may hide a link to anywhere. So if the export still reaches something
  unreadable without the suggested links, every number in the ranking and in "Links to trim" has a
  `+`. `Each book once` and `Trimmed` then say "at least", and `Trimmed` ends `, so it may not fit`.
  A message that blames the kept links ends `, as far as could be read`.
- Names inside the library are shown relative to it, and others in full. A backslash is doubled,
  and control characters and bytes that aren't UTF-8 are shown as `\xNN`.
- The scan isn't a snapshot. If the library changes meanwhile, each folder counts as it was read.
  An entry that's gone by the time it's looked up is reported as unreadable, and so is a link whose
  target changes just as it's being followed.
- An entry that can't be looked up is reported by name, and the rest of its folder still counts. A
  folder that may be listed but not entered is unreadable as a whole, even if it's empty.
- `Each book once` counts each real file, known by its real path, that the export reaches without
  the suggested links. So each name of a hard-linked file is a book.
- A skipped link is known by the real path of its folder and its own name. It's counted once, met or
  not, and there's no `Skipped` line if there are none, as when FILE is empty.
- A skipped link isn't looked at, so a broken one isn't under "Not counted". What only skipped links
  lead to isn't read. Other links, and LIBRARY itself, may still be spelled through them.
- `--skip-from` may be repeated too. The last name in FILE needs no NUL, and an empty name is an
  error, like any other that isn't a symbolic link.
- A kept link is known as a skipped one is, and is counted once, met or not, even if it's broken. A
  link that's both kept and skipped, by `--skip` or `--skip-from`, is an error.
- A cycle of only kept links and real folders is an error, even where the export needn't go.
- A kept link is counted, listed and ranked like any other. Keeping it doesn't make the export reach
  its folder, and may change the plan even if it wasn't in it.
- SIZE is decimal digits, and at most one of the capitals K, M, G and T. Exactly SIZE fits.
- Skips come first, then the suggestions, and then trimming, which changes neither "Cycles" nor
  "Shelves". It favors links with much bulk, and the fewest isn't promised. But if one link is
  enough, just one is trimmed: the highest in the ranking that isn't kept and loses no book or
  shelf.
- If the export can't fit, nothing is trimmed, and `--print0` prints nothing at all. The kept links
  are blamed only if each book once fits. The suggestions don't depend on SIZE.
- The exit code is the first that applies of 3 (output lost), 2 (wrong or unreadable), 4 (can't fit)
  and 1 (endless, or needs trimming), and else 0.
