# Reviews

## 2027-01-07, after `--keep` was added

**No bug found.** There are five cases for the owner to decide, below.

### What I tried
- 21,000 random libraries on a real disk, with outside folders, skips and keeps, against a model of
  my own. It checked totals, cycles, suggestions, ranked bulk, exit codes and `--print0` given back.
  `--fit` was tried at each edge, in the smaller libraries against every choice of links.
- Eight shapes with 12,000 shelves and about 65,000 links, inside the library and outside it, with
  up to 15,000 links kept and up to 200,000 books. The slowest run took 12 seconds.
- Every byte in a name, odd spellings of LINK, LIBRARY and SIZE, odd link targets, old and future
  dates, a 15 TiB sparse book, and paths on both sides of Linux's limit.
- Folders that can't be listed or entered, on a real disk, and 8,500 runs on a library that kept
  changing, none of which crashed or hung. Also /usr, /sys, and /usr/share against `find -L`.
- Not tried: bind mounts.

### For the owner to decide
NOTES.md or README.md allows each of these, but each could hurt a user. The worst is first. In the
examples, `lib` and the other folders are side by side.

1. **A suggestion can drop books without saying so, even when another would drop none.** `z/book`
   has 1,000 bytes. The links are `lib/a -> x`, `lib/b -> w`, `w/c -> y`, `x/d -> y`, `y/e -> z` and
   `z/back -> x`. `shelves --keep z/back --fit 10 lib` suggests `y/e`, says `Trimmed to 10 bytes by
   0 links: 0 files, 0 bytes`, and exits with 1. The plan loses the only book, and never reaches the
   kept link, which isn't ranked. Leaving out `x/d` instead ends the cycle and keeps both. It
   happens without `--keep` too, if `x` is a real subfolder of `z` and there's no `back`. Sometimes
   the loss can't be helped, as with `lib/in -> depot` and a kept `depot/back -> lib`. `Each book
   once` is counted after the loss, so in a large library it's easy to miss.
   *Should the report say which books, shelves and kept links the suggestions cut off? Should it
   prefer suggestions that cut off none?*
2. **"Can't fit … with the kept links" is said though a plan with them fits.** `z/book` has 1,000
   bytes. The links are `lib/a -> x`, `lib/b -> x`, `lib/c -> y`, `x/d -> z`, `y/e -> z` and
   `z/f -> y`. `shelves --keep lib/a --keep lib/b --fit 1000 lib` suggests `y/e`, says that it can't
   fit, and exits with 4. Leaving out `z/f` and `x/d` fits and loses nothing, and the program finds
   that plan if it's told to keep one *more* link, `y/e`. NOTES.md says that no other suggestions
   are tried. *Does the ticket's "then, and only then" allow that? If not, this is a bug.*
3. **Deleting the plan's links can break a kept link.** `depot/atlas` has 100 bytes, `lib/a` leads
   to `depot`, and `lib/b` is spelled `a`. `shelves --keep lib/b --fit 100 --print0 lib` prints
   `lib/a`. That's right for an export that skips it. But once it's deleted, the kept link is broken
   and the export is empty. README.md tells the user to check for this, and the program gives no
   sign of it. *Should the report mark a planned link that other links are spelled through?*
4. **The kept links can be blamed when a locked folder is the cause.** `y/book` has 1,000 bytes. The
   links are `lib/a -> x`, `lib/b -> x`, `x/c -> y` and `lib/locked/d -> y`. If `locked` can't be
   read, `shelves --keep lib/a --keep lib/b --fit 1000 lib` says `Can't fit 1,000 bytes with the
   kept links`. If it can, trimming one link fits. The run does warn, and exits with 2.
   *Should that line show its doubt, as `Trimmed` does with "so it may not fit"?*
5. **A cycle of kept links gives no report at all.** This is the open question in NOTES.md. It
   happens even if the export needn't go there. With `lib/up -> ..` and `other/me -> .`,
   `shelves --keep other/me lib` exits with 2, though leaving out `up` would end the export.
   *Is an error right, or should the totals and cycles still be shown?*

I also tried a book behind a chain of 41 links, which NOTES.md says is left uncounted with exit code
0. It is, and `cp -rL` can't copy it either, so that seems harmless.

## 2027-01-07, a second review of the same program

**No bug found.** There are six more cases for the owner to decide, below.

### What I tried
I looked where the first review didn't.
- 928 random libraries of up to 1,500 shelves, with kept links, books of 0 to 2^63 - 1 bytes, and
  names that resemble escapes, `a -> b` or `x (deleted)`. I checked 6,302 `--fit` runs against a
  model of my own, most of them at an edge, and gave a plan back for each library.
- The same libraries without `--keep`, against the build from before that ticket. Every output and
  exit code was the same. The small ones also gave the same report with `openat2` refused.
- 1,426 runs in which one system call failed: each lookup, listing, read and write of a run, with
  each of 23 errors. None gave a wrong answer, given what the system had said.
- Pipes that stall for two minutes, non-blocking pipes, a named pipe, closed streams, a full disk,
  a limit on the output's size, and too few file descriptors.
- Ten shapes with up to 122,000 shelves, 490,000 links and 40,000 kept links, such as a catalog
  linked both ways, a grid, and hubs. The slowest run took 24 seconds. Also one folder of 1,200,000
  books, which took 2.
- 1,645 libraries with stray links planted among links that make no cycle. One or two strays never
  got more suggestions than that. At worst, 3 got 11, and 12 got 42.
- Not tried: bind mounts, a disk that ignores case, and a system without /proc. A library that's
  mounted twice is the one to try, since a kept link then has a second path that isn't kept.

### For the owner to decide
NOTES.md or README.md allows each of these, but each could hurt a user. The worst is first. They're
numbered on from the first review's.

6. **Trimming can put books out of reach of `cp -rL`.** `depot/1` to `depot/50` each hold a book of
   1,000 bytes, and all but the last have a link `next` to the following one. `lib/first` leads to
   `depot/1`, and `lib/later` to `depot/26`. `cp -rL lib` complains of one path, but copies all 50
   books. `shelves --fit 50000 lib` trims `later`, and promises 50 files. Without that link,
   `cp -rL` and `find -L` fail after 40 books, since Linux follows only 40 links in one path.
   `tar -h` gets all 50. NOTES.md assumes an export with no such limit, but README.md just says that
   trimming loses no book. *Should the report warn of a book that's only reached through more than
   40 links? Should trimming avoid that?*
7. **An export that would never finish can be said to fit.** `lib/book` has 1,000 bytes. `lib/1` to
   `lib/35` hold no books, and all but the last have two links to the following one.
   `shelves --fit 1K lib` says `Trimmed to 1,024 bytes by 0 links: 1 file, 1,000 bytes`, ranks every
   link at 0 bytes, and exits with 0. The export would make about 69 billion folders, which count
   for nothing. *Should the report give the number of folders too?*
8. **Books on a disk that isn't mounted are left out of an answer that looks exact.** `lib/book` has
   100 bytes, and `lib/maps` leads to `disk/maps`, where `disk` is empty, as a mount point would be.
   `shelves --fit 1K lib` says that it fits, with no "at least", and exits with 0. The only sign is
   under "Not counted", after all the shelves. With `--print0` there's no sign at all.
   *Should the top of the report, or standard error, say how many links are broken?*
9. **A shelf that's moved during the scan can be missed without a warning.** `lib/a` is empty, and
   `lib/z/shelf/book` has 1,000 bytes. I paused `shelves --fit 10 lib` just before it opened `z`,
   and ran `mv lib/z/shelf lib/a`. It said `Export: 0 files, 0 bytes`, and exited with 0, though the
   book was in the library throughout. NOTES.md says that the scan isn't a snapshot, and README.md
   doesn't. *Should it warn if a folder has changed since it was read?*
10. **A plan that's missing or cut short can pass for a good one.** `lib/f/emma` has 1,000 bytes,
    and `lib/part1` and `lib/part10` lead to `f`. README.md's pipeline, with `--fit 999`, says
    `Can't fit` on standard error. But it then reports on the whole 3,000 bytes and exits with 0,
    since no plan looks like an empty plan. And if a saved plan of `lib/part10` loses its last two
    bytes, `--skip-from` skips `lib/part1` in its place, without a word. *Should README.md mention
    `set -o pipefail`? Should a last name with no NUL get a warning?*
11. **Skipping a link that's only spelled through does nothing, but looks as if it did.**
    `depot/v2/book` has 1,000 bytes, `depot/current` leads to `v2`, and `lib/atlas` is spelled
    `../depot/current`. `shelves --skip depot/current lib` says `Skipped: 1 link`, and still counts
    the book. A link in the wrong library is accepted in the same way, by `--keep` too.
    *Should the report name the skipped and kept links that it never met?*
