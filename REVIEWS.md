# Reviews

## 2027-01-07, after `--keep` was added

**No bug found.** There are five cases for the owner to decide, below.

### What I tried
- 21,000 random libraries on a real disk, with outside folders, skips and keeps, against a model of
  my own. It checked totals, cycles, suggestions, ranked bulk, exit codes and `--print0` given back.
  `--fit` was tried at each edge, in the smaller libraries against every choice of links.
- Eight shapes with 12,000 shelves and about 65,000 links, inside the library and outside it, with
  up to 15,000 links kept and up to 200,000 books. The slowest run took 12 seconds.
- Every byte in a name, odd spellings of LINK, LIBRARY and SIZE, odd link targets, old and future
  dates, a 15 TiB sparse book, and paths on both sides of Linux's limit.
- Folders that can't be listed or entered, on a real disk, and 8,500 runs on a library that kept
  changing, none of which crashed or hung. Also /usr, /sys, and /usr/share against `find -L`.
- Not tried: bind mounts.

### For the owner to decide
NOTES.md or README.md allows each of these, but each could hurt a user. The worst is first. In the
examples, `lib` and the other folders are side by side.

1. **A suggestion can drop books without saying so, even when another would drop none.** `z/book`
   has 1,000 bytes. The links are `lib/a -> x`, `lib/b -> w`, `w/c -> y`, `x/d -> y`, `y/e -> z` and
   `z/back -> x`. `shelves --keep z/back --fit 10 lib` suggests `y/e`, says `Trimmed to 10 bytes by
   0 links: 0 files, 0 bytes`, and exits with 1. The plan loses the only book, and never reaches the
   kept link, which isn't ranked. Leaving out `x/d` instead ends the cycle and keeps both. It
   happens without `--keep` too, if `x` is a real subfolder of `z` and there's no `back`. Sometimes
   the loss can't be helped, as with `lib/in -> depot` and a kept `depot/back -> lib`. `Each book
   once` is counted after the loss, so in a large library it's easy to miss.
   *Should the report say which books, shelves and kept links the suggestions cut off? Should it
   prefer suggestions that cut off none?*
2. **"Can't fit … with the kept links" is said though a plan with them fits.** `z/book` has 1,000
   bytes. The links are `lib/a -> x`, `lib/b -> x`, `lib/c -> y`, `x/d -> z`, `y/e -> z` and
   `z/f -> y`. `shelves --keep lib/a --keep lib/b --fit 1000 lib` suggests `y/e`, says that it can't
   fit, and exits with 4. Leaving out `z/f` and `x/d` fits and loses nothing, and the program finds
   that plan if it's told to keep one *more* link, `y/e`. NOTES.md says that no other suggestions
   are tried. *Does the ticket's "then, and only then" allow that? If not, this is a bug.*
3. **Deleting the plan's links can break a kept link.** `depot/atlas` has 100 bytes, `lib/a` leads
   to `depot`, and `lib/b` is spelled `a`. `shelves --keep lib/b --fit 100 --print0 lib` prints
   `lib/a`. That's right for an export that skips it. But once it's deleted, the kept link is broken
   and the export is empty. README.md tells the user to check for this, and the program gives no
   sign of it. *Should the report mark a planned link that other links are spelled through?*
4. **The kept links can be blamed when a locked folder is the cause.** `y/book` has 1,000 bytes. The
   links are `lib/a -> x`, `lib/b -> x`, `x/c -> y` and `lib/locked/d -> y`. If `locked` can't be
   read, `shelves --keep lib/a --keep lib/b --fit 1000 lib` says `Can't fit 1,000 bytes with the
   kept links`. If it can, trimming one link fits. The run does warn, and exits with 2.
   *Should that line show its doubt, as `Trimmed` does with "so it may not fit"?*
5. **A cycle of kept links gives no report at all.** This is the open question in NOTES.md. It
   happens even if the export needn't go there. With `lib/up -> ..` and `other/me -> .`,
   `shelves --keep other/me lib` exits with 2, though leaving out `up` would end the export.
   *Is an error right, or should the totals and cycles still be shown?*

I also tried a book behind a chain of 41 links, which NOTES.md says is left uncounted with exit code
0. It is, and `cp -rL` can't copy it either, so that seems harmless.
