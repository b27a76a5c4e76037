# Shelves That Multiply

A digital library can arrange its books in shelves that are symbolic links to other shelves. An
export that follows those links, as `cp -rL` does, may copy a book thousands of times or never
finish. `shelves` tells you how large that export would be before you run it.

It lists each real folder once, and gives exact file counts and sizes, however large. It shows the
cycles, suggests links to leave out to break them, and ranks the other links by the bulk that they
add. It can also plan an export that fits a size. It runs on Linux, and changes nothing on the disk.

## Try it

From the top of this project, these commands build the program and run it on a small library.

    stet build -o tmp/shelves
    cd tmp
    mkdir -p lib/fiction lib/history
    head -c 1000 /dev/zero > lib/fiction/emma
    head -c 200 /dev/zero > lib/history/rome
    ln -s ../history lib/fiction/background
    ln -s ../history lib/fiction/sources
    ln -s ../fiction/emma lib/history/novel
    ln -s ../fiction lib/history/see-also
    ./shelves lib

After a line with the library's full path, that prints:

    Export: endless
    Without 1 suggested link: 7 files, 4,600 bytes (4.5 KiB)
    Each book once: 2 files, 1,200 bytes (1.2 KiB)

    Cycles:
      2 shelves lead to each other by:
        fiction/background -> history
        fiction/sources -> history
        history/see-also -> fiction

    Suggested links to leave out:
      history/see-also -> fiction
        closes the cycle fiction > history > fiction

    Remaining links by the bulk they add:
      files  bytes  followed  link
          3  3,000         3  history/novel -> fiction/emma
          2  1,200         1  fiction/background -> history
          2  1,200         1  fiction/sources -> history

    Shelves:
        files  bytes  shelf
      endless      -  .
      endless      -  fiction
      endless      -  history

- `Each book once` counts each real file that the export reaches without the suggested links.
- A link's bulk is what the export would lose if that link were left out too, and `followed` is how
  many times the export passes through it. Links share bulk, so the rows don't add up to the total.
- `--top N` ranks N links, in place of 20.
- The *plan* is all the links to leave out: the suggested ones, and any that are skipped or trimmed
  (see below). `--print0` prints only their full paths, each followed by a NUL, as in
  `./shelves --print0 lib | xargs -0r ls -ld`. An export may meet one link under many paths, and has
  to skip it under all of them.
- Broken links, pipes, sockets, devices and whatever couldn't be read are listed under "Not
  counted". A count of files, bytes, follows or shelves that may lack something unreadable has a `+`
  after it, or "at least" before it. That includes a folder or a link whose real path comes up
  against Linux's limit of 4,095 bytes. What's unreadable may also hide more links and cycles.

## Plan an export that fits

`--skip LINK` gives the whole report for an export that skips that link wherever it meets it. Name
the link by any path that leads to it, and repeat the option for more. `--skip-from FILE` reads
links as `--print0` writes them, and `-` is standard input.

`--fit SIZE` takes bytes, or a whole number of K, M, G or T (powers of 1,024). After your skips and
the suggestions, it trims further links until the export fits. Trimming loses no book or shelf,
though a suggestion may have to (see "Before you follow a plan"). So `./shelves --fit 2000 lib` adds
these to the report, and ranks the links that then remain:

    Trimmed to 2,000 bytes by 1 link: 4 files, 1,600 bytes (1.6 KiB)

    Links to trim:
      files  bytes  followed  link
          3  3,000         3  history/novel -> fiction/emma

- Each row is what putting only that link back would add, which would always go over SIZE.
- Links with much bulk go first, and if one is enough, only one is trimmed. Beyond that, the list
  isn't always the shortest possible.
- If each book once is larger than SIZE, it says `Can't fit`, and `--print0` prints nothing.
- `./shelves --fit 2000 --print0 lib | ./shelves --skip-from - lib` reports on the planned export.

## Keep a link

`--keep LINK` makes sure that a link is neither suggested nor trimmed, and other links go in its
place. Name it as for `--skip`, and repeat the option for more. It's still counted, listed and
ranked, and no shelf's total changes. So `./shelves --keep lib/history/see-also lib` suggests
`background` and `sources`, and begins, after the library's path:

    Kept: 1 link
    Export: endless
    Without 2 suggested links: 4 files, 3,200 bytes (3.1 KiB)
    Each book once: 2 files, 1,200 bytes (1.2 KiB)

- If each book once fits SIZE, but no plan does without taking a kept link or losing a book or a
  shelf, it says `Can't fit 2,199 bytes with the kept links`, and `--print0` prints nothing. If a
  shelf has to be cut off, that's judged on the export without the suggested links, and other
  suggestions might fit. It ends `, as far as could be read` if `Each book once` says "at least".
- A link can't be both kept and skipped. That's an error, with no report and exit code 2.
- So is a cycle that has only kept links and real folders on it, since no plan could break it. The
  error names those links.

## Before you follow a plan

Three more opening lines appear when there's something to count. Each goes to standard error too,
even with `--print0`, and none changes the exit code.

    Broken: 1 link
    Cut off by the suggestions: 1 shelf, 1 file, 100 bytes
    Unsafe to delete: 1 link

- `Broken` counts the links that lead to nothing, or through too many other links. They're listed
  under "Not counted". Links to a disk that isn't mounted look like that, and its books are missing
  from every total.
- The suggestions leave every shelf in the export's reach if any choice does. Otherwise `Cut off`
  counts each shelf and book that they lose, once, and the shelves are listed under "Cut off". It
  says "at least" if those hold anything unreadable. `Each book once` and trimming are about what's
  left.
- A skipped, suggested or trimmed link is unsafe to delete if a link that the planned export still
  follows is spelled through it, directly or by way of other links, or if LIBRARY is. Those are
  listed under "Skip these, but don't delete them". `--print0` still prints them, since the export
  has to skip them. Links that couldn't be read, or that the export doesn't follow, may still break.

Before you delete a planned link, also check that it's yours, since it may be outside the library.

## Exit codes

The first that applies is given.

| Exit code | Meaning |
|-|-|
| 3 | The output couldn't be written |
| 2 | The command line was wrong, or something couldn't be read, so the answer may be incomplete |
| 2 | The kept links make a cycle, so there's no plan |
| 4 | The export can't fit SIZE, or can't with the kept links |
| 1 | The export, with your skips, is endless or needs trimming |
| 0 | The export ends, and fits any SIZE that was given |

A reader that stops early, as `head` does, may end it with 141. A crash exits with 101, and running
out of memory with 102.

## Limits

- `cp -rL` and `find -L` follow only 40 links in one path. The counts assume an export with no such
  limit, and trimming can leave a book beyond it.
- Folders count for nothing, so an export that would make billions of empty ones still "fits".
- The scan isn't a snapshot. A shelf that's moved meanwhile can be missed, with no warning.
- A pipeline into `--skip-from -` hides the exit code of `Can't fit`, unless you `set -o pipefail`.
  The second run then takes the missing plan for an empty one. And a saved plan that's cut short can
  name another link, as when `part10` becomes `part1`.
- `Skipped` and `Kept` count a link even if the export never meets it, so they don't show that
  naming it had any effect.

## How sure the answers are

### Proved

These hold for any graph of folders and links that the scan can give, so they're about what it could
read. They cover runs that finish, and assume that the standard library and its big numbers are
right. The main claims are in src/analysis.stet and src/gaps.stet, and src/meaning.stet defines the
export that they speak of.

- A shelf has no total if it can reach a cycle. Every other total is exactly what a walk of every
  branch would copy, and so are the totals without the suggested and the trimmed links.
- Without the suggested links there's no cycle. None of them is kept, and none is needless before
  trimming. They're always found, unless some cycle has only kept links and real folders on it.
- The ranking has each link that the export still follows, in order and with exact numbers. The
  numbers for each trimmed link are exact too, and no skipped link is suggested, trimmed or ranked.
- `Each book once` and what's cut off are exact. A plain `Can't fit` is the answer just when each
  book once is larger than SIZE.
- If a folder can't be listed or a name in it can't be looked up, the scan says that something was
  unreadable. That the report has every such entry is only tested.
- A shelf's total, or the total without the suggested links, is flagged just when it reaches an
  unreadable entry. If it isn't flagged, it's exact whatever those entries hold.
- Once the command line is accepted, the exit code is the one in the table for what the run found.

The build also checks that the program can only read the disk.

### Checked on every run

Three choices are made by code that isn't proved, and are then checked by code that is. A choice
that failed its check would crash the program, and not be printed. The checks cover only what could
be read.

- A trimmed export fits, has all the kept links, books and shelves that it had, and wouldn't fit
  with any one link back.
- The suggestions cut something off only if every choice that spares the kept links would cut
  something off, though maybe something else.
- The kept links are blamed only if no plan fits without taking one or losing a book or a shelf. If
  something is cut off, only plans with the same suggestions count.

### Only tested

The rest is tested against slow models, and most of it against `find -L` on a real disk too.

- The tests check that the graph is what's on the disk, and that each folder is listed only once.
- They check reading SIZE and the names of links, and giving a plan back to `--skip-from`.
- They check which planned links are unsafe to delete, and that the others may be deleted.
- They check that the three choices above pass their checks, and that few links are suggested or
  trimmed and little is cut off. The fewest links and the least loss aren't promised.
- They check the printed report, including its cycles, its broken links, and where it puts `+` and
  "at least".

Locked folders and a library that changes during the scan are tested only on a simulated disk. Bind
mounts aren't tested.

To run the proofs, use `stet prove`. To run all the tests, use `stet test --scripts`.

## Speed

A chain of 10,000 shelves that doubles at each step, whose totals have over 3,000 digits, takes
about a second. 200,000 books with 400,000 links take about 5 seconds. Choosing links to leave out
is the slowest part: 100,000 shelves tangled by 300,000 random links take about 30 seconds.

With 200,000 books, 12,000 shelves and 65,000 links, `--fit` takes about 6 seconds. If the shelves
are one chain, so that the totals have 9,000 digits, it takes 10 to 20 seconds and up to 1.5 GB.
Keeping thousands of those links takes about as long.

If any link is planned, the spelling of each link that stays is read too. With 400,000 links, that
makes a run about half as long again.

Two shapes cost by the square of their length:
- A chain or a ring that doubles at each step, since its numbers grow as long as it does. A chain of
  50,000 shelves takes about 15 seconds and 3 GB of memory, and its report is 500 MB.
- A chain outside the library in which every shelf also links back to the first. That takes about a
  second for 10,000 shelves, and 10 seconds for 36,500.
