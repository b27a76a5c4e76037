# Shelves That Multiply

`shelves` works out how large a library becomes when an export follows its symbolic links. It lists
each real folder once, and gives exact file counts and sizes, however large. It shows the cycles,
suggests links to leave out to break them, and ranks the other links by the bulk that they add. It
can also plan an export that fits a size. It runs on Linux, and changes nothing on the disk.

## Try it

    stet build -o tmp/shelves
    cd tmp
    mkdir -p lib/fiction lib/history
    head -c 1000 /dev/zero > lib/fiction/emma
    head -c 200 /dev/zero > lib/history/rome
    ln -s ../history lib/fiction/background
    ln -s ../history lib/fiction/sources
    ln -s ../fiction/emma lib/history/novel
    ln -s ../fiction lib/history/see-also
    ./shelves lib

After a line with the library's full path, that prints:

    Export: endless
    Without 1 suggested link: 7 files, 4,600 bytes (4.5 KiB)
    Each book once: 2 files, 1,200 bytes (1.2 KiB)

    Cycles:
      2 shelves lead to each other by:
        fiction/background -> history
        fiction/sources -> history
        history/see-also -> fiction

    Suggested links to leave out:
      history/see-also -> fiction
        closes the cycle fiction > history > fiction

    Remaining links by the bulk they add:
      files  bytes  followed  link
          3  3,000         3  history/novel -> fiction/emma
          2  1,200         1  fiction/background -> history
          2  1,200         1  fiction/sources -> history

    Shelves:
        files  bytes  shelf
      endless      -  .
      endless      -  fiction
      endless      -  history

- `Each book once` counts each real file that the export reaches without the suggested links.
- A link's bulk is what the export would lose if that link were left out too, and `followed` is how
  many times the export passes through it. Links share bulk, so the rows don't add up to the total.
- `--top N` ranks N links, in place of 20.
- `--print0` prints only the plan: the full paths of the skipped, suggested and trimmed links, each
  followed by a NUL, as in `./shelves --print0 lib | xargs -0r ls -ld`. An export may meet one link
  under many paths, and has to skip it under all of them. Before you delete one, check that it's
  yours, since it may be outside the library, and that it isn't called unsafe (see below).
- Broken links, pipes, sockets, devices and whatever couldn't be read are listed under "Not
  counted". A count of files, bytes, follows or shelves that may lack something unreadable has a `+`
  after it, or "at least" before it. That includes a folder or a link whose real path comes up
  against Linux's limit of 4,095 bytes. What's unreadable may also hide more links and cycles.

## Plan an export that fits

`--skip LINK` gives the whole report for an export that skips that link wherever it meets it. Name
the link by any path that leads to it, and repeat the option for more. `--skip-from FILE` reads
links as `--print0` writes them, and `-` is standard input.

`--fit SIZE` takes bytes, or a whole number of K, M, G or T (powers of 1,024). After your skips and
the suggestions, it trims further links until the export fits. Trimming loses no book or shelf,
though a suggestion may have to (see "Before you follow a plan"). So `./shelves --fit 2000 lib` adds
these to the report, and ranks the links that then remain:

    Trimmed to 2,000 bytes by 1 link: 4 files, 1,600 bytes (1.6 KiB)

    Links to trim:
      files  bytes  followed  link
          3  3,000         3  history/novel -> fiction/emma

- Each row is what putting only that link back would add, which would always go over SIZE.
- Links with much bulk go first, and if one is enough, only one is trimmed. Beyond that, the list
  isn't always the shortest possible.
- If each book once is larger than SIZE, it says `Can't fit`, and `--print0` prints nothing.
- `./shelves --fit 2000 --print0 lib | ./shelves --skip-from - lib` reports on the planned export.

## Keep a link

`--keep LINK` makes sure that a link is neither suggested nor trimmed, and other links go in its
place. Name it as for `--skip`, and repeat the option for more. It's still counted, listed and
ranked, and no shelf's total changes. So `./shelves --keep lib/history/see-also lib` suggests
`background` and `sources`, and begins, after the library's path:

    Kept: 1 link
    Export: endless
    Without 2 suggested links: 4 files, 3,200 bytes (3.1 KiB)
    Each book once: 2 files, 1,200 bytes (1.2 KiB)

- If each book once fits SIZE, but no plan does without taking a kept link or losing a book or a
  shelf, it says `Can't fit 2,199 bytes with the kept links`, and `--print0` prints nothing. If a
  shelf has to be cut off, that's judged on the export without the suggested links, and other
  suggestions might fit. It ends `, as far as could be read` if `Each book once` says "at least".
- A link can't be both kept and skipped. That's an error, with no report and exit code 2.
- So is a cycle that has only kept links and real folders on it, since no plan could break it. The
  error names those links.

## Before you follow a plan

Three more opening lines appear when there's something to count. Each goes to standard error too,
even with `--print0`, and none changes the exit code.

    Broken: 1 link
    Cut off by the suggestions: 1 shelf, 1 file, 100 bytes
    Unsafe to delete: 1 link

- `Broken` counts the links that lead to nothing, or through too many other links. They're listed
  under "Not counted". Links to a disk that isn't mounted look like that, and its books are missing
  from every total.
- The suggestions leave every shelf in the export's reach if any choice does. Otherwise `Cut off`
  counts each shelf and book that they lose, once, and the shelves are listed under "Cut off". It
  says "at least" if those hold anything unreadable. `Each book once` and trimming are about what's
  left.
- A skipped, suggested or trimmed link is unsafe to delete if a link that the planned export still
  follows is spelled through it, directly or by way of other links, or if LIBRARY is. Those are
  listed under "Skip these, but don't delete them". `--print0` still prints them, since the export
  has to skip them. Links that couldn't be read, or that the export doesn't follow, may still break.

## Exit codes

The first that applies is given.

| Exit code | Meaning |
|-|-|
| 3 | The output couldn't be written |
| 2 | The command line was wrong, or something couldn't be read, so the answer may be incomplete |
| 2 | The kept links make a cycle, so there's no plan |
| 4 | The export can't fit SIZE, or can't with the kept links |
| 1 | The export, with your skips, is endless or needs trimming |
| 0 | The export ends, and fits any SIZE that was given |

A reader that stops early, as `head` does, may end it with 141. A crash exits with 101, and running
out of memory with 102.

## How sure the answers are

**Proved,** for any graph of folders and links that the scan can give. `analyze` in
src/analysis.stet and the lemmas in src/gaps.stet have the claims, and src/meaning.stet defines the
export that they speak of.
- Each shelf's total is exactly the files and bytes that a walk of every branch would copy.
- A shelf has no total if it can reach a cycle, and has one otherwise. Keeping a link changes no
  shelf's total.
- No kept link is suggested.
- There's always a plan, unless some cycle has only kept links and real folders on it. Then there's
  none.
- Without the suggested links there's no cycle anywhere, even where the export no longer goes.
- Only links are suggested, and none is needless before trimming: the cycle that's given for each is
  real, and uses no other suggested link.
- The total without the suggested links is exact too, and leaves out nothing but those links.
- The ranking has each link that the export still follows, once. Its bulk is exactly what skipping
  it would save, and `followed` is exact. The most bytes come first, and then the most files.
- `Each book once` counts each file that the export reaches without the suggested links, once. A
  plain "Can't fit" is the answer if that's larger than SIZE, and only then.
- What's cut off is exactly the scanned shelves and books that the export doesn't reach without the
  suggested links. It's flagged if those shelves hold something unreadable, and only then.
- Only links are trimmed. The trimmed total is exact, and leaves out nothing more than the listed
  links. Each one's numbers are exactly what putting it back would add, in the ranking's order.
- A shelf's total is flagged as partial if the shelf reaches something unreadable, and only then.
  The same goes for the total without the suggested links.
- A total that isn't flagged is exact, whatever the unreadable parts hold. So are the ranked
  numbers, if nothing is trimmed and the total without the suggested links isn't flagged.

**Also proved:**
- If a folder can't be listed, a listed name can't be looked up, or a link's real path can't be
  found, the scan says that something was unreadable. That the report has every one of them is only
  tested.
- A link is called a link to nothing only if the system says that its target is missing.
- No link in the graph has the path of a skipped link, so none is suggested, trimmed or ranked.
- No path is both kept and skipped. A link counts as kept if it has a kept path, and only then.
- Once the command line is accepted, a run that finishes has the exit code in the table, for what
  the scan found, whether the links' spellings could be read, and what came of trimming.

**Where the proofs stop.** They're about runs that finish, and they assume the standard library and
its big numbers. The step that keeps or cuts each link is proved to finish without a crash, whatever
order the links come in. The guesswork that picks that order isn't: a slip there can't leave a cycle
or suggest a needless link, but could suggest more links, crash, be slow, or cut off more where
something has to be cut off.

**Checked when it's built:** package.stet allows the program only to read.

**Checked as it runs:**
- The choice of links to trim isn't proved, so it's checked on every run: the export fits, it still
  reaches every book and shelf, it has all the kept links that it had, and it wouldn't fit with any
  one link back. The check is proved. A choice that failed it would crash the program, and not be
  printed.
- Cutting off is checked in the same way, by a proved check. The suggestions only cut something off
  if every choice that spares the kept links would cut something off, though maybe something else.
- So is "Can't fit … with the kept links". It's only said if no plan fits SIZE without taking a kept
  link or losing a book or a shelf. If something is cut off, only plans with the same suggestions
  count. This check and the one before it cover only what could be read.
- It stops if the system lists a file with an empty name, which the proof that no folder is inside
  itself relies on.

**Only tested,** against slow models, and most of it against `find -L` on a real disk too:
- That the graph is what's on the disk, with each real file in one place and nothing that the export
  doesn't reach, and that each folder is listed only once.
- Which planned links are unsafe to delete, and that deleting the others doesn't change the export.
- Reading SIZE, finding the link that each name to skip or keep means, the error for a link that's
  both, and giving a plan back to `--skip-from`.
- That trimming finds a choice whenever there is one, that it favors heavy links, and that it trims
  none or one if that's enough. Likewise that the suggestions pass their two checks.
- Telling a loop of links, which adds nothing, from a link that can't be read.
- Printing the results, which includes turning the flags into `+` and "at least", and using the flag
  of the total without the suggested links for `Each book once` and all that follows trimming.
- The count of broken links, what's listed under "Cycles", and which kept links are named as making
  a cycle.
- That few links are suggested, though not always the fewest possible.
- That little is cut off when something has to be, though not always the least possible.

Folders that the user may not read, and a library that changes during the scan, are tested only on a
simulated disk. Failed lookups are also tested on a real one, if strace is there to make them fail.
Bind mounts aren't tested.

## Speed

A chain of 10,000 shelves that doubles at each step, whose totals have over 3,000 digits, takes
about a second. 200,000 books with 400,000 links take about 5 seconds. Choosing links to leave out
is the slowest part: 100,000 shelves tangled by 300,000 random links take about 30 seconds.

With 200,000 books, 12,000 shelves and 65,000 links, `--fit` takes about 6 seconds. If the shelves
are one chain, so that the totals have 9,000 digits, it takes 10 to 20 seconds and up to 1.5 GB.
Keeping thousands of those links takes about as long.

If any link is planned, the spelling of each link that stays is read too. With 400,000 links, that
makes a run about half as long again.

Two shapes cost by the square of their length:
- A chain or a ring that doubles at each step, since its numbers grow as long as it does. A chain of
  50,000 shelves takes about 15 seconds and 3 GB of memory, and its report is 500 MB.
- A chain outside the library in which every shelf also links back to the first. That takes about a
  second for 10,000 shelves, and 10 seconds for 36,500.
