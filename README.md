# Shelves That Multiply

`shelves` works out how large a library becomes when an export follows its symbolic links. It lists
each real folder once, and gives exact file counts and sizes, however large. It shows the cycles,
suggests links to leave out to break them, and ranks the other links by the bulk that they add. It
runs on Linux, and changes nothing on the disk.

## Try it

    stet build -o tmp/shelves
    cd tmp
    mkdir -p lib/fiction lib/history
    head -c 1000 /dev/zero > lib/fiction/emma
    head -c 200 /dev/zero > lib/history/rome
    ln -s ../history lib/fiction/background
    ln -s ../history lib/fiction/sources
    ln -s ../fiction/emma lib/history/novel
    ln -s ../fiction lib/history/see-also
    ./shelves lib

After a line with the library's full path, that prints:

    Export: endless
    Without 1 suggested link: 7 files, 4,600 bytes (4.5 KiB)

    Cycles:
      2 shelves lead to each other by:
        fiction/background -> history
        fiction/sources -> history
        history/see-also -> fiction

    Suggested links to leave out:
      history/see-also -> fiction
        closes the cycle fiction > history > fiction

    Remaining links by the bulk they add:
      files  bytes  followed  link
          3  3,000         3  history/novel -> fiction/emma
          2  1,200         1  fiction/background -> history
          2  1,200         1  fiction/sources -> history

    Shelves:
        files  bytes  shelf
      endless      -  .
      endless      -  fiction
      endless      -  history

- A link's bulk is what the export would lose if that link were left out too, and `followed` is how
  many times the export passes through it. Links share bulk, so the rows don't add up to the total.
- `--top N` ranks N links, in place of 20.
- `--print0` prints only the full paths of the suggested links, each followed by a NUL, as in
  `./shelves --print0 lib | xargs -0r ls -ld`. An export may meet one link under many paths, and has
  to skip it under all of them. Before you delete one, check that it's yours, since it may be
  outside the library, and that no other link's target is spelled through it.
- Broken links, pipes, sockets, devices and whatever couldn't be read are listed under "Not
  counted". A number that may lack something unreadable has a `+` after it, or "at least" before it.
  That includes anything whose real path is longer than Linux's 4,095 bytes.

| Exit code | Meaning |
|-|-|
| 0 | The export ends |
| 1 | The export is endless |
| 2 | The command line was wrong, or something couldn't be read, so the answer may be incomplete |
| 3 | The output couldn't be written |

## How sure the answers are

**Proved,** for any graph of folders and links (src/meaning.stet has the definitions):
- Each shelf's total is exactly the files and bytes that a walk of every branch would copy.
- A shelf has no total if it can reach a cycle, and has one otherwise.
- The total without the suggested links is exact too, and leaves out nothing but those links.

**Checked on every run:** without the suggested links, the export meets no cycle. If that check
ever failed, the program would stop without printing a report.

**Only tested,** against a slow model, and against `find -L` on a real disk:
- Reading the disk into that graph, and printing the results.
- Which links are listed under "Cycles", and the cycle that's shown for each suggestion.
- That no suggested link is needless. They're usually few, but aren't always the fewest possible.
- Each link's bulk, and the ranking.

Listing each folder only once, and folders that the user may not read, are tested on a simulated
disk. package.stet allows the program only to read, and that's enforced as it runs.

## Speed

A chain of 10,000 shelves that doubles at each step, whose totals have over 3,000 digits, takes
about a second. 200,000 books with 400,000 links take about 5 seconds. Choosing links to leave out
is the slowest part: 100,000 shelves tangled by 300,000 random links take about 30 seconds.
