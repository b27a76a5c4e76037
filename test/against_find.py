#!/usr/bin/env python3
"""Compares the built program with `find -L`, on random libraries on the real disk."""
import contextlib
import itertools
import os
import random
import re
import subprocess

from helpers import add_book, each_after, links_in, paths_in, shelves


def export(folder):
    """Returns the files and bytes that find reaches, or None if it meets a cycle."""
    command = ["find", "-L", folder, "-type", "f", "-printf", "%s\n"]
    found = subprocess.run(command, capture_output=True, env={**os.environ, "LC_ALL": "C"})
    if b"File system loop detected" in found.stderr:
        return None
    assert found.returncode == 0, found.stderr
    sizes = [int(size) for size in found.stdout.split()]
    return len(sizes), sum(sizes)


def entered(folder, kind="d"):
    """Returns the real paths of the folders, or other kinds of file, that find reaches."""
    found = subprocess.run(["find", "-L", folder, "-type", kind, "-print0"], capture_output=True)
    return {os.path.realpath(path) for path in paths_in(found.stdout)}


def number(text):
    return int(text.replace(",", ""))


def total(report, opening):
    """Returns the files and bytes on the last opening line that starts like this."""
    files, size = re.findall(rf"^(?:{opening}).*: (\S+) files?, (\S+) bytes?", report, re.M)[-1]
    return number(files), number(size)


def rows(report, title):
    """Returns the cells of a table's rows, without its heading."""
    table = report.partition(title + ":\n")[2].partition("\n\n")[0]
    return [re.split(" {2,}", line.strip()) for line in table.splitlines()[1:]]


def real_name(library, shown):
    def unescape(match):
        return bytes.fromhex(match[1].decode()) if match[1] else b"\\"

    return os.path.join(library, re.sub(rb"\\x(..)|\\\\", unescape, shown.encode()))


def make_library(base, rng, more_targets):
    library, depot = base + b"/lib", base + b"/depot"
    folders, books = [library, depot], []
    for folder in folders:
        os.makedirs(folder)

    def new_path():
        oddity = rng.choice([b"", b"", b" x", b"\n", b"\xff", b"\\", "é".encode()])
        return b"%s/%x%s" % (rng.choice(folders), rng.getrandbits(40), oddity)

    for _ in range(rng.randint(1, 6)):
        folders.append(new_path())
        os.mkdir(folders[-1])
    for _ in range(rng.randint(1, 8)):
        books.append(new_path())
        add_book(books[-1], rng.randint(0, 5000))
    os.mkfifo(new_path())

    targets = folders * 3 + books + [base + b"/nothing"] + more_targets
    for _ in range(rng.randint(0, 9)):
        link, target = new_path(), rng.choice(targets)
        if rng.random() < 0.7:
            target = os.path.relpath(target, os.path.dirname(link))
        os.symlink(target, link)
        targets.append(link)
    return library


def check_shelves(library):
    result = shelves(library)
    assert result.returncode == (1 if export(library) is None else 0), result
    listed = rows(result.stdout.decode(), "Shelves")
    assert listed[0][2] == "."
    for files, size, name in listed:
        shown = None if files == "endless" else (number(files), number(size))
        assert shown == export(real_name(library, name)), (library, name)


@contextlib.contextmanager
def without(links):
    targets = {link: os.readlink(link) for link in links}
    for link in links:
        os.unlink(link)
    yield
    for link, target in targets.items():
        os.symlink(target, link)


@contextlib.contextmanager
def straightened(library):
    """Points each link straight at its end for a while, so deleting one is like skipping it."""
    ends = {link: os.path.realpath(link) for link in links_in(os.path.dirname(library))}
    with without(ends):
        for link, end in ends.items():
            os.symlink(end, link)
        yield
        for link in ends:
            os.unlink(link)


def check_deleting(library, rng):
    """A planned link is unsafe just if one that stays breaks without it, and the rest may go."""
    links = links_in(os.path.dirname(library))
    skips = each_after("--skip", [link for link in links if rng.random() < 0.2])
    once = total(shelves(*skips, library).stdout.decode(), "Each book once")
    options = [*skips, "--fit", str(once[1]), "--top", "100", library]
    report = shelves(*options).stdout.decode()
    plan = paths_in(shelves("--print0", *options).stdout)
    staying = [real_name(library, row[3].split(" -> ")[0]) for row in rows(report, "they add")]

    unsafe = []
    for link in plan:
        with without([link]):
            if not all(map(os.path.exists, staying)):
                unsafe.append(link)
    listed = report.partition("delete them:\n")[2].partition("\n\n")[0].splitlines()
    assert [real_name(library, line[2:]) for line in listed] == unsafe, library
    with without(set(plan) - set(unsafe)):
        left = shelves(*each_after("--skip", unsafe), library)
        assert total(left.stdout.decode(), "Export") == once, library


def check_suggestions(library):
    """Deleting the suggested links leaves no cycle, and each of them is needed."""
    report = shelves(library).stdout.decode()
    suggested = paths_in(shelves("--print0", library).stdout)
    with without(suggested):
        for _, _, name in rows(report, "Shelves"):
            assert export(real_name(library, name)) is not None, (library, name)

    for link in suggested:
        with straightened(library), without(set(suggested) - {link}):
            assert export(os.path.dirname(link)) is None, link
            if os.path.dirname(link) in entered(library):
                assert export(library) is None, link


def check_ranking(library):
    """The total without the suggested links is right, and so is what each other link adds."""
    report = shelves("--top", "100", library).stdout.decode()
    suggested = paths_in(shelves("--print0", library).stdout)
    files, size = total(report, "Export|Without")
    with straightened(library), without(suggested):
        assert export(library) == (files, size), library
        for added_files, added_size, _, arrow in rows(report, "by the bulk they add"):
            with without([real_name(library, arrow.split(" -> ")[0])]):
                left = (files - number(added_files), size - number(added_size))
                assert export(library) == left, (library, arrow)


def check_fit(library, rng):
    """Compares a plan that fits with what deleting it leaves. The links have to be straight."""
    links = links_in(os.path.dirname(library))
    skipped = {link for link in links if rng.random() < 0.15}
    skips = each_after("--skip", skipped)
    with without(skipped):
        is_endless = export(library) is None
        suggested = set(paths_in(shelves("--print0", library).stdout))
    with without(skipped | suggested):
        whole, books, folders = export(library), entered(library, "f"), entered(library)
    once = len(books), sum(map(os.path.getsize, books))

    if once[1] > 0:
        assert shelves(*skips, "--fit", str(once[1] - 1), library).returncode == 4, library
    size = rng.choice([once[1], rng.randint(once[1], whole[1])])
    result = shelves(*skips, "--fit", str(size), library)
    assert result.returncode == (1 if is_endless or whole[1] > size else 0), result
    report = result.stdout.decode()
    assert total(report, "Each book once") == once, library

    trimmed = {
        real_name(library, arrow.split(" -> ")[0]): (number(files), number(added))
        for files, added, _, arrow in rows(report, "Links to trim")
    }
    printed = shelves(*skips, "--fit", str(size), "--print0", library).stdout
    plan = paths_in(printed)
    assert sorted(plan) == sorted([*skipped, *suggested, *trimmed]), library
    with without(plan):
        left = export(library)
        assert left == total(report, "Trimmed") and left[1] <= size, library
        assert (entered(library, "f"), entered(library)) == (books, folders), library
    for link, (files, added) in trimmed.items():
        with without(set(plan) - {link}):
            assert export(library) == (left[0] + files, left[1] + added), link
            assert left[1] + added > size, link

    again = shelves("--skip-from", "-", library, input=printed)
    assert again.returncode == 0 and total(again.stdout.decode(), "Export") == left, again
    assert b"Suggested" not in again.stdout, again


def sizes_that_lose_nothing(library, links):
    """Tries every plan that's made of these links, and maps each that loses nothing to its size."""
    everything, sizes = entered(library, "f,d"), {}
    for count in range(len(links) + 1):
        for choice in itertools.combinations(links, count):
            with without(choice):
                left = export(library)
                if left is not None and entered(library, "f,d") == everything:
                    sizes[frozenset(choice)] = left[1]
    return sizes


def check_keep(library, rng):
    """Finds the least size with the kept links by brute force. The links have to be straight."""
    links = set(links_in(os.path.dirname(library)))
    kept = {link for link in sorted(links) if rng.random() < 0.4}
    keeps = each_after("--keep", kept)
    folders = entered(library)
    with without(links - kept):
        is_kept_cycle = any(export(folder) is None for folder in folders)
    result = shelves(*keeps, library)
    if is_kept_cycle:
        assert result.returncode == 2 and result.stdout == b"", result
        return

    report = result.stdout.decode()
    assert rows(report, "Shelves") == rows(shelves(library).stdout.decode(), "Shelves"), library
    suggested = set(paths_in(shelves(*keeps, "--print0", library).stdout))
    assert not suggested & kept, library
    with without(suggested):
        assert all(export(folder) is not None for folder in folders), library
        reached = entered(library, "f,d")
        others = [link for link in links - kept - suggested if os.path.dirname(link) in reached]
        choices = sizes_that_lose_nothing(library, others)

    least = min(choices.values())
    plans = sizes_that_lose_nothing(library, links - kept)
    if b"Cut off" in result.stdout:
        assert not plans, library
    else:
        assert least == min(plans.values()), library
    if least > 0:
        result = shelves(*keeps, "--fit", str(least - 1), "--print0", library)
        assert result.returncode == 4 and result.stdout == b"", result
        assert (b"kept links" in result.stderr) == (least > total(report, "Each book once")[1])
    for size in (least, rng.choice(sorted(choices.values()))):
        printed = shelves(*keeps, "--fit", str(size), "--print0", library).stdout
        trimmed = frozenset(paths_in(printed)) - suggested
        assert choices[trimmed] <= size, library
        assert all(choices[trimmed - {link}] > size for link in trimmed), library
        if any(len(choice) == 1 and left <= size for choice, left in choices.items()):
            assert len(trimmed) <= 1, library


for seed in range(200):
    base = b"%s/%d" % (os.getcwdb(), seed)
    # A link to the library's parent brings in folders that the export loses once it's left out.
    library = make_library(base, random.Random(seed), [base] * 6 if seed >= 150 else [])
    check_shelves(library)
    check_deleting(library, random.Random(seed))
    check_suggestions(library)
    check_ranking(library)
    with straightened(library):
        check_fit(library, random.Random(seed))
        check_keep(library, random.Random(seed))
