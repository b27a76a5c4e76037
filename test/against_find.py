#!/usr/bin/env python3
"""Compares the built program with `find -L`, on random libraries on the real disk."""
import contextlib
import os
import random
import re
import subprocess

PROGRAM = os.environ["PROGRAM"]


def shelves(*arguments):
    return subprocess.run([PROGRAM, *arguments], capture_output=True)


def export(folder):
    """Returns the files and bytes that find reaches, or None if it meets a cycle."""
    command = ["find", "-L", folder, "-type", "f", "-printf", "%s\n"]
    found = subprocess.run(command, capture_output=True, env={**os.environ, "LC_ALL": "C"})
    if b"File system loop detected" in found.stderr:
        return None
    assert found.returncode == 0, found.stderr
    sizes = [int(size) for size in found.stdout.split()]
    return len(sizes), sum(sizes)


def entered(folder):
    """Returns the real paths of the folders that find reaches."""
    found = subprocess.run(["find", "-L", folder, "-type", "d", "-print0"], capture_output=True)
    return {os.path.realpath(path) for path in found.stdout.split(b"\0")[:-1]}


def number(text):
    return int(text.replace(",", ""))


def rows(report, title):
    """Returns the cells of a table's rows, without its heading."""
    table = report.partition(title + ":\n")[2].partition("\n\n")[0]
    return [re.split(" {2,}", line.strip()) for line in table.splitlines()[1:]]


def real_name(library, shown):
    def unescape(match):
        return bytes.fromhex(match[1].decode()) if match[1] else b"\\"

    return os.path.join(library, re.sub(rb"\\x(..)|\\\\", unescape, shown.encode()))


def make_library(base, rng, more_targets):
    library, depot = base + b"/lib", base + b"/depot"
    folders, books = [library, depot], []
    for folder in folders:
        os.makedirs(folder)

    def new_path():
        oddity = rng.choice([b"", b"", b" x", b"\n", b"\xff", b"\\", "é".encode()])
        return b"%s/%x%s" % (rng.choice(folders), rng.getrandbits(40), oddity)

    for _ in range(rng.randint(1, 6)):
        folders.append(new_path())
        os.mkdir(folders[-1])
    for _ in range(rng.randint(1, 8)):
        books.append(new_path())
        with open(books[-1], "wb") as book:
            book.truncate(rng.randint(0, 5000))
    os.mkfifo(new_path())

    targets = folders * 3 + books + [base + b"/nothing"] + more_targets
    for _ in range(rng.randint(0, 9)):
        link, target = new_path(), rng.choice(targets)
        if rng.random() < 0.7:
            target = os.path.relpath(target, os.path.dirname(link))
        os.symlink(target, link)
        targets.append(link)
    return library


def check_shelves(library):
    result = shelves(library)
    assert result.returncode == (1 if export(library) is None else 0), result
    listed = rows(result.stdout.decode(), "Shelves")
    assert listed[0][2] == "."
    for files, size, name in listed:
        total = None if files == "endless" else (number(files), number(size))
        assert total == export(real_name(library, name)), (library, name)


@contextlib.contextmanager
def without(links):
    targets = {link: os.readlink(link) for link in links}
    for link in links:
        os.unlink(link)
    yield
    for link, target in targets.items():
        os.symlink(target, link)


def straighten_links(base):
    """Points each link straight at its end, so that deleting one can't break another."""
    found = subprocess.check_output(["find", base, "-type", "l", "-print0"])
    for link in found.split(b"\0")[:-1]:
        target = os.path.realpath(link)
        os.unlink(link)
        os.symlink(target, link)


def check_plan(library):
    report = shelves("--top", "100", library).stdout.decode()
    suggested = shelves("--print0", library).stdout.split(b"\0")[:-1]
    with without(suggested):
        for _, _, name in rows(report, "Shelves"):
            assert export(real_name(library, name)) is not None, (library, name)

    straighten_links(os.path.dirname(library))
    for link in suggested:
        with without(set(suggested) - {link}):
            assert export(os.path.dirname(link)) is None, link
            if os.path.dirname(link) in entered(library):
                assert export(library) is None, link

    promised = re.search(r"^(?:Export|Without .*): (\S+) files?, (\S+) bytes?", report, re.M)
    files, size = number(promised[1]), number(promised[2])
    with without(suggested):
        assert export(library) == (files, size), library
        for added_files, added_size, _, arrow in rows(report, "by the bulk they add"):
            with without([real_name(library, arrow.split(" -> ")[0])]):
                left = (files - number(added_files), size - number(added_size))
                assert export(library) == left, (library, arrow)


for seed in range(200):
    base = b"%s/%d" % (os.getcwdb(), seed)
    # A link to the library's parent brings in folders that the export loses once it's left out.
    library = make_library(base, random.Random(seed), [base] * 6 if seed >= 150 else [])
    check_shelves(library)
    check_plan(library)
