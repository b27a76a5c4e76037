#!/usr/bin/env python3
"""Trims a library of 200,000 books, 12,000 shelves and 65,000 links, which has to take seconds."""
import os
import random
import re

from helpers import add_book, each_after, expect_exit, links_in, paths_in

BOOKS, SHELVES, SHELF_LINKS, BOOK_LINKS = 200_000, 12_000, 50_000, 15_000


def bytes_on_line(report, opening):
    return int(re.search(opening + rb": \S+ files, (\S+) bytes", report)[1].replace(b",", b""))


def make_library(rng):
    """Links lead a little way down a row of shelves, so the totals have hundreds of digits."""
    for book in range(BOOKS):
        add_book(f"lib/{book % SHELVES}/book{book}", rng.randint(1, 800_000))
    for link in range(SHELF_LINKS):
        shelf = rng.randrange(SHELVES - 1)
        os.symlink(f"../{min(shelf + rng.randint(1, 100), SHELVES - 1)}", f"lib/{shelf}/link{link}")
    for book in rng.sample(range(BOOKS), BOOK_LINKS):
        os.symlink(f"../{book % SHELVES}/book{book}", f"lib/{rng.randrange(SHELVES)}/copy{book}")


def check_kept_links(rng, once):
    """With every other link trimmed, the kept ones would leave the smallest export."""
    links = links_in("lib")
    kept = set(rng.sample(links, 5_000))
    keeps = each_after("--keep", kept)
    with open("others", "wb") as others:
        others.write(b"\0".join(set(links) - kept))
    least = bytes_on_line(expect_exit(0, "--skip-from", "others", "lib").stdout, b"Export")
    assert least > once

    report = expect_exit(4, *keeps, "--fit", str(least - 1), "lib").stdout
    assert b" with the kept links\n" in report
    plan = expect_exit(1, *keeps, "--fit", str(least), "--print0", "lib").stdout
    assert set(paths_in(plan)) == set(links) - kept


make_library(random.Random(1))
report = expect_exit(0, "lib").stdout
once, whole = bytes_on_line(report, b"Each book once"), bytes_on_line(report, b"Export")
assert b" by 65,000 links: 200,000 files" in expect_exit(1, "--fit", str(once), "lib").stdout

for size in (2 * once, whole // 10**20):
    with open("plan", "wb") as plan:
        plan.write(expect_exit(1, "--fit", str(size), "--print0", "lib").stdout)
    report = expect_exit(0, "--skip-from", "plan", "lib").stdout
    assert bytes_on_line(report, b"Export") <= size
    assert bytes_on_line(report, b"Each book once") == once

check_kept_links(random.Random(2), once)
