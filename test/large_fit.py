#!/usr/bin/env python3
"""Trims a library of 200,000 books, 12,000 shelves and 65,000 links, which has to take seconds."""
import os
import random
import re
import subprocess

BOOKS, SHELVES, SHELF_LINKS, BOOK_LINKS = 200_000, 12_000, 50_000, 15_000


def shelves(exit_code, *arguments):
    result = subprocess.run([os.environ["PROGRAM"], *arguments], capture_output=True, timeout=60)
    assert result.returncode == exit_code, result.stderr
    return result.stdout


def bytes_on_line(report, opening):
    return int(re.search(opening + rb": \S+ files, (\S+) bytes", report)[1].replace(b",", b""))


def make_library(rng):
    """Links lead a little way down a row of shelves, so the totals have hundreds of digits."""
    for shelf in range(SHELVES):
        os.makedirs(f"lib/{shelf}")
    for book in range(BOOKS):
        with open(f"lib/{book % SHELVES}/book{book}", "wb") as file:
            file.truncate(rng.randint(1, 800_000))
    for link in range(SHELF_LINKS):
        shelf = rng.randrange(SHELVES - 1)
        os.symlink(f"../{min(shelf + rng.randint(1, 100), SHELVES - 1)}", f"lib/{shelf}/link{link}")
    for book in rng.sample(range(BOOKS), BOOK_LINKS):
        os.symlink(f"../{book % SHELVES}/book{book}", f"lib/{rng.randrange(SHELVES)}/copy{book}")


def check_kept_links(rng, once):
    """With every other link trimmed, the kept ones would leave the smallest export."""
    links = subprocess.check_output(["find", os.path.realpath("lib"), "-type", "l"]).splitlines()
    kept = set(rng.sample(sorted(links), 5_000))
    keeps = [argument for link in kept for argument in ("--keep", link)]
    with open("others", "wb") as others:
        others.write(b"\0".join(set(links) - kept))
    least = bytes_on_line(shelves(0, "--skip-from", "others", "lib"), b"Export")
    assert least > once

    assert b" with the kept links\n" in shelves(4, *keeps, "--fit", str(least - 1), "lib")
    plan = shelves(1, *keeps, "--fit", str(least), "--print0", "lib")
    assert set(plan.split(b"\0")[:-1]) == set(links) - kept


make_library(random.Random(1))
report = shelves(0, "lib")
once, whole = bytes_on_line(report, b"Each book once"), bytes_on_line(report, b"Export")
assert b" by 65,000 links: 200,000 files" in shelves(1, "--fit", str(once), "lib")

for size in (2 * once, whole // 10**20):
    with open("plan", "wb") as plan:
        plan.write(shelves(1, "--fit", str(size), "--print0", "lib"))
    report = shelves(0, "--skip-from", "plan", "lib")
    assert bytes_on_line(report, b"Export") <= size
    assert bytes_on_line(report, b"Each book once") == once

check_kept_links(random.Random(2), once)
