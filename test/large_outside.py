#!/usr/bin/env python3
"""Plans for thousands of outside shelves that need a careful choice, which has to take seconds."""
import os

from helpers import add_book, each_after, expect_exit

COPIES = 2_000


def add_link(path, target):
    for folder in (os.path.dirname(path), target):
        os.makedirs(folder, exist_ok=True)
    os.symlink(os.path.relpath(target, os.path.dirname(path)), path)


def add_depot(name):
    """The book in z can be reached, but not through z/x. It leads back, so all is one tangle."""
    add_book(f"{name}/z/book", 1000)
    add_link(f"lib/{name}a", f"{name}/z/x")
    add_link(f"lib/{name}b", f"{name}/w")
    add_link(f"{name}/w/c", f"{name}/y")
    add_link(f"{name}/z/x/d", f"{name}/y")
    add_link(f"{name}/y/e", f"{name}/z")
    add_link(f"{name}/z/home", "lib")


def put_behind_a_lost_shelf(name):
    """Now w is entered from attic/box, which has the only link to attic, so attic is cut off."""
    os.unlink(f"lib/{name}b")
    add_book(f"{name}/attic/diary", 7)
    add_link(f"lib/{name}b", f"{name}/attic/box")
    add_link(f"{name}/attic/box/up", f"{name}/attic")
    add_link(f"{name}/attic/box/on", f"{name}/w")


names = [f"depot{copy}" for copy in range(COPIES)]
for name in names:
    add_depot(name)
once = f"Each book once: {COPIES:,} files, {1000 * COPIES:,} bytes".encode()
result = expect_exit(1, "lib")
assert once in result.stdout and result.stderr == b"", result.stderr

for name in names:
    put_behind_a_lost_shelf(name)
    os.symlink(f"../{name}/z/home/../{name}/z/book", f"lib/{name}copy")
keeps = each_after("--keep", [f"lib/{name}copy" for name in names])
result = expect_exit(1, *keeps, "--fit", "1G", "lib")
assert once in result.stdout
assert result.stderr.decode().splitlines() == [
    "Cut off by the suggestions: 2,000 shelves, 2,000 files, 14,000 bytes (13.7 KiB)",
    "Unsafe to delete: 2,000 links",
], result.stderr
