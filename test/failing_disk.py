#!/usr/bin/env python3
"""Runs the built program on a real disk, while strace makes the lookup of one name fail."""
import os
import re
import shutil
import subprocess
import sys

from helpers import add_book, shelves

STRACE = ["strace", "--follow-forks", "--output=/dev/null"]


def shelves_failing(name, error):
    """The name is still listed in its folder, but looking it up there fails."""
    fault = [f"--trace-path={name}", "--trace=%%stat", f"--inject=%%stat:error={error}"]
    return shelves("lib", under=[*STRACE, *fault], text=True)


def check_listed_book_that_is_missing():
    result = shelves_failing("emma", "ENOENT")
    assert result.returncode == 2, result
    assert "Export: at least 3 files, 321 bytes\n" in result.stdout, result


def check_one_bad_book_among_good_ones():
    result = shelves_failing("index", "EIO")
    assert "Export: at least 3 files, 4,320 bytes" in result.stdout, result
    assert "\n  index: couldn't be read" in result.stdout, result


def export_without(name):
    """Returns the files and bytes that find reaches, if it skips the entry with this name."""
    command = ["find", "-L", "lib", "-name", name, "-prune", "-o", "-type", "f", "-printf", "%s\n"]
    sizes = [int(size) for size in subprocess.check_output(command).split()]
    return len(sizes), sum(sizes)


def check_only_that_entry_is_lost(path, error):
    result = shelves_failing(os.path.basename(path), error)
    assert result.returncode == 2, (path, error, result)

    files, size = export_without(os.path.basename(path))
    assert f"Export: at least {files} files, {size:,} bytes" in result.stdout, (path, error, result)

    shown = os.path.relpath(path, "lib") if path.startswith("lib/") else os.path.realpath(path)
    assert re.findall(r"^  (.*): couldn't be read", result.stdout, re.M) == [shown], result


def check_spelling_that_is_unreadable():
    """The system still follows the link, but won't say how it's spelled."""
    fault = ["--trace-path=favorite", "--trace=/readlink", "--inject=/readlink:error=EIO"]
    result = shelves("--skip", "lib/history/maps", "lib", under=[*STRACE, *fault], text=True)
    assert result.returncode == 2 and "Unsafe to delete: 1 link\n" in result.stdout, result
    assert "shelves: favorite: couldn't be read" in result.stderr, result


if not shutil.which("strace") or subprocess.run([*STRACE, "true"]).returncode != 0:
    with open(os.environ["SKIP_FILE"], "w") as reason:
        reason.write("strace can't run here")
    sys.exit()

add_book("lib/index", 1)
add_book("lib/fiction/emma", 4000)
add_book("lib/fiction/ivanhoe", 20)
add_book("lib/history/rome", 300)

check_listed_book_that_is_missing()
check_one_bad_book_among_good_ones()

add_book("depot/atlas", 50_000)
add_book("depot/old/chart", 600_000)
os.symlink("../../depot", "lib/history/maps")
add_book("attic/diary", 7_000_000)
os.symlink("../attic/diary", "lib/favorite")
os.mkfifo("lib/fiction/pipe")
check_spelling_that_is_unreadable()

for path in subprocess.check_output(["find", "lib", "depot", "-mindepth", "1"], text=True).split():
    for error in ["ENOENT", "ENOTDIR", "EACCES", "EIO", "ESTALE", "ENOTCONN", "ELOOP"]:
        check_only_that_entry_is_lost(path, error)
