#!/usr/bin/env python3
"""Runs the built program on libraries whose numbers, tangles and paths are very large."""
import os
import random
import subprocess

from helpers import add_book, each_after, expect_exit, paths_in


def make_shelves(library, count, links):
    for shelf in range(count):
        os.makedirs(f"{library}/{shelf}")
    for number, (source, target) in enumerate(links):
        os.symlink(f"../{target}", f"{library}/{source}/link{number}")


def check_doubling_chain(depth):
    make_shelves("chain", depth, [(shelf, shelf + 1) for shelf in range(depth - 1)] * 2)
    add_book(f"chain/{depth - 1}/book", 7)
    files = 2**depth - 1
    report = expect_exit(0, "chain").stdout
    assert f"Export: {files:,} files, {7 * files:,} bytes\n".encode() in report


def shelf_of(link):
    return int(os.path.basename(os.path.dirname(link)))


def check_random_tangle(count):
    rng = random.Random(1)
    links = [(rng.randrange(count), rng.randrange(count)) for _ in range(3 * count)]
    make_shelves("tangle", count, links)
    assert b"Export: endless\n" in expect_exit(1, "tangle").stdout
    suggested = paths_in(expect_exit(1, "--print0", "tangle").stdout)

    # Links that lead to a higher number make no cycle by themselves.
    rising = [link for link in suggested if shelf_of(link) < int(os.readlink(link)[3:])]
    plan = expect_exit(1, *each_after("--keep", rising), "--print0", "tangle").stdout
    assert rising and not set(rising) & set(paths_in(plan))
    with open("plan", "wb") as file:
        file.write(plan)
    assert b"endless" not in expect_exit(0, "--skip-from", "plan", "tangle").stdout

    for link in suggested:
        os.unlink(link)
    assert b"endless" not in expect_exit(0, "tangle").stdout


def make_archive(name, count, links):
    """Makes shelves outside a library, which links to the first of them."""
    make_shelves(f"{name}/depot", count, links)
    os.mkdir(f"{name}/lib")
    os.symlink("../depot/0", f"{name}/lib/archive")
    return f"{name}/lib"


def check_newspaper(count):
    """Each issue links to the one before it, and to the latest."""
    previous = [(issue, issue + 1) for issue in range(count - 1)]
    latest = [(issue, 0) for issue in range(1, count)]
    report = expect_exit(1, make_archive("newspaper", count, previous + latest)).stdout
    assert f"Without {count - 1:,} suggested links".encode() in report
    assert len(report) < 50 * count * len(os.path.abspath("newspaper/depot/0000")), len(report)


def check_report_keeps_in_step(seed):
    """Twice the shelves and links may make twice the report, but not four times."""
    sizes = []
    for count in (1_000, 2_000):
        rng = random.Random(seed)
        reach = int(count * rng.uniform(0.1, 1))
        back = rng.choice([
            lambda shelf: 0,
            lambda shelf: shelf // 2,
            lambda shelf: max(shelf - reach, 0),
            lambda shelf: rng.randint(0, shelf),
        ])
        links = [(shelf, shelf + 1) for shelf in range(count - 1)]
        links += [(shelf, back(shelf)) for shelf in range(count)]
        library = make_archive(f"growth{seed}-{count}", count, links)
        sizes.append(len(expect_exit(1, library).stdout))
    assert sizes[1] < 2.5 * sizes[0], (seed, sizes)


def check_path_too_long():
    start = os.getcwd()
    for name in ["deep"] + ["x" * 200] * 25:
        os.mkdir(name)
        os.chdir(name)
    os.chdir(start)
    report = expect_exit(2, "deep").stdout
    subprocess.check_call(["rm", "-r", "deep"])
    assert b"Export: at least 0 files" in report
    assert b"couldn't be read (the path is too long)" in report


def check_link_to_path_too_long():
    """The kernel can follow this link, but can't say where it leads."""
    ten_deep = "/".join(["x" * 200] * 10)
    os.makedirs(f"far/{ten_deep}")
    os.symlink(f"far/{ten_deep}", "hop1")
    for hop in (1, 2):
        os.makedirs(f"hop{hop}/{ten_deep}")
        os.symlink(f"hop{hop}/{ten_deep}", f"hop{hop + 1}")
    add_book("hop3/book", 5)
    os.mkdir("near")
    os.symlink("../hop3", "near/link")
    report = expect_exit(2, "near").stdout
    subprocess.check_call(["rm", "-r", "far"])
    assert b"Export: at least 0 files" in report
    assert b"link: couldn't be read (the path is too long)" in report


check_doubling_chain(5_000)
check_random_tangle(20_000)
check_newspaper(3_000)
for seed in range(8):
    check_report_keeps_in_step(seed)
check_path_too_long()
check_link_to_path_too_long()
