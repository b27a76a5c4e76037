#!/usr/bin/env python3
"""Runs the built program on libraries whose numbers, tangles and paths are very large."""
import os
import random
import subprocess


def shelves(exit_code, *arguments):
    result = subprocess.run([os.environ["PROGRAM"], *arguments], capture_output=True, timeout=120)
    assert result.returncode == exit_code, result.stderr
    return result.stdout


def make_shelves(library, count, links):
    for shelf in range(count):
        os.makedirs(f"{library}/{shelf}")
    for number, (source, target) in enumerate(links):
        os.symlink(f"../{target}", f"{library}/{source}/link{number}")


def check_doubling_chain(depth):
    make_shelves("chain", depth, [(shelf, shelf + 1) for shelf in range(depth - 1)] * 2)
    with open(f"chain/{depth - 1}/book", "w") as book:
        book.write("1234567")
    files = 2**depth - 1
    assert f"Export: {files:,} files, {7 * files:,} bytes\n".encode() in shelves(0, "chain")


def shelf_of(link):
    return int(os.path.basename(os.path.dirname(link)))


def check_random_tangle(count):
    rng = random.Random(1)
    links = [(rng.randrange(count), rng.randrange(count)) for _ in range(3 * count)]
    make_shelves("tangle", count, links)
    assert b"Export: endless\n" in shelves(1, "tangle")
    suggested = shelves(1, "--print0", "tangle").split(b"\0")[:-1]

    # Links that lead to a higher number make no cycle by themselves.
    rising = [link for link in suggested if shelf_of(link) < int(os.readlink(link)[3:])]
    keeps = [argument for link in rising for argument in ("--keep", link)]
    plan = shelves(1, *keeps, "--print0", "tangle")
    assert rising and not set(rising) & set(plan.split(b"\0"))
    with open("plan", "wb") as file:
        file.write(plan)
    assert b"endless" not in shelves(0, "--skip-from", "plan", "tangle")

    for link in suggested:
        os.unlink(link)
    assert b"endless" not in shelves(0, "tangle")


def make_archive(name, count, links):
    """Makes shelves outside a library, which links to the first of them."""
    make_shelves(f"{name}/depot", count, links)
    os.mkdir(f"{name}/lib")
    os.symlink("../depot/0", f"{name}/lib/archive")
    return f"{name}/lib"


def check_newspaper(count):
    """Each issue links to the one before it, and to the latest."""
    previous = [(issue, issue + 1) for issue in range(count - 1)]
    latest = [(issue, 0) for issue in range(1, count)]
    report = shelves(1, make_archive("newspaper", count, previous + latest))
    assert f"Without {count - 1:,} suggested links".encode() in report
    assert len(report) < 50 * count * len(os.path.abspath("newspaper/depot/0000")), len(report)


def check_report_keeps_in_step(seed):
    """Twice the shelves and links may make twice the report, but not four times."""
    sizes = []
    for count in (1_000, 2_000):
        rng = random.Random(seed)
        reach = int(count * rng.uniform(0.1, 1))
        back = rng.choice([
            lambda shelf: 0,
            lambda shelf: shelf // 2,
            lambda shelf: max(shelf - reach, 0),
            lambda shelf: rng.randint(0, shelf),
        ])
        links = [(shelf, shelf + 1) for shelf in range(count - 1)]
        links += [(shelf, back(shelf)) for shelf in range(count)]
        sizes.append(len(shelves(1, make_archive(f"growth{seed}-{count}", count, links))))
    assert sizes[1] < 2.5 * sizes[0], (seed, sizes)


def check_path_too_long():
    start = os.getcwd()
    for name in ["deep"] + ["x" * 200] * 25:
        os.mkdir(name)
        os.chdir(name)
    os.chdir(start)
    report = shelves(2, "deep")
    subprocess.check_call(["rm", "-r", "deep"])
    assert b"Export: at least 0 files" in report
    assert b"couldn't be read (the path is too long)" in report


def check_link_to_path_too_long():
    """The kernel can follow this link, but can't say where it leads."""
    ten_deep = "/".join(["x" * 200] * 10)
    os.makedirs(f"far/{ten_deep}")
    os.symlink(f"far/{ten_deep}", "hop1")
    for hop in (1, 2):
        os.makedirs(f"hop{hop}/{ten_deep}")
        os.symlink(f"hop{hop}/{ten_deep}", f"hop{hop + 1}")
    with open("hop3/book", "w") as book:
        book.write("12345")
    os.mkdir("near")
    os.symlink("../hop3", "near/link")
    report = shelves(2, "near")
    subprocess.check_call(["rm", "-r", "far"])
    assert b"Export: at least 0 files" in report
    assert b"link: couldn't be read (the path is too long)" in report


check_doubling_chain(5_000)
check_random_tangle(20_000)
check_newspaper(3_000)
for seed in range(8):
    check_report_keeps_in_step(seed)
check_path_too_long()
check_link_to_path_too_long()
