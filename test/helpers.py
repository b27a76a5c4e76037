"""What the scripts share. This has no #! line, so it isn't run as one."""
import os
import subprocess


def shelves(*arguments, under=(), **options):
    """Runs the built program. `under` is a command to run it by, and `options` go to subprocess."""
    command = [*under, os.environ["PROGRAM"], *arguments]
    return subprocess.run(command, capture_output=True, timeout=60, **options)


def expect_exit(exit_code, *arguments):
    result = shelves(*arguments)
    assert result.returncode == exit_code, result.stderr
    return result


def paths_in(printed):
    """Splits what `--print0` or `find -print0` writes."""
    return printed.split(b"\0")[:-1]


def links_in(folder):
    """Returns the real paths of all the links below a folder, in order."""
    command = ["find", os.path.realpath(folder), "-type", "l", "-print0"]
    return sorted(paths_in(subprocess.check_output(command)))


def each_after(option, values):
    """Repeats an option, as in `--keep a --keep b`."""
    return [argument for value in values for argument in (option, value)]


def add_book(path, size):
    os.makedirs(os.path.dirname(path), exist_ok=True)
    with open(path, "wb") as book:
        book.truncate(size)
