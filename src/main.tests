// Runs the real main on a simulated machine. The tests here are of the command line as a whole, and
// end_to_end/ has a file for each other subject.
import system
import server/scenarios { CommandResult, run_command, start_command, write_file }
import ./disk_samples { add_link }

// Each book has a size, and each link has a target that's spelled as for `ln -s`. Their paths start
// from /here, and their folders are made as needed.
pub data Layout { books: [(Str, Int)] = [], links: [(Str, Str)] = [] }

pub const two_books = Layout { books: [("lib/fiction/emma", 1000), ("lib/history/rome", 200)] }

// The library that README.md shows.
pub const readme_library = Layout {
  ..two_books,
  links: [
    ("lib/fiction/background", "../history"),
    ("lib/fiction/sources", "../history"),
    ("lib/history/novel", "../fiction/emma"),
    ("lib/history/see-also", "../fiction"),
  ],
}

// The library is `two`, and holds only three links to a depot.
pub const linked_depot = Layout {
  books: [("depot/atlas", 100), ("depot/index", 10)],
  links: [("two/a", "../depot"), ("two/b", "../depot"), ("two/c", "../depot/atlas")],
}

// `b` is spelled through `a`.
pub const aliased_depot = Layout {
  books: [("depot/atlas", 100)],
  links: [("lib/a", "/here/depot"), ("lib/b", "a")],
}

// Runs a test's commands on a simulated machine that has this layout.
pub fn with_library(layout: Layout, scene: fn()) {
  scenarios.run(main, autostart: false, () => {
    for (path, size) in layout.books { write_file(path, "x".repeat(size)) }
    for (path, target) in layout.links {
      io.make_folders(system.any_path(path.cut_last('/').0))
      add_link(path, target)
    }

    scene()
  })
}

test "a library with no links gets no warning, whatever lies beside it" with scenarios {
  books = [("lib/fiction/emma", 5), ("lib/history/rome", 3), ("depot/atlas", 10)]
  with_library(Layout { books }, () => {
    expect run_command("{each("", "--fit 8 ")}--print0 lib") == CommandResult {}
    expect run_command("--fit 7 --print0 lib")
      == CommandResult { exit_code: 4, stderr: "Can't fit 7 bytes\n" }
  })
}

test "a wrong command line is refused" with scenarios {
  with_library(two_books, () => {
    expect run_command("x")
      == CommandResult { exit_code: 2, stderr: "shelves: \"x\": no such file or folder\n" }
    for (command, named) in [("lib/fiction/emma", "emma"), ("--top 0 lib", "--top")] {
      result = run_command(command)
      expect result.exit_code == 2 and result.stdout == "" and result.stderr.contains(named)
    }

    expect run_command("").exit_code == 2
    expect run_command("--help").stdout.contains("usage")
  })
}

test "a reader that goes away ends the tool with 141" with scenarios {
  with_library(two_books, () => {
    process = start_command("lib")
    process.close_output()
    expect process.wait_for_exit(1m) == 141
  })
}
