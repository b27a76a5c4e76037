// A library that changes during the scan.
import io
import sim
import system
import server/scenarios { CommandResult, run_command, write_file }
import ../disk_samples { add_link, repoint_link }
import ../main { Layout, two_books, with_library }
import ./output { table_rows }

// Runs the tool, and makes a change just before each one of its file operations in turn.
fn run_during(change: fn()) -> CommandResult {
  operation = each(1..=40)
  (result, changed) =
    sim.pause_at_file_operation(operation, 1m, () => run_command("lib"), _ => change())

  expect operation < 40 or changed is none  // So every operation has had its turn.
  result
}

// The files and bytes of the first row of shelves, which is the whole export.
fn export_cells(result: CommandResult) -> List<Text> {
  copy table_rows(result.stdout, "Shelves")[0][..2]
}

test "a link that's repointed doesn't give one book the size of another" with scenarios {
  links = [("lib/current", "../depot/long"), ("lib/pinned", "../depot/short")]
  with_library(Layout { books: [("depot/long", 100), ("depot/short", 1)], links }, () => {
    result = run_during(() => repoint_link("lib/current", "../depot/short"))
    expect result.stdout.lines()[1] is "Export: 2 files, 101 bytes" | "Export: 2 files, 2 bytes"
      | "Export: at least 1 file, 1 byte"
  })
}

test "a link that's repointed counts as before or after, or else is reported" with scenarios {
  with_library(two_books, () => {
    write_file("depot/atlas", "x".repeat(30))
    add_link("lib/maps", "../depot")
    add_link("lib/novel", "fiction/emma")
    without = run_command("lib")

    targets = ["fiction/emma", "history/rome", "../depot", ".", "nowhere"]
    (from, to) = (each(targets), each(targets))
    add_link("lib/current", to)
    after = run_command("lib")
    repoint_link("lib/current", from)
    before = run_command("lib")

    result = run_during(() => repoint_link("lib/current", to))
    if result.stdout.contains("current: couldn't be read") {
      expect result.exit_code == 2 and from != to
      expect export_cells(result) == export_cells(without).map(cell => cell + "+")
    } else {
      expect result == before or result == after
    }
  })
}

test "a library whose own link is repointed counts as before or after" with scenarios {
  books = [
    ("monday/index", 1),
    ("monday/fiction/emma", 20),
    ("tuesday/index", 300),
    ("tuesday/fiction/emma", 4000),
  ]

  with_library(Layout { books }, () => {
    add_link("lib", "tuesday")
    after = run_command("lib")
    repoint_link("lib", "monday")
    before = run_command("lib")

    result = run_during(() => repoint_link("lib", "tuesday"))
    expect result == before or result == after
  })
}

test "a book or a shelf that's renamed is counted, or else is reported" with scenarios {
  with_library(two_books, () => {
    name = each("lib/fiction", "lib/fiction/emma")
    result = run_during(() => io.rename(system.any_path(name), system.any_path("{name} 2")))
    expect (result.exit_code, export_cells(result)) == (0, ["2", "1,200"])
      or (result.exit_code, export_cells(result)) == (2, ["1+", "200+"])
  })
}
