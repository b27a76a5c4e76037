// Runs the real main on a simulated machine. The tests here are of the command line as a whole, and
// end_to_end/ has a file for each other subject.
import sim
import system
import server/scenarios { CommandResult, run_command, start_command, write_file }
import ./disk_samples { DiskSample, add_link, folders, repoint_link }
import ./end_to_end/model { cut_off_line, shown_name, total_words }
import ./end_to_end/output { listed, printed_links, table_rows, unreadable_warning }

// Each book has a size, and each link has a target that's spelled as for `ln -s`. Their paths start
// from /here, and their folders are made as needed.
pub data Layout { books: [(Str, Int)] = [], links: [(Str, Str)] = [] }

pub const two_books = Layout { books: [("lib/fiction/emma", 1000), ("lib/history/rome", 200)] }

// The library that README.md shows.
pub const readme_library = Layout {
  ..two_books,
  links: [
    ("lib/fiction/background", "../history"),
    ("lib/fiction/sources", "../history"),
    ("lib/history/novel", "../fiction/emma"),
    ("lib/history/see-also", "../fiction"),
  ],
}

// The library is `two`, and holds only three links to a depot.
pub const linked_depot = Layout {
  books: [("depot/atlas", 100), ("depot/index", 10)],
  links: [("two/a", "../depot"), ("two/b", "../depot"), ("two/c", "../depot/atlas")],
}

// `b` is spelled through `a`.
pub const aliased_depot = Layout {
  books: [("depot/atlas", 100)],
  links: [("lib/a", "/here/depot"), ("lib/b", "a")],
}

// Runs a test's commands on a simulated machine that has this layout.
pub fn with_library(layout: Layout, scene: fn()) {
  scenarios.run(main, autostart: false, () => {
    for (path, size) in layout.books { write_file(path, "x".repeat(size)) }
    for (path, target) in layout.links {
      io.make_folders(system.any_path(path.cut_last('/').0))
      add_link(path, target)
    }

    scene()
  })
}

test "the suggestions cut off nothing if some choice doesn't" with scenarios {
  links = [
    ("lib/a", "/here/z/x"),
    ("lib/b", "/here/w"),
    ("w/c", "/here/y"),
    ("z/x/d", "/here/y"),
    ("y/e", "/here/z"),
  ]

  with_library(Layout { books: [("z/book", 1000)], links }, () => {
    keep = each("", "--keep lib/a ", "--keep y/e ")
    expect run_command("{keep}lib").stdout.contains(
      "\nWithout 1 suggested link: 1 file, 1,000 bytes\nEach book once: 1 file, 1,000 bytes\n"
    )
    expect run_command("{keep}--print0 lib")
      == CommandResult { exit_code: 1, stdout: "/here/z/x/d\0" }
  })
}

test "what the suggestions have to cut off is counted and listed" with scenarios {
  links = [("lib/in", "/here/depot"), ("depot/back", "/here/lib")]
  with_library(Layout { books: [("depot/atlas", 100)], links }, () => {
    expect run_command("--print0 lib")
      == CommandResult { exit_code: 1, stdout: "/here/depot/back\0" }

    stdout = """
      Library: /here/lib
      Kept: 1 link
      Export: endless
      Without 1 suggested link: 0 files, 0 bytes
      Cut off by the suggestions: 1 shelf, 1 file, 100 bytes
      Trimmed to 10 bytes by 0 links: 0 files, 0 bytes
      Each book once: 0 files, 0 bytes

      Cycles:
        2 shelves lead to each other by:
          /here/depot/back -> .
          in -> /here/depot

      Suggested links to leave out:
        in -> /here/depot
          closes the cycle /here/depot > . > /here/depot

      Cut off:
        /here/depot

      Shelves:
          files  bytes  shelf
        endless      -  .
        endless      -  /here/depot

      """
    stderr = "Cut off by the suggestions: 1 shelf, 1 file, 100 bytes\n"
    command = "--keep depot/back --fit 10 lib"
    expect run_command(command) == CommandResult { exit_code: 1, stdout, stderr }
    expect run_command("{command} --print0")
      == CommandResult { exit_code: 1, stdout: "/here/lib/in\0", stderr }
  })
}

test "of two shelves that can't both be reached, one is cut off" with scenarios {
  links = [
    ("lib/a", "/here/x/in"),
    ("lib/b", "/here/y/in"),
    ("x/in/c", "/here/y"),
    ("y/in/d", "/here/x"),
  ]

  with_library(Layout { books: [("x/book", 200), ("y/book", 10)], links }, () => {
    result = run_command("lib")
    expect result.exit_code == 1 and result.stdout.starts_with("""
      Library: /here/lib
      Export: endless
      Without 1 suggested link: 1 file, 10 bytes
      Cut off by the suggestions: 1 shelf, 1 file, 200 bytes
      Each book once: 1 file, 10 bytes


      """)
    expect listed(result.stdout, "Cut off") == ["/here/x"]
    expect run_command("--print0 lib").stdout == "/here/y/in/d\0"
  })
}

test "all that's cut off is told, and marked if a lock may hide more" (sample: DiskSample)
    with scenarios {
  with_library(Layout {}, () => {
    // Keeping a link from the depot to the library costs the way into the depot.
    library = DiskSample {
      links: [(4, 0), (0, 4)] + sample.links.first_items(5),
      locked: sample.locked.filter(folder => folder != 4),
    }

    library.create()
    command = "--keep {library.link_path(0)} lib"
    before = library.walk(0)
    after = library.walk(0, printed_links(library, command))

    result = run_command(command)
    line = cut_off_line(library, before, after)
    expect line != "" and result.stdout.contains("\n{line}Each book once")
    expect result.stderr == line + if before.is_partial { unreadable_warning } else { "" }
    lost = before.entered.difference(after.entered).map(folder => shown_name(folders[folder]))
    expect listed(result.stdout, "Cut off")
      == table_rows(result.stdout, "Shelves").map(row => row[2]).filter(name => lost.has(name))
  })
}

const one_unsafe = "Unsafe to delete: 1 link\n"

test "a planned link is unsafe to delete if one that stays is spelled through it" with scenarios {
  with_library(aliased_depot, () => {
    stdout = """
      Library: /here/lib
      Kept: 1 link
      Export: 2 files, 200 bytes
      Trimmed to 100 bytes by 1 link: 1 file, 100 bytes
      Each book once: 1 file, 100 bytes
      Unsafe to delete: 1 link

      Links to trim:
        files  bytes  followed  link
            1    100         1  a -> /here/depot

      Skip these, but don't delete them:
        a

      Remaining links by the bulk they add:
        files  bytes  followed  link
            1    100         1  b -> /here/depot

      Shelves:
        files  bytes  shelf
            2    200  .
            1    100  /here/depot

      """
    expect run_command("--keep lib/b --fit 100 lib")
      == CommandResult { exit_code: 1, stdout, stderr: one_unsafe }
    expect run_command("--keep lib/b --fit 100 --print0 lib")
      == CommandResult { exit_code: 1, stdout: "/here/lib/a\0", stderr: one_unsafe }

    skipping = run_command("--skip lib/a lib")
    expect skipping.exit_code == 0 and skipping.stderr == one_unsafe
    expect listed(skipping.stdout, "Skip these, but don't delete them") == ["a"]

    expect run_command("--keep lib/a --fit 100 --print0 lib")
      == CommandResult { exit_code: 1, stdout: "/here/lib/b\0" }
    expect run_command("--skip lib/a --skip lib/b --print0 lib")
      == CommandResult { stdout: "/here/lib/a\0/here/lib/b\0" }
  })
}

test "just the planned links that the export needs are unsafe, and the others may be deleted" (
  sample: DiskSample,
  spellings: [u8; 7],
  spare: u8,
) with scenarios {
  with_library(Layout {}, () => {
    library = DiskSample { ..sample, locked: [] }
    library.create()
    through = library.respell(spellings)
    skip = if library.links.size > 0 and spare >= 4 { "--skip {library.link_path(0)} " } else { "" }
    before = library.walk(0, printed_links(library, "{skip}lib"))
    command = "{skip}--fit {library.once(before).bytes + spare % 16} lib"
    plan = printed_links(library, command)
    after = library.walk(0, plan)
    needed = plan.filter(link => after.followed.any(staying => through[staying].has(link)))

    result = run_command(command)
    paths = needed.map(link => library.link_path(link)).sorted()
    line = "Unsafe to delete: {needed.size.with_noun("link", "links")}\n"
    expect listed(result.stdout, "Skip these, but don't delete them")
      == paths.map(path => shown_name(path))
    expect result.stdout.contains("\n{line}\n") == (needed.size > 0)
    expect result.stderr.ends_with(line) == (needed.size > 0)

    for link in plan {
      if not needed.has(link) { io.remove(system.any_path(library.link_path(link))) }
    }

    left = run_command(paths.map(path => "--skip {path} ").join("") + "lib")
    expect left.stdout.contains("\nExport: {total_words(after)}\n")
  })
}

test "a skipped link that's only spelled through saves nothing, and is unsafe" with scenarios {
  links = [("depot/current", "v2"), ("lib/atlas", "../depot/current")]
  with_library(Layout { books: [("depot/v2/book", 1000), ("lib/own", 5)], links }, () => {
    result = run_command("--skip depot/current lib")
    expect result.exit_code == 0 and result.stdout.starts_with("""
      Library: /here/lib
      Skipped: 1 link
      Export: 2 files, 1,005 bytes
      Each book once: 2 files, 1,005 bytes
      Unsafe to delete: 1 link


      """)
    expect listed(result.stdout, "Skip these, but don't delete them") == ["/here/depot/current"]
  })
}

test "a link that LIBRARY is spelled through is unsafe to delete too" with scenarios {
  with_library(two_books, () => {
    add_link("view", "lib")
    expect run_command("--skip view --print0 {each("view", "./view/fiction/..", "/here/view/")}")
      == CommandResult { stdout: "/here/view\0", stderr: one_unsafe }
  })
}

test "a link that only a cut-off or a broken one is spelled through may be deleted" with scenarios {
  with_library(two_books, () => {
    add_link("lib/up", "..")
    add_link("beside", "lib/up/lib/fiction")
    add_link("lib/lost", "up/nowhere")
    result = run_command("lib")
    expect result.exit_code == 1 and not (result.stdout + result.stderr).contains("Unsafe")
  })
}

test "every planned link is unsafe if a spelling can't be read" with scenarios {
  with_library(aliased_depot, () => {
    add_link("lib/c", "../depot")
    add_link("hop", "lib/a")
    repoint_link("lib/b", "../hop")
    makes_a_loop = each(false, true)
    operation = each(1..=50)
    (result, changed) = sim.pause_at_file_operation(
      operation,
      1m,
      () => run_command("--skip lib/a --skip lib/c lib"),
      _ => if makes_a_loop { repoint_link("hop", "hop") } else { io.remove("hop") },
    )

    expect operation < 50 or changed is none  // So every operation has had its turn.
    unsafe = listed(result.stdout, "Skip these, but don't delete them")
    if result.stderr.contains("so no planned link is known to be safe to delete\n") {
      expect result.exit_code == 2 and unsafe == ["a", "c"]
    } else {
      expect unsafe == if result.stdout.contains("b -> /here/depot") { ["a"] } else { [] }
    }
  })
}

test "a library with no links gets no warning, whatever lies beside it" with scenarios {
  books = [("lib/fiction/emma", 5), ("lib/history/rome", 3), ("depot/atlas", 10)]
  with_library(Layout { books }, () => {
    expect run_command("{each("", "--fit 8 ")}--print0 lib") == CommandResult {}
    expect run_command("--fit 7 --print0 lib")
      == CommandResult { exit_code: 4, stderr: "Can't fit 7 bytes\n" }
  })
}

test "a wrong command line is refused" with scenarios {
  with_library(two_books, () => {
    expect run_command("x")
      == CommandResult { exit_code: 2, stderr: "shelves: \"x\": no such file or folder\n" }
    for (command, named) in [("lib/fiction/emma", "emma"), ("--top 0 lib", "--top")] {
      result = run_command(command)
      expect result.exit_code == 2 and result.stdout == "" and result.stderr.contains(named)
    }

    expect run_command("").exit_code == 2
    expect run_command("--help").stdout.contains("usage")
  })
}

test "a reader that goes away ends the tool with 141" with scenarios {
  with_library(two_books, () => {
    process = start_command("lib")
    process.close_output()
    expect process.wait_for_exit(1m) == 141
  })
}
