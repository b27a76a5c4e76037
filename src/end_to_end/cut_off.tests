// What the suggestions cut off.
import server/scenarios { CommandResult, run_command }
import ../disk_samples { DiskSample, folders }
import ../main { Layout, with_library }
import ./model { cut_off_line, shown_name }
import ./output { listed, printed_links, table_rows, unreadable_warning }

test "the suggestions cut off nothing if some choice doesn't" with scenarios {
  links = [
    ("lib/a", "/here/z/x"),
    ("lib/b", "/here/w"),
    ("w/c", "/here/y"),
    ("z/x/d", "/here/y"),
    ("y/e", "/here/z"),
  ]

  with_library(Layout { books: [("z/book", 1000)], links }, () => {
    keep = each("", "--keep lib/a ", "--keep y/e ")
    expect run_command("{keep}lib").stdout.contains(
      "\nWithout 1 suggested link: 1 file, 1,000 bytes\nEach book once: 1 file, 1,000 bytes\n"
    )
    expect run_command("{keep}--print0 lib")
      == CommandResult { exit_code: 1, stdout: "/here/z/x/d\0" }
  })
}

test "what the suggestions have to cut off is counted and listed" with scenarios {
  links = [("lib/in", "/here/depot"), ("depot/back", "/here/lib")]
  with_library(Layout { books: [("depot/atlas", 100)], links }, () => {
    expect run_command("--print0 lib")
      == CommandResult { exit_code: 1, stdout: "/here/depot/back\0" }

    stdout = """
      Library: /here/lib
      Kept: 1 link
      Export: endless
      Without 1 suggested link: 0 files, 0 bytes
      Cut off by the suggestions: 1 shelf, 1 file, 100 bytes
      Trimmed to 10 bytes by 0 links: 0 files, 0 bytes
      Each book once: 0 files, 0 bytes

      Cycles:
        2 shelves lead to each other by:
          /here/depot/back -> .
          in -> /here/depot

      Suggested links to leave out:
        in -> /here/depot
          closes the cycle /here/depot > . > /here/depot

      Cut off:
        /here/depot

      Shelves:
          files  bytes  shelf
        endless      -  .
        endless      -  /here/depot

      """
    stderr = "Cut off by the suggestions: 1 shelf, 1 file, 100 bytes\n"
    command = "--keep depot/back --fit 10 lib"
    expect run_command(command) == CommandResult { exit_code: 1, stdout, stderr }
    expect run_command("{command} --print0")
      == CommandResult { exit_code: 1, stdout: "/here/lib/in\0", stderr }
  })
}

test "of two shelves that can't both be reached, one is cut off" with scenarios {
  links = [
    ("lib/a", "/here/x/in"),
    ("lib/b", "/here/y/in"),
    ("x/in/c", "/here/y"),
    ("y/in/d", "/here/x"),
  ]

  with_library(Layout { books: [("x/book", 200), ("y/book", 10)], links }, () => {
    result = run_command("lib")
    expect result.exit_code == 1 and result.stdout.starts_with("""
      Library: /here/lib
      Export: endless
      Without 1 suggested link: 1 file, 10 bytes
      Cut off by the suggestions: 1 shelf, 1 file, 200 bytes
      Each book once: 1 file, 10 bytes


      """)
    expect listed(result.stdout, "Cut off") == ["/here/x"]
    expect run_command("--print0 lib").stdout == "/here/y/in/d\0"
  })
}

test "all that's cut off is told, and marked if a lock may hide more" (sample: DiskSample)
    with scenarios {
  with_library(Layout {}, () => {
    // Keeping a link from the depot to the library costs the way into the depot.
    library = DiskSample {
      links: [(4, 0), (0, 4)] + sample.links.first_items(5),
      locked: sample.locked.filter(folder => folder != 4),
    }

    library.create()
    command = "--keep {library.link_path(0)} lib"
    before = library.walk(0)
    after = library.walk(0, printed_links(library, command))

    result = run_command(command)
    line = cut_off_line(library, before, after)
    expect line != "" and result.stdout.contains("\n{line}Each book once")
    expect result.stderr == line + if before.is_partial { unreadable_warning } else { "" }
    lost = before.entered.difference(after.entered).map(folder => shown_name(folders[folder]))
    expect listed(result.stdout, "Cut off")
      == table_rows(result.stdout, "Shelves").map(row => row[2]).filter(name => lost.has(name))
  })
}
