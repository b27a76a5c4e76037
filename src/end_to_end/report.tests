// The totals, cycles, suggestions and ranking of a library that can all be read.
import file_details
import io
import system
import server/scenarios { CommandResult, run_command, write_file }
import ../disk_samples { add_link }
import ../main { two_books, with_library }

test "a library that ends has a total for each shelf" with scenarios {
  with_library(two_books, () => {
    write_file("depot/atlas", "x".repeat(30))
    add_link("lib/history/novels", "../fiction")
    add_link("lib/history/maps", "../../depot")
    add_link("lib/lost", "nowhere")
    stdout = """
      Library: /here/lib
      Broken: 1 link
      Export: 4 files, 2,230 bytes (2.2 KiB)
      Each book once: 3 files, 1,230 bytes (1.2 KiB)

      Links by the bulk they add:
        files  bytes  followed  link
            1  1,000         1  history/novels -> fiction
            1     30         1  history/maps -> /here/depot

      Shelves:
        files  bytes  shelf
            4  2,230  .
            1  1,000  fiction
            3  1,230  history
            1     30  /here/depot

      Not counted:
        lost: a link to nothing

      """
    expect run_command("lib") == CommandResult { stdout, stderr: "Broken: 1 link\n" }
  })
}

test "a book counts once by its real path, even if only links lead to it" with scenarios {
  with_library(two_books, () => {
    write_file("depot/atlas", "x".repeat(30))
    write_file("depot/index", "x".repeat(4))
    add_link("lib/atlas", "../depot/atlas")
    add_link("lib/maps", "atlas")
    add_link("lib/novel", "fiction/emma")
    expect run_command("lib").stdout.contains("Each book once: 3 files, 1,230 bytes")

    add_link("lib/store", "../depot")
    file_details.make_hard_link("lib/history/rome", "lib/roma")
    expect run_command("lib").stdout.contains("Each book once: 5 files, 1,434 bytes")
  })
}

test "a shelf that reaches a cycle is endless" with scenarios {
  with_library(two_books, () => {
    add_link("lib/history/again", ".")
    stdout = """
      Library: /here/lib
      Export: endless
      Without 1 suggested link: 2 files, 1,200 bytes (1.2 KiB)
      Each book once: 2 files, 1,200 bytes (1.2 KiB)

      Cycles:
        1 shelf leads to itself by:
          history/again -> history

      Suggested links to leave out:
        history/again -> history
          closes the cycle history > history

      Shelves:
          files  bytes  shelf
        endless      -  .
              1  1,000  fiction
        endless      -  history

      """
    expect run_command("lib") == CommandResult { exit_code: 1, stdout }
  })
}

test "every cycle that's shown gets a suggestion, even one outside the library" with scenarios {
  with_library(two_books, () => {
    io.make_folders("other")
    add_link("other/self", ".")
    add_link("lib/up", "..")
    expect run_command("lib").stdout.contains("""
      Suggested links to leave out:
        up -> /here
          closes the cycle /here > . > /here
        /here/other/self -> /here/other
          closes the cycle /here/other > /here/other

      """)
  })
}

test "a cycle of over 20 shelves is shown by its two ends" with scenarios {
  with_library(two_books, () => {
    (size, rest) = each(
      (20, "11 > 12 > 13 > 14 > 15 > 16 > 17 > 18 > 19 > 20"),
      (21, "(1 more) > 12 > 13 > 14 > 15 > 16 > 17 > 18 > 19 > 20 > 21"),
      (25, "(5 more) > 16 > 17 > 18 > 19 > 20 > 21 > 22 > 23 > 24 > 25"),
    )

    for shelf in 1..=size { io.make_folders(system.any_path("depot/{shelf}")) }
    for shelf in 1..=size { add_link("depot/{shelf}/next", "../{shelf % size + 1}") }
    add_link("lib/ring", "../depot/1")

    expect run_command("lib").stdout
      .replace("/here/depot/", "")
      .contains("closes the cycle 1 > 2 > 3 > 4 > 5 > 6 > 7 > 8 > 9 > 10 > {rest} > 1\n")
  })
}

test "the links that remain are ranked, as many as --top says" with scenarios {
  with_library(two_books, () => {
    add_link("lib/classics", "history")
    add_link("lib/fiction/background", "../history")
    add_link("lib/fiction/sources", "../history")
    add_link("lib/history/novels", "../fiction")
    add_link("lib/history/novel", "../fiction/emma")
    stdout = """
      Library: /here/lib
      Export: endless
      Without 1 suggested link: 9 files, 5,800 bytes (5.7 KiB)
      Each book once: 2 files, 1,200 bytes (1.2 KiB)

      Cycles:
        2 shelves lead to each other by:
          fiction/background -> history
          fiction/sources -> history
          history/novels -> fiction

      Suggested links to leave out:
        history/novels -> fiction
          closes the cycle fiction > history > fiction

      Remaining links by the bulk they add:
        files  bytes  followed  link
            4  4,000         4  history/novel -> fiction/emma
            2  1,200         1  classics -> history
        and 2 more (see --top)

      Shelves:
          files  bytes  shelf
        endless      -  .
        endless      -  fiction
        endless      -  history

      """
    expect run_command("lib --top 2") == CommandResult { exit_code: 1, stdout }
    expect run_command("lib --top {Int.max_value()}") == run_command("lib --top 4")
  })
}

test "--print0 lists just the suggested links, with their names unchanged" with scenarios {
  with_library(two_books, () => {
    add_link("lib/history/novels", "../fiction")
    expect run_command("lib --print0") == CommandResult {}

    add_link("lib/history/two\nlines", "..")
    add_link("lib/fiction/up", "..")
    stdout = "/here/lib/fiction/up\0/here/lib/history/two\nlines\0"
    expect run_command("lib --print0") == CommandResult { exit_code: 1, stdout }
  })
}
