// These tests run the real main on a simulated machine.
import file_details
import system
import server/scenarios { CommandResult, run_command, start_command, write_file }

const unreadable_warning =
  "shelves: part of the library couldn't be read, and may hold more books or cycles\n"

// Runs a test's commands beside a small library that has no links yet.
fn with_library(scene: fn()) {
  scenarios.run(main, autostart: false, () => {
    write_file("lib/fiction/emma", "x".repeat(1000))
    write_file("lib/history/rome", "x".repeat(200))
    scene()
  })
}

fn add_link(path: Str, target: Str) {
  file_details.make_symlink(system.any_path(target), system.any_path(path))
}

test "a library that ends has a total for each shelf" with scenarios {
  with_library(() => {
    write_file("depot/atlas", "x".repeat(30))
    add_link("lib/history/novels", "../fiction")
    add_link("lib/history/maps", "../../depot")
    add_link("lib/lost", "nowhere")
    stdout = """
      Library: /here/lib
      Export: 4 files, 2,230 bytes (2.2 KiB)

      Links by the bulk they add:
        files  bytes  followed  link
            1  1,000         1  history/novels -> fiction
            1     30         1  history/maps -> /here/depot

      Shelves:
        files  bytes  shelf
            4  2,230  .
            1  1,000  fiction
            3  1,230  history
            1     30  /here/depot

      Not counted:
        lost: a link to nothing

      """
    expect run_command("lib") == CommandResult { stdout }
  })
}

test "a shelf that reaches a cycle is endless" with scenarios {
  with_library(() => {
    add_link("lib/history/again", ".")
    stdout = """
      Library: /here/lib
      Export: endless
      Without 1 suggested link: 2 files, 1,200 bytes (1.2 KiB)

      Cycles:
        1 shelf leads to itself by:
          history/again -> history

      Suggested links to leave out:
        history/again -> history
          closes the cycle history > history

      Shelves:
          files  bytes  shelf
        endless      -  .
              1  1,000  fiction
        endless      -  history

      """
    expect run_command("lib") == CommandResult { exit_code: 1, stdout }
  })
}

test "the links that remain are ranked, as many as --top says" with scenarios {
  with_library(() => {
    add_link("lib/classics", "history")
    add_link("lib/fiction/background", "../history")
    add_link("lib/fiction/sources", "../history")
    add_link("lib/history/novels", "../fiction")
    add_link("lib/history/novel", "../fiction/emma")
    stdout = """
      Library: /here/lib
      Export: endless
      Without 1 suggested link: 9 files, 5,800 bytes (5.7 KiB)

      Cycles:
        2 shelves lead to each other by:
          fiction/background -> history
          fiction/sources -> history
          history/novels -> fiction

      Suggested links to leave out:
        history/novels -> fiction
          closes the cycle fiction > history > fiction

      Remaining links by the bulk they add:
        files  bytes  followed  link
            4  4,000         4  history/novel -> fiction/emma
            2  1,200         1  classics -> history
        and 2 more (see --top)

      Shelves:
          files  bytes  shelf
        endless      -  .
        endless      -  fiction
        endless      -  history

      """
    expect run_command("lib --top 2") == CommandResult { exit_code: 1, stdout }
    expect run_command("lib --top {Int.max_value()}") == run_command("lib --top 4")
  })
}

test "a total that misses an unreadable folder is marked" with scenarios {
  with_library(() => {
    add_link("lib/old", "history")
    file_details.chmod("lib/history", 0)
    stdout = """
      Library: /here/lib
      Export: at least 1 file, 1,000 bytes

      Links by the bulk they add:
        files  bytes  followed  link
           0+     0+        1+  old -> history

      Shelves:
        files   bytes  shelf
           1+  1,000+  .
            1   1,000  fiction
           0+      0+  history

      Not counted:
        history: couldn't be read (access is denied)

      """
    expect run_command("lib") == CommandResult { exit_code: 2, stdout, stderr: unreadable_warning }
  })
}

test "a link's numbers are marked if an unreadable folder may lead to it" with scenarios {
  scenarios.run(main, autostart: false, () => {
    write_file("lib/b/book", "12345")
    io.make_folders("lib/a")
    io.make_folders("lib/locked")
    add_link("lib/a/l", "../b")
    add_link("lib/locked/x", "../a")
    expect run_command("lib").stdout.contains("   2     10         2  a/l -> b\n")

    file_details.chmod("lib/locked", 0)
    expect run_command("lib").stdout.contains("  1+     5+        1+  a/l -> b\n")
  })
}

test "a tangle's size is marked if an unreadable folder may be part of it" with scenarios {
  with_library(() => {
    write_file("lib/history/locked/book", "x")
    add_link("lib/history/locked/up", "..")
    add_link("lib/history/again", ".")
    add_link("lib/fiction/again", ".")
    expect run_command("lib").stdout.contains("  2 shelves lead to each other by:\n    history/")

    file_details.chmod("lib/history/locked", 0)
    stdout = run_command("lib").stdout
    expect stdout.contains("  at least 1 shelf leads to itself by:\n    history/again")
    expect stdout.contains("\n  1 shelf leads to itself by:\n    fiction/again")
  })
}

test "--print0 lists just the suggested links, with their names unchanged" with scenarios {
  with_library(() => {
    add_link("lib/history/novels", "../fiction")
    expect run_command("lib --print0") == CommandResult {}

    add_link("lib/history/two\nlines", "..")
    add_link("lib/fiction/up", "..")
    stdout = "/here/lib/fiction/up\0/here/lib/history/two\nlines\0"
    expect run_command("lib --print0") == CommandResult { exit_code: 1, stdout }
  })
}

test "a wrong command line is refused" with scenarios {
  with_library(() => {
    expect run_command("x")
      == CommandResult { exit_code: 2, stderr: "shelves: \"x\": no such file or folder\n" }
    expect run_command("lib/fiction/emma").exit_code == 2
    expect run_command("lib --top 0").exit_code == 2
    expect run_command("").exit_code == 2
    expect run_command("--help").stdout.contains("usage")
  })
}

test "a reader that goes away ends the tool with 141" with scenarios {
  with_library(() => {
    process = start_command("lib")
    process.close_output()
    expect process.wait_for_exit(1m) == 141
  })
}
