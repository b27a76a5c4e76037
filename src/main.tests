// These tests run the real main on a simulated machine.
import file_details
import system
import server/scenarios { CommandResult, run_command, start_command, write_file }

// Runs a test's commands beside a small library that has no links yet.
fn with_library(scene: fn()) {
  scenarios.run(main, autostart: false, () => {
    write_file("lib/fiction/emma", "x".repeat(1000))
    write_file("lib/history/rome", "x".repeat(200))
    scene()
  })
}

fn add_link(path: Str, target: Str) {
  file_details.make_symlink(system.any_path(target), system.any_path(path))
}

test "a library that ends has a total for each shelf" with scenarios {
  with_library(() => {
    write_file("depot/atlas", "x".repeat(30))
    add_link("lib/history/novels", "../fiction")
    add_link("lib/history/maps", "../../depot")
    add_link("lib/lost", "nowhere")
    stdout = """
      Library: /here/lib
      Export: 4 files, 2,230 bytes (2.2 KiB)

      Shelves:
        files  bytes  shelf
            4  2,230  .
            1  1,000  fiction
            3  1,230  history
            1     30  /here/depot

      Not counted:
        lost: a link to nothing

      """
    expect run_command("lib") == CommandResult { stdout }
  })
}

test "a shelf that reaches a cycle is endless" with scenarios {
  with_library(() => {
    add_link("lib/history/again", ".")
    stdout = """
      Library: /here/lib
      Export: endless
      Without 1 suggested link: 2 files, 1,200 bytes (1.2 KiB)

      Cycles:
        1 shelf leads to itself by:
          history/again -> history

      Suggested links to leave out:
        history/again -> history
          closes the cycle history > history

      Shelves:
          files  bytes  shelf
        endless      -  .
              1  1,000  fiction
        endless      -  history

      """
    expect run_command("lib") == CommandResult { exit_code: 1, stdout }
  })
}

test "a total that misses an unreadable folder is marked" with scenarios {
  with_library(() => {
    file_details.chmod("lib/history", 0)
    stdout = """
      Library: /here/lib
      Export: at least 1 file, 1,000 bytes

      Shelves:
        files   bytes  shelf
           1+  1,000+  .
            1   1,000  fiction
           0+      0+  history

      Not counted:
        history: couldn't be read (access is denied)

      """
    stderr = "shelves: part of the library couldn't be read, and may hold more books or cycles\n"
    expect run_command("lib") == CommandResult { exit_code: 2, stdout, stderr }
  })
}

test "a wrong command line is refused" with scenarios {
  with_library(() => {
    expect run_command("x")
      == CommandResult { exit_code: 2, stderr: "shelves: \"x\": no such file or folder\n" }
    expect run_command("lib/fiction/emma").exit_code == 2
    expect run_command("").exit_code == 2
    expect run_command("--help").stdout.contains("usage")
  })
}

test "a reader that goes away ends the tool with 141" with scenarios {
  with_library(() => {
    process = start_command("lib")
    process.close_output()
    expect process.wait_for_exit(1m) == 141
  })
}
