// `--skip` and `--skip-from`.
import file_details
import io
import system
import server/scenarios { CommandResult, run_command, write_file }
import ../disk_samples { DiskSample, add_link }
import ../main { Layout, readme_library, two_books, with_library }

test "the whole report is for an export without the skipped links" with scenarios {
  with_library(readme_library, () => {
    stdout = """
      Library: /here/lib
      Skipped: 2 links
      Export: 4 files, 3,200 bytes (3.1 KiB)
      Each book once: 2 files, 1,200 bytes (1.2 KiB)

      Links by the bulk they add:
        files  bytes  followed  link
            1  1,000         1  history/novel -> fiction/emma
            1  1,000         1  history/see-also -> fiction

      Shelves:
        files  bytes  shelf
            4  3,200  .
            1  1,000  fiction
            3  2,200  history

      """
    twice = "--skip lib/fiction/background --skip lib/history/see-also/background"
    expect run_command("{twice} --skip lib/fiction/sources/ lib") == CommandResult { stdout }
  })
}

test "a link to skip may be named by any path that leads to it" with scenarios {
  with_library(readme_library, () => {
    add_link("alias", "lib/history")
    name = each(
      "/here/lib/history/see-also",
      "./lib//history/./see-also//",
      "alias/see-also/",
      "alias/../history/see-also",
      "lib/history/see-also/sources/see-also",
    )

    expect run_command("--print0 --skip {name} lib")
      == CommandResult { stdout: "/here/lib/history/see-also\0" }
  })
}

test "what only a skipped link leads to isn't read, but may be passed through" with scenarios {
  with_library(two_books, () => {
    write_file("depot/atlas", "x".repeat(30))
    write_file("depot/private/diary", "x")
    file_details.chmod("depot/private", 0)
    add_link("lib/store", "../depot")
    add_link("lib/atlas", "store/atlas")
    add_link("lib/diary", "store/private/diary")
    add_link("lib/lost", "nowhere")

    result = run_command("--skip lib/store --skip lib/diary --skip lib/lost lib")
    expect result.exit_code == 0 and not result.stdout.contains("Not counted")
    expect result.stdout.contains("\nSkipped: 3 links\nExport: 3 files, 1,230 bytes")
  })
}

test "a skipped link is counted and printed even if it isn't met" with scenarios {
  with_library(two_books, () => {
    add_link("view", "lib")
    add_link("lib/up", ".")
    expect run_command("--skip view view").stdout.contains("\nSkipped: 1 link\nExport: endless\n")
    expect run_command("--skip view --print0 lib")
      == CommandResult { exit_code: 1, stdout: "/here/lib/up\0/here/view\0" }
  })
}

test "a name that isn't a link can't be skipped" with scenarios {
  with_library(readme_library, () => {
    name = each(
      "lib/fiction",
      "lib/fiction/emma",
      "lib/fiction/sources/.",
      "lib/fiction/sources/..",
      "no/such",
      "/",
    )

    stderr = "shelves: can't skip \"{name}\": it isn't a symbolic link\n"
    expect run_command("--skip lib/history/novel --skip {name} lib")
      == CommandResult { exit_code: 2, stderr }
  })
}

test "a link that can't be looked up can't be skipped" with scenarios {
  with_library(readme_library, () => {
    file_details.chmod("lib/history", 0)
    stderr = "shelves: can't skip \"lib/history/novel\": access is denied\n"
    expect run_command("--skip lib/history/novel lib") == CommandResult { exit_code: 2, stderr }
    expect run_command("--skip lib/fiction/emma/x lib") == CommandResult {
      exit_code: 2,
      stderr: "shelves: can't skip \"lib/fiction/emma/x\": it isn't a folder\n",
    }
  })
}

test "skipping links gives the report that deleting them would" (sample: DiskSample)
    with scenarios {
  with_library(Layout {}, () => {
    DiskSample { ..sample, locked: [] }.create()
    paths = List.filled_by(sample.links.size / 2, half => sample.link_path(2 * half))
    skipping = run_command(paths.map(path => "--skip {path} ").join("") + "lib")

    for path in paths { io.remove(system.any_path(path)) }
    stdout = skipping.stdout.replace("Skipped: {paths.size.with_noun("link", "links")}\n", "")
    expect CommandResult { ..skipping, stdout } == run_command("lib")
  })
}

test "--skip-from reads what --print0 writes, from files or standard input" with scenarios {
  with_library(readme_library, () => {
    add_link("lib/two\nlines", ".")
    plan = run_command("--print0 lib").stdout
    write_file("plan", plan)
    write_file("first", "lib/two\nlines")
    write_file("second", "lib/history/see-also/\0")

    command = each(
      "--skip-from -",
      "--skip-from plan",
      "--skip-from first --skip-from second",
      "--skip-from - --skip-from - --skip lib/history/see-also",
    )

    result = run_command("{command} lib", input: plan)
    expect result.exit_code == 0
    expect result.stdout.contains("\nSkipped: 2 links\nExport: 7 files, 4,600 bytes (4.5 KiB)\n")
    expect run_command("{command} --print0 lib", input: plan) == CommandResult { stdout: plan }
  })
}

test "an empty list for --skip-from skips nothing" with scenarios {
  with_library(readme_library, () => {
    expect run_command("--skip-from - lib", input: "") == run_command("lib")
    expect run_command("--skip-from - --print0 lib", input: "") == run_command("--print0 lib")
  })
}

test "a list to skip is refused if it can't be read or names no link" with scenarios {
  with_library(readme_library, () => {
    (file, input, problem) = each(
      ("plan", "", `"plan": no such file or folder`),
      ("-", "lib/fiction/emma\0", `can't skip "lib/fiction/emma": it isn't a symbolic link`),
      ("-", "lib/history/novel\0\0", `can't skip "": it isn't a symbolic link`),
    )

    expect run_command("--skip-from {file} lib", input: input)
      == CommandResult { exit_code: 2, stderr: "shelves: {problem}\n" }
  })
}
