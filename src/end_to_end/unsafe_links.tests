// Which planned links are unsafe to delete.
import io
import sim
import system
import server/scenarios { CommandResult, run_command }
import ../disk_samples { DiskSample, add_link, repoint_link }
import ../main { Layout, aliased_depot, two_books, with_library }
import ./model { shown_name, total_words }
import ./output { listed, printed_links }

const one_unsafe = "Unsafe to delete: 1 link\n"

test "a planned link is unsafe to delete if one that stays is spelled through it" with scenarios {
  with_library(aliased_depot, () => {
    stdout = """
      Library: /here/lib
      Kept: 1 link
      Export: 2 files, 200 bytes
      Trimmed to 100 bytes by 1 link: 1 file, 100 bytes
      Each book once: 1 file, 100 bytes
      Unsafe to delete: 1 link

      Links to trim:
        files  bytes  followed  link
            1    100         1  a -> /here/depot

      Skip these, but don't delete them:
        a

      Remaining links by the bulk they add:
        files  bytes  followed  link
            1    100         1  b -> /here/depot

      Shelves:
        files  bytes  shelf
            2    200  .
            1    100  /here/depot

      """
    expect run_command("--keep lib/b --fit 100 lib")
      == CommandResult { exit_code: 1, stdout, stderr: one_unsafe }
    expect run_command("--keep lib/b --fit 100 --print0 lib")
      == CommandResult { exit_code: 1, stdout: "/here/lib/a\0", stderr: one_unsafe }

    skipping = run_command("--skip lib/a lib")
    expect skipping.exit_code == 0 and skipping.stderr == one_unsafe
    expect listed(skipping.stdout, "Skip these, but don't delete them") == ["a"]

    expect run_command("--keep lib/a --fit 100 --print0 lib")
      == CommandResult { exit_code: 1, stdout: "/here/lib/b\0" }
    expect run_command("--skip lib/a --skip lib/b --print0 lib")
      == CommandResult { stdout: "/here/lib/a\0/here/lib/b\0" }
  })
}

test "a skipped link that's only spelled through saves nothing, and is unsafe" with scenarios {
  links = [("depot/current", "v2"), ("lib/atlas", "../depot/current")]
  with_library(Layout { books: [("depot/v2/book", 1000), ("lib/own", 5)], links }, () => {
    result = run_command("--skip depot/current lib")
    expect result.exit_code == 0 and result.stdout.starts_with("""
      Library: /here/lib
      Skipped: 1 link
      Export: 2 files, 1,005 bytes
      Each book once: 2 files, 1,005 bytes
      Unsafe to delete: 1 link


      """)
    expect listed(result.stdout, "Skip these, but don't delete them") == ["/here/depot/current"]
  })
}

test "a link that LIBRARY is spelled through is unsafe to delete too" with scenarios {
  with_library(two_books, () => {
    add_link("view", "lib")
    expect run_command("--skip view --print0 {each("view", "./view/fiction/..", "/here/view/")}")
      == CommandResult { stdout: "/here/view\0", stderr: one_unsafe }
  })
}

test "a link that only a cut-off or a broken one is spelled through may be deleted" with scenarios {
  with_library(two_books, () => {
    add_link("lib/up", "..")
    add_link("beside", "lib/up/lib/fiction")
    add_link("lib/lost", "up/nowhere")
    result = run_command("lib")
    expect result.exit_code == 1 and not (result.stdout + result.stderr).contains("Unsafe")
  })
}

test "just the planned links that the export needs are unsafe, and the others may be deleted" (
  sample: DiskSample,
  spellings: [u8; 7],
  spare: u8,
) with scenarios {
  with_library(Layout {}, () => {
    library = DiskSample { ..sample, locked: [] }
    library.create()
    through = library.respell(spellings)
    skip = if library.links.size > 0 and spare >= 4 { "--skip {library.link_path(0)} " } else { "" }
    before = library.walk(0, printed_links(library, "{skip}lib"))
    command = "{skip}--fit {library.once(before).bytes + spare % 16} lib"
    plan = printed_links(library, command)
    after = library.walk(0, plan)
    needed = plan.filter(link => after.followed.any(staying => through[staying].has(link)))

    result = run_command(command)
    paths = needed.map(link => library.link_path(link)).sorted()
    line = "Unsafe to delete: {needed.size.with_noun("link", "links")}\n"
    expect listed(result.stdout, "Skip these, but don't delete them")
      == paths.map(path => shown_name(path))
    expect result.stdout.contains("\n{line}\n") == (needed.size > 0)
    expect result.stderr.ends_with(line) == (needed.size > 0)

    for link in plan {
      if not needed.has(link) { io.remove(system.any_path(library.link_path(link))) }
    }

    left = run_command(paths.map(path => "--skip {path} ").join("") + "lib")
    expect left.stdout.contains("\nExport: {total_words(after)}\n")
  })
}

test "every planned link is unsafe if a spelling can't be read" with scenarios {
  with_library(aliased_depot, () => {
    add_link("lib/c", "../depot")
    add_link("hop", "lib/a")
    repoint_link("lib/b", "../hop")
    makes_a_loop = each(false, true)
    operation = each(1..=50)
    (result, changed) = sim.pause_at_file_operation(
      operation,
      1m,
      () => run_command("--skip lib/a --skip lib/c lib"),
      _ => if makes_a_loop { repoint_link("hop", "hop") } else { io.remove("hop") },
    )

    expect operation < 50 or changed is none  // So every operation has had its turn.
    unsafe = listed(result.stdout, "Skip these, but don't delete them")
    if result.stderr.contains("so no planned link is known to be safe to delete\n") {
      expect result.exit_code == 2 and unsafe == ["a", "c"]
    } else {
      expect unsafe == if result.stdout.contains("b -> /here/depot") { ["a"] } else { [] }
    }
  })
}
