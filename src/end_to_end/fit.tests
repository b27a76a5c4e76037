// `--fit`, with no link kept.
import file_details
import server/scenarios { CommandResult, run_command, write_file }
import ../disk_samples { DiskSample, add_link }
import ../main { Layout, linked_depot, readme_library, two_books, with_library }
import ./model { link_row, total_words }
import ./output { listed, printed_links, table_rows, unreadable_warning }

fn trimmed_row(sample: DiskSample, link: Int, plan: [Int]) -> List<Text> {
  link_row(sample, link, plan.filter(other => other != link))
}

test "one link is trimmed if that's enough" with scenarios {
  with_library(readme_library, () => {
    stdout = """
      Library: /here/lib
      Export: endless
      Without 1 suggested link: 7 files, 4,600 bytes (4.5 KiB)
      Trimmed to 2,000 bytes by 1 link: 4 files, 1,600 bytes (1.6 KiB)
      Each book once: 2 files, 1,200 bytes (1.2 KiB)

      Cycles:
        2 shelves lead to each other by:
          fiction/background -> history
          fiction/sources -> history
          history/see-also -> fiction

      Suggested links to leave out:
        history/see-also -> fiction
          closes the cycle fiction > history > fiction

      Links to trim:
        files  bytes  followed  link
            3  3,000         3  history/novel -> fiction/emma

      Remaining links by the bulk they add:
        files  bytes  followed  link
            1    200         1  fiction/background -> history
            1    200         1  fiction/sources -> history

      Shelves:
          files  bytes  shelf
        endless      -  .
        endless      -  fiction
        endless      -  history

      """
    expect run_command("--fit 2000 lib") == CommandResult { exit_code: 1, stdout }
  })
}

test "every trimmed link is listed, and the plan yields the promised total" with scenarios {
  with_library(readme_library, () => {
    stdout = run_command("--fit 1200 --top 1 lib").stdout
    expect stdout.contains("\nTrimmed to 1,200 bytes by 3 links: 2 files, 1,200 bytes (1.2 KiB)\n")
    expect stdout.contains("""
      Links to trim:
        files  bytes  followed  link
            1  1,000         1  history/novel -> fiction/emma
            1    200         1  fiction/background -> history
            1    200         1  fiction/sources -> history

      Shelves:
      """)

    plan = ["fiction/background", "fiction/sources", "history/novel", "history/see-also"]
      .map(link => "/here/lib/{link}\0")
      .join("")
    skip = each("", "--skip lib/history/novel ")
    expect run_command("{skip}--fit 1200 --print0 lib")
      == CommandResult { exit_code: 1, stdout: plan }

    again = run_command("--skip-from - lib", input: plan)
    expect again.exit_code == 0
    expect again.stdout.contains("\nSkipped: 4 links\nExport: 2 files, 1,200 bytes (1.2 KiB)\n")
  })
}

test "nothing is trimmed if each book once is too large" with scenarios {
  with_library(readme_library, () => {
    stderr = "Can't fit 1,199 bytes\n"
    stdout = run_command("lib").stdout.replace("Each book once", "{stderr}Each book once")
    expect run_command("--fit 1199 lib") == CommandResult { exit_code: 4, stdout, stderr }
    expect run_command("--fit 1199 --skip lib/history/novel --print0 lib")
      == CommandResult { exit_code: 4, stderr }
  })
}

test "a way to each outside book stays" with scenarios {
  with_library(linked_depot, () => {
    expect run_command("--fit 110 two").stdout.contains("""
      Export: 5 files, 320 bytes
      Trimmed to 110 bytes by 2 links: 2 files, 110 bytes
      Each book once: 2 files, 110 bytes
      """)
    expect run_command("--fit 110 --print0 two")
      == CommandResult { exit_code: 1, stdout: "/here/two/a\0/here/two/c\0" }
    expect run_command("--fit 100 two").exit_code == 4
  })
}

test "a link stays if its book's own folder can't be listed, or isn't reached" with scenarios {
  with_library(Layout { books: [("lib/closed/diary", 10), ("atlas", 200)] }, () => {
    add_link("lib/up", "..")
    for name in ["a", "b"] { add_link("lib/{name}", "closed/diary") }
    for name in ["c", "d"] { add_link("lib/{name}", "../atlas") }
    file_details.chmod("lib/closed", 0o100)

    expect run_command("--fit 210 lib").stdout.contains("by 2 links: at least 2 files, 210 bytes")
    expect run_command("--fit 210 --print0 lib").stdout
      == "/here/lib/a\0/here/lib/c\0/here/lib/up\0"
  })
}

test "exactly SIZE fits, and a SIZE may be of any length" with scenarios {
  with_library(Layout { books: [("lib/fiction/emma", 1000), ("lib/history/rome", 24)] }, () => {
    expect run_command("--fit 1K --print0 lib") == CommandResult {}
    expect run_command("--fit 123456789012345678901234567890T --print0 lib") == CommandResult {}
    expect run_command("--fit 1023 --print0 lib")
      == CommandResult { exit_code: 4, stderr: "Can't fit 1,023 bytes\n" }

    line = "Trimmed to 1,024 bytes by 0 links: 2 files, 1,024 bytes (1.0 KiB)\n"
    stdout = run_command("lib").stdout.replace("Each book once", "{line}Each book once")
    expect run_command("--fit 1K lib") == CommandResult { stdout }

    wrong = run_command("--fit 1.5G lib")
    expect wrong.exit_code == 2 and wrong.stdout == "" and wrong.stderr.contains("--fit")
  })
}

test "SIZE covers hidden books, and only those in LIBRARY" with scenarios {
  with_library(Layout { books: [("lib/fiction/emma", 5), ("lib/.index", 1)] }, () => {
    expect run_command("--fit 5 --print0 lib")
      == CommandResult { exit_code: 4, stderr: "Can't fit 5 bytes\n" }
    expect run_command("--fit 1 --print0 lib")
      == CommandResult { exit_code: 4, stderr: "Can't fit 1 byte\n" }

    write_file("lib/history/rome", "123")
    expect run_command("--fit 005 --print0 lib/fiction/") == CommandResult {}
  })
}

test "an empty book fits in no bytes" with scenarios {
  with_library(Layout { books: [("lib/fiction/blank", 0)] }, () => {
    expect run_command("--fit 0 --print0 lib") == CommandResult {}
  })
}

test "a trimmed export that reaches something unreadable may not fit" with scenarios {
  with_library(two_books, () => {
    add_link("lib/novels", "fiction")
    file_details.chmod("lib/history", 0)
    result = run_command("--fit 1000 lib")
    expect result.exit_code == 2 and result.stderr == unreadable_warning
    expect result.stdout.contains("""
      Trimmed to 1,000 bytes by 1 link: at least 1 file, 1,000 bytes, so it may not fit
      Each book once: at least 1 file, 1,000 bytes

      Links to trim:
        files   bytes  followed  link
           1+  1,000+        1+  novels -> fiction

      """)
    expect run_command("--fit 999 --print0 lib")
      == CommandResult { exit_code: 2, stderr: "Can't fit 999 bytes\n{unreadable_warning}" }
  })
}

test "a trimmed report is right, and marks all that a lock may hide" (sample: DiskSample, spare: u8)
    with scenarios {
  with_library(Layout {}, () => {
    sample.create()
    suggested = printed_links(sample, "lib")
    before = sample.walk(0, suggested)
    size = sample.once(before).bytes + spare % 16
    plan = printed_links(sample, "lib --fit {size}")
    trimmed = plan.filter(link => not suggested.has(link))
    after = sample.walk(0, plan)
    expect after.bytes <= size and after.entered == before.entered

    stdout = run_command("lib --fit {size}").stdout
    doubt = if after.is_partial { ", so it may not fit" } else { "" }
    expect stdout.contains(
      " by {trimmed.size.with_noun("link", "links")}: {total_words(after)}{doubt}\n"
    )
    expect table_rows(stdout, "Links to trim").sorted()
      == trimmed.map(link => trimmed_row(sample, link, plan)).sorted()
    expect table_rows(stdout, "by the bulk they add").sorted()
      == Set.of(after.followed).map(link => link_row(sample, link, plan)).sorted()
    expect table_rows(stdout, "Shelves") == table_rows(run_command("lib").stdout, "Shelves")
  })
}
