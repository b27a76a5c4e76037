// How the report marks what a locked folder may hide.
import file_details
import server/scenarios { CommandResult, run_command, write_file }
import ../disk_samples { DiskSample, add_link }
import ../main { Layout, two_books, with_library }
import ./model { cut_off_line, link_row, shelf_row, total_words }
import ./output { printed_links, table_rows, unreadable_warning }

test "a total that misses an unreadable folder is marked" with scenarios {
  with_library(two_books, () => {
    add_link("lib/old", "history")
    file_details.chmod("lib/history", 0)
    stdout = """
      Library: /here/lib
      Export: at least 1 file, 1,000 bytes
      Each book once: at least 1 file, 1,000 bytes

      Links by the bulk they add:
        files  bytes  followed  link
           0+     0+        1+  old -> history

      Shelves:
        files   bytes  shelf
           1+  1,000+  .
            1   1,000  fiction
           0+      0+  history

      Not counted:
        history: couldn't be read (access is denied)

      """
    expect run_command("lib") == CommandResult { exit_code: 2, stdout, stderr: unreadable_warning }
  })
}

test "a link's numbers are marked if an unreadable folder may lead to it" with scenarios {
  links = [("lib/a/l", "../b"), ("lib/locked/x", "../a")]
  with_library(Layout { books: [("lib/b/book", 5)], links }, () => {
    expect run_command("lib").stdout.contains("   2     10         2  a/l -> b\n")

    file_details.chmod("lib/locked", 0)
    expect run_command("lib").stdout.contains("  1+     5+        1+  a/l -> b\n")
  })
}

test "a tangle's size is marked if an unreadable folder may be part of it" with scenarios {
  with_library(two_books, () => {
    write_file("lib/history/locked/book", "x")
    add_link("lib/history/locked/up", "..")
    add_link("lib/history/again", ".")
    add_link("lib/fiction/again", ".")
    expect run_command("lib").stdout.contains("  2 shelves lead to each other by:\n    history/")

    file_details.chmod("lib/history/locked", 0)
    stdout = run_command("lib").stdout
    expect stdout.contains("  at least 1 shelf leads to itself by:\n    history/again")
    expect stdout.contains("\n  1 shelf leads to itself by:\n    fiction/again")
  })
}

test "a library that's both endless and partly unreadable exits with 2" with scenarios {
  with_library(two_books, () => {
    add_link("lib/fiction/again", ".")
    file_details.chmod("lib/history", 0)
    result = run_command("lib")
    expect result.exit_code == 2 and result.stderr == unreadable_warning
    expect result.stdout.contains(
      "Export: endless\nWithout 1 suggested link: at least 1 file, 1,000 bytes\n"
    )

    stdout = "/here/lib/fiction/again\0"
    expect run_command("lib --print0")
      == CommandResult { exit_code: 2, stdout, stderr: unreadable_warning }
  })
}

test "what only a suggested link leads to doesn't mark the export without it" with scenarios {
  with_library(two_books, () => {
    write_file("private/diary", "x")
    add_link("lib/up", "..")
    add_link("lib/old", "history")
    file_details.chmod("private", 0)
    result = run_command("lib")
    expect result.exit_code == 2
    expect result.stdout.contains("Without 1 suggested link: 3 files, 1,400 bytes")
    expect result.stdout.contains("Each book once: 2 files, 1,200 bytes")
    expect result.stdout.contains("   1    200         1  old -> history\n")
  })
}

// Each row has to be what this user can see. And if it has no mark, it has to be just what a user
// who can read everything would see.
fn check_report(sample: DiskSample) {
  unlocked = DiskSample { ..sample, locked: [] }
  result = run_command("lib")
  walk = sample.walk(0)
  suggested = printed_links(sample, "lib")
  after = sample.walk(0, suggested)
  cut_off = cut_off_line(sample, walk, after)
  expect result.exit_code == if walk.is_partial { 2 } else if walk.is_endless { 1 } else { 0 }
  expect result.stderr == cut_off + if walk.is_partial { unreadable_warning } else { "" }
  expect result.stdout.contains("couldn't be read") == walk.is_partial
  expect result.stdout.contains("\nExport: {total_words(walk)}")

  shelves = table_rows(result.stdout, "Shelves")
  expect shelves.sorted() == walk.entered.map(folder => shelf_row(sample, folder)).sorted()
  for folder in walk.entered {
    row = shelf_row(sample, folder)
    expect row[0].ends_with("+") or row == shelf_row(unlocked, folder)
  }

  for folder in walk.entered { expect not sample.walk(folder, suggested).is_endless }
  without = "Without {suggested.size.with_noun("suggested link", "suggested links")}"
  expect result.stdout.contains("\n{without}: {total_words(after)}") == walk.is_endless
  expect after.is_partial or total_words(after) == total_words(unlocked.walk(0, suggested))
  expect result.stdout.contains("\n{cut_off}Each book once: {total_words(sample.once(after))}\n\n")

  links = Set.of(after.followed)
  ranked = table_rows(result.stdout, "by the bulk they add")
  expect ranked.sorted() == links.map(link => link_row(sample, link, suggested)).sorted()
  for link in links {
    row = link_row(sample, link, suggested)
    expect row[0].ends_with("+") or row == link_row(unlocked, link, suggested)
  }
}

test "a report is right, and marks all that a lock may hide" (sample: DiskSample) with scenarios {
  with_library(Layout {}, () => {
    sample.create()
    check_report(sample)
  })
}
