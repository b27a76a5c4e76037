// `--keep`, and what it does to the suggestions and to trimming.
import file_details
import io
import server/scenarios { CommandResult, run_command }
import ../disk_samples { DiskSample, add_link }
import ../main { Layout, linked_depot, readme_library, two_books, with_library }
import ./model { total_words }
import ./output { printed_links, unreadable_warning }

const keep_novel = "--skip lib/history/see-also --keep lib/history/novel"

test "other links are suggested in place of a kept one, which is still ranked" with scenarios {
  with_library(readme_library, () => {
    stdout = """
      Library: /here/lib
      Kept: 1 link
      Export: endless
      Without 2 suggested links: 4 files, 3,200 bytes (3.1 KiB)
      Each book once: 2 files, 1,200 bytes (1.2 KiB)

      Cycles:
        2 shelves lead to each other by:
          fiction/background -> history
          fiction/sources -> history
          history/see-also -> fiction

      Suggested links to leave out:
        fiction/background -> history
          closes the cycle history > fiction > history
        fiction/sources -> history
          closes the cycle history > fiction > history

      Remaining links by the bulk they add:
        files  bytes  followed  link
            1  1,000         1  history/novel -> fiction/emma
            1  1,000         1  history/see-also -> fiction

      Shelves:
          files  bytes  shelf
        endless      -  .
        endless      -  fiction
        endless      -  history

      """
    twice = "--keep lib/history/see-also --keep lib/fiction/sources/see-also/"
    expect run_command("{twice} lib") == CommandResult { exit_code: 1, stdout }
  })
}

test "a kept link is counted even if it's broken or isn't met" with scenarios {
  with_library(two_books, () => {
    add_link("view", "lib")
    add_link("lib/lost", "nowhere")
    stdout = run_command("lib").stdout.replace("Broken:", "Kept: 2 links\nBroken:")
    expect run_command("--keep view --keep lib/lost lib")
      == CommandResult { stdout, stderr: "Broken: 1 link\n" }
  })
}

test "a name that isn't a link can't be kept" with scenarios {
  with_library(two_books, () => {
    name = each("lib/fiction", "lib/fiction/emma", "lib/fiction/persuasion")
    stderr = "shelves: can't keep \"{name}\": it isn't a symbolic link\n"
    expect run_command("--keep {name} {each("", "--print0 ", "--fit 4 ")}lib")
      == CommandResult { exit_code: 2, stderr }

    result = run_command("lib --keep")
    expect result.exit_code == 2 and result.stdout == "" and result.stderr.contains("--keep")
  })
}

test "a link can't be both kept and skipped, however it's spelled" with scenarios {
  with_library(readme_library, () => {
    skip = each("--skip lib/history/see-also/sources", "--skip-from -")
    stderr = "shelves: can't keep \"lib/fiction/sources\": it's also skipped\n"
    expect run_command("--keep lib/fiction/sources {skip} lib", input: "/here/lib/fiction/sources/")
      == CommandResult { exit_code: 2, stderr }
  })
}

test "kept links that make a cycle are named, and there's no plan" with scenarios {
  with_library(readme_library, () => {
    keep = "--keep lib/history/see-also --keep lib/history/novel --keep lib/fiction/sources"
    command = "{keep} {each("", "--print0 ", "--fit 1 ", "--fit 1G ")}lib"
    stderr = """
      shelves: the kept links make a cycle that no other link can break:
        fiction/sources -> history
        history/see-also -> fiction

      """
    expect run_command(command) == CommandResult { exit_code: 2, stderr }

    io.make_folders("lib/locked")
    file_details.chmod("lib/locked", 0)
    expect run_command(command)
      == CommandResult { exit_code: 2, stderr: stderr + unreadable_warning }
  })
}

test "other links are trimmed in place of a kept one" with scenarios {
  with_library(readme_library, () => {
    result = run_command("{keep_novel} --fit 2200 lib")
    expect result.exit_code == 1 and result.stdout.starts_with("""
      Library: /here/lib
      Skipped: 1 link
      Kept: 1 link
      Export: 7 files, 4,600 bytes (4.5 KiB)
      Trimmed to 2,200 bytes by 2 links: 3 files, 2,200 bytes (2.1 KiB)
      Each book once: 2 files, 1,200 bytes (1.2 KiB)

      """)
    expect run_command("{keep_novel} --fit 2200 --print0 lib").stdout
      == "/here/lib/fiction/background\0/here/lib/fiction/sources\0/here/lib/history/see-also\0"
  })
}

test "a kept link is the way to an outside book that stays" with scenarios {
  with_library(linked_depot, () => {
    (options, exit_code, stdout, stderr) = each(
      ("--keep two/a --fit 110", 1, "/here/two/b\0/here/two/c\0", ""),
      ("--keep two/b --fit 110", 1, "/here/two/a\0/here/two/c\0", ""),
      ("--keep two/a --keep two/b --fit 220", 1, "/here/two/c\0", ""),
      ("--keep two/a --keep two/b --fit 219", 4, "", "Can't fit 219 bytes with the kept links\n"),
    )

    expect run_command("{options} --print0 two") == CommandResult { exit_code, stdout, stderr }
  })
}

test "the kept links are blamed only if each book once would fit" with scenarios {
  with_library(readme_library, () => {
    (size, stderr) = each(
      (2199, "Can't fit 2,199 bytes with the kept links\n"),
      (1200, "Can't fit 1,200 bytes with the kept links\n"),
      (1199, "Can't fit 1,199 bytes\n"),
    )

    stdout = run_command("{keep_novel} lib").stdout.replace("Each book", "{stderr}Each book")
    command = "{keep_novel} --fit {size} lib"
    expect run_command(command) == CommandResult { exit_code: 4, stdout, stderr }
    expect run_command("{command} --print0") == CommandResult { exit_code: 4, stderr }
  })
}

test "the kept links aren't blamed if other suggestions leave a way to fit" with scenarios {
  links = [
    ("lib/a", "/here/x"),
    ("lib/b", "/here/x"),
    ("lib/c", "/here/y"),
    ("x/d", "/here/z"),
    ("y/e", "/here/z"),
    ("z/f", "/here/y"),
  ]

  with_library(Layout { books: [("z/book", 1000)], links }, () => {
    keep = "--keep lib/a --keep lib/b"
    result = run_command("{keep} --fit 1000 lib")
    expect result.exit_code == 1
    expect result.stdout.contains("\nTrimmed to 1,000 bytes by 1 link: 1 file, 1,000 bytes\n")
    expect run_command("{keep} --fit 1000 --print0 lib").stdout == "/here/x/d\0/here/z/f\0"
    expect run_command("{keep} {each("", "--fit 1G ")}--print0 lib").stdout == "/here/z/f\0"
  })
}

test "the kept links aren't blamed if the first way in is from a shelf they copy" with scenarios {
  links = [
    ("lib/k", "/here/lib/hot"),
    ("lib/hot/in", "/here/depot"),
    ("lib/side", "/here/annex"),
    ("depot/across", "/here/annex"),
    ("annex/back", "/here/depot"),
  ]

  with_library(Layout { books: [("depot/atlas", 100)], links }, () => {
    expect run_command("--keep lib/k --print0 lib").stdout == "/here/depot/across\0"
    expect run_command("--keep lib/k --fit 100 --print0 lib")
      == CommandResult { exit_code: 1, stdout: "/here/depot/across\0/here/lib/hot/in\0" }
  })
}

test "the kept links aren't flatly blamed for what a locked folder may hide" with scenarios {
  links = [
    ("lib/a", "/here/x"),
    ("lib/b", "/here/x"),
    ("x/c", "/here/y"),
    ("lib/locked/d", "/here/y"),
  ]

  with_library(Layout { books: [("y/book", 1000)], links }, () => {
    keep = "--keep lib/a --keep lib/b"
    expect run_command("{keep} --fit 1000 lib").exit_code == 1

    file_details.chmod("lib/locked", 0)
    (size, line) = each(
      (1000, "Can't fit 1,000 bytes with the kept links, as far as could be read\n"),
      (999, "Can't fit 999 bytes\n"),
    )

    result = run_command("{keep} --fit {size} lib")
    expect result.exit_code == 2 and result.stderr == line + unreadable_warning
    expect result.stdout.contains("\n{line}Each book once: at least 1 file")
  })
}

test "a verdict on SIZE shows its doubt just if a lock could change it" (sample: DiskSample)
    with scenarios {
  with_library(Layout {}, () => {
    sample.create()
    walk = sample.walk(0, printed_links(sample, "lib"))
    keep = Set.of(walk.followed).map(link => "--keep {sample.link_path(link)} ").join("")
    after = sample.walk(0, printed_links(sample, "{keep}lib"))
    once = sample.once(after).bytes
    size = each(once - 1, once, after.bytes)
    result = run_command("{keep}--fit {size} lib")

    // Whatever is hidden, each book once can only grow.
    cant_fit = "Can't fit {size.with_noun("byte", "bytes")}"
    (verdict, doubt) = if size < once {
      (cant_fit, "")
    } else if size < after.bytes {
      ("{cant_fit} with the kept links", ", as far as could be read")
    } else {
      ("by 0 links: {total_words(after)}", ", so it may not fit")
    }

    line = "{verdict}{if after.is_partial { doubt } else { "" }}\n"
    expect result.stdout.contains("{line}Each book once: {total_words(sample.once(after))}\n")
    expect result.stderr.contains(line) == (size < after.bytes)
  })
}
