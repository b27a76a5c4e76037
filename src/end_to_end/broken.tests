// The warning about broken links.
import file_details
import io
import server/scenarios { CommandResult, run_command, write_file }
import ../disk_samples { add_link }
import ../main { Layout, two_books, with_library }
import ./output { unreadable_warning }

table LinkKind  | target: Str                | is_broken: Bool {
  to_a_book     | "/here/lib/fiction/emma"   | false
  to_a_pipe     | "/here/pipe"               | false
  into_a_lock   | "/here/locked/book"        | false
  to_nothing    | "/here/disk/maps"          | true
  inside_a_book | "/here/lib/fiction/emma/1" | true
  into_a_loop   | "/here/loop"               | true
}

type LinkKinds = List<LinkKind> where it.size <= 6

test "a link to a disk that isn't mounted is told at the top, and with --print0" with scenarios {
  with_library(Layout { books: [("lib/book", 100)] }, () => {
    io.make_folders("disk")
    add_link("lib/maps", "../disk/maps")
    stderr = "Broken: 1 link\n"
    result = run_command("--fit 1K lib")
    expect result.exit_code == 0 and result.stderr == stderr and result.stdout.starts_with("""
      Library: /here/lib
      Broken: 1 link
      Export: 1 file, 100 bytes
      Trimmed to 1,024 bytes by 0 links: 1 file, 100 bytes
      Each book once: 1 file, 100 bytes


      """)
    expect run_command("--fit 1K --print0 lib") == CommandResult { stderr }

    skipping = run_command("--skip lib/maps --fit 1K lib")
    expect skipping.stderr == "" and not skipping.stdout.contains("Broken")
  })
}

test "every broken link that's met is counted, on both streams" (kinds: LinkKinds) with scenarios {
  with_library(two_books, () => {
    write_file("locked/book", "x")
    file_details.chmod("locked", 0)
    file_details.make_pipe("pipe", 0o600)
    add_link("loop", "loop")
    write_file("depot/atlas", "x")
    add_link("lib/store", "../depot")
    add_link("lib/skipped", "nowhere")
    for number, kind in kinds {
      add_link("{["lib", "lib/history", "depot"][number % 3]}/link{number}", kind.target)
    }

    count = kinds.count(kind => kind.is_broken)
    line = if count == 0 { "" } else { "Broken: {count.with_noun("link", "links")}\n" }
    is_partial = kinds.has(:into_a_lock)
    command = "--skip lib/skipped --keep lib/store lib"
    expect run_command(command).stdout.contains("\nSkipped: 1 link\nKept: 1 link\n{line}Export:")

    result = run_command(command + each("", " --print0"))
    expect result.exit_code == if is_partial { 2 } else { 0 }
    expect result.stderr == line + if is_partial { unreadable_warning } else { "" }
  })
}
