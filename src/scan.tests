import file_details
import system { FakeDisk }
import ./disk_samples { DiskSample, add_link, folders }
import ./samples { bulk }
import ./totals { totals }

with Fs, Disk, FileInfo, FileControl = FakeDisk.new()

fn add_book(path: Str, size: Size) { Fs.write_file(path, List.filled(size, u8(0))) }

fn scan_all(folder: Path) -> Library { scan(folder, skipped: Set(), kept: Set()) }

fn total(library: Library) -> Bulk? { totals(library.graph)[top] }

fn reasons(library: Library) -> List<(Text, Reason)> {
  library.uncounted.map(entry => (entry.path, entry.reason))
}

test "a folder is listed once, however many links lead to it and however they're spelled" {
  add_book("lib/books/a", 10)
  add_link("lib/relative", "books")
  add_link("lib/absolute", "/here/lib/books/")
  add_link("lib/chained", "relative")
  add_link("lib/roundabout", "../lib/chained/../books")

  library = scan_all("lib")
  expect total(library) == bulk(5, 50)
  expect library.places.map(place => place.path) == ["/here/lib", "/here/lib/books"]
  expect Fs.list.calls.size == 2
}

test "a link to a book and a second name for it each add a copy" {
  add_book("lib/a", 10)
  add_link("lib/soft", "a")
  file_details.make_hard_link("lib/a", "lib/hard")
  expect total(scan_all("lib")) == bulk(3, 30)
}

test "a linked book is in one node, whether its folder or its link is met first" {
  add_book("lib/m/book", 10)
  add_book("lib/m/other", 200)
  add_book("lib/z/last", 3000)
  add_link(each("lib/first", "lib/m/a", "lib/m/z", "lib/z/later"), "/here/lib/m/book")

  library = scan_all("lib")
  expect total(library) == bulk(4, 3220)
  expect library.graph.nodes.map(node => node.own).sorted_by(own => own.bytes.to_u64() else 0)
    == [bulk(0, 0), bulk(1, 10), bulk(1, 200), bulk(1, 3000)]
}

test "links are followed out of the library, and .. starts from the real folder" {
  add_book("lib/a", 1)
  add_book("depot/new/b", 20)
  add_book("depot/old/c", 300)
  add_link("lib/arrivals", "../depot/new")
  add_link("depot/new/earlier", "../old")
  expect total(scan_all("lib")) == bulk(3, 321)
}

test "a link to the root makes a cycle" {
  add_book("lib/a", 1)
  add_link("lib/everything", "/")
  library = scan_all("lib")
  expect total(library) is none
  expect library.places.count(place => place.path.ends_with("lib")) == 1
}

test "the library may be named by a link" {
  add_book("lib/a", 1)
  add_link("alias", "lib")
  expect scan_all("alias").places == [Place { path: "/here/lib", is_folder: true }]
}

test "what an export can't copy is noted, and not counted" {
  add_book("lib/a", 1)
  add_link("lib/gone", "nowhere")
  add_link("lib/inside_a_book", "a/chapter")
  add_link("lib/loop", "loop")
  file_details.make_pipe("lib/pipe", 0o600)
  add_link("lib/to_pipe", "pipe")

  library = scan_all("lib")
  expect total(library) == bulk(1, 1)
  expect reasons(library) == [
    ("/here/lib/gone", :broken_link),
    ("/here/lib/inside_a_book", :broken_link),
    ("/here/lib/loop", :link_loop),
    ("/here/lib/pipe", :special_file),
    ("/here/lib/to_pipe", :special_file),
  ]
}

test "a locked folder is noted, as is a link into it, and the rest is still counted" {
  add_book("lib/locked/a", 1)
  add_book("lib/open/b", 20)
  add_link("lib/peek", "locked/a")
  file_details.chmod("lib/locked", 0)

  library = scan_all("lib")
  expect total(library) == bulk(1, 20)
  expect reasons(library) == [
    ("/here/lib/peek", :unreadable("access is denied")),
    ("/here/lib/locked", :unreadable("access is denied")),
  ]
}

test "a link that a failing disk hides is unreadable, and isn't taken for a broken one" {
  add_book("lib/a", 1)
  add_link("lib/b", "a")

  // Both names are looked up as usual, and then following the link fails.
  lookups = [FileInfo.stat(:path("lib/a"), false), FileInfo.stat(:path("lib/b"), false)]
  for lookup in lookups { FileInfo.stat.answer_next(lookup) }
  FileInfo.stat.answer_next(:failed(:other))
  [(path, :unreadable(_))] = reasons(scan_all("lib")) else panic("one entry should be unreadable")
  expect path == "/here/lib/b"
}

test "a link that can't be resolved is unreadable, whatever the cause" {
  add_book("lib/a", 1)
  add_link("lib/b", "a")
  Disk.real_path.answer_next(:ok("/here/lib"))
  Disk.real_path.answer_next(:failed(each(:missing, :denied, :invalid, :not_folder, :other)))
  [(path, :unreadable(_))] = reasons(scan_all("lib")) else panic("one entry should be unreadable")
  expect path == "/here/lib/b"
}

test "whichever call the disk fails, the scan is whole or says that it isn't" {
  add_book("lib/a/book", 1)
  add_book("depot/book", 20)
  add_link("lib/a/out", "../../depot")
  add_link("lib/copy", "a/book")
  add_link("lib/same", "a")

  call = each(0..60)
  Fs.failing_calls = [call]
  library = scan_all("lib") catch e {
    expect "{e}".starts_with(`"lib":`)  // Only the library's own folder may stop the scan.
    return
  }

  has_failed = Fs.failing_calls.is_empty()
  expect call < 59 or not has_failed  // So every call has had its turn.
  expect library.uncounted.map(entry => entry.reason is :unreadable(_))
    == if has_failed { [true] } else { [] }
  expect (total(library) == bulk(5, 43)) == not has_failed
}

test "each folder that can be reached is listed once" (sample: DiskSample) {
  sample.create()
  library = scan_all("lib")
  reached = sample.walk(0).entered
  expect library.places.map(place => place.path).sorted()
    == reached.map(folder => folders[folder]).sorted()
  expect Fs.list.calls.size
    == reached.count(folder => sample.locked.all(locked => locked != folder))
}

test "the library has to be a folder" {
  add_book("book", 1)
  expect scan_all("book") fails io.Error { reason: :not_folder, .. }
  expect scan_all("nothing") fails io.Error { reason: :missing, .. }
}
