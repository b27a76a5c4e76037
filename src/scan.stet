// Reads a library from the disk, listing each real folder once. The kernel resolves every link, so
// a link means here just what it would mean to an export.
//
// A folder is known by its real path, and not by its inode. That makes the real subfolders a tree
// even among bind mounts, so every cycle has a link in it that can be left out.
import io
import unix { FileInfo }
import ./bulk { Bulk }
import ./disk { cause_of, changed, on_disk, path_inside }
import ./gaps { has_gap }
import ./library { Library, Place, Reason, Uncounted }
import ./link_graph { Edge, LinkGraph, Node, has_distinct_links, top }
import ./meaning { Trip, has_subfolder, is_round_trip, stays_level, subfolders_nest }

const eloop = 40  // Linux's error for too many levels of symbolic links

// A regular file, as its folder listed it.
data Book { folder: Size, name: Text, size: u64 }

type Scan {
  skipped: Set<Text>,
  nodes: List<Node> = [],
  places: List<Place> = [],
  node_at: Map<Text, Size> = Map(),
  link_paths: List<Text> = [],
  uncounted: List<Uncounted> = [],
  books: List<Book> = [],  // not in any node, until all the links are known
}
  claim @nodes.size == @places.size
  claim every path, node in @node_at { node < @places.size and @places[node].path == path }
  claim paths_grow(@nodes, @places)
  claim has_distinct_links(@nodes)
  claim every node in @nodes {
    every edge in node.edges {
      if edge.link is some(number) { number < @link_paths.size }
    }
  }

// A subfolder's path is longer than its parent's.
spec fn paths_grow(nodes: [Node], places: [Place]) -> Bool {
  nodes.size == places.size and every from, node in nodes {
    every edge in node.edges {
      edge.to < places.size
        and (edge.link is not none or places[edge.to].path.size > places[from].path.size)
    }
  }
}

proof fn growing_paths_nest(nodes: [Node], places: [Place]) {
  require paths_grow(nodes, places)
  claim subfolders_nest(nodes)

  prove every trip: Trip {
    not (is_round_trip(trip.stops) and every i in 0..trip.stops.size - 1 {
      has_subfolder(nodes, trip.stops[i], trip.stops[i + 1])
    })
  } by {
    if is_round_trip(trip.stops) and every i in 0..trip.stops.size - 1 {
      has_subfolder(nodes, trip.stops[i], trip.stops[i + 1])
    } {
      stays_level(trip.stops, node => if 0 <= node < places.size {
        -places[node].path.size
      } else {
        0
      })
    }
  }
}

// Whether a folder couldn't be listed, a listed name couldn't be looked up, or a link couldn't be
// followed to its real path.
spec fn has_had_trouble() -> Bool {
  io.Folder.open_to_read failed _
    or io.Folder.list_names failed _
    or io.Folder.stat failed _
    or io.Folder.stat returned none
    or io.real_path failed _
    or follow failed Reason.unreadable(_)
}

// Fails if the library's own folder can't be listed. Any other trouble is noted in the result.
// `skipped` has the paths of links that are treated as if they weren't there. The `kept` links are
// scanned like any others.
pub fn scan(folder: Path, skipped: Set<Text>, kept: Set<Text>) -> Library {
  claim if succeeds {
    subfolders_nest(result.graph.nodes) and has_distinct_links(result.graph.nodes)
  }

  claim if succeeds {
    every path in result.link_paths { not skipped.has(path) }
  }

  claim if succeeds { identical(result.kept, kept) }
  claim if succeeds and has_had_trouble() {
    any entry in result.uncounted { entry.reason is :unreadable(_) }
  }

  var found = Scan { skipped }
  path = io.real_path(folder)
  _ = found.node_for(Place { path, is_folder: true }, Bulk.zero())
  listing = list_folder(path) catch e { fail io.error(folder, e.reason) }
  found.add_entries(top, listing)

  // The places are also the queue, which grows as folders are read.
  var node = top + 1
  while node < found.places.size {
    if found.places[node].is_folder { found.read_folder(node) }
    node += 1
  }

  for book in replace(edit found.books, []) { found.add_book(book) }

  proof growing_paths_nest(found.nodes, found.places)
  Scan { nodes, places, link_paths, uncounted, .. } = take found
  Library { graph: LinkGraph { nodes }, places, link_paths, uncounted, skipped, kept }
}

fn Scan.node_for(edit self, take place: Place, take own: Bulk) -> Size {
  if @node_at.get(place.path) is some(known) { return known }
  node = @nodes.size
  @node_at[place.path] = node
  @nodes.push(Node { own, edges: [] })
  @places.push(place)
  node
}

fn Scan.read_folder(edit self, folder: Size) {
  claim if list_folder failed _ { has_gap(@uncounted, folder) }

  path = @places[folder].path
  listing = list_folder(path) catch e {
    @uncounted.push(Uncounted { folder, path, reason: :unreadable(cause_of(e)) })
    return
  }

  @add_entries(folder, listing)
}

// Each name is looked up by itself. `io.list` would drop one that's missing by then without a word,
// and would give up on the whole folder if one lookup failed.
data Listing { opened: io.Folder, names: List<Text> }

fn list_folder(path: Str) -> Listing {
  opened = io.Folder.open_to_read(on_disk(path))
  var names = opened.list_names()
  names.dedup()  // A name that's replaced during the listing may be in it twice.
  Listing { opened, names }
}

fn Scan.add_entries(edit self, folder: Size, listing: Listing) {
  claim if io.Folder.stat failed _ or io.Folder.stat returned none { has_gap(@uncounted, folder) }

  for name in listing.names {
    path = path_inside(@places[folder].path, name)
    if @skipped.has(path) { continue }
    stat = listing.look_up(name) catch reason {
      @uncounted.push(Uncounted { folder, path, reason })
      continue
    }

    match stat.kind {
      :file => @books.push(Book { folder, name, size: u64(stat.size) })
      :folder => {
        to = @node_for(Place { path, is_folder: true }, Bulk.zero())
        @nodes[folder].edges.push(Edge { to, link: none })
      }
      :link => @add_link(folder, path)
      :pipe | :socket | :char_device | :block_device | :unknown =>
        @uncounted.push(Uncounted { folder, path, reason: :special_file })
    }
  }
}

fn Scan.add_book(edit self, book: Book) {
  path = path_inside(@places[book.folder].path, book.name)
  if @node_at.get(path) is some(linked) and not @places[linked].is_folder {
    @nodes[linked].own = Bulk.of_file(book.size)
    @nodes[book.folder].edges.push(Edge { to: linked, link: none })
  } else {
    @nodes[book.folder].own = @nodes[book.folder].own.plus(Bulk.of_file(book.size))
  }
}

// Fails with a Reason. A name that's missing may have been renamed, or be on a damaged disk.
fn Listing.look_up(self, name: Str) -> io.Stat {
  found = @opened.stat(name) catch e { fail Reason.unreadable(cause_of(e)) }
  found else fail Reason.unreadable("it was listed, but then wasn't found")
}

fn Scan.add_link(edit self, folder: Size, take path: Text) {
  claim if follow failed Reason.unreadable(_) { has_gap(@uncounted, folder) }

  (place, own) = follow(on_disk(path)) catch reason {
    @uncounted.push(Uncounted { folder, path, reason })
    return
  }

  to = @node_for(place, own)
  @nodes[folder].edges.push(Edge { to, link: @link_paths.size })
  @link_paths.push(path)
}

// Returns where a link leads, and that place's bulk if it's a file. Fails with a Reason.
fn follow(link: Path) -> (Place, Bulk) {
  claim if fails Reason.broken_link { io.stat returned none }
  claim if io.real_path failed _ { fails Reason.unreadable(_) }
  claim if io.stat failed _ { fails Reason.unreadable(_) or fails Reason.link_loop }
  claim if io.stat_no_follow failed _ or io.stat_no_follow returned none {
    fails Reason.unreadable(_)
  }

  FileInfo.forget_causes()
  found = io.stat(link) catch e { fail reason_for(e) }
  seen = found else fail Reason.broken_link
  if seen.kind is not :file | :folder { fail Reason.special_file }

  // The link may be repointed meanwhile. Every link to a place shares its kind and size, so those
  // have to come from the place itself.
  path = io.real_path(link) catch e { fail Reason.unreadable(cause_of(e)) }
  there = io.stat_no_follow(on_disk(path)) catch e { fail Reason.unreadable(cause_of(e)) }
  target = there else fail Reason.unreadable(changed)
  if not target.is_same_file(seen) or target.kind != seen.kind { fail Reason.unreadable(changed) }

  is_folder = target.kind is :folder
  (Place { path, is_folder }, if is_folder { Bulk.zero() } else { Bulk.of_file(u64(target.size)) })
}

fn reason_for(failure: io.Error) -> Reason {
  // A loop and a path that's too long are both `invalid`, but only the second may hide books.
  if FileInfo.take_cause(failure.reason)?.number == eloop { return :link_loop }
  :unreadable(cause_of(failure))
}
