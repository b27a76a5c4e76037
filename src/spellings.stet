// Finds the links that other paths are spelled through. The system only says where a path ends, so
// this goes along each one as the system would, a name at a time.
import file_details
import io
import system
import ./disk { cause_of, changed, on_disk, path_inside }

const max_nested_links = 40  // Linux follows no more than this in one path.

// A name on the way that couldn't be looked up, or a link whose target couldn't be read.
pub data UnreadSpelling { path: Text, cause: Text }

// What has been looked up so far, so that nothing is looked up twice. All the paths are real ones.
type Tracing { link_ends: Map<Text, Text> = Map(), not_links: Set<Text> = Set() }

// Returns the paths of all the links that it takes to open the library by this name, and to follow
// these links. Fails with an UnreadSpelling.
pub fn needed_links(library_name: Str, followed: [Str]) -> Set<Text> {
  var tracing = Tracing {}
  start: Text = if library_name.starts_with("/") { "/" } else { working_folder() }
  _ = tracing.end_of(start, library_name, 0)
  for link in followed { _ = tracing.follow(link, 1) }
  Set.of(tracing.link_ends.keys())
}

fn working_folder() -> Text {
  io.real_path(".") catch e { fail unread(".", e) }
}

// `depth` is how many links are being followed, one for the sake of another.
fn Tracing.end_of(edit self, folder: Str, spelling: Str, depth: Int) -> Text {
  var at: Text = if spelling.starts_with("/") { "/" } else { folder }
  for name in spelling.split('/') {
    match name {
      "" | "." => {}
      ".." => at = "{folder_of(at)}"
      else => {
        path = path_inside(at, name)
        at = if @is_link(path) { @follow(path, depth + 1) } else { path }
      }
    }
  }

  at
}

fn Tracing.follow(edit self, link: Str, depth: Int) -> Text {
  if @link_ends.get(link) is some(end) { return end }

  // The system has followed this link already, so a loop has to be new.
  if depth > max_nested_links { fail UnreadSpelling { path: link, cause: changed } }
  target = target_of(link) catch e { fail unread(link, e) }
  end = @end_of(folder_of(link), target, depth)
  @link_ends[link] = end
  end
}

// `link_target` refuses the links in /proc. The system makes those up, and they go through no link
// that could be deleted, so where they end is enough.
fn target_of(link: Str) -> Text {
  if link.starts_with("/proc/") { return io.real_path(on_disk(link)) }
  system.decode_file_name(file_details.link_target(on_disk(link)))
}

fn Tracing.is_link(edit self, path: Str) -> Bool {
  if @not_links.has(path) { return false }
  if @link_ends.has(path) { return true }
  found = io.stat_no_follow(on_disk(path)) catch e { fail unread(path, e) }
  stat = found else fail UnreadSpelling { path, cause: changed }
  if stat.kind is not :link { @not_links.add(path) }
  stat.kind is :link
}

fn folder_of(path: Str) -> Str {
  folder = path.cut_last('/').0
  if folder.is_empty() { "/" } else { folder }
}

fn unread(path: Str, failure: io.Error) -> UnreadSpelling {
  UnreadSpelling { path, cause: cause_of(failure) }
}
