// Finds the links that the user chose to skip or to keep, however their names are spelled.
import io
import system
import ./disk { on_disk, path_inside }

// A name that isn't a symbolic link, can't be shown to be one, or is both kept and skipped.
pub data BadLink { name: Text, problem: Text }

// Reads names as `--print0` writes them, from a file or else from standard input.
pub fn read_names(file: Path?) -> List<Text> {
  var input = io.reader_or_stdin(file), names = List<Text>()
  while input.read_until(0) is some(name) { names.push(system.decode_file_name(name)) }
  names
}

// Returns the path by which the scan would meet each link. Fails with a BadLink.
pub fn find_links(names: [Text]) -> Set<Text> { Set.of(names.map(name => find_link(name))) }

// The same, for links that mustn't be among the skipped ones.
pub fn find_kept_links(names: [Text], skipped: Set<Text>) -> Set<Text> {
  claim if succeeds {
    every path in result { not skipped.has(path) }
  }

  var kept = Set<Text>()
  for name in names {
    path = find_link(name)
    if skipped.has(path) { fail BadLink { name, problem: "it's also skipped" } }
    kept.add(path)
  }

  kept
}

fn find_link(name: Str) -> Text {
  not_a_link = BadLink { name, problem: "it isn't a symbolic link" }

  // With a final slash, the system would look through the link.
  var path = name
  while path.strip_suffix("/") is some(shorter) { path = shorter }
  (folder, last) = match path.find_last('/') {
    some(slash) => (path[..slash + 1], path[slash + 1..])
    none => (".", path)
  }

  if last.is_empty() { fail not_a_link }
  found = io.stat_no_follow(on_disk(path)) catch e { fail failed_lookup(name, e) }
  if found?.kind != :link { fail not_a_link }
  real = io.real_path(on_disk(folder)) catch e { fail failed_lookup(name, e) }
  path_inside(real, last)
}

fn failed_lookup(name: Str, failure: io.Error) -> BadLink {
  too_long = "the path is too long, or goes through too many links"
  BadLink { name, problem: if failure.reason is :invalid { too_long } else { "{failure.reason}" } }
}
