// Finds the links that the user chose to skip, however their names are spelled.
import io
import system
import ./scan { on_disk, path_inside }

// A name that isn't a symbolic link, or that can't be shown to be one.
pub data BadSkip { name: Text, problem: Text }

// Reads names as `--print0` writes them, from a file or else from standard input.
pub fn read_names(file: Path?) -> List<Text> {
  var input = io.reader_or_stdin(file), names = List<Text>()
  while input.read_until(0) is some(name) { names.push(system.decode_file_name(name)) }
  names
}

// Returns the path by which the scan would meet each link. Fails with a BadSkip.
pub fn find_links(names: [Text]) -> Set<Text> { Set.of(names.map(name => find_link(name))) }

fn find_link(name: Str) -> Text {
  not_a_link = BadSkip { name, problem: "it isn't a symbolic link" }

  // With a final slash, the system would look through the link.
  var path = name
  while path.strip_suffix("/") is some(shorter) { path = shorter }
  (folder, last) = match path.find_last('/') {
    some(slash) => (path[..slash + 1], path[slash + 1..])
    none => (".", path)
  }

  if last.is_empty() { fail not_a_link }
  found = io.stat_no_follow(on_disk(path)) catch e { fail failed_lookup(name, e) }
  if found?.kind != :link { fail not_a_link }
  real = io.real_path(on_disk(folder)) catch e { fail failed_lookup(name, e) }
  path_inside(real, last)
}

fn failed_lookup(name: Str, failure: io.Error) -> BadSkip {
  too_long = "the path is too long, or goes through too many links"
  BadSkip { name, problem: if failure.reason is :invalid { too_long } else { "{failure.reason}" } }
}
