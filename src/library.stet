// What a scan found on the disk. Every path here is absolute, and has no link on the way to its
// end.
import ./link_graph { LinkGraph }

pub data Place { path: Text, is_folder: Bool }

// Why an entry adds nothing to the counts. An export couldn't copy the first three either.
pub type Reason = broken_link | link_loop | special_file | unreadable(cause: Text)

// `folder` is the node whose count lacks the entry.
pub data Uncounted { folder: Size, path: Text, reason: Reason }

// `places` is indexed by node, and `link_paths` by a link's number. `skipped` and `kept` are the
// links that the user named, whether or not the scan met them.
pub data Library {
  graph: LinkGraph,
  places: List<Place>,
  link_paths: List<Text>,
  uncounted: List<Uncounted>,
  skipped: Set<Text>,
  kept: Set<Text>,
} where places.size == graph.nodes.size

// The numbers of the kept links. A link that the scan didn't meet has none.
pub fn Library.kept_numbers(self) -> Set<Size> {
  claim never panics
  claim terminates
  claim every number: Size {
    result.has(number) == (number < @link_paths.size and @kept.has(@link_paths[number]))
  }

  var numbers = Set<Size>()
  for number, path in @link_paths {
    if @kept.has(path) { numbers.add(number) }
  }

  numbers
}
