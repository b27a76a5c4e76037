import ./bulk { Bulk }
import ./plan { plan }
import ./samples { Sample, graph_of, reaches, walk }

fn trimmed_links(graph: LinkGraph, size: Int) -> List<Size> {
  choose_trimmed(graph, Nat.from_u64(u64(size))).keys().sorted()
}

fn bytes_without(graph: LinkGraph, links: [Size]) -> Int {
  (walk(graph, top, links) else panic("the plan leaves no cycle")).1
}

test "a link that's the only way to its shelf is kept, however heavy" {
  graph = graph_of(9, subfolders: [(0, 1)], links: [(0, 8), (0, 1)])
  expect trimmed_links(graph, 14) == [] and trimmed_links(graph, 13) == [1]
}

test "a link that only adds empty shelves is kept, even with no room to spare" {
  var graph = graph_of(3, subfolders: [(0, 1), (0, 2)], links: [(0, 1), (0, 2), (0, 2)])
  graph.nodes[1].own = Bulk.zero()
  expect trimmed_links(graph, 4) == [1, 2]
}

test "a link is put back if the later ones are enough without it" {
  // Link 0 is the heaviest, at 2 + 7 + 8 bytes. But links 1 and 2 have to go too, and then it
  // adds 2.
  graph = graph_of(8, [(0, 1), (0, 6), (0, 7)], links: [(0, 1), (1, 6), (1, 7)])
  expect trimmed_links(graph, 20) == [1, 2] and trimmed_links(graph, 19) == [0, 1, 2]
}

test "at any size, it fits, loses nothing, and trims no more than it has to" (sample: Sample) {
  graph = plan(sample.graph()).remaining
  reached = List.filled_by(graph.nodes.size, node => node).filter(node => reaches(graph, top, node))
  spare =
    graph.links().filter(link => reached.all(node => reaches(graph, top, node, [link.number])))
  once = reached.sum(node => node + 1)
  whole = bytes_without(graph, [])
  for size in once..=whole by 1 + (whole - once) / 40 {
    trimmed = trimmed_links(graph, size)
    expect bytes_without(graph, trimmed) <= size
    expect reached.all(node => reaches(graph, top, node, trimmed))
    for link in trimmed {
      expect bytes_without(graph, trimmed.filter(other => other != link)) > size
    }

    if spare.any(link => bytes_without(graph, [link.number]) <= size) { expect trimmed.size <= 1 }
  }
}

test "a few heavy links are trimmed, and not thousands of light ones" {
  // Shelf 1 has 2 bytes, and 3,000 links to it. The last 100 shelves have over 900 bytes each.
  light = List.filled(3000, (0, 1))
  heavy = List.filled_by(100, shelf => (0, 900 + shelf))
  graph = graph_of(1000, List.filled_by(999, shelf => (0, shelf + 1)), light + heavy)
  expect trimmed_links(graph, bytes_without(graph, []) - 5000)
    == [3094, 3095, 3096, 3097, 3098, 3099]
}
