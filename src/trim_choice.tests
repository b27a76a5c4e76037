import ./bulk { Bulk }
import ./samples { Sample, chosen_links, graph_of, least_bytes, reached_in, reaches, walk }
import ./suggestions { suggest }

fn trimmed_links(graph: LinkGraph, size: Int, kept: [Size] = []) -> List<Size> {
  choose_trimmed(graph.pinning(Set.of(kept)), Nat.from_u64(u64(size))).keys().sorted()
}

fn bytes_without(graph: LinkGraph, links: [Size]) -> Int {
  (walk(graph, top, links) else panic("the suggestions leave no cycle")).1
}

test "a link that's the only way to its shelf stays, however heavy" {
  graph = graph_of(9, subfolders: [(0, 1)], links: [(0, 8), (0, 1)])
  expect trimmed_links(graph, 14) == [] and trimmed_links(graph, 13) == [1]
}

test "a link that only adds empty shelves stays, even with no room to spare" {
  var graph = graph_of(3, subfolders: [(0, 1), (0, 2)], links: [(0, 1), (0, 2), (0, 2)])
  graph.nodes[1].own = Bulk.zero()
  expect trimmed_links(graph, 4) == [1, 2]
}

test "a link is put back if the later ones are enough without it" {
  // Link 0 is the heaviest, at 2 + 7 + 8 bytes. But links 1 and 2 have to go too, and then it
  // adds 2.
  graph = graph_of(8, [(0, 1), (0, 6), (0, 7)], links: [(0, 1), (1, 6), (1, 7)])
  expect trimmed_links(graph, 20) == [1, 2] and trimmed_links(graph, 19) == [0, 1, 2]
}

// Tries sizes from `least` up to the whole export.
fn check_choices(graph: LinkGraph, kept: [Size], least: Int) {
  reached = reached_in(graph)
  spare = graph.links().filter(link => {
    not kept.has(link.number) and reached.all(node => reaches(graph, top, node, [link.number]))
  })

  whole = bytes_without(graph, [])
  for size in least..=whole by 1 + (whole - least) / 40 {
    trimmed = trimmed_links(graph, size, kept)
    expect bytes_without(graph, trimmed) <= size and trimmed.all(link => not kept.has(link))
    expect reached.all(node => reaches(graph, top, node, trimmed))
    for link in trimmed {
      expect bytes_without(graph, trimmed.filter(other => other != link)) > size
    }

    if spare.any(link => bytes_without(graph, [link.number]) <= size) { expect trimmed.size <= 1 }
  }
}

test "at any size, the choice fits, loses nothing, and trims no more than it has to" (
  sample: Sample,
) {
  graph = suggest(sample.graph(), kept: Set()).remaining
  check_choices(graph, [], reached_in(graph).sum(node => node + 1))
}

test "with kept links, the choice fits any size that can be met" (sample: Sample, choice: u16) {
  graph = sample.graph_that_ends()
  kept = chosen_links(graph, choice)
  check_choices(graph, kept, least_bytes(graph, kept))
}

test "the cheapest way into a shelf is trimmed if that's enough, and stays if it has to" {
  // Link 3 is the heaviest way into node 99, since links 0 and 1 make three copies of its shelf.
  // But they can go, while link 4's shelf is copied twice for good.
  links = [(0, 1), (0, 1), (0, 2), (1, 99), (2, 99)]
  graph = graph_of(100, subfolders: [(0, 1), (0, 2)], links)
  expect trimmed_links(graph, 213, kept: [2]) == [3]
  expect trimmed_links(graph, 109, kept: [2]) == [0, 1, 4]
  check_choices(graph, [2], 109)
}

test "a few heavy links are trimmed, and not thousands of light ones" {
  // Shelf 1 has 2 bytes, and 3,000 links to it. The last 100 shelves have over 900 bytes each.
  light = List.filled(3000, (0, 1))
  heavy = List.filled_by(100, shelf => (0, 900 + shelf))
  graph = graph_of(1000, List.filled_by(999, shelf => (0, shelf + 1)), light + heavy)
  expect trimmed_links(graph, bytes_without(graph, []) - 5000)
    == [3094, 3095, 3096, 3097, 3098, 3099]
}
