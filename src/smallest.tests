import ./reach { each_book_once }
import ./samples { Sample, chosen_links, doubling_chain, graph_of, least_bytes, planted, walk }
import ./suggestions { suggest }

test "the check refuses a dearer way in, a second way in, and a lost node" {
  graph = graph_of(4, subfolders: [(0, 1), (0, 2)], links: [(0, 1), (1, 3), (2, 3)])
  kept: Set<Size> = Set.of([0])
  choices: List<List<Size>> = [[2], [1], [1, 2], []]
  verdicts = choices.map(ways => {
    smallest = graph.with_only(kept.union(Set.of(ways)))
    is_cheapest(graph, smallest, Set.of(ways), reached_nodes(graph))
  })

  expect verdicts == [true, false, false, false]
}

test "the check refuses suggestions that take the cheapest way in" {
  // Link 0 copies node 1 again, so link 1 is a dearer way into node 2 than link 2 is.
  whole = graph_of(3, subfolders: [(0, 1)], links: [(0, 1), (1, 2), (0, 2)])
  remaining = whole.without(Set.of([2]))
  expect is_cheapest(remaining, remaining, Set.of([1]), reached_nodes(remaining))
  expect not is_cheapest(whole, remaining, Set.of([1]), reached_nodes(remaining))
}

fn smallest_of(graph: LinkGraph, kept: [Size]) -> Nat {
  smallest_bytes(graph, suggest(graph, Set.of(kept)), Set.of(kept))
}

test "a kept link is no way in if the export doesn't reach its folder" {
  graph = graph_of(3, subfolders: [], links: [(0, 1), (2, 1)])
  expect smallest_of(graph, [1]) == Nat.from_u64(3)
}

test "the smallest export stays exact beyond 128 bits" {
  graph = doubling_chain(200)
  expect smallest_of(graph, []) == each_book_once(graph, reached_nodes(graph)).bytes
  expect smallest_of(graph, graph.links().map(link => link.number)) == total_of_top(graph).bytes
}

test "the smallest export is the least that any choice leaves" (sample: Sample, choice: u16) {
  graph = if each(false, true) {
    sample.graph_that_ends()
  } else {
    suggest(sample.graph(), kept: Set()).remaining
  }

  kept = chosen_links(graph, choice)
  expect smallest_of(graph, kept) == Nat.from_u64(u64(least_bytes(graph, kept)))
}

test "the suggestions leave a way to be as small as any plan that loses nothing" (seed: u32) {
  library = planted(seed)
  (_, bytes) = walk(library.graph, top, library.strays) else panic("only strays make cycles")
  expect not suggest(library.graph, Set.of(library.kept)).cut_something_off()
  expect smallest_of(library.graph, library.kept).compare(Nat.from_u64(u64(bytes))) <= 0
}
