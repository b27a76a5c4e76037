import ./reach { each_book_once }
import ./samples { Sample, chosen_links, doubling_chain, graph_of, least_bytes, planted, walk }
import ./suggestions { suggest }

test "the check refuses a dearer way in, a second way in, and a lost node" {
  graph = graph_of(4, subfolders: [(0, 1), (0, 2)], links: [(0, 1), (1, 3), (2, 3)])
  kept: Set<Size> = Set.of([0])
  choices: List<List<Size>> = [[2], [1], [1, 2], []]
  verdicts = choices.map(ways => {
    is_cheapest(graph, graph, graph.with_only(kept.union(Set.of(ways))), Set.of(ways))
  })

  expect verdicts == [true, false, false, false]
}

test "the check refuses suggestions that take the cheapest way in" {
  // Link 0 copies node 1 again, so link 1 is a dearer way into node 2 than link 2 is.
  whole = graph_of(3, subfolders: [(0, 1)], links: [(0, 1), (1, 2), (0, 2)])
  graph = whole.without(Set.of([2]))
  expect is_cheapest(graph, graph, graph, Set.of([1]))
  expect not is_cheapest(whole, graph, graph, Set.of([1]))
}

test "a kept link is no way in if the export doesn't reach its folder" {
  graph = graph_of(3, subfolders: [], links: [(0, 1), (2, 1)])
  expect smallest_bytes(graph, graph, Set.of([1])) == Nat.from_u64(3)
}

test "the smallest export stays exact beyond 128 bits" {
  graph = doubling_chain(200)
  expect smallest_bytes(graph, graph, Set()) == each_book_once(graph, reached_nodes(graph)).bytes
  expect smallest_bytes(graph, graph, Set.of(graph.links().map(link => link.number)))
    == total_of_top(graph).bytes
}

test "it's the least that any choice of links leaves" (sample: Sample, choice: u16) {
  graph = if each(false, true) {
    sample.graph_that_ends()
  } else {
    suggest(sample.graph()).remaining
  }

  kept = chosen_links(graph, choice)
  expect smallest_bytes(graph, graph, Set.of(kept)) == Nat.from_u64(u64(least_bytes(graph, kept)))
}

test "the suggestions leave a way to be as small as any plan that loses nothing" (seed: u32) {
  library = planted(seed)
  kept = Set.of(library.kept)
  (_, bytes) = walk(library.graph, top, library.strays) else panic("only strays make cycles")
  smallest = smallest_bytes(library.graph, suggest(library.graph, kept).remaining, kept)
  expect smallest.compare(Nat.from_u64(u64(bytes))) <= 0
}
