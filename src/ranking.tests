import ./samples { Sample, bulk, doubling_chain, graph_of, reaches, walk }
import ./suggestions { suggest }

test "a link counts once for each route to its shelf" {
  graph = graph_of(3, subfolders: [(0, 1), (0, 2)], links: [(0, 1), (0, 1), (1, 2)])
  expect rank(graph).map(entry => (entry.link.number, "{entry.times}", entry.added))
    == [(2, "3", bulk(3, 9)), (0, "1", bulk(2, 5)), (1, "1", bulk(2, 5))]
}

test "bytes decide the rank, and files break a tie" {
  shelves = [bulk(1, 5), bulk(9, 4), bulk(2, 5)].map(own => Node { own, edges: [] })
  edges = List.filled_by(3, link => Edge { to: link + 1, link })
  graph = LinkGraph { nodes: [Node { own: bulk(0, 0), edges }] + shelves }
  expect rank(graph).map(entry => entry.link.number) == [2, 0, 1]
}

test "the bulk stays exact beyond 128 bits" {
  last = rank(doubling_chain(200)).last() else panic("the chain has links")
  expect last.link.from == 198 and last.added.files == Nat.from_u64(2).pow(198)
}

test "a link's bulk is what a walk loses without it, and the most comes first" (sample: Sample) {
  graph = suggest(sample.graph(), kept: Set()).remaining
  (files, bytes) = walk(graph, top) else panic("the suggestions leave no cycle")
  var expected = List<(Size, Int, Int)>()
  for link in graph.links().filter(link => reaches(graph, top, link.from)) {
    (files_left, bytes_left) = walk(graph, top, [link.number]) else panic("nor is there one now")
    expected.push((link.number, files - files_left, bytes - bytes_left))
  }

  expected.sort_by(entry => (-entry.2, -entry.1, entry.0))
  expect rank(graph).map(entry => (entry.link.number, entry.added))
    == expected.map(entry => (entry.0, bulk(entry.1, entry.2)))
}
