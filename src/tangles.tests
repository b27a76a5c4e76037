import ./samples { Sample, graph_of, reaches }

fn summary(graph: LinkGraph) -> List<(Size, List<Size>)> {
  tangles(graph).map(tangle => (tangle.folder_count, tangle.links.map(link => link.number)))
}

test "a link from one tangle to another is in neither" {
  graph = graph_of(4, subfolders: [(0, 1), (1, 2)], links: [(2, 0), (2, 3), (3, 3)])
  expect summary(graph) == [(3, [0]), (1, [2])]
}

test "a link is in a tangle just if it's on a cycle" (sample: Sample) {
  graph = sample.graph()
  found = tangles(graph)
  for link in graph.links() {
    expected = if reaches(graph, link.to, link.from) { 1 } else { 0 }
    expect found.count(tangle => tangle.links.has(link)) == expected
  }
}

test "a tangle counts just the shelves that lead to each other" (sample: Sample) {
  graph = sample.graph()
  nodes = List.filled_by(graph.nodes.size, node => node)
  for Tangle { folder_count, links } in tangles(graph) {
    for link in links {
      expect folder_count
        == nodes.count(node => reaches(graph, link.from, node) and reaches(graph, node, link.from))
    }
  }
}
