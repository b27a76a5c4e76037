import ./samples { Sample, graph_of, reaches, walk }

fn other_links(graph: LinkGraph) -> List<Size> {
  ways = ways_in_for_suggestions(graph)
  graph.links().filter(link => not ways.has(link)).map(link => link.number)
}

fn lost_nodes(graph: LinkGraph) -> List<Int> {
  others = other_links(graph)
  List
    .filled_by(graph.nodes.size, node => node)
    .filter(node => not reaches(graph, top, node, others))
}

test "the ways make no cycle, and each is the only way to its target" (sample: Sample) {
  graph = sample.graph()
  others = other_links(graph)
  for node in 0..graph.nodes.size { expect walk(graph, node, others) is not none }
  for way in graph.links().filter(link => not others.has(link.number)) {
    expect reaches(graph, top, way.to, others)
    expect not reaches(graph, top, way.to, others + [way.number])
  }
}

test "a folder that has to be lost doesn't cost one that needn't be" {
  // Node 1 holds node 2, and is reached from node 3. So node 3 mustn't be entered from node 2, but
  // from node 5. That has the only link to its own holder, node 4, which no plan can reach.
  links = [(0, 2), (2, 3), (3, 1), (0, 5), (5, 4), (5, 3)]
  subfolders = [(1, 2), (4, 5)]
  expect lost_nodes(graph_of(6, subfolders, links)) == [4]
  expect lost_nodes(graph_of(6, subfolders, links + [(3, each(0, 5))])) == [4]
  expect lost_nodes(graph_of(6, subfolders + [(4, each(0, 1))], links)) == [4]
}

test "of two folders that can't both be reached, one is" {
  graph = graph_of(5, subfolders: [(3, 2), (4, 1)], links: [(0, 1), (0, 2), (1, 3), (2, 4)])
  expect lost_nodes(graph) == [3] or lost_nodes(graph) == [4]
}

test "100,000 folders are given up one after another" {
  // Each node holds the one before it, and has a link from it.
  size = 100_000
  subfolders = List.filled_by(size - 2, node => (node + 2, node + 1))
  links = List.filled_by(size - 1, node => (node, node + 1))
  expect ways_in_for_suggestions(graph_of(size, subfolders, links)).map(way => way.number) == [0]
}

test "the way in that stays is from the folder that's copied least" {
  // Both shelves link to node 3, which is outside. Links 0 and 1 each copy one shelf again.
  graph = graph_of(4, subfolders: [(0, 1), (0, 2)], links: [(0, 1), (0, 2), (1, 3), (2, 3)])
  expect ways_in_for_trimming(graph.pinning(Set.of([0]))) == Set.of([3])
  expect ways_in_for_trimming(graph.pinning(Set.of([1]))) == Set.of([2])
}

test "the two choices break a tie differently" {
  // Node 3 is outside, and nodes 1 and 2 are each copied once and link to it.
  graph = graph_of(4, subfolders: [(0, 1)], links: [(0, 2), (1, 3), (2, 3)])
  expect ways_in_for_suggestions(graph).map(way => way.number) == [0, 1]
  expect ways_in_for_trimming(graph) == Set.of([0, 2])
}
