import ./samples { graph_of }

test "the check takes nodes that wait for each other, and no others" {
  // Node 1 holds node 2, and is only reached from there.
  graph = graph_of(3, subfolders: [(1, 2)], links: [(0, 2), (2, 1)])
  choices: List<List<Size>> = [[1, 2], [1], [2], [0, 1, 2], []]
  expect choices.map(waiting => is_standstill(graph, Set(), Set.of(waiting)))
    == [true, false, false, false, false]
}

test "a link holds a node only if it's kept" {
  graph = graph_of(2, subfolders: [], links: [(0, 1), (1, 0)])
  expect is_standstill(graph, Set.of([1]), Set.of([0, 1]))
  expect not is_standstill(graph, Set(), Set.of([0, 1]))
}
