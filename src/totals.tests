import ./samples { Sample, bulk, doubling_chain, graph_of, walk }

test "a shelf that's reached in two ways is counted twice" {
  graph = graph_of(3, subfolders: [(0, 1), (0, 2)], links: [(1, 2)])
  expect totals(graph) == [bulk(4, 9), bulk(2, 5), bulk(1, 3)]
}

test "only the shelves that can reach a cycle are endless" {
  graph = graph_of(4, subfolders: [(0, 1), (0, 2), (2, 3)], links: [(1, 2), (2, 1)])
  expect totals(graph) == [none, none, none, bulk(1, 4)]
}

test "a link to its own shelf is a cycle" { expect totals(graph_of(1, [], [(0, 0)])) == [none] }

test "counts stay exact beyond 128 bits" {
  total = totals(doubling_chain(200))[0] else panic("the chain has no cycle")
  expect "{total.files}" == "1606938044258990275541962092341162602522202993782792835301375"
}

test "a chain can be far deeper than the call stack" {
  graph = graph_of(200_000, [], List.filled_by(199_999, node => (node, node + 1)))
  expect totals(graph)[0] == bulk(200_000, 20_000_100_000)
}

test "every total is what a walk of every branch finds" (sample: Sample) {
  graph = sample.graph()
  for node, total in totals(graph) {
    expect total == walk(graph, node).map(((files, bytes)) => bulk(files, bytes))
  }
}
