import ./samples { Sample, bulk, doubling_chain, reaches }
import ./suggestions { suggest }

expect each_book_once(doubling_chain(200), reached_nodes(doubling_chain(200))) == bulk(200, 20_100)

test "each book that the export reaches counts once, and no other" (sample: Sample) {
  graph = suggest(sample.graph(), kept: Set()).remaining
  reached = List.filled_by(graph.nodes.size, node => node).filter(node => reaches(graph, top, node))
  expect each_book_once(graph, reached_nodes(graph))
    == bulk(reached.size, reached.sum(node => node + 1))
}
