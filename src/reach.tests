import ./samples { Sample, bulk, doubling_chain, reached_in }
import ./suggestions { suggest }

expect each_book_once(doubling_chain(200), reached_nodes(doubling_chain(200))) == bulk(200, 20_100)

test "each book that the export reaches counts once, and no other" (sample: Sample) {
  graph = suggest(sample.graph(), kept: Set()).remaining
  reached = reached_in(graph)
  expect each_book_once(graph, reached_nodes(graph))
    == bulk(reached.size, reached.sum(node => node + 1))
}
