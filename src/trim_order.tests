import ./samples { Sample, doubling_chain, graph_of, reached_in, reaches, walk }
import ./suggestions { suggest }

expect log_of(Nat.from_u64(3).pow(5000)).is_near(5000.0 * F64(3).ln(), 1e-9)
expect log_sum(F64(2).ln(), F64(5).ln()).is_near(F64(7).ln(), 1e-12)
expect log_sum(log_of(Nat.zero()), log_of(Nat.zero())) == log_of(Nat.zero())

test "a link whose bulk went with an earlier one waits its turn" {
  // Link 1 adds 14 bytes, link 0 adds 9, and link 2 adds 5. But without link 1, link 0 adds only 2.
  subfolders = [(0, 1), (0, 4), (0, 6)]
  graph = graph_of(7, subfolders, links: [(0, 1), (1, 6), (0, 4)])
  expect trim_order(graph, Nat.zero()) == [1, 2, 0]
}

test "the first link is the heaviest, even by a margin that a float can't see" {
  var graph = graph_of(3, subfolders: [(0, 1), (0, 2)], links: [(0, 1), (0, 2)])
  heavier = each(1, 2)
  graph.nodes[1].own.bytes = Nat.from_u64(1).shl(100)
  graph.nodes[2].own.bytes = Nat.from_u64(1).shl(100)
  graph.nodes[heavier].own.bytes = Nat.from_u64(1).shl(100).add(Nat.from_u64(1))
  expect trim_order(graph, Nat.zero())[0] == heavier - 1
}

test "one of each pair is trimmed from a chain whose totals are beyond a float" {
  expect trim_order(doubling_chain(2000), Nat.zero()).map(link => link / 2).sorted()
    == List.filled_by(1999, pair => pair)
}

test "trimming the whole order leaves each node that was reached, once" (sample: Sample, size: u8) {
  graph = suggest(sample.graph(), kept: Set()).remaining
  reached = reached_in(graph)
  order = trim_order(graph, Nat.from_u64(size))
  expect reached.all(node => reaches(graph, top, node, order))
  expect walk(graph, top, order) == (reached.size, reached.sum(node => node + 1))
}

test "each link in the order saves the most of those that lose nothing" (sample: Sample) {
  graph = suggest(sample.graph(), kept: Set()).remaining
  order = trim_order(graph, Nat.zero())
  for done in 0..order.size {
    (_, left) = walk(graph, top, order[..done + 1]) else panic("the suggestions leave no cycle")
    for link in graph.links() {
      instead = order[..done] + [link.number]
      (_, left_instead) = walk(graph, top, instead) else panic("nor is there one now")
      expect left <= left_instead or not reaches(graph, top, link.to, instead)
    }
  }
}
