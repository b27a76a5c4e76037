// What an export reaches at all, however many times it does so.
import ./bulk { Bulk, Measure }
import ./link_graph { LinkGraph, Node, top }
import ./meaning { all_end, is_endless, is_reached }
import ./visits { visit_counts }

pub spec fn is_each_book_once(nodes: [Node], once: Bulk) -> Bool {
  every measure: Measure {
    once.amount(measure)
      == range_list(0, nodes.size).sum(at => amount_if_reached(nodes, at, measure))
  }
}

spec fn amount_if_reached(nodes: [Node], at: Int, measure: Measure) -> Int {
  if 0 <= at < nodes.size and is_reached(nodes, at) { nodes[at].own.amount(measure) } else { 0 }
}

pub spec fn marks_reached(nodes: [Node], reached: [Bool]) -> Bool {
  reached.size == nodes.size
    and every at, is_marked in reached { is_marked == is_reached(nodes, at) }
}

pub fn reached_nodes(graph: LinkGraph) -> List<Bool> {
  proved require all_end(graph.nodes)
  claim marks_reached(graph.nodes, result)

  visit_counts(graph).map(count => not count.is_zero())
}

pub fn each_book_once(graph: LinkGraph, reached: [Bool]) -> Bulk {
  proved require marks_reached(graph.nodes, reached)
  claim is_each_book_once(graph.nodes, result)

  var once = Bulk.zero()
  for at, is_marked in reached {
    if is_marked { once = once.plus(graph.nodes[at].own) }
  }

  once
}
