// What an export does, said as plainly as possible, for the claims. None of this is ever run.
import ./bulk { Bulk, Measure }
import ./link_graph { Node }

// Whether an export that starts at a node ever gets this many steps below it.
pub spec fn can_descend(nodes: [Node], at: Int, steps: Int) -> Bool {
  decreases max(steps, 0)

  if not 0 <= at < nodes.size { return false }
  steps <= 0 or any edge in nodes[at].edges { can_descend(nodes, edge.to, steps - 1) }
}

pub spec fn is_endless(nodes: [Node], at: Int) -> Bool {
  every steps: Int { can_descend(nodes, at, steps) }
}

// What an export copies from its first few levels, by walking every branch.
pub spec fn copied(nodes: [Node], at: Int, levels: Int, measure: Measure) -> Int {
  decreases max(levels, 0)

  if levels <= 0 or not 0 <= at < nodes.size { return 0 }
  nodes[at].own.amount(measure)
    + nodes[at].edges.sum(edge => copied(nodes, edge.to, levels - 1, measure))
}

// Whether this total is what an export copies, once it has been through all the levels there are.
pub spec fn is_exact(nodes: [Node], at: Int, total: Bulk) -> Bool {
  every levels: Int {
    every measure: Measure {
      if not can_descend(nodes, at, levels) {
        total.amount(measure) == copied(nodes, at, levels, measure)
      }
    }
  }
}
