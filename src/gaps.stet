// Works out which numbers may lack something that couldn't be read.
import ./bulk { Bulk, Measure }
import ./library { Uncounted }
import ./link_graph { LinkGraph, Node, top }
import ./meaning {
  can_descend, copied, copied_skipping, follows, is_endless, is_exact, is_exact_for_link,
}

// Whether this folder, or something directly in it, couldn't be read.
pub spec fn has_gap(uncounted: [Uncounted], at: Int) -> Bool {
  any entry in uncounted { entry.folder == at and entry.reason is :unreadable(_) }
}

// Whether an export that starts at a node ever comes to a gap.
pub spec fn reaches_gap(nodes: [Node], uncounted: [Uncounted], at: Int) -> Bool {
  any steps: Steps { has_gap_within(nodes, uncounted, at, steps.count) }
}

spec data Steps { count: Int }

spec fn has_gap_within(nodes: [Node], uncounted: [Uncounted], at: Int, steps: Int) -> Bool {
  decreases max(steps, 0)

  if not 0 <= at < nodes.size { return false }
  has_gap(uncounted, at)
    or (steps > 0
      and any edge in nodes[at].edges { has_gap_within(nodes, uncounted, edge.to, steps - 1) })
}

pub spec fn marks_gaps(nodes: [Node], uncounted: [Uncounted], is_partial: [Bool]) -> Bool {
  is_partial.size == nodes.size
    and every at, is_marked in is_partial { is_marked == reaches_gap(nodes, uncounted, at) }
}

// Marks the nodes that reach a gap, by searching back from the gaps.
pub fn partial_nodes(graph: LinkGraph, uncounted: [Uncounted]) -> List<Bool> {
  claim marks_gaps(graph.nodes, uncounted, result)

  sources = sources_of(graph)
  var is_partial = List.filled(graph.nodes.size, false)
  var waiting = uncounted.filter(entry => entry.reason is :unreadable(_)).map(entry => entry.folder)
  prove every at in waiting {
    if at < graph.nodes.size { reaches_gap(graph.nodes, uncounted, at) }
  } by {
    prove has_gap_within(graph.nodes, uncounted, at, Steps { count: 0 }.count)
  }

  while waiting.pop() is some(at) {
    invariant every node in 0..is_partial.size {
      if is_partial[node] or waiting.has(node) { reaches_gap(graph.nodes, uncounted, node) }
    }

    invariant every node in 0..is_partial.size {
      if has_gap(uncounted, node) or any edge in graph.nodes[node].edges { is_partial[edge.to] } {
        is_partial[node] or waiting.has(node)
      }
    }

    if replace(edit is_partial[at], true) { continue }
    waiting.extend(sources[at])
    prove every from in sources[at] { reaches_gap(graph.nodes, uncounted, from) } by {
      one_step_further(graph.nodes, uncounted, from, at)
    }
  }

  prove every at in 0..is_partial.size {
    every steps: Steps {
      if has_gap_within(graph.nodes, uncounted, at, steps.count) { is_partial[at] }
    }
  } by {
    none_is_missed(graph.nodes, uncounted, is_partial, steps.count)
  }

  is_partial
}

// Lists the nodes that lead straight to each node.
fn sources_of(graph: LinkGraph) -> List<List<Size>> {
  claim result.size == graph.nodes.size
  claim every to, sources in result {
    every from in sources {
      from < graph.nodes.size and any edge in graph.nodes[from].edges { edge.to == to }
    }
  }

  claim every from, node in graph.nodes {
    every edge in node.edges { result[edge.to].has(from) }
  }

  var sources = List<List<Size>>.filled(graph.nodes.size, [])
  for from, node in graph.nodes {
    for edge in node.edges { sources[edge.to].push(from) }
  }

  sources
}

proof fn one_step_further(nodes: [Node], uncounted: [Uncounted], from: Size, to: Size) {
  require from < nodes.size,
    reaches_gap(nodes, uncounted, to),
    any edge in nodes[from].edges { edge.to == to }
  claim reaches_gap(nodes, uncounted, from)

  prove every steps: Steps {
    if has_gap_within(nodes, uncounted, to, steps.count) { reaches_gap(nodes, uncounted, from) }
  } by {
    spec more = Steps { count: max(steps.count, 0) + 1 }
    prove has_gap_within(nodes, uncounted, to, more.count - 1)
    prove has_gap_within(nodes, uncounted, from, more.count)
  }
}

proof fn none_is_missed(nodes: [Node], uncounted: [Uncounted], is_partial: [Bool], steps: Int) {
  require is_partial.size == nodes.size
  require every at, node in nodes {
    if has_gap(uncounted, at)
        or any edge in node.edges { edge.to < nodes.size and is_partial[edge.to] } {
      is_partial[at]
    }
  }

  claim every at in 0..nodes.size {
    if has_gap_within(nodes, uncounted, at, steps) { is_partial[at] }
  }

  decreases max(steps, 0)

  if steps > 0 { none_is_missed(nodes, uncounted, is_partial, steps - 1) }
}

// Whether `whole` could be the library that was only partly `seen`. It may have any more nodes, and
// anything at all in a folder that has a gap.
pub spec fn could_be(whole: [Node], seen: [Node], uncounted: [Uncounted]) -> Bool {
  whole.size >= seen.size and every at, node in seen {
    (has_gap(uncounted, at) or whole[at] == node)
      and every edge in node.edges { edge.to < seen.size }
  }
}

// These two lemmas show that an unmarked number is still exact, whatever the gaps hide.
pub proof fn an_unmarked_total_is_exact(
  whole: [Node],
  seen: [Node],
  uncounted: [Uncounted],
  at: Size,
  total: Bulk,
) {
  require could_be(whole, seen, uncounted), at < seen.size, not reaches_gap(seen, uncounted, at)
  require is_exact(seen, at, total), not is_endless(seen, at)
  claim is_exact(whole, at, total), not is_endless(whole, at)

  prove every levels: Int {
    every measure: Measure { walks_agree(whole, seen, at, levels, measure, 0) }
  } by {
    gaps_change_nothing(whole, seen, uncounted, at, levels, measure, 0)
  }
}

pub proof fn an_unmarked_link_is_exact(
  whole: [Node],
  seen: [Node],
  uncounted: [Uncounted],
  link: Size,
  times: Int,
  saved: Bulk,
) {
  require could_be(whole, seen, uncounted), top < seen.size, not reaches_gap(seen, uncounted, top)
  require is_exact_for_link(seen, link, times, saved)
  claim is_exact_for_link(whole, link, times, saved)

  prove every levels: Int {
    every measure: Measure { walks_agree(whole, seen, top, levels, measure, link) }
  } by {
    gaps_change_nothing(whole, seen, uncounted, top, levels, measure, link)
  }
}

spec fn walks_agree(
  a: [Node],
  b: [Node],
  at: Int,
  levels: Int,
  measure: Measure,
  link: Int,
) -> Bool {
  can_descend(a, at, levels) == can_descend(b, at, levels)
    and copied(a, at, levels, measure) == copied(b, at, levels, measure)
    and copied_skipping(a, at, levels, measure, link)
      == copied_skipping(b, at, levels, measure, link)
    and follows(a, at, levels, link) == follows(b, at, levels, link)
}

proof fn gaps_change_nothing(
  whole: [Node],
  seen: [Node],
  uncounted: [Uncounted],
  at: Size,
  levels: Int,
  measure: Measure,
  link: Int,
) {
  require could_be(whole, seen, uncounted), at < seen.size, not reaches_gap(seen, uncounted, at)
  claim walks_agree(whole, seen, at, levels, measure, link)
  decreases max(levels, 0)

  prove not has_gap_within(seen, uncounted, at, Steps { count: 0 }.count)
  prove whole[at] == seen[at]

  if levels > 0 {
    prove every edge in seen[at].edges {
      walks_agree(whole, seen, edge.to, levels - 1, measure, link)
    } by {
      if reaches_gap(seen, uncounted, edge.to) { one_step_further(seen, uncounted, at, edge.to) }
      gaps_change_nothing(whole, seen, uncounted, edge.to, levels - 1, measure, link)
    }
  }
}
