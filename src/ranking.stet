// Ranks links by the bulk that they add, which is what the export would lose without each one.
part proofs/ranking, proofs/restoring

import big { Nat }
import ./bulk { Bulk, Measure }
import ./link_graph { Edge, Link, LinkGraph, Node, has_distinct_links, has_link, top }
import ./meaning {
  all_end, arrivals, can_descend, copied, copied_restoring, copied_skipping, follows, is_endless,
  is_exact, is_exact_for_link, is_exact_if_restored,
}
import ./totals { totals }
import ./visits { is_visit_count, visit_counts }

// An export follows the link `times` times, and copies `added` by way of it.
pub data Ranked { link: Link, times: Nat, added: Bulk }

// Each entry is a link that the export follows, with its exact numbers.
pub spec fn are_exact(nodes: [Node], ranking: [Ranked]) -> Bool {
  every entry in ranking {
    has_link(nodes, entry.link)
      and entry.times.value() > 0
      and is_exact_for_link(nodes, entry.link.number, entry.times.value(), entry.added)
  }
}

// Each link that the export follows has one entry.
pub spec fn is_complete(nodes: [Node], ranking: [Ranked]) -> Bool {
  ranking.all_distinct(entry => entry.link.number) and every link: Link {
    if has_link(nodes, link) and is_followed(nodes, link) {
      any entry in ranking { entry.link == link }
    }
  }
}

spec fn is_followed(nodes: [Node], link: Link) -> Bool {
  any levels: Int {
    not can_descend(nodes, top, levels) and follows(nodes, top, levels, link.number) > 0
  }
}

// Each entry is a different link of `whole`, with the exact numbers for putting it back in `left`.
pub spec fn are_exact_if_restored(whole: [Node], left: [Node], ranking: [Ranked]) -> Bool {
  ranking.all_distinct(entry => entry.link.number) and every entry in ranking {
    has_link(whole, entry.link)
      and is_exact_if_restored(whole, left, entry.link, entry.times.value(), entry.added)
  }
}

// The entries are for just the links that have these numbers.
pub spec fn has_just(nodes: [Node], numbers: Set<Size>, ranking: [Ranked]) -> Bool {
  (every entry in ranking { numbers.has(entry.link.number) }) and every link: Link {
    if has_link(nodes, link) and numbers.has(link.number) {
      any entry in ranking { entry.link == link }
    }
  }
}

// The most bytes come first, then the most files, and then the link that the scan met first.
pub spec fn is_in_order(ranking: [Ranked]) -> Bool {
  every later in 0..ranking.size {
    every earlier in 0..later {
      a = ranking[earlier]
      b = ranking[later]
      more_bytes = a.added.amount(:bytes) - b.added.amount(:bytes)
      more_files = a.added.amount(:files) - b.added.amount(:files)
      more_bytes > 0
        or (more_bytes == 0
          and (more_files > 0 or (more_files == 0 and a.link.number < b.link.number)))
    }
  }
}

pub fn rank(graph: LinkGraph) -> List<Ranked> {
  proved require has_distinct_links(graph.nodes), all_end(graph.nodes)
  claim are_exact(graph.nodes, result), is_complete(graph.nodes, result), is_in_order(result)

  var ranked = measure_links(graph)
  ranked.sort_with(comes_before)
  ranked
}

// Ranks the links that are left out of `left`, by what each would add if only it were put back.
pub fn rank_left_out(whole: LinkGraph, left: LinkGraph, numbers: Set<Size>) -> List<Ranked> {
  proved require has_distinct_links(whole.nodes), all_end(whole.nodes)
  proved require left.is_all_but(whole, numbers), all_end(left.nodes)
  claim are_exact_if_restored(whole.nodes, left.nodes, result)
  claim has_just(whole.nodes, numbers, result), is_in_order(result)

  var ranked = measure_left_out(whole, left, numbers)
  ranked.sort_with(comes_before)
  ranked
}

fn comes_before(a: Ranked, b: Ranked) -> Bool {
  by_bytes = a.added.bytes.compare(b.added.bytes)
  if by_bytes != 0 { return by_bytes > 0 }
  by_files = a.added.files.compare(b.added.files)
  if by_files != 0 { by_files > 0 } else { a.link.number < b.link.number }
}

fn measure_links(graph: LinkGraph) -> List<Ranked> {
  proved require has_distinct_links(graph.nodes), all_end(graph.nodes)
  claim are_exact(graph.nodes, result), is_complete(graph.nodes, result)

  below = totals(graph)
  visits = visit_counts(graph)
  links = graph.links()
  var ranked = List<Ranked>()
  for done, link in links {
    invariant are_exact(graph.nodes, ranked), ranked.all_distinct(entry => entry.link.number)
    invariant every entry in ranked {
      any i in 0..done { links[i] == entry.link }
    }

    invariant every i in 0..done {
      if is_followed(graph.nodes, links[i]) {
        any entry in ranked { entry.link == links[i] }
      }
    }

    times = visits[link.from]
    prove below[link.to] is not none  // So the next line can't stop the program.
    target = below[link.to] else never
    added = target.times(times)
    proof visits_measure_a_link(graph.nodes, link, times.value(), target, added)
    if not times.is_zero() { ranked.push(Ranked { link, times, added }) }
  }

  ranked
}

fn measure_left_out(whole: LinkGraph, left: LinkGraph, numbers: Set<Size>) -> List<Ranked> {
  proved require has_distinct_links(whole.nodes), all_end(whole.nodes)
  proved require is_within(left.nodes, whole.nodes), all_end(left.nodes)
  claim are_exact_if_restored(whole.nodes, left.nodes, result),
    has_just(whole.nodes, numbers, result)

  below = totals(left)
  visits = visit_counts(left)
  links = whole.links()
  var ranked = List<Ranked>()
  for done, link in links {
    invariant are_exact_if_restored(whole.nodes, left.nodes, ranked)
    invariant every entry in ranked {
      numbers.has(entry.link.number) and any i in 0..done { links[i] == entry.link }
    }

    invariant every i in 0..done {
      if numbers.has(links[i].number) {
        any entry in ranked { entry.link == links[i] }
      }
    }

    if not numbers.has(link.number) { continue }
    times = visits[link.from]
    prove below[link.to] is not none  // So the next line can't stop the program.
    target = below[link.to] else never
    added = target.times(times)
    proof visits_measure_a_restored_link(
      whole.nodes,
      left.nodes,
      link,
      times.value(),
      target,
      added,
    )
    ranked.push(Ranked { link, times, added })
  }

  ranked
}
