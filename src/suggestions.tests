import ./samples { Sample, bulk, chosen_links, graph_of, planted, reaches, walk }

test "the total is what a walk finds without the suggested links" (sample: Sample) {
  graph = sample.graph()
  Suggestions { links, total, .. } = suggest(graph, kept: Set())
  walked = walk(graph, top, links.map(entry => entry.link.number))
  expect walked.map(((files, bytes)) => bulk(files, bytes)) == total
}

fn suggested_links(graph: LinkGraph, kept: [Size]) -> List<Size> {
  suggest(graph, Set.of(kept)).links.map(entry => entry.link.number).sorted()
}

test "other links are suggested in place of a kept one" {
  graph = graph_of(3, subfolders: [(0, 1), (0, 2)], links: [(1, 2), (1, 2), (2, 1)])
  expect suggested_links(graph, []) == [2] and suggested_links(graph, [2]) == [0, 1]
}

test "the way to an outside folder goes if the way back is kept, and another way in stays" {
  graph = graph_of(4, subfolders: [(0, 1), (0, 2)], links: [(2, 3), (3, 2), (1, 3)])
  expect suggested_links(graph, []) == [1] and suggested_links(graph, [1]) == [0]
}

test "a cycle of kept links is refused, even where the export wouldn't go" {
  // Node 1 holds the library, and also node 2, which links to itself.
  graph = graph_of(3, subfolders: [(1, 0), (1, 2)], links: [(0, 1), (2, 2)])
  expect suggested_links(graph, [each(0, 1)]) fails KeptCycle { .. }
}

test "no kept link is suggested, or else those that make a cycle are named" (
  sample: Sample,
  choice: u16,
) {
  graph = sample.graph()
  kept = chosen_links(graph, choice)
  others = chosen_links(graph, ~choice)
  on_cycle = graph.links()
    .filter(link => kept.has(link.number) and reaches(graph, link.to, link.from, others))
  suggested = suggested_links(graph, kept) catch refusal {
    expect not on_cycle.is_empty()
      and refusal.links.sorted_by(link => link.number) == on_cycle.sorted_by(link => link.number)
    return
  }

  expect on_cycle.is_empty() and suggested.all(link => others.has(link))
  for node in 0..graph.nodes.size { expect walk(graph, node, suggested) is not none }
  for link in graph.links().filter(link => suggested.has(link.number)) {
    expect walk(graph, link.from, suggested.filter(other => other != link.number)) is none
  }
}

test "every node stays in reach if any plan leaves it so" (seed: u32) {
  library = planted(seed)
  suggested = suggested_links(library.graph, library.kept)
  for node in 0..library.graph.nodes.size { expect reaches(library.graph, top, node, suggested) }
}
