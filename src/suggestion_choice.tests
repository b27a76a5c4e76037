import random
import ./link_graph { top }
import ./samples { Sample, doubling_chain, graph_of, reaches, walk }
import ./ways_in { ways_in_for_suggestions }

fn suggested_links(graph: LinkGraph) -> List<Size> {
  choose_suggested(graph).map(entry => entry.link.number).sorted()
}

test "a library with no cycle loses no link" { expect suggested_links(doubling_chain(50)) == [] }

test "a cycle through real folders is broken at its link" {
  // Link 0 enters a subfolder before its parent is seen, so a depth-first search would break it
  // there.
  graph = graph_of(4, subfolders: [(0, 1), (0, 2), (2, 3)], links: [(1, 3), (3, 2)])
  expect choose_suggested(graph).map(entry => (entry.link, entry.outline.first))
    == [(Link { number: 1, from: 3, to: 2 }, [2, 3])]
}

test "the only way to an outside folder stays, though more links go in its place" {
  expect suggested_links(graph_of(2, [], links: [(0, 1), (1, 0), (1, 0)])) == [1, 2]
}

test "a folder that the ways in gave up is reached by a link that's met first" {
  // Node 1 can never be reached. The ways in give up node 3 as well, but link 3 leads there.
  links = [(0, 2), (0, 4), (4, 1), (4, 3), (3, 1)]
  graph = graph_of(5, subfolders: [(3, 2), (1, 4)], links)
  expect ways_in_for_suggestions(graph).map(way => way.number) == [0, 1]
  expect suggested_links(graph) == [2, 4]
}

test "a cycle that the export no longer reaches is broken too" {
  // Node 1 holds the library, and also node 2, which links to itself.
  expect suggested_links(graph_of(3, subfolders: [(1, 0), (1, 2)], links: [(0, 1), (2, 2)]))
    == [0, 1]
}

fn check_suggested(graph: LinkGraph, suggested: [Size]) {
  for node in 0..graph.nodes.size { expect walk(graph, node, suggested) is not none }
  for link in graph.links().filter(link => suggested.has(link.number)) {
    others = suggested.filter(other => other != link.number)
    expect walk(graph, link.from, others) is none
    expect (walk(graph, top, others) is none) == reaches(graph, top, link.from, suggested)
  }
}

test "every shelf ends without the suggested links, and not with any one back" (sample: Sample) {
  graph = sample.graph()
  check_suggested(graph, suggested_links(graph))
}

test "no cycle is left and no link is needless, in any order" (sample: Sample, seed: u32) {
  graph = sample.graph()
  var links = graph.links(), rng = random.new(seed)
  rng.shuffle(edit links)
  components = List.filled_by(each(0, 6), _ => u32(rng.below(2)))
  check_suggested(graph, suggest_in_order(graph, components, links).map(entry => entry.link.number))
}

test "each suggested link's cycle is real, and needs no other that's suggested" (sample: Sample) {
  graph = sample.graph()
  left_out = suggested_links(graph)
  for Suggested { link, outline, .. } in choose_suggested(graph) {
    expect outline.omitted == 0
    cycle = outline.first + outline.last
    expect graph.links().has(link)
    expect cycle.first() == link.to and cycle.last() == link.from
    expect Set.of(cycle).size == cycle.size
    for at in 1..cycle.size {
      expect graph.nodes[cycle[at - 1]].edges.any(
        edge => edge.to == cycle[at] and not (edge.link is some(number) and left_out.has(number))
      )
    }
  }
}

test "no folder drops out of the export, if none outside has subfolders" (sample: Sample) {
  graph = Sample { ..sample, subfolders: sample.subfolders.filter(pair => pair.0 == top) }.graph()
  for node in 0..graph.nodes.size {
    expect reaches(graph, top, node, suggested_links(graph)) == reaches(graph, top, node)
  }
}

test "one stray link is suggested, and not the many that it ties into cycles" {
  // Five layers of three shelves, each linked to the whole next layer. Link 0 leads back.
  var links: List<(Int, Int)> = [(1, 15)]
  for from in 4..16 {
    layer = (from - 1) / 3
    for to in 3 * layer - 2..=3 * layer { links.push((from, to)) }
  }

  expect suggested_links(graph_of(16, List.filled_by(15, shelf => (0, shelf + 1)), links)) == [0]
}

test "a tangle of 100,000 shelves, each linked to the top and to both neighbors" {
  set_time_limit(120s)
  size = 100_000
  var links = List<(Int, Int)>()
  for shelf in 1..size {
    links.extend([(shelf, 0), (shelf, shelf + 1), (shelf + 1, shelf)])
  }

  graph = graph_of(size + 1, List.filled_by(size, shelf => (0, shelf + 1)), links)
  expect suggested_links(graph).size == 2 * (size - 1)
}

test "a chain of 100,000 outside shelves, each linked twice to the next, with one link back" {
  size = 100_000
  links = List.filled_by(2 * size - 1, link => (link / 2, (link / 2 + 1) % size))
  expect suggested_links(graph_of(size, [], links)) == [2 * size - 2]
}
