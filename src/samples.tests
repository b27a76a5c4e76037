// Small graphs for tests, and a slow model of an export that shares nothing with the program.
import big { Nat }
import random
import ./bulk { Bulk }
import ./link_graph { Edge, Link, LinkGraph, Node }

pub fn bulk(files: Int, bytes: Int) -> Bulk {
  Bulk { files: Nat.from_u64(u64(files)), bytes: Nat.from_u64(u64(bytes)) }
}

// Node n holds one file of n + 1 bytes. Each pair is (from, to), and links are numbered in order.
pub fn graph_of(size: Int, subfolders: [(Int, Int)], links: [(Int, Int)]) -> LinkGraph {
  var nodes = List.filled_by(size, node => Node { own: bulk(1, node + 1), edges: [] })
  for (from, to) in subfolders { nodes[from].edges.push(Edge { to, link: none }) }
  for link, (from, to) in links { nodes[from].edges.push(Edge { to, link }) }
  LinkGraph { nodes }
}

// Each node but the last has two links to the next one.
pub fn doubling_chain(size: Int) -> LinkGraph {
  graph_of(size, [], List.filled_by(2 * (size - 1), link => (link / 2, link / 2 + 1)))
}

const sample_size = 6

pub type SampleNode = Int where 0 <= it < sample_size

// A library to generate. Any node may be another's subfolder, even the top, as on a real disk.
pub data Sample {
  subfolders: List<(SampleNode, SampleNode)>,
  links: List<(SampleNode, SampleNode)>,
} where links.size <= 14

pub fn Sample.graph(self) -> LinkGraph {
  // A real folder has only one parent, and can't be inside itself.
  var parents = Map<Int, Int>(), subfolders = List<(Int, Int)>()
  for (parent, child) in @subfolders {
    var above: Int = parent
    while parents.get(above) is some(next) { above = next }
    if parents.has(child) or above == child { continue }
    parents[child] = parent
    subfolders.push((parent, child))
  }

  graph_of(sample_size, subfolders, @links.map(((from, to)) => (Int(from), Int(to))))
}

// The links whose numbers are the bits of `choice` that are set.
pub fn chosen_links(graph: LinkGraph, choice: u16) -> List<Size> {
  graph.links().map(link => link.number).filter(number => ((choice >> number) & 1) == 1)
}

// The same library, but every link leads to a higher number and every subfolder is in the top. So
// it has no cycle, and many more ways to each node than the suggestions would leave.
pub fn Sample.graph_that_ends(self) -> LinkGraph {
  subfolders = Set.of(@subfolders.first_items(3).map(pair => (0, Int(pair.1))))
  links = @links.map(((a, b)) => (Int(min(a, b)), Int(max(a, b))))
  graph_of(
    sample_size,
    subfolders.keys().filter(pair => pair.1 != 0),
    links.filter(pair => pair.0 != pair.1).first_items(10),
  )
}

// A library that's known to have a plan which loses nothing: leave out `strays`, and none of
// `kept`.
pub data Planted { graph: LinkGraph, kept: List<Size>, strays: List<Size> }

type Role = way_in | kept | stray

// Each node is a subfolder of one just before it, or has a link from one, and kept links lead
// onward too. Strays lead a little way back, or are short cuts, which tempt a plan to take the
// wrong way in.
pub fn planted(seed: u32) -> Planted {
  var rng = random.new(seed), subfolders = List<(Int, Int)>(), links = List<(Int, Int, Role)>()
  size = 20
  keeps_links = rng.below(3) > 0
  for node in 1..size {
    from = max(node - 1 - rng.below(2), 0)
    if rng.below(4) == 0 {
      subfolders.push((from, node))
    } else {
      links.push((from, node, :way_in))
    }

    if keeps_links and rng.below(4) == 0 { links.push((rng.below(node), node, :kept)) }
    links.push((node, max(node - rng.below(6), 0), :stray))
  }

  // The short cuts may start from one more node, which kept links copy many times.
  hub = size
  for _ in 0..4 {
    links.push((0, hub, if keeps_links { :kept } else { :way_in }))
  }

  for _ in 0..3 {
    links.push((if rng.below(3) == 0 { 0 } else { hub }, rng.below(size), :stray))
  }

  rng.shuffle(edit links)
  numbers = List<Size>.filled_by(links.size, number => number)
  Planted {
    graph: graph_of(size + 1, subfolders, links.map(link => (link.0, link.1))),
    kept: numbers.filter(number => links[number].2 is :kept),
    strays: numbers.filter(number => links[number].2 is :stray),
  }
}

// Walks every branch as an export would, but for the links that are left out. Returns the files and
// bytes, or none if it comes to a folder that it's already inside.
pub fn walk(graph: LinkGraph, start: Int, left_out: [Size] = []) -> (Int, Int)? {
  walk_inside(graph, start, left_out, [])
}

fn walk_inside(graph: LinkGraph, at: Int, left_out: [Size], inside: [Int]) -> (Int, Int)? {
  if inside.has(at) { return none }
  var files = 1, bytes = at + 1
  for edge in graph.nodes[at].edges {
    if edge.link is some(link) and left_out.has(link) { continue }
    (more_files, more_bytes) = try walk_inside(graph, edge.to, left_out, inside + [at])
    files += more_files
    bytes += more_bytes
  }

  (files, bytes)
}

// The fewest bytes that an export which ends can be trimmed to, found by trying every choice of
// links that aren't kept and whose loss leaves every node in reach.
pub fn least_bytes(graph: LinkGraph, kept: [Size], left_out: [Size] = []) -> Int {
  var least = (walk(graph, 0, left_out) else panic("the export has to end")).1
  for Link { number, from, to } in graph.links() {
    if kept.has(number) or left_out.any(earlier => earlier >= number) { continue }
    more = left_out + [number]
    if reaches(graph, 0, from) and reaches(graph, 0, to, more) {
      least = min(least, least_bytes(graph, kept, more))
    }
  }

  least
}

pub fn reaches(graph: LinkGraph, start: Int, goal: Int, left_out: [Size] = []) -> Bool {
  var reached = Set.of([start])
  for _ in graph.nodes {
    for from in reached.keys() {
      for edge in graph.nodes[from].edges {
        if not (edge.link is some(link) and left_out.has(link)) { reached.add(edge.to) }
      }
    }
  }

  reached.has(goal)
}

// The nodes that an export of the top comes to.
pub fn reached_in(graph: LinkGraph) -> List<Int> {
  List.filled_by(graph.nodes.size, node => node).filter(node => reaches(graph, 0, node))
}
