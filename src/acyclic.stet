// The edges that have been chosen to stay, which never make a cycle.
import ./link_graph { Link, LinkGraph, Node }
import ./meaning { Trip, has_subfolder, is_round_trip, stays_level, subfolders_nest }
import ./search { Edges, is_path, leads }

// An edge that leads to a lower level is on no cycle, so `edges` leaves those out.
pub type Acyclic { levels: List<u32>, edges: Edges }
  claim @levels.size == @edges.targets().size
  claim every trip: Trip { not goes_round(@edges.targets(), trip.stops) }

spec fn goes_round(targets: [List<Size>], stops: [Int]) -> Bool {
  is_round_trip(stops) and every i in 0..stops.size - 1 { leads(targets, stops[i], stops[i + 1]) }
}

// Whether an edge like this has been added, or is harmless because it leads to a lower level.
pub spec fn Acyclic.allows(self, from: Int, to: Int) -> Bool {
  0 <= from < @levels.size
    and 0 <= to < @levels.size
    and (@levels[to] < @levels[from]
      or (@levels[to] == @levels[from] and leads(@targets(), from, to)))
}

pub spec fn Acyclic.is_for(self, nodes: [Node]) -> Bool { never_climb(nodes, @levels) }

spec fn never_climb(nodes: [Node], levels: [u32]) -> Bool {
  levels.size == nodes.size and every from, node in nodes {
    every edge in node.edges { edge.to < levels.size and levels[edge.to] <= levels[from] }
  }
}

// Starts with the real subfolders, and no links.
pub fn Acyclic.new(graph: LinkGraph, components: [u32]) -> Acyclic {
  proved require subfolders_nest(graph.nodes)
  claim result.is_for(graph.nodes)
  claim every from, node in graph.nodes {
    every edge in node.edges {
      if edge.link is none { result.allows(from, edge.to) }
    }
  }

  claim are_subfolders(graph.nodes, result.targets())

  levels = levels_of(graph, components)
  var edges = Edges.new(graph.nodes.size)
  for from, node in graph.nodes {
    invariant edges.targets().size == levels.size, are_subfolders(graph.nodes, edges.targets())
    invariant every at in 0..from {
      every edge in graph.nodes[at].edges {
        if edge.link is none and levels[at] == levels[edge.to] {
          leads(edges.targets(), at, edge.to)
        }
      }
    }

    for done, edge in node.edges {
      invariant edges.targets().size == levels.size, are_subfolders(graph.nodes, edges.targets())
      invariant every at in 0..from {
        every other in graph.nodes[at].edges {
          if other.link is none and levels[at] == levels[other.to] {
            leads(edges.targets(), at, other.to)
          }
        }
      }

      invariant every other in node.edges[..done] {
        if other.link is none and levels[from] == levels[other.to] {
          leads(edges.targets(), from, other.to)
        }
      }

      if edge.link is none and levels[from] == levels[edge.to] { edges.add(from, edge.to) }
    }
  }

  Acyclic { levels, edges }
}

pub spec fn are_subfolders(nodes: [Node], targets: [List<Size>]) -> Bool {
  every from in 0..targets.size {
    every to: Int {
      if leads(targets, from, to) { has_subfolder(nodes, from, to) }
    }
  }
}

// Numbers the nodes so that no edge leads to a higher number. The components are the finest such
// levels. Finding them isn't proved, so they're checked, and one level for all is only slower.
fn levels_of(graph: LinkGraph, components: [u32]) -> List<u32> {
  claim never_climb(graph.nodes, result)

  var are_levels = components.size == graph.nodes.size
  for from, node in graph.nodes {
    are_levels = are_levels and node.edges.all(edge => components[edge.to] <= components[from])
  }

  if are_levels { copy components } else { List.filled(graph.nodes.size, u32(0)) }
}

pub fn Acyclic.may_be_on_cycle(self, from: Size, to: Size) -> Bool { @levels[from] == @levels[to] }

// Adds the link, or else returns the cycle that it would close, from its target to its own folder.
pub fn Acyclic.add_unless_cycle(edit self, link: Link) -> List<Size>? {
  require link.from < @levels.size, link.to < @levels.size
  claim @levels == old @levels
  claim every from: Int {
    every to: Int {
      if (old self).allows(from, to) { @allows(from, to) }
    }
  }

  claim if result is none and @levels[link.to] <= @levels[link.from] { @allows(link.from, link.to) }
  claim if result is some(cycle) { is_path(@targets(), cycle, link.to, link.from) }
  claim every from: Int {
    every to: Int {
      leads(@targets(), from, to)
        == (leads((old self).targets(), from, to)
          or (result is none
            and @may_be_on_cycle(link.from, link.to)
            and from == link.from
            and to == link.to))
    }
  }

  if not @may_be_on_cycle(link.from, link.to) { return none }
  if @edges.path(link.to, link.from) is some(cycle) { return cycle }

  // Nothing leaves the side that the link leads into, so no round trip can use the link.
  spec searched = @edges
  @edges.add(link.from, link.to)
  prove every trip: Trip { not goes_round(@edges.targets(), trip.stops) } by {
    if goes_round(@edges.targets(), trip.stops) {
      stays_level(trip.stops, node => if searched.is_near_side(node) { 0 } else { 1 })
      prove goes_round(searched.targets(), trip.stops)  // But there was none before.
    }
  }

  none
}

// Lists the targets of each node's edges.
pub fn Acyclic.targets(self) -> [List<Size>] { @edges.targets() }

pub proof fn allows_no_round_trip(acyclic: Acyclic, trip: Trip) {
  claim not (is_round_trip(trip.stops)
    and every i in 0..trip.stops.size - 1 { acyclic.allows(trip.stops[i], trip.stops[i + 1]) })

  if is_round_trip(trip.stops)
      and every i in 0..trip.stops.size - 1 { acyclic.allows(trip.stops[i], trip.stops[i + 1]) } {
    stays_level(trip.stops, node => Int(acyclic.levels.get(node) else 0))
  }
}
