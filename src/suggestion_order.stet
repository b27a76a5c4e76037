// Decides which links get the first chance to stay. Of those on a cycle, the last is suggested.
import ./acyclic { Acyclic }
import ./link_graph { Link, LinkGraph, are_all_links, has_distinct_links, top }
import ./meaning { subfolders_nest }
import ./suspects { find_suspects }
import ./ways_in { ways_in_for_suggestions }

// Returns all the links, with those that are best left out last.
pub fn best_order(graph: LinkGraph, components: [u32]) -> List<Link> {
  proved require subfolders_nest(graph.nodes), has_distinct_links(graph.nodes)
  claim are_all_links(graph.nodes, result)

  turns = choose_turns(graph, components)
  var links = graph.links()
  links.sort_by_int(link => turns.get(link.number) else 0)
  links
}

// Maps each link's number to its place in the order.
fn choose_turns(graph: LinkGraph, components: [u32]) -> Map<Size, Int> {
  proved require subfolders_nest(graph.nodes)

  var acyclic = Acyclic.new(graph, components)
  ways = add_ways_in(graph, edit acyclic)
  OtherLinks { blocked, undecided } = add_first_met(graph, ways, edit acyclic)
  doubtful = blocked + find_suspects(acyclic.targets(), undecided).reversed()

  // The others make no cycle. Adding those from the bottom up keeps each search for one short,
  // since no link leads to the new link's folder yet.
  harmless = graph.without(Set.of(doubtful.map(link => link.number)))
  heights = harmless.shape().strongly_connected_components().labels
  var turns = Map.of(harmless.links(), link => (link.number, Int(heights[link.from])))
  for at, link in doubtful { turns[link.number] = graph.nodes.size + at }
  turns
}

// The ways in go first, since the export may lose books without one. Returns their numbers.
fn add_ways_in(graph: LinkGraph, edit acyclic: Acyclic) -> Set<Size> {
  var ways = Set<Size>()
  for link in ways_in_for_suggestions(graph) {
    if acyclic.add_unless_cycle(link) is not none { panic("the ways in make a cycle") }
    ways.add(link.number)
  }

  ways
}

// `blocked` would bring in a new folder, but close a cycle. `undecided` is the other links that are
// on a cycle and haven't been added.
data OtherLinks { blocked: List<Link> = [], undecided: List<Link> = [] }

// Goes out from the top, breadth first, and adds each other link that it meets before its target
// has been reached. The ways in already reach all that they can, but this still matters:
// - Where something has to be cut off, they may give up more nodes than they need to, and this can
//   find a link to one of them that closes no cycle.
// - It favors a link straight to a node that they only reach later, as they may where there are
//   outside subfolders or kept links.
// - It lists the undecided links in the order of meeting, which breaks ties among the suspects.
fn add_first_met(graph: LinkGraph, ways: Set<Size>, edit acyclic: Acyclic) -> OtherLinks {
  var is_reached = List.filled(graph.nodes.size, false)
  var waiting = Deque<Link>()
  var others = OtherLinks {}
  reach(graph, top, edit is_reached, edit waiting)
  while waiting.pop_front() is some(link) {
    if ways.has(link.number) {
      reach(graph, link.to, edit is_reached, edit waiting)
    } else if is_reached[link.to] {
      others.undecided.push(link)
    } else if acyclic.add_unless_cycle(link) is none {
      reach(graph, link.to, edit is_reached, edit waiting)
    } else {
      others.blocked.push(link)
    }
  }

  others.undecided.append(graph.links().filter(link => not is_reached[link.from]))
  others.undecided.retain(link => acyclic.may_be_on_cycle(link.from, link.to))
  others
}

// Marks a node and the real folders below it, and queues the links in those that are new.
fn reach(graph: LinkGraph, start: Size, edit is_reached: List<Bool>, edit links: Deque<Link>) {
  var folders: List<Size> = [start]
  while folders.pop() is some(from) {
    if replace(edit is_reached[from], true) { continue }
    for edge in graph.nodes[from].edges {
      match edge.link {
        some(number) => links.push_back(Link { number, from, to: edge.to })
        none => folders.push(edge.to)
      }
    }
  }
}
