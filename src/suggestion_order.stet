// Decides which links get the first chance to stay. Of those on a cycle, the last is suggested.
import ./acyclic { Acyclic }
import ./link_graph { Link, LinkGraph, are_all_links, has_distinct_links, top }
import ./meaning { subfolders_nest }
import ./suspects { find_suspects }
import ./ways_in { ways_in_for_suggestions }

// Returns all the links, with those that are best left out last.
pub fn best_order(graph: LinkGraph, components: [u32]) -> List<Link> {
  proved require subfolders_nest(graph.nodes), has_distinct_links(graph.nodes)
  claim are_all_links(graph.nodes, result)

  turns = choose_turns(graph, components)
  var links = graph.links()
  links.sort_by_int(link => turns.get(link.number) else 0)
  links
}

// Maps each link's number to its place in the order.
fn choose_turns(graph: LinkGraph, components: [u32]) -> Map<Size, Int> {
  proved require subfolders_nest(graph.nodes)

  var acyclic = Acyclic.new(graph, components)
  OtherLinks { blocked, undecided } = add_ways_in(graph, edit acyclic)
  doubtful = blocked + find_suspects(acyclic.targets(), undecided).reversed()

  // The others make no cycle. Adding those from the bottom up keeps each search for one short,
  // since no link leads to the new link's folder yet.
  harmless = graph.without(Set.of(doubtful.map(link => link.number)))
  heights = harmless.shape().strongly_connected_components().labels
  var turns = Map.of(harmless.links(), link => (link.number, Int(heights[link.from])))
  for at, link in doubtful { turns[link.number] = graph.nodes.size + at }
  turns
}

// `blocked` would bring in a new folder, but close a cycle. `undecided` is the other links that are
// on a cycle and haven't been added.
data OtherLinks { blocked: List<Link> = [], undecided: List<Link> = [] }

// Favors the links that bring a new folder into the export, since it may lose books without one.
// Those that were chosen with the whole graph in view come before those that are just met first.
fn add_ways_in(graph: LinkGraph, edit acyclic: Acyclic) -> OtherLinks {
  var chosen = Set<Size>()
  for link in ways_in_for_suggestions(graph) {
    if acyclic.add_unless_cycle(link) is not none { panic("the ways in make a cycle") }
    chosen.add(link.number)
  }

  var is_reached = List.filled(graph.nodes.size, false)
  var waiting = Deque<Link>()
  var others = OtherLinks {}
  reach(graph, top, edit is_reached, edit waiting)
  while waiting.pop_front() is some(link) {
    if chosen.has(link.number) {
      reach(graph, link.to, edit is_reached, edit waiting)
    } else if is_reached[link.to] {
      others.undecided.push(link)
    } else if acyclic.add_unless_cycle(link) is none {
      reach(graph, link.to, edit is_reached, edit waiting)
    } else {
      others.blocked.push(link)
    }
  }

  others.undecided.append(graph.links().filter(link => not is_reached[link.from]))
  others.undecided.retain(link => acyclic.may_be_on_cycle(link.from, link.to))
  others
}

// Marks a node and the real folders below it, and queues the links in those that are new.
fn reach(graph: LinkGraph, start: Size, edit is_reached: List<Bool>, edit links: Deque<Link>) {
  var folders: List<Size> = [start]
  while folders.pop() is some(from) {
    if replace(edit is_reached[from], true) { continue }
    for edge in graph.nodes[from].edges {
      match edge.link {
        some(number) => links.push_back(Link { number, from, to: edge.to })
        none => folders.push(edge.to)
      }
    }
  }
}
