// The edges that have been chosen to stay, and a search for the cycle that one more would close.
import ./link_graph { Link, LinkGraph }

// `ahead` searches along the edges, and `behind` against them. An edge that leads to a lower level
// is on no cycle, so the searches leave those out.
pub type Kept { levels: List<u32>, ahead: Search, behind: Search }

// Starts with the real subfolders, and no links.
pub fn Kept.new(graph: LinkGraph) -> Kept {
  levels = levels_of(graph)
  var ahead = Search.new(graph.nodes.size), behind = Search.new(graph.nodes.size)
  for from, node in graph.nodes {
    for edge in node.edges {
      if edge.link is none and levels[from] == levels[edge.to] {
        ahead.neighbors[from].push(edge.to)
        behind.neighbors[edge.to].push(from)
      }
    }
  }

  Kept { levels, ahead, behind }
}

// Numbers the nodes so that no edge leads to a higher number. The components are the finest such
// levels. Finding them isn't proved, so they're checked, and one level for all is only slower.
fn levels_of(graph: LinkGraph) -> List<u32> {
  labels = graph.shape().strongly_connected_components().labels
  for from, node in graph.nodes {
    if node.edges.any(edge => labels[edge.to] > labels[from]) {
      return List.filled(graph.nodes.size, u32(0))
    }
  }

  labels
}

pub fn Kept.may_be_on_cycle(self, from: Size, to: Size) -> Bool { @levels[from] == @levels[to] }

// Keeps the link, or else returns the cycle that it would close, from its target to its own folder.
pub fn Kept.add_unless_cycle(edit self, link: Link) -> List<Size>? {
  if not @may_be_on_cycle(link.from, link.to) { return none }
  if find_path(edit @ahead, edit @behind, link.to, link.from) is some(cycle) { return cycle }
  @ahead.neighbors[link.from].push(link.to)
  @behind.neighbors[link.to].push(link.from)
  none
}

// Lists the targets of each node's edges.
pub fn Kept.targets(self) -> [List<Size>] { @ahead.neighbors }

// Returns the nodes of a path, with both of its ends, or none if there's no path.
//
// It searches from both ends, and always advances the one that has cost less. So it's quick when
// either end has few neighbors, as with a link from a small shelf back to a huge one.
fn find_path(edit ahead: Search, edit behind: Search, from: Size, to: Size) -> List<Size>? {
  if from == to { return [from] }
  ahead.restart(from)
  behind.restart(to)
  loop {
    is_ahead_cheaper = (try ahead.next_cost()) <= (try behind.next_cost())
    meeting = if is_ahead_cheaper { ahead.advance(behind) } else { behind.advance(ahead) }
    if meeting is some(node) {
      return ahead.way_back(node).reversed() + behind.way_back(node)[1..]
    }
  }
}

// A breadth-first search. Its lists are reused, so each search costs only as much as it finds.
type Search {
  neighbors: List<List<Size>>,
  is_found: List<Bool>,
  came_from: List<Size>,   // only meaningful for a node that's found, other than the start
  found: List<Size> = [],  // in the order of finding
  done: Size = 0,          // how many of those have had their edges followed
  cost: Int = 0,           // how many edges that was
}

fn Search.new(node_count: Size) -> Search {
  Search {
    neighbors: List.filled(node_count, []),
    is_found: List.filled(node_count, false),
    came_from: List.filled(node_count, 0),
  }
}

fn Search.restart(edit self, start: Size) {
  while @found.pop() is some(node) { @is_found[node] = false }
  @found.push(start)
  @is_found[start] = true
  @done = 0
  @cost = 0
}

// What it will have cost after one more step, or none if it has found all that it can.
fn Search.next_cost(self) -> Int? { @cost + @neighbors[try @found.get(@done)].size }

// Follows one node's edges, and returns the first new node that the other search has found too.
fn Search.advance(edit self, other: Search) -> Size? {
  node = @found[@done]
  @done += 1
  @cost += @neighbors[node].size
  for next in @neighbors[node] {
    if @is_found[next] { continue }
    @is_found[next] = true
    @came_from[next] = node
    @found.push(next)
    if other.is_found[next] { return next }
  }

  none
}

fn Search.way_back(self, from: Size) -> List<Size> {
  var node = from, way: List<Size> = [from]
  while node != @found[0] {
    node = @came_from[node]
    way.push(node)
  }

  way
}
