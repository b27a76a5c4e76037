// The edges that have been chosen to stay, and a search for the cycle that one more would close.

// `onward` and `backward` list each node's neighbors, along the edges and against them.
pub type Kept { pub readonly onward: List<List<Size>>, backward: List<List<Size>> }

pub fn Kept.new(node_count: Size) -> Kept {
  Kept { onward: List.filled(node_count, []), backward: List.filled(node_count, []) }
}

pub fn Kept.add(edit self, from: Size, to: Size) {
  @onward[from].push(to)
  @backward[to].push(from)
}

// Returns the nodes of a path, with both of its ends, or none if there's no path.
//
// It searches from both ends, and always advances the one that has cost less. So it's quick when
// either end has few neighbors, as with a link from a small shelf back to a huge one.
pub fn Kept.path(self, from: Size, to: Size) -> List<Size>? {
  if from == to { return [from] }
  var ahead = Search.new(from), behind = Search.new(to)
  loop {
    meeting = if (try ahead.next_cost(@onward)) <= (try behind.next_cost(@backward)) {
      ahead.advance(@onward, behind)
    } else {
      behind.advance(@backward, ahead)
    }

    if meeting is some(node) {
      return ahead.way_back(node).reversed() + behind.way_back(node)[1..]
    }
  }
}

// A breadth-first search. `came_from` has every node that it has found, and none for its start.
type Search { came_from: Map<Size, Size?>, waiting: Deque<Size>, cost: Int = 0 }

fn Search.new(start: Size) -> Search {
  var search = Search { came_from: Map(), waiting: Deque() }
  search.came_from.put(start, none)
  search.waiting.push_back(start)
  search
}

// How many edges it will have followed after one more step, or none if it has found all it can.
fn Search.next_cost(self, neighbors: [List<Size>]) -> Int? {
  @cost + neighbors[try @waiting.first()].size
}

// Follows one node's edges, and returns the first new node that the other search has found too.
fn Search.advance(edit self, neighbors: [List<Size>], other: Search) -> Size? {
  node = try @waiting.pop_front()
  @cost += neighbors[node].size
  for next in neighbors[node] {
    if @came_from.has(next) { continue }
    @came_from.put(next, node)
    if other.came_from.has(next) { return next }
    @waiting.push_back(next)
  }

  none
}

fn Search.way_back(self, from: Size) -> List<Size> {
  var way: List<Size> = [from]
  while @came_from.get(way[way.size - 1]) is some(some(previous)) { way.push(previous) }
  way
}
