// Finds a path among some edges, or shows that there's none.

// The nodes that each node leads to.
pub spec fn leads(neighbors: [List<Size>], from: Int, to: Int) -> Bool {
  0 <= from < neighbors.size and any next in neighbors[from] { next == to }
}

pub spec fn is_path(neighbors: [List<Size>], path: [Size], from: Int, to: Int) -> Bool {
  path.size > 0
    and path[0] == from
    and path[path.size - 1] == to
    and every i in 0..path.size - 1 { leads(neighbors, path[i], path[i + 1]) }
}

// `ahead` searches along the edges, and `behind` against them.
pub type Edges { ahead: Search, behind: Search }
  claim @ahead.is_tidy() and @behind.is_tidy() and @ahead.neighbors.size == @behind.neighbors.size
  claim are_opposite(@ahead.neighbors, @behind.neighbors)
  claim are_opposite(@behind.neighbors, @ahead.neighbors)

spec fn are_opposite(a: [List<Size>], b: [List<Size>]) -> Bool {
  every from in 0..a.size {
    every to in a[from] { leads(b, to, from) }
  }
}

pub fn Edges.new(node_count: Size) -> Edges {
  claim result.targets().size == node_count
  claim every targets in result.targets() { targets.size == 0 }

  Edges { ahead: Search.new(node_count), behind: Search.new(node_count) }
}

// Lists the targets of each node's edges.
pub fn Edges.targets(self) -> [List<Size>] { @ahead.neighbors }

pub fn Edges.add(edit self, from: Size, to: Size) {
  require from < @targets().size, to < @targets().size
  claim @targets().size == (old self).targets().size
  claim every a in 0..@targets().size {
    every b: Int {
      leads(@targets(), a, b) == (leads((old self).targets(), a, b) or (a == from and b == to))
    }
  }

  @ahead.neighbors[from].push(to)
  @behind.neighbors[to].push(from)
}

// Whether a node is on the start's side of the gap that stopped the latest search.
pub spec fn Edges.is_near_side(self, node: Int) -> Bool {
  0 <= node < @ahead.neighbors.size
    and if @ahead.done == @ahead.found.size {
      @ahead.is_found[node]
    } else {
      not @behind.is_found[node]
    }
}

// Returns the nodes of a path, with both of its ends, or none if there's no path.
//
// It searches from both ends, and always advances the one that has cost less. So it's quick when
// either end has few neighbors, as with a link from a small shelf back to a huge one.
pub fn Edges.path(edit self, from: Size, to: Size) -> List<Size>? {
  require from < @targets().size, to < @targets().size
  claim @targets() == (old self).targets()
  claim if result is some(path) { is_path(@targets(), path, from, to) }
  claim if result is none {
    @is_near_side(from) and not @is_near_side(to) and every node, targets in @targets() {
      every next in targets {
        if @is_near_side(node) { @is_near_side(next) }
      }
    }
  }

  if from == to { return [from] }
  @ahead.restart(from)
  @behind.restart(to)
  loop {
    // Both searches stay sound, and have no node in common until they meet.
    invariant @ahead.is_tidy(), @ahead.is_traced(from), @ahead.is_thorough()
    invariant @behind.is_tidy(), @behind.is_traced(to), @behind.is_thorough()
    invariant are_apart(@ahead, @behind)
    decreases @ahead.unfinished() + @behind.unfinished()

    is_ahead_cheaper = (try @ahead.next_cost()) <= (try @behind.next_cost())
    meeting = if is_ahead_cheaper { @ahead.advance(@behind) } else { @behind.advance(@ahead) }
    if meeting is some(node) {
      return @ahead.way_back(node).reversed() + @behind.way_back(node)[1..]
    }
  }
}

// A breadth-first search. Its lists are reused, so each search costs only as much as it finds.
type Search {
  neighbors: List<List<Size>>,
  is_found: List<Bool>,
  came_from: List<Size>,   // only meaningful for a node that's found, other than the start
  found: List<Size> = [],  // in the order of finding
  done: Size = 0,          // how many of those have had their edges followed
  cost: Int = 0,           // how many edges that was, which only decides whose turn it is
}

// `is_found` agrees with `found`.
spec fn Search.is_tidy(self) -> Bool {
  @is_found.size == @neighbors.size
    and @came_from.size == @neighbors.size
    and @done <= @found.size
    and (every targets in @neighbors {
      every next in targets { next < @neighbors.size }
    })
    and (every node in @found { node < @neighbors.size and @is_found[node] })
    and every node in 0..@neighbors.size {
      if @is_found[node] { @found.has(node) }
    }
}

// Each node but the start was found by an edge from an earlier one.
spec fn Search.is_traced(self, start: Int) -> Bool {
  @found.size > 0 and @found[0] == start and every i in 1..@found.size {
    @found[i] < @came_from.size
      and leads(@neighbors, @came_from[@found[i]], @found[i])
      and any j in 0..i { @found[j] == @came_from[@found[i]] }
  }
}

// All that the finished nodes lead to has been found.
spec fn Search.is_thorough(self) -> Bool {
  @is_tidy() and every i in 0..@done {
    every next in @neighbors[@found[i]] { @is_found[next] }
  }
}

spec fn Search.unfinished(self) -> Int {
  @is_found.count(is_found => not is_found) + @found.size - @done
}

spec fn are_apart(a: Search, b: Search) -> Bool {
  a.is_found.size == b.is_found.size
    and every node in 0..a.is_found.size { not (a.is_found[node] and b.is_found[node]) }
}

fn Search.new(node_count: Size) -> Search {
  Search {
    neighbors: List.filled(node_count, []),
    is_found: List.filled(node_count, false),
    came_from: List.filled(node_count, 0),
  }
}

fn Search.restart(edit self, start: Size) {
  proved require @is_tidy(), start < @neighbors.size
  claim @is_tidy(), @neighbors == old @neighbors, @found == [start], @done == 0

  for node in @found { @is_found[node] = false }
  @found.clear()
  @found.push(start)
  @is_found[start] = true
  @done = 0
  @cost = 0
}

// What it will have cost after one more step, or none if it has found all that it can.
fn Search.next_cost(self) -> Int? { @cost.saturating_add(@neighbors[try @found.get(@done)].size) }

// Follows one node's edges, and returns the first new node that the other search has found too.
fn Search.advance(edit self, other: Search) -> Size? {
  proved require @is_thorough(), @done < @found.size, @is_traced(@found[0]), are_apart(self, other)
  claim @is_tidy(), @is_traced(old @found[0]), @neighbors == old @neighbors
  claim match result {
    some(node) => node < @neighbors.size and @is_found[node] and other.is_found[node]
    none => @is_thorough() and are_apart(self, other) and @unfinished() < (old self).unfinished()
  }

  node = @found[@done]
  @cost = @cost.saturating_add(@neighbors[node].size)
  for at, next in @neighbors[node] {
    invariant @is_thorough(), @is_traced(old @found[0]), are_apart(self, other)
    invariant every i in 0..at { @is_found[@neighbors[node][i]] }

    if @is_found[next] { continue }
    @is_found[next] = true
    @came_from[next] = node
    @found.push(next)
    if other.is_found[next] { return next }
  }

  @done += 1
  none
}

fn Search.way_back(self, from: Size) -> List<Size> {
  proved require @is_tidy(), @found.has(from), @is_traced(@found[0])
  claim result.size > 0, result[0] == from, result[result.size - 1] == @found[0]
  claim every i in 0..result.size - 1 { leads(@neighbors, result[i + 1], result[i]) }

  var node = from, way: List<Size> = [from]
  while node != @found[0] {
    invariant @found.has(node), way.size > 0, way[0] == from, way[way.size - 1] == node
    decreases @found.find(node) else 0

    node = @came_from[node]
    way.push(node)
  }

  way
}
