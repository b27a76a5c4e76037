// Chooses the link by which the export enters each node that it can't reach as a subfolder.
//
// A node is entered only after all the folders that hold it, so these links never close a cycle.
// Entering one node never stops another from being entered. So if this comes to a standstill before
// it has entered them all, then so would any other choice.
//
// Kept links count as subfolders here, so a folder may be copied many times. The links in those
// that are copied least go first, as in Dijkstra's algorithm. So each node is copied as few times
// as any choice could make it, and trimming can still reach the smallest export there is.
import big { Nat }
import graph { Graph }
import ./link_graph { Link, LinkGraph, top }

// A link in an entered folder. `turn` is how many were met before it.
data Offer { link: Link, turn: Int }

// A node is settled once it has been entered or given up. The first four lists are by node.
type Entering {
  is_settled: List<Bool>,
  visits: List<Nat>,        // so far, and final once it's settled
  holders_left: List<Int>,  // how many folders that hold it aren't settled
  best_way: List<Link?>,
  offers: Heap<Offer> = Heap(),
  offer_count: Int = 0,
  stalled: List<Size> = [],  // nodes that could be entered, but for their holders
  ways: List<Link> = [],
}

// Returns links from the top down. With the subfolders, they make no cycle, and reach every node if
// any links can. Otherwise it gives up one node at each standstill, and goes on.
pub fn ways_in(graph: LinkGraph) -> List<Link> {
  holders = graph.with_only(Set()).shape().reversed()
  priorities = priorities_to_give_up(graph, holders)
  var entering = Entering(graph), blockers = Heap<Size>()
  var is_blocker = List.filled(graph.nodes.size, false)
  loop {
    entering.advance(graph)
    while entering.stalled.pop() is some(node) {
      if entering.is_settled[node] or replace(edit is_blocker[node], true) { continue }
      blockers.push(node, (a, b) => priorities[a] > priorities[b])
      for holder in holders.successors(node) { entering.stalled.push(holder) }
    }

    blocker = blockers.pop((a, b) => priorities[a] > priorities[b]) else return entering.ways
    if not entering.is_settled[blocker] { entering.settle(graph, blocker) }
  }
}

// The nodes that can't be entered unless one is given up.
pub fn left_waiting(graph: LinkGraph) -> Set<Size> {
  var entering = Entering(graph), waiting = Set<Size>()
  entering.advance(graph)
  for node, is_settled in entering.is_settled {
    if not is_settled { waiting.add(node) }
  }

  waiting
}

// Finding the fewest nodes to give up is NP-hard, so this is a guess. Those that others wait for
// come first, since the others may then be entered after all. A node that has holders waits for
// them, and any other waits for a link. Each holder has to come before what it holds.
fn priorities_to_give_up(graph: LinkGraph, holders: Graph) -> List<(u32, u32)> {
  needless =
    graph.links().filter(link => link.to == top or not holders.successors(link.to).is_empty())
  waits = graph.without(Set.of(needless.map(link => link.number))).shape()
  by_waiting = waits.strongly_connected_components().labels
  by_holding = holders.reversed().strongly_connected_components().labels
  List.filled_by(graph.nodes.size, node => (by_waiting[node], by_holding[node]))
}

fn Entering.new(graph: LinkGraph) -> Entering {
  size = graph.nodes.size
  var entering = Entering {
    is_settled: List.filled(size, false),
    visits: List.filled(size, Nat.zero()),
    holders_left: List.filled(size, 0),
    best_way: List.filled(size, none),
  }

  for node in graph.nodes {
    for edge in node.edges {
      if edge.link is none { entering.holders_left[edge.to] += 1 }
    }
  }

  entering.visits[top] = Nat.from_u64(1)
  if entering.is_ready(top) { entering.settle(graph, top) }
  entering
}

// Enters all that it can.
fn Entering.advance(edit self, graph: LinkGraph) {
  while @offers.pop((a, b) => is_better(a, b, @visits)) is some(Offer { link, .. }) {
    if not @wants_a_way(link.to) { continue }
    @best_way[link.to] = link
    if @is_ready(link.to) { @settle(graph, link.to) }
  }
}

// A node that a holder leads to needs no link.
fn Entering.wants_a_way(self, node: Size) -> Bool {
  not @is_settled[node] and @visits[node].is_zero() and @best_way[node] is none
}

// Whether a node can be entered now. One that only its holders stop is noted as stalled.
fn Entering.is_ready(edit self, node: Size) -> Bool {
  if @visits[node].is_zero() and @best_way[node] is none { return false }
  if @holders_left[node] > 0 { @stalled.push(node) }
  @holders_left[node] == 0
}

// Enters a node, or gives it up if nothing has led there. Then enters the subfolders that this
// frees.
fn Entering.settle(edit self, graph: LinkGraph, start: Size) {
  var ready: List<Size> = [start]
  while ready.pop() is some(from) {
    @is_settled[from] = true
    if @visits[from].is_zero() and @best_way[from] is some(way) {
      @ways.push(way)
      @visits[from] = @visits[way.from]
    }

    for edge in graph.nodes[from].edges {
      if edge.link is some(number) {
        if not @visits[from].is_zero() { @offer(Link { number, from, to: edge.to }) }
      } else {
        @visits[edge.to] = @visits[edge.to].add(@visits[from])
        @holders_left[edge.to] -= 1
        if @is_ready(edge.to) { ready.push(edge.to) }
      }
    }
  }
}

fn Entering.offer(edit self, link: Link) {
  if not @wants_a_way(link.to) { return }
  @offers.push(Offer { link, turn: @offer_count }, (a, b) => is_better(a, b, @visits))
  @offer_count += 1
}

fn is_better(a: Offer, b: Offer, visits: [Nat]) -> Bool {
  by_visits = visits[a.link.from].compare(visits[b.link.from])
  if by_visits != 0 { by_visits < 0 } else { a.turn < b.turn }
}
