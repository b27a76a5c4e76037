// Chooses the ways in: for each node that the export can't reach as a subfolder, the link from the
// folder that's copied least. Kept links count as subfolders here, so a folder may be copied many
// times. With these ways, each node is copied as few times as any choice could make it.
//
// The suggestions and trimming each choose their own. Both count the copies in a `Ways`, but they
// take the nodes in different orders, since only the suggestions face cycles. So they break ties
// differently, and using either in the other's place would change which links are planned.
//
// Neither is proved. standstill.stet and smallest.stet check what comes of them, and have to do so
// without `Ways`.
import big { Nat }
import graph { Graph }
import ./finite_order { finite_order }
import ./link_graph { Link, LinkGraph, top }

type Ways {
  visits: List<Nat>,      // by node: so far, and final once it has been entered
  cheapest: List<Link?>,  // by node: the best link that has been considered
  chosen: List<Link> = [],
}

fn Ways.new(size: Size) -> Ways {
  var visits = List.filled(size, Nat.zero())
  visits[top] = Nat.from_u64(1)
  Ways { visits, cheapest: List.filled(size, none) }
}

// Below zero if `a` is from a folder that's copied less than `b`'s is.
fn Ways.compare(self, a: Link, b: Link) -> Int { @visits[a.from].compare(@visits[b.from]) }

// Notes a link from an entered folder, unless an earlier one to its target is as cheap.
fn Ways.consider(edit self, link: Link) {
  if @cheapest[link.to] is some(best) and @compare(best, link) <= 0 { return }
  @cheapest[link.to] = link
}

fn Ways.lead_to(self, node: Size) -> Bool {
  not @visits[node].is_zero() or @cheapest[node] is not none
}

// Enters a node by its cheapest link, unless a folder that holds it has led there, and passes its
// visits on to its subfolders. Returns false if nothing leads there.
fn Ways.enter(edit self, graph: LinkGraph, node: Size) -> Bool {
  if @visits[node].is_zero() {
    way = @cheapest[node] else return false
    @chosen.push(way)
    @visits[node] = @visits[way.from]
  }

  for edge in graph.nodes[node].edges {
    if edge.link is none { @visits[edge.to] = @visits[edge.to].add(@visits[node]) }
  }

  true
}

// Returns the numbers of the links that the smallest export needs, in a graph with no cycle. Going
// from the top down, every link to a node has been considered by its turn. Of equally cheap ones,
// the first in that order wins.
pub fn ways_in_for_trimming(graph: LinkGraph) -> Set<Size> {
  var ways = Ways(graph.nodes.size)
  for from in reverse finite_order(graph) {
    if not ways.enter(graph, from) { continue }
    for edge in graph.nodes[from].edges {
      if edge.link is some(number) { ways.consider(Link { number, from, to: edge.to }) }
    }
  }

  Set.of(ways.chosen.map(way => way.number))
}

// A link in an entered folder. `turn` is how many were met before it.
data Offer { link: Link, turn: Int }

// Among cycles there's no order from the top down. So this takes the cheapest offer next, as
// Dijkstra's algorithm does, and the one that it met first in a tie.
//
// A node is entered only after all the folders that hold it, so the ways never close a cycle.
// Entering one node never stops another from being entered. So if this comes to a standstill before
// it has entered them all, then so would any other choice.
type Entering {
  ways: Ways,
  is_settled: List<Bool>,   // by node: whether it has been entered or given up
  holders_left: List<Int>,  // by node: how many folders that hold it aren't settled
  offers: Heap<Offer> = Heap(),
  offer_count: Int = 0,
  stalled: List<Size> = [],  // nodes that could be entered, but for their holders
}

// Returns links from the top down. With the subfolders, they make no cycle, and reach every node if
// any links can. Otherwise it gives up one node at each standstill, and goes on.
pub fn ways_in_for_suggestions(graph: LinkGraph) -> List<Link> {
  holders = graph.with_only(Set()).shape().reversed()
  priorities = priorities_to_give_up(graph, holders)
  var entering = Entering(graph), blockers = Heap<Size>()
  var is_blocker = List.filled(graph.nodes.size, false)
  loop {
    entering.advance(graph)
    while entering.stalled.pop() is some(node) {
      if entering.is_settled[node] or replace(edit is_blocker[node], true) { continue }
      blockers.push(node, (a, b) => priorities[a] > priorities[b])
      for holder in holders.successors(node) { entering.stalled.push(holder) }
    }

    blocker = blockers.pop((a, b) => priorities[a] > priorities[b]) else return entering.ways.chosen
    if not entering.is_settled[blocker] { entering.settle(graph, blocker) }
  }
}

// The nodes that can't be entered unless one is given up.
pub fn left_waiting(graph: LinkGraph) -> Set<Size> {
  var entering = Entering(graph), waiting = Set<Size>()
  entering.advance(graph)
  for node, is_settled in entering.is_settled {
    if not is_settled { waiting.add(node) }
  }

  waiting
}

// Finding the fewest nodes to give up is NP-hard, so this is a guess. Those that others wait for
// come first, since the others may then be entered after all. A node that has holders waits for
// them, and any other waits for a link. Each holder has to come before what it holds.
fn priorities_to_give_up(graph: LinkGraph, holders: Graph) -> List<(u32, u32)> {
  needless =
    graph.links().filter(link => link.to == top or not holders.successors(link.to).is_empty())
  waits = graph.without(Set.of(needless.map(link => link.number))).shape()
  by_waiting = waits.strongly_connected_components().labels
  by_holding = holders.reversed().strongly_connected_components().labels
  List.filled_by(graph.nodes.size, node => (by_waiting[node], by_holding[node]))
}

fn Entering.new(graph: LinkGraph) -> Entering {
  size = graph.nodes.size
  var entering = Entering {
    ways: Ways(size),
    is_settled: List.filled(size, false),
    holders_left: List.filled(size, 0),
  }

  for node in graph.nodes {
    for edge in node.edges {
      if edge.link is none { entering.holders_left[edge.to] += 1 }
    }
  }

  if entering.is_ready(top) { entering.settle(graph, top) }
  entering
}

// Enters all that it can.
fn Entering.advance(edit self, graph: LinkGraph) {
  while @offers.pop((a, b) => is_better(a, b, @ways)) is some(Offer { link, .. }) {
    if not @wants_a_way(link.to) { continue }
    @ways.consider(link)
    if @is_ready(link.to) { @settle(graph, link.to) }
  }
}

// A node that a holder leads to needs no link.
fn Entering.wants_a_way(self, node: Size) -> Bool {
  not @is_settled[node] and not @ways.lead_to(node)
}

// Whether a node can be entered now. One that only its holders stop is noted as stalled.
fn Entering.is_ready(edit self, node: Size) -> Bool {
  if not @ways.lead_to(node) { return false }
  if @holders_left[node] > 0 { @stalled.push(node) }
  @holders_left[node] == 0
}

// Enters a node, or gives it up if nothing has led there. Then enters the subfolders that this
// frees.
fn Entering.settle(edit self, graph: LinkGraph, start: Size) {
  var ready: List<Size> = [start]
  while ready.pop() is some(from) {
    @is_settled[from] = true
    is_entered = @ways.enter(graph, from)
    for edge in graph.nodes[from].edges {
      if edge.link is some(number) {
        if is_entered { @offer(Link { number, from, to: edge.to }) }
      } else {
        @holders_left[edge.to] -= 1
        if @is_ready(edge.to) { ready.push(edge.to) }
      }
    }
  }
}

fn Entering.offer(edit self, link: Link) {
  if not @wants_a_way(link.to) { return }
  @offers.push(Offer { link, turn: @offer_count }, (a, b) => is_better(a, b, @ways))
  @offer_count += 1
}

fn is_better(a: Offer, b: Offer, ways: Ways) -> Bool {
  by_visits = ways.compare(a.link, b.link)
  if by_visits != 0 { by_visits < 0 } else { a.turn < b.turn }
}
