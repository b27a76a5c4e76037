// Decides in which order to trim links. Trimming them all loses no node, and leaves a link only
// where it's the only edge into a node.
//
// Each link that's trimmed changes the bulk of others, so they're weighed again and again. Exact
// numbers may have thousands of digits, so that's done with their logarithms.
import big { Nat }
import ./finite_order { finite_order }
import ./link_graph { LinkGraph, has_distinct_links, top }
import ./meaning { all_end }
import ./ranking { rank }
import ./reach { reached_nodes }

// An edge that the export follows.
data Step { from: Size, to: Size, link: Size? }

// `log_bytes` is about the logarithm of the bytes that a link adds.
data Weighed { number: Size, to: Size, log_bytes: F64 }

type Trimming {
  log_own: List<F64>,     // by node
  steps_into: List<Int>,  // by node: how many steps that aren't trimmed lead to it
  steps: List<Step>,      // each comes after all that lead to its folder
  order: Set<Size> = Set(),
}

// Returns link numbers, with the most bulk first. It takes less care past those that `size` needs.
pub fn trim_order(graph: LinkGraph, size: Nat) -> List<Size> {
  proved require has_distinct_links(graph.nodes), all_end(graph.nodes)

  var trimming = Trimming(graph)

  // The first is chosen by the exact numbers, so that if any one link is enough, this one is.
  if rank(graph).first_where(entry => trimming.has_spare_step(entry.link.to)) is some(first) {
    trimming.trim(first.link.number, first.link.to)
  }

  loop {
    (log_total, spare) = trimming.weigh()
    if spare.is_empty() { return trimming.order.keys() }
    count = if log_total <= log_of(size) { spare.size } else { trimming.batch_size() }
    for link in spare.first_items(count) {
      if trimming.has_spare_step(link.to) { trimming.trim(link.number, link.to) }
    }
  }
}

fn Trimming.new(graph: LinkGraph) -> Trimming {
  proved require all_end(graph.nodes)

  is_reached = reached_nodes(graph)
  var steps = List<Step>(), steps_into = List.filled(graph.nodes.size, 0)
  for from in reverse finite_order(graph) {
    if not is_reached[from] { continue }
    for edge in graph.nodes[from].edges {
      steps.push(Step { from, to: edge.to, link: edge.link })
      steps_into[edge.to] += 1
    }
  }

  Trimming { log_own: graph.nodes.map(node => log_of(node.own.bytes)), steps_into, steps }
}

// How many links to trim before weighing again. One at a time gives the shortest lists, but takes
// time by the square. So a batch is a share of the order so far: a sixteenth in a large library,
// where 65,000 links take some 200 rounds, and less in a small one, where weighing is cheap.
fn Trimming.batch_size(self) -> Size {
  parts = max(16, 1_000_000 / @steps.size)
  1 + @order.size / parts
}

// There's no cycle, so one step into a node never depends on another.
fn Trimming.has_spare_step(self, node: Size) -> Bool { @steps_into[node] > 1 }

fn Trimming.trim(edit self, number: Size, to: Size) {
  @order.add(number)
  @steps_into[to] -= 1
}

// Returns the logarithm of the export's bytes, and the links that it can spare, heaviest first.
fn Trimming.weigh(edit self) -> (F64, List<Weighed>) {
  @steps.retain(step => not (step.link is some(number) and @order.has(number)))

  var log_visits = List.filled(@log_own.size, log_of(Nat.zero())), log_totals = copy @log_own
  log_visits[top] = 0.0
  for step in @steps {
    log_visits[step.to] = log_sum(log_visits[step.to], log_visits[step.from])
  }

  for step in reverse @steps {
    log_totals[step.from] = log_sum(log_totals[step.from], log_totals[step.to])
  }

  var spare = List<Weighed>()
  for Step { from, to, link } in @steps {
    if link is some(number) and @has_spare_step(to) {
      spare.push(Weighed { number, to, log_bytes: log_visits[from] + log_totals[to] })
    }
  }

  spare.sort_by(link => -link.log_bytes)
  (log_totals[top], spare)
}

// The natural logarithm, which is minus infinity for 0.
fn log_of(number: Nat) -> F64 {
  dropped = max(number.bit_length() - 64, 0)
  leading = number.shr(dropped).to_u64() else panic("only 64 bits are left")
  F64(leading).ln() + F64(dropped) * F64(2).ln()
}

// The logarithm of a sum, from those of its two parts.
fn log_sum(a: F64, b: F64) -> F64 {
  (low, high) = if a < b { (a, b) } else { (b, a) }
  if low.is_finite() { high + (low - high).exp().log1p() } else { high }
}
