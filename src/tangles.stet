// Groups the cycles. There can be exponentially many, so they aren't listed one by one.
import ./link_graph { Link, LinkGraph }

// Folders that all lead to each other, and the links among them. Each of those is on a cycle.
pub data Tangle { folder_count: Size, links: List<Link> }

pub fn tangles(graph: LinkGraph) -> List<Tangle> {
  components = graph.shape().strongly_connected_components()
  var by_label = Map<u32, Tangle>()
  for link in graph.links() {
    label = components.labels[link.from]
    if components.labels[link.to] != label { continue }
    empty = Tangle { folder_count: components.members(label).size, links: [] }
    by_label.get_or_insert(label, empty).links.push(link)
  }

  by_label.values()
}
