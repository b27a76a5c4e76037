// The library as a graph, with a node for each real folder and for each file that a link leads to.
import graph { Graph }
import ./bulk { Bulk }

// The node of the library's own folder, where an export starts.
pub const top: Size = 0

// `link` is the number of a symbolic link, or none if the edge leads to a real subfolder.
pub data Edge { to: Size, link: Size? }

// `own` is the regular files that are directly in a folder, or else the one linked file.
pub data Node { own: Bulk, edges: List<Edge> }

pub data LinkGraph { nodes: List<Node> }
  where nodes.size > 0, nodes.all(node => node.edges.all(edge => edge.to < nodes.size))

// Just which nodes lead to which, for the library's graph algorithms.
pub fn LinkGraph.shape(self) -> Graph {
  Graph.of(@nodes, (shape, node) => {
    for edge in node.edges { shape.add(edge.to) }
  })
}

pub data Link { number: Size, from: Size, to: Size }

// Lists the links, in the order of the nodes that hold them.
pub fn LinkGraph.links(self) -> List<Link> {
  var links = List<Link>()
  for from, node in @nodes {
    for edge in node.edges {
      if edge.link is some(number) { links.push(Link { number, from, to: edge.to }) }
    }
  }

  links
}

// The same graph, less the links that have these numbers.
pub fn LinkGraph.without(self, links: Set<Size>) -> LinkGraph {
  claim result.is_all_but(self, links)

  LinkGraph {
    nodes: @nodes.map(node => Node {
      own: node.own,
      edges: node.edges.filter(edge => not edge.is_among(links)),
    }),
  }
}

fn Edge.is_among(self, links: Set<Size>) -> Bool { @link is some(number) and links.has(number) }

// Whether this has every file, every real folder and every link of `whole`, apart from these links.
pub spec fn LinkGraph.is_all_but(self, whole: LinkGraph, links: Set<Size>) -> Bool {
  @nodes.size == whole.nodes.size and every at, node in whole.nodes {
    @nodes[at].own == node.own
      and @nodes[at].edges
        == node.edges.filter(edge => not (edge.link is some(number) and links.has(number)))
  }
}
