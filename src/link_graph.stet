// The library as a graph, with a node for each real folder and for each file that a link leads to.
import graph { Graph }
import ./bulk { Bulk }

// The node of the library's own folder, where an export starts.
pub const top: Size = 0

// `link` is the number of a symbolic link, or none if the edge leads to something that's really in
// the folder. A linked file counts as a subfolder there.
pub data Edge { to: Size, link: Size? }

// `own` is one linked file, or else the files in a folder that no link leads to. So each real file
// is in just one node.
pub data Node { own: Bulk, edges: List<Edge> }

pub data LinkGraph { nodes: List<Node> }
  where nodes.size > 0, nodes.all(node => node.edges.all(edge => edge.to < nodes.size))

// Just which nodes lead to which, for the library's graph algorithms.
pub fn LinkGraph.shape(self) -> Graph {
  Graph.of(@nodes, (shape, node) => {
    for edge in node.edges { shape.add(edge.to) }
  })
}

pub data Link { number: Size, from: Size, to: Size }

pub spec fn has_link(nodes: [Node], link: Link) -> Bool {
  link.from < nodes.size
    and any edge in nodes[link.from].edges { edge.link == link.number and edge.to == link.to }
}

pub spec fn has_distinct_links(nodes: [Node]) -> Bool {
  every a, first in nodes {
    every b, second in nodes {
      every i, one in first.edges {
        every j, other in second.edges {
          if one.link is not none and one.link == other.link { a == b and i == j }
        }
      }
    }
  }
}

// Whether these are just the links that there are, each once.
pub spec fn are_all_links(nodes: [Node], links: [Link]) -> Bool {
  links.all_distinct(link => link.number)
    and (every link in links { has_link(nodes, link) })
    and every from, node in nodes {
      every edge in node.edges {
        if edge.link is some(number) {
          any link in links {
            link.number == number and link.from == from and link.to == edge.to
          }
        }
      }
    }
}

// Lists the links, in the order of the nodes that hold them.
pub fn LinkGraph.links(self) -> List<Link> {
  claim if has_distinct_links(@nodes) { are_all_links(@nodes, result) }

  var links = List<Link>()
  for from, node in @nodes {
    for done, edge in node.edges {
      invariant if has_distinct_links(@nodes) { links.all_distinct(link => link.number) }
      invariant if has_distinct_links(@nodes) {
        every link in links {
          link.from <= from
            and has_link(@nodes, link)
            and (link.from < from or any i in 0..done { node.edges[i].link == link.number })
        }
      }

      invariant if has_distinct_links(@nodes) {
        every at in 0..=from {
          every i, other in @nodes[at].edges {
            if (at < from or i < done) and other.link is some(number) {
              any link in links {
                link.number == number and link.from == at and link.to == other.to
              }
            }
          }
        }
      }

      if edge.link is some(number) { links.push(Link { number, from, to: edge.to }) }
    }
  }

  links
}

// The same graph, less the links that have these numbers.
pub fn LinkGraph.without(self, links: Set<Size>) -> LinkGraph {
  claim result.is_all_but(self, links)
  claim if has_distinct_links(@nodes) { has_distinct_links(result.nodes) }

  LinkGraph {
    nodes: @nodes.map(node => Node {
      own: node.own,
      edges: node.edges.filter(edge => not edge.is_among(links)),
    }),
  }
}

pub fn Edge.is_among(self, links: Set<Size>) -> Bool { @link is some(number) and links.has(number) }

// Whether this has every file, every real folder and every link of `whole`, apart from these links.
pub spec fn LinkGraph.is_all_but(self, whole: LinkGraph, links: Set<Size>) -> Bool {
  @nodes.size == whole.nodes.size and every at, node in whole.nodes {
    @nodes[at].own == node.own
      and @nodes[at].edges
        == node.edges.filter(edge => not (edge.link is some(number) and links.has(number)))
  }
}

// The same graph, less all the links but those that have these numbers.
pub fn LinkGraph.with_only(self, links: Set<Size>) -> LinkGraph {
  claim result.has_only(self, links)

  LinkGraph {
    nodes: @nodes.map(node => Node {
      own: node.own,
      edges: node.edges.filter(edge => edge.link is none or edge.is_among(links)),
    }),
  }
}

pub spec fn LinkGraph.has_only(self, whole: LinkGraph, links: Set<Size>) -> Bool {
  @nodes.size == whole.nodes.size and every at, node in whole.nodes {
    @nodes[at].own == node.own
      and @nodes[at].edges == node.edges.filter(edge => edge.link is none or edge.is_among(links))
  }
}

// The same graph, but these links count as subfolders, so they can't be chosen to be left out.
pub fn LinkGraph.pinning(self, links: Set<Size>) -> LinkGraph {
  claim result.pins(self, links)
  claim if has_distinct_links(@nodes) { has_distinct_links(result.nodes) }

  LinkGraph {
    nodes: @nodes.map(node => Node {
      own: node.own,
      edges: node.edges.map(edge => Edge {
        to: edge.to,
        link: if edge.is_among(links) { none } else { edge.link },
      }),
    }),
  }
}

pub spec fn LinkGraph.pins(self, whole: LinkGraph, links: Set<Size>) -> Bool {
  @nodes.size == whole.nodes.size and every at, node in whole.nodes {
    @nodes[at].edges.size == node.edges.size and every i, edge in node.edges {
      @nodes[at].edges[i].to == edge.to
        and @nodes[at].edges[i].link == if edge.is_among(links) { none } else { edge.link }
    }
  }
}
