// A plain directed graph, on which the order of one call's freed objects is worked out.
//
// Stet's graph library isn't used, since it holds fewer nodes than a heap can, and its components
// aren't proved.

pub data Edge { from: Int, to: Int }

// Its nodes are numbered from 0. An edge may be repeated, or lead back to its own node.
pub data Digraph { size: Size, edges: List<Edge> }

// Puts each node in a numbered group. A group's leader is its lowest node.
pub data Partition { groups: List<Int>, leaders: List<Int> }

// Hands out each node's edges, one at a time. They're chained by their positions in the graph's
// list, and the size of that list ends a chain.
pub type Walk { firsts: List<Int>, nexts: List<Int> }

internal fn Walk.new(graph: Digraph) -> Walk {
  end = graph.edges.size
  var firsts = List.filled(graph.size, end), nexts = List.filled(end, end)
  for at, edge in reverse graph.edges { nexts[at] = replace(edit firsts[edge.from], at) }
  Walk { firsts, nexts }
}

// Takes one of a node's edges, and returns its position. Returns none if they've all been taken.
internal fn Walk.next(edit self, node: Int) -> Int? {
  at = @firsts[node]
  @firsts[node] = try @nexts.get(at)
  at
}
