// A plain directed graph, on which the order of one call's freed objects is worked out.
//
// Stet's graph library isn't used, since it holds fewer nodes than a heap can, and its components
// aren't proved.

pub data Edge { from: Int, to: Int }

// Its nodes are numbered from 0. An edge may be repeated, or lead back to its own node.
pub data Digraph { size: Size, edges: List<Edge> }

// Puts each node in a numbered group. A group's leader is its lowest node.
pub data Partition { groups: List<Int>, leaders: List<Int> }

// Hands out each node's edges, one at a time. They're chained by their positions in the graph's
// list, and the size of that list ends a chain.
pub type Walk {
  firsts: List<Int>,
  nexts: List<Int>,
  internal readonly graph: ProofOnly<Digraph>,
  internal readonly is_taken: ProofOnly<List<Bool>>,
}
  claim @is_taken.size == @graph.edges.size and chains(@graph, @is_taken, @firsts, @nexts)

internal fn Walk.new(graph: Digraph) -> Walk {
  claim result.graph == graph and every is_taken in result.is_taken { not is_taken }
  claim terminates

  end = graph.edges.size
  var firsts = List.filled(graph.size, end), nexts = List.filled(end, end)
  for at, edge in reverse graph.edges {
    invariant every node, first in firsts { at <= first and is_edge_or_end(graph, node, first) }

    nexts[at] = replace(edit firsts[edge.from], at)
  }

  Walk {
    firsts,
    nexts,
    graph: proof_only(graph),
    is_taken: proof_only(graph.edges.map(_ => false)),
  }
}

// Takes one of a node's edges, and returns its position. Returns none if they've all been taken.
internal fn Walk.next(edit self, node: Int) -> Int? {
  claim @graph == old @graph
  claim if result is some(at) {
    0 <= at < @graph.edges.size
      and @graph.edges[at].from == node
      and not (old @is_taken)[at]
      and @is_taken == (old @is_taken).with_item_at(at, true)
  } else {
    @is_taken == old @is_taken and @has_finished(node)
  }

  at = @firsts[node]
  @firsts[node] = try @nexts.get(at)
  @is_taken = proof_only(@is_taken.with_item_at(at, true))
  at
}

// The claims are written in terms of these definitions, which are never compiled.

internal spec fn Digraph.is_valid(self) -> Bool {
  every edge in @edges { 0 <= edge.from < @size and 0 <= edge.to < @size }
}

internal spec fn Digraph.has_edge(self, from: Int, to: Int) -> Bool {
  any edge in @edges { edge.from == from and edge.to == to }
}

internal spec data Route { nodes: List<Int> }

internal spec fn Digraph.is_route(self, route: Route, from: Int, to: Int) -> Bool {
  opaque
  nodes = route.nodes
  nodes.first() == from
    and nodes.last() == to
    and every at in 1..nodes.size { @has_edge(nodes[at - 1], nodes[at]) }
}

internal spec fn Digraph.leads(self, from: Int, to: Int) -> Bool {
  opaque
  any route: Route { @is_route(route, from, to) }
}

// Each of the nodes has a group, and each group has the right leader.
internal spec fn Partition.covers(self, size: Int) -> Bool {
  @groups.size == size
    and (every node, group in @groups { 0 <= group < @leaders.size and @leaders[group] <= node })
    and every group, leader in @leaders { 0 <= leader < size and @groups[leader] == group }
}

internal spec fn Partition.has_only_rings(self, graph: Digraph) -> Bool {
  every a in 0..@groups.size {
    every b in 0..@groups.size {
      if @groups[a] == @groups[b] { graph.leads(a, b) }
    }
  }
}

internal spec fn is_between(between: Digraph, graph: Digraph, rings: Partition) -> Bool {
  between.edges.size == graph.edges.size and every at, edge in graph.edges {
    rings.groups.get(edge.from) == between.edges[at].from
      and rings.groups.get(edge.to) == between.edges[at].to
  }
}

// No edge leads to a higher group, so groups can't wait for each other in a circle.
internal spec fn is_downhill(between: Digraph, rings: Partition) -> Bool {
  rings.covers(rings.groups.size)
    and between.size == rings.leaders.size
    and every edge in between.edges { 0 <= edge.to <= edge.from < between.size }
}

internal spec fn Walk.has_finished(self, node: Int) -> Bool {
  every at, edge in @graph.edges {
    if edge.from == node { @is_taken[at] }
  }
}

internal spec fn Walk.edges_left(self) -> Int { @is_taken.count(is_taken => not is_taken) }

spec fn is_edge_or_end(graph: Digraph, node: Int, at: Int) -> Bool {
  at == graph.edges.size or (0 <= at < graph.edges.size and graph.edges[at].from == node)
}

spec fn follows(graph: Digraph, at: Int, next: Int) -> Bool {
  0 <= at < next <= graph.edges.size
    and is_edge_or_end(graph, graph.edges[at].from, next)
    and every other in at + 1..next { graph.edges[other].from != graph.edges[at].from }
}

// Each node's chain has just its edges that haven't been taken, in order.
spec fn chains(graph: Digraph, is_taken: [Bool], firsts: [Int], nexts: [Int]) -> Bool {
  opaque
  nexts.size == graph.edges.size
    and is_taken.size == graph.edges.size
    and (every node, first in firsts { is_edge_or_end(graph, node, first) })
    and (every at, next in nexts { follows(graph, at, next) })
    and every at, edge in graph.edges {
      0 <= edge.from < firsts.size and is_taken[at] == (at < firsts[edge.from])
    }
}

internal proof fn Digraph.leads_to_itself(self, node: Int) {
  claim @leads(node, node)

  prove @is_route(Route { nodes: [node] }, node, node)
}

internal proof fn Digraph.leads_by_edge(self, from: Int, to: Int) {
  require @has_edge(from, to)
  claim @leads(from, to)

  prove @is_route(Route { nodes: [from, to] }, from, to)
}

internal proof fn Digraph.leads_through(self, from: Int, middle: Int, to: Int) {
  require @leads(from, middle), @leads(middle, to)
  claim @leads(from, to)

  prove every first: Route {
    every second: Route {
      if @is_route(first, from, middle) and @is_route(second, middle, to) { @leads(from, to) }
    }
  } by {
    prove @is_route(Route { nodes: first.nodes + second.nodes[1..] }, from, to)
  }
}
