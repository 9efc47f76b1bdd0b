const node_count = 7

type Node = Int where 0 <= it < node_count

fn reached(edges: [Edge], start: Int) -> Set<Int> {
  var seen = Set.of([start])
  for _ in 0..node_count {
    for edge in edges {
      if seen.has(edge.from) { seen.add(edge.to) }
    }
  }

  seen
}

test "two nodes share a group just when each leads to the other" (pairs: List<(Node, Node)>) {
  edges = pairs.map(((from, to)) => Edge { from, to })
  Partition { groups, leaders } = find_rings(Digraph { size: node_count, edges })
  reach = List.filled_by(node_count, node => reached(edges, node))
  for a in 0..node_count {
    for b in 0..node_count {
      expect (groups[a] == groups[b]) == (reach[a].has(b) and reach[b].has(a))
    }
  }

  expect edges.all(edge => groups[edge.to] <= groups[edge.from])
  expect leaders.size == Set.of(groups).size
  for group, leader in leaders { expect groups.find(group) == leader }
}

expect find_rings(Digraph { size: 0, edges: [] }).leaders.is_empty()
