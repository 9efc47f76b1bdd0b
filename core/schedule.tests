fn groups_of(size: Size, pairs: [(Int, Int)], late: [Int] = []) -> List<Int> {
  graph = Digraph { size, edges: pairs.map(((from, to)) => Edge { from, to }) }
  schedule(graph, List.filled_by(size, node => late.has(node))).groups
}

test "with no edges, the lowest node goes first" {
  expect groups_of(3, []) == [0, 1, 2]
  expect groups_of(0, []).is_empty()
}

test "a node waits for every edge to it, but not for its own" {
  expect groups_of(3, [(1, 0), (1, 0), (2, 0), (0, 0), (1, 1)]) == [2, 0, 1]
}

test "a node that has stopped waiting goes ahead of a higher one that never had to" {
  expect groups_of(3, [(1, 0)]) == [1, 0, 2]
}

test "a ring takes its lowest node's turn, but waits for an edge to any of its nodes" {
  expect groups_of(3, [(0, 2), (2, 0)]) == [0, 1, 0]
  expect groups_of(3, [(0, 2), (2, 0), (1, 2)]) == [1, 0, 1]
}

test "a late node goes after the others, unless it leads to one of them" {
  expect groups_of(3, [], late: [0, 1]) == [1, 2, 0]
  expect groups_of(4, [(1, 2)], late: [0, 1]) == [3, 1, 2, 0]
}
