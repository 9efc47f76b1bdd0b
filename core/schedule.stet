// Puts a graph's rings, and its other nodes, in the order for cleanup. This is Kahn's algorithm.

import ./digraph { Digraph, Edge, Partition, Walk }
import ./rings { find_rings }

const no_turn = -1

// The groups are numbered in order. Each comes after all the others that have an edge to it, and of
// those that could come next, the one with the lowest leader does.
internal fn schedule(graph: Digraph) -> Partition {
  proved require graph.is_valid()

  rings = find_rings(graph)
  between = Digraph {
    size: rings.leaders.size,
    edges: graph.edges.map(edge => Edge {
      from: rings.groups[edge.from],
      to: rings.groups[edge.to],
    }),
  }

  var queue = Queue.new(between, rings.leaders)
  var turns = List.filled(between.size, no_turn), leaders = List<Int>()
  while queue.ready.pop(is_lower) is some(leader) {
    group = rings.groups[leader]
    turns[group] = leaders.size
    leaders.push(leader)
    queue.release(between, rings.leaders, group)
  }

  Partition { groups: rings.groups.map(group => turns[group]), leaders }
}

// A group waits for each edge from another group that `walk` has yet to take. Once there are none,
// its leader is ready.
type Queue { walk: Walk, waits: List<Int>, ready: Heap<Int> }

fn is_lower(a: Int, b: Int) -> Bool { a < b }

fn Queue.new(between: Digraph, leaders: [Int]) -> Queue {
  var waits = List.filled(between.size, 0), ready = Heap<Int>()
  for edge in between.edges {
    if edge.from != edge.to { waits[edge.to] += 1 }
  }

  for group, count in waits {
    if count == 0 { ready.push(leaders[group], is_lower) }
  }

  Queue { walk: Walk.new(between), waits, ready }
}

// Takes the edges from a group that has had its turn.
fn Queue.release(edit self, between: Digraph, leaders: [Int], group: Int) {
  while @walk.next(group) is some(at) {
    target = between.edges[at].to
    if target == group { continue }
    @waits[target] -= 1
    if @waits[target] == 0 { @ready.push(leaders[target], is_lower) }
  }
}
