// Puts a graph's rings, and its other nodes, in the order for cleanup. This is Kahn's algorithm.

part proofs/turns

import ./digraph { Digraph, Edge, Partition, Walk, is_between, is_downhill }
import ./rings { find_rings }
import ./stages as staging { Stage, are_stages, find_stages, has_mark }

const no_turn = -1
const stage_span = 1 << 56  // No node's number is this high.

// The groups are numbered in order. Each comes after all the others that have an edge to it, and of
// those that could come next, the one in the earliest stage does, and then the one with the lowest
// leader.
internal fn schedule(graph: Digraph, is_late: [Bool]) -> Partition {
  proved require graph.is_valid() and is_late.size == graph.size
  claim any stages: List<Stage> { is_schedule(result, stages, graph, is_late) }
  claim terminates

  rings = find_rings(graph)
  between = Digraph {
    size: rings.leaders.size,
    edges: graph.edges.map(edge => Edge {
      from: rings.groups[edge.from],
      to: rings.groups[edge.to],
    }),
  }

  var queue = Queue.new(between, rings, find_stages(between, rings, is_late))
  spec stages = queue.stages
  var turns = List.filled(between.size, no_turn), leaders = List<Int>()
  while queue.ready.pop(is_lower) is some(priority) {
    decreases turns.count_of(no_turn)
    invariant queue.is_sound(between) and queue.follows(rings, turns) and queue.stages == stages

    // The turns that have been given so far keep to the rules.
    invariant are_turns(turns, leaders, rings) and are_in_order(turns, stages, between, rings)

    leader = priority % stage_span
    group = rings.groups[leader]
    prove queue.offers(rings, turns, priority)
    prove leader == rings.leaders[group]
    prove every other in 0..turns.size {
      if queue.waits[other] == 0 and turns[other] == no_turn {
        priority <= priority_at(rings, stages, other)
      }
    } by {
      prove group_at(rings, priority_at(rings, stages, other)) == other
      prove queue.offers(rings, turns, priority_at(rings, stages, other))
    }

    proof queue.gives_turn(between, rings, turns, leaders, group)
    turns[group] = leaders.size
    leaders.push(leader)
    queue.release(between, rings, group)
  }

  proof queue.leaves_none(between, rings, turns, 0)
  order = Partition { groups: rings.groups.map(group => turns[group]), leaders }
  proof scheduled(order, graph, between, rings, turns, stages, is_late)
  order
}

// A group waits for each edge from another group that `walk` has yet to take. Once there are none,
// its priority goes in `ready`.
type Queue { walk: Walk, stages: List<Stage>, waits: List<Int>, ready: Heap<Int> }

// The lowest goes first.
fn priority_of(stage: Stage, leader: Int) -> Int { Int(stage) * stage_span + leader }

fn is_lower(a: Int, b: Int) -> Bool { a < b }

fn Queue.new(between: Digraph, rings: Partition, take stages: List<Stage>) -> Queue {
  proved require is_downhill(between, rings) and stages.size == between.size
  claim result.stages == old stages
  claim result.is_sound(between) and every is_taken in result.walk.is_taken { not is_taken }
  claim every priority: Int {
    result.ready.items().count_of(priority)
      == Int(is_free(rings, result.stages, result.waits, priority))
  }

  var waits = List.filled(between.size, 0), ready = Heap<Int>()
  for at, edge in between.edges {
    invariant every group, count in waits {
      count == between.edges[..at].count(other => enters(other, group))
    }

    if edge.from != edge.to { waits[edge.to] += 1 }
  }

  for group, count in waits {
    invariant every priority: Int {
      ready.items().count_of(priority)
        == Int(is_free(rings, stages, waits, priority) and group_at(rings, priority) < group)
    }

    if count == 0 {
      ready.push(priority_of(stages[group], rings.leaders[group]), is_lower)
    }
  }

  walk = Walk.new(between)
  proof awaits_all(walk)
  Queue { walk, stages, waits, ready }
}

// Takes the edges from a group that has had its turn.
fn Queue.release(edit self, between: Digraph, rings: Partition, group: Int) {
  proved require is_downhill(between, rings) and @is_sound(between)
  claim @is_sound(between) and @has_released(old self, rings, group) and @walk.has_finished(group)
  claim terminates

  spec var before = @walk
  while @walk.next(group) is some(at) {
    decreases @walk.edges_left()
    invariant @is_sound(between)
      and @has_released(old self, rings, group)
      and identical(before, @walk)

    proof awaits_fewer(@walk, before, at)
    spec before = @walk
    target = between.edges[at].to
    if target == group { continue }
    @waits[target] -= 1
    if @waits[target] == 0 {
      @ready.push(priority_of(@stages[target], rings.leaders[target]), is_lower)
    }
  }
}

internal spec fn is_schedule(
  order: Partition,
  stages: [Stage],
  graph: Digraph,
  is_late: [Bool],
) -> Bool {
  Partition { groups, leaders } = order
  graph.is_valid()
    and order.covers(graph.size)
    and order.has_only_rings(graph)
    and stages.size == leaders.size
    and are_stages(stages, graph, order, is_late)
    and (every edge in graph.edges { groups[edge.from] <= groups[edge.to] })
    and every turn in 0..leaders.size {
      every later in turn + 1..leaders.size {
        Int(stages[turn]) < Int(stages[later])
          or (stages[turn] == stages[later] and leaders[turn] < leaders[later])
          or any edge in graph.edges { turn <= groups[edge.from] < groups[edge.to] == later }
      }
    }
}
