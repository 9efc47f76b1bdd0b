// Why each group gets one turn, and the right one.

part of schedule

spec fn enters(edge: Edge, group: Int) -> Bool { edge.to == group and edge.from != group }

spec fn is_awaited(walk: Walk, group: Int, at: Int) -> Bool {
  0 <= at < walk.is_taken.size and not walk.is_taken[at] and enters(walk.graph.edges[at], group)
}

spec fn awaited(walk: Walk, group: Int) -> Int {
  opaque

  claim result >= 0

  range_list(0, walk.is_taken.size).count(at => is_awaited(walk, group, at))
}

spec fn Queue.is_sound(self, between: Digraph) -> Bool {
  @walk.graph == between
    and @waits.size == between.size
    and @stages.size == between.size
    and is_heap(@ready.items(), is_lower)
    and every group, count in @waits { count == awaited(@walk, group) }
}

spec fn priority_at(rings: Partition, stages: [Stage], group: Int) -> Int {
  Int(stages.get(group) else :early) * stage_span + (rings.leaders.get(group) else 0)
}

spec fn group_at(rings: Partition, priority: Int) -> Int {
  rings.groups.get(priority % stage_span) else -1
}

// Whether this is the priority of a group that waits for nothing.
spec fn is_free(rings: Partition, stages: [Stage], waits: [Int], priority: Int) -> Bool {
  group = group_at(rings, priority)
  priority_at(rings, stages, group) == priority and waits.get(group) == 0
}

spec fn Queue.offers(self, rings: Partition, turns: [Int], priority: Int) -> Bool {
  is_free(rings, @stages, @waits, priority) and turns.get(group_at(rings, priority)) == no_turn
}

// Just the groups that have had their turns have been released.
spec fn Queue.follows(self, rings: Partition, turns: [Int]) -> Bool {
  turns.size == @waits.size
    and (every group, turn in turns { turn == no_turn or @waits[group] == 0 })
    and (every at, edge in @walk.graph.edges {
      @walk.is_taken[at] == (turns.get(edge.from) != no_turn)
    })
    and every priority: Int {
      @ready.items().count_of(priority) == Int(@offers(rings, turns, priority))
    }
}

spec fn Queue.has_released(self, earlier: Queue, rings: Partition, group: Int) -> Bool {
  @walk.graph == earlier.walk.graph
    and @stages == earlier.stages
    and @waits.size == earlier.waits.size
    and (every other, count in @waits { 0 <= count <= earlier.waits[other] })
    and (every at, edge in @walk.graph.edges {
      edge.from == group or @walk.is_taken[at] == earlier.walk.is_taken[at]
    })
    and every priority: Int {
      @ready.items().count_of(priority) - Int(is_free(rings, @stages, @waits, priority))
        == earlier.ready.items().count_of(priority)
          - Int(is_free(rings, @stages, earlier.waits, priority))
    }
}

// `leaders` has the leader of the group that had each turn.
spec fn are_turns(turns: [Int], leaders: [Int], rings: Partition) -> Bool {
  turns.size == rings.leaders.size
    and (every group, turn in turns {
      turn == no_turn or leaders.get(turn) == rings.leaders[group]
    })
    and every turn, leader in leaders {
      rings.groups.get(leader) is some(group) and turns.get(group) == turn
    }
}

spec fn was_left(turns: [Int], group: Int, turn: Int) -> Bool {
  turns.get(group) is some(own) and (own == no_turn or own >= turn)
}

// No group has gone too early, and any that was passed over for a higher one still had to wait.
spec fn are_in_order(turns: [Int], stages: [Stage], between: Digraph, rings: Partition) -> Bool {
  opaque
  (every edge in between.edges {
    turns.get(edge.from) is some(from)
      and turns.get(edge.to) is some(to)
      and (to == no_turn or 0 <= from <= to)
  })
    and every chosen, turn in turns {
      every group in 0..turns.size {
        if turn != no_turn
            and priority_at(rings, stages, group) < priority_at(rings, stages, chosen)
            and was_left(turns, group, turn) {
          any edge in between.edges { enters(edge, group) and was_left(turns, edge.from, turn) }
        }
      }
    }
}

proof fn awaits_all(walk: Walk) {
  require every is_taken in walk.is_taken { not is_taken }
  claim every group: Int {
    awaited(walk, group) == walk.graph.edges.count(edge => enters(edge, group))
  }
}

proof fn awaits_fewer(walk: Walk, earlier: Walk, taken: Int) {
  require walk.graph == earlier.graph, earlier.is_taken.get(taken) == false
  require walk.is_taken == earlier.is_taken.with_item_at(taken, true)
  claim every group: Int {
    awaited(walk, group) == awaited(earlier, group) - Int(enters(walk.graph.edges[taken], group))
  } by {
    count_differs_at(
      range_list(0, walk.is_taken.size),
      taken,
      at => is_awaited(walk, group, at),
      at => is_awaited(earlier, group, at),
    )
  }
}

proof fn awaits_none(walk: Walk, group: Int) {
  claim (awaited(walk, group) == 0)
    == every at, edge in walk.graph.edges { walk.is_taken[at] or not enters(edge, group) }
}

proof fn Queue.gives_turn(
  self,
  between: Digraph,
  rings: Partition,
  turns: [Int],
  leaders: [Int],
  group: Int,
) {
  require is_downhill(between, rings), @is_sound(between), are_turns(turns, leaders, rings)
  require are_in_order(turns, @stages, between, rings)
  require every at, edge in between.edges { @walk.is_taken[at] == (turns[edge.from] != no_turn) }
  require turns.get(group) == no_turn, @waits[group] == 0
  require every other in 0..turns.size {
    if @waits[other] == 0 and turns[other] == no_turn {
      priority_at(rings, @stages, group) <= priority_at(rings, @stages, other)
    }
  }

  spec new_turns = turns.with_item_at(group, leaders.size)
  spec new_leaders = leaders + [rings.leaders[group]]
  claim are_turns(new_turns, new_leaders, rings)
  claim are_in_order(new_turns, @stages, between, rings)

  awaits_none(@walk, group)
}

// Of any groups that were left, the highest would be ready.
proof fn Queue.leaves_none(self, between: Digraph, rings: Partition, turns: [Int], first: Int) {
  require is_downhill(between, rings), @is_sound(between), @follows(rings, turns)
  require @ready.items().is_empty(), 0 <= first <= turns.size
  decreases turns.size - first
  claim every group in first..turns.size { turns[group] != no_turn }

  if first < turns.size {
    @leaves_none(between, rings, turns, first + 1)
    priority = priority_at(rings, @stages, first)
    prove group_at(rings, priority) == first and not @offers(rings, turns, priority)
  }
}

proof fn scheduled(
  order: Partition,
  graph: Digraph,
  between: Digraph,
  rings: Partition,
  turns: [Int],
  stages: [Stage],
  is_late: [Bool],
) {
  require stages.size == turns.size, are_stages(stages, graph, rings, is_late)
  require graph.is_valid(), rings.covers(graph.size), rings.has_only_rings(graph)
  require is_between(between, graph, rings), every turn in turns { turn != no_turn }
  require are_turns(turns, order.leaders, rings), are_in_order(turns, stages, between, rings)
  require order.groups.size == graph.size
  require every node, group in order.groups { group == turns[rings.groups[node]] }
  claim any by_turn: List<Stage> { is_schedule(order, by_turn, graph, is_late) }

  by_turn = order.leaders.map(leader => stages.get(rings.groups.get(leader) else -1) else :early)

  prove are_stages(by_turn, graph, order, is_late)
}
