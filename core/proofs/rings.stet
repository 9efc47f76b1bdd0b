// What holds between the search's steps, and why each step keeps it.

part of rings

spec fn Search.is_sound(self, graph: Digraph) -> Bool {
  graph.is_valid()
    and @walk.graph == graph
    and @places.size == graph.size
    and @knows_places()
    and @has_runs()
    and @lists_unfinished()
    and are_joined(graph, @open, @runs)
    and are_rings(graph, @found.groups, @found.leaders)
    and @respects_edges()
}

spec fn Search.is_open(self, node: Int) -> Bool {
  0 <= node < @places.size == @found.groups.size
    and @places[node] != unset
    and @found.groups[node] == unset
}

spec fn Search.has_entered(self, count: Int) -> Bool {
  every node, place in @places {
    if node < count { place != unset }
  }
}

spec fn Search.has_advanced(self, earlier: Search) -> Bool {
  @places.size == earlier.places.size
    and (every node, place in @places { earlier.places[node] == unset or place != unset })
    and (@walk.edges_left() < earlier.walk.edges_left()
      or (@walk.edges_left() == earlier.walk.edges_left()
        and @runs.size + @unfinished.size < earlier.runs.size + earlier.unfinished.size))
}

spec fn Search.knows_places(self) -> Bool {
  @found.groups.size == @places.size
    and (every place, node in @open { @is_open(node) and @places[node] == place })
    and every node, place in @places {
      if @is_open(node) {
        0 <= place < @open.size and @open[place] == node
      } else {
        (place == unset) == (@found.groups[node] == unset)
      }
    }
}

spec fn rises_below(places: [Int], end: Int) -> Bool {
  (every place in places { 0 <= place < end }) and every a in 0..places.size {
    every b in a + 1..places.size { places[a] < places[b] }
  }
}

spec fn Search.has_runs(self) -> Bool {
  rises_below(@runs, @open.size) and (@open.is_empty() or @runs.first() == 0)
}

spec fn Search.lists_unfinished(self) -> Bool {
  opaque

  claim if result { rises_below(@unfinished, @open.size) }

  rises_below(@unfinished, @open.size) and every at, edge in @walk.graph.edges {
    if @is_open(edge.from) and not @walk.is_taken[at] { @unfinished.has(@places[edge.from]) }
  }
}

// An open node leads to all the later ones, and to the one before it unless it starts a run.
spec fn are_joined(graph: Digraph, open: [Int], runs: [Int]) -> Bool {
  opaque
  every a in 0..open.size {
    every b in 0..open.size {
      if a <= b or (a == b + 1 and not runs.has(a)) { graph.leads(open[a], open[b]) }
    }
  }
}

spec fn are_rings(graph: Digraph, groups: [Int], leaders: [Int]) -> Bool {
  opaque
  (every node, group in groups {
    group == unset or (0 <= group < leaders.size and leaders[group] <= node)
  })
    and (every group, leader in leaders { 0 <= leader < groups.size and groups[leader] == group })
    and every a in 0..groups.size {
      every b in 0..groups.size {
        if groups[a] == groups[b] and groups[a] != unset { graph.leads(a, b) }
      }
    }
}

// A group's edges lead to it or to earlier groups. An open node's edge that has been taken leads to
// a group, or to no earlier run than its own.
spec fn Search.respects_edge(self, edge: Edge, is_taken: Bool) -> Bool {
  groups = @found.groups
  if not (0 <= edge.from < groups.size == @places.size and 0 <= edge.to < groups.size) {
    return false
  }

  if groups[edge.from] != unset { return 0 <= groups[edge.to] <= groups[edge.from] }
  if not is_taken { return true }
  @places[edge.from] != unset
    and @places[edge.to] != unset
    and (groups[edge.to] != unset
      or every start in @runs { not @places[edge.to] < start <= @places[edge.from] })
}

spec fn Search.respects_edges(self) -> Bool {
  opaque
  every at, edge in @walk.graph.edges { @respects_edge(edge, @walk.is_taken[at]) }
}

// Any edge that has been taken since leads from an open node to this one.
spec fn Search.has_walked_to(self, earlier: Search, target: Int) -> Bool {
  @walk.graph == earlier.walk.graph and every at, edge in @walk.graph.edges {
    @walk.is_taken[at] == earlier.walk.is_taken[at]
      or (@walk.is_taken[at] and earlier.is_open(edge.from) and edge.to == target)
  }
}

spec fn are_runs_up_to(runs: [Int], earlier: [Int], place: Int) -> Bool {
  runs.is_prefix_of(earlier)
    and (runs.last() else place) <= place
    and every at in runs.size..earlier.size { earlier[at] > place }
}

spec fn Search.has_grouped(self, earlier: Search, start: Int, end: Int) -> Bool {
  @found.groups.size == earlier.found.groups.size and every node, group in @found.groups {
    group
      == if earlier.is_open(node) and start <= earlier.places[node] < end {
        earlier.found.leaders.size
      } else {
        earlier.found.groups[node]
      }
  }
}

spec fn Search.has_closed(self, earlier: Search) -> Bool {
  start = earlier.runs.last() else return false
  leader = @found.leaders.last() else return false
  0 <= start < earlier.open.size
    and @has_grouped(earlier, start, earlier.open.size)
    and @found.leaders == earlier.found.leaders + [leader]
    and earlier.is_open(leader)
    and earlier.places[leader] >= start
    and (every place in start..earlier.open.size { leader <= earlier.open[place] })
    and @open == earlier.open[..start]
    and @runs == earlier.runs[..earlier.runs.size - 1]
    and identical(self, Search { ..earlier, found: @found, open: @open, runs: @runs })
}

// Every open node leads to each node of the last run.
proof fn leads_to_last_run(graph: Digraph, open: [Int], runs: [Int], from: Int, to: Int) {
  require are_joined(graph, open, runs), 0 <= from < open.size, 0 <= to < open.size
  require every start in runs { start <= to }
  decreases from
  claim graph.leads(open[from], open[to])

  if from > to {
    leads_to_last_run(graph, open, runs, from - 1, to)
    graph.leads_through(open[from], open[from - 1], open[to])
  }
}

proof fn Search.all_lead_to(self, graph: Digraph, place: Int, target: Int) {
  require are_joined(graph, @open, @runs), 0 <= place < @open.size
  require graph.has_edge(@open[place], target), every start in @runs { start <= place }
  claim every node in @open { graph.leads(node, target) }

  graph.leads_by_edge(@open[place], target)
  prove every from in 0..@open.size { graph.leads(@open[from], target) } by {
    leads_to_last_run(graph, @open, @runs, from, place)  // The edge starts in the last run.
    graph.leads_through(@open[from], @open[place], target)
  }
}

proof fn Search.entered(self, earlier: Search, graph: Digraph, node: Int) {
  spec place = earlier.open.size

  require earlier.is_sound(graph), earlier.places.get(node) == unset, @has_walked_to(earlier, node)
  require every other in earlier.open { graph.leads(other, node) }
  require @found == earlier.found, @places == earlier.places.with_item_at(node, place)
  require @open == earlier.open + [node], @runs == earlier.runs + [place]
  require @unfinished == earlier.unfinished + [place]

  claim @is_sound(graph)

  graph.leads_to_itself(node)
}

proof fn Search.joined(self, earlier: Search, graph: Digraph, target: Int) {
  require earlier.is_sound(graph), earlier.is_open(target), @has_walked_to(earlier, target)
  require every node in earlier.open { graph.leads(node, target) }
  require identical(self, Search { ..earlier, walk: @walk, runs: @runs })
  require are_runs_up_to(@runs, earlier.runs, @places[target])
  claim @is_sound(graph)

  prove every a in 0..@open.size {
    every b in @places[target]..@open.size { graph.leads(@open[a], @open[b]) }
  } by {
    graph.leads_through(@open[a], @open[@places[target]], @open[b])
  }
}

proof fn Search.closed(self, earlier: Search, graph: Digraph) {
  require earlier.is_sound(graph), @has_closed(earlier)
  require (earlier.unfinished.last() else unset) < @open.size
  claim @is_sound(graph)

  groups = @found.groups
  prove every a in 0..groups.size {
    every b in 0..groups.size {
      if groups[a] == groups[b] == earlier.found.leaders.size { graph.leads(a, b) }
    }
  } by {
    leads_to_last_run(graph, earlier.open, earlier.runs, @places[a], @places[b])
  }
}
