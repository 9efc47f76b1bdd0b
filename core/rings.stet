// Finds the groups of nodes that all lead to one another, which are a graph's strongly connected
// components. This is Gabow's depth-first search, with no recursion, so a path can be any length.

import ./digraph { Digraph, Partition, Walk }

const unset = -1

// A node is open from when it's entered until it's given a group. The open nodes are split into
// runs, and those in a run are known to lead to one another.
type Search {
  walk: Walk,
  found: Partition,
  open: List<Int> = [],

  // These are all positions in `open`.
  places: List<Int>,           // Where each node was entered.
  runs: List<Int> = [],        // Where each run starts.
  unfinished: List<Int> = [],  // The nodes that may have edges left to take.
}

// An edge between two of the groups leads to the one with the lower number.
internal fn find_rings(graph: Digraph) -> Partition {
  var search = Search {
    walk: Walk.new(graph),
    found: Partition { groups: List.filled(graph.size, unset), leaders: [] },
    places: List.filled(graph.size, unset),
  }

  for node in 0..graph.size {
    if search.places[node] == unset { search.enter(node) }
    while not search.runs.is_empty() { search.step(graph) }
  }

  search.found
}

fn Search.step(edit self, graph: Digraph) {
  place = @unfinished.last() else unset
  if place < @runs[@runs.size - 1] {
    @close_run()
  } else if @walk.next(@open[place]) is some(at) {
    target = graph.edges[at].to
    if @places[target] == unset {
      @enter(target)
    } else if @found.groups[target] == unset {
      @join_runs(@places[target])
    }
  } else {
    @unfinished.pop()
  }
}

fn Search.enter(edit self, node: Int) {
  @places[node] = @open.size
  @runs.push(@open.size)
  @unfinished.push(@open.size)
  @open.push(node)
}

// An edge back to an open node makes a ring of that node's run and all the later ones.
fn Search.join_runs(edit self, place: Int) {
  while @runs.last() is some(start) and start > place { @runs.pop() }
}

// Makes a group of the last run, which has no edges left to take.
fn Search.close_run(edit self) {
  start = @runs[@runs.size - 1]
  var leader = @open[start]
  for place in start..@open.size {
    @found.groups[@open[place]] = @found.leaders.size
    leader = min(leader, @open[place])
  }

  @found.leaders.push(leader)
  @open.truncate(start)
  @runs.pop()
}
