// Finds the groups of nodes that all lead to one another, which are a graph's strongly connected
// components. This is Gabow's depth-first search, with no recursion, so a path can be any length.

part proofs/rings

import ./digraph { Digraph, Edge, Partition, Walk }

const unset = -1

// A node is open from when it's entered until it's given a group. The open nodes are split into
// runs, and those in a run are known to lead to one another.
type Search {
  walk: Walk,
  found: Partition,
  open: List<Int> = [],

  // These are all positions in `open`.
  places: List<Int>,           // Where each node was entered.
  runs: List<Int> = [],        // Where each run starts.
  unfinished: List<Int> = [],  // The nodes that may have edges left to take.
}

// An edge between two of the groups leads to the one with the lower number.
internal fn find_rings(graph: Digraph) -> Partition {
  proved require graph.is_valid()
  claim result.covers(graph.size) and result.has_only_rings(graph)
  claim every edge in graph.edges { result.groups[edge.to] <= result.groups[edge.from] }
  claim terminates

  var search = Search {
    walk: Walk.new(graph),
    found: Partition { groups: List.filled(graph.size, unset), leaders: [] },
    places: List.filled(graph.size, unset),
  }

  for node in 0..graph.size {
    invariant search.is_sound(graph) and search.runs.is_empty() and search.has_entered(node)

    if search.places[node] == unset {
      spec before = search
      search.enter(node)
      proof search.entered(before, graph, node)
    }

    while not search.runs.is_empty() {
      decreases (search.walk.edges_left(), search.runs.size + search.unfinished.size)
      invariant search.is_sound(graph) and search.has_entered(node + 1)

      search.step(graph)
    }
  }

  search.found
}

fn Search.step(edit self, graph: Digraph) {
  proved require @is_sound(graph) and not @runs.is_empty()
  claim @is_sound(graph) and @has_advanced(old self)
  claim terminates

  place = @unfinished.last() else unset
  if place < @runs[@runs.size - 1] {
    @close_run()
    proof @closed(old self, graph)
  } else if @walk.next(@open[place]) is some(at) {
    target = graph.edges[at].to
    proof @all_lead_to(graph, place, target)
    if @places[target] == unset {
      @enter(target)
      proof @entered(old self, graph, target)
    } else if @found.groups[target] == unset {
      @join_runs(@places[target])
      proof @joined(old self, graph, target)
    }
  } else {
    @unfinished.pop()
  }
}

fn Search.enter(edit self, node: Int) {
  @places[node] = @open.size
  @runs.push(@open.size)
  @unfinished.push(@open.size)
  @open.push(node)
}

// An edge back to an open node makes a ring of that node's run and all the later ones.
fn Search.join_runs(edit self, place: Int) {
  claim are_runs_up_to(@runs, old @runs, place)
  claim terminates

  while @runs.last() is some(start) and start > place { @runs.pop() }
}

// Makes a group of the last run, which has no edges left to take.
fn Search.close_run(edit self) {
  proved require @knows_places() and @has_runs()
  claim @has_closed(old self)
  claim terminates

  start = @runs[@runs.size - 1]
  var leader = @open[start]
  for place in start..@open.size {
    @found.groups[@open[place]] = @found.leaders.size
    leader = min(leader, @open[place])
  }

  @found.leaders.push(leader)
  @open.truncate(start)
  @runs.pop()
}
