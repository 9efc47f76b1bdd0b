// Works out how late each of a graph's groups would like to come, given which nodes are late.
//
// A late node can't come after an unmarked one that it leads to. So it gets a stage of its own,
// which lets the other late nodes still come after both.

import ./digraph { Digraph, Partition, Walk, is_between, is_downhill }

pub type Stage =
  | early   // The group has no late node.
  | middle  // It has a late node, but has or leads to an unmarked one too.
  | last    // All of its nodes are late, and so are all that it leads to.

// `between` has a node for each of the rings, and none of its edges leads to a higher one.
internal fn find_stages(between: Digraph, rings: Partition, is_late: [Bool]) -> List<Stage> {
  proved require is_downhill(between, rings) and is_late.size == rings.groups.size
  claim result.size == between.size
  claim every graph: Digraph {
    if is_between(between, graph, rings) { are_stages(result, graph, rings, is_late) }
  }

  claim terminates

  if not is_late.has(true) { return List.filled(between.size, Stage.early) }

  has_late = groups_with(rings, is_late, true)
  leads_to_unmarked = spread_back(between, groups_with(rings, is_late, false))
  List.filled_by(between.size, group => {
    if not has_late[group] {
      Stage.early
    } else if leads_to_unmarked[group] {
      :middle
    } else {
      :last
    }
  })
}

// Says for each group whether any of its nodes has the given mark.
fn groups_with(rings: Partition, is_late: [Bool], mark: Bool) -> List<Bool> {
  claim result.size == rings.leaders.size
  claim every group, is_found in result { is_found == has_mark(rings, is_late, group, mark) }

  var found = List.filled(rings.leaders.size, false)
  for node, group in rings.groups {
    if is_late[node] == mark { found[group] = true }
  }

  found
}

// Also flags each group that leads to one that's flagged.
fn spread_back(between: Digraph, take flags: List<Bool>) -> List<Bool> {
  proved require flags.size == between.size
  proved require every edge in between.edges { 0 <= edge.to <= edge.from < between.size }
  claim has_spread(result, old flags, between, between.edges.map(_ => true))
  claim terminates

  var walk = Walk.new(between)
  for group in 0..between.size {
    while walk.next(group) is some(at) {
      decreases walk.edges_left()
      invariant walk.graph == between and has_spread(flags, old flags, between, walk.is_taken)
      invariant every other, edge in between.edges {
        edge.from == group or walk.is_taken[other] == (edge.from < group)
      }

      if flags[between.edges[at].to] { flags[group] = true }
    }
  }

  flags
}

// The claims are written in terms of these definitions, which are never compiled.

// No edges lead from a group to another and back, so only one list of stages fits.
internal spec fn are_stages(
  stages: [Stage],
  graph: Digraph,
  rings: Partition,
  is_late: [Bool],
) -> Bool {
  opaque
  stages.size == rings.leaders.size and every group, stage in stages {
    (stage != :early) == has_mark(rings, is_late, group, true)
      and (stage != :last)
        == (has_mark(rings, is_late, group, false) or any edge in graph.edges {
          rings.groups.get(edge.from) == group
            and rings.groups.get(edge.to) is some(target)
            and target != group
            and stages.get(target) != Stage.last
        })
  }
}

internal spec fn has_mark(rings: Partition, is_late: [Bool], group: Int, mark: Bool) -> Bool {
  any node, own in rings.groups { own == group and is_late.get(node) == mark }
}

// A group is flagged if it was at the start, or one of the edges taken leads from it to a flag.
spec fn has_spread(flags: [Bool], start: [Bool], between: Digraph, is_taken: [Bool]) -> Bool {
  flags.size == start.size and every group, flag in flags {
    flag
      == (start[group] or any at, edge in between.edges {
        is_taken.get(at) == true
          and edge.from == group
          and edge.to != group
          and flags.get(edge.to) == true
      })
  }
}
