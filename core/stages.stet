// Works out how late each of a graph's groups would like to come, given which nodes are late.
//
// A late node can't come after an unmarked one that it leads to. So it gets a stage of its own,
// which lets the other late nodes still come after both.

import ./digraph { Digraph, Partition, Walk }

pub type Stage =
  | early   // The group has no late node.
  | middle  // It has a late node, but has or leads to an unmarked one too.
  | last    // All of its nodes are late, and so are all that it leads to.

// `between` has a node for each of the rings, and none of its edges leads to a higher one.
internal fn find_stages(between: Digraph, rings: Partition, is_late: [Bool]) -> List<Stage> {
  if not is_late.has(true) { return List.filled(between.size, Stage.early) }

  has_late = groups_with(rings, is_late, true)
  leads_to_unmarked = spread_back(between, groups_with(rings, is_late, false))
  List.filled_by(between.size, group => {
    if not has_late[group] {
      Stage.early
    } else if leads_to_unmarked[group] {
      :middle
    } else {
      :last
    }
  })
}

// Says for each group whether any of its nodes has the given mark.
fn groups_with(rings: Partition, is_late: [Bool], mark: Bool) -> List<Bool> {
  var found = List.filled(rings.leaders.size, false)
  for node, group in rings.groups {
    if is_late[node] == mark { found[group] = true }
  }

  found
}

// Also flags each group that leads to one that's flagged.
fn spread_back(between: Digraph, take flags: List<Bool>) -> List<Bool> {
  var walk = Walk.new(between)
  for group in 0..between.size {
    while walk.next(group) is some(at) {
      if flags[between.edges[at].to] { flags[group] = true }
    }
  }

  flags
}
