// How the ledger's calls change it, and why a schedule of the freed objects gives the right groups.

part of ledger

internal spec fn Ledger.is_valid(self) -> Bool {
  @members.size == @records.size
    and @marks.size == @records.size
    and (every id: Int {
      if @member(id) is some(member) { 0 < id == member.id() and @birth(id) < @births }
    })
    and every a: Int {
      every b: Int {
        if @has(a) and @has(b) and a != b { @birth(a) != @birth(b) }
      }
    }
}

spec fn Ledger.keeps(self, earlier: Ledger<T>, id: Int) -> Bool {
  identical(@member(id), earlier.member(id))
    and @birth(id) == earlier.birth(id)
    and @is_late(id) == earlier.is_late(id)
    and @targets(id) == earlier.targets(id)
}

internal spec fn Ledger.has_entered(
  self,
  earlier: Ledger<T>,
  handle: Handle<T>,
  value: T,
  slot_count: Int,
) -> Bool {
  id = Int(handle.id)
  identical(@member(id), some(Freed { handle, value }))
    and @birth(id) == earlier.births
    and not @is_late(id)
    and @targets(id).size == slot_count
    and (every target in @targets(id) { target == nobody })
    and every other: Int { other == id or @keeps(earlier, other) }
}

internal spec fn Ledger.has_written(
  self,
  earlier: Ledger<T>,
  owner: Int,
  slot: Int,
  target: ObjectId,
) -> Bool {
  0 <= slot < earlier.targets(owner).size
    and @targets(owner) == earlier.targets(owner).with_item_at(slot, target)
    and identical(@members, earlier.members)
    and @marks == earlier.marks
    and @birth(owner) == earlier.birth(owner)
    and every other: Int { other == owner or @keeps(earlier, other) }
}

internal spec fn Ledger.has_each_once(self, ids: [Int]) -> Bool {
  every id: Int { ids.count_of(id) <= Int(@has(id)) }
}

internal spec fn Ledger.has_removed(self, earlier: Ledger<T>, ids: [Int]) -> Bool {
  @members.size == earlier.members.size
    and @records.size == earlier.records.size
    and @births == earlier.births
    and @marks == earlier.marks
    and every id: Int {
      if ids.has(id) { not @has(id) } else { @keeps(earlier, id) }
    }
}

spec fn Ledger.are_newest_first(self, ids: [Int]) -> Bool {
  (every id in ids { @has(id) }) and every a in 0..ids.size {
    every b in a + 1..ids.size { @birth(ids[a]) > @birth(ids[b]) }
  }
}

spec fn Ledger.are_links(self, ids: [Int], edges: [Edge]) -> Bool {
  every edge in edges {
    0 <= edge.from < ids.size
      and 0 <= edge.to < ids.size
      and any target in @targets(ids[edge.from]) { Int(target) == ids[edge.to] }
  }
}

// There's an edge for each link among the ids that comes before this slot of this node.
spec fn Ledger.lists_links(self, ids: [Int], edges: [Edge], node: Int, slot: Int) -> Bool {
  every from, owner in ids {
    every at, target in @targets(owner) {
      every to, id in ids {
        if Int(target) == id and (from < node or (from == node and at < slot)) {
          any edge in edges { edge.from == from and edge.to == to }
        }
      }
    }
  }
}

spec fn Ledger.is_graph_of(self, ids: [Int], graph: Digraph) -> Bool {
  opaque

  claim if result { graph.size == ids.size and graph.is_valid() }

  graph.size == ids.size
    and @are_links(ids, graph.edges)
    and @lists_links(ids, graph.edges, ids.size, 0)
}

spec fn node_of(ids: [Int], id: Int) -> Int {
  opaque

  claim if ids.has(id) { ids.get(result) == id } else { result == -1 }

  ids.find(id) else -1
}

spec fn Ledger.are_marks_of(self, ids: [Int], is_late: [Bool]) -> Bool {
  is_late.size == ids.size and every node, id in ids { is_late[node] == @is_late(id) }
}

// Whether a node has been seated, once a pass has looked at `count` of them. Pass 0 is for the
// unmarked ones, and pass 1 for the late ones.
spec fn Ledger.is_seated(self, ids: [Int], node: Int, pass: Int, count: Int) -> Bool {
  ids.get(node) is some(id) and Int(@is_late(id)) < pass + Int(node < count)
}

spec fn seated_before(is_late: [Bool], pass: Int) -> Int {
  (if pass > 0 { is_late.count_of(false) } else { 0 })
    + if pass > 1 { is_late.count_of(true) } else { 0 }
}

// Just the objects that have been seated are gone.
spec fn Ledger.has_taken(self, earlier: Ledger<T>, ids: [Int], pass: Int, count: Int) -> Bool {
  @members.size == earlier.members.size
    and @records.size == earlier.records.size
    and @births == earlier.births
    and @marks == earlier.marks
    and every id: Int {
      if earlier.is_seated(ids, node_of(ids, id), pass, count) {
        not @has(id)
      } else {
        @keeps(earlier, id)
      }
    }
}

// The nodes that have been seated are in their groups, in order.
spec fn Ledger.has_seated(
  self,
  ids: [Int],
  order: Partition,
  groups: [[Freed<T>]],
  pass: Int,
  count: Int,
) -> Bool {
  opaque
  groups.size == order.leaders.size
    and order.covers(ids.size)
    and 0 <= count <= ids.size
    and (every node in 0..ids.size {
      if @is_seated(ids, node, pass, count) { holds(groups[order.groups[node]], ids[node]) }
    })
    and every turn, group in groups {
      every at, member in group {
        node = node_of(ids, member.id())
        @is_seated(ids, node, pass, count)
          and order.groups[node] == turn
          and identical(@member(member.id()), some(member))
          and every before in 0..at {
            @is_seated(ids, node_of(ids, group[before].id()), Int(@is_late(member.id())), node)
          }
      }
    }
}

proof fn seats_next<T: Owned>(
  ledger: Ledger<T>,
  ids: [Int],
  order: Partition,
  groups: [[Freed<T>]],
  pass: Int,
  node: Int,
) {
  require ledger.is_valid(),
    ledger.are_newest_first(ids),
    ledger.has_seated(ids, order, groups, pass, node)
  require 0 <= node < ids.size

  spec turn = order.groups[node]
  claim if Int(ledger.is_late(ids[node])) == pass and ledger.member(ids[node]) is some(member) {
    ledger.has_seated(
      ids,
      order,
      groups.with_item_at(turn, groups[turn] + [member]),
      pass,
      node + 1,
    )
  } else {
    ledger.has_seated(ids, order, groups, pass, node + 1)
  }
}

proof fn ends_pass<T: Owned>(
  ledger: Ledger<T>,
  ids: [Int],
  order: Partition,
  groups: [[Freed<T>]],
  pass: Int,
) {
  require ledger.has_seated(ids, order, groups, pass, ids.size)
  claim ledger.has_seated(ids, order, groups, pass + 1, 0)
}

proof fn Ledger.handed_back_few(self, earlier: Ledger<T>, ids: [Int], groups: [Group<T>]) {
  require earlier.is_valid(), @has_removed(earlier, ids), groups.size == ids.size <= 1
  require every at, group in groups {
    group.size == 1 and identical(earlier.member(ids[at]), some(group[0]))
  }

  claim @is_valid() and @handed_back(earlier, groups)

  stages = ids.map(id => if earlier.is_late(id) { Stage.last } else { :early })
  prove earlier.have_stages(groups, stages) and earlier.follow_stages(groups, stages)
  if groups.size > 0 {
    object = groups[0][0].handle
    prove @is_trail(earlier, Trail { objects: [object] })
  }
}

proof fn Ledger.handed_back_all(
  self,
  earlier: Ledger<T>,
  ids: [Int],
  graph: Digraph,
  is_late: [Bool],
  order: Partition,
  groups: [Group<T>],
) {
  require earlier.is_valid(), earlier.are_newest_first(ids), @has_removed(earlier, ids)
  require earlier.is_graph_of(ids, graph), earlier.are_marks_of(ids, is_late)
  require any stages: List<Stage> { is_schedule(order, stages, graph, is_late) }
  require earlier.has_seated(ids, order, groups, 2, 0)
  claim @is_valid() and @handed_back(earlier, groups)

  prove @has_lost_just(earlier, groups)
  prove every group in groups {
    every a in group {
      every b in group { @led(earlier, a.handle, b.handle) }
    }
  } by {
    @follows_route(earlier, ids, graph, a.handle, b.handle)
  }

  earlier.follow_edges(ids, graph, order, groups)
  earlier.follow_nodes(ids, order, groups)
  prove every stages: List<Stage> {
    if is_schedule(order, stages, graph, is_late) {
      earlier.have_stages(groups, stages) and earlier.follow_stages(groups, stages)
    }
  } by {
    earlier.follow_schedule(ids, graph, is_late, order, stages, groups)
  }
}

// One group links to another just if an edge leads from one of its nodes to one of the other's.
spec fn Ledger.match_edges(self, groups: [Group<T>], graph: Digraph, order: Partition) -> Bool {
  opaque
  every from, owners in groups {
    every to, targets in groups {
      @group_links(owners, targets) == any edge in graph.edges {
        order.groups.get(edge.from) == from and order.groups.get(edge.to) == to
      }
    }
  }
}

proof fn Ledger.follow_edges(
  self,
  ids: [Int],
  graph: Digraph,
  order: Partition,
  groups: [Group<T>],
) {
  require @are_newest_first(ids), @is_graph_of(ids, graph), @has_seated(ids, order, groups, 2, 0)
  require every edge in graph.edges { order.groups[edge.from] <= order.groups[edge.to] }
  claim @match_edges(groups, graph, order) and @follow_links(groups)

  // Each link between members is an edge between their nodes.
  prove every from_turn, owners in groups {
    every to_turn, targets in groups {
      every owner in owners {
        every target in targets {
          if @links(owner.handle, target.handle) {
            any edge in graph.edges {
              order.groups[edge.from] == from_turn and order.groups[edge.to] == to_turn
            }
          }
        }
      }
    }
  } by {
    (from, to) = (node_of(ids, owner.id()), node_of(ids, target.id()))
    prove graph.has_edge(from, to)
  }
}

// A lower node is a newer object.
proof fn Ledger.follow_nodes(self, ids: [Int], order: Partition, groups: [Group<T>]) {
  require @are_newest_first(ids), @has_seated(ids, order, groups, 2, 0)
  claim @are_sorted(groups)
  claim every a, first in order.leaders {
    every b, second in order.leaders {
      if first < second { @holds_newest(groups[a], groups[b]) }
    }
  }
}

proof fn Ledger.follow_marks(
  self,
  ids: [Int],
  is_late: [Bool],
  order: Partition,
  groups: [Group<T>],
) {
  require @are_marks_of(ids, is_late), @has_seated(ids, order, groups, 2, 0)
  claim groups.size == order.leaders.size
  claim every turn, group in groups {
    every mark: Bool {
      @holds_mark(group, mark) == has_mark(order, is_late, turn, mark)
    }
  }
}

proof fn Ledger.follow_schedule(
  self,
  ids: [Int],
  graph: Digraph,
  is_late: [Bool],
  order: Partition,
  stages: [Stage],
  groups: [Group<T>],
) {
  require @are_newest_first(ids), @are_marks_of(ids, is_late), @has_seated(ids, order, groups, 2, 0)
  require @match_edges(groups, graph, order), is_schedule(order, stages, graph, is_late)
  claim @have_stages(groups, stages) by { @follow_marks(ids, is_late, order, groups) }
  claim @follow_stages(groups, stages) by { @follow_nodes(ids, order, groups) }
}

proof fn Ledger.follows_route(
  self,
  earlier: Ledger<T>,
  ids: [Int],
  graph: Digraph,
  from: Handle<T>,
  to: Handle<T>,
) {
  spec (first, last) = (node_of(ids, Int(from.id)), node_of(ids, Int(to.id)))

  require earlier.is_valid(), @has_removed(earlier, ids), every id in ids { earlier.has(id) }
  require @has_lost(earlier, from), @has_lost(earlier, to)
  require earlier.is_graph_of(ids, graph), graph.leads(first, last)

  claim @led(earlier, from, to)

  objects = ids.map(id => earlier.member(id)?.handle else from)
  prove every node, object in objects { @has_lost(earlier, object) and Int(object.id) == ids[node] }
  prove every edge in graph.edges { earlier.links(objects[edge.from], objects[edge.to]) }
  prove every route: Route {
    if graph.is_route(route, first, last) { @led(earlier, from, to) }
  } by {
    prove @is_trail(earlier, Trail {
      objects: route.nodes.map(node => objects.get(node) else from),
    })
  }
}

// A survivor's links have no bearing on the order.
internal proof fn Ledger.ignores_link(
  self,
  written: Ledger<T>,
  earlier: Ledger<T>,
  owner: Int,
  slot: Int,
  target: ObjectId,
  groups: [Group<T>],
) {
  require written.has_written(earlier, owner, slot, target),
    @has(owner),
    @handed_back(written, groups)
  claim @handed_back(earlier, groups)

  prove every trail: Trail<T> {
    if @is_trail(written, trail) { @is_trail(earlier, trail) }
  }

  prove @are_rings(earlier, groups)
  prove every a in groups {
    every b in groups { written.group_links(a, b) == earlier.group_links(a, b) }
  }

  prove earlier.are_sorted(groups)

  prove every stages: List<Stage> {
    if written.follow_stages(groups, stages) { earlier.follow_stages(groups, stages) }
  }
}

internal proof fn Ledger.handed_back_once(
  self,
  earlier: Ledger<T>,
  groups: [Group<T>],
  turn: Int,
  at: Int,
) {
  require @handed_back(earlier, groups), 0 <= turn < groups.size, 0 <= at < groups[turn].size
  claim every other_turn, group in groups {
    every other_at, other in group {
      if other.handle == groups[turn][at].handle { other_turn == turn and other_at == at }
    }
  }
}
