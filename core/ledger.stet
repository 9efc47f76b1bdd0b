// Keeps each of an ordered heap's objects' value, age, mark and links, and turns the ids of those
// that a call has freed into its groups.

part proofs/groups

import ./digraph { Digraph, Edge, Partition, Route }
import ./heap { Handle }
import ./registry { ObjectId, nobody }
import ./schedule as schedules { is_schedule, schedule }
import ./stages as staging { Stage, are_stages, has_mark }

// The handle is the one that the object had, and no longer finds anything.
pub data Freed<T: Owned> { handle: Handle<T>, value: T }

// Freed objects that all led to one another, or else one that was in no ring. The unmarked members
// come first and then the late ones, each newest first.
pub type Group<T: Owned> = List<Freed<T>>

// An object's birth is the number of those that were inserted before it.
type Record { birth: Int = 0, targets: List<ObjectId> = [] }

// Each list is indexed by id.
pub type Ledger<T: Owned> {
  members: List<Freed<T>?> = [],
  records: List<Record> = [],
  marks: List<Bool> = [],  // Whether each is late. In a Record, that would take eight bytes.
  births: Int = 0,

  // Where each id came among those that were last freed with it. Nothing ever resets these.
  positions: List<u32> = [],
}

internal fn Ledger.new() -> Ledger<T> {
  claim result.is_valid() and every id: Int { not result.has(id) }

  Ledger {}
}

internal fn Ledger.enter(edit self, handle: Handle<T>, take value: T, slot_count: Size) {
  proved require @is_valid() and handle.id != nobody
  claim @is_valid() and @has_entered(old self, handle, old value, slot_count)
  claim terminates

  id = Int(handle.id)
  while @members.size <= id {
    invariant every other: Int { @keeps(old self, other) }

    @members.push(none)
    @records.push(Record {})
    @marks.push(false)
    @positions.push(0)
  }

  @members[id] = Freed { handle, value }
  @records[id] = Record { birth: @births, targets: List.filled(slot_count, nobody) }
  @marks[id] = false
  @births += 1
}

internal fn Ledger.value(self, id: ObjectId) -> edit T? {
  if edit @members[Int(id)] is some(member) { member.value } else { none }
}

internal fn Ledger.write(edit self, owner: ObjectId, slot: Int, target: ObjectId) {
  proved require @is_valid()
  claim @is_valid() and @has_written(old self, Int(owner), slot, target)

  @records[Int(owner)].targets[slot] = target
}

internal fn Ledger.mark(self, id: ObjectId) -> Bool { @marks[Int(id)] }

internal fn Ledger.set_mark(edit self, id: ObjectId, is_late: Bool) { @marks[Int(id)] = is_late }

// Most calls free one object or none, and so have nothing to put in order.
internal inline fn Ledger.hand_back(edit self, ids: [Int]) -> List<Group<T>> {
  proved require @is_valid() and @has_each_once(ids)
  claim @is_valid() and @has_removed(old self, ids) and @handed_back(old self, result)
  claim result.sum(group => group.size) == ids.size
  claim terminates

  groups: List<Group<T>> = match ids {
    [] => []
    [id] => [[@remove(id)]]
    else => return @remove_in_order(ids)
  }

  proof @handed_back_few(old self, ids, groups)
  groups
}

fn Ledger.remove_in_order(edit self, freed: [Int]) -> List<Group<T>> {
  proved require @is_valid() and @has_each_once(freed)
  claim @is_valid() and @has_removed(old self, freed) and @handed_back(old self, result)
  claim result.sum(group => group.size) == freed.size
  claim terminates

  ids = @newest_first(freed)
  graph = @links_among(ids)
  is_late = ids.map(id => @marks[id])
  order = schedule(graph, is_late)
  var groups = List.filled_by(order.leaders.size, _ => Group<T>())

  // The unmarked members are seated first. The ids come newest first, so each kind does too.
  for pass, mark in [false, true] {
    invariant @has_taken(old self, ids, pass, 0)
      and (old self).has_seated(ids, order, groups, pass, 0)
    invariant groups.sum(group => group.size) == seated_before(is_late, pass)

    for node, id in ids {
      invariant @has_taken(old self, ids, pass, node)
        and (old self).has_seated(ids, order, groups, pass, node)
      invariant groups.sum(group => group.size)
        == seated_before(is_late, pass) + is_late[..node].count_of(mark)

      proof seats_next(old self, ids, order, groups, pass, node)
      if is_late[node] != mark { continue }
      member = @remove(id)
      groups[order.groups[node]].push(member)
    }

    proof ends_pass(old self, ids, order, groups, pass)
  }

  proof @handed_back_all(old self, ids, graph, is_late, order, groups)
  groups
}

fn Ledger.newest_first(self, ids: [Int]) -> List<Int> {
  proved require @is_valid() and @has_each_once(ids)
  claim @are_newest_first(result) and result.size == ids.size
  claim every id: Int { result.has(id) == ids.has(id) }

  var aged = ids.map(id => (@births - @records[id].birth, id))

  prove every a in 0..aged.size {
    every b in a + 1..aged.size { aged[a].0 != aged[b].0 }
  }

  aged.sort_by_int(((age, _)) => age)
  aged.map(((_, id)) => id)
}

// Returns a graph with a node for each of the ids, in their order.
fn Ledger.links_among(edit self, ids: [Int]) -> Digraph {
  proved require @are_newest_first(ids)
  claim (old self).is_graph_of(ids, result)
  claim terminates

  for node, id in ids {
    invariant every done in 0..node {
      @positions.get(ids[done]) is some(position) and position == done
    }

    @positions[id] = u32(node)
  }

  var edges = List<Edge>()
  for from, id in ids {
    invariant (old self).are_links(ids, edges) and (old self).lists_links(ids, edges, from, 0)

    for slot, target in @records[id].targets {
      invariant (old self).are_links(ids, edges) and (old self).lists_links(ids, edges, from, slot)

      to = Int(@positions[Int(target)])
      if ids.get(to) == Int(target) { edges.push(Edge { from, to }) }
    }
  }

  Digraph { size: ids.size, edges }
}

fn Ledger.remove(edit self, id: Int) -> Freed<T> {
  claim identical((old self).member(id), some(result)) and @has_removed(old self, [id])

  @records[id].targets = []
  @members[id].take() else panic("an object is freed only once")
}

// The claims are written in terms of these definitions, which are never compiled.

internal spec fn Ledger.member(self, id: Int) -> Freed<T>? {
  if 0 <= id < @members.size { @members[id] } else { none }
}

internal spec fn Ledger.has(self, id: Int) -> Bool { @member(id) is not none }

internal spec fn Ledger.birth(self, id: Int) -> Int { @records.get(id)?.birth else 0 }

internal spec fn Ledger.is_late(self, id: Int) -> Bool { @marks.get(id) == true }

internal spec fn Ledger.targets(self, id: Int) -> [ObjectId] {
  if 0 <= id < @records.size { @records[id].targets } else { [] }
}

internal spec fn Ledger.links(self, owner: Handle<T>, target: Handle<T>) -> Bool {
  @targets(Int(owner.id)).has(target.id)
}

internal spec fn Ledger.is_newer(self, a: Handle<T>, b: Handle<T>) -> Bool {
  @birth(Int(a.id)) > @birth(Int(b.id))
}

internal spec fn Ledger.has_lost(self, earlier: Ledger<T>, object: Handle<T>) -> Bool {
  earlier.member(Int(object.id))?.handle == object and not @has(Int(object.id))
}

internal spec data Trail<T> { objects: List<Handle<T>> }

// Each of the objects has been lost, and linked to the next.
internal spec fn Ledger.is_trail(self, earlier: Ledger<T>, trail: Trail<T>) -> Bool {
  opaque
  objects = trail.objects
  (every object in objects { @has_lost(earlier, object) })
    and every at in 1..objects.size { earlier.links(objects[at - 1], objects[at]) }
}

internal spec fn Ledger.led(self, earlier: Ledger<T>, from: Handle<T>, to: Handle<T>) -> Bool {
  opaque
  any trail: Trail<T> {
    @is_trail(earlier, trail) and trail.objects.first() == from and trail.objects.last() == to
  }
}

// The rules for what a call returns.
internal spec fn Ledger.handed_back(self, earlier: Ledger<T>, groups: [Group<T>]) -> Bool {
  opaque
  @has_lost_just(earlier, groups)
    and @are_rings(earlier, groups)
    and earlier.follow_links(groups)
    and earlier.are_sorted(groups)
    and any stages: List<Stage> {
      earlier.have_stages(groups, stages) and earlier.follow_stages(groups, stages)
    }
}

// Each object that was lost is in one group, with its handle and its value, and nothing else is.
spec fn Ledger.has_lost_just(self, earlier: Ledger<T>, groups: [Group<T>]) -> Bool {
  (every group in groups {
    every member in group {
      identical(earlier.member(member.id()), some(member)) and not @has(member.id())
    }
  })
    and (every id: Int {
      if earlier.has(id) and not @has(id) {
        any group in groups { holds(group, id) }
      }
    })
    and every turn, group in groups {
      every member in group {
        every later in turn + 1..groups.size { not holds(groups[later], member.id()) }
      }
    }
}

// A group's members all led to one another.
spec fn Ledger.are_rings(self, earlier: Ledger<T>, groups: [Group<T>]) -> Bool {
  every group in groups {
    every a in group {
      every b in group { @led(earlier, a.handle, b.handle) }
    }
  }
}

// No group links to an earlier one.
spec fn Ledger.follow_links(self, groups: [Group<T>]) -> Bool {
  every turn, group in groups {
    every later in turn + 1..groups.size { not @group_links(groups[later], group) }
  }
}

// A group's unmarked members come first and then its late ones, each newest first.
internal spec fn Ledger.are_sorted(self, groups: [Group<T>]) -> Bool {
  every group in groups {
    group.size > 0 and every a in 0..group.size {
      every b in a + 1..group.size { @sorts_before(group[a], group[b]) }
    }
  }
}

spec fn Ledger.sorts_before(self, a: Freed<T>, b: Freed<T>) -> Bool {
  if @is_late(a.id()) == @is_late(b.id()) {
    @is_newer(a.handle, b.handle)
  } else {
    @is_late(b.id())
  }
}

// A group is early unless it has a late member. It's last unless it has an unmarked one, or links
// to a group that isn't last.
internal spec fn Ledger.have_stages(self, groups: [Group<T>], stages: [Stage]) -> Bool {
  opaque
  stages.size == groups.size and every turn, group in groups {
    (stages[turn] != :early) == @holds_mark(group, true)
      and (stages[turn] != :last)
        == (@holds_mark(group, false) or any later in turn + 1..groups.size {
          @group_links(group, groups[later]) and stages[later] != :last
        })
  }
}

// A group is only ahead of one in an earlier stage, or of one in its own that has a newer member,
// if that one couldn't have come yet.
internal spec fn Ledger.follow_stages(self, groups: [Group<T>], stages: [Stage]) -> Bool {
  opaque
  stages.size == groups.size and every turn, group in groups {
    every later in turn + 1..groups.size {
      Int(stages[turn]) < Int(stages[later])
        or (stages[turn] == stages[later] and @holds_newest(group, groups[later]))
        or any between in turn..later { @group_links(groups[between], groups[later]) }
    }
  }
}

internal spec fn Ledger.holds_mark(self, group: [Freed<T>], mark: Bool) -> Bool {
  any member in group { @is_late(member.id()) == mark }
}

spec fn Ledger.holds_newest(self, group: [Freed<T>], others: [Freed<T>]) -> Bool {
  any member in group {
    every other in others { @is_newer(member.handle, other.handle) }
  }
}

internal spec fn Ledger.group_links(self, owners: [Freed<T>], targets: [Freed<T>]) -> Bool {
  any owner in owners {
    any target in targets { @links(owner.handle, target.handle) }
  }
}

spec fn Freed.id(self) -> Int { Int(@handle.id) }

spec fn holds<T: Owned>(group: [Freed<T>], id: Int) -> Bool {
  any member in group { member.id() == id }
}
