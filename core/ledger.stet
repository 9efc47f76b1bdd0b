// Keeps each of an ordered heap's objects' value, age and links, and turns the ids of those that a
// call has freed into its groups.

import ./digraph { Digraph, Edge }
import ./heap { Handle }
import ./registry { ObjectId, nobody }
import ./schedule as schedules { schedule }

// The handle is the one that the object had, and no longer finds anything.
pub data Freed<T: Owned> { handle: Handle<T>, value: T }

// Freed objects that all led to one another, newest first, or else one that was in no ring.
pub type Group<T: Owned> = List<Freed<T>>

// An object's birth is the number of those that were inserted before it.
type Record { birth: Int = 0, targets: List<ObjectId> = [] }

// Each list is indexed by id.
pub type Ledger<T: Owned> {
  members: List<Freed<T>?> = [],
  records: List<Record> = [],
  births: Int = 0,

  // Where each id came among those that were last freed with it. Nothing ever resets these.
  positions: List<u32> = [],
}

internal fn Ledger.new() -> Ledger<T> { Ledger {} }

internal fn Ledger.enter(edit self, handle: Handle<T>, take value: T, slot_count: Size) {
  id = Int(handle.id)
  while @members.size <= id {
    @members.push(none)
    @records.push(Record {})
    @positions.push(0)
  }

  @members[id] = Freed { handle, value }
  @records[id] = Record { birth: @births, targets: List.filled(slot_count, nobody) }
  @births += 1
}

internal fn Ledger.value(self, id: ObjectId) -> edit T? {
  if edit @members[Int(id)] is some(member) { member.value } else { none }
}

internal fn Ledger.write(edit self, owner: ObjectId, slot: Int, target: ObjectId) {
  @records[Int(owner)].targets[slot] = target
}

// Most calls free one object or none, and so have nothing to put in order.
internal inline fn Ledger.hand_back(edit self, take ids: List<Int>) -> List<Group<T>> {
  match ids {
    [] => []
    [id] => [[@remove(id)]]
    else => @remove_in_order(ids)
  }
}

fn Ledger.remove_in_order(edit self, take ids: List<Int>) -> List<Group<T>> {
  ids.sort_by_int(id => -@records[id].birth)
  order = schedule(@links_among(ids))
  var groups = List.filled_by(order.leaders.size, _ => Group<T>())
  for node, id in ids { groups[order.groups[node]].push(@remove(id)) }
  groups
}

// Returns a graph with a node for each of the ids, in their order.
fn Ledger.links_among(edit self, ids: [Int]) -> Digraph {
  for node, id in ids { @positions[id] = u32(node) }
  var edges = List<Edge>()
  for from, id in ids {
    for target in @records[id].targets {
      to = Int(@positions[Int(target)])
      if ids.get(to) == Int(target) { edges.push(Edge { from, to }) }
    }
  }

  Digraph { size: ids.size, edges }
}

fn Ledger.remove(edit self, id: Int) -> Freed<T> {
  @records[id].targets = []
  @members[id].take() else panic("an object is freed only once")
}
