// Keeps a spanning forest of the live objects in a graph.
//
// Each live object is supported by a root, or by one link whose owner is its parent. A parent's
// rank is always lower than its child's, so a chain of parents can't loop, and has to end at a
// root. Only the loss of a support can make garbage, and that starts a repair.

part repair, rescue, ranks

import ./graph { Graph, LinkId, ObjectId }

// Counts what repairs have cost. A step looks at one object or one link.
pub data Work { searches: Int = 0, steps: Int = 0 }

pub type Forest {
  pub readonly graph: Graph = Graph.new(),
  pub readonly work: Work = Work {},

  // The gap to leave between a parent's rank and its child's, for objects that come between them
  // later. Tests make it small, so that room runs out often.
  spacing: Int = 1 << 24,

  // The objects that have died and haven't been recycled yet.
  pub readonly freed: List<ObjectId> = [],

  // The rest only matter during a repair. The lists are kept so that their memory is reused.
  orphans: Heap<Orphan> = Heap(),
  suspects: List<ObjectId> = [],
  queue: List<ObjectId> = [],
  loose_count: Int = 0,
  needs_renumbering: Bool = false,
}

pub fn Forest.new() -> Forest { Forest {} }

// Adds an object that has one root. Returns none if the ids have run out.
pub fn Forest.add(edit self, slot_count: u32) -> ObjectId? {
  id = try @graph.allocate(slot_count)
  edit object = @graph.object(id)
  object.root_count = 1
  object.support = :root
  object.rank = 0
  id
}

// The object keeps the support that it has, so a root that comes and goes costs no repair.
pub fn Forest.add_root(edit self, id: ObjectId) { @graph.object(id).root_count += 1 }

pub fn Forest.remove_root(edit self, id: ObjectId) {
  edit object = @graph.object(id)
  object.root_count -= 1
  if object.root_count == 0 and object.support is :root { @repair(id) }
}

// Points a slot at a live object, or empties it. The new link is in place before any repair, so
// its target survives even if only the old link led there.
pub fn Forest.set_link(edit self, link: LinkId, target: ObjectId?) {
  claim if not (old self).is_support(link) {
    @graph.link(link).target == target and @work == old @work and @freed == old @freed
  }

  if @graph.link(link).target == target { return }
  previous = @graph.disconnect(link)
  if target is some(id) { @graph.connect(link, id) }
  if previous is some(id) and @supports(link, id) { @repair(id) }
}

pub fn Forest.is_supporting(self, link: LinkId) -> Bool {
  claim result == @is_support(link)

  @graph.link(link).target is some(id) and @supports(link, id)
}

// Whether a link's target names it as its support.
pub spec fn Forest.is_support(self, link: LinkId) -> Bool {
  @graph.links.get(Int(link)) is some(found)
    and found.target is some(id)
    and @graph.objects.get(Int(id)) is some(target)
    and target.support == :link(link)
}

fn Forest.supports(self, link: LinkId, id: ObjectId) -> Bool {
  @graph.object(id).support is :link(support) and support == link
}

pub fn Forest.parent(self, id: ObjectId) -> ObjectId? {
  if @graph.object(id).support is :link(link) { @graph.link(link).owner } else { none }
}

// Empties the list of freed objects. Those that `may_reuse` accepts give their ids to later ones.
pub fn Forest.recycle_freed(edit self, may_reuse: fn(ObjectId) -> Bool) {
  for id in @freed {
    if may_reuse(id) { @graph.recycle(id) }
  }

  @freed.clear()
}
