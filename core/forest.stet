// Keeps a spanning forest of the live objects in a graph.
//
// Each live object is supported by a root, or by one link whose owner is its parent. A parent's
// rank is always lower than its child's, so a chain of parents can't loop, and has to end at a
// root. Only the loss of a support can make garbage, and that starts a repair.

part nursery, repair, adoption, rescue, climbing, fuel, leads, ranks, proofs/states, proofs/roots

import ./graph {
  Contents, Departure, Graph, Link, has_bit, id_at, with_at, NarrowCount, NarrowSlot, Object,
  Referrer, max_narrow_slots, max_position, narrow_referrer, no_referrer, pop_slot, recent_count,
}
import ./hints { remember }
import ./registry { Generation, ObjectId, nobody, nursery_size }
import ./view { Reattachment, View, gives_room, room_needed }

// Counts what repairs have cost. A step looks at one object or one link.
pub data Work { searches: Int = 0, steps: Int = 0 }

const max_spacing = 1 << 24

// Renumbering keeps ranks far below this limit, which keeps any from being taken for `loose_rank`.
type Rank = Int where it <= 1 << 62

type Spacing = Int where 1 <= it <= max_spacing

pub type Forest<T: Owned> {
  pub graph: Graph<T>,
  pub readonly work: Work = Work {},

  // The roots that an object's own small count has no room for.
  extra_roots: Map<ObjectId, u32> = Map(),

  // No old object ranks higher than this, and new ones start above it.
  top_rank: Rank = 0,

  // The gap to leave between a parent's rank and its child's, for objects that come between them
  // later. Tests make it small, so that room runs out often.
  spacing: Spacing = max_spacing,

  // The totals of all the objects' roots, and of the young ones'.
  all_roots: Int = 0,
  young_roots: Int = 0,

  // The latest roots and spare links that old objects were given.
  leads: List<Lead> = [],

  // Whether leads have settled a search since loose objects were last freed (leads.stet).
  trusts_leads: Bool = false,

  // The rest only matter during a repair. The lists are kept so that their memory is reused.
  suspects: List<ObjectId> = [],
  loosened: Size = 0,
  first_orphan: Size = 0,
  queue: List<ObjectId> = [],
  loose_count: Int = 0,
  needs_renumbering: Bool = false,
}

internal fn Forest.new() -> Forest<T> {
  claim result.is_sound()
    and result.graph.is_empty()
    and result.graph.contents().numbers_used() == 1

  forest = Forest<T> { graph: Graph.new() }
  proof forest.is_sound_when_empty()
  forest
}

// Adds an object that has one root. The graph has to have room for it.
internal inline fn Forest.add(
  edit self,
  take value: T,
  slot_count: Size,
) -> (ObjectId, Generation) {
  proved require @is_sound() and @graph.has_room_for(slot_count)
  claim @added(old self, result, old value, slot_count)
  claim terminates

  if @top_rank > rank_limit - 2 * nursery_size * max_spacing { @renumber() }
  proof @kept_roots(old self)
  if slot_count <= max_narrow_slots {
    @add_young(value, u8(slot_count))
  } else {
    @add_old(value, slot_count)
  }
}

fn Forest.add_old(edit self, take value: T, slot_count: Size) -> (ObjectId, Generation) {
  proved require @is_sound() and @graph.has_room_for(slot_count)
  claim @added(old self, result, old value, slot_count)

  id = @graph.add(value, slot_count, @top_rank)
  @all_roots += 1
  proof @view().gained((old self).view(), id)
  proof @recounted(old self, id)
  (id, @graph.ids.generation(id))
}

internal inline fn Forest.root_count(self, id: ObjectId) -> Size {
  proved require @is_sound()
  claim result == @roots_of(id)

  roots = @graph.object(id).roots
  if roots < u8.max_value() { roots } else { Int(roots) + @extra_root_count(id) }
}

fn Forest.extra_root_count(self, id: ObjectId) -> u32 { @extra_roots.get(id) else 0 }

// The object keeps the support that it has, so a root that comes and goes costs no repair.
internal inline fn Forest.add_root(edit self, id: ObjectId) {
  spec view = (old self).view()
  proved require @is_sound()
  claim @is_sound() and @has_changed_roots(old self, id, 1)
  claim identical(@graph.contents(), (old @graph).contents())

  @all_roots += 1

  if @graph.ids.is_young(id) {
    @young_roots += 1
  } else {
    // An old object is often rooted so that it can be moved, which involves its neighbors.
    @graph.prefetch_targets(id)
    @note_lead(id, no_referrer)
  }

  roots = @graph.object(id).roots
  proof @graph.describes(id)
  if roots < u8.max_value() { @graph.set_roots(id, roots + 1) } else { @add_extra_root(id) }
  proof @view().rerooted(view, id)
  proof @recounted(old self, id)
}

fn Forest.add_extra_root(edit self, id: ObjectId) { @extra_roots.get_or_insert(id, 0) += 1 }

// Returns false if the object has none.
fn Forest.remove_extra_root(edit self, id: ObjectId) -> Bool {
  edit count = @extra_roots.get(id) else return false
  count -= 1
  if count == 0 { @extra_roots.swap_remove(id) }
  true
}

// Returns the values of the objects that this frees.
internal inline fn Forest.remove_root(edit self, id: ObjectId, live_count: Size) -> List<T> {
  spec view = (old self).view()
  proved require @is_sound() and @roots_of(id) > 0
  claim @is_sound() and @has_changed_roots(old self, id, -1)
  claim @graph.contents().lost((old @graph).contents(), result)
  claim terminates

  spec start = self
  @all_roots -= 1

  // With no roots left, everything is garbage. Unless few cells are in use, it's quicker to read
  // them all in order than to follow the links.
  if @all_roots == 0 and @graph.is_dense_with(live_count) {
    proof start.has_last_root(id)
    return @free_everything(live_count)
  }

  if @graph.ids.is_young(id) {
    @young_roots -= 1
    if @young_roots == 0 {
      proof start.has_last_young_root(id)
      values = @free_all_young()
      proof @freed_the_young(old self, id)
      return values
    }
  }

  roots = @graph.object(id).roots
  if roots < u8.max_value() or not @remove_extra_root(id) { @graph.set_roots(id, roots - 1) }
  proof @view().rerooted(view, id)
  proof @recounted(old self, id)
  proof @graph.contents().lost_nothing()
  proof @graph.describes(id)
  prove @has_changed_roots(old self, id, -1)
  if roots > 1 or @graph.object(id).support != no_referrer { return [] }
  prove @view().without_support(id) == @view()
  @lose_support(id)
}

// Returns every object's value.
internal fn Forest.remove_all_roots(edit self, live_count: Size) -> List<T> {
  proved require @is_sound_with(live_count)
  claim @is_sound() and @graph.contents().lost((old @graph).contents(), result)
  claim @graph.is_empty()

  (@all_roots, @extra_roots) = (0, Map())
  @free_everything(live_count)
}

fn Forest.free_everything(edit self, live_count: Size) -> List<T> {
  proved require @graph.is_valid() and @is_idle() and @all_roots == 0
  proved require every id: ObjectId { not @extra_roots.has(id) }
  proved require @graph.is_dense_with(live_count) or live_count == @graph.contents().object_count()
  claim @is_sound() and @graph.contents().lost((old @graph).contents(), result)
  claim @graph.is_empty() and every id: ObjectId { @roots_of(id) == 0 }

  @work.searches += 1
  @young_roots = 0
  values = @graph.remove_all(live_count, edit @work.steps)
  proof @is_sound_when_empty()
  values
}

// Points a slot at a live object, or empties it, and returns the values that this frees. The new
// link is in place before any repair, so its target survives even if only the old link led there.
internal inline fn Forest.set_link(
  edit self,
  owner: ObjectId,
  slot: Size,
  target: ObjectId,
) -> List<T> {
  proved require @is_sound() and @view().has(owner) and slot < @view().links.of(owner).size
  proved require target == nobody or @view().has(target)
  claim @linked(old self, owner, slot, target, result)
  claim if not (old self).view().is_flagged(owner, slot) { Forest.repair never called }
  claim terminates

  if @graph.ids.is_young(owner) { return @set_young_link(owner, slot, target) }
  if @graph.object(owner).width is :wide or @graph.ids.is_young(target) {
    return @set_rarer_link(owner, slot, target)
  }

  @set_old_link(owner, slot, target, @graph.link(owner, slot), is_new: false)
}

// This keeps the commonest edits short, with a copy of the code for them alone.
fn Forest.set_rarer_link(edit self, owner: ObjectId, slot: Size, target: ObjectId) -> List<T> {
  proved require @is_sound() and @view().ids.has_old(owner) and slot < @view().links.of(owner).size
  proved require target == nobody or @view().has(target)
  claim @linked(old self, owner, slot, target, result)

  lost = @graph.link(owner, slot)
  @graph.prefetch(lost.target)
  is_new = @graph.ids.is_young(target)
  if is_new { @promote() }
  prove @is_sound() and @has_same_roots(old self)
  @set_old_link(owner, slot, target, lost, is_new)
}

inline fn Forest.set_old_link(
  edit self,
  owner: ObjectId,
  slot: Size,
  target: ObjectId,
  lost: Link,
  is_new: Bool,
) -> List<T> {
  proved require @is_sound() and @view().ids.has_old(owner) and slot < @view().links.of(owner).size
  proved require target == nobody or @view().ids.has_old(target)
  proved require lost == @view().links.of(owner)[slot]
  claim @linked(old self, owner, slot, target, result)
  claim terminates

  if lost.target == target {
    proof @kept_link(owner, slot)
    return []
  }

  // A slot whose last link supported nothing is likely to point back along a list.
  is_supporting =
    is_new and (lost.is_supporting or lost.target == nobody) and @can_support(owner, target)
  proof @view().knows_slot(owner, slot)
  @graph.write(owner, slot, target, is_supporting)
  if target != nobody { @graph.introduce(target, lost.referrer, is_supporting) }
  if target != nobody and not is_supporting { @note_lead(target, lost.referrer) }
  prove @has_put(old self, owner, slot, target)
  spec filled = @view()
  if not lost.is_supporting {
    if lost.target != nobody { @graph.unlist_later(lost.target, lost.referrer) }
    proof @view().relinked(filled, (old self).view(), owner, slot, target)
    proof @kept_forest(old self, owner, slot, target)
    return []
  }

  proof filled.without_support(lost.target).relinked(filled, (old self).view(), owner, slot, target)
  proof @kept_roots(old self)
  freed = @lose_support(lost.target)

  // This is how an item is taken off a list, so the next ones are likely to be taken soon.
  if not freed.is_empty() { @graph.prefetch_targets(target) }
  freed
}

// A new object is likely to lose its root soon. If a link supports it by then, that takes no
// repair.
inline fn Forest.can_support(self, owner: ObjectId, id: ObjectId) -> Bool {
  proved require @graph.is_valid()
  claim if result {
    @view().has(id)
      and @view().support(id) == no_referrer
      and @view().rank(owner) < @view().rank(id)
  }

  @graph.object(id).support == no_referrer and @graph.object(owner).rank < @graph.object(id).rank
}

inline fn Forest.lose_support(edit self, id: ObjectId) -> List<T> {
  proved require @graph.is_valid() and @is_idle() and @counts_roots()
  proved require @view().without_support(id).is_spanning_but_for(id)
  claim @is_sound() and @has_same_roots(old self)
  claim @graph.contents().lost((old @graph).contents(), result)
  claim terminates

  @work.searches += 1
  @graph.set_support(id, no_referrer)
  proof @kept_roots(old self)
  if @graph.object(id).roots > 0 { [] } else { @repair(id) }
}

// Returns `nobody` if a root supports the object.
internal inline fn Forest.parent(self, id: ObjectId) -> ObjectId {
  proved require @graph.is_valid()
  claim @view().has(id) and result == @view().parent(id)

  @graph.owner(@graph.object(id).support)
}

internal inline fn Forest.slot_count(self, id: ObjectId) -> Size {
  proved require @graph.is_valid()
  claim @view().has(id) and result == @view().links.of(id).size

  @graph.object(id).slot_count()
}
