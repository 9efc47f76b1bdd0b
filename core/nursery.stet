// Lets short-lived objects come and go without touching the old objects that they link to.
//
// The newest objects are young. No old object links to one, and their links to old objects aren't
// listed, and so support nothing. When the young have no roots left, they're all garbage, and can
// go with no search and no other change. Before anything else needs their links, they're promoted.

part of forest

inline fn Forest.add_young(
  edit self,
  take value: T,
  slot_count: NarrowCount,
) -> (ObjectId, Generation) {
  if @graph.ids.young_count == nursery_size { @promote() }
  rank = @top_rank + (@graph.ids.young_count + 1) * @spacing
  (id, generation) = @graph.occupy(Object { rank, width: :narrow(slot_count) }, value)
  @graph.ids.enter_young(id, generation)
  @young_roots += 1
  (id, generation)
}

// Fills an empty slot of a young object.
inline fn Forest.link_from_young(edit self, owner: ObjectId, slot: NarrowSlot, target: ObjectId) {
  @graph.object(owner).targets[slot] = target
  if not @graph.ids.is_young(target) { return }
  if @takes_support(target, owner, narrow_referrer(owner)) {
    @graph.object(owner).supporting |= slot_bit(slot)
  }
}

// Tells a young object about a new link, and returns true if that becomes its support. It's about
// to lose its first root, most likely, and this saves the repair.
inline fn Forest.takes_support(
  edit self,
  id: ObjectId,
  owner: ObjectId,
  referrer: Referrer,
) -> Bool {
  owner_rank = @graph.object(owner).rank
  edit object = @graph.object(id)
  if object.support == no_referrer and owner_rank < object.rank {
    object.support = referrer
    return true
  }

  @graph.list(id, referrer)
  false
}

// They're freed last first, so that the next ones take their cells in the same order.
fn Forest.free_young(edit self) -> List<T> {
  hint.no_inline()
  count = @graph.ids.young_count
  @work.searches += 1
  @work.steps += count
  values = List.filled_by(count, at => {
    young = @graph.ids.young[count - 1 - at]
    @graph.vacate(young.id, young.generation)
  })

  @graph.ids.clear_nursery()
  values
}

// Makes every young object old.
fn Forest.promote(edit self) {
  count = @graph.ids.young_count
  for at in 0..count {
    for target in @graph.object(@graph.ids.young[at].id).targets { @graph.prefetch(target) }
  }

  for at in 0..count {
    id = @graph.ids.young[at].id
    for slot in 0..@graph.object(id).slot_count() {
      target = @graph.object(id).targets[slot]
      if @graph.ids.is_old(target) { @graph.list(target, narrow_referrer(id)) }
    }
  }

  for at in 0..count {
    young = @graph.ids.young[at]
    @graph.ids.enter_old(young.id, young.generation)
  }

  @graph.ids.clear_nursery()
  @young_roots = 0
  @top_rank += count * @spacing
  if @top_rank > rank_limit { @renumber() }
}
