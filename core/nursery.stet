// Lets short-lived objects come and go without touching the old objects that they link to.
//
// The newest objects are young. No old object links to one, and their links to old objects aren't
// listed, and so support nothing. When the young have no roots left, they're all garbage, and can
// go with no search and no other change. They're promoted when an old object links to one or needs
// a repair, or when the nursery is full.

part of forest

inline fn Forest.add_young(
  edit self,
  take value: T,
  slot_count: NarrowCount,
) -> (ObjectId, Generation) {
  if @graph.ids.young_count == nursery_size { @promote() }
  rank = @top_rank + (@graph.ids.young_count + 1) * @spacing
  @young_roots += 1
  @graph.add_young(value, slot_count, rank)
}

inline fn Forest.set_young_link(
  edit self,
  owner: ObjectId,
  slot: NarrowSlot,
  target: ObjectId,
) -> List<T> {
  if @graph.object(owner).targets[slot] != nobody {
    return @replace_young_link(owner, slot, target)
  }

  @fill_young_slot(owner, slot, target)
  []
}

inline fn Forest.fill_young_slot(edit self, owner: ObjectId, slot: NarrowSlot, target: ObjectId) {
  @graph.object(owner).targets[slot] = target
  if not @graph.ids.is_young(target) { return }
  is_supporting = @can_support(owner, target)
  if is_supporting { @graph.object(owner).supporting |= slot_bit(slot) }
  @graph.introduce(target, narrow_referrer(owner), is_supporting)
}

fn Forest.replace_young_link(
  edit self,
  owner: ObjectId,
  slot: NarrowSlot,
  target: ObjectId,
) -> List<T> {
  if @graph.link(owner, slot).target == target { return [] }
  lost = @graph.write(owner, slot, nobody, is_supporting: false)
  @fill_young_slot(owner, slot, target)
  if lost.is_supporting { return @lose_support(lost.target) }
  if @graph.ids.is_young(lost.target) { @graph.unlist(lost.target, lost.referrer) }
  []
}

// Frees one young object, while others still have roots.
fn Forest.free_one_young(edit self, id: ObjectId) -> T {
  spec view = (old self).view()
  proved require @graph.is_valid() and view.lists_links() and view.keeps_ages_apart()
  proved require view.ids.has_young(id) and view.departures.is_empty()
  claim @freed(old self, id, result)

  for slot in 0..@slot_count(id) {
    invariant @graph.is_valid()
      and @graph.only_relisted(old @graph)
      and @view().has_withdrawn(view, id, slot)
    invariant @view().departures == view.departures

    link = @graph.link(id, slot)
    spec before = @view()
    proof before.may_withdraw(view, id, slot)
    if not link.is_supporting and @graph.ids.is_young(link.target) {
      @graph.unlist(link.target, link.referrer)
    }

    proof @view().withdrew(before, view, id, slot)
  }

  spec withdrawn = @view()
  value = @graph.remove_young(id)
  proof @view().forgot(withdrawn, view, id)
  value
}

fn Forest.free_all_young(edit self) -> List<T> {
  @work.searches += 1
  @work.steps += @graph.ids.young_count
  @graph.remove_all_young()
}

// Makes every young object old.
fn Forest.promote(edit self) {
  count = @graph.ids.young_count
  for at in 0..count {
    for target in @graph.object(@graph.ids.young[at].id).targets { @graph.prefetch(target) }
  }

  for at in 0..count {
    id = @graph.ids.young[at].id
    for slot in 0..@graph.object(id).slot_count() {
      target = @graph.object(id).targets[slot]
      if @graph.ids.is_old(target) { @graph.list(target, narrow_referrer(id)) }
    }
  }

  @graph.age_all()
  @young_roots = 0
  @top_rank += count * @spacing
}
