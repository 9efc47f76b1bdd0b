// Lets short-lived objects come and go without touching the old objects that they link to.
//
// The newest objects are young. No old object links to one, and their links to old objects aren't
// listed, and so support nothing. When the young have no roots left, they're all garbage, and can
// go with no search and no other change. They're promoted when an old object links to one or needs
// a repair, or when the nursery is full.

part of forest

inline fn Forest.add_young(
  edit self,
  take value: T,
  slot_count: NarrowCount,
) -> (ObjectId, Generation) {
  proved require @is_sound() and @graph.has_room_for(slot_count)
  claim @added(old self, result, old value, slot_count)

  if @graph.ids.young_count == nursery_size { @promote() }
  spec before = self
  prove @is_sound() and @has_same_roots(old self)
  rank = @top_rank + (@graph.ids.young_count + 1) * @spacing
  (id, generation) = @graph.add_young(value, slot_count, rank)
  @all_roots += 1
  @young_roots += 1
  proof @view().gained(before.view(), id)
  proof @recounted(before, id)
  (id, generation)
}

inline fn Forest.set_young_link(
  edit self,
  owner: ObjectId,
  slot: NarrowSlot,
  target: ObjectId,
) -> List<T> {
  proved require @is_sound()
    and @view().ids.has_young(owner)
    and slot < @view().links.of(owner).size
  proved require target == nobody or @view().has(target)
  claim @linked(old self, owner, slot, target, result)

  proof @graph.describes(owner)
  if @graph.object(owner).targets[slot] != nobody {
    return @replace_young_link(owner, slot, target)
  }

  proof @view().knows_slot(owner, slot)
  @fill_young_slot(owner, slot, target)
  proof @view().relinked(@view(), (old self).view(), owner, slot, target)
  proof @kept_forest(old self, owner, slot, target)
  []
}

// The slot's old target isn't told.
inline fn Forest.fill_young_slot(edit self, owner: ObjectId, slot: NarrowSlot, target: ObjectId) {
  proved require @graph.is_valid()
    and @view().ids.has_young(owner)
    and slot < @view().links.of(owner).size
  claim @has_put(old self, owner, slot, target)

  proof @graph.describes(owner)
  proof @view().holds(owner, slot)
  is_young = @graph.ids.is_young(target)
  is_supporting = is_young and @can_support(owner, target)
  @graph.write_narrow(owner, slot, target, is_supporting)
  if is_young {
    @graph.introduce(target, narrow_referrer(owner), is_supporting)
  }
}

fn Forest.replace_young_link(
  edit self,
  owner: ObjectId,
  slot: NarrowSlot,
  target: ObjectId,
) -> List<T> {
  proved require @is_sound()
    and @view().ids.has_young(owner)
    and slot < @view().links.of(owner).size
  proved require target == nobody or @view().has(target)
  claim @linked(old self, owner, slot, target, result)
  claim terminates

  lost = @graph.link(owner, slot)
  if lost.target == target { return [] }

  proof @view().knows_slot(owner, slot)
  @fill_young_slot(owner, slot, target)
  spec filled = @view()
  if lost.is_supporting {
    proof filled.without_support(lost.target)
      .relinked(filled, (old self).view(), owner, slot, target)
    proof @kept_roots(old self)
    return @lose_support(lost.target)
  }

  if @graph.ids.is_young(lost.target) { @graph.unlist(lost.target, lost.referrer) }
  proof @view().relinked(filled, (old self).view(), owner, slot, target)
  proof @kept_forest(old self, owner, slot, target)
  []
}

// Frees one young object, while others still have roots.
fn Forest.free_one_young(edit self, id: ObjectId) -> T {
  spec view = (old self).view()
  proved require @graph.is_valid() and view.lists_links() and view.keeps_ages_apart()
  proved require view.ids.has_young(id) and view.departures.is_empty()
  claim @freed(old self, id, result)

  for slot in 0..@slot_count(id) {
    invariant @graph.is_valid()
      and @graph.only_relisted(old @graph)
      and @view().has_withdrawn(view, id, slot)
    invariant @view().departures == view.departures

    link = @graph.link(id, slot)
    spec before = @view()
    proof before.may_withdraw(view, id, slot)
    if not link.is_supporting and @graph.ids.is_young(link.target) {
      @graph.unlist(link.target, link.referrer)
    }

    proof @view().withdrew(before, view, id, slot)
  }

  spec withdrawn = @view()
  value = @graph.remove_young(id)
  proof @view().forgot(withdrawn, view, id)
  value
}

fn Forest.free_all_young(edit self) -> List<T> {
  proved require @is_spanning()
  claim @is_spanning() and @graph.contents().lost((old @graph).contents(), result)
  claim @view().keeps_the_old((old self).view()) and @graph.ids.young_count == 0

  @work.searches += 1
  @work.steps += @graph.ids.young_count
  values = @graph.remove_all_young()
  proof @view().lost_the_young((old self).view())
  values
}

// Makes every young object old.
fn Forest.promote(edit self) {
  spec view = (old self).view()
  proved require @is_forest() and @counts_roots()
  claim @graph.became(old @graph, View { ..view, ids: @graph.ids, listings: @view().listings })
  claim @is_forest() and @counts_roots() and @graph.ids.young_count == 0
  claim every id: ObjectId { @view().has(id) == view.has(id) }
  claim terminates

  count = @graph.ids.young_count
  for at in 0..count {
    object = @graph.object(@graph.ids.young[at].id)
    @top_rank = max(@top_rank, object.rank)
    for target in object.targets { @graph.prefetch(target) }
  }

  proof view.ids.lists_the_young()
  for at in 0..count {
    invariant @graph.became(old @graph, View { ..view, listings: @view().listings })
    invariant @view().has_told(view, at)

    spec before = @view()
    proof before.keeps_ages(view)
    @list_old_targets(@graph.ids.young[at].id)
    proof @view().told_next(before, view, at)
  }

  spec told = @view()
  @graph.age_all()
  @young_roots = 0
  proof @view().promoted(told, view)
  proof @lost_young_roots(old self)
}

inline fn Forest.list_old_targets(edit self, owner: ObjectId) {
  spec view = (old self).view()
  proved require @graph.is_valid() and view.keeps_ages_apart() and view.ids.has_young(owner)
  claim @graph.became(old @graph, View { ..view, listings: @view().listings })
  claim @view().has_told_of_slots(view, owner, view.links.of(owner).size)

  for slot in 0..@slot_count(owner) {
    invariant @graph.became(old @graph, View { ..view, listings: @view().listings })
    invariant @view().has_told_of_slots(view, owner, slot)

    proof @graph.describes(owner)
    proof view.holds(owner, slot)
    spec before = @view()
    target = @graph.object(owner).targets[slot]
    if @graph.ids.is_old(target) {
      @graph.list(target, narrow_referrer(owner))
      @note_lead(target, narrow_referrer(owner))
    }

    proof @view().told_of_slot(before, view, owner, slot)
  }
}
