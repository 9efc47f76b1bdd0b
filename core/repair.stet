// Mends the forest after an object has lost its support.
//
// An object that's cut off is an orphan. Each orphan in turn is either adopted by a referrer of
// lower rank, with its whole subtree, or loosened, which makes orphans of its children. That takes
// turns with rescue.stet's search for adopters of higher rank. When there are no orphans left, the
// loose objects that a link still leads to are reattached, and the others are garbage.
//
// An adopter may itself be beneath another orphan, and be loosened later. Its child is then an
// orphan again, but that happens at most once for each link.
//
// `suspects` starts with the `loosened` objects, and has the orphans from `first_orphan` on. A
// loose object's slots stay marked as supporting, and so stay unlisted, since it's likely to die.

part of forest

// How many objects and slots the first turn may loosen. Each later turn gets twice as many, so
// the turns that fail cost no more than the last one.
const first_budget = 16

// A step of climbing is cheaper than one of loosening, and may save a whole subtree.
const fuel_per_budget = 4

// This marks an object as loose, and also keeps it from adopting anything.
pub const loose_rank = Int.max_value()

// Returns the values that it frees. A young object's referrers and children are all young, so its
// repair stays in the nursery. During any other repair, the nursery is empty.
fn Forest.repair(edit self, cut: ObjectId) -> List<T> {
  proved require @has_one_orphan(cut) and @counts_roots()
  claim @is_sound() and @has_same_roots(old self)
  claim @graph.contents().lost((old @graph).contents(), result)
  claim terminates

  if @graph.ids.young_count > 0 and not @graph.ids.is_young(cut) { @promote() }
  spec before = self
  prove @has_one_orphan(cut) and @has_same_roots(old self)
  @graph.finish_unlisting()
  proof @view().relisted(before.view())
  prove @has_one_orphan(cut)
  if @graph.object(cut).may_have_referrers() and @try_adoption(cut) {
    prove @is_spanning()
    if @needs_renumbering { @renumber() }
    proof @kept_roots(before)
    return []
  }

  prove @has_one_orphan(cut) and @view().is_of_one_age() and @view().keeps_roots(before.view())
  @search(cut)
}

fn Forest.search(edit self, cut: ObjectId) -> List<T> {
  spec view = (old self).view()
  spec contents = (old @graph).contents()
  proved require @has_one_orphan(cut) and view.departures.is_empty() and view.is_of_one_age()
  claim @is_spanning() and @is_idle() and @view().keeps_roots(view)
  claim @graph.contents().lost(contents, result)
  claim terminates

  @orphan(cut)
  prove @view() == view and @orphans() == [cut]
  proof view.starts_tracking(cut)
  var values = List<T>(), budget = first_budget
  loop {
    // A turn succeeds at the latest when its budget covers the whole heap.
    decreases max(weight_of(contents, []) - budget, 0)
    invariant @is_searching() and @view().departures.is_empty() and @view().keeps_roots(view)

    // `values` has the value of each object that has been freed so far.
    invariant @graph.contents().lost(contents, values) and budget > 0

    spec (before, had) = (@graph.contents(), values)
    proof weighs_no_more(before, contents, values, @view().ranks)
    is_done = @loosen_orphans(cut, budget, edit values)
    proof @graph.contents().lost_in_all(before, contents, had, values)
    if is_done { break }
    @rescue(budget * fuel_per_budget)
    budget = max(2 * budget, @suspects.size)
  }

  if @loosened > 0 {
    @reattach_loose()
    @distrust_leads_if_garbage()
    spec (before, had) = (@graph.contents(), values)
    @free_loose(edit values)
    proof @graph.contents().lost_in_all(before, contents, had, values)
  }

  prove @is_spanning() and @view().keeps_roots(view)
  @suspects.clear()
  (@loosened, @first_orphan, @loose_count) = (0, 0, 0)
  if @needs_renumbering { @renumber() }
  values
}

// Returns true if no orphans are left, or false if the next one would overrun the budget.
fn Forest.loosen_orphans(edit self, cut: ObjectId, budget: Int, edit values: List<T>) -> Bool {
  spec view = (old self).view()
  spec contents = (old @graph).contents()
  proved require @is_searching() and view.departures.is_empty()
  claim @is_searching() and @view().keeps_roots(view)
  claim @graph.contents().handed_over(contents, old values, values)
  claim if result { @view().has_no_orphans() } else { budget < (old self).weight() }
  claim @view().departures.is_empty() or (result and @loosened == 0)
  claim terminates

  var left = budget
  while @suspects.get(@first_orphan) is some(id) {
    decreases (@weight(), @suspects.size - @first_orphan)
    invariant @is_searching() and @view().keeps_roots(view)
    invariant @graph.contents().handed_over(contents, old values, values)
    invariant budget - left + @weight() <= (old self).weight()

    @graph.prefetch_ahead(@suspects, @first_orphan)
    @settle()
    proof @view().finds_next(@orphans())
    if not @is_cut_off(id) {
      // It has a root, or has been rescued.
      proof @passes_over(self)
    } else if @loosened == 0 and not @graph.object(id).may_have_referrers() {
      // Nothing is loose, so its parent is dead. Garbage without cycles takes just this one pass.
      spec before = @graph.contents()
      value = @free_orphan(id)
      proof @graph.contents().hands_over(before, contents, old values, values, [value])
      values.push(value)
    } else if id == cut or not @try_next_adoption(id) {
      left -= 1 + @slot_count(id)
      proof @weighs(id)
      if left < 0 { return false }
      @loosen(id)
    }

    @first_orphan += 1
  }

  proof @view().runs_out_of_orphans(@orphans())
  true
}

// Brings the lists of referrers up to date.
inline fn Forest.settle(edit self) {
  proved require @is_searching()
  claim @is_searching() and @graph.only_relisted(old @graph) and @view().departures.is_empty()

  @graph.finish_unlisting()
  proof @view().relisted((old self).view())
  proof @view().goes_on_tracking((old self).view(), @orphans())
}

// The same as `try_adoption`, with what that means for the list of orphans.
inline fn Forest.try_next_adoption(edit self, id: ObjectId) -> Bool {
  spec view = (old self).view()
  proved require @is_searching() and view.is_orphan(id) and @suspects.get(@first_orphan) == id
  proved require view.departures.is_empty()
  claim @rearranged(old self) and @weight() == (old self).weight()
  claim if result {
    @is_searching_from(@first_orphan + 1)
  } else {
    @is_searching() and @view().is_orphan(id)
  }

  is_adopted = @try_adoption(id)
  proof if is_adopted { @passes_over(old self) } else { @kept_standing(old self) }
  proof @kept_weight(old self)
  is_adopted
}

// Frees an orphan that nothing links to.
inline fn Forest.free_orphan(edit self, id: ObjectId) -> T {
  spec view = (old self).view()
  proved require @is_searching() and view.is_orphan(id) and @suspects.get(@first_orphan) == id
  proved require @loosened == 0 and view.departures.is_empty()
  proved require not @graph.object_at(id).may_have_referrers()
  claim @is_searching_from(@first_orphan + 1) and @view().keeps_roots(view)
  claim @graph.contents().lost((old @graph).contents(), [result])
    and 0 <= @weight() < (old self).weight()

  proof @graph.describes_referrers(id)
  @orphan_children(id)
  spec orphaned = self
  proof @view().stays_linked(view)
  value = @free(id)
  proof @view().freed_orphan(orphaned.view(), view, id)
  proof orphaned.queued_children(old self, id)
  proof @view().tracks_children(view, (old self).orphans(), @suspects[@first_orphan + 1..], id)
  proof @view().counts_the_same_loose(view)
  proof @lost_weight(old self, id)
  value
}

fn Forest.loosen(edit self, id: ObjectId) {
  spec view = (old self).view()
  proved require @is_searching() and view.is_orphan(id) and @suspects.get(@first_orphan) == id
  claim @is_searching_from(@first_orphan + 1) and @rearranged(old self)
  claim @view().keeps_floors(view)
  claim @weight() == (old self).weight() - 1 - view.links.of(id).size and @weight() >= 0

  @orphan_children(id)
  spec orphaned = self
  @graph.set_rank(id, loose_rank)
  @suspects[@loosened] = id
  @loosened += 1
  @loose_count += 1
  @work.steps += @slot_count(id)
  proof @view().loosened(view, id)
  prove @suspects[@first_orphan + 1..] == orphaned.suspects[@first_orphan + 1..]
  proof orphaned.queued_children(old self, id)
  proof @view().tracks_children(view, (old self).orphans(), @suspects[@first_orphan + 1..], id)
  prove @lists_loose(0)
  proof @lost_weight(old self, id)
}

inline fn Forest.orphan_children(edit self, id: ObjectId) {
  spec view = (old self).view()
  proved require @is_forest() and view.has(id) and not view.is_loose(id)
  claim @has_orphaned(old self)
    and every child: ObjectId { @orphaned(old self, child, view.parent(child) == id) }
  claim terminates

  if @graph.object(id).width is :wide { return @orphan_wide_children(id) }
  var slots = @graph.object(id).supporting
  proof @graph.describes(id)
  proof view.finds_children(id)
  while slots != 0 {
    invariant @has_orphaned(old self)
    invariant every slot in 0..8 {
      if has_bit(slots, slot) {
        slot < view.links.of(id).size and view.links.of(id)[slot].is_supporting
      }
    }

    invariant every child: ObjectId {
      @orphaned(
        old self,
        child,
        view.parent(child) == id and not has_bit(slots, view.supporting_slot(child)),
      )
    }

    slot = pop_slot(edit slots)
    proof @graph.describes(id)
    @orphan(@graph.object(id).targets[slot])
  }
}

fn Forest.orphan_wide_children(edit self, id: ObjectId) {
  spec view = (old self).view()
  proved require @is_forest() and view.has(id) and not view.is_loose(id)
  claim @has_orphaned(old self)
    and every child: ObjectId { @orphaned(old self, child, view.parent(child) == id) }

  proof view.finds_children(id)
  for slot in 0..@slot_count(id) {
    invariant @has_orphaned(old self)
    invariant every child: ObjectId {
      @orphaned(old self, child, view.parent(child) == id and view.supporting_slot(child) < slot)
    }

    link = @graph.link(id, slot)
    if link.is_supporting { @orphan(link.target) }
  }
}

inline fn Forest.orphan(edit self, id: ObjectId) {
  spec view = (old self).view()
  proved require @graph.is_valid()
  claim @graph.became(old @graph, View {
    ..view,
    supports: with_at(view.supports, id, no_referrer),
  })

  claim view.has(id) and @suspects == old @suspects + [id]

  @graph.set_support(id, no_referrer)
  @graph.ids.prefetch(id)
  @suspects.push(id)
}

// With no orphans left, every attached object leads to a root, so any of them can adopt.
fn Forest.reattach_loose(edit self) {
  proved require @is_repairing() and @view().has_no_orphans() and @view().departures.is_empty()
  proved require @lists_loose(0)
  claim @is_repairing() and @rearranged(old self) and @view().has_no_orphans() and @lists_loose(0)
  claim every id: ObjectId { @view().is_sealed(id) }
  claim terminates

  for at in 0..@loosened {
    invariant @is_repairing()
      and @rearranged(old self)
      and @view().has_no_orphans()
      and @lists_loose(0)
    invariant every done in 0..at { @view().is_sealed(@suspects[done]) }

    @graph.prefetch_ahead(@suspects, at)
    id = @suspects[at]
    if not @is_loose(id) { continue }
    spec before = @view()
    referrer = @attached_referrer(id)
    proof @view().relisted(before)
    proof before.lists_links_to_loose(id)
    proof @view().stays_sealed(before)
    prove @view().keeps_loose_apart(before) and (referrer != no_referrer or @view().is_sealed(id))
    if referrer != no_referrer { @reattach(id, referrer, @spacing) }
  }
}

inline fn Forest.attached_referrer(edit self, id: ObjectId) -> Referrer {
  spec view = (old self).view()
  proved require @graph.is_valid() and view.departures.is_empty()
  claim @graph.is_valid() and @graph.relisted(old @graph, id, no_referrer, 0)
  claim if result == no_referrer {
    every referrer: Referrer {
      if view.listed(id, referrer) > 0 { view.is_loose(view.links.owner(referrer)) }
    }
  } else {
    view.listed(id, result) > 0 and not view.is_loose(view.links.owner(result))
  }

  claim terminates

  var position: Size = 0
  loop {
    decreases max(max_position - position, 0)
    invariant @graph.is_valid() and @graph.relisted(old @graph, id, no_referrer, 0)
    invariant every other: Referrer {
      if view.listed(id, other) > 0 {
        view.is_loose(view.links.owner(other)) or @view().listings.is_unread(id, other, position)
      }
    }

    referrer = @graph.next_referrer(id, edit position)
    if referrer == no_referrer { return no_referrer }
    @work.steps += 1
    if not @is_loose(@graph.owner(referrer)) { return referrer }
  }
}

// Attaches a loose object by a link, and then every loose object that it leads to, and the orphans
// that were their children. They're taken breadth first, which keeps the forest shallow.
// Generations that are `gap` apart have to fit below every orphan.
fn Forest.reattach(edit self, first: ObjectId, referrer: Referrer, gap: Int) {
  spec view = (old self).view()
  spec base = view.links.owner(referrer)
  spec limit = view.rank(base) + old @loose_count * gap
  proved require @is_repairing() and view.is_loose(first) and view.listed(first, referrer) > 0
  proved require not view.is_loose(base) and gap >= 1
  proved require every id: ObjectId {
    if view.is_orphan(id) { view.rank(id) > limit }
  }

  claim @is_repairing() and @rearranged(old self) and @view().has_reattached(view, base)
  claim not @view().is_loose(first) and @view().keeps_loose_apart(view)
  claim terminates

  proof view.finds_listed(first, referrer)
  @graph.support(first, referrer)
  @rejoin(first, gap)
  proof @view().starts_reattaching(view, first, referrer, gap, limit)
  var at = 0
  while @queue.get(at) is some(id) {
    decreases @loose_count - at
    invariant 0 <= at <= @queue.size and @rearranged(old self) and not @view().is_loose(first)
    invariant @queue.size + @view().loose_count() == @loose_count
    invariant @view()
      .is_reattaching(Reattachment { start: view, base, gap, limit }, @queue[at..], nobody, 0)

    @graph.prefetch_ahead(@queue, at)
    proof @view().takes_waiting(Reattachment { start: view, base, gap, limit }, @queue[at..])
    at += 1
    slot_count = @slot_count(id)
    @work.steps += slot_count
    for slot in 0..slot_count {
      invariant at <= @queue.size and @rearranged(old self) and not @view().is_loose(first)
      invariant @queue.size + @view().loose_count() == @loose_count
        and @view().links.of(id).size == slot_count
      invariant @view()
        .is_reattaching(Reattachment { start: view, base, gap, limit }, @queue[at..], id, slot)

      spec (before, waiting) = (@view(), @queue[at..])
      @reattach_target(id, slot, gap)
      proof @view().goes_on_reattaching(
        before,
        Reattachment { start: view, base, gap, limit },
        waiting,
        @queue[at..],
        id,
        slot,
      )
    }

    proof @view().finishes_object(Reattachment { start: view, base, gap, limit }, @queue[at..], id)
  }

  proof @view().finishes_reattaching(Reattachment { start: view, base, gap, limit }, @queue[at..])
  @loose_count -= @queue.size
  @queue.clear()
}

inline fn Forest.reattach_target(edit self, owner: ObjectId, slot: Size, gap: Int) {
  spec view = (old self).view()
  spec target = view.links.of(owner)[slot].target
  proved require @graph.is_valid() and view.is_linked() and view.has_loose_of_one_age()
  proved require slot < view.links.of(owner).size and not view.is_loose(owner)
  claim @rearranged(old self) and @view().reattached_slot(view, owner, slot, gap)
  claim @queue == if view.is_loose(target) { old @queue + [target] } else { old @queue }

  link = @graph.link(owner, slot)
  proof view.knows_slot(owner, slot)
  proof @graph.keeps_contents(owner, slot)
  if link.target != nobody and @is_loose(link.target) {
    if not link.is_supporting { @graph.unlist(link.target, link.referrer) }
    @graph.write(owner, slot, link.target, is_supporting: true)
    @graph.set_support(link.target, link.referrer)
    @rejoin(link.target, gap)
  } else if link.is_supporting and @is_cut_off(link.target) {
    @graph.set_support(link.target, link.referrer)
  } else if link.is_supporting {
    // This child has found another support in the meantime.
    @graph.write(owner, slot, link.target, is_supporting: false)
    @graph.list(link.target, link.referrer)
  }
}

// Ranks a loose object that has just been given a parent.
inline fn Forest.rejoin(edit self, id: ObjectId, gap: Int) {
  spec view = (old self).view()
  spec rank = view.rank(view.parent(id)) + gap
  proved require @graph.is_valid()
  claim @graph.became(old @graph, View { ..view, ranks: with_at(view.ranks, id, rank) })
  claim rank < loose_rank and @queue == old @queue + [id]

  @set_rank(id, @graph.object(@parent(id)).rank + gap)
  @queue.push(id)
}

inline fn Forest.is_loose(self, id: ObjectId) -> Bool {
  proved require @graph.is_valid()
  claim @view().has(id) and result == @view().is_loose(id)

  @graph.object(id).rank == loose_rank
}

inline fn Forest.is_cut_off(self, id: ObjectId) -> Bool {
  proved require @graph.is_valid()
  claim @view().has(id) and result == @view().is_cut_off(id)

  object = @graph.object(id)
  object.support == no_referrer and object.roots == 0
}

// What's still loose supports nothing, so its links can go without any more repair.
fn Forest.free_loose(edit self, edit values: List<T>) {
  spec view = (old self).view()
  spec contents = (old @graph).contents()
  proved require @is_repairing() and view.has_no_orphans() and @lists_loose(0)
  proved require every id: ObjectId { view.is_sealed(id) }
  claim @is_spanning() and @view().keeps_roots(view)
  claim @graph.contents().handed_over(contents, old values, values)
  claim terminates

  values.reserve_exact(@loose_count)
  proof view.starts_clearing()
  for at in 0..@loosened {
    invariant @graph.is_valid()
      and @view().is_clearing()
      and @lists_loose(at)
      and @view().keeps_roots(view)

    @graph.prefetch_ahead(@suspects, at)
    id = @suspects[at]
    if not @is_loose(id) { continue }
    spec before = self
    prove @view().ids.young_count == 0
      or (@view().ids.has_young(id) and @view().departures.is_empty())
    value = @free(id)
    proof @view().goes_on_clearing(before.view(), id)
    proof @graph.contents()
      .hands_over(before.graph.contents(), contents, old values, values, [value])
    values.push(value)
  }

  spec cleared = @view()
  @graph.forget_freed_targets()
  proof @view().finishes_clearing(cleared)
}

inline fn Forest.free(edit self, id: ObjectId) -> T {
  spec view = (old self).view()
  proved require @graph.is_valid() and view.lists_links() and view.keeps_ages_apart()
  proved require view.ids.young_count == 0
    or (view.ids.has_young(id) and view.departures.is_empty())
  claim @freed(old self, id, result)
  claim terminates

  slot_count = @slot_count(id)
  @work.steps += 1 + slot_count
  if @graph.ids.young_count > 0 { return @free_one_young(id) }
  for slot in 0..slot_count {
    invariant @graph.is_valid()
      and @graph.only_relisted(old @graph)
      and @view().has_withdrawn(view, id, slot)

    link = @graph.link(id, slot)
    spec before = @view()
    proof before.may_withdraw(view, id, slot)
    if not link.is_supporting and link.target != nobody {
      @graph.unlist_later(link.target, link.referrer)
    }

    proof @view().withdrew(before, view, id, slot)
  }

  spec withdrawn = @view()
  value = @graph.remove(id)
  proof @view().forgot(withdrawn, view, id)
  value
}
