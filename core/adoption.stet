// Finds an adopter for an orphan in a few steps, as most repairs can.
//
// Here and in the rest of a repair, a function whose name starts with `try_` may rearrange the
// forest, and returns true if it found what it was looking for.

part of forest

// Offers an orphan to its recent referrers, and returns true if one adopts it. Those that rank
// below it can't be its descendants. It doesn't ask the older ones, or an object that thousands
// share could ask them all each time that its parent died.
inline fn Forest.try_adoption(edit self, id: ObjectId) -> Bool {
  spec view = (old self).view()
  proved require @is_forest() and view.is_orphan(id) and view.departures.is_empty()
  proved require @loosened > 0 or view.has_no_loose()
  claim @is_forest() and @rearranged(old self) and @view().keeps_standing(view, id)
  claim result == (@view().support(id) != no_referrer)
  claim terminates

  rank = @graph.object(id).rank
  for at in 0..recent_count {
    invariant identical(@graph, old @graph)

    referrer = @graph.object(id).recent[at]
    if referrer == no_referrer { break }
    proof @graph.describes_referrers(id)
    @work.steps += 1
    owner = @graph.owner(referrer)

    // The latest link is often the one that an edit means to keep the object by. Once something is
    // loose, it's more likely to be garbage.
    if @graph.object(owner).rank < rank
        or (at == 0 and @loosened == 0 and @try_reorder(owner, id)) {
      prove @view().is_orphan(id) and @view().keeps_standing(view, nobody)
      @adopt(id, referrer)
      return true
    }
  }

  false
}

inline fn Forest.adopt(edit self, id: ObjectId, referrer: Referrer) {
  spec view = (old self).view()
  proved require @is_forest() and view.has(id) and not view.is_loose(id)
  proved require view.support(id) == no_referrer and view.listed(id, referrer) > 0

  // No object is adopted by its own descendant, since those all rank above it.
  proved require view.rank(view.links.owner(referrer)) < view.rank(id)
  claim @is_forest() and @rearranged(old self) and @view().ranks == view.ranks
  claim @view().supports == with_at(view.supports, id, referrer) and referrer != no_referrer
  claim @view().listings.has_gained(view.listings, id, referrer, -1)

  proof view.finds_listed(id, referrer)
  prove view.is_linked() and view.links.copies(referrer, id, true) == 0
  @graph.support(id, referrer)
  proof @view().flipped(view, id, referrer, true)
  proof @view().resupported(view, id, referrer, true)
}

// Takes away an object's support. Unless it has a root, the caller has to find it another.
inline fn Forest.leave_parent(edit self, id: ObjectId) {
  spec view = (old self).view()
  proved require @is_forest() and view.support(id) != no_referrer
  claim @is_forest() and @rearranged(old self) and @view().ranks == view.ranks
  claim @view().supports == with_at(view.supports, id, no_referrer) and @view().still_lists(view)

  proof view.finds_support(id)
  @graph.drop_support(id)
  proof @view().flipped(view, id, view.support(id), false)
  proof @view().resupported(view, id, view.support(id), false)
}

// Tries to rank a referrer below an orphan, by changing the rank of just one of them. The ranks
// stay in order, so this can't succeed while the referrer is beneath the orphan.
fn Forest.try_reorder(edit self, owner: ObjectId, orphan: ObjectId) -> Bool {
  spec view = (old self).view()
  proved require @is_forest() and view.has_no_loose() and view.is_orphan(orphan)
  proved require view.rank(orphan) <= view.rank(owner)
  claim @is_forest() and @rearranged(old self) and @view().keeps_standing(view, nobody)
  claim @view().still_lists(view) and (result or identical(@graph, old @graph))
  claim if result { @view().rank(owner) < @view().rank(orphan) }

  if owner == orphan { return false }
  @work.steps += 1
  @try_lower(owner, @graph.object(orphan).rank) or @try_raise(orphan, @graph.object(owner).rank)
}

// Tries to rank an object between its parent and `ceiling`. One with a root can leave its parent.
inline fn Forest.try_lower(edit self, id: ObjectId, ceiling: Int) -> Bool {
  spec view = (old self).view()
  proved require @is_forest() and view.has_no_loose() and ceiling <= view.rank(id)
  claim @is_forest() and @rearranged(old self) and @view().keeps_standing(view, nobody)
  claim @view().still_lists(view) and (result or identical(@graph, old @graph))
  claim if result {
    @view().rank(id) < ceiling and @view().ranks == with_at(view.ranks, id, @view().rank(id))
  }

  parent = @parent(id)
  prove (parent == nobody) == (view.support(id) == no_referrer)
  if parent != nobody {
    floor = @graph.object(parent).rank
    if ceiling - floor >= 2 {
      // It stays near its parent, since its own children may have to adopt next.
      @graph.set_rank(id, floor + min((ceiling - floor) / 2, @spacing))
      proof @view().reranked_one(view, id)
      return true
    }

    if @graph.object(id).roots == 0 { return false }
    @leave_parent(id)
  }

  // A small step leaves it above the object that it's being inserted after.
  spec before = @view()
  @set_rank(id, ceiling - 1 - @spacing / 256)
  proof @view().reranked_one(before, id)
  true
}

// Tries to rank an orphan between `floor` and its children.
inline fn Forest.try_raise(edit self, id: ObjectId, floor: Int) -> Bool {
  spec view = (old self).view()
  proved require @is_forest() and view.has_no_loose() and view.is_orphan(id)
  claim @is_forest() and @rearranged(old self) and @view().keeps_standing(view, nobody)
  claim @view().still_lists(view) and (result or identical(@graph, old @graph))
  claim if result {
    @view().rank(id) > floor and @view().ranks == with_at(view.ranks, id, @view().rank(id))
  }

  claim terminates

  object = @graph.object(id)
  if object.width is :wide { return false }
  proof @graph.describes(id)
  proof view.finds_children(id)
  var room = 2 * @spacing, slots = object.supporting
  while slots != 0 {
    invariant every other: ObjectId {
      if view.parent(other) == id {
        has_bit(slots, view.supporting_slot(other)) or room <= view.rank(other) - floor
      }
    }

    child = object.targets[pop_slot(edit slots)]
    room = min(room, @graph.object(child).rank - floor)
  }

  if room < 2 { return false }
  @set_rank(id, floor + room / 2)
  proof @view().reranked_one(view, id)
  true
}
