// What makes a graph's view a spanning forest, and the edits that keep it one.

part of view

internal spec fn View.is_loose(self, id: ObjectId) -> Bool { @rank(id) == loose_rank }

internal spec fn View.is_cut_off(self, id: ObjectId) -> Bool {
  @has(id) and @support(id) == no_referrer and @root_count(id) == 0
}

internal spec fn View.is_orphan(self, id: ObjectId) -> Bool {
  @is_cut_off(id) and not @is_loose(id)
}

// A young object keeps quiet about its links to old ones.
internal spec fn View.tells(self, owner: ObjectId, target: ObjectId) -> Bool {
  @ids.has_young(target) or not @ids.has_young(owner)
}

// Each object lists exactly the spare links to it that it's told about.
internal spec fn View.lists_links(self) -> Bool {
  opaque
  every id: ObjectId {
    every referrer: Referrer {
      if @has(id) {
        @listed(id, referrer)
          == if @tells(@links.owner(referrer), id) { @links.copies(referrer, id, false) } else { 0 }
      }
    }
  }
}

// No old object links to a young one, and no young object supports an old one.
internal spec fn View.keeps_ages_apart(self) -> Bool {
  opaque
  (every departure in @departures { not @ids.has_young(departure.target) }) and every id: ObjectId {
    every referrer: Referrer {
      every is_supporting: Bool {
        if @links.copies(referrer, id, is_supporting) > 0 {
          if @ids.has_young(@links.owner(referrer)) {
            not (is_supporting and @ids.has_old(id))
          } else {
            not @ids.has_young(id)
          }
        }
      }
    }
  }
}

// Nothing leads to a freed object.
internal spec fn View.has_live_targets(self) -> Bool {
  opaque
  @has_live_departures() and every id: ObjectId {
    every referrer: Referrer {
      every is_supporting: Bool {
        if @links.copies(referrer, id, is_supporting) > 0 {
          @has(id) or (id == nobody and not is_supporting)
        }
      }
    }
  }
}

internal spec fn View.is_linked(self) -> Bool {
  @lists_links() and @keeps_ages_apart() and @has_live_targets()
}

// A slot is flagged just if its target names it as its support. A loose object's flags don't count.
internal spec fn View.flags_supports(self) -> Bool {
  opaque
  every id: ObjectId {
    every referrer: Referrer {
      if referrer != no_referrer {
        Int(@support(id) == referrer)
          == if @is_loose(@links.owner(referrer)) { 0 } else { @links.copies(referrer, id, true) }
      }
    }
  }
}

// A parent ranks below its child, and a loose object has neither a parent nor a root.
internal spec fn View.is_ordered(self) -> Bool {
  opaque
  every id: ObjectId {
    if @support(id) == no_referrer {
      not @is_loose(id) or @root_count(id) == 0
    } else {
      @has(@parent(id)) and @rank(@parent(id)) < @rank(id) < loose_rank
    }
  }
}

// This holds even during a repair, when some of the trees have no root.
internal spec fn View.is_forest(self) -> Bool {
  @is_linked() and @flags_supports() and @is_ordered()
}

internal spec fn View.has_no_loose(self) -> Bool {
  every id: ObjectId { not @is_loose(id) }
}

internal spec fn View.has_no_orphans(self) -> Bool {
  every id: ObjectId { not @is_orphan(id) }
}

internal spec fn View.is_spanning(self) -> Bool {
  @is_forest() and @has_no_loose() and @has_no_orphans()
}

// Whether an object's chain of parents ends at a root.
internal spec fn View.is_anchored(self, id: ObjectId) -> Bool {
  opaque

  decreases max(@rank(id) - Int.min_value(), 0)
  claim if result { @has(id) and not @is_cut_off(id) }

  if @support(id) == no_referrer { return @has(id) and @root_count(id) > 0 }
  @has(id) and Int.min_value() <= @rank(@parent(id)) < @rank(id) and @is_anchored(@parent(id))
}

internal proof fn View.anchors_by_parent(self, id: ObjectId) {
  require @is_valid(), @is_ordered()
  claim @is_anchored(id)
    == if @support(id) == no_referrer { @root_count(id) > 0 } else { @is_anchored(@parent(id)) }
}

// Whatever ranks below every object that's cut off leads to a root.
internal proof fn View.anchors_below(self, floor: Int, id: ObjectId) {
  require @is_valid(),
    @is_ordered(),
    every other: ObjectId {
      if @is_cut_off(other) { @rank(other) >= floor }
    }

  require @has(id), @rank(id) < floor
  decreases @rank(id) - Int.min_value()
  claim @is_anchored(id)

  if @support(id) != no_referrer { @anchors_below(floor, @parent(id)) }
}

internal spec fn View.keeps_anchors(self, earlier: View) -> Bool {
  every id: ObjectId {
    if earlier.is_anchored(id) { @is_anchored(id) }
  }
}

// An object has the support that it had, or has left its parent for a root of its own.
internal spec fn View.keeps_support(self, earlier: View, id: ObjectId) -> Bool {
  @support(id) == earlier.support(id) or (@support(id) == no_referrer and @root_count(id) > 0)
}

// Supports have only been lost or gained by objects that were cut off, and by their children. Any
// other object has only moved to a root, or to a parent that led to one.
internal spec fn View.spares_anchors(self, earlier: View) -> Bool {
  @is_valid()
    and earlier.is_valid()
    and @is_ordered()
    and earlier.is_ordered()
    and @links.wide_owners == earlier.links.wide_owners
    and every id: ObjectId {
      @root_count(id) == earlier.root_count(id)
        and (earlier.is_cut_off(id)
          or earlier.is_cut_off(earlier.parent(id))
          or @keeps_support(earlier, id)
          or (@support(id) != no_referrer and earlier.is_anchored(@parent(id))))
    }
}

internal proof fn View.stays_anchored(self, earlier: View, id: ObjectId) {
  require @spares_anchors(earlier), earlier.is_anchored(id)
  decreases @rank(id) - Int.min_value()
  claim @is_anchored(id)

  if @support(id) != no_referrer { @stays_anchored(earlier, @parent(id)) }
}

internal proof fn View.all_stay_anchored(self, earlier: View) {
  require @spares_anchors(earlier)
  claim @keeps_anchors(earlier)

  prove every id: ObjectId {
    if earlier.is_anchored(id) { @is_anchored(id) }
  } by {
    @stays_anchored(earlier, id)
  }
}

// The slot of an object's parent that supports it.
internal spec fn View.supporting_slot(self, id: ObjectId) -> Int {
  @links.slot_of(@support(id), id, true)
}

// An object's flagged slots and its children match one for one.
internal proof fn View.finds_children(self, id: ObjectId) {
  require @is_valid(), @is_forest(), @has(id), not @is_loose(id)

  spec row = @links.of(id)
  claim every slot in 0..row.size {
    if row[slot].is_supporting {
      @support(row[slot].target) == row[slot].referrer
        and @parent(row[slot].target) == id
        and @supporting_slot(row[slot].target) == slot
    }
  }

  claim every child: ObjectId {
    if @parent(child) == id {
      0 <= @supporting_slot(child) < row.size
        and row[@supporting_slot(child)]
          == Link { referrer: @support(child), target: child, is_supporting: true }
        and @rank(id) < @rank(child)
    }
  }
}

// What's known of the link in one slot.
internal proof fn View.holds(self, owner: ObjectId, slot: Int) {
  require @is_valid(), 0 <= slot < @links.of(owner).size

  spec link = @links.of(owner)[slot]
  claim @has(owner) and @links.owner(link.referrer) == owner and link.referrer != no_referrer
  claim @links.copies(link.referrer, link.target, link.is_supporting) > 0
}

// A listed link is in a slot of a live object.
internal proof fn View.finds_listed(self, id: ObjectId, referrer: Referrer) {
  require @is_valid(), @lists_links(), @has(id), @listed(id, referrer) > 0
  claim @links.copies(referrer, id, false) > 0
    and @has(@links.owner(referrer))
    and @tells(@links.owner(referrer), id)
  claim referrer != no_referrer
}

// A listed link has become a support, or a support has become a listed link.
internal proof fn View.flipped(
  self,
  earlier: View,
  id: ObjectId,
  referrer: Referrer,
  is_supporting: Bool,
) {
  require earlier.is_linked(), @ids == earlier.ids, @departures == earlier.departures
  require earlier.has(id), earlier.tells(earlier.links.owner(referrer), id)
  require earlier.links.copies(referrer, id, not is_supporting) > 0
  require @links.has_flipped(earlier.links, id, referrer, is_supporting)
  require @listings.has_gained(earlier.listings, id, referrer, if is_supporting { -1 } else { 1 })
  claim @is_linked()

  prove @lists_links()
  prove @keeps_ages_apart()
  prove @has_live_targets()
}

// The same objects are loose, and the same ones are cut off, apart from `adopted`.
internal spec fn View.keeps_standing(self, earlier: View, adopted: ObjectId) -> Bool {
  every id: ObjectId {
    @is_loose(id) == earlier.is_loose(id) and (id == adopted or @keeps_support(earlier, id))
  }
}

internal spec fn View.still_lists(self, earlier: View) -> Bool {
  every id: ObjectId {
    every referrer: Referrer {
      @listings.copies(id, referrer) >= earlier.listings.copies(id, referrer)
    }
  }
}

// The same objects are cut off, with the same ranks and all the referrers that they had.
internal spec fn View.keeps_the_cut_off(self, earlier: View) -> Bool {
  every id: ObjectId {
    if earlier.is_cut_off(id) {
      @is_cut_off(id) and @rank(id) == earlier.rank(id) and every referrer: Referrer {
        @listings.copies(id, referrer) >= earlier.listings.copies(id, referrer)
      }
    } else {
      not @is_cut_off(id)
    }
  }
}

// Ranks have changed, and no object has become loose or ceased to be.
internal proof fn View.reranked(self, earlier: View) {
  require earlier.is_forest(), self == View { ..earlier, ranks: @ranks }
  require every id: ObjectId { @is_loose(id) == earlier.is_loose(id) }
  require every id: ObjectId {
    if @support(id) != no_referrer { @rank(@parent(id)) < @rank(id) <= loose_rank }
  }

  claim @is_forest()
}

// One object's rank has fallen, or has risen and is still below its children's.
internal proof fn View.reranked_one(self, earlier: View, id: ObjectId) {
  require earlier.is_forest(),
    self == View { ..earlier, ranks: with_at(earlier.ranks, id, @rank(id)) }
  require not earlier.is_loose(id), @rank(id) < loose_rank
  require earlier.support(id) == no_referrer or earlier.rank(earlier.parent(id)) < @rank(id)
  require @rank(id) <= earlier.rank(id) or every child: ObjectId {
    if earlier.parent(child) == id { @rank(id) < earlier.rank(child) }
  }

  claim @is_forest() and every other: ObjectId { @is_loose(other) == earlier.is_loose(other) }
}

internal proof fn View.finds_support(self, id: ObjectId) {
  require @is_valid(), @is_forest(), @support(id) != no_referrer
  claim @has(id) and @links.copies(@support(id), id, true) == 1
  claim @tells(@parent(id), id) and not @is_loose(@parent(id))
}

internal proof fn View.stays_linked(self, earlier: View) {
  require earlier.is_linked(),
    @ids == earlier.ids,
    @links == earlier.links,
    @lists_the_same(earlier)
  require every departure in @departures { earlier.departures.has(departure) }
  claim @is_linked()
}

// Referrers are stored in another way, and some departures may have been carried out.
internal proof fn View.relisted(self, earlier: View) {
  require earlier.is_forest(),
    self == View { ..earlier, listings: @listings, departures: @departures }
  require @lists_the_same(earlier),
    every departure in @departures { earlier.departures.has(departure) }
  claim @is_forest()
}

// An object has gained or lost its support, and the link's flag has changed to match.
internal proof fn View.resupported(
  self,
  earlier: View,
  id: ObjectId,
  referrer: Referrer,
  is_supporting: Bool,
) {
  require earlier.flags_supports(), @ranks == earlier.ranks, Int(id) < earlier.supports.size
  require referrer != no_referrer, not earlier.is_loose(earlier.links.owner(referrer))
  require earlier.support(id) == if is_supporting { no_referrer } else { referrer }
  require @supports
    == with_at(earlier.supports, id, if is_supporting { referrer } else { no_referrer })
  require @links.has_flipped(earlier.links, id, referrer, is_supporting)
  claim @flags_supports()
}

// What's known of the link in one slot, and of its target.
internal proof fn View.knows_slot(self, owner: ObjectId, slot: Int) {
  require @is_valid(), @is_linked(), 0 <= slot < @links.of(owner).size

  spec link = @links.of(owner)[slot]
  claim @has(owner) and @links.owner(link.referrer) == owner and link.referrer != no_referrer
  claim @links.copies(link.referrer, link.target, link.is_supporting) > 0
  claim @has(link.target) or (link.target == nobody and not link.is_supporting)
  claim if @ids.has_young(link.target) { @ids.has_young(owner) }
  claim if link.is_supporting { @tells(owner, link.target) }
  claim if link.target != nobody and not link.is_supporting and @tells(owner, link.target) {
    @listed(link.target, link.referrer) > 0
  }

  claim @links.with_link(owner, slot, link.target, link.is_supporting) == @links
}

internal spec fn View.loose_count(self) -> Int { @ranks.count_of(loose_rank) }

// While there are young objects, a repair stays among them, and has no departures.
internal spec fn View.is_of_one_age(self) -> Bool {
  @ids.young_count == 0
    or (@departures.is_empty() and every id: ObjectId {
      if @is_cut_off(id) { @ids.has_young(id) }
    })
}

internal spec fn View.has_loose_of_one_age(self) -> Bool {
  @ids.young_count == 0 or every id: ObjectId {
    if @is_loose(id) { @ids.has_young(id) }
  }
}
