// Why a search loses track of no orphan, and why a rescued one is never cut off again.

part of view

// Each orphan is in the list. Any other entry leads to a root, and so will be passed over.
internal spec fn View.tracks_orphans(self, orphans: [ObjectId]) -> Bool {
  opaque
  every id: ObjectId {
    if orphans.count_of(id) == 0 {
      not @is_orphan(id)
    } else {
      @is_anchored(id) or (@is_orphan(id) and orphans.count_of(id) == 1)
    }
  }
}

internal proof fn View.goes_on_tracking(self, earlier: View, orphans: [ObjectId]) {
  require earlier.tracks_orphans(orphans), @spares_anchors(earlier)
  require every id: ObjectId {
    if earlier.is_orphan(id) { @is_orphan(id) or @is_anchored(id) } else { not @is_orphan(id) }
  }

  claim @tracks_orphans(orphans)

  @all_stay_anchored(earlier)
}

internal spec fn View.has_floor(self, floor: Int) -> Bool {
  every id: ObjectId {
    if @is_cut_off(id) { @rank(id) >= floor }
  }
}

internal spec fn View.keeps_floors(self, earlier: View) -> Bool {
  every floor: Int {
    if earlier.has_floor(floor) { @has_floor(floor) }
  }
}

internal proof fn View.finds_floor(self, orphans: [ObjectId], floor: Int) {
  require @tracks_orphans(orphans), floor < loose_rank
  require every id in orphans {
    if @is_cut_off(id) { floor <= @rank(id) }
  }

  claim @has_floor(floor)
}

internal proof fn View.tracks_after_reattaching(
  self,
  before: View,
  base: ObjectId,
  orphans: [ObjectId],
  floor: Int,
) {
  require @is_valid(),
    before.is_valid(),
    @is_ordered(),
    before.is_ordered(),
    @has_reattached(before, base)
  require @ids == before.ids, @roots == before.roots, @links.wide_owners == before.links.wide_owners
  require before.is_anchored(base), before.tracks_orphans(orphans), before.has_floor(floor)
  claim @tracks_orphans(orphans) and @has_floor(floor)

  @all_stay_anchored(before)
  prove every id: ObjectId {
    if @support(id) != before.support(id) { @is_anchored(id) }
  } by {
    @anchors_reattached(before, base, id)
  }
}

// Whether `top` is an object's ancestor, or the object itself.
internal spec fn View.climbs_through(self, id: ObjectId, top: ObjectId) -> Bool {
  opaque

  decreases max(@rank(id) - Int.min_value(), 0)
  claim id != top or result

  id == top
    or (@support(id) != no_referrer
      and Int.min_value() <= @rank(@parent(id)) < @rank(id)
      and @climbs_through(@parent(id), top))
}

internal proof fn View.climbs_on(self, id: ObjectId, top: ObjectId) {
  require @is_valid(), @is_ordered(), @climbs_through(id, top), @support(top) != no_referrer
  decreases @rank(id) - Int.min_value()
  claim @climbs_through(id, @parent(top))

  if id != top { @climbs_on(@parent(id), top) }
}

internal proof fn View.anchors_path(self, earlier: View, id: ObjectId, top: ObjectId) {
  require @is_valid(), @is_ordered(), earlier.is_valid(), earlier.climbs_through(id, top)
  require @is_anchored(top) or (@support(top) == no_referrer and @root_count(top) > 0)
  require @links.wide_owners == earlier.links.wide_owners
  require every other: ObjectId { other == top or @support(other) == earlier.support(other) }
  decreases earlier.rank(id) - Int.min_value()
  claim @is_anchored(id)

  if id != top { @anchors_path(earlier, earlier.parent(id), top) }
}

internal proof fn View.counts_the_same_loose(self, earlier: View) {
  require @ranks.size == earlier.ranks.size <= 1 << 32,
    every id: ObjectId { @is_loose(id) == earlier.is_loose(id) }
  claim @loose_count() == earlier.loose_count()
}

internal proof fn marks_match(ranks: [Int], others: [Int]) {
  require ranks.size == others.size,
    every at in 0..ranks.size { (ranks[at] == loose_rank) == (others[at] == loose_rank) }
  claim ranks.count_of(loose_rank) == others.count_of(loose_rank)

  if ranks.size > 0 { marks_match(ranks[1..], others[1..]) }
}

internal proof fn View.starts_tracking(self, cut: ObjectId) {
  require @is_valid(), @has_no_loose(), every id: ObjectId { @is_cut_off(id) == (id == cut) }
  claim @tracks_orphans([cut]) and @loose_count() == 0
}

internal proof fn View.finds_next(self, orphans: [ObjectId]) {
  require @tracks_orphans(orphans), orphans.size > 0
  claim @is_orphan(orphans[0]) or not @is_cut_off(orphans[0])
}

internal proof fn View.runs_out_of_orphans(self, orphans: [ObjectId]) {
  require @tracks_orphans(orphans), orphans.is_empty()
  claim @has_no_orphans()
}

internal proof fn View.tracks_the_rest(self, earlier: View, orphans: [ObjectId]) {
  require earlier.tracks_orphans(orphans), orphans.size > 0, @spares_anchors(earlier)
  require every id: ObjectId {
    @is_orphan(id) == (earlier.is_orphan(id) and id != orphans[0])
  }

  claim @tracks_orphans(orphans[1..])

  @all_stay_anchored(earlier)
}

// The supports that an object gave are gone, and no others have changed.
internal spec fn View.has_orphaned_children(self, earlier: View, parent: ObjectId) -> Bool {
  every id: ObjectId {
    @support(id) == if earlier.parent(id) == parent { no_referrer } else { earlier.support(id) }
  }
}

internal proof fn View.loosened(self, earlier: View, id: ObjectId) {
  require earlier.is_valid(), earlier.is_forest(), earlier.is_orphan(id), earlier.is_of_one_age()
  require self
    == View { ..earlier, ranks: with_at(earlier.ranks, id, loose_rank), supports: @supports }
  require @has_orphaned_children(earlier, id)
  claim @is_forest() and @is_of_one_age() and @loose_count() == earlier.loose_count() + 1
  claim @keeps_floors(earlier)

  @stays_linked(earlier)
  earlier.has_children_of_its_age(id)
}

internal proof fn View.has_children_of_its_age(self, id: ObjectId) {
  require @is_valid(), @is_forest(), @has(id), not @is_loose(id)
  claim every child: ObjectId {
    if @parent(child) == id { @ids.has_young(child) == @ids.has_young(id) }
  }
}

// The first orphan has been loosened or freed, and its children have taken its place.
internal proof fn View.tracks_children(
  self,
  earlier: View,
  before: [ObjectId],
  after: [ObjectId],
  id: ObjectId,
) {
  require @is_valid(),
    earlier.is_valid(),
    @is_ordered(),
    earlier.is_ordered(),
    earlier.tracks_orphans(before)
  require before.size > 0, before[0] == id, earlier.is_orphan(id), not @is_orphan(id)
  require @links.wide_owners == earlier.links.wide_owners, @has_orphaned_children(earlier, id)
  require every other: ObjectId {
    @root_count(other) == earlier.root_count(other)
      and (other == id
        or (@has(other) == earlier.has(other) and @rank(other) == earlier.rank(other)))
  }

  require every other: ObjectId {
    after.count_of(other) == before[1..].count_of(other) + Int(earlier.parent(other) == id)
  }

  claim @tracks_orphans(after)

  @all_stay_anchored(earlier)
}
