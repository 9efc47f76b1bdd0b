// Why each of a user's edits leaves a forest in which at most one object is cut off.

part of view

internal spec fn View.is_flagged(self, owner: ObjectId, slot: Int) -> Bool {
  @links.of(owner).get(slot) is some(link) and link.is_supporting
}

internal spec fn View.without_support(self, id: ObjectId) -> View {
  View { ..self, supports: with_at(@supports, id, no_referrer) }
}

internal spec fn View.is_spanning_but_for(self, cut: ObjectId) -> Bool {
  @is_forest() and @has_no_loose() and every id: ObjectId { id == cut or not @is_cut_off(id) }
}

internal proof fn View.spans_nothing(self) {
  require @is_valid(), @departures.is_empty(), every id: ObjectId { not @has(id) }
  claim @is_spanning()
}

// A new object has one root, and nothing links to it.
internal proof fn View.gained(self, earlier: View, new: ObjectId) {
  require @is_valid(), earlier.is_valid(), earlier.is_spanning(), @keeps_others(earlier, new)
  require @has(new),
    not earlier.has(new),
    @rank(new) < loose_rank,
    @support(new) == no_referrer,
    @root_count(new) == 1
  require every link in @links.of(new) { link.target == nobody and not link.is_supporting }
  claim @is_spanning()

  prove every id: ObjectId {
    every referrer: Referrer {
      every is_supporting: Bool {
        if earlier.links.copies(referrer, id, is_supporting) > 0
            or ((id != nobody or is_supporting)
              and @links.copies(referrer, id, is_supporting) > 0) {
          @links.owner(referrer) == earlier.links.owner(referrer)
            and @links.owner(referrer) != new
            and @links.copies(referrer, id, is_supporting)
              == earlier.links.copies(referrer, id, is_supporting)
        }
      }
    }
  }

  prove @has_no_loose() and every departure in @departures { departure.target != new }
  prove every referrer: Referrer {
    earlier.links.copies(referrer, new, false) == 0 and @listed(new, referrer) == 0
  }

  prove @lists_links()
  prove @keeps_ages_apart()
  prove @has_live_targets()
  prove @flags_supports()
  prove every id: ObjectId {
    if @support(id) != no_referrer { earlier.links.copies(@support(id), id, true) == 1 }
  }
}

// A link has the same owner as before, even though a new object may have been given wide slots.
internal proof fn View.keeps_link(
  self,
  earlier: View,
  new: ObjectId,
  referrer: Referrer,
  id: ObjectId,
  is_supporting: Bool,
) {
  require @is_valid(), earlier.is_valid(), not earlier.has(new)
  require every other: ObjectId { other == new or @links.of(other) == earlier.links.of(other) }
  require every link in @links.of(new) { link.target == nobody and not link.is_supporting }
  require earlier.links.copies(referrer, id, is_supporting) > 0
    or ((id != nobody or is_supporting) and @links.copies(referrer, id, is_supporting) > 0)
  claim @links.owner(referrer) == earlier.links.owner(referrer) and @links.owner(referrer) != new
}

internal proof fn View.rerooted(self, earlier: View, id: ObjectId) {
  require earlier.is_spanning(), self == View { ..earlier, roots: @roots }
  require every other: ObjectId {
    other == id or @root_count(other) == earlier.root_count(other)
  }

  claim @is_spanning_but_for(id)
}

// A slot has been written, and its new target has been told. Its old target hasn't.
internal spec fn View.has_put(
  self,
  earlier: View,
  owner: ObjectId,
  slot: Int,
  target: ObjectId,
) -> Bool {
  lost = earlier.links.of(owner).get(slot) else return false
  is_supporting = @is_flagged(owner, slot)
  is_listed = not is_supporting and target != nobody and earlier.tells(owner, target)
  self == View {
    ..earlier,
    links: earlier.links.with_link(owner, slot, target, is_supporting),
    supports: if is_supporting {
      with_at(earlier.supports, target, lost.referrer)
    } else {
      earlier.supports
    },
    listings: @listings,
  }
    and @listings.has_gained(earlier.listings, target, lost.referrer, Int(is_listed))
    and (not is_supporting or earlier.may_support(owner, target))
}

internal spec fn View.may_support(self, owner: ObjectId, id: ObjectId) -> Bool {
  @has(id) and @support(id) == no_referrer and @rank(owner) < @rank(id) and @tells(owner, id)
}

// The old target has now been told too.
internal proof fn View.relinked(
  self,
  filled: View,
  start: View,
  owner: ObjectId,
  slot: Int,
  target: ObjectId,
) {
  require start.is_valid(), start.is_spanning(), 0 <= slot < start.links.of(owner).size
  require filled.has_put(start, owner, slot, target), target == nobody or start.has(target)
  require start.ids.has_young(owner) or not start.ids.has_young(target)

  spec lost = start.links.of(owner)[slot]

  require lost.target != target or target == nobody
  require if lost.is_supporting {
    self == filled.without_support(lost.target)
  } else {
    self == View { ..filled, listings: @listings, departures: @departures }
  }

  require every id: ObjectId {
    every referrer: Referrer {
      is_withdrawn =
        start.is_listed(owner, lost) and id == lost.target and referrer == lost.referrer
      not start.has(id) or @listed(id, referrer) == filled.listed(id, referrer) - Int(is_withdrawn)
    }
  }

  require every departure in @departures {
    start.departures.has(departure) or start.ids.has_old(departure.target)
  }

  claim @is_spanning_but_for(if lost.is_supporting { lost.target } else { nobody })

  is_supporting = filled.is_flagged(owner, slot)
  start.knows_slot(owner, slot)
  start.links.swaps(owner, slot, target, is_supporting)
  prove every referrer: Referrer { @links.owner(referrer) == start.links.owner(referrer) }
  prove if lost.is_supporting { start.support(lost.target) == lost.referrer }
  prove every id: ObjectId {
    @support(id)
      == if lost.is_supporting and id == lost.target {
        no_referrer
      } else if is_supporting and id == target {
        lost.referrer
      } else {
        start.support(id)
      }
  }

  prove @lists_links()
  prove @keeps_ages_apart()
  prove @has_live_targets()
  prove @flags_supports()
  prove @is_ordered()
}

// No old object links to a young one or is supported by one, so they don't notice the young go.
internal proof fn View.lost_the_young(self, earlier: View) {
  require @is_valid(),
    earlier.is_valid(),
    earlier.is_spanning(),
    @keeps_the_old(earlier),
    @ids.young_count == 0
  claim @is_spanning()

  prove every id: ObjectId {
    @has(id) == earlier.ids.has_old(id) and not @ids.has_young(id)
  }

  prove every referrer: Referrer { @links.owner(referrer) == earlier.links.owner(referrer) }
  prove every id: ObjectId {
    every referrer: Referrer {
      every is_supporting: Bool {
        @links.copies(referrer, id, is_supporting)
          == if earlier.ids.has_young(@links.owner(referrer)) {
            0
          } else {
            earlier.links.copies(referrer, id, is_supporting)
          }
      }
    }
  }

  prove @has_no_loose()
  prove @lists_links()
  prove @keeps_ages_apart()
  prove @has_live_targets()
  prove @flags_supports()
  prove every id: ObjectId {
    if @support(id) != no_referrer { @links.copies(@support(id), id, true) == 1 }
  }

  prove @is_ordered()
}

// The old objects list the links in one young object's first `count` slots.
internal spec fn View.has_told_of_slots(self, start: View, owner: ObjectId, count: Int) -> Bool {
  opaque

  claim if @listings == start.listings and count == 0 { result }

  0 <= count <= start.links.of(owner).size and every id: ObjectId {
    every referrer: Referrer {
      told =
        start.links.of(owner)[..count].count_of(Link { referrer, target: id, is_supporting: false })
      @listings.copies(id, referrer)
        == start.listings.copies(id, referrer) + if start.ids.has_old(id) { told } else { 0 }
    }
  }
}

internal proof fn View.told_of_slot(self, before: View, start: View, owner: ObjectId, slot: Int) {
  require start.is_valid(), start.keeps_ages_apart(), start.ids.has_young(owner)
  require before.has_told_of_slots(start, owner, slot), slot < start.links.of(owner).size

  spec link = start.links.of(owner)[slot]

  require @listings.has_gained(
    before.listings,
    link.target,
    link.referrer,
    Int(start.ids.has_old(link.target)),
  )

  claim @has_told_of_slots(start, owner, slot + 1)

  prove not (link.is_supporting and start.ids.has_old(link.target))
}

// The old objects list the links of the first `count` young ones.
internal spec fn View.has_told(self, start: View, count: Int) -> Bool {
  every id: ObjectId {
    every referrer: Referrer {
      owner = start.links.owner(referrer)
      is_told =
        start.ids.has_old(id) and start.ids.has_young(owner) and start.ids.position(owner) < count
      @listings.copies(id, referrer)
        == start.listings.copies(id, referrer)
          + if is_told { start.links.copies(referrer, id, false) } else { 0 }
    }
  }
}

internal proof fn View.told_next(self, before: View, start: View, at: Int) {
  require start.is_valid(), 0 <= at < start.ids.young_count, before.has_told(start, at)

  spec owner = start.ids.young[at].id

  require before == View { ..start, listings: before.listings }
  require @has_told_of_slots(before, owner, start.links.of(owner).size)

  claim @has_told(start, at + 1)
}

internal proof fn View.promoted(self, told: View, start: View) {
  require start.is_valid(), start.is_forest(), told.has_told(start, start.ids.young_count)
  require self == View { ..start, ids: @ids, listings: told.listings }
  require every id: ObjectId { @has(id) == start.has(id) and not @ids.has_young(id) }
  claim @is_forest()
}

internal proof fn View.keeps_ages(self, earlier: View) {
  require earlier.keeps_ages_apart(), self == View { ..earlier, listings: @listings }
  claim @keeps_ages_apart()
}
