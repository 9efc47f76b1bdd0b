// Why the forest is whole again once loose objects have been reattached.

part of view

// Loose objects are being attached beneath `base`, at ranks that are `gap` apart. Every orphan
// ranks above `limit`.
pub spec data Reattachment { start: View, base: ObjectId, gap: Int, limit: Int }

// Some loose objects and orphans have been given supports, and those all lead up to `base`.
internal spec fn View.has_reattached(self, start: View, base: ObjectId) -> Bool {
  every id: ObjectId {
    (if start.is_loose(id) and not @is_loose(id) {
      @support(id) != no_referrer
    } else {
      @rank(id) == start.rank(id)
    })
      and if @support(id) != start.support(id) {
        start.is_cut_off(id) and (@parent(id) == base or @has_joined(start, @parent(id)))
      } else {
        true
      }
  }
}

internal spec fn View.has_joined(self, start: View, id: ObjectId) -> Bool {
  start.is_loose(id) and not @is_loose(id)
}

// If an object is loose, only loose objects link to it.
internal spec fn View.is_sealed(self, id: ObjectId) -> Bool {
  opaque

  claim if not @is_loose(id) { result }

  not @is_loose(id) or every referrer: Referrer {
    if @links.copies(referrer, id, false) > 0 { @is_loose(@links.owner(referrer)) }
  }
}

internal spec fn View.keeps_loose_apart(self, start: View) -> Bool {
  every id: ObjectId {
    if start.is_sealed(id) { @is_sealed(id) }
  }
}

internal proof fn View.stays_sealed(self, earlier: View) {
  require @ranks == earlier.ranks, @links == earlier.links
  claim @keeps_loose_apart(earlier)
}

internal proof fn View.lists_links_to_loose(self, id: ObjectId) {
  require @is_valid(), @is_forest(), @is_of_one_age(), @is_loose(id)
  claim every referrer: Referrer { @listed(id, referrer) == @links.copies(referrer, id, false) }
}

// What `reattach_target` does.
internal spec fn View.reattached_slot(
  self,
  before: View,
  owner: ObjectId,
  slot: Int,
  gap: Int,
) -> Bool {
  require 0 <= slot < before.links.of(owner).size

  Link { referrer, target, is_supporting } = before.links.of(owner)[slot]
  will_support = before.is_loose(target) or (is_supporting and before.is_cut_off(target))
  @links == before.links.with_link(owner, slot, target, will_support)
    and @supports
      == (if will_support { with_at(before.supports, target, referrer) } else { before.supports })
    and @listings.has_gained(
      before.listings,
      target,
      referrer,
      Int(is_supporting) - Int(will_support),
    )
    and if before.is_loose(target) {
      @ranks == with_at(before.ranks, target, before.rank(owner) + gap)
        and before.rank(owner) + gap < loose_rank
    } else {
      @ranks == before.ranks
    }
}

// The flags of the waiting objects don't count yet, and nor do those of `current` from `slot` on.
internal spec fn View.flags_supports_so_far(
  self,
  waiting: [ObjectId],
  current: ObjectId,
  slot: Int,
) -> Bool {
  opaque
  0 <= slot <= @links.of(current).size and every id: ObjectId {
    every referrer: Referrer {
      owner = @links.owner(referrer)
      flags = if @is_loose(owner) or waiting.count_of(owner) > 0 {
        0
      } else if owner == current {
        @links.of(current)[..slot].count_of(Link { referrer, target: id, is_supporting: true })
      } else {
        @links.copies(referrer, id, true)
      }

      referrer == no_referrer or Int(@support(id) == referrer) == flags
    }
  }
}

// An object that has joined has no loose targets once its turn is over, and no other has gained
// one.
internal spec fn View.follows_links(
  self,
  start: View,
  waiting: [ObjectId],
  current: ObjectId,
  slot: Int,
) -> Bool {
  opaque
  (every id: ObjectId {
    every at in 0..@links.of(id).size {
      if @has_joined(start, id) and waiting.count_of(id) == 0 and (id != current or at < slot) {
        not @is_loose(@links.of(id)[at].target)
      }
    }
  })
    and every id: ObjectId {
      every referrer: Referrer {
        if not start.is_loose(@links.owner(referrer)) {
          @links.copies(referrer, id, false) <= start.links.copies(referrer, id, false)
        }
      }
    }
}

// Each object that has joined leaves room beneath it for all that are still loose.
internal spec fn View.leaves_room(self, plan: Reattachment) -> Bool {
  opaque
  plan.gap >= 1
    and (every id: ObjectId {
      if plan.start.is_orphan(id) { plan.start.rank(id) > plan.limit }
    })
    and every id: ObjectId {
      if @has_joined(plan.start, id) { @rank(id) + @loose_count() * plan.gap <= plan.limit }
    }
}

internal spec fn View.is_reattaching(
  self,
  plan: Reattachment,
  waiting: [ObjectId],
  current: ObjectId,
  slot: Int,
) -> Bool {
  opaque

  claim if result {
    @is_linked() and @has_loose_of_one_age() and not @is_loose(current)
  }

  @is_linked()
    and @is_ordered()
    and @has_loose_of_one_age()
    and @has_reattached(plan.start, plan.base)
    and @flags_supports_so_far(waiting, current, slot)
    and @follows_links(plan.start, waiting, current, slot)
    and @leaves_room(plan)
    and not @is_loose(current)
    and (current == nobody or @has_joined(plan.start, current))
    and every id: ObjectId {
      waiting.count_of(id) <= Int(@has_joined(plan.start, id) and id != current)
    }
}

internal proof fn View.starts_reattaching(
  self,
  start: View,
  first: ObjectId,
  referrer: Referrer,
  gap: Int,
  limit: Int,
) {
  spec base = start.links.owner(referrer)

  require start.is_valid(),
    start.is_forest(),
    start.is_of_one_age(),
    start.is_loose(first),
    not start.is_loose(base)
  require start.listed(first, referrer) > 0,
    gap >= 1,
    limit == start.rank(base) + start.loose_count() * gap
  require every id: ObjectId {
    if start.is_orphan(id) { start.rank(id) > limit }
  }

  require @ids == start.ids, @roots == start.roots, @departures == start.departures
  require @ranks == with_at(start.ranks, first, start.rank(base) + gap),
    start.rank(base) + gap < loose_rank
  require @supports == with_at(start.supports, first, referrer)
  require @links.has_flipped(start.links, first, referrer, true),
    @listings.has_gained(start.listings, first, referrer, -1)

  claim @is_reattaching(Reattachment { start, base, gap, limit }, [first], nobody, 0)
  claim @loose_count() == start.loose_count() - 1

  start.finds_listed(first, referrer)
  @flipped(start, first, referrer, true)
  prove start.is_cut_off(first)
  prove every other: Referrer { @links.owner(other) == start.links.owner(other) }
  prove every id: ObjectId {
    id == first or (@rank(id) == start.rank(id) and @support(id) == start.support(id))
  }

  prove every id: ObjectId { [first].count_of(id) == Int(id == first) }
  prove @loose_count() == start.loose_count() - 1
  prove @is_ordered()
  prove @has_reattached(start, base)
  prove @flags_supports_so_far([first], nobody, 0)
  prove @follows_links(start, [first], nobody, 0)
}

internal proof fn View.takes_waiting(self, plan: Reattachment, waiting: [ObjectId]) {
  require @is_valid(), @is_reattaching(plan, waiting, nobody, 0), waiting.size > 0
  claim @is_reattaching(plan, waiting[1..], waiting[0], 0)

  prove every id: ObjectId {
    waiting[1..].count_of(id) == waiting.count_of(id) - Int(id == waiting[0])
  }
}

internal proof fn View.finishes_object(
  self,
  plan: Reattachment,
  waiting: [ObjectId],
  current: ObjectId,
) {
  require @is_valid(), @is_reattaching(plan, waiting, current, @links.of(current).size)
  claim @is_reattaching(plan, waiting, nobody, 0)
}

internal proof fn View.finishes_reattaching(self, plan: Reattachment, waiting: [ObjectId]) {
  require @is_valid(), @is_reattaching(plan, waiting, nobody, 0), waiting.is_empty()
  require @links.wide_owners == plan.start.links.wide_owners
  claim @is_forest() and @has_reattached(plan.start, plan.base) and @keeps_loose_apart(plan.start)
}

internal proof fn View.goes_on_reattaching(
  self,
  before: View,
  plan: Reattachment,
  waited: [ObjectId],
  waiting: [ObjectId],
  owner: ObjectId,
  slot: Int,
) {
  require before.is_valid(),
    before.is_reattaching(plan, waited, owner, slot),
    0 <= slot < before.links.of(owner).size
  require @reattached_slot(before, owner, slot, plan.gap),
    before.roots == plan.start.roots,
    before.ids == plan.start.ids
  require @ids == before.ids, @roots == before.roots, @departures == before.departures

  spec link = before.links.of(owner)[slot]

  require waiting == if before.is_loose(link.target) { waited + [link.target] } else { waited }

  claim @is_reattaching(plan, waiting, owner, slot + 1)
    and @links.of(owner).size == before.links.of(owner).size
  claim @loose_count() == before.loose_count() - Int(before.is_loose(link.target))
  claim every id: ObjectId {
    if @is_loose(id) { before.is_loose(id) }
  }

  joins = before.is_loose(link.target)
  will_support = joins or (link.is_supporting and before.is_cut_off(link.target))
  before.knows_slot(owner, slot)
  before.links.swaps(owner, slot, link.target, will_support)
  prove if will_support { before.is_cut_off(link.target) and link.target != owner }
  prove every other: Referrer { @links.owner(other) == before.links.owner(other) }
  prove every id: ObjectId {
    @rank(id)
      == if joins and id == link.target { before.rank(owner) + plan.gap } else { before.rank(id) }
  }

  prove every id: ObjectId {
    @support(id)
      == if will_support and id == link.target { link.referrer } else { before.support(id) }
  }

  prove every id: ObjectId {
    waiting.count_of(id) == waited.count_of(id) + Int(joins and id == link.target)
  }

  prove @loose_count() == before.loose_count() - Int(joins)
  if will_support == link.is_supporting {
    @stays_linked(before)
  } else {
    @flipped(before, link.target, link.referrer, will_support)
  }

  prove before.has_joined(plan.start, owner) and waited.count_of(owner) == 0
  prove before.loose_count() * plan.gap >= 0
    and @loose_count() * plan.gap == before.loose_count() * plan.gap - Int(joins) * plan.gap
  prove @leaves_room(plan)
  prove if will_support { @rank(owner) < @rank(link.target) < loose_rank }
  prove @is_ordered()
  prove @has_reattached(plan.start, plan.base)
  prove @links.of(owner)[..slot + 1]
    == before.links.of(owner)[..slot] + [Link { ..link, is_supporting: will_support }]
  prove @flags_supports_so_far(waiting, owner, slot + 1)
  prove @follows_links(plan.start, waiting, owner, slot + 1)
}

// What has been reattached beneath an object that leads to a root does so too.
internal proof fn View.anchors_reattached(self, start: View, base: ObjectId, id: ObjectId) {
  require @is_valid(),
    @is_ordered(),
    start.is_ordered(),
    @has_reattached(start, base),
    @is_anchored(base)
  require @support(id) != start.support(id)
  decreases @rank(id) - Int.min_value()
  claim @is_anchored(id)

  if @parent(id) != base { @anchors_reattached(start, base, @parent(id)) }
}
