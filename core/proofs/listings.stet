// How each object's referrers are shared among its own record, its bag, and the waiting changes.

part of graph

pub spec type Listings {
  recents: List<[Referrer; recent_count]>,
  bag_ids: List<BagId>,
  bags: Bags,
  changes: List<BagChange>,
}

spec fn Graph.listings(self) -> Listings {
  Listings {
    recents: @cells.map(cell => object_in(cell).recent),
    bag_ids: @cells.map(cell => object_in(cell).older),
    bags: @bags,
    changes: @bag_changes,
  }
}

internal spec fn Listings.recent(self, id: ObjectId) -> [Referrer; recent_count] {
  @recents.get(Int(id)) else [no_referrer; recent_count]
}

internal spec fn Listings.bag(self, id: ObjectId) -> BagId { @bag_ids.get(Int(id)) else empty_bag }

spec fn Listings.recent_copies(self, id: ObjectId, referrer: Referrer) -> Int {
  recent = @recent(id)
  if referrer == no_referrer { return 0 }
  Int(recent[0] == referrer)
    + Int(recent[1] == referrer)
    + Int(recent[2] == referrer)
    + Int(recent[3] == referrer)
}

spec fn net_change(changes: [BagChange], target: ObjectId, referrer: Referrer) -> Int {
  changes.count_of(BagChange { target, referrer, is_added: true })
    - changes.count_of(BagChange { target, referrer, is_added: false })
}

spec fn Listings.bagged_copies(self, id: ObjectId, referrer: Referrer) -> Int {
  @bags.copies(@bag(id), u32(referrer))
}

spec fn Listings.older_copies(self, id: ObjectId, referrer: Referrer) -> Int {
  @bagged_copies(id, referrer) + net_change(@changes, id, referrer)
}

internal spec fn Listings.copies(self, id: ObjectId, referrer: Referrer) -> Int {
  opaque
  @recent_copies(id, referrer) + @older_copies(id, referrer)
}

// Whether `next_referrer` has yet to return a referrer, from this position on.
internal spec fn Listings.is_unread(self, id: ObjectId, referrer: Referrer, position: Int) -> Bool {
  opaque
  if position > recent_count {
    return @changes.is_empty()
      and @bagged_copies(id, referrer) > 0
      and @bags.index_of(@bag(id), u32(referrer)) >= position - recent_count
  }

  @older_copies(id, referrer) > 0
    or (referrer != no_referrer
      and any at in max(position, 0)..recent_count { @recent(id)[at] == referrer })
}

// Every bag belongs to exactly one object, so none is shared and none is lost.
spec fn Listings.owns_its_bags(self) -> Bool {
  opaque
  @bags.is_valid()
    and (every id: ObjectId { @bag(id) == empty_bag or @bags.holds(@bag(id)) })
    and (every bag: BagId {
      if @bags.holds(bag) {
        bag != empty_bag and any id: ObjectId { @bag(id) == bag }
      }
    })
    and every id: ObjectId {
      every other: ObjectId {
        id == other or @bag(id) == empty_bag or @bag(id) != @bag(other)
      }
    }
}

// The recent referrers have no gaps between them.
spec fn is_packed(recent: [Referrer; recent_count]) -> Bool {
  (recent[0] != no_referrer or recent[1] == no_referrer)
    and (recent[1] != no_referrer or recent[2] == no_referrer)
    and (recent[2] != no_referrer or recent[3] == no_referrer)
}

spec fn Listings.is_valid(self) -> Bool {
  opaque
  @owns_its_bags()
    and (every id: ObjectId { is_packed(@recent(id)) })
    and (every change in @changes {
      @bag(change.target) != empty_bag and change.referrer != no_referrer
    })
    and every id: ObjectId {
      every referrer: Referrer { @older_copies(id, referrer) >= 0 }
    }
}

// One object's older referrers have gained `delta` copies of one, and all else is listed as it was.
spec fn Listings.has_changed_older(
  self,
  earlier: Listings,
  target: ObjectId,
  changed: Referrer,
  delta: Int,
) -> Bool {
  @recents == earlier.recents and every id: ObjectId {
    every referrer: Referrer {
      @older_copies(id, referrer)
        == earlier.older_copies(id, referrer)
          + if id == target and referrer == changed { delta } else { 0 }
    }
  }
}

// An object has gained `delta` copies of a referrer, and nothing else has changed.
internal spec fn Listings.has_gained(
  self,
  earlier: Listings,
  target: ObjectId,
  changed: Referrer,
  delta: Int,
) -> Bool {
  every id: ObjectId {
    every referrer: Referrer {
      @copies(id, referrer)
        == earlier.copies(id, referrer)
          + if id == target and referrer == changed { delta } else { 0 }
    }
  }
}

internal spec fn Graph.relisted(
  self,
  earlier: Graph<T>,
  target: ObjectId,
  changed: Referrer,
  delta: Int,
) -> Bool {
  @only_relisted(earlier)
    and @view().departures == earlier.view().departures
    and @view().listings.has_gained(earlier.view().listings, target, changed, delta)
}

proof fn Listings.has_no_null_referrer(self, id: ObjectId) {
  require @is_valid()
  claim @copies(id, no_referrer) == 0
}

proof fn Listings.has_new_recents(self, earlier: Listings, id: ObjectId) {
  require earlier.is_valid(), is_packed(@recent(id))
  require self == Listings { ..earlier, recents: with_at(earlier.recents, id, @recent(id)) }
  claim @is_valid()
    and every other: ObjectId { other == id or @recent(other) == earlier.recent(other) }
}

proof fn Listings.has_new_bag(self, earlier: Listings, id: ObjectId) {
  require earlier.owns_its_bags(), @bags.is_valid(), Int(id) < earlier.bag_ids.size
  require @bag_ids == with_at(earlier.bag_ids, id, @bag(id))
  require @bags.only_changed(earlier.bags, earlier.bag(id), @bag(id))
  claim @owns_its_bags()
  claim every other: ObjectId { other == id or @bag(other) == earlier.bag(other) }
  claim every other: ObjectId {
    every referrer: Referrer {
      other == id or @bagged_copies(other, referrer) == earlier.bagged_copies(other, referrer)
    }
  }

  prove every other: ObjectId { other == id or @bag(other) == earlier.bag(other) }
}

// What an object's own record says about its referrers.
internal proof fn Graph.describes_referrers(self, id: ObjectId) {
  require @is_valid()

  spec (object, listings) = (@object_at(id), @view().listings)
  claim listings.copies(id, no_referrer) == 0
  claim every referrer in object.recent {
    referrer == no_referrer or listings.copies(id, referrer) > 0
  }

  claim if object.recent[0] == no_referrer and object.older == empty_bag {
    every referrer: Referrer { listings.copies(id, referrer) == 0 }
  }

  claim every referrer: Referrer {
    if listings.copies(id, referrer) > 0 { listings.is_unread(id, referrer, 0) }
  }

  listings.has_no_null_referrer(id)
}

spec fn Listings.without(self, id: ObjectId) -> Listings {
  Listings {
    ..self,
    recents: with_at(@recents, id, [no_referrer; recent_count]),
    bag_ids: with_at(@bag_ids, id, empty_bag),
  }
}

// One object lists nothing, and the others list what they did.
internal spec fn Listings.keeps_others(self, earlier: Listings, blank: ObjectId) -> Bool {
  every id: ObjectId {
    every referrer: Referrer {
      @copies(id, referrer) == if id == blank { 0 } else { earlier.copies(id, referrer) }
    }
  }
}

proof fn Listings.dropped(self, earlier: Listings, id: ObjectId) {
  require earlier.is_valid(), Int(id) < earlier.bag_ids.size
  require self == Listings { ..earlier.without(id), bags: @bags }
  require if earlier.bag(id) == empty_bag {
    @bags == earlier.bags
  } else {
    earlier.changes.is_empty()
      and @bags.is_valid()
      and @bags.only_changed(earlier.bags, earlier.bag(id), empty_bag)
  }

  claim @is_valid() and @keeps_others(earlier, id)

  @has_new_bag(earlier, id)
  prove every other: ObjectId { other == id or @recent(other) == earlier.recent(other) }
}

// A referrer has joined an object's recent ones, and any that this pushed out has joined its bag.
proof fn Listings.has_pushed(
  self,
  shifted: Listings,
  start: Listings,
  id: ObjectId,
  referrer: Referrer,
) {
  spec was = start.recent(id)

  require referrer != no_referrer, shifted == Listings { ..start, recents: shifted.recents }
  require shifted.recent(id) == [referrer, was[0], was[1], was[2]]
  require every other: ObjectId { other == id or shifted.recent(other) == start.recent(other) }
  require @has_changed_older(shifted, id, was[3], Int(was[3] != no_referrer))

  claim @has_gained(start, id, referrer, 1)
}
