// How each object's referrers are shared among its own record, its bag, and the waiting changes.

part of graph

pub spec type Listings {
  recents: List<[Referrer; recent_count]>,
  bag_ids: List<BagId>,
  bags: Bags,
  changes: List<BagChange>,
}

spec fn Graph.listings(self) -> Listings {
  Listings {
    recents: @cells.map(cell => object_in(cell).recent),
    bag_ids: @cells.map(cell => object_in(cell).older),
    bags: @bags,
    changes: @bag_changes,
  }
}

pub spec fn Listings.recent(self, id: ObjectId) -> [Referrer; recent_count] {
  @recents.get(Int(id)) else [no_referrer; recent_count]
}

pub spec fn Listings.bag(self, id: ObjectId) -> BagId { @bag_ids.get(Int(id)) else empty_bag }

spec fn Listings.recent_copies(self, id: ObjectId, referrer: Referrer) -> Int {
  recent = @recent(id)
  if referrer == no_referrer { return 0 }
  Int(recent[0] == referrer)
    + Int(recent[1] == referrer)
    + Int(recent[2] == referrer)
    + Int(recent[3] == referrer)
}

spec fn net_change(changes: [BagChange], target: ObjectId, referrer: Referrer) -> Int {
  changes.count_of(BagChange { target, referrer, is_added: true })
    - changes.count_of(BagChange { target, referrer, is_added: false })
}

spec fn Listings.bagged_copies(self, id: ObjectId, referrer: Referrer) -> Int {
  @bags.copies(@bag(id), u32(referrer))
}

spec fn Listings.older_copies(self, id: ObjectId, referrer: Referrer) -> Int {
  @bagged_copies(id, referrer) + net_change(@changes, id, referrer)
}

pub spec fn Listings.copies(self, id: ObjectId, referrer: Referrer) -> Int {
  opaque
  @recent_copies(id, referrer) + @older_copies(id, referrer)
}

// Whether `next_referrer` has yet to return a referrer, from this position on.
pub spec fn Listings.is_unread(self, id: ObjectId, referrer: Referrer, position: Int) -> Bool {
  opaque
  if position > recent_count {
    return @changes.is_empty()
      and @bagged_copies(id, referrer) > 0
      and @bags.index_of(@bag(id), u32(referrer)) >= position - recent_count
  }

  @older_copies(id, referrer) > 0
    or (referrer != no_referrer
      and any at in max(position, 0)..recent_count { @recent(id)[at] == referrer })
}

// Every bag belongs to exactly one object, so none is shared and none is lost.
spec fn Listings.owns_its_bags(self) -> Bool {
  opaque
  @bags.is_valid()
    and (every id: ObjectId { @bag(id) == empty_bag or @bags.holds(@bag(id)) })
    and (every bag: BagId {
      if @bags.holds(bag) {
        bag != empty_bag and any id: ObjectId { @bag(id) == bag }
      }
    })
    and every id: ObjectId {
      every other: ObjectId {
        id == other or @bag(id) == empty_bag or @bag(id) != @bag(other)
      }
    }
}

// The recent referrers have no gaps between them.
spec fn is_packed(recent: [Referrer; recent_count]) -> Bool {
  (recent[0] != no_referrer or recent[1] == no_referrer)
    and (recent[1] != no_referrer or recent[2] == no_referrer)
    and (recent[2] != no_referrer or recent[3] == no_referrer)
}

spec fn Listings.is_valid(self) -> Bool {
  opaque
  @owns_its_bags()
    and (every id: ObjectId { is_packed(@recent(id)) })
    and (every change in @changes {
      @bag(change.target) != empty_bag and change.referrer != no_referrer
    })
    and every id: ObjectId {
      every referrer: Referrer { @older_copies(id, referrer) >= 0 }
    }
}
