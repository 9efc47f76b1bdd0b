// Finds an adopter for an orphan in a few steps, as most repairs can.

part of forest

// Offers an orphan to its recent referrers, and returns true if one adopts it. Those that rank
// below it can't be its descendants. It doesn't ask the older ones, or an object that thousands
// share could ask them all each time that its parent died.
inline fn Forest.is_adopted(edit self, id: ObjectId) -> Bool {
  rank = @graph.object(id).rank
  for at in 0..recent_count {
    referrer = @graph.object(id).recent[at]
    if referrer == no_referrer { break }
    @work.steps += 1
    owner = @graph.owner(referrer)

    // The latest link is often the one that an edit means to keep the object by. Once something is
    // loose, it's more likely to be garbage.
    if @graph.object(owner).rank < rank or (at == 0 and @loosened == 0 and @reorders(owner, id)) {
      @graph.support(id, referrer)
      return true
    }
  }

  false
}

// Tries to rank a referrer below an orphan, by changing the rank of just one of them. The ranks
// stay in order, so this can't succeed while the referrer is beneath the orphan.
fn Forest.reorders(edit self, owner: ObjectId, orphan: ObjectId) -> Bool {
  if owner == orphan { return false }
  @work.steps += 1
  @lowers(owner, @graph.object(orphan).rank) or @raises(orphan, @graph.object(owner).rank)
}

// Tries to rank an object between its parent and `ceiling`. One with a root can leave its parent.
inline fn Forest.lowers(edit self, id: ObjectId, ceiling: Int) -> Bool {
  parent = @parent(id)
  if parent != nobody {
    floor = @graph.object(parent).rank
    if ceiling - floor >= 2 {
      // It stays near its parent, since its own children may have to adopt next.
      @graph.object(id).rank = floor + min((ceiling - floor) / 2, @spacing)
      return true
    }

    if @graph.object(id).roots == 0 { return false }
    @graph.drop_support(id)
  }

  // A small step leaves it above the object that it's being inserted after.
  @set_rank(id, ceiling - 1 - @spacing / 256)
  true
}

// Tries to rank an orphan between `floor` and its children.
inline fn Forest.raises(edit self, id: ObjectId, floor: Int) -> Bool {
  object = @graph.object(id)
  if object.width is :wide { return false }
  var room = 2 * @spacing, slots = object.supporting
  while slots != 0 {
    room = min(room, @graph.object(object.targets[slots.trailing_zeros()]).rank - floor)
    slots &= slots - 1
  }

  if room >= 2 { @set_rank(id, floor + room / 2) }
  room >= 2
}
