// Remembers the latest links to each object that has a crowd of referrers.
//
// A large bag is in no order. If a container's items all link back to it, finding its new holder
// there would mean asking half of them. Arrivals are only hints. They may leave out any link, and
// keep one that's gone, so each is checked before it's used.

part of graph

// A bag with fewer referrers is quick to read in full, and its object has no entry in `arrivals`.
const crowd_size = 16

// Called just before an object's bag, which has `count` referrers, gains or loses one. The object
// is crowded while its bag has at least `crowd_size`.
inline fn Graph.update_crowding(edit self, change: BagChange, count: Int) {
  if change.is_added and count == crowd_size - 1 { @arrivals[change.target] = [] }
  if not change.is_added and count == crowd_size { @end_crowding(change.target) }
}

inline fn Graph.end_crowding(edit self, id: ObjectId) { @arrivals.swap_remove(id) }

// By the time that a link is forgotten, enough others have been made to pay for reading the bag.
fn Graph.note_arrival(edit self, target: ObjectId, referrer: Referrer) {
  claim identical(self, Graph { ..old self, arrivals: @arrivals })

  count = @bags.count(@object(target).older) / 2
  remember(edit @arrivals.get_or_insert(target, []), referrer, count)
}

// This doesn't read the bag, which is seldom in the cache.
internal inline fn Graph.is_crowded(self, id: ObjectId) -> Bool {
  @object(id).older != empty_bag and @arrivals.has(id)
}

// The latest has an age of 0.
internal fn Graph.arrival(self, id: ObjectId, age: Size) -> Referrer? {
  referrers = try @arrivals.get(id)
  try referrers.get(referrers.size - 1 - age)
}

// Forgets the latest arrivals if they're no longer spare links, so that holders who leave newest
// first aren't asked again and again.
internal fn Graph.trim_arrivals(edit self, id: ObjectId) {
  proved require @is_valid()
  claim @became(old self, (old self).view())
  claim terminates

  for _ in 0..(@arrivals.get(id)?.size else 0) {
    invariant @became(old self, (old self).view())

    if @arrival(id, 0) is some(latest) and @has_spare_link(latest, id) { break }
    if edit @arrivals.get(id) is some(referrers) { _ = referrers.pop() }
  }
}

// Says whether a referrer, which may be out of date, names a link that isn't a supporting one.
internal fn Graph.has_spare_link(self, referrer: Referrer, target: ObjectId) -> Bool {
  proved require @is_valid()
  claim if result { @view().links.copies(referrer, target, false) > 0 }

  owner = @owner(referrer)
  if @cells.get(Int(owner)) is not some(:occupied(object, _)) { return false }
  spare = Link { referrer, target, is_supporting: false }
  if object.width is :wide {
    slot = referrer.wide_position() - object.first_wide_slot()
    return 0 <= slot < object.slot_count() and @link(owner, slot) == spare
  }

  for slot in 0..object.slot_count() {
    if @link(owner, slot) == spare { return true }
  }

  false
}
