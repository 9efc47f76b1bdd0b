// Climbs from an object's referrers toward a root, to find one that can rescue it. rescue.stet says
// what the floor is.

part of forest

// How far to climb from a referrer that a climb passes. It's enough for a cursor that's held by a
// new object or two.
const max_detour_length = 3

// Returns a link to an object from one that leads to a root, if `fuel` steps are enough to find it.
// The climb that finds it may change supports and ranks on its way.
fn Forest.climb_from_referrers(edit self, id: ObjectId, floor: Int, fuel: Int) -> Referrer? {
  spec view = (old self).view()
  proved require @is_searching() and view.has_floor(floor) and view.departures.is_empty()
  proved require view.is_cut_off(id)
  claim @is_searching() and @rearranged(old self) and @view().keeps_the_cut_off(view)
  claim if result is some(referrer) {
    @view().listed(id, referrer) > 0 and @view().is_anchored(view.links.owner(referrer))
  }

  claim terminates

  var ration = Ration { end: @work.steps + fuel }, position: Size = 0
  while ration.next_share(@work) is some(share) {
    decreases max(max_position - position, 0)
    invariant @is_searching() and @graph.relisted(old @graph, id, no_referrer, 0)

    referrer = @graph.next_referrer(id, edit position)
    proof @view().relisted(view)
    proof @kept_standing(old self)
    if referrer == no_referrer { break }
    if @try_climb_to_root(@graph.owner(referrer), floor, share) { return referrer }
  }

  none
}

// Returns true if it can show in about `fuel` steps that an object leads to a root. A descendant of
// an orphan never does, since the climb runs into that orphan. If it first meets an object with a
// root of its own, or another way to one, that object leaves its parent, and so is no longer a
// descendant.
fn Forest.try_climb_to_root(edit self, start: ObjectId, floor: Int, fuel: Int) -> Bool {
  spec view = (old self).view()
  proved require @is_searching() and view.has_floor(floor) and view.departures.is_empty()
  claim @is_searching() and @rearranged(old self) and @view().keeps_the_cut_off(view)
  claim if result { @view().is_anchored(start) } else { identical(@graph, old @graph) }

  end = @work.steps + fuel
  var id = start
  while @work.steps < end {
    decreases max(end - @work.steps, 0)
    invariant identical(@graph, old @graph) and view.climbs_through(start, id)

    @work.steps += 1
    object = @graph.object(id)
    proof @graph.describes(id)
    if object.support == no_referrer {
      proof if object.roots > 0 { view.anchors_path(view, start, id) }
      return object.roots > 0
    }

    if object.rank < floor {
      proof view.anchors_below(floor, id)
      proof view.anchors_path(view, start, id)
      return true
    }

    if object.roots > 0 {
      @leave_parent(id)
      proof @kept_standing(old self)
      proof @view().anchors_path(view, start, id)
      return true
    }

    left = end - @work.steps
    if left > fuel_kept_from_detours(fuel) and @try_detour(id, floor, left) {
      proof @view().anchors_path(view, start, id)
      return true
    }

    proof view.climbs_on(start, id)
    id = @parent(id)
  }

  false
}

// Tries to move an object from its parent to a recent referrer that's close to a root. When a
// cursor steps back round a ring, its new item is at the very bottom of the orphan's subtree, and
// without this, the whole ring would be loosened to get there.
fn Forest.try_detour(edit self, id: ObjectId, floor: Int, fuel: Int) -> Bool {
  spec view = (old self).view()
  proved require @is_searching() and view.has_floor(floor) and view.departures.is_empty()
  proved require view.support(id) != no_referrer
  claim @is_searching() and @rearranged(old self) and @view().keeps_the_cut_off(view)
  claim every other: ObjectId { other == id or @view().support(other) == view.support(other) }
  claim if result { @view().is_anchored(id) } else { identical(@graph, old @graph) }
  claim result or @work.steps >= old @work.steps

  referrer = @referrer_near_root(id, floor) else return false
  owner = @graph.owner(referrer)
  room = @make_room(owner, @graph.object(id).rank, 0, fuel)
  if room is none { return false }
  proof @made_room(old self)

  // If the referrer is beneath the object, both were lowered, and both already lead to a root.
  if @graph.object(owner).rank < @graph.object(id).rank { @change_parent(id, referrer) }
  true
}

// Returns a recent link to an object from one that a very short climb shows to lead to a root.
inline fn Forest.referrer_near_root(edit self, id: ObjectId, floor: Int) -> Referrer? {
  spec view = (old self).view()
  proved require @is_forest() and view.has_floor(floor) and view.departures.is_empty()
  claim if result is some(referrer) {
    view.listed(id, referrer) > 0 and view.is_anchored(view.links.owner(referrer))
  }

  claim @work.steps >= old @work.steps

  proof @graph.describes_referrers(id)
  for at in 0..recent_count {
    referrer = @graph.object(id).recent[at]
    if referrer == no_referrer { break }
    if @is_near_root(@graph.owner(referrer), floor) { return referrer }
  }

  none
}

inline fn Forest.is_near_root(edit self, start: ObjectId, floor: Int) -> Bool {
  spec view = (old self).view()
  proved require @is_forest() and view.has_floor(floor)
  claim if result { view.is_anchored(start) }
  claim @work.steps >= old @work.steps

  var id = start
  for _ in 0..max_detour_length {
    // `id` is above `start`, so if it leads to a root, so does `start`.
    invariant view.climbs_through(start, id)

    @work.steps += 1
    object = @graph.object(id)
    if object.support == no_referrer {
      proof if object.roots > 0 { view.anchors_path(view, start, id) }
      return object.roots > 0
    }

    if object.rank < floor {
      proof view.anchors_below(floor, id)
      return true
    }

    proof view.climbs_on(start, id)
    id = @parent(id)
  }

  false
}

inline fn Forest.change_parent(edit self, id: ObjectId, referrer: Referrer) {
  spec view = (old self).view()
  spec owner = view.links.owner(referrer)
  proved require @is_searching() and view.support(id) != no_referrer
  proved require view.listed(id, referrer) > 0
  proved require view.is_anchored(owner) and view.rank(owner) < view.rank(id)
  claim @is_searching() and @rearranged(old self) and @view().keeps_the_cut_off(view)
  claim every other: ObjectId { other == id or @view().support(other) == view.support(other) }
  claim @view().is_anchored(id)

  @leave_parent(id)
  @adopt(id, referrer)
  proof @view().all_stay_anchored(view)
  proof @view().goes_on_tracking(view, @orphans())
}
