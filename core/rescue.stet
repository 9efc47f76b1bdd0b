// Looks for adopters that rank too high to be trusted, by climbing from them toward a root.
//
// Loosening costs as much as the subtree beneath the cut, and climbing costs as much as the path
// above the adopter. Either may be huge while the other is tiny, so a repair does them in turns.
//
// A turn offers each suspect to its latest referrers if it has a crowd (arrivals.stet), and then to
// any of them (climbing.stet). It ends by looking beneath the loose objects, along leads
// (leads.stet) and at their lost children. fuel.stet shares the turn's steps among all of those.
//
// The lowest rank among the orphans is called the floor. Everything beneath an orphan ranks above
// the floor, so an object that has a parent and ranks below the floor is sure to lead to a root.

part of forest

// Spends about `fuel` steps on the suspects that are still cut off, and then some beneath them.
fn Forest.rescue(edit self, fuel: Int) {
  proved require @is_searching() and @view().departures.is_empty()
  claim @is_searching() and @rearranged(old self)
  claim terminates

  @suspects.remove_range(@loosened, @first_orphan)
  @first_orphan = @loosened
  var floor: Int = @top_rank
  for at, id in @suspects[@first_orphan..] {
    invariant floor < loose_rank
    invariant every seen in @orphans()[..at] {
      if @view().is_cut_off(seen) { floor <= @view().rank(seen) }
    }

    if @is_cut_off(id) { floor = min(floor, @graph.object(id).rank) }
  }

  var ration = Ration { end: @work.steps + fuel }
  for at in 0..@suspects.size {
    invariant @is_rescuing(floor) and @rearranged(old self)

    id = @suspects[at]
    if not @is_cut_off(id) { continue }
    share = ration.next_share(@work) else break
    if @graph.is_crowded(id) and @try_arrivals(id, floor, fuel_for_arrivals(share)) { continue }
    referrer = @climb_from_referrers(id, floor, ration.share_end - @work.steps) else continue
    @rescue_by(id, referrer, floor, share)
  }

  @rescue_from_below(floor, fuel)
}

// Offers an object to its latest referrers, and returns true if one of them leads to a root.
fn Forest.try_arrivals(edit self, id: ObjectId, floor: Int, fuel: Int) -> Bool {
  proved require @is_rescuing(floor) and @view().is_cut_off(id)
  claim @is_rescuing(floor) and @rearranged(old self) and (result or @view().is_cut_off(id))

  @graph.trim_arrivals(id)
  var ration = Ration { end: @work.steps + fuel }
  for age in 0..fuel {
    share = ration.next_share(@work) else break
    referrer = @graph.arrival(id, age) else break
    if @try_referrer(id, referrer, floor, share) { return true }
  }

  false
}

// Offers an object to a referrer, which may be out of date. Returns true if the link is there, and
// its owner leads to a root.
fn Forest.try_referrer(edit self, id: ObjectId, referrer: Referrer, floor: Int, fuel: Int) -> Bool {
  proved require @is_rescuing(floor) and @view().is_cut_off(id)
  claim @is_rescuing(floor) and @rearranged(old self) and (result or identical(@graph, old @graph))

  @work.steps += 1
  if not @graph.has_spare_link(referrer, id) { return false }
  prove @view().listed(id, referrer) > 0
  if not @try_climb_to_root(@graph.owner(referrer), floor, fuel) { return false }
  @rescue_by(id, referrer, floor, fuel)
  true
}

// The object stays cut off if making room among the ranks would take more than `fuel`.
fn Forest.rescue_by(edit self, id: ObjectId, referrer: Referrer, floor: Int, fuel: Int) {
  spec view = (old self).view()
  proved require @is_rescuing(floor) and view.is_cut_off(id)
  proved require view.listed(id, referrer) > 0 and view.is_anchored(view.links.owner(referrer))
  claim @is_rescuing(floor) and @rearranged(old self)

  if @is_loose(id) {
    @rescue_loose(id, referrer, floor, fuel)
  } else {
    @rescue_orphan(id, referrer, fuel)
  }
}

inline fn Forest.rescue_loose(edit self, id: ObjectId, referrer: Referrer, floor: Int, fuel: Int) {
  spec view = (old self).view()
  proved require @is_searching() and view.has_floor(floor) and view.is_loose(id)
  proved require view.listed(id, referrer) > 0 and view.is_anchored(view.links.owner(referrer))
  claim @is_searching() and @rearranged(old self) and @view().has_floor(floor)

  // There's no telling how many loose objects will follow this one, so there's room for all.
  owner = @graph.owner(referrer)
  room = @make_room(owner, floor, @loose_count, fuel)
  proof @made_room(old self)
  gap = room else return
  spec before = @view()
  @reattach(id, referrer, gap)
  proof @view().tracks_after_reattaching(before, owner, @orphans(), floor)
}

inline fn Forest.rescue_orphan(edit self, id: ObjectId, referrer: Referrer, fuel: Int) {
  spec view = (old self).view()
  proved require @is_searching() and view.is_orphan(id)
  proved require view.listed(id, referrer) > 0 and view.is_anchored(view.links.owner(referrer))
  claim @is_searching() and @rearranged(old self)
  claim every other: ObjectId {
    if @view().is_cut_off(other) {
      view.is_cut_off(other) and @view().rank(other) == view.rank(other)
    }
  }

  room = @make_room(@graph.owner(referrer), @graph.object(id).rank, 0, fuel)
  proof @made_room(old self)
  if room is none { return }
  spec before = @view()
  @adopt(id, referrer)
  proof @view().all_stay_anchored(before)
  proof @view().anchors_by_parent(id)
  proof @view().goes_on_tracking(before, @orphans())
}

// Ends a turn of rescuing, which had `fuel`, by looking for holds beneath the loose objects.
fn Forest.rescue_from_below(edit self, floor: Int, fuel: Int) {
  proved require @is_rescuing(floor)
  claim @is_rescuing(floor) and @rearranged(old self)

  if @loose_count == 0 { return }
  spared = @fuel_for_leads(fuel) else return
  @scan_leads(floor, spared)
  @rescue_by_lost_children(floor, spared)
  @trust_leads_if_settled()
}

// A loose object's child that has a root, or has found another parent, often links back to it. That
// link may be too old to find among a crowd of referrers, so this looks for it from the child.
fn Forest.rescue_by_lost_children(edit self, floor: Int, fuel: Int) {
  proved require @is_rescuing(floor)
  claim @is_rescuing(floor) and @rearranged(old self)

  var ration = Ration { end: @work.steps + fuel }
  for at in reverse max(@loosened - fuel, 0)..@loosened {
    invariant @is_rescuing(floor) and @rearranged(old self)

    id = @suspects[at]
    if not @graph.is_crowded(id) { continue }
    proof @kept_slots(old self)
    for slot in 0..@slot_count(id) {
      if not @is_loose(id) { break }
      share = ration.next_share(@work) else return
      @work.steps += 1
      proof @kept_slots(old self)
      link = @graph.link(id, slot)
      if link.is_supporting and not @is_cut_off(link.target) {
        @offer_links(link.target, floor, share)
      }
    }
  }
}

// Has an object that may lead to a root rescue the loose ones that it links to.
fn Forest.offer_links(edit self, owner: ObjectId, floor: Int, fuel: Int) {
  proved require @is_rescuing(floor)
  claim @is_rescuing(floor) and @rearranged(old self)

  end = @work.steps + fuel
  for slot in 0..@slot_count(owner) {
    invariant @is_rescuing(floor) and @rearranged(old self)

    if @work.steps >= end { break }
    @work.steps += 1
    proof @kept_slots(old self)
    link = @graph.link(owner, slot)
    if link.target != nobody and @is_loose(link.target) {
      _ = @try_referrer(link.target, link.referrer, floor, fuel)
    }
  }
}
