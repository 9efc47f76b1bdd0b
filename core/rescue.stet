// Looks for adopters that rank too high to be trusted, by climbing from them toward a root.
//
// Loosening costs as much as the subtree beneath the cut, and climbing costs as much as the path
// above the adopter. Either may be huge while the other is tiny, so a repair does them in turns.
//
// The lowest rank among the orphans is called the floor. Everything beneath an orphan ranks above
// the floor, so an object that has a parent and ranks below the floor is sure to lead to a root.

part of forest

// Spends up to `fuel` steps on the suspects that are still cut off. Each may use half of what's
// left, so that one hopeless case doesn't starve the others.
fn Forest.rescue(edit self, fuel: Int) {
  @suspects.remove_range(@loosened, @first_orphan)
  @first_orphan = @loosened
  var floor = @top_rank
  for id in @suspects[@first_orphan..] {
    if @is_cut_off(id) { floor = min(floor, @graph.object(id).rank) }
  }

  end = @work.steps + fuel
  for at in 0..@suspects.size {
    id = @suspects[at]
    share = (end - @work.steps) / 2
    if share <= 0 { break }
    if not @is_cut_off(id) { continue }
    referrer = @rooted_referrer(id, floor, share) else continue
    owner = @graph.owner(referrer)
    if @is_loose(id) {
      // There's no telling how many loose objects will follow this one, so there's room for all.
      if @make_room(owner, floor, @loose_count, share) is some(gap) { @reattach(id, referrer, gap) }
    } else if @make_room(owner, @graph.object(id).rank, 0, share) is not none {
      @graph.support(id, referrer)
    }
  }
}

// Returns a link to an object from one that leads to a root, if `fuel` steps are enough to find it.
fn Forest.rooted_referrer(edit self, id: ObjectId, floor: Int, fuel: Int) -> Referrer? {
  end = @work.steps + fuel
  var position: Size = 0
  while @work.steps < end {
    referrer = @graph.next_referrer(id, edit position)
    if referrer == no_referrer { break }
    if @climbs_to_root(@graph.owner(referrer), floor, (end - @work.steps).ceil_div(2)) {
      return referrer
    }
  }

  none
}

// Returns true if it can show within `fuel` steps that an object leads to a root. A descendant of
// an orphan never does, since the climb runs into that orphan. If it meets an object with a root of
// its own first, that object leaves its parent, and so is no longer a descendant.
fn Forest.climbs_to_root(edit self, start: ObjectId, floor: Int, fuel: Int) -> Bool {
  var id = start
  for _ in 0..fuel {
    @work.steps += 1
    object = @graph.object(id)
    if object.support == no_referrer { return object.roots > 0 }
    if object.rank < floor { return true }
    if object.roots > 0 {
      @graph.drop_support(id)
      return true
    }

    id = @parent(id)
  }

  false
}
