// Looks for adopters that rank too high to be trusted, by climbing from them toward a root.
//
// Loosening costs as much as the subtree beneath the cut, and climbing costs as much as the path
// above the adopter. Either may be huge while the other is tiny, so a repair does them in turns.

part of forest

// Spends up to `fuel` steps on the suspects that are still cut off. Each may use half of what's
// left, so that one hopeless case doesn't starve the others.
fn Forest.rescue(edit self, fuel: Int) {
  end = @work.steps + fuel
  for at in 0..@suspects.size {
    id = @suspects[at]
    if @graph.object(id).support is not :orphaned | :loose { continue }
    floor = @lowest_orphan()?.rank else return
    share = (end - @work.steps) / 2
    if share <= 0 { return }
    link = @rooted_referrer(id, floor, share) else continue
    owner = @graph.link(link).owner
    if @graph.object(id).support is :loose {
      // There's no telling how many loose objects will follow this one, so there's room for all.
      if @make_room(owner, floor, @loose_count, share) is some(gap) { @reattach(link, id, gap) }
    } else if @make_room(owner, @graph.object(id).rank, 0, share) is not none {
      @graph.object(id).support = :link(link)
    }
  }
}

// Returns a link to an object from one that leads to a root, if `fuel` steps are enough to find it.
fn Forest.rooted_referrer(edit self, id: ObjectId, floor: Int, fuel: Int) -> LinkId? {
  end = @work.steps + fuel
  var next = @graph.object(id).first_referrer
  while next is some(link) and @work.steps < end {
    if @climbs_to_root(@graph.link(link).owner, floor, (end - @work.steps).ceil_div(2)) {
      return link
    }

    next = @graph.link(link).next
  }

  none
}

// Returns true if it can show within `fuel` steps that an object leads to a root. A descendant of
// an orphan never does, since the climb runs into that orphan. If it meets an object with a root of
// its own first, that object leaves its parent, and so is no longer a descendant.
fn Forest.climbs_to_root(edit self, start: ObjectId, floor: Int, fuel: Int) -> Bool {
  var id = start
  for _ in 0..fuel {
    @work.steps += 1
    object = @graph.object(id)
    :link(link) = object.support else return object.support is :root
    if object.rank < floor { return true }
    if object.root_count > 0 {
      @graph.object(id).support = :root
      return true
    }

    id = @graph.link(link).owner
  }

  false
}
