// Mends the forest after an object has lost its support.
//
// An object that's cut off is an orphan. Each orphan in turn is either adopted by a referrer of
// lower rank, with its whole subtree, or loosened, which makes orphans of its children. That takes
// turns with rescue.stet's search for adopters of higher rank. When there are no orphans left, the
// loose objects that a link still leads to are reattached, and the others are garbage.
//
// An adopter may itself be beneath another orphan, and be loosened later. Its child is then an
// orphan again, but that happens at most once for each link.
//
// `suspects` starts with the `loosened` objects, and has the orphans from `first_orphan` on. A
// loose object's slots stay marked as supporting, and so stay unlisted, since it's likely to die.

part of forest

// How many objects and slots the first turn may loosen. Each later turn gets twice as many, so
// the turns that fail cost no more than the last one.
const first_budget = 4

// A step of climbing is cheaper than one of loosening, and may save a whole subtree.
const fuel_per_budget = 4

fn Forest.repair(edit self, cut: ObjectId) -> List<T> {
  @work.searches += 1
  if not @is_unreferenced(cut) and @finds_support(cut) { return [] }
  @suspects.push(cut)
  var values = List<T>(), budget = first_budget
  while not @loosen_orphans(budget, edit values) {
    @rescue(budget * fuel_per_budget)
    budget = max(2 * budget, @suspects.size)
  }

  @reattach_loose()
  @free_loose(edit values)
  @suspects.clear()
  (@loosened, @first_orphan, @loose_count) = (0, 0, 0)
  if @needs_renumbering { @renumber() }
  values
}

// Returns true if no orphans are left, or false if the next one would overrun the budget.
fn Forest.loosen_orphans(edit self, budget: Int, edit values: List<T>) -> Bool {
  var left = budget
  while @suspects.get(@first_orphan) is some(id) {
    if @loosened == 0 and @is_unreferenced(id) {
      // Nothing is loose, so its parent is dead. Garbage without cycles takes just this one pass.
      @orphan_children(id)
      values.push(@free(id))
    } else if not @finds_support(id) {
      left -= 1 + @graph.object(id).slot_count()
      if left < 0 { return false }
      @loosen(id)
    }

    @first_orphan += 1
  }

  true
}

inline fn Forest.is_unreferenced(self, id: ObjectId) -> Bool {
  object = @graph.object(id)
  object.roots == 0 and not object.may_have_referrers()
}

// Returns true if an orphan has a root to fall back on, or one of its recent referrers adopts it.
// Those that rank below it can't be its descendants. It doesn't ask the older ones, or an object
// that thousands share could ask them all each time that its parent died.
inline fn Forest.finds_support(edit self, id: ObjectId) -> Bool {
  @work.steps += 1
  @graph.object(id).support = no_referrer
  if @graph.object(id).roots > 0 { return true }
  rank = @graph.object(id).rank
  for referrer in copy @graph.object(id).recent {
    if referrer == no_referrer { break }
    @work.steps += 1
    owner = @graph.owner(referrer)
    if @graph.is_loose(owner) { continue }

    // A new object that links to an old one is the commonest adopter. It has no parent yet, so it
    // can take any rank that it needs.
    edit adopter = @graph.object(owner)
    if adopter.roots > 0 and adopter.support == no_referrer and rank - @spacing >= -rank_limit {
      adopter.rank = min(adopter.rank, rank - @spacing)
    }

    if adopter.rank < rank {
      @graph.support(id, referrer)
      return true
    }
  }

  false
}

fn Forest.loosen(edit self, id: ObjectId) {
  @graph.mark_loose(id)
  @suspects[@loosened] = id
  @loosened += 1
  @loose_count += 1
  @work.steps += @graph.object(id).slot_count()
  @orphan_children(id)
}

inline fn Forest.orphan_children(edit self, id: ObjectId) {
  for slot in 0..@graph.object(id).slot_count() {
    link = @graph.link(id, slot)
    if link.is_supporting { @suspects.push(link.target) }
  }
}

// With no orphans left, every attached object leads to a root, so any of them can adopt.
fn Forest.reattach_loose(edit self) {
  for at in 0..@loosened {
    id = @suspects[at]
    if not @graph.is_loose(id) { continue }
    referrer = @attached_referrer(id)
    if referrer != no_referrer { @reattach(id, referrer, @spacing) }
  }
}

inline fn Forest.attached_referrer(edit self, id: ObjectId) -> Referrer {
  var position: Size = 0
  loop {
    referrer = @graph.next_referrer(id, edit position)
    if referrer == no_referrer { return no_referrer }
    @work.steps += 1
    if not @graph.is_loose(@graph.owner(referrer)) { return referrer }
  }
}

// Attaches a loose object by a link, and then every loose object that it leads to, and the orphans
// that were their children. They're taken breadth first, which keeps the forest shallow.
// Generations that are `gap` apart have to fit below every orphan.
fn Forest.reattach(edit self, first: ObjectId, referrer: Referrer, gap: Int) {
  @graph.support(first, referrer)
  @rejoin(first, gap)
  var at = 0
  while @queue.get(at) is some(id) {
    at += 1
    slot_count = @graph.object(id).slot_count()
    @work.steps += slot_count
    for slot in 0..slot_count { @reattach_target(id, slot, gap) }
  }

  @loose_count -= @queue.size
  @queue.clear()
}

inline fn Forest.reattach_target(edit self, owner: ObjectId, slot: Size, gap: Int) {
  link = @graph.link(owner, slot)
  if @graph.is_loose(link.target) {
    if not link.is_supporting { @graph.unlist(link.target, link.referrer) }
    @graph.write(owner, slot, link.target, is_supporting: true)
    @graph.object(link.target).support = link.referrer
    @rejoin(link.target, gap)
  } else if link.is_supporting and @is_cut_off(link.target) {
    @graph.object(link.target).support = link.referrer
  } else if link.is_supporting {
    // This child has found another support in the meantime.
    @graph.write(owner, slot, link.target, is_supporting: false)
    @graph.list(link.target, link.referrer)
  }
}

// Ranks a loose object that has just been given a parent.
inline fn Forest.rejoin(edit self, id: ObjectId, gap: Int) {
  @graph.mark_attached(id)
  @set_rank(id, @graph.object(@parent(id)).rank + gap)
  @queue.push(id)
}

inline fn Forest.is_cut_off(self, id: ObjectId) -> Bool {
  object = @graph.object(id)
  object.support == no_referrer and object.roots == 0
}

// What's still loose supports nothing, so its links can go without any more repair.
fn Forest.free_loose(edit self, edit values: List<T>) {
  values.reserve_exact(@loose_count)
  for at in 0..@loosened {
    if @graph.is_loose(@suspects[at]) { values.push(@free(@suspects[at])) }
  }
}

inline fn Forest.free(edit self, id: ObjectId) -> T {
  slot_count = @graph.object(id).slot_count()
  @work.steps += 1 + slot_count
  for slot in 0..slot_count {
    link = @graph.link(id, slot)
    if not link.is_supporting and link.target != id and @graph.is_attached(link.target) {
      @graph.unlist(link.target, link.referrer)
    }
  }

  @graph.remove(id)
}
