// Mends the forest after an object has lost its support.
//
// An object that's cut off is an orphan. Each orphan in turn is either adopted by a referrer of
// lower rank, with its whole subtree, or loosened, which makes orphans of its children. That takes
// turns with rescue.stet's search for adopters of higher rank. When there are no orphans left, the
// loose objects that a link still leads to are reattached, and the others are garbage.
//
// An adopter may itself be beneath another orphan, and be loosened later. Its child is then an
// orphan again, but that happens at most once for each link.
//
// `suspects` starts with the `loosened` objects, and has the orphans from `first_orphan` on. A
// loose object's slots stay marked as supporting, and so stay unlisted, since it's likely to die.

part of forest

// How many objects and slots the first turn may loosen. Each later turn gets twice as many, so
// the turns that fail cost no more than the last one.
const first_budget = 16

// A step of climbing is cheaper than one of loosening, and may save a whole subtree.
const fuel_per_budget = 4

// This marks an object as loose, and also keeps it from adopting anything.
pub const loose_rank = Int.max_value()

// Returns the values that it frees. A young object's referrers and children are all young, so its
// repair stays in the nursery. During any other repair, the nursery is empty.
fn Forest.repair(edit self, cut: ObjectId) -> List<T> {
  if @graph.ids.young_count > 0 and not @graph.ids.is_young(cut) { @promote() }
  @graph.finish_unlisting()
  if @graph.object(cut).may_have_referrers() and @is_adopted(cut) {
    if @needs_renumbering { @renumber() }
    return []
  }

  @search(cut)
}

fn Forest.search(edit self, cut: ObjectId) -> List<T> {
  @orphan(cut)
  var values = List<T>(), budget = first_budget
  while not @loosen_orphans(cut, budget, edit values) {
    @rescue(budget * fuel_per_budget)
    budget = max(2 * budget, @suspects.size)
  }

  if @loosened > 0 {
    @reattach_loose()
    @free_loose(edit values)
  }

  @suspects.clear()
  (@loosened, @first_orphan, @loose_count) = (0, 0, 0)
  if @needs_renumbering { @renumber() }
  values
}

// Returns true if no orphans are left, or false if the next one would overrun the budget.
fn Forest.loosen_orphans(edit self, cut: ObjectId, budget: Int, edit values: List<T>) -> Bool {
  var left = budget
  while @suspects.get(@first_orphan) is some(id) {
    @graph.prefetch_ahead(@suspects, @first_orphan)
    @graph.finish_unlisting()
    if not @is_cut_off(id) {
      // It has a root, or has been rescued.
    } else if @loosened == 0 and not @graph.object(id).may_have_referrers() {
      // Nothing is loose, so its parent is dead. Garbage without cycles takes just this one pass.
      @orphan_children(id)
      values.push(@free(id))
    } else if id == cut or not @is_adopted(id) {
      left -= 1 + @graph.object(id).slot_count()
      if left < 0 { return false }
      @loosen(id)
    }

    @first_orphan += 1
  }

  true
}

fn Forest.loosen(edit self, id: ObjectId) {
  @graph.object(id).rank = loose_rank
  @suspects[@loosened] = id
  @loosened += 1
  @loose_count += 1
  @work.steps += @graph.object(id).slot_count()
  @orphan_children(id)
}

inline fn Forest.orphan_children(edit self, id: ObjectId) {
  if @graph.object(id).width is :wide { return @orphan_wide_children(id) }
  var slots = @graph.object(id).supporting
  while slots != 0 {
    @orphan(@graph.object(id).targets[slots.trailing_zeros()])
    slots &= slots - 1
  }
}

fn Forest.orphan_wide_children(edit self, id: ObjectId) {
  for slot in 0..@graph.object(id).slot_count() {
    link = @graph.link(id, slot)
    if link.is_supporting { @orphan(link.target) }
  }
}

inline fn Forest.orphan(edit self, id: ObjectId) {
  @graph.object(id).support = no_referrer
  @graph.ids.prefetch(id)
  @suspects.push(id)
}

// With no orphans left, every attached object leads to a root, so any of them can adopt.
fn Forest.reattach_loose(edit self) {
  for at in 0..@loosened {
    @graph.prefetch_ahead(@suspects, at)
    id = @suspects[at]
    if not @is_loose(id) { continue }
    referrer = @attached_referrer(id)
    if referrer != no_referrer { @reattach(id, referrer, @spacing) }
  }
}

inline fn Forest.attached_referrer(edit self, id: ObjectId) -> Referrer {
  var position: Size = 0
  loop {
    referrer = @graph.next_referrer(id, edit position)
    if referrer == no_referrer { return no_referrer }
    @work.steps += 1
    if not @is_loose(@graph.owner(referrer)) { return referrer }
  }
}

// Attaches a loose object by a link, and then every loose object that it leads to, and the orphans
// that were their children. They're taken breadth first, which keeps the forest shallow.
// Generations that are `gap` apart have to fit below every orphan.
fn Forest.reattach(edit self, first: ObjectId, referrer: Referrer, gap: Int) {
  @graph.support(first, referrer)
  @rejoin(first, gap)
  var at = 0
  while @queue.get(at) is some(id) {
    @graph.prefetch_ahead(@queue, at)
    at += 1
    slot_count = @graph.object(id).slot_count()
    @work.steps += slot_count
    for slot in 0..slot_count { @reattach_target(id, slot, gap) }
  }

  @loose_count -= @queue.size
  @queue.clear()
}

inline fn Forest.reattach_target(edit self, owner: ObjectId, slot: Size, gap: Int) {
  link = @graph.link(owner, slot)
  if link.target != nobody and @is_loose(link.target) {
    if not link.is_supporting { @graph.unlist(link.target, link.referrer) }
    @graph.write(owner, slot, link.target, is_supporting: true)
    @graph.object(link.target).support = link.referrer
    @rejoin(link.target, gap)
  } else if link.is_supporting and @is_cut_off(link.target) {
    @graph.object(link.target).support = link.referrer
  } else if link.is_supporting {
    // This child has found another support in the meantime.
    @graph.write(owner, slot, link.target, is_supporting: false)
    @graph.list(link.target, link.referrer)
  }
}

// Ranks a loose object that has just been given a parent.
inline fn Forest.rejoin(edit self, id: ObjectId, gap: Int) {
  @set_rank(id, @graph.object(@parent(id)).rank + gap)
  @queue.push(id)
}

inline fn Forest.is_loose(self, id: ObjectId) -> Bool { @graph.object(id).rank == loose_rank }

inline fn Forest.is_cut_off(self, id: ObjectId) -> Bool {
  object = @graph.object(id)
  object.support == no_referrer and object.roots == 0
}

// What's still loose supports nothing, so its links can go without any more repair.
fn Forest.free_loose(edit self, edit values: List<T>) {
  values.reserve_exact(@loose_count)
  for at in 0..@loosened {
    @graph.prefetch_ahead(@suspects, at)
    if @is_loose(@suspects[at]) { values.push(@free(@suspects[at])) }
  }

  @graph.forget_freed_targets()
}

inline fn Forest.free(edit self, id: ObjectId) -> T {
  slot_count = @graph.object(id).slot_count()
  @work.steps += 1 + slot_count
  if @graph.ids.young_count > 0 { return @free_one_young(id) }
  for slot in 0..slot_count {
    link = @graph.link(id, slot)
    if not link.is_supporting and link.target != nobody {
      @graph.unlist_later(link.target, link.referrer)
    }
  }

  @graph.remove(id)
}
