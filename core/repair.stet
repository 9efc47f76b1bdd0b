// Mends the forest after an object has lost its support.
//
// An object that's cut off is an orphan. Orphans are taken in order of rank, and each is either
// adopted by a referrer, with its whole subtree, or loosened, which makes orphans of its children.
// That takes turns with rescue.stet's search for adopters of higher rank. When there are no orphans
// left, the loose objects that a link still leads to are reattached, and the others are garbage.
//
// The lowest rank among the orphans is called the floor. Everything beneath an orphan ranks above
// the floor, so an object that has a parent and ranks below the floor is sure to lead to a root.

part of forest

// How many referrers an orphan asks before it gives up for now. Without a limit, an object that
// thousands share could ask them all each time that its parent died.
const referrers_to_ask = 8

// How many objects and slots the first turn may loosen. Each later turn gets twice as many, so
// the turns that fail cost no more than the last one.
const first_budget = 4

// A step of climbing is cheaper than one of loosening, and may save a whole subtree.
const fuel_per_budget = 4

type Orphan { rank: Int, id: ObjectId }

fn ranks_lower(a: Orphan, b: Orphan) -> Bool { a.rank < b.rank }

fn Forest.repair(edit self, cut: ObjectId) {
  @work.searches += 1
  if @is_unreferenced(cut) {
    @free_unreferenced(cut)
  } else if @becomes_orphan(cut) and not @adopt_by_rank(cut) {
    @enqueue(cut)
  }

  if not @suspects.is_empty() { @settle_suspects() }
  if @needs_renumbering { @renumber() }
}

fn Forest.settle_suspects(edit self) {
  var budget = first_budget
  while not @loosen_orphans(budget) {
    @rescue(budget * fuel_per_budget)
    budget = max(2 * budget, @suspects.size)
  }

  @reattach_loose()
  @free_loose()
  @suspects.clear()
}

fn Forest.is_unreferenced(self, id: ObjectId) -> Bool {
  object = @graph.object(id)
  object.first_referrer is none and object.root_count == 0
}

// Frees an object that nothing refers to, and then those that this leaves in the same state, as
// reference counting would. So garbage without cycles never waits in the queue of orphans.
fn Forest.free_unreferenced(edit self, first: ObjectId) {
  var at = @freed.size
  @free(first)
  while at < @freed.size {
    object = @graph.object(@freed[at])
    at += 1
    @work.steps += 1 + Int(object.slot_count)
    for index in 0..Int(object.slot_count) {
      link = object.slot(index)
      target = @graph.disconnect(link) else continue
      if @is_unreferenced(target) {
        @free(target)
      } else if @supports(link, target) and @becomes_orphan(target) {
        @enqueue(target)
      }
    }
  }
}

fn Forest.free(edit self, id: ObjectId) {
  @graph.object(id).support = :freed
  @freed.push(id)
}

// Takes away an object's support. Returns false if it has a root to fall back on.
fn Forest.becomes_orphan(edit self, id: ObjectId) -> Bool {
  @work.steps += 1
  edit object = @graph.object(id)
  object.support = if object.root_count > 0 { :root } else { :orphaned }
  object.root_count == 0
}

// An orphan stays on the list of suspects until the repair ends, whatever becomes of it.
fn Forest.enqueue(edit self, id: ObjectId) {
  @orphans.push(Orphan { rank: @graph.object(id).rank, id }, ranks_lower)
  @suspects.push(id)
}

// An orphan that's rescued stays in the queue until it comes to the front.
fn Forest.lowest_orphan(edit self) -> Orphan? {
  while @orphans.peek() is some(lowest) {
    if @graph.object(lowest.id).support is :orphaned { return lowest }
    @orphans.pop(ranks_lower)
  }

  none
}

// Returns true if no orphans are left, or false if the next one would overrun the budget. Going by
// rank means that an adopter is never cut off later, so no object is orphaned twice.
fn Forest.loosen_orphans(edit self, budget: Int) -> Bool {
  var left = budget
  while @lowest_orphan() is some(lowest) {
    if @adopt_by_rank(lowest.id) { continue }
    left -= 1 + Int(@graph.object(lowest.id).slot_count)
    if left < 0 { return false }
    @loosen(lowest.id)
  }

  true
}

// Offers the lowest orphan to its first few referrers, and returns true if one adopted it. Those
// that rank below it can't be its descendants, or any other orphan's.
fn Forest.adopt_by_rank(edit self, id: ObjectId) -> Bool {
  floor = @graph.object(id).rank
  var next = @graph.object(id).first_referrer
  for _ in 0..referrers_to_ask {
    link = next else break
    @work.steps += 1
    owner = @graph.link(link).owner

    // A new object that links to an old one is the commonest adopter. It has no parent yet, so it
    // can take any rank that it needs.
    if @graph.object(owner).support is :root and @graph.object(owner).rank >= floor {
      @set_rank(owner, floor - @spacing)
    }

    if @is_attached(owner) and @graph.object(owner).rank < floor {
      @graph.object(id).support = :link(link)
      return true
    }

    next = @graph.link(link).next
  }

  false
}

fn Forest.is_attached(self, id: ObjectId) -> Bool { @graph.object(id).support is :root | :link(_) }

fn Forest.loosen(edit self, id: ObjectId) {
  @graph.object(id).support = :loose
  @loose_count += 1
  object = @graph.object(id)
  @work.steps += object.slot_count
  for index in 0..Int(object.slot_count) {
    link = object.slot(index)
    child = @graph.link(link).target else continue
    if @supports(link, child) and @becomes_orphan(child) { @enqueue(child) }
  }
}

// With no orphans left, every attached object leads to a root, so any of them can adopt.
fn Forest.reattach_loose(edit self) {
  for at in 0..@suspects.size {
    id = @suspects[at]
    if @graph.object(id).support is :loose and @attached_referrer(id) is some(link) {
      @reattach(link, id, @spacing)
    }
  }
}

fn Forest.attached_referrer(edit self, id: ObjectId) -> LinkId? {
  var next = @graph.object(id).first_referrer
  while next is some(link) {
    @work.steps += 1
    if @is_attached(@graph.link(link).owner) { return link }
    next = @graph.link(link).next
  }

  none
}

// Attaches a loose object by a link, and then every loose object and orphan that it leads to.
// They're taken breadth first, which keeps the forest shallow. Generations that are `gap` apart
// have to fit below the floor.
fn Forest.reattach(edit self, first_link: LinkId, first: ObjectId, gap: Int) {
  @attach_below(first_link, first, gap)
  @queue.push(first)
  var at = 0
  while at < @queue.size {
    object = @graph.object(@queue[at])
    at += 1
    @work.steps += object.slot_count
    for index in 0..Int(object.slot_count) {
      link = object.slot(index)
      target = @graph.link(link).target else continue
      if @graph.object(target).support is :loose {
        @attach_below(link, target, gap)
        @queue.push(target)
      } else if @graph.object(target).support is :orphaned {
        @graph.object(target).support = :link(link)
      }
    }
  }

  @loose_count -= @queue.size
  @queue.clear()
}

// Gives a parent and a new rank to an object that has no children.
fn Forest.attach_below(edit self, link: LinkId, id: ObjectId, gap: Int) {
  @set_rank(id, @graph.object(@graph.link(link).owner).rank + gap)
  @graph.object(id).support = :link(link)
}

// What's still loose supports nothing, so its links can go without any more repair.
fn Forest.free_loose(edit self) {
  for at in 0..@suspects.size {
    id = @suspects[at]
    object = @graph.object(id)
    if object.support is not :loose { continue }
    @work.steps += object.slot_count
    for index in 0..Int(object.slot_count) { _ = @graph.disconnect(object.slot(index)) }
    @free(id)
    @loose_count -= 1
  }
}
