// Lists the links that lead to each object.

part of graph

// Names a link from its target's side. That's the owner's id if the owner is narrow, since its few
// slots are quick to search. Wide slots are numbered down from the largest u32.
pub type Referrer = distinct u32

pub const no_referrer: Referrer = 0

pub const recent_count = 4

// A link that has been removed, and that its target still lists.
pub data Departure { target: ObjectId, referrer: Referrer }

const max_departures = 32

// A bag is seldom in the cache and seldom read, so its changes wait while it's fetched.
type BagChange { target: ObjectId, referrer: Referrer, is_added: Bool }

const max_bag_changes = 32

pub inline fn narrow_referrer(owner: ObjectId) -> Referrer { Referrer(u32(owner)) }

inline fn wide_referrer(at: Size) -> Referrer { Referrer(~u32(at)) }

inline fn Referrer.wide_position(self) -> Size { ~u32(self) }

pub inline fn Graph.owner(self, referrer: Referrer) -> ObjectId {
  if @wide_slots.get(referrer.wide_position()) is some(slot) { return slot.owner }
  ObjectId(u32(referrer))
}

// A bag may be empty once its waiting changes are made.
pub inline fn Object.may_have_referrers(self) -> Bool {
  @recent[0] != no_referrer or @older != empty_bag
}

pub inline fn Graph.list(edit self, target: ObjectId, referrer: Referrer) {
  edit object = @object(target)
  [first, second, third, last] = copy object.recent
  object.recent = [referrer, first, second, third]
  if last != no_referrer {
    @change_bag(BagChange { target, referrer: last, is_added: true })
  }
}

// Tells an object about a new link to it.
pub inline fn Graph.introduce(
  edit self,
  target: ObjectId,
  referrer: Referrer,
  is_supporting: Bool,
) {
  if is_supporting { @object(target).support = referrer } else { @list(target, referrer) }
}

// This has no branch on where the referrer is, since that couldn't be predicted.
pub inline fn Graph.unlist(edit self, target: ObjectId, referrer: Referrer) {
  edit object = @object(target)
  [first, second, third, last] = copy object.recent
  in_one = first == referrer
  in_two = in_one | (second == referrer)
  in_three = in_two | (third == referrer)
  if in_three | (last == referrer) {
    object.recent = [
      if in_one { second } else { first },
      if in_two { third } else { second },
      if in_three { last } else { third },
      no_referrer,
    ]
  } else {
    @change_bag(BagChange { target, referrer, is_added: false })
  }
}

// Unlists a link once its target has had time to be fetched. Call `finish_unlisting` before reading
// any object's referrers.
pub inline fn Graph.unlist_later(edit self, target: ObjectId, referrer: Referrer) {
  @prefetch(target)
  if @departures.size == max_departures { @unlist_departures() }
  @departures.push(Departure { target, referrer })
}

pub inline fn Graph.finish_unlisting(edit self) {
  if not @departures.is_empty() { @unlist_departures() }
}

// This has to be called between freeing objects and reusing their ids.
pub inline fn Graph.forget_freed_targets(edit self) {
  @departures.retain(departure => @ids.is_live(departure.target))
}

fn Graph.unlist_departures(edit self) {
  for at in 0..@departures.size {
    Departure { target, referrer } = copy @departures[at]
    if @cells[Int(target)] is :occupied(_, _) { @unlist(target, referrer) }
  }

  @departures.clear()
}

// An object gets its first bag at once, so one that has no bag has no changes waiting.
fn Graph.change_bag(edit self, change: BagChange) {
  bag = @object(change.target).older
  if bag == empty_bag {
    @apply(change)
  } else {
    @bags.prefetch(bag)
    if @bag_changes.size == max_bag_changes {
      @update_bags()
      @apply(change)
    } else {
      @bag_changes.push(change)
    }
  }
}

fn Graph.apply(edit self, change: BagChange) {
  (bag, item) = (@object(change.target).older, u32(change.referrer))
  changed = if change.is_added { @bags.add(bag, item) } else { @bags.remove(bag, item) }
  @object(change.target).older = changed
}

fn Graph.update_bags(edit self) {
  for at in 0..@bag_changes.size { @apply(@bag_changes[at]) }
  @bag_changes.clear()
}

fn Graph.discard_bag(edit self, id: ObjectId) {
  @update_bags()
  if @object(id).older != empty_bag { @bags.discard(@object(id).older) }
}

// Returns an object's listed referrers one at a time, latest first, and then `no_referrer`. The
// position starts at 0, and is only good until that object's referrers change.
pub inline fn Graph.next_referrer(edit self, id: ObjectId, edit position: Size) -> Referrer {
  if position < recent_count {
    referrer = @object(id).recent[position]
    position = if referrer == no_referrer { recent_count } else { position + 1 }
    if referrer != no_referrer { return referrer }
  }

  if @object(id).older == empty_bag { no_referrer } else { @next_older_referrer(id, edit position) }
}

fn Graph.next_older_referrer(edit self, id: ObjectId, edit position: Size) -> Referrer {
  @update_bags()
  bag = @object(id).older
  while position - recent_count < @bags.entry_count(bag) {
    position += 1
    if @bags.entry(bag, position - 1 - recent_count) is some(item) { return Referrer(item) }
  }

  no_referrer
}

// Turns one of an object's listed links into its support. It mustn't have one already.
pub inline fn Graph.support(edit self, id: ObjectId, referrer: Referrer) {
  @unlist(id, referrer)
  @object(id).support = referrer
  if edit @wide_slots.get(referrer.wide_position()) is some(slot) {
    slot.is_supporting = true
  } else {
    edit owner = @object(ObjectId(u32(referrer)))
    slots = owner.slots_that_link_to(id)
    owner.supporting |= slots & (0 -% slots)
  }
}

// Turns an object's support into a listed link.
pub fn Graph.drop_support(edit self, id: ObjectId) {
  referrer = replace(edit @object(id).support, no_referrer)
  @list(id, referrer)
  if edit @wide_slots.get(referrer.wide_position()) is some(slot) {
    slot.is_supporting = false
  } else {
    edit owner = @object(ObjectId(u32(referrer)))
    owner.supporting &= ~owner.slots_that_link_to(id)
  }
}

inline fn Object.slots_that_link_to(self, id: ObjectId) -> u8 {
  var slots: u8 = 0
  for slot in 0..max_narrow_slots { slots |= u8(@targets[slot] == id) << slot }
  slots
}
