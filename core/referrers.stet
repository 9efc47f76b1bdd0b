// Lists the links that lead to each object.

part of graph

// Names a link from its target's side. That's the owner's id if the owner is narrow, since its few
// slots are quick to search. Wide slots are numbered down from the largest u32.
pub type Referrer = distinct u32

pub const no_referrer: Referrer = 0

pub const recent_count = 4

// A link that has been removed, and that its target still lists.
pub data Departure { target: ObjectId, referrer: Referrer }

const max_departures = 32

// A bag is seldom in the cache and seldom read, so its changes wait while it's fetched.
type BagChange { target: ObjectId, referrer: Referrer, is_added: Bool }

const max_bag_changes = 32

internal inline fn narrow_referrer(owner: ObjectId) -> Referrer { Referrer(u32(owner)) }

inline fn wide_referrer(at: Size) -> Referrer { Referrer(~u32(at)) }

inline fn Referrer.wide_position(self) -> Size { ~u32(self) }

internal inline fn Graph.owner(self, referrer: Referrer) -> ObjectId {
  proved require @is_valid()
  claim result == @view().links.owner(referrer)

  if @wide_slots.get(referrer.wide_position()) is some(slot) { return slot.owner }
  ObjectId(u32(referrer))
}

// A bag may be empty once its waiting changes are made.
internal inline fn Object.may_have_referrers(self) -> Bool {
  @recent[0] != no_referrer or @older != empty_bag
}

internal inline fn Graph.list(edit self, target: ObjectId, referrer: Referrer) {
  proved require @is_valid() and referrer != no_referrer
  claim @is_valid() and @relisted(old self, target, referrer, 1)
  claim terminates

  edit object = @object(target)
  [first, second, third, last] = copy object.recent
  object.recent = [referrer, first, second, third]
  proof @edited(old self, target)
  proof @listings().has_new_recents((old self).listings(), target)
  prove @is_stored() and @only_relisted(old self)
  spec shifted = @listings()
  if last != no_referrer {
    @change_bag(BagChange { target, referrer: last, is_added: true })
  }

  if @is_crowded(target) { @note_arrival(target, referrer) }
  proof @listings().has_pushed(shifted, (old self).listings(), target, referrer)
}

// Tells an object about a new link to it.
internal inline fn Graph.introduce(
  edit self,
  target: ObjectId,
  referrer: Referrer,
  is_supporting: Bool,
) {
  spec view = (old self).view()
  proved require @is_valid() and referrer != no_referrer
  claim @is_valid()
  claim if is_supporting {
    @became(old self, View { ..view, supports: with_at(view.supports, target, referrer) })
  } else {
    @relisted(old self, target, referrer, 1)
  }

  if is_supporting { @set_support(target, referrer) } else { @list(target, referrer) }
}

// This has no branch on where the referrer is, since that couldn't be predicted.
internal inline fn Graph.unlist(edit self, target: ObjectId, referrer: Referrer) {
  proved require @is_stored() and @view().listings.copies(target, referrer) > 0
  claim @is_stored() and @relisted(old self, target, referrer, -1)
  claim if (old self).is_valid() and (old self).view().listed(target, referrer) > 0 { @is_valid() }
  claim terminates

  edit object = @object(target)
  [first, second, third, last] = copy object.recent
  proof @listings().has_no_null_referrer(target)
  in_one = first == referrer
  in_two = in_one | (second == referrer)
  in_three = in_two | (third == referrer)
  if in_three | (last == referrer) {
    object.recent = [
      if in_one { second } else { first },
      if in_two { third } else { second },
      if in_three { last } else { third },
      no_referrer,
    ]
    proof @edited(old self, target)
    proof @listings().has_new_recents((old self).listings(), target)
  } else {
    @change_bag(BagChange { target, referrer, is_added: false })
  }
}

// Unlists a link once its target has had time to be fetched. Call `finish_unlisting` before reading
// any object's referrers.
internal inline fn Graph.unlist_later(edit self, target: ObjectId, referrer: Referrer) {
  spec view = (old self).view()
  proved require @is_valid() and (not view.has(target) or view.listed(target, referrer) > 0)
  claim @is_valid() and @only_relisted(old self)
  claim every id: ObjectId {
    every other: Referrer {
      if view.has(id) {
        @view().listed(id, other)
          == view.listed(id, other) - Int(id == target and other == referrer)
      }
    }
  }

  claim every departure in @view().departures {
    departure == Departure { target, referrer } or view.departures.has(departure)
  }

  @prefetch(target)
  if @departures.size == max_departures { @unlist_departures() }
  @departures.push(Departure { target, referrer })
}

internal inline fn Graph.finish_unlisting(edit self) {
  proved require @is_valid()
  claim @is_valid() and @only_relisted(old self) and @view().departures.is_empty()
  claim @view().lists_the_same((old self).view())

  if not @departures.is_empty() { @unlist_departures() }
}

// This has to be called between freeing objects and reusing their ids.
internal inline fn Graph.forget_freed_targets(edit self) {
  spec view = (old self).view()
  proved require @is_valid()
  claim @is_valid() and @only_relisted(old self) and @view().lists_the_same(view)
  claim every departure in @view().departures {
    view.has(departure.target) and view.departures.has(departure)
  }

  @departures.retain(departure => @ids.is_live(departure.target))
}

fn Graph.unlist_departures(edit self) {
  proved require @is_valid()
  claim @is_valid() and @only_relisted(old self) and @view().departures.is_empty()
  claim @view().lists_the_same((old self).view())
  claim terminates

  for at in 0..@departures.size {
    invariant @is_stored() and @only_relisted(old self) and @departures == old @departures
    invariant every id: ObjectId {
      every other: Referrer {
        if @ids.has(id) {
          @listings().copies(id, other)
              - @departures[at..].count_of(Departure { target: id, referrer: other })
            == (old self).view().listed(id, other)
        }
      }
    }

    Departure { target, referrer } = copy @departures[at]
    if @cells[Int(target)] is :occupied(_, _) { @unlist(target, referrer) }
  }

  spec before = self
  @departures.clear()
  prove @view() == View { ..before.view(), departures: [] }
}

// An object gets its first bag at once, so one that has no bag has no changes waiting.
fn Graph.change_bag(edit self, change: BagChange) {
  spec delta = if change.is_added { 1 } else { -1 }
  proved require @is_stored() and change.referrer != no_referrer
  proved require @listings().older_copies(change.target, change.referrer) + delta >= 0
  claim @is_stored() and @only_relisted(old self) and @departures == old @departures
  claim @listings().has_changed_older((old self).listings(), change.target, change.referrer, delta)

  bag = @object(change.target).older
  if bag == empty_bag {
    prove every waiting in @bag_changes { waiting.target != change.target }
    @apply(change)
  } else {
    @bags.prefetch(bag)
    if @bag_changes.size == max_bag_changes {
      @update_bags()
      @apply(change)
    } else {
      @bag_changes.push(change)
    }
  }
}

fn Graph.apply(edit self, change: BagChange) {
  spec was = (old self).listings()
  spec delta = if change.is_added { 1 } else { -1 }
  proved require was.owns_its_bags() and change.referrer != no_referrer
  claim @only_relisted(old self) and @departures == old @departures
  claim @listings().owns_its_bags() and @listings().recents == was.recents
  claim every id: ObjectId { id == change.target or @listings().bag(id) == was.bag(id) }
  claim every id: ObjectId {
    every referrer: Referrer {
      @listings().bagged_copies(id, referrer)
        == was.bagged_copies(id, referrer)
          + delta * Int(id == change.target and referrer == change.referrer)
    }
  }

  (bag, item) = (@object(change.target).older, u32(change.referrer))
  @update_crowding(change, @bags.count(bag))
  changed = if change.is_added { @bags.add(bag, item) } else { @bags.remove(bag, item) }
  @object(change.target).older = changed
  proof @edited(old self, change.target)
  proof @listings().has_new_bag(was, change.target)
}

fn Graph.update_bags(edit self) {
  spec was = (old self).listings()
  proved require was.is_valid()
  claim @listings().is_valid() and @only_relisted(old self) and @departures == old @departures
  claim @bag_changes.is_empty() and @listings().has_changed_older(was, nobody, no_referrer, 0)
  claim if was.changes.is_empty() { @listings() == was }
  claim terminates

  for at in 0..@bag_changes.size {
    invariant @only_relisted(old self) and (at > 0 or @listings() == was)
    invariant @listings().owns_its_bags() and @listings().recents == was.recents
    invariant every id: ObjectId {
      every referrer: Referrer {
        @listings().bagged_copies(id, referrer)
          == was.bagged_copies(id, referrer) + net_change(was.changes[..at], id, referrer)
      }
    }

    @apply(@bag_changes[at])
  }

  @bag_changes.clear()
}

fn Graph.discard_bag(edit self, id: ObjectId) {
  spec was = (old self).listings()
  proved require was.is_valid()
  claim @only_relisted(old self) and @departures == old @departures
  claim @listings().without(id).is_valid() and @listings().without(id).keeps_others(was, id)

  @update_bags()
  @end_crowding(id)
  spec updated = @listings()
  if @object(id).older != empty_bag { @bags.discard(@object(id).older) }
  proof @listings().without(id).dropped(updated, id)
}

// No bag is large enough to be read past this.
pub const max_position = 1 << 35

// Returns an object's listed referrers one at a time, latest first, and then `no_referrer`. The
// position starts at 0, and is only good until that object's referrers change.
internal inline fn Graph.next_referrer(edit self, id: ObjectId, edit position: Size) -> Referrer {
  spec view = (old self).view()
  spec start = old position
  proved require @is_valid()
  claim @is_valid() and @relisted(old self, id, no_referrer, 0)
  claim result == no_referrer
    or (view.listings.copies(id, result) > 0 and start < position <= max_position)
  claim every referrer: Referrer {
    if view.listings.is_unread(id, referrer, start) {
      result != no_referrer
        and (result == referrer or @view().listings.is_unread(id, referrer, position))
    }
  }

  if position < recent_count {
    referrer = @object(id).recent[position]
    position = if referrer == no_referrer { recent_count } else { position + 1 }
    if referrer != no_referrer { return referrer }
  }

  if @object(id).older == empty_bag { no_referrer } else { @next_older_referrer(id, edit position) }
}

fn Graph.next_older_referrer(edit self, id: ObjectId, edit position: Size) -> Referrer {
  spec view = (old self).view()
  spec start = old position
  proved require @is_valid() and position >= recent_count
  claim @is_valid() and @relisted(old self, id, no_referrer, 0)
  claim result == no_referrer
    or (view.listings.copies(id, result) > 0 and start < position <= max_position)
  claim every referrer: Referrer {
    if view.listings.is_unread(id, referrer, start) {
      result != no_referrer
        and (result == referrer or @view().listings.is_unread(id, referrer, position))
    }
  }

  claim terminates

  @update_bags()
  bag = @object(id).older
  prove @is_valid()
  while position - recent_count < @bags.entry_count(bag) {
    invariant every referrer: Referrer {
      if view.listings.is_unread(id, referrer, start) {
        @bags.copies(bag, u32(referrer)) > 0
          and @bags.index_of(bag, u32(referrer)) >= position - recent_count
      }
    }

    position += 1
    if @bags.entry(bag, position - 1 - recent_count) is some(item) { return Referrer(item) }
  }

  no_referrer
}

// Turns one of an object's listed links into its support. It mustn't have one already.
internal inline fn Graph.support(edit self, id: ObjectId, referrer: Referrer) {
  spec view = (old self).view()
  proved require @is_valid() and view.listed(id, referrer) > 0
  proved require view.links.copies(referrer, id, false) > 0
    and view.links.copies(referrer, id, true) == 0
  claim @changed_support(old self, id, referrer, true)
  claim terminates

  @unlist(id, referrer)
  @set_support(id, referrer)
  @flag(id, referrer)
}

inline fn Graph.flag(edit self, id: ObjectId, referrer: Referrer) {
  spec links = (old self).view().links
  proved require @is_valid() and id != nobody
  proved require links.copies(referrer, id, false) > 0 and links.copies(referrer, id, true) == 0
  claim @flipped(old self, id, referrer, true)

  spec owner_id = links.owner(referrer)
  spec at = links.slot_of(referrer, id, false)
  proof @locates(id, referrer, false)
  if edit @wide_slots.get(referrer.wide_position()) is some(slot) {
    slot.is_supporting = true
    proof @slots().wrote_wide((old self).slots(), owner_id, at, id, true)
  } else {
    edit owner = @object(ObjectId(u32(referrer)))
    slots = owner.slots_that_link_to(id)
    prove has_bit(slots, at) and every lower in 0..at { not has_bit(slots, lower) }
    owner.supporting = with_lowest(owner.supporting, slots)
    proof @edited(old self, owner_id)
    proof @slots().wrote_narrow((old self).slots(), owner_id, at, id, true)
  }

  proof @rewrote(old self, owner_id, at, id, true)
  proof @only_flipped(old self, id, referrer, true)
}

inline fn with_lowest(bits: u8, others: u8) -> u8 {
  claim every at in 0..8 {
    has_bit(result, at)
      == (has_bit(bits, at)
        or (has_bit(others, at)
          and every lower in 0..8 { lower >= at or not has_bit(others, lower) }))
  }

  bits | (others & (0 -% others))
}

// Turns an object's support into a listed link.
internal fn Graph.drop_support(edit self, id: ObjectId) {
  spec view = (old self).view()
  proved require @is_valid() and view.support(id) != no_referrer
  proved require view.links.copies(view.support(id), id, true) == 1
  claim @changed_support(old self, id, view.support(id), false)
  claim terminates

  referrer = @object(id).support
  @set_support(id, no_referrer)
  @list(id, referrer)
  @unflag(id, referrer)
}

inline fn Graph.unflag(edit self, id: ObjectId, referrer: Referrer) {
  spec links = (old self).view().links
  proved require @is_valid() and id != nobody and links.copies(referrer, id, true) == 1
  claim @flipped(old self, id, referrer, false)

  spec owner_id = links.owner(referrer)
  spec at = links.slot_of(referrer, id, true)
  proof @locates(id, referrer, true)
  if edit @wide_slots.get(referrer.wide_position()) is some(slot) {
    slot.is_supporting = false
    proof @slots().wrote_wide((old self).slots(), owner_id, at, id, false)
  } else {
    edit owner = @object(ObjectId(u32(referrer)))
    owner.supporting = without_bits(owner.supporting, owner.slots_that_link_to(id))
    proof @edited(old self, owner_id)
    proof @slots().wrote_narrow((old self).slots(), owner_id, at, id, false)
  }

  proof @rewrote(old self, owner_id, at, id, false)
  proof @only_flipped(old self, id, referrer, false)
}

inline fn without_bits(bits: u8, others: u8) -> u8 {
  claim every at in 0..8 {
    has_bit(result, at) == (has_bit(bits, at) and not has_bit(others, at))
  }

  bits & ~others
}

inline fn Object.slots_that_link_to(self, id: ObjectId) -> u8 {
  claim every slot in 0..8 {
    has_bit(result, slot) == (slot < max_narrow_slots and @targets[slot] == id)
  }

  var slots: u8 = 0
  for slot in 0..max_narrow_slots { slots |= u8(@targets[slot] == id) << slot }
  slots
}
