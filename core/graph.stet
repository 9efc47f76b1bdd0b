// Stores objects, the links between them, and each object's referrers.
//
// A large heap spends its time waiting for memory. So an object's value, slots and latest referrers
// are in one record, which is one cache line if the value takes 8 bytes, and changing a link only
// touches the objects at its ends.

part referrers, proofs/view, proofs/cells, proofs/slots, proofs/listings

import ./bags { BagId, Bags, empty_bag }
import ./registry { Generation, ObjectId, Registry, nobody }

pub const max_narrow_slots = 5

pub type NarrowSlot = Int where 0 <= it < max_narrow_slots

// A Cell hides its own tag in this one's. With a plain number here, it would be 8 bytes larger.
pub type Width = narrow(NarrowCount) | wide

pub type NarrowCount = u8 where it <= max_narrow_slots

// A wide object's slots are in the graph's `wide_slots`, and its first two `targets` hold their
// position and their count instead.
pub data Object {
  rank: Int,
  targets: [ObjectId; max_narrow_slots] = [nobody; max_narrow_slots],

  // The link that supports it isn't listed with the others. Of those, the latest are at the front
  // of `recent`, and the rest are in `older`.
  support: Referrer = no_referrer,
  recent: [Referrer; recent_count] = [no_referrer; recent_count],
  older: BagId = empty_bag,

  roots: u8 = 1,

  // A bit for each of a narrow object's slots that holds a supporting link.
  supporting: u8 = 0,
  width: Width,
}

pub data WideSlot { owner: ObjectId, target: ObjectId = nobody, is_supporting: Bool = false }

// A vacant cell names the next one, and remembers its last object's generation.
pub type Cell<T: Owned> = vacant(ObjectId, Generation) | occupied(Object, T)

// An id that reaches this generation is never used again, since starting over would revive its old
// handles.
const last_generation: Generation = 0xffff_ffff

pub type Graph<T: Owned> {
  pub readonly cells: List<Cell<T>>,
  pub ids: Registry = Registry.new(),
  first_vacant: ObjectId = nobody,
  vacancies: ProofOnly<List<ObjectId>> = proof_only([]),  // That chain, from its end.

  pub readonly wide_slots: List<WideSlot> = [],
  vacant_blocks: List<List<u32>> = [],  // Where the unused blocks of each size class start.

  departures: List<Departure> = [],
  bags: Bags = Bags.new(),
  bag_changes: List<BagChange> = [],
}

pub fn Graph.new() -> Graph<T> { Graph { cells: [:vacant(nobody, 0)] } }

// Objects

pub inline fn Graph.object(self, id: ObjectId) -> edit Object {
  :occupied(object, _) = edit @cells[Int(id)] else panic("only a live object's id is followed")
  object
}

pub inline fn Graph.value(self, id: ObjectId) -> edit T? {
  edit cell = try @cells.get(Int(id))
  if edit cell is :occupied(_, value) { value } else { none }
}

pub inline fn Graph.set_rank(edit self, id: ObjectId, rank: Int) {
  spec view = (old self).view()
  proved require @is_valid()
  claim view.has(id) and @became(old self, View { ..view, ranks: with_at(view.ranks, id, rank) })

  @object(id).rank = rank
  proof @edited(old self, id)
}

pub inline fn Graph.set_roots(edit self, id: ObjectId, roots: u8) {
  spec view = (old self).view()
  proved require @is_valid()
  claim view.has(id) and @became(old self, View { ..view, roots: with_at(view.roots, id, roots) })

  @object(id).roots = roots
  proof @edited(old self, id)
}

// The link's owner isn't told.
pub inline fn Graph.set_support(edit self, id: ObjectId, referrer: Referrer) {
  spec view = (old self).view()
  proved require @is_valid()
  claim view.has(id)
  claim @became(old self, View { ..view, supports: with_at(view.supports, id, referrer) })

  @object(id).support = referrer
  proof @edited(old self, id)
}

pub inline fn Graph.prefetch(self, id: ObjectId) { @cells.prefetch(Int(id)) }

// Fetches the objects that a narrow one links to.
pub inline fn Graph.prefetch_targets(self, id: ObjectId) {
  :occupied(object, _) = @cells[Int(id)] else return
  for target in object.targets {
    @prefetch(target)
    @ids.prefetch(target)
  }
}

// Keeps a walk along a long list of objects, and their targets, from waiting for each in turn.
pub inline fn Graph.prefetch_ahead(self, ids: [ObjectId], at: Size) {
  if at + 16 < ids.size {
    @prefetch(ids[at + 16])
    @prefetch_targets(ids[at + 8])
  }
}

// Objects and wide slots take their referrers' numbers from the two ends of one range.
inline fn Graph.numbers_left(self) -> Int { (1 << 32) - @cells.size - @wide_slots.size }

pub inline fn Graph.has_room_for(self, slot_count: Size) -> Bool {
  if slot_count <= max_narrow_slots { return @first_vacant != nobody or @numbers_left() > 0 }
  class = size_class(slot_count)
  has_block = class < @vacant_blocks.size and not @vacant_blocks[class].is_empty()
  Int(@first_vacant == nobody) + (if has_block { 0 } else { 1 << class }) <= @numbers_left()
}

// Adds an old object with empty slots and one root. There has to be room for it.
pub fn Graph.add(edit self, take value: T, slot_count: Size, rank: Int) -> ObjectId {
  width: Width = if slot_count <= max_narrow_slots { :narrow(u8(slot_count)) } else { :wide }
  (id, generation) = @occupy(Object { rank, width }, value)
  @ids.enter_old(id, generation)
  if width is :wide { @give_block(id, slot_count) }
  id
}

// Fills a cell. The caller enters its id in the registry.
pub inline fn Graph.occupy(edit self, object: Object, take value: T) -> (ObjectId, Generation) {
  if @first_vacant == nobody { @add_cell() }
  id = @first_vacant
  edit cell = @cells[Int(id)]
  :vacant(next, generation) = cell else panic("only vacant cells are chained")
  @first_vacant = next
  cell = :occupied(object, value)
  (id, generation + 1)
}

fn Graph.add_cell(edit self) {
  @first_vacant = ObjectId(@cells.size)
  @cells.push(:vacant(nobody, 0))
  @ids.add_id()
}

// Returns an object's value, and expires its handles. No other object may still list its links.
pub inline fn Graph.remove(edit self, id: ObjectId) -> T { @vacate(id, @ids.generation(id)) }

pub inline fn Graph.vacate(edit self, id: ObjectId, generation: Generation) -> T {
  if @object(id).width is :wide { @release_block(id) }
  if @object(id).older != empty_bag { @discard_bag(id) }
  match @recycle(id, generation) {
    :occupied(_, value) => value
    :vacant(_, _) => panic("an object is freed only once")
  }
}

// Removes every object, last first, so that later ones fill the cells in order again.
pub fn Graph.remove_all(edit self, count: Size) -> List<T> {
  var values = List<T>()
  values.reserve_exact(count)
  @first_vacant = nobody
  for at in reverse 1..@cells.size {
    id = ObjectId(at)
    generation = if @cells[at] is :vacant(_, last) { last } else { @ids.generation(id) }
    match @recycle(id, generation) {
      :occupied(_, value) => values.push(value)
      :vacant(_, _) => {}
    }
  }

  @ids.clear_nursery()
  (@wide_slots, @vacant_blocks, @departures) = ([], [], [])
  (@bags, @bag_changes) = (Bags.new(), [])
  values
}

// Makes a cell vacant, and returns what it held.
inline fn Graph.recycle(edit self, id: ObjectId, generation: Generation) -> Cell<T> {
  @ids.remove(id)
  next = @first_vacant
  if generation != last_generation { @first_vacant = id }
  replace(edit @cells[Int(id)], :vacant(next, generation))
}

// Slots

// A wide object's block of slots is rounded up to a power of two.
fn size_class(slot_count: Size) -> Int {
  claim result == class_for(slot_count)

  // A block has room for all of its object's slots, and wastes less than half.
  claim slot_count <= 1 << result < 2 * slot_count and block_size(result) == 1 << result

  u64(slot_count - 1).bit_width()
}

fn Graph.give_block(edit self, id: ObjectId, slot_count: Size) {
  class = size_class(slot_count)
  @vacant_blocks.grow_to(class + 1, List<u32>())
  var first = @wide_slots.size
  if @vacant_blocks[class].pop() is some(reused) {
    first = reused
    @wide_slots[first..first + slot_count].fill(WideSlot { owner: id })
  } else {
    @wide_slots.grow_by(1 << class, WideSlot { owner: id })
  }

  edit object = @object(id)
  object.targets[0] = ObjectId(first)
  object.targets[1] = ObjectId(slot_count)
}

fn Graph.release_block(edit self, id: ObjectId) {
  object = @object(id)
  @vacant_blocks[size_class(object.slot_count())].push(u32(object.first_wide_slot()))
}

pub inline fn Object.first_wide_slot(self) -> Size { Int(@targets[0]) }

pub inline fn Object.slot_count(self) -> Size {
  if @width is :narrow(count) { count } else { Int(@targets[1]) }
}

// What a slot holds, whatever its owner's width.
pub data Link { referrer: Referrer, target: ObjectId, is_supporting: Bool }

pub inline fn slot_bit(slot: NarrowSlot) -> u8 { u8(1) << slot }

pub inline fn Graph.link(self, owner: ObjectId, slot: Size) -> Link {
  proved require @is_valid() and slot < @view().links.of(owner).size
  claim result == @view().links.of(owner)[slot]

  object = @object(owner)
  prove @slots().fits(Int(owner))
  if object.width is :wide { return @wide_link(object.first_wide_slot() + slot) }
  Link {
    referrer: narrow_referrer(owner),
    target: object.targets[slot],
    is_supporting: (object.supporting & slot_bit(slot)) != 0,
  }
}

inline fn Graph.wide_link(self, at: Size) -> Link {
  slot = @wide_slots[at]
  Link { referrer: wide_referrer(at), target: slot.target, is_supporting: slot.is_supporting }
}

// Writes a slot, and returns what it held. Neither target is told.
pub inline fn Graph.write(
  edit self,
  owner: ObjectId,
  slot: Size,
  target: ObjectId,
  is_supporting: Bool,
) -> ignorable Link {
  proved require @is_valid() and slot < @view().links.of(owner).size
  claim result == (old self).view().links.of(owner)[slot]
  claim @wrote(old self, owner, slot, target, is_supporting)

  previous = @link(owner, slot)
  object = @object(owner)
  if object.width is :wide {
    prove @slots().fits(Int(owner))
    @write_wide(owner, object.first_wide_slot() + slot, target, is_supporting)
  } else {
    @write_narrow(owner, slot, target, is_supporting)
  }

  previous
}

inline fn Graph.write_wide(
  edit self,
  owner: ObjectId,
  at: Size,
  target: ObjectId,
  is_supporting: Bool,
) {
  spec slot = at - Int((old self).object_at(owner).targets[0])
  proved require @is_valid() and @object_at(owner).width is :wide
  proved require 0 <= slot < @view().links.of(owner).size
  claim @wrote(old self, owner, slot, target, is_supporting)

  @wide_slots[at] = WideSlot { owner, target, is_supporting }
  proof @slots().wrote_wide((old self).slots(), owner, slot, target, is_supporting)
  proof @rewrote(old self, owner, slot, target, is_supporting)
}

pub inline fn Graph.write_narrow(
  edit self,
  owner: ObjectId,
  slot: NarrowSlot,
  target: ObjectId,
  is_supporting: Bool,
) {
  proved require @is_valid() and @object_at(owner).width is not :wide
  proved require slot < @view().links.of(owner).size
  claim @wrote(old self, owner, slot, target, is_supporting)

  edit object = @object(owner)
  object.targets[slot] = target
  object.supporting = with_bit(object.supporting, slot, is_supporting)
  proof @edited(old self, owner)
  proof @slots().wrote_narrow((old self).slots(), owner, slot, target, is_supporting)
  proof @rewrote(old self, owner, slot, target, is_supporting)
}

inline fn with_bit(bits: u8, slot: NarrowSlot, is_set: Bool) -> u8 {
  claim every at in 0..8 {
    has_bit(result, at) == if at == slot { is_set } else { has_bit(bits, at) }
  }

  (bits & ~slot_bit(slot)) | (u8(is_set) << slot)
}
