// Stores objects, the links between them, and each object's referrers.
//
// A large heap spends its time waiting for memory. So an object's value, slots and latest referrers
// are in one record, which is one cache line if the value takes 8 bytes, and changing a link only
// touches the objects at its ends.

part referrers
part arrivals
part proofs/projections
part proofs/cells
part proofs/slots
part proofs/listings
part proofs/lifetimes

import ./bags { BagId, Bags, empty_bag }
import ./hints { remember }
import ./registry { Generation, ObjectId, Registry, Young, nobody }
import ./view { View }

pub const max_narrow_slots = 5

pub type NarrowSlot = Int where 0 <= it < max_narrow_slots

// A Cell hides its own tag in this one's. With a plain number here, it would be 8 bytes larger.
pub type Width = narrow(NarrowCount) | wide

pub type NarrowCount = u8 where it <= max_narrow_slots

// A wide object's slots are in the graph's `wide_slots`, and its first two `targets` hold their
// position and their count instead.
pub data Object {
  rank: Int,
  targets: [ObjectId; max_narrow_slots] = [nobody; max_narrow_slots],

  // The link that supports it isn't listed with the others. Of those, the latest are at the front
  // of `recent`, and the rest are in `older`.
  support: Referrer = no_referrer,
  recent: [Referrer; recent_count] = [no_referrer; recent_count],
  older: BagId = empty_bag,

  roots: u8 = 1,

  // A bit for each of a narrow object's slots that holds a supporting link.
  supporting: u8 = 0,
  width: Width,
}

pub data WideSlot { owner: ObjectId, target: ObjectId = nobody, is_supporting: Bool = false }

// A vacant cell names the next one, and remembers its last object's generation.
pub type Cell<T: Owned> = vacant(ObjectId, Generation) | occupied(Object, T)

// An id that reaches this generation is never used again, since starting over would revive its old
// handles.
const last_generation: Generation = 0xffff_ffff

pub type Graph<T: Owned> {
  pub readonly cells: List<Cell<T>>,
  pub readonly ids: Registry = Registry.new(),
  first_vacant: ObjectId = nobody,
  vacancies: ProofOnly<List<ObjectId>> = proof_only([]),  // That chain, from its end.

  pub readonly wide_slots: List<WideSlot> = [],
  vacant_blocks: List<List<u32>> = [],  // Where the unused blocks of each size class start.

  departures: List<Departure> = [],
  bags: Bags = Bags.new(),
  bag_changes: List<BagChange> = [],
  arrivals: Map<ObjectId, List<Referrer>> = Map(),
}

internal fn Graph.new() -> Graph<T> {
  claim result.is_valid() and result.is_empty() and result.contents().numbers_used() == 1

  Graph { cells: [:vacant(nobody, 0)] }
}

// Objects

internal inline fn Graph.object(self, id: ObjectId) -> edit Object {
  :occupied(object, _) = edit @cells[Int(id)] else panic("only a live object's id is followed")
  object
}

internal inline fn Graph.value(self, id: ObjectId) -> edit T? {
  edit cell = try @cells.get(Int(id))
  if edit cell is :occupied(_, value) { value } else { none }
}

internal inline fn Graph.set_rank(edit self, id: ObjectId, rank: Int) {
  spec view = (old self).view()
  proved require @is_valid()
  claim view.has(id) and @became(old self, View { ..view, ranks: with_at(view.ranks, id, rank) })

  @object(id).rank = rank
  proof @edited(old self, id)
}

internal inline fn Graph.set_roots(edit self, id: ObjectId, roots: u8) {
  spec view = (old self).view()
  proved require @is_valid()
  claim view.has(id) and @became(old self, View { ..view, roots: with_at(view.roots, id, roots) })

  @object(id).roots = roots
  proof @edited(old self, id)
}

// The link's owner isn't told.
internal inline fn Graph.set_support(edit self, id: ObjectId, referrer: Referrer) {
  spec view = (old self).view()
  proved require @is_valid()
  claim view.has(id)
  claim @became(old self, View { ..view, supports: with_at(view.supports, id, referrer) })

  @object(id).support = referrer
  proof @edited(old self, id)
}

internal inline fn Graph.prefetch(self, id: ObjectId) { @cells.prefetch(Int(id)) }

// Fetches the objects that a narrow one links to.
internal inline fn Graph.prefetch_targets(self, id: ObjectId) {
  :occupied(object, _) = @cells[Int(id)] else return
  for target in object.targets {
    @prefetch(target)
    @ids.prefetch(target)
  }
}

// Keeps a walk along a long list of objects, and their targets, from waiting for each in turn.
internal inline fn Graph.prefetch_ahead(self, ids: [ObjectId], at: Size) {
  if at + 16 < ids.size {
    @prefetch(ids[at + 16])
    @prefetch_targets(ids[at + 8])
  }
}

// Objects and wide slots take their referrers' numbers from the two ends of one range.
inline fn Graph.numbers_left(self) -> Int { (1 << 32) - @cells.size - @wide_slots.size }

internal inline fn Graph.has_room_for(self, slot_count: Size) -> Bool {
  proved require @is_valid()
  spec contents = @contents()
  claim result or contents.numbers_used() + numbers_needed(slot_count) > 1 << 32
  claim if not result and slot_count <= max_narrow_slots {
    every id: ObjectId {
      if Int(id) < contents.values.size { contents.is_taken(id) }
    }
  }

  if slot_count <= max_narrow_slots { return @first_vacant != nobody or @numbers_left() > 0 }
  class = size_class(slot_count)
  has_block = class < @vacant_blocks.size and not @vacant_blocks[class].is_empty()
  Int(@first_vacant == nobody) + (if has_block { 0 } else { 1 << class }) <= @numbers_left()
}

// Adds an old object with empty slots and one root. There has to be room for it.
internal fn Graph.add(edit self, take value: T, slot_count: Size, rank: Int) -> ObjectId {
  proved require @is_valid() and @has_room_for(slot_count) and @view().has_live_departures()
  claim @added(old self, result, old value, slot_count, rank) and @ids.has_old(result)

  is_wide = slot_count > max_narrow_slots
  object = Object { rank, width: :narrow(if is_wide { 0 } else { u8(slot_count) }) }
  (id, generation) = @occupy(object, value)
  @ids.enter_old(id, generation)
  proof @entered(old self, id, object, old value)
  if is_wide { @give_block(id, slot_count) }
  id
}

// Adds a young object with empty slots and one root. The graph and the nursery have to have room.
internal inline fn Graph.add_young(
  edit self,
  take value: T,
  slot_count: NarrowCount,
  rank: Int,
) -> (ObjectId, Generation) {
  proved require @is_valid() and @has_room_for(slot_count) and @view().has_live_departures()
  claim @added(old self, result.0, old value, slot_count, rank) and @ids.has_young(result.0)
  claim result.1 == @ids.generation_of(result.0)

  object = Object { rank, width: :narrow(slot_count) }
  (id, generation) = @occupy(object, value)
  @ids.enter_young(id, generation)
  proof @entered(old self, id, object, old value)
  (id, generation)
}

// Makes every young object old.
internal inline fn Graph.age_all(edit self) {
  proved require @is_valid()
  claim @became(old self, View { ..(old self).view(), ids: @ids }) and @ids.young_count == 0
  claim every id: ObjectId { @ids.has(id) == (old @ids).has(id) }

  @ids.age_all()
  proof @reregistered(old self)
}

// Fills a cell. The caller enters its id in the registry.
inline fn Graph.occupy(edit self, object: Object, take value: T) -> (ObjectId, Generation) {
  proved require @is_valid()
    and is_fresh(object)
    and (@first_vacant != nobody or @numbers_left() > 0)
  claim @has_filled(old self, result.0, object, old value)
  claim result.1 == (old self).contents().generation(result.0) + 1
  claim @ids.is_valid() and @ids.only_changed(old @ids, result.0) and not @ids.has(result.0)
  claim @ids.id_count() == @cells.size

  if @first_vacant == nobody { @add_cell() }
  id = @first_vacant
  spec before = self
  edit cell = @cells[Int(id)]
  :vacant(next, generation) = cell else panic("only vacant cells are chained")
  @first_vacant = next
  cell = :occupied(object, value)
  proof pop_vacancy(@vacancies, id, before.gaps())
  @vacancies = proof_only(@vacancies[..@vacancies.size - 1])

  proof @listings().has_new_blank((old self).listings(), id)
  proof @slots().has_new_blank((old self).slots(), id)
  (id, generation + 1)
}

fn Graph.add_cell(edit self) {
  proved require @is_valid() and @first_vacant == nobody
  claim identical(@cells, old @cells + [:vacant(nobody, 0)])
    and Int(@first_vacant) == old @cells.size
  claim chains(@vacancies, @first_vacant, @gaps())
  claim @ids.is_valid() and @ids.only_changed(old @ids, nobody) and @ids.id_count() == @cells.size

  @first_vacant = ObjectId(@cells.size)
  @cells.push(:vacant(nobody, 0))
  @ids.add_id()
  @vacancies = proof_only([@first_vacant])
}

// Returns an object's value, and expires its handles. No other object may still list its links.
internal inline fn Graph.remove(edit self, id: ObjectId) -> T {
  proved require @is_valid() and not @ids.has_young(id)
  claim @is_valid() and @removed(old self, id, result)

  value = @vacate(id, @ids.generation(id))
  proof @left(old self, id, value)
  value
}

internal inline fn Graph.remove_young(edit self, id: ObjectId) -> T {
  proved require @is_valid() and @ids.has_young(id)
  claim @is_valid() and @removed(old self, id, result)

  @ids.make_newest(id)
  proof @reregistered(old self)
  spec before = self
  value = @vacate(id, @ids.generation(id))
  spec vacated = self
  @ids.keep_young(@ids.young_count - 1)
  proof @ignores_registry(vacated)
  proof @left(before, id, value)
  value
}

// They're removed last first, so that the next ones take their cells in the same order.
internal inline fn Graph.remove_all_young(edit self) -> List<T> {
  proved require @is_valid()
  claim @is_valid() and @contents().lost((old self).contents(), result)
  claim @view().keeps_the_old((old self).view()) and @ids.young_count == 0

  var values = List<T>()
  values.reserve_exact(@ids.young_count)
  for at in reverse 0..@ids.young_count {
    invariant @is_valid_with(at) and @contents().lost((old self).contents(), values)
    invariant @view().keeps_the_old((old self).view()) and @ids.young == old @ids.young

    Young { id, generation } = copy @ids.young[at]
    spec before = self
    prove @ids.has_young(id) and generation == @ids.generation_of(id)
    value = @vacate(id, generation)
    proof @left(before, id, value)
    proof @contents().lost_more(before.contents(), (old self).contents(), values, [value])
    values.push(value)
  }

  spec emptied = self
  @ids.keep_young(0)
  proof @ignores_registry(emptied)
  prove @is_registered() and generations(@gaps(), @ids) == generations(emptied.gaps(), emptied.ids)
  values
}

inline fn Graph.vacate(edit self, id: ObjectId, generation: Generation) -> T {
  proved require @is_stored()
  claim @has_emptied(old self, id, generation, result) and @ids.has_removed(old @ids, id)

  if @object(id).width is :wide { @release_block(id) }
  spec released = self
  proof if @object_at(id).older == empty_bag { @listings().without(id).dropped(@listings(), id) }
  if @object(id).older != empty_bag { @discard_bag(id) }

  spec before = self
  prove @gaps() == (old self).gaps() and @slots() == released.slots()
  prove @listings().without(id).is_valid()
    and @listings().without(id).keeps_others((old self).listings(), id)
  prove identical(@contents().values, (old self).contents().values)
  prove @view().ranks == (old self).view().ranks
    and @view().supports == (old self).view().supports
    and @view().roots == (old self).view().roots
  cell = @recycle(id, generation)
  proof @recycled(before, id, generation)
  proof push_vacancy(before.vacancies, before.first_vacant, before.gaps(), id, generation)
  proof @slots().released((old self).slots(), id)
  match take cell {
    :occupied(_, value) => value
    :vacant(_, _) => panic("an object is freed only once")
  }
}

// Whether there are enough objects to pay for reading every cell.
internal inline fn Graph.is_dense_with(self, count: Size) -> Bool { count > @cells.size / 8 }

// Removes every object, last first, so that later ones fill the cells in order again. Each cell
// that it visits is a step.
internal fn Graph.remove_all(edit self, count: Size, edit steps: Int) -> List<T> {
  proved require @is_valid() and (@is_dense_with(count) or count == @contents().object_count())
  claim @is_valid() and @is_empty() and @contents().lost((old self).contents(), result)

  var values = List<T>()
  values.reserve_exact(count)
  end = @unchain_front(count)
  steps += end - 1
  spec was = (old self).contents()
  prove every value in was.values[end..] { value is none }
  for at in reverse 1..end {
    invariant chains_from(at, @vacancies, @first_vacant, @gaps())
    invariant every done in at..@cells.size {
      @cells[done] is :vacant(_, last)
        and last == was.generations[done]
        and not @ids.has(id_at(done))
    }

    invariant every left in 0..at {
      identical(@cells[left], (old @cells)[left])
        and @ids.generation_of(id_at(left)) == (old @ids).generation_of(id_at(left))
    }

    invariant not @ids.has(nobody)
      and values.size == was.values[at..].count(value => value is not none)
    invariant every value: T {
      values.count(item => identical(item, value))
        == was.values[at..].count(held => identical(held, some(value)))
    }

    id = ObjectId(at)
    generation = if @cells[at] is :vacant(_, last) { last } else { @ids.generation(id) }
    spec before = self
    prove identical(value_in(@cells[at]), was.values[at]) and generation == was.generations[at]
    cell = @recycle(id, generation)
    proof @recycled(before, id, generation)
    proof push_lower_vacancy(before.vacancies, before.first_vacant, before.gaps(), id, generation)
    match take cell {
      :occupied(_, value) => values.push(value)
      :vacant(_, _) => {}
    }
  }

  @ids.clear_nursery()
  (@wide_slots, @vacant_blocks, @departures) = ([], [], [])
  (@bags, @bag_changes, @arrivals) = (Bags.new(), [], Map())
  prove every at in 0..@cells.size { @cells[at] is :vacant(_, _) }
  proof @holds_nothing()
  prove @contents().generations == was.generations and was.values[0] is none
  prove every value: T { @contents().copies(value) == 0 }
  values
}

// Returns a position that's past every object, and takes the cells before it off the chain.
// Stopping short of the last cell keeps a heap that was once large from being slow to empty ever
// after.
fn Graph.unchain_front(edit self, count: Size) -> Size {
  spec values = (old self).contents().values
  spec chain = old @vacancies
  proved require @is_valid() and (@is_dense_with(count) or count == @contents().object_count())
  claim 1 <= result <= @cells.size and chains_from(result, @vacancies, @first_vacant, @gaps())
  claim every at in result..@cells.size { @cells[at] is :vacant(_, _) }
  claim terminates

  if @is_dense_with(count) {
    @first_vacant = nobody
    @vacancies = proof_only([])
    return @cells.size
  }

  proof counts_all(chain, @first_vacant, @gaps())  // An importer's proofs need this.

  // The chain is in no order. But one cell is taken off it for each reusable one that's passed, so
  // once all that were taken have been passed, they're the same cells.
  var at = 1, objects_left = count, highest_taken = 0
  while objects_left > 0 or at <= highest_taken {
    decreases @cells.size - at
    invariant 1 <= at <= @cells.size
      and objects_left == values[at..].count(value => value is not none)
    invariant @vacancies.size == count_from(chain, at) and @vacancies == chain[..@vacancies.size]
    invariant @first_vacant == (@vacancies.last() else nobody)
    invariant every taken in @vacancies.size..chain.size { Int(chain[taken]) <= highest_taken }

    proof counts_next(chain, old @first_vacant, @gaps(), at)
    if @cells[at] is not :vacant(_, generation) {
      objects_left -= 1
    } else if generation != last_generation {
      highest_taken = max(highest_taken, Int(@first_vacant))
      :vacant(next, _) = @cells[Int(@first_vacant)] else panic("only vacant cells are chained")
      @first_vacant = next
      @vacancies = proof_only(@vacancies[..@vacancies.size - 1])
    }

    at += 1
  }

  proof keeps_high_vacancies(chain, old @first_vacant, @gaps(), at)
  prove every later in at..values.size { values[later] is none }
  at
}

// Makes a cell vacant, and returns what it held.
inline fn Graph.recycle(edit self, id: ObjectId, generation: Generation) -> Cell<T> {
  @ids.remove(id)
  next = @first_vacant
  if generation != last_generation {
    @first_vacant = id
    @vacancies = proof_only(@vacancies + [id])
  }

  replace(edit @cells[Int(id)], :vacant(next, generation))
}

// Slots

// A wide object's block of slots is rounded up to a power of two.
fn size_class(slot_count: Size) -> Int {
  claim result == class_for(slot_count)

  // A block has room for all of its object's slots, and wastes less than half.
  claim slot_count <= 1 << result < 2 * slot_count and block_size(result) == 1 << result

  u64(slot_count - 1).bit_width()
}

fn Graph.give_block(edit self, id: ObjectId, slot_count: Size) {
  spec view = (old self).view()
  spec contents = (old self).contents()
  proved require @is_valid() and @ids.has_old(id) and slot_count > max_narrow_slots
  proved require @slots().has_block(class_for(slot_count))
    or block_size(class_for(slot_count)) <= @numbers_left()
  claim @is_valid() and @view() == View { ..view, links: @view().links }
  claim every other: ObjectId {
    other == id or @view().links.of(other) == view.links.of(other)
  }

  claim every link in @view().links.of(id) { link.target == nobody and not link.is_supporting }
  claim identical(@contents().values, contents.values)
    and @contents().generations == contents.generations
  claim every other: ObjectId {
    other == id or @contents().targets_of(other) == contents.targets_of(other)
  }

  claim @contents().targets_of(id).size == slot_count
    and every target in @contents().targets_of(id) { target == nobody }
  claim @contents().wide_slot_count < contents.wide_slot_count + 2 * slot_count

  first = @take_block(id, slot_count)
  spec before = self
  edit object = @object(id)
  object.width = :wide
  object.targets[0] = ObjectId(first)
  object.targets[1] = ObjectId(slot_count)
  proof @edited(before, id)
  prove @slots().has_separate_vacant_blocks()
  proof @slots().has_new_block((old self).slots(), id)
  prove @is_registered()
  proof @contents().has_targets(@view().links)
  proof contents.has_targets(view.links)
}

// Returns where the block starts. Its slots are empty.
inline fn Graph.take_block(edit self, id: ObjectId, slot_count: Size) -> Size {
  spec was = (old self).slots()
  spec size = block_size(class_for(slot_count))
  proved require was.is_valid() and slot_count > max_narrow_slots
  claim slot_count <= size < 2 * slot_count and result + size <= @wide_slots.size
  claim @wide_slots.size
    == was.wide.size + if was.has_block(class_for(slot_count)) { 0 } else { size }
  claim was.is_unused(result, result + size)
  claim every at in 0..was.wide.size {
    result <= at < result + size or @wide_slots[at] == was.wide[at]
  }

  claim every at in result..result + slot_count { @wide_slots[at] == WideSlot { owner: id } }
  claim @slots().has_separate_vacant_blocks()
  claim every class in 0..@vacant_blocks.size {
    every first in @vacant_blocks[class] {
      Int(first) + block_size(class) <= result or result + size <= first
    }
  }

  class = size_class(slot_count)
  @vacant_blocks.grow_to(class + 1, List<u32>())
  var first = @wide_slots.size
  if @vacant_blocks[class].pop() is some(reused) {
    first = reused
    @wide_slots[first..first + slot_count].fill(WideSlot { owner: id })
  } else {
    @wide_slots.grow_by(1 << class, WideSlot { owner: id })
  }

  first
}

fn Graph.release_block(edit self, id: ObjectId) {
  object = @object(id)
  @vacant_blocks[size_class(object.slot_count())].push(u32(object.first_wide_slot()))
}

internal inline fn Object.first_wide_slot(self) -> Size { Int(@targets[0]) }

internal inline fn Object.slot_count(self) -> Size {
  if @width is :narrow(count) { count } else { Int(@targets[1]) }
}

// What a slot holds, whatever its owner's width.
pub data Link { referrer: Referrer, target: ObjectId, is_supporting: Bool }

inline fn slot_bit(slot: NarrowSlot) -> u8 { u8(1) << slot }

// Removes the lowest slot from a set of them, and returns it.
internal inline fn pop_slot(edit slots: u8) -> Size {
  proved require slots != 0
  claim has_bit(old slots, result) and slots < old slots
  claim every slot in 0..8 {
    has_bit(slots, slot) == (has_bit(old slots, slot) and slot != result)
  }

  lowest = slots.trailing_zeros()
  slots &= slots - 1
  lowest
}

internal inline fn Graph.link(self, owner: ObjectId, slot: Size) -> Link {
  proved require @is_valid() and slot < @view().links.of(owner).size
  claim result == @view().links.of(owner)[slot]

  object = @object(owner)
  prove @slots().fits(Int(owner))
  if object.width is :wide { return @wide_link(object.first_wide_slot() + slot) }
  Link {
    referrer: narrow_referrer(owner),
    target: object.targets[slot],
    is_supporting: (object.supporting & slot_bit(slot)) != 0,
  }
}

inline fn Graph.wide_link(self, at: Size) -> Link {
  slot = @wide_slots[at]
  Link { referrer: wide_referrer(at), target: slot.target, is_supporting: slot.is_supporting }
}

// Writes a slot, and returns what it held. Neither target is told.
internal inline fn Graph.write(
  edit self,
  owner: ObjectId,
  slot: Size,
  target: ObjectId,
  is_supporting: Bool,
) -> ignorable Link {
  proved require @is_valid() and slot < @view().links.of(owner).size
  claim result == (old self).view().links.of(owner)[slot]
  claim @wrote(old self, owner, slot, target, is_supporting)

  previous = @link(owner, slot)
  object = @object(owner)
  if object.width is :wide {
    @write_wide(owner, object.first_wide_slot() + slot, target, is_supporting)
  } else {
    @write_narrow(owner, slot, target, is_supporting)
  }

  previous
}

inline fn Graph.write_wide(
  edit self,
  owner: ObjectId,
  at: Size,
  target: ObjectId,
  is_supporting: Bool,
) {
  spec slot = at - Int((old self).object_at(owner).targets[0])
  proved require @is_valid() and @object_at(owner).width is :wide
  proved require 0 <= slot < @view().links.of(owner).size
  claim @wrote(old self, owner, slot, target, is_supporting)

  @wide_slots[at] = WideSlot { owner, target, is_supporting }
  proof @slots().wrote_wide((old self).slots(), owner, slot, target, is_supporting)
  proof @rewrote(old self, owner, slot, target, is_supporting)
}

internal inline fn Graph.write_narrow(
  edit self,
  owner: ObjectId,
  slot: NarrowSlot,
  target: ObjectId,
  is_supporting: Bool,
) {
  proved require @is_valid() and @object_at(owner).width is not :wide
  proved require slot < @view().links.of(owner).size
  claim @wrote(old self, owner, slot, target, is_supporting)

  edit object = @object(owner)
  object.targets[slot] = target
  object.supporting = with_bit(object.supporting, slot, is_supporting)
  proof @edited(old self, owner)
  proof @slots().wrote_narrow((old self).slots(), owner, slot, target, is_supporting)
  proof @rewrote(old self, owner, slot, target, is_supporting)
}

inline fn with_bit(bits: u8, slot: NarrowSlot, is_set: Bool) -> u8 {
  claim every at in 0..8 {
    has_bit(result, at) == if at == slot { is_set } else { has_bit(bits, at) }
  }

  (bits & ~slot_bit(slot)) | (u8(is_set) << slot)
}
