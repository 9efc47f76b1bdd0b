// The package's calls, which check a user's handles and then edit the forest.
//
// What a call promises its users is claimed in terms of handles, by `has_gained` and `made`. A
// claim whose name ends in `_by_id` describes the same edit in terms of ids. That's no promise to
// users, and is there for the ordered heap, which has to keep a ledger by id in step with this
// heap.
//
// This is in core/ so that what it calls can be `internal`. A `proved require` on a `pub` function
// would have every program that imports the package prove all of it again. test/importer.sh checks.

part proofs/handles

import ./forest { Forest, Work }
import ./graph { Contents, id_at, max_narrow_slots, no_referrer, numbers_needed }
import ./registry { Generation, ObjectId, nobody }
import ./view { View }

// Names an object, but doesn't keep it alive. Once the object is freed, the handle finds nothing.
// Nothing ties a handle to one heap, so use it only with the heap that it came from.
pub type Handle<T> { internal readonly id: ObjectId, internal readonly generation: Generation }
  claim @generation > 0  // The registry gives 0 for an id that isn't in use.

// Without this, other packages couldn't compare handles or use them as keys, though this one could.
pub Handle is Equal

// An ordered heap's handles are those of the plain heap inside it, whose values have another type.
internal fn Handle.retyped<T, U>(self) -> Handle<U> { Handle { id: @id, generation: @generation } }

// Each object has a value, a fixed number of slots that may link to objects, and a count of roots.
pub type ObjectHeap<T: Owned> { forest: Forest<T>, pub readonly size: Size }
  claim @forest.is_sound_with(@size)
  claim every pub method except [get] { @revives_nothing(old self) }

// Why a call was refused. A call that's refused changes nothing.
pub type Refusal = freed | no_such_slot | not_rooted | full

Refusal is Shown {
  fn text(self) -> Text {
    match self {
      :freed => "the object has been freed"
      :no_such_slot => "the object has no slot with that number"
      :not_rooted => "the object has no root to remove"
      :full => "the heap has no room for more objects, slots or roots"
    }
  }
}

pub fn ObjectHeap.new() -> ObjectHeap<T> {
  claim result.size == 0 and result.numbers_used() == 1
  claim every object: Handle<T> { not result.has(object) }

  ObjectHeap { forest: Forest.new(), size: 0 }
}

// Adds an object with empty slots and one root. Link to it and then unroot it, or it stays alive.
pub fn ObjectHeap.insert(edit self, take value: T, slots: Size) -> Handle<T> fails Refusal {
  claim if fails {
    fails :full and identical(self, old self) and @is_full(slots)
  }

  claim if succeeds { @has_gained(old self, result, old value, slots) }
  claim if succeeds { @has_gained_by_id(old self, result, old value, slots) }
  claim terminates

  if not @forest.graph.has_room_for(slots) { fail :full }
  (id, generation) = @forest.add(value, slots)
  @size += 1
  proof @inserted(old self, Handle { id, generation }, old value, slots)
  Handle { id, generation }
}

// Returns the value itself and not a copy, so "if edit heap.get(handle) is some(value)" can change
// it in place.
pub fn ObjectHeap.get(self, object: Handle<T>) -> edit T? {
  if @has(object) { try @forest.graph.value(object.id) } else { none }
}

pub fn ObjectHeap.has(self, object: Handle<T>) -> Bool {
  @forest.graph.ids.generation(object.id) == object.generation
}

// Adds a root. Roots are counted, so each one needs its own unroot.
pub fn ObjectHeap.root(edit self, object: Handle<T>) fails Refusal {
  claim if fails { identical(self, old self) }
  claim succeeds == ((old self).has(object) and (old self).roots_of(object) < u32.max_value())
  claim if fails {
    if (old self).has(object) { fails :full } else { fails :freed }
  }

  claim if succeeds { @made(old self, :root(object), []) }
  claim if succeeds { @made_by_id(old self, :root(object), []) }
  claim terminates

  if @root_count(object) >= u32.max_value() { fail :full }
  @forest.add_root(object.id)
  proof @changed(old self, :root(object), [])
}

// Removes a root, and returns the values of the objects that this freed.
pub fn ObjectHeap.unroot(edit self, object: Handle<T>) -> List<T> fails Refusal {
  claim if fails { identical(self, old self) }
  claim succeeds == ((old self).has(object) and (old self).roots_of(object) > 0)
  claim if fails {
    if (old self).has(object) { fails :not_rooted } else { fails :freed }
  }

  claim if succeeds { @made(old self, :unroot(object), result) }
  claim if succeeds { @made_by_id(old self, :unroot(object), result) }
  claim terminates

  if @root_count(object) == 0 { fail :not_rooted }
  freed = @forest.remove_root(object.id, @size)
  if not freed.is_empty() { @size -= freed.size }
  proof @changed(old self, :unroot(object), freed)
  freed
}

// Points a slot at a target, or empties it if the target is none. Returns the values of the objects
// that were freed by the loss of the slot's old link.
pub fn ObjectHeap.link(edit self, owner: Handle<T>, slot: Int, target: Handle<T>?) -> List<T>
    fails Refusal {
  claim if fails { identical(self, old self) }
  claim fails == not ((old self).has_slot(owner, slot) and (old self).has_or_none(target))
  claim if fails {
    if (old self).lacks_slot(owner, slot) { fails :no_such_slot } else { fails :freed }
  }

  claim if succeeds {
    @links_to(owner, slot, target) and @made(old self, :link(owner, slot, target), result)
  }

  claim if succeeds and not (old self).holds_support(owner, slot) {
    result.is_empty() and @has_same_objects(old self) and @work() == (old self).work()
  }

  claim if succeeds { @made_by_id(old self, :link(owner, slot, target), result) }
  claim terminates

  @check_slot(owner, slot)
  target_id = if target is some(object) { @live_id(object) } else { nobody }
  proof @finds_support(owner, slot)
  freed = @forest.set_link(owner.id, slot, target_id)
  if not freed.is_empty() { @size -= freed.size }
  proof @changed(old self, :link(owner, slot, target), freed)
  proof @keeps_owner(old self, owner, slot, target, freed)
  proof if not (old self).holds_support(owner, slot) {
    @kept_objects(old self, owner, slot, target_id)
  }

  freed
}

// Empties a slot, and returns the values of the objects that this freed.
pub fn ObjectHeap.unlink(edit self, owner: Handle<T>, slot: Int) -> List<T> fails Refusal {
  claim if fails { identical(self, old self) }
  claim fails == not (old self).has_slot(owner, slot)
  claim if fails {
    if (old self).has(owner) { fails :no_such_slot } else { fails :freed }
  }

  claim if succeeds {
    @links_to(owner, slot, none) and @made(old self, :link(owner, slot, none), result)
  }

  claim if succeeds and not (old self).holds_support(owner, slot) {
    result.is_empty() and @has_same_objects(old self) and @work() == (old self).work()
  }

  claim terminates

  @link(owner, slot, none)
}

// Removes every root, and so frees every object and returns all the values. The heap can be used
// again, and no earlier handle will find anything in it.
pub fn ObjectHeap.clear(edit self) -> List<T> {
  claim @size == 0 and every object: Handle<T> { not @has(object) }
  claim @made(old self, :clear, result)
  claim @made_by_id(old self, :clear, result)
  claim terminates

  freed = @forest.remove_all_roots(@size)
  @size = 0
  freed
}

// Returns the object that a slot links to, or none if the slot is empty.
pub fn ObjectHeap.target(self, owner: Handle<T>, slot: Int) -> Handle<T>? fails Refusal {
  claim succeeds == @has_slot(owner, slot)
  claim if fails {
    if @has(owner) { fails :no_such_slot } else { fails :freed }
  }

  claim if succeeds { @links_to(owner, slot, result) }

  @check_slot(owner, slot)
  proof @finds_support(owner, slot)
  id = @forest.graph.link(owner.id, slot).target
  @forest.graph.prefetch(id)  // The caller's next calls are likely to need it.
  @handle_or_none(id)
}

pub fn ObjectHeap.slot_count(self, object: Handle<T>) -> Size fails Refusal {
  claim succeeds == @has(object)
  claim if fails { fails :freed }
  claim if succeeds { result == @slots_of(object) }

  @forest.slot_count(@live_id(object))
}

pub fn ObjectHeap.root_count(self, object: Handle<T>) -> Size fails Refusal {
  claim succeeds == @has(object)
  claim if fails { fails :freed }
  claim if succeeds { result == @roots_of(object) }

  @forest.root_count(@live_id(object))
}

// Calls visit with each object, in no particular order. It stops at the first call that fails.
pub fn ObjectHeap.each<T: Owned, E>(self, visit: fn(Handle<T>, T) fails E) fails E {
  for at, cell in @forest.graph.cells {
    proof @forest.graph.describes(id_at(at))
    if cell is :occupied(_, value) { visit(@handle(ObjectId(at)), value) }
  }
}

// Returns the object's parent in the forest, or none if a root supports it. Following these gives a
// path that explains why an object is alive.
pub fn ObjectHeap.supporter(self, object: Handle<T>) -> Handle<T>? fails Refusal {
  claim succeeds == @has(object)
  claim if fails { fails :freed }
  claim if succeeds { @is_supported_by(object, result) }

  @handle_or_none(@forest.parent(@live_id(object)))
}

// Says whether a slot holds the one link that supports its target.
pub fn ObjectHeap.is_supporting(self, owner: Handle<T>, slot: Int) -> Bool fails Refusal {
  claim succeeds == @has_slot(owner, slot)
  claim if fails {
    if @has(owner) { fails :no_such_slot } else { fails :freed }
  }

  claim if succeeds { result == @holds_support(owner, slot) }

  @check_slot(owner, slot)
  proof @finds_support(owner, slot)
  @forest.graph.link(owner.id, slot).is_supporting
}

// Returns the work done since the heap was made. Compare two readings to see what an edit cost.
pub fn ObjectHeap.work(self) -> Work { @forest.work }

fn ObjectHeap.handle(self, id: ObjectId) -> Handle<T> {
  proved require @view().has(id)
  claim result.id == id and @has(result)

  Handle { id, generation: @forest.graph.ids.generation(id) }
}

fn ObjectHeap.handle_or_none(self, id: ObjectId) -> Handle<T>? {
  proved require id == nobody or @view().has(id)
  claim @names(result, id)

  if id == nobody { none } else { @handle(id) }
}

fn ObjectHeap.live_id(self, object: Handle<T>) -> ObjectId fails Refusal {
  if not @has(object) { fail :freed }
  object.id
}

fn ObjectHeap.check_slot(self, owner: Handle<T>, slot: Int) fails Refusal {
  slot_count = @slot_count(owner)
  if not 0 <= slot < slot_count { fail :no_such_slot }
}

// The claims are written in terms of these definitions, which are never compiled. The calls that
// read the heap claim to agree with them.

spec fn ObjectHeap.view(self) -> View { @forest.view() }

internal spec fn ObjectHeap.roots_of(self, object: Handle<T>) -> Int {
  if @has(object) { @forest.roots_of(object.id) } else { 0 }
}

internal spec fn ObjectHeap.slots_of(self, object: Handle<T>) -> Int {
  if @has(object) { @view().links.of(object.id).size } else { 0 }
}

internal spec fn ObjectHeap.has_slot(self, owner: Handle<T>, slot: Int) -> Bool {
  0 <= slot < @slots_of(owner)
}

internal spec fn ObjectHeap.lacks_slot(self, owner: Handle<T>, slot: Int) -> Bool {
  @has(owner) and not @has_slot(owner, slot)
}

internal spec fn ObjectHeap.has_or_none(self, target: Handle<T>?) -> Bool {
  if target is some(object) { @has(object) } else { true }
}

// Whether an id is that of a live object with this handle, or else both stand for none.
spec fn ObjectHeap.names(self, handle: Handle<T>?, id: ObjectId) -> Bool {
  if handle is some(object) { @has(object) and object.id == id } else { id == nobody }
}

internal spec fn ObjectHeap.links_to(
  self,
  owner: Handle<T>,
  slot: Int,
  target: Handle<T>?,
) -> Bool {
  @has_slot(owner, slot) and @names(target, @view().links.of(owner.id)[slot].target)
}

internal spec fn ObjectHeap.is_supported_by(self, object: Handle<T>, parent: Handle<T>?) -> Bool {
  @has(object) and @names(parent, @view().parent(object.id))
}

// Whether a slot holds the link that its target names as its support.
internal spec fn ObjectHeap.holds_support(self, owner: Handle<T>, slot: Int) -> Bool {
  if not @has_slot(owner, slot) { return false }
  target = @view().links.of(owner.id)[slot].target
  @view().parent(target) == owner.id and @view().supporting_slot(target) == slot
}

spec fn ObjectHeap.has_same_objects(self, other: ObjectHeap<T>) -> Bool {
  @size == other.size and every object: Handle<T> { identical(@get(object), other.get(object)) }
}

// Whether a handle is to a live object, or to one that had its id earlier.
internal spec fn ObjectHeap.has_issued(self, object: Handle<T>) -> Bool {
  object.generation <= @forest.graph.contents().generation(object.id)
}

internal spec fn ObjectHeap.revives_nothing(self, earlier: ObjectHeap<T>) -> Bool {
  every object: Handle<T> {
    if earlier.has_issued(object) {
      @has_issued(object) and (earlier.has(object) or not @has(object))
    }
  }
}

// Ids and the slots of wide objects share 2^32 numbers. Those of freed objects are kept for reuse.
internal spec fn ObjectHeap.numbers_used(self) -> Int { @forest.graph.contents().numbers_used() }

// An object might not fit in the numbers that are left. If it's narrow, no id can be reused either.
internal spec fn ObjectHeap.is_full(self, slots: Int) -> Bool {
  contents = @forest.graph.contents()
  @numbers_used() + numbers_needed(slots) > 1 << 32
    and (slots > max_narrow_slots
      or every id: ObjectId { Int(id) >= contents.values.size or contents.is_taken(id) })
}

// An object has been inserted, with its value, empty slots, one root and a handle that has never
// been issued. The others are as they were.
internal spec fn ObjectHeap.has_gained(
  self,
  earlier: ObjectHeap<T>,
  new: Handle<T>,
  value: T,
  slots: Int,
) -> Bool {
  identical(@get(new), some(value))
    and @roots_of(new) == 1
    and @slots_of(new) == slots
    and (every slot in 0..slots { @links_to(new, slot, none) })
    and not earlier.has_issued(new)
    and @keeps_all_but(earlier, new)
    and @revives_nothing(earlier)
    and @size == earlier.size + 1
    and @numbers_used() <= earlier.numbers_used() + numbers_needed(slots)
}

spec fn ObjectHeap.keeps_all_but(self, earlier: ObjectHeap<T>, new: Handle<T>) -> Bool {
  every object: Handle<T> {
    if object != new {
      identical(@get(object), earlier.get(object))
        and @roots_of(object) == earlier.roots_of(object)
        and @slots_of(object) == earlier.slots_of(object)
        and every slot in 0..@slots_of(object) {
          every target: Handle<T>? {
            @links_to(object, slot, target) == earlier.links_to(object, slot, target)
          }
        }
    }
  }
}

internal spec type Edit<T> =
  | root(Handle<T>)
  | unroot(Handle<T>)
  | link(Handle<T>, Int, Handle<T>?)
  | clear

// The roots and links that there would be after an edit, if nothing were freed.
internal spec fn ObjectHeap.roots_after(self, change: Edit<T>, object: Handle<T>) -> Int {
  if change is :clear { return 0 }
  @roots_of(object) + Int(change == :root(object)) - Int(change == :unroot(object))
}

internal spec fn ObjectHeap.links_after(
  self,
  change: Edit<T>,
  owner: Handle<T>,
  slot: Int,
  target: Handle<T>?,
) -> Bool {
  if change is :link(edited, at, new) and edited == owner and at == slot { return target == new }
  @links_to(owner, slot, target)
}

// An edit has been made. Whatever has a root is still there, and so is whatever a survivor links
// to. The survivors are otherwise as they were, and `freed` has the others' values, once each.
internal spec fn ObjectHeap.made(
  self,
  earlier: ObjectHeap<T>,
  change: Edit<T>,
  freed: [T],
) -> Bool {
  (every object: Handle<T> { @roots_of(object) == earlier.roots_after(change, object) })
    and (every object: Handle<T> {
      if @has(object) {
        identical(@get(object), earlier.get(object))
          and @slots_of(object) == earlier.slots_of(object)
          and every slot in 0..@slots_of(object) {
            every target: Handle<T>? {
              @links_to(object, slot, target) == earlier.links_after(change, object, slot, target)
            }
          }
      }
    })
    and (every value: T {
      @copies(value) + freed.count(item => identical(item, value)) == earlier.copies(value)
    })
    and @size + freed.size == earlier.size
    and @numbers_used() <= earlier.numbers_used()
}

// How many live objects have this value.
spec fn ObjectHeap.copies(self, value: T) -> Int { @forest.graph.contents().copies(value) }
