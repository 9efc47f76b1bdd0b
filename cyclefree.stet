// A heap of linked objects that frees each one the moment that no root can reach it, even if it's
// part of a cycle. The call that cuts the last path returns the dead objects' values.

pub module

import ./core/forest { Forest }
import ./core/registry { Generation, ObjectId, nobody }

// Names an object, but doesn't keep it alive. Once the object is freed, the handle finds nothing.
// Nothing ties a handle to one heap, so use it only with the heap that it came from.
pub type Handle<T> { id: ObjectId, generation: Generation }

// Without this, other packages couldn't compare handles or use them as keys, though this one could.
pub Handle is Equal

// Each object has a value, a fixed number of slots that may link to objects, and a count of roots.
pub type ObjectHeap<T: Owned> { forest: Forest<T>, pub readonly size: Size }

// Counts the searches that lost supports have started, and the steps that those took.
pub type Work = forest.Work

// Why a call was refused. A call that's refused changes nothing.
pub type Refusal = freed | no_such_slot | not_rooted | full

Refusal is Shown {
  fn text(self) -> Text {
    match self {
      :freed => "the object has been freed"
      :no_such_slot => "the object has no slot with that number"
      :not_rooted => "the object has no root to remove"
      :full => "the heap has no room for more objects, slots or roots"
    }
  }
}

pub fn ObjectHeap.new() -> ObjectHeap<T> { ObjectHeap { forest: Forest.new(), size: 0 } }

// Adds an object with empty slots and one root. Link to it and then unroot it, or it stays alive.
pub fn ObjectHeap.insert(edit self, take value: T, slots: Size) -> Handle<T> fails Refusal {
  claim if fails { identical(self, old self) }
  claim if succeeds {
    identical(@get(result), some(old value)) and @roots_of(result) == 1
  }

  if not @forest.graph.has_room_for(slots) { fail :full }
  (id, generation) = @forest.add(value, slots)
  @size += 1
  Handle { id, generation }
}

// Returns the value itself and not a copy, so "if edit heap.get(handle) is some(value)" can change
// it in place.
pub fn ObjectHeap.get(self, object: Handle<T>) -> edit T? {
  if @has(object) { try @forest.graph.value(object.id) } else { none }
}

pub fn ObjectHeap.has(self, object: Handle<T>) -> Bool {
  @forest.graph.ids.generation(object.id) == object.generation
}

// Adds a root. Roots are counted, so each one needs its own unroot.
pub fn ObjectHeap.root(edit self, object: Handle<T>) fails Refusal {
  claim if fails { identical(self, old self) }
  claim succeeds == ((old self).has(object) and (old self).roots_of(object) < u32.max_value())

  if @root_count(object) >= u32.max_value() { fail :full }
  @forest.add_root(object.id)
}

// Removes a root, and returns the values of the objects that this freed.
pub fn ObjectHeap.unroot(edit self, object: Handle<T>) -> List<T> fails Refusal {
  claim if fails { identical(self, old self) }
  claim succeeds == ((old self).has(object) and (old self).roots_of(object) > 0)

  if @root_count(object) == 0 { fail :not_rooted }
  @count_freed(@forest.remove_root(object.id, @size))
}

// Points a slot at a target, or empties it if the target is none. Returns the values of the objects
// that were freed by the loss of the slot's old link.
pub fn ObjectHeap.link(edit self, owner: Handle<T>, slot: Int, target: Handle<T>?) -> List<T>
    fails Refusal {
  claim if fails { identical(self, old self) }
  claim fails == not ((old self).has_slot(owner, slot) and (old self).has_or_none(target))
  claim if succeeds and not (old self).holds_support(owner, slot) {
    result.is_empty() and @has_same_objects(old self) and @work() == (old self).work()
  }

  @check_slot(owner, slot)
  target_id = if target is some(object) { @live_id(object) } else { nobody }
  @count_freed(@forest.set_link(owner.id, slot, target_id))
}

// Empties a slot, and returns the values of the objects that this freed.
pub fn ObjectHeap.unlink(edit self, owner: Handle<T>, slot: Int) -> List<T> fails Refusal {
  claim if fails { identical(self, old self) }
  claim fails == not (old self).has_slot(owner, slot)
  claim if succeeds and not (old self).holds_support(owner, slot) {
    result.is_empty() and @has_same_objects(old self) and @work() == (old self).work()
  }

  @link(owner, slot, none)
}

// Returns the object that a slot links to, or none if the slot is empty.
pub fn ObjectHeap.target(self, owner: Handle<T>, slot: Int) -> Handle<T>? fails Refusal {
  @check_slot(owner, slot)
  id = @forest.graph.link(owner.id, slot).target
  @forest.graph.prefetch(id)  // The caller's next calls are likely to need it.
  @handle_or_none(id)
}

pub fn ObjectHeap.slot_count(self, object: Handle<T>) -> Size fails Refusal {
  @forest.graph.object(@live_id(object)).slot_count()
}

pub fn ObjectHeap.root_count(self, object: Handle<T>) -> Size fails Refusal {
  @forest.root_count(@live_id(object))
}

// Calls visit with each object, in no particular order. It stops at the first call that fails.
pub fn ObjectHeap.each<T: Owned, E>(self, visit: fn(Handle<T>, T) fails E) fails E {
  for at, cell in @forest.graph.cells {
    if cell is :occupied(_, value) { visit(@handle(ObjectId(at)), value) }
  }
}

// Returns the object's parent in the forest, or none if a root supports it. Following these gives a
// path that explains why an object is alive.
pub fn ObjectHeap.supporter(self, object: Handle<T>) -> Handle<T>? fails Refusal {
  @handle_or_none(@forest.parent(@live_id(object)))
}

// Says whether a slot holds the one link that supports its target.
pub fn ObjectHeap.is_supporting(self, owner: Handle<T>, slot: Int) -> Bool fails Refusal {
  claim if succeeds { result == @holds_support(owner, slot) }

  @check_slot(owner, slot)
  @forest.graph.link(owner.id, slot).is_supporting
}

// Returns the work done since the heap was made. Compare two readings to see what an edit cost.
pub fn ObjectHeap.work(self) -> Work { @forest.work }

fn ObjectHeap.handle(self, id: ObjectId) -> Handle<T> {
  Handle { id, generation: @forest.graph.ids.generation(id) }
}

fn ObjectHeap.handle_or_none(self, id: ObjectId) -> Handle<T>? {
  if id == nobody { none } else { @handle(id) }
}

fn ObjectHeap.live_id(self, object: Handle<T>) -> ObjectId fails Refusal {
  if not @has(object) { fail :freed }
  object.id
}

fn ObjectHeap.check_slot(self, owner: Handle<T>, slot: Int) fails Refusal {
  slot_count = @slot_count(owner)
  if not 0 <= slot < slot_count { fail :no_such_slot }
}

fn ObjectHeap.count_freed(edit self, take values: List<T>) -> List<T> {
  if not values.is_empty() { @size -= values.size }
  values
}

// The claims above are written in terms of these definitions, which are never compiled.

spec fn ObjectHeap.roots_of(self, object: Handle<T>) -> Int { @forest.root_count(object.id) }

spec fn ObjectHeap.has_same_objects(self, other: ObjectHeap<T>) -> Bool {
  @size == other.size and every object: Handle<T> { identical(@get(object), other.get(object)) }
}

spec fn ObjectHeap.has_slot(self, owner: Handle<T>, slot: Int) -> Bool {
  @has(owner) and 0 <= slot < @forest.graph.object(owner.id).slot_count()
}

spec fn ObjectHeap.has_or_none(self, target: Handle<T>?) -> Bool {
  if target is some(object) { @has(object) } else { true }
}

spec fn ObjectHeap.holds_support(self, owner: Handle<T>, slot: Int) -> Bool {
  @forest.graph.link(owner.id, slot).is_supporting
}
