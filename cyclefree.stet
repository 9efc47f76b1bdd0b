// A heap of linked objects that frees each one the moment that no root can reach it, even if it's
// part of a cycle. The call that cuts the last path returns the dead objects' values.

pub module

import ./core/forest { Forest }
import ./core/graph { LinkId, ObjectId }

// An id that reaches this generation is never used again, since starting over at 0 would revive
// its old handles.
const last_generation: u32 = 0xffff_ffff

// Names an object, but doesn't keep it alive. Once the object is freed, the handle finds nothing.
// Nothing ties a handle to one heap, so use it only with the heap that it came from.
pub type Handle<T> { id: ObjectId, generation: u32 }

// Without this, other packages couldn't compare handles or use them as keys, though this one could.
pub Handle is Equal

// The generation counts the objects with this id that have been freed.
type Entry<T: Owned> { generation: u32, value: T? }

// Each object has a value, a fixed number of slots that may link to objects, and a count of roots.
pub type ObjectHeap<T: Owned> { forest: Forest, entries: List<Entry<T>>, pub readonly size: Size }
  // No freed value is held over for a later call.
  claim @forest.freed.is_empty()

// Counts the searches that lost supports have started, and the steps that those took.
pub type Work = forest.Work

// Why a call was refused. A call that's refused changes nothing.
pub type Refusal = freed | no_such_slot | not_rooted | full

Refusal is Shown {
  fn text(self) -> Text {
    match self {
      :freed => "the object has been freed"
      :no_such_slot => "the object has no slot with that number"
      :not_rooted => "the object has no root to remove"
      :full => "the heap has no room for more objects, slots or roots"
    }
  }
}

pub fn ObjectHeap.new() -> ObjectHeap<T> {
  ObjectHeap { forest: Forest.new(), entries: [], size: 0 }
}

// Adds an object with empty slots and one root. Link to it and then unroot it, or it stays alive.
pub fn ObjectHeap.insert(edit self, take value: T, slots: Size) -> Handle<T> fails Refusal {
  claim if fails { identical(self, old self) }
  claim if succeeds {
    identical(@get(result), some(old value)) and @roots_of(result) == 1
  }

  slot_count = u32.of(slots) else fail :full
  id = @forest.add(slot_count) else fail :full
  if Int(id) == @entries.size { @entries.push(Entry { generation: 0, value: none }) }
  @entries[Int(id)].value = value
  @size += 1
  @handle(id)
}

// Returns the value itself and not a copy, so "if edit heap.get(handle) is some(value)" can change
// it in place.
pub fn ObjectHeap.get(self, object: Handle<T>) -> edit T? {
  edit entry = try @entries.get(Int(object.id))
  if entry.generation == object.generation { try entry.value } else { none }
}

pub fn ObjectHeap.has(self, object: Handle<T>) -> Bool { @get(object) is not none }

// Adds a root. Roots are counted, so each one needs its own unroot.
pub fn ObjectHeap.root(edit self, object: Handle<T>) fails Refusal {
  claim if fails { identical(self, old self) }
  claim succeeds == ((old self).has(object) and (old self).roots_of(object) < u32.max_value())

  if @root_count(object) == u32.max_value() { fail :full }
  @forest.add_root(object.id)
}

// Removes a root, and returns the values of the objects that this freed.
pub fn ObjectHeap.unroot(edit self, object: Handle<T>) -> List<T> fails Refusal {
  claim if fails { identical(self, old self) }
  claim succeeds == ((old self).has(object) and (old self).roots_of(object) > 0)

  if @root_count(object) == 0 { fail :not_rooted }
  @forest.remove_root(object.id)
  take_freed(edit @forest, edit @entries, edit @size)
}

// Points a slot at a target, or empties it if the target is none. Returns the values of the objects
// that were freed by the loss of the slot's old link.
pub fn ObjectHeap.link(edit self, owner: Handle<T>, slot: Int, target: Handle<T>?) -> List<T>
    fails Refusal {
  claim if fails { identical(self, old self) }
  claim fails == not ((old self).has_slot(owner, slot) and (old self).has_or_none(target))
  claim if succeeds and not (old self).holds_support(owner, slot) {
    result.is_empty() and @has_same_objects(old self) and @work() == (old self).work()
  }

  link = @link_id(owner, slot)
  if target is some(object) and not @has(object) { fail :freed }
  @forest.set_link(link, target?.id)
  take_freed(edit @forest, edit @entries, edit @size)
}

// Empties a slot, and returns the values of the objects that this freed.
pub fn ObjectHeap.unlink(edit self, owner: Handle<T>, slot: Int) -> List<T> fails Refusal {
  claim if fails { identical(self, old self) }
  claim fails == not (old self).has_slot(owner, slot)
  claim if succeeds and not (old self).holds_support(owner, slot) {
    result.is_empty() and @has_same_objects(old self) and @work() == (old self).work()
  }

  @link(owner, slot, none)
}

// Returns the object that a slot links to, or none if the slot is empty.
pub fn ObjectHeap.target(self, owner: Handle<T>, slot: Int) -> Handle<T>? fails Refusal {
  @handle(try @forest.graph.link(@link_id(owner, slot)).target)
}

pub fn ObjectHeap.slot_count(self, object: Handle<T>) -> Size fails Refusal {
  @forest.graph.object(@live_id(object)).slot_count
}

pub fn ObjectHeap.root_count(self, object: Handle<T>) -> Size fails Refusal {
  @forest.graph.object(@live_id(object)).root_count
}

// Calls visit with each object, in no particular order. It stops at the first call that fails.
pub fn ObjectHeap.each<T: Owned, E>(self, visit: fn(Handle<T>, T) fails E) fails E {
  for at, entry in @entries {
    if entry.value is some(value) { visit(@handle(ObjectId(at)), value) }
  }
}

// Returns the object's parent in the forest, or none if a root supports it. Following these gives a
// path that explains why an object is alive.
pub fn ObjectHeap.supporter(self, object: Handle<T>) -> Handle<T>? fails Refusal {
  @handle(try @forest.parent(@live_id(object)))
}

// Says whether a slot holds the one link that supports its target.
pub fn ObjectHeap.is_supporting(self, owner: Handle<T>, slot: Int) -> Bool fails Refusal {
  claim if succeeds { result == @holds_support(owner, slot) }

  @forest.is_supporting(@link_id(owner, slot))
}

// Returns the work done since the heap was made. Compare two readings to see what an edit cost.
pub fn ObjectHeap.work(self) -> Work { @forest.work }

fn ObjectHeap.handle(self, id: ObjectId) -> Handle<T> {
  Handle { id, generation: @entries[Int(id)].generation }
}

fn ObjectHeap.live_id(self, object: Handle<T>) -> ObjectId fails Refusal {
  if not @has(object) { fail :freed }
  object.id
}

fn ObjectHeap.link_id(self, owner: Handle<T>, slot: Int) -> LinkId fails Refusal {
  object = @forest.graph.object(@live_id(owner))
  if not 0 <= slot < object.slot_count { fail :no_such_slot }
  object.slot(slot)
}

// Takes the values out of the objects that the forest has just freed, and expires their handles.
fn take_freed<T: Owned>(edit forest: Forest, edit entries: [Entry<T>], edit size: Size) -> List<T> {
  var values = List<T>()
  if forest.freed.is_empty() { return values }
  values.reserve(forest.freed.size)
  size -= forest.freed.size
  forest.recycle_freed(id => {
    edit entry = entries[Int(id)]
    values.push(entry.value.take() else panic("an object is freed only once"))
    entry.generation += 1
    entry.generation < last_generation
  })

  values
}

// The claims above are written in terms of these definitions, which are never compiled.

spec fn ObjectHeap.roots_of(self, object: Handle<T>) -> Int {
  @forest.graph.object(object.id).root_count
}

spec fn ObjectHeap.has_same_objects(self, other: ObjectHeap<T>) -> Bool {
  @size == other.size and every object: Handle<T> { identical(@get(object), other.get(object)) }
}

spec fn ObjectHeap.has_slot(self, owner: Handle<T>, slot: Int) -> Bool {
  @has(owner) and 0 <= slot < @forest.graph.object(owner.id).slot_count
}

spec fn ObjectHeap.has_or_none(self, target: Handle<T>?) -> Bool {
  if target is some(object) { @has(object) } else { true }
}

spec fn ObjectHeap.holds_support(self, owner: Handle<T>, slot: Int) -> Bool {
  @forest.is_support(@forest.graph.object(owner.id).slot(slot))
}
