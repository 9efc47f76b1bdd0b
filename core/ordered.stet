// A heap that hands its freed objects back in an order that's safe for cleanup.
//
// A plain heap inside it decides what's freed, and when. That heap's values are just the objects'
// ids, and it has forgotten an object's links by the time that it returns one. So a ledger keeps a
// copy of them, along with the user's values and their ages.

import ./forest { Work }
import ./heap { Handle, ObjectHeap, Refusal, insert_own_id }
import ./ledger { Group, Ledger }
import ./registry { nobody }

pub type OrderedHeap<T: Owned> {
  plain: ObjectHeap<Int>,
  ledger: Ledger<T>,
  pub readonly size: Size,
}

pub fn OrderedHeap.new() -> OrderedHeap<T> {
  OrderedHeap { plain: ObjectHeap.new(), ledger: Ledger.new(), size: 0 }
}

// Adds an object with empty slots and one root. It's newer than every other.
pub fn OrderedHeap.insert(edit self, take value: T, slots: Size) -> Handle<T> fails Refusal {
  object = outer<T>(insert_own_id(edit @plain, slots))
  @ledger.enter(object, value, slots)
  @size = @plain.size
  object
}

// Returns the value itself and not a copy, so that it can be changed in place.
pub fn OrderedHeap.get(self, object: Handle<T>) -> edit T? {
  if @has(object) { try @ledger.value(object.id) } else { none }
}

pub fn OrderedHeap.has(self, object: Handle<T>) -> Bool { @plain.has(inner(object)) }

// Adds a root. Roots are counted, so each one needs its own unroot.
pub fn OrderedHeap.root(edit self, object: Handle<T>) fails Refusal { @plain.root(inner(object)) }

// Removes a root, and returns the objects that this freed.
pub fn OrderedHeap.unroot(edit self, object: Handle<T>) -> List<Group<T>> fails Refusal {
  freed = @plain.unroot(inner(object))
  @size = @plain.size
  @ledger.hand_back(freed)
}

// Points a slot at a target, or empties it if the target is none. Returns the objects that were
// freed by the loss of the slot's old link.
pub fn OrderedHeap.link(
  edit self,
  owner: Handle<T>,
  slot: Int,
  target: Handle<T>?,
) -> List<Group<T>> fails Refusal {
  freed = @plain.link(inner(owner), slot, target.map(object => inner(object)))
  @size = @plain.size
  @ledger.write(owner.id, slot, target?.id else nobody)
  @ledger.hand_back(freed)
}

// Empties a slot, and returns the objects that this freed.
pub fn OrderedHeap.unlink(edit self, owner: Handle<T>, slot: Int) -> List<Group<T>> fails Refusal {
  @link(owner, slot, none)
}

// Removes every root, and returns every object. The heap can be used again, and no earlier handle
// will find anything in it.
pub fn OrderedHeap.clear(edit self) -> List<Group<T>> {
  freed = @plain.clear()
  @size = @plain.size
  @ledger.hand_back(freed)
}

// Returns the object that a slot links to, or none if the slot is empty.
pub fn OrderedHeap.target(self, owner: Handle<T>, slot: Int) -> Handle<T>? fails Refusal {
  @plain.target(inner(owner), slot).map(object => outer<T>(object))
}

pub fn OrderedHeap.slot_count(self, object: Handle<T>) -> Size fails Refusal {
  @plain.slot_count(inner(object))
}

pub fn OrderedHeap.root_count(self, object: Handle<T>) -> Size fails Refusal {
  @plain.root_count(inner(object))
}

// Calls visit with each object, in no particular order. It stops at the first call that fails.
pub fn OrderedHeap.each<T: Owned, E>(self, visit: fn(Handle<T>, T) fails E) fails E {
  @plain.each((object, _) => {
    visit(outer<T>(object), @ledger.value(object.id) else panic("a live object has an entry"))
  })
}

// Returns the object's parent in the forest, or none if a root supports it. This has no bearing on
// the order of cleanup.
pub fn OrderedHeap.supporter(self, object: Handle<T>) -> Handle<T>? fails Refusal {
  @plain.supporter(inner(object)).map(parent => outer<T>(parent))
}

// Says whether a slot holds the one link that supports its target.
pub fn OrderedHeap.is_supporting(self, owner: Handle<T>, slot: Int) -> Bool fails Refusal {
  @plain.is_supporting(inner(owner), slot)
}

// Returns the work that repairs have done, as a plain heap does. Ordering isn't counted.
pub fn OrderedHeap.work(self) -> Work { @plain.work() }

fn inner<T>(object: Handle<T>) -> Handle<Int> { object.retyped<Int>() }

fn outer<T>(object: Handle<Int>) -> Handle<T> { object.retyped<T>() }
