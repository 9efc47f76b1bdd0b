// A heap that hands its freed objects back in an order that's safe for cleanup.
//
// A plain heap inside it decides what's freed, and when. That heap's values are just the objects'
// ids, and it has forgotten an object's links by the time that it returns one. So a ledger keeps a
// copy of them, along with the user's values, their ages and their marks.

part proofs/entries

import ./forest { Work }
import ./graph { Contents, id_at }
import ./heap { Edit, Handle, ObjectHeap, Refusal }
import ./ledger { Group, Ledger }
import ./registry { ObjectId, nobody }

pub type OrderedHeap<T: Owned> {
  plain: ObjectHeap<Int>,
  internal readonly ledger: Ledger<T>,
  pub readonly size: Size,
}
  claim @size == @plain.size and @ledger.is_valid() and agree(@ledger, @plain.contents())
  claim every pub method except [get] { @revives_nothing(old self) }

pub fn OrderedHeap.new() -> OrderedHeap<T> {
  claim result.size == 0 and result.plain.numbers_used() == 1
  claim every object: Handle<T> { not result.has(object) }

  plain = ObjectHeap<Int>.new()
  OrderedHeap { plain, ledger: Ledger.new(), size: 0 }
}

// Adds an object with empty slots and one root. It's newer than every other.
pub fn OrderedHeap.insert(edit self, take value: T, slots: Size) -> Handle<T> fails Refusal {
  claim if fails {
    fails :full and identical(self, old self) and @plain.is_full(slots)
  }

  claim if succeeds {
    @plain.has_gained(old @plain, inner(result), Int(result.id), slots)
      and @plain.has_gained_by_id(old @plain, inner(result), Int(result.id), slots)
  }

  claim if succeeds { @has_newest(old self, result, old value) }
  claim terminates

  object = outer<T>(insert_own_id(edit @plain, slots))
  @ledger.enter(object, value, slots)
  @size = @plain.size
  proof agree_on_entry(@ledger, old @ledger, @plain, old @plain, object, old value, slots)
  proof @inserted(old self, object, old value, slots)
  object
}

// Returns the value itself and not a copy, so that it can be changed in place.
pub fn OrderedHeap.get(self, object: Handle<T>) -> edit T? {
  if @has(object) { try @ledger.value(object.id) } else { none }
}

pub fn OrderedHeap.has(self, object: Handle<T>) -> Bool { @plain.has(inner(object)) }

// Adds a root. Roots are counted, so each one needs its own unroot.
pub fn OrderedHeap.root(edit self, object: Handle<T>) fails Refusal {
  claim if fails { identical(self, old self) }
  claim succeeds == ((old self).has(object) and (old self).roots_of(object) < u32.max_value())
  claim if fails {
    if (old self).has(object) { fails :full } else { fails :freed }
  }

  claim if succeeds { @made(old self, :root(inner(object)), []) }
  claim terminates

  @plain.root(inner(object))
  proof agree_on_removal(@ledger, @ledger, @plain.contents(), (old @plain).contents(), [])
}

// Removes a root, and returns the objects that this freed.
pub fn OrderedHeap.unroot(edit self, object: Handle<T>) -> List<Group<T>> fails Refusal {
  claim if fails { identical(self, old self) }
  claim succeeds == ((old self).has(object) and (old self).roots_of(object) > 0)
  claim if fails {
    if (old self).has(object) { fails :not_rooted } else { fails :freed }
  }

  claim if succeeds { @made(old self, :unroot(inner(object)), result) }
  claim terminates

  freed = @plain.unroot(inner(object))
  @size = @plain.size
  proof names_the_freed(old @ledger, @plain.contents(), (old @plain).contents(), freed)
  groups = @ledger.hand_back(freed)
  proof @changed(old self, old @ledger, :unroot(inner(object)), freed, groups)
  groups
}

// Points a slot at a target, or empties it if the target is none. Returns the objects that were
// freed by the loss of the slot's old link.
pub fn OrderedHeap.link(
  edit self,
  owner: Handle<T>,
  slot: Int,
  target: Handle<T>?,
) -> List<Group<T>> fails Refusal {
  spec change = Edit<Int>.link(inner(owner), slot, inner_or_none(target))
  claim if fails { identical(self, old self) }
  claim fails
    == not ((old self).has_slot(owner, slot) and (old @plain).has_or_none(inner_or_none(target)))
  claim if fails {
    if (old @plain).lacks_slot(inner(owner), slot) { fails :no_such_slot } else { fails :freed }
  }

  claim if succeeds {
    @links_to(owner, slot, target) and @made(old self, change, result)
  }

  claim if succeeds and not (old @plain).holds_support(inner(owner), slot) {
    result.is_empty() and @size == old @size and @work() == (old self).work()
  }

  claim terminates

  freed = @plain.link(inner(owner), slot, inner_or_none(target))
  @size = @plain.size
  @ledger.write(owner.id, slot, target?.id else nobody)
  spec written = @ledger
  proof agree_on_link(written, old @ledger, old @plain, inner(owner), slot, inner_or_none(target))
  proof names_the_freed(written, @plain.contents(), (old @plain).contents_after(change), freed)
  groups = @ledger.hand_back(freed)
  proof agree_on_removal(
    @ledger,
    written,
    @plain.contents(),
    (old @plain).contents_after(change),
    freed,
  )
  proof @changed(old self, written, change, freed, groups)
  groups
}

// Empties a slot, and returns the objects that this freed.
pub fn OrderedHeap.unlink(edit self, owner: Handle<T>, slot: Int) -> List<Group<T>> fails Refusal {
  claim if fails { identical(self, old self) }
  claim fails == not (old self).has_slot(owner, slot)
  claim if fails {
    if (old self).has(owner) { fails :no_such_slot } else { fails :freed }
  }

  claim if succeeds {
    @links_to(owner, slot, none) and @made(old self, :link(inner(owner), slot, none), result)
  }

  claim if succeeds and not (old @plain).holds_support(inner(owner), slot) {
    result.is_empty() and @size == old @size and @work() == (old self).work()
  }

  claim terminates

  @link(owner, slot, none)
}

// Removes every root, and returns every object. The heap can be used again, and no earlier handle
// will find anything in it.
pub fn OrderedHeap.clear(edit self) -> List<Group<T>> {
  claim @size == 0 and every object: Handle<T> { not @has(object) }
  claim @made(old self, :clear, result)
  claim terminates

  freed = @plain.clear()
  @size = @plain.size
  proof names_the_freed(old @ledger, @plain.contents(), (old @plain).contents(), freed)
  groups = @ledger.hand_back(freed)
  groups
}

// Marks an object as late. Of the objects that are freed with it, it comes after every unmarked one
// that no late one leads to. It still comes before any that it leads to, or with them if they form
// a ring. Marks aren't counted.
pub fn OrderedHeap.mark_late(edit self, object: Handle<T>) fails Refusal {
  claim succeeds == (old self).has(object)
  claim if fails { fails :freed and identical(self, old self) }
  claim if succeeds { @has_marked(old self, object, true) }
  claim terminates

  @ledger.set_mark(@live_id(object), true)
}

// Takes off an object's mark, if it has one.
pub fn OrderedHeap.unmark_late(edit self, object: Handle<T>) fails Refusal {
  claim succeeds == (old self).has(object)
  claim if fails { fails :freed and identical(self, old self) }
  claim if succeeds { @has_marked(old self, object, false) }
  claim terminates

  @ledger.set_mark(@live_id(object), false)
}

pub fn OrderedHeap.is_late(self, object: Handle<T>) -> Bool fails Refusal {
  claim succeeds == @has(object)
  claim if fails { fails :freed }
  claim if succeeds { result == @mark_of(object) }

  @ledger.mark(@live_id(object))
}

// Returns the object that a slot links to, or none if the slot is empty.
pub fn OrderedHeap.target(self, owner: Handle<T>, slot: Int) -> Handle<T>? fails Refusal {
  claim succeeds == @has_slot(owner, slot)
  claim if fails {
    if @has(owner) { fails :no_such_slot } else { fails :freed }
  }

  claim if succeeds { @links_to(owner, slot, result) }

  @plain.target(inner(owner), slot).map(object => outer<T>(object))
}

pub fn OrderedHeap.slot_count(self, object: Handle<T>) -> Size fails Refusal {
  claim succeeds == @has(object)
  claim if fails { fails :freed }
  claim if succeeds { result == @slots_of(object) }

  @plain.slot_count(inner(object))
}

pub fn OrderedHeap.root_count(self, object: Handle<T>) -> Size fails Refusal {
  claim succeeds == @has(object)
  claim if fails { fails :freed }
  claim if succeeds { result == @roots_of(object) }

  @plain.root_count(inner(object))
}

// Calls visit with each object, in no particular order. It stops at the first call that fails.
pub fn OrderedHeap.each<T: Owned, E>(self, visit: fn(Handle<T>, T) fails E) fails E {
  @plain.each((object, _) => {
    visit(outer<T>(object), @ledger.value(object.id) else panic("a live object has an entry"))
  })
}

// Returns the object's parent in the forest, or none if a root supports it. This has no bearing on
// the order of cleanup.
pub fn OrderedHeap.supporter(self, object: Handle<T>) -> Handle<T>? fails Refusal {
  claim succeeds == @has(object)
  claim if fails { fails :freed }
  claim if succeeds { @plain.is_supported_by(inner(object), inner_or_none(result)) }

  @plain.supporter(inner(object)).map(parent => outer<T>(parent))
}

// Says whether a slot holds the one link that supports its target.
pub fn OrderedHeap.is_supporting(self, owner: Handle<T>, slot: Int) -> Bool fails Refusal {
  claim succeeds == @has_slot(owner, slot)
  claim if fails {
    if @has(owner) { fails :no_such_slot } else { fails :freed }
  }

  claim if succeeds { result == @plain.holds_support(inner(owner), slot) }

  @plain.is_supporting(inner(owner), slot)
}

// Returns the work that repairs have done, as a plain heap does. Ordering isn't counted.
pub fn OrderedHeap.work(self) -> Work { @plain.work() }

// Adds an object whose value is its own id, so that the call that frees it will name it.
fn insert_own_id(edit heap: ObjectHeap<Int>, slots: Size) -> Handle<Int> fails Refusal {
  claim if fails {
    fails :full and identical(heap, old heap) and heap.is_full(slots)
  }

  claim if succeeds { heap.has_gained(old heap, result, Int(result.id), slots) }
  claim if succeeds {
    heap.has_gained_by_id(old heap, result, Int(result.id), slots)
  }

  claim terminates

  object = heap.insert(0, slots)
  spec unnamed = heap
  if edit heap.get(object) is some(value) { value = Int(object.id) }
  proof heap.revalued(unnamed, old heap, object, 0, Int(object.id), slots)
  object
}

fn OrderedHeap.live_id(self, object: Handle<T>) -> ObjectId fails Refusal {
  if not @has(object) { fail :freed }
  object.id
}

fn inner<T>(object: Handle<T>) -> Handle<Int> { object.retyped<Int>() }

fn outer<T>(object: Handle<Int>) -> Handle<T> { object.retyped<T>() }

fn inner_or_none<T>(target: Handle<T>?) -> Handle<Int>? { target.map(object => inner(object)) }

// The claims are written in terms of these definitions, which are never compiled. The roots, links
// and supporters are the plain heap's, so core/laws.stet covers them too.

spec fn OrderedHeap.roots_of(self, object: Handle<T>) -> Int { @plain.roots_of(inner(object)) }

internal spec fn OrderedHeap.slots_of(self, object: Handle<T>) -> Int {
  @plain.slots_of(inner(object))
}

internal spec fn OrderedHeap.mark_of(self, object: Handle<T>) -> Bool {
  @ledger.is_late(Int(object.id))
}

// No call reads an age, but `insert` claims that its object is newer than every other.
internal spec fn OrderedHeap.is_newer(self, a: Handle<T>, b: Handle<T>) -> Bool {
  @ledger.is_newer(a, b)
}

spec fn OrderedHeap.has_slot(self, owner: Handle<T>, slot: Int) -> Bool {
  @plain.has_slot(inner(owner), slot)
}

internal spec fn OrderedHeap.links_to(
  self,
  owner: Handle<T>,
  slot: Int,
  target: Handle<T>?,
) -> Bool {
  @plain.links_to(inner(owner), slot, inner_or_none(target))
}

spec fn OrderedHeap.revives_nothing(self, earlier: OrderedHeap<T>) -> Bool {
  @plain.revives_nothing(earlier.plain)
}

// An object has the same value, age and mark as it did.
spec fn OrderedHeap.keeps(self, earlier: OrderedHeap<T>, object: Handle<T>) -> Bool {
  @keeps_value_and_age(earlier, object) and @mark_of(object) == earlier.mark_of(object)
}

spec fn OrderedHeap.keeps_value_and_age(self, earlier: OrderedHeap<T>, object: Handle<T>) -> Bool {
  identical(@get(object), earlier.get(object))
    and @ledger.birth(Int(object.id)) == earlier.ledger.birth(Int(object.id))
}

spec fn OrderedHeap.has_newest(self, earlier: OrderedHeap<T>, new: Handle<T>, value: T) -> Bool {
  identical(@get(new), some(value)) and not @mark_of(new) and every object: Handle<T> {
    if earlier.has(object) { @keeps(earlier, object) and @is_newer(new, object) }
  }
}

// One object has the given mark, and nothing else has changed. The plain heap, which decides what's
// freed and counts the searches, knows nothing of it.
spec fn OrderedHeap.has_marked(
  self,
  earlier: OrderedHeap<T>,
  marked: Handle<T>,
  mark: Bool,
) -> Bool {
  identical(@plain, earlier.plain) and every object: Handle<T> {
    if @has(object) {
      @keeps_value_and_age(earlier, object)
        and @mark_of(object) == if object == marked { mark } else { earlier.mark_of(object) }
    }
  }
}

// The plain heap has made an edit, the survivors keep their values, ages and marks, and `groups`
// has all the other objects, in order.
internal spec fn OrderedHeap.made(
  self,
  earlier: OrderedHeap<T>,
  change: Edit<Int>,
  groups: [Group<T>],
) -> Bool {
  (any ids: List<Int> { @plain.made(earlier.plain, change, ids) })
    and (every object: Handle<T> {
      if @has(object) { @keeps(earlier, object) }
    })
    and @ledger.handed_back(earlier.ledger, groups)
    and @size + groups.sum(group => group.size) == earlier.size
}
