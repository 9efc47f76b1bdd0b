// The package's rules, for any heap that its calls can make. This file is only here for its proofs.

import ./heap as heaps { Edit, Handle, ObjectHeap }

type IntHeap = ObjectHeap<Int>
type Object = Handle<Int>

pub type Call =
  | insert(Int, Size)
  | write(Object, Int)
  | root(Object)
  | unroot(Object)
  | link(Object, Int, Object?)
  | clear

pub proof fn has_says_whether_get_finds(heap: IntHeap, object: Object) {
  claim heap.has(object) == (heap.get(object) is not none)
}

// The path starts at an object with a root, and each object on it links to the next.
spec fn is_path(heap: IntHeap, path: [Object]) -> Bool {
  path.size > 0 and heap.roots_of(path[0]) > 0 and every at in 1..path.size {
    any slot in 0..heap.slots_of(path[at - 1]) { heap.links_to(path[at - 1], slot, path[at]) }
  }
}

spec fn are_supporters(heap: IntHeap, chain: [Object]) -> Bool {
  every at in 1..chain.size { heap.is_supported_by(chain[at], chain[at - 1]) }
}

// No garbage stays: a root reaches every object, by way of its supporters.
pub proof fn every_object_is_reachable(heap: IntHeap, object: Object) {
  require heap.has(object)

  spec path = heap.support_path(object)

  decreases max(heap.height(object), 0)

  claim is_path(heap, path) and are_supporters(heap, path) and path[path.size - 1] == object

  heap.finds_parent(object)
  if heap.parent_of(object) is some(parent) { every_object_is_reachable(heap, parent) }
}

// The same as `is_path`, with the roots and links that an edit asks for.
spec fn is_path_after(heap: IntHeap, change: Edit<Int>, path: [Object]) -> Bool {
  path.size > 0 and heap.roots_after(change, path[0]) > 0 and every at in 1..path.size {
    any slot in 0..heap.slots_of(path[at - 1]) {
      heap.links_after(change, path[at - 1], slot, path[at])
    }
  }
}

// `root`, `unroot`, `link`, `unlink` and `clear` each claim `made`, so none of them frees what a
// root would still reach.
pub proof fn nothing_reachable_is_freed(
  before: IntHeap,
  after: IntHeap,
  change: Edit<Int>,
  freed: [Int],
  path: [Object],
) {
  require after.made(before, change, freed), is_path_after(before, change, path)
  decreases path.size
  claim after.has(path[path.size - 1])

  if path.size > 1 {
    nothing_reachable_is_freed(before, after, change, freed, path[..path.size - 1])
  }
}

// No object is beneath itself, so none has been adopted by its own descendant.
pub proof fn supporters_never_loop(heap: IntHeap, chain: [Object]) {
  require chain.size > 1, are_supporters(heap, chain)
  decreases chain.size
  claim chain[0] != chain[chain.size - 1]
  claim heap.height(chain[0]) < heap.height(chain[chain.size - 1])

  heap.finds_parent(chain[chain.size - 1])
  if chain.size > 2 { supporters_never_loop(heap, chain[..chain.size - 1]) }
}

// A link is a supporting one only if its owner is its target's supporter.
pub proof fn a_supporting_link_is_from_the_supporter(heap: IntHeap, owner: Object, slot: Int) {
  require heap.is_supporting(owner, slot) returns true
  claim heap.target(owner, slot) is some(target) and heap.supporter(target) == owner
}

// Of all a supporter's links to an object, exactly one supports it.
pub proof fn a_supporter_has_one_supporting_link(heap: IntHeap, object: Object, parent: Object) {
  require heap.is_supported_by(object, parent)

  spec slot = heap.supporting_slot(object)
  claim heap.links_to(parent, slot, object) and heap.holds_support(parent, slot)
  claim every other in 0..heap.slots_of(parent) {
    if heap.links_to(parent, other, object) and heap.holds_support(parent, other) { other == slot }
  }

  heap.finds_parent(object)
}

// Once an object has been freed, no later calls make its handle find anything.
pub fn a_freed_handle_stays_dead(
  edit heap: IntHeap,
  object: Object,
  earlier: [Call],
  later: [Call],
) -> Bool {
  claim result

  if not heap.has(object) { return true }
  for call in earlier {
    invariant heap.has_issued(object)

    make(edit heap, call) catch _ {}
  }

  if heap.has(object) { return true }
  for call in later {
    invariant heap.has_issued(object) and not heap.has(object)

    make(edit heap, call) catch _ {}
  }

  heap.get(object) is none
}

fn make(edit heap: IntHeap, call: Call) {
  claim heap.revives_nothing(old heap)

  match call {
    :insert(value, slots) => _ = heap.insert(value, slots)
    :write(object, value) => if edit heap.get(object) is some(held) { held = value }
    :root(object) => heap.root(object)
    :unroot(object) => _ = heap.unroot(object)
    :link(owner, slot, target) => _ = heap.link(owner, slot, target)
    :clear => _ = heap.clear()
  }
}
