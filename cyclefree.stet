// A heap of linked objects that frees each one the moment that no root can reach it, even if it's
// part of a cycle. The call that cuts the last path returns the dead objects' values.
//
// The calls and their claims are in core/heap.stet, and those of an ordered heap are in
// core/ordered.stet.

pub module

import ./core/drain
import ./core/forest
import ./core/heap
import ./core/ledger
import ./core/ordered

// Each object has a value, a fixed number of slots that may link to objects, and a count of roots.
pub type ObjectHeap<T: Owned> = heap.ObjectHeap<T>

// Has the same calls as an ObjectHeap, but returns freed objects as groups, in an order that's safe
// for cleanup. A group comes after every other that links to it. Of those that could come next, one
// with no late member goes first, or else one that has or leads to an unmarked object that the call
// freed. Among equals, it's the one with the newest member. `mark_late` makes an object late.
pub type OrderedHeap<T: Owned> = ordered.OrderedHeap<T>

// Freed objects that all led to one another, or else one that was in no ring. The unmarked members
// come first and then the late ones, each newest first.
pub type Group<T: Owned> = ledger.Group<T>

// A freed object's `value`, and the `handle` that it had, which no longer finds anything.
pub type Freed<T: Owned> = ledger.Freed<T>

// Moves freed objects out of their groups one at a time, as in `for member in Drain(heap.clear())`.
// Whenever it's dropped, the values that haven't been taken are cleaned up in order.
pub type Drain<T: Owned> = drain.Drain<T>

// A freed object's `value` and `handle`, and `ends_group`, which is true of a group's last member.
pub type Drained<T: Owned> = drain.Drained<T>

// Names an object, but doesn't keep it alive. Once the object is freed, the handle finds nothing.
// Nothing ties a handle to one heap, so use it only with the heap that it came from.
pub type Handle<T> = heap.Handle<T>

// Counts the searches that lost supports have started, and the steps that those took.
pub type Work = forest.Work

// Why a call was refused. A call that's refused changes nothing.
pub type Refusal = heap.Refusal
