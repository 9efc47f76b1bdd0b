// Deletes every item of a doubly linked list, in random order. Only its two ends have roots.

import random
import ./any_heap { Kind }
import ./meter { Meter, Outcome }

const next = 0
const previous = 1

// When an item's own slots are emptied. Before its neighbors are joined, that cuts the list in two.
pub type Emptying = not_at_all | after_joining | before_joining

pub data Deletion { items: Size, emptying: Emptying }

pub fn Deletion.run(self, kind: Kind) -> Outcome {
  var heap = Meter.new(kind), rng = random.new(1)
  nodes = List.filled_by(@items + 2, _ => heap.add(2))
  for at in 1..nodes.size {
    heap.set(nodes[at - 1], next, nodes[at])
    heap.set(nodes[at], previous, nodes[at - 1])
  }

  var items = copy nodes[1..=@items]
  for item in items { heap.release(item) }
  rng.shuffle(edit items)

  start = heap.steps()
  for item in items {
    (before, after) = (heap.follow(item, previous), heap.follow(item, next))
    if @emptying is :after_joining {
      heap.root(item)
      heap.set(before, next, after)
      heap.set(after, previous, before)
      for slot in [next, previous] { heap.set(item, slot, none) }
      heap.release(item, dying: [item])
      continue
    }

    if @emptying is :before_joining {
      for slot in [next, previous] { heap.set(item, slot, none) }
    }

    heap.set(before, next, after)
    heap.set(after, previous, before, dying: [item])
  }

  heap.outcome(start, @items)
}
