// An object that holds any number of items, each of which links back to it.

import ./any_heap { Node }
import ./meter { Meter }

// Where a new item goes. That's before the first, after the last, at the bottom of a balanced tree,
// or in a slot of the container itself.
pub type Layout = stack | queue | tree | slots

// The object's slots before `first_slot` are for its user.
pub type Container { pub readonly node: Node, layout: Layout, first_slot: Size, items: List<Node> }

// The new container has a root, and room for `capacity` items.
pub fn Container.new(
  edit heap: Meter,
  layout: Layout,
  capacity: Size,
  first_slot: Size = 0,
) -> Container {
  node = heap.add(first_slot + if layout is :slots { capacity } else { min(capacity, 1) })
  Container { node, layout, first_slot, items: [] }
}

pub fn Container.give(edit self, edit heap: Meter, count: Int) {
  for _ in 0..count {
    item = heap.add(if @layout is :tree { 3 } else { 2 })
    if @layout is :stack { heap.set(item, 0, @items.last()) }
    heap.set(item, 1, @node)
    (owner, slot) = @next_place()
    heap.set(owner, slot, item)
    heap.release(item)
    @items.push(item)
  }
}

fn Container.next_place(self) -> (Node, Int) {
  at = @items.size
  match @layout {
    :queue if at > 0 => (@items[at - 1], 0)
    :tree if at > 0 => (@items[(at - 1) / 2], at % 2 * 2)
    :slots => (@node, @first_slot + at)
    else => (@node, @first_slot)
  }
}
