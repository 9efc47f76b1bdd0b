// A structure that only a cursor keeps alive loses its support at every move. A short move should
// still be cheap, whatever the structure, the direction, and the way that the cursor holds on.

import cyclefree { Handle, ObjectHeap }
import random

type Node = Handle<Int>

const size = 1000
const moves = 100

// A repair that visited the whole structure would take several steps for each item.
const steps_per_move = size / 4

// Every item links to the next one.
table Shape   | links_back: Bool | is_closed: Bool {
  ring        | false            | true
  double_ring | true             | true
  double_list | true             | false
}

// What else each item has.
type Extra = nothing | shared_header | own_child | many_slots

type Grip = root | link | alternate_links | rooted_iterator | linked_iterator

type Walk {
  heap: ObjectHeap<Int>,
  grip: Grip,
  holder: Node,
  rooted: Node? = none,
  items: List<Node> = [],
}

fn Walk.new(shape: Shape, extra: Extra, grip: Grip, start: Size) -> Walk {
  var heap = ObjectHeap<Int>.new()
  (holder, header) = (heap.insert(0, 2), heap.insert(0, 1))
  items = List.filled_by(size, _ => heap.insert(0, if extra is :many_slots { 6 } else { 3 }))
  _ = heap.link(header, 0, items[0])
  for at, item in items {
    if shape.is_closed or at + 1 < size {
      next = items[(at + 1) % size]
      _ = heap.link(item, 0, next)
      if shape.links_back { _ = heap.link(next, 1, item) }
    }

    if extra is :shared_header { _ = heap.link(item, 2, header) }
    if extra is :own_child {
      child = heap.insert(0, 1)
      _ = heap.link(child, 0, item)
      _ = heap.link(item, 2, child)
      _ = heap.unroot(child)
    }
  }

  var walk = Walk { heap, grip, holder, items }
  walk.move_to(start)
  for node in items + [header] { _ = walk.heap.unroot(node) }
  walk
}

fn Walk.move_to(edit self, at: Size) {
  item = @items[at]
  match @grip {
    :root => {
      @heap.root(item)
      @keep_only_root(item)
    }
    :link => _ = @heap.link(@holder, 0, item)
    :alternate_links => {
      slot = Int(@heap.target(@holder, 0) is not none)
      _ = @heap.link(@holder, slot, item)
      _ = @heap.unlink(@holder, 1 - slot)
    }
    :rooted_iterator => @keep_only_root(@new_iterator(item))
    :linked_iterator => {
      iterator = @new_iterator(item)
      _ = @heap.link(@holder, 0, iterator)
      _ = @heap.unroot(iterator)
    }
  }
}

fn Walk.keep_only_root(edit self, node: Node) {
  if replace(edit @rooted, some(node)) is some(previous) { _ = @heap.unroot(previous) }
}

fn Walk.new_iterator(edit self, item: Node) -> Node {
  iterator = @heap.insert(0, 1)
  _ = @heap.link(iterator, 0, item)
  iterator
}

// The cursor repeats a few strides, so it may go one way, go to and fro, or drift.
test "a short move of a cursor touches a small part of what it holds" (seed: u32) {
  set_time_limit(120s)
  var rng = random.new(seed)
  shape = Shape.all[rng.below(Shape.all.size)]
  extra = Extra.all[rng.below(Extra.all.size)]
  grip = Grip.all[rng.below(Grip.all.size)]
  strides = List.filled_by(rng.between(1, 3), _ => rng.between(-2, 2))

  var at = size / 2, walk = Walk.new(shape, extra, grip, size / 2)
  (objects, before) = (walk.heap.size, walk.heap.work().steps)
  for move in 0..moves {
    at += strides[move % strides.size]
    walk.move_to(at)
  }

  expect walk.heap.size == objects
  expect (walk.heap.work().steps - before) / moves <= steps_per_move
}

// README.md gives this advice. Without the root, each move would ask most of the children.
test "a move among many children is cheap while their parent has a root" {
  var heap = ObjectHeap<Int>.new()
  (holder, parent) = (heap.insert(0, 2), heap.insert(0, size))
  items = List.filled_by(size, _ => heap.insert(0, 1))
  for slot, item in items {
    _ = heap.link(item, 0, parent)
    _ = heap.link(parent, slot, item)
  }

  var walk = Walk { heap, grip: each(Grip.all), holder, items }
  walk.move_to(0)
  for node in items + [parent] { _ = walk.heap.unroot(node) }
  walk.heap.root(parent)
  before = walk.heap.work().steps
  for at in 1..=moves { walk.move_to(at) }
  expect (walk.heap.work().steps - before) / moves <= 10
}
