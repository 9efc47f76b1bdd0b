// A structure that only a cursor keeps alive loses its support at every move. A short move should
// still be cheap, whatever the structure, the direction, and the way that the cursor holds on.

import random
import ../bench/any_heap { Node }
import ../bench/cursor { Cursor, Grip }
import ../bench/meter { Meter }

const size = 1000
const moves = 100

// A repair that visited the whole structure would take several steps for each item.
const steps_per_move = size / 4

// Every item links to the next one.
table Shape   | links_back: Bool | is_closed: Bool {
  ring        | false            | true
  double_ring | true             | true
  double_list | true             | false
}

// What else each item has.
type Extra = nothing | shared_header | own_child | many_slots

type Walk { heap: Meter, cursor: Cursor, items: List<Node> }

fn Walk.new(shape: Shape, extra: Extra, grip: Grip, start: Size) -> Walk {
  var heap = Meter.new(:plain)
  cursor = Cursor.new(edit heap, grip)
  header = heap.add(1)
  items = List.filled_by(size, _ => heap.add(if extra is :many_slots { 6 } else { 3 }))
  heap.set(header, 0, items[0])
  for at, item in items {
    if shape.is_closed or at + 1 < size {
      next = items[(at + 1) % size]
      heap.set(item, 0, next)
      if shape.links_back { heap.set(next, 1, item) }
    }

    if extra is :shared_header { heap.set(item, 2, header) }
    if extra is :own_child {
      child = heap.add(1)
      heap.set(child, 0, item)
      heap.set(item, 2, child)
      heap.release(child)
    }
  }

  var walk = Walk { heap, cursor, items }
  walk.move_to(start)
  for item in items { walk.heap.release(item) }
  walk.heap.release(header, dying: if extra is :shared_header { [] } else { [header] })
  walk
}

fn Walk.move_to(edit self, at: Size) { @cursor.move_to(edit @heap, @items[at]) }

// The cursor repeats a few strides, so it may go one way, go to and fro, or drift.
test "a short move of a cursor touches a small part of what it holds" (seed: u32) {
  set_time_limit(120s)
  var rng = random.new(seed)
  shape = Shape.all[rng.below(Shape.all.size)]
  extra = Extra.all[rng.below(Extra.all.size)]
  grip = Grip.all[rng.below(Grip.all.size)]
  strides = List.filled_by(rng.between(1, 3), _ => rng.between(-2, 2))

  var at = size / 2, walk = Walk.new(shape, extra, grip, size / 2)
  (objects, before) = (walk.heap.size(), walk.heap.steps())
  for move in 0..moves {
    at += strides[move % strides.size]
    walk.move_to(at)
  }

  expect walk.heap.size() == objects
  expect (walk.heap.steps() - before) / moves <= steps_per_move
}

// README.md gives this advice. Without the root, each move would ask most of the children.
test "a move among many children is cheap while their parent has a root" {
  var heap = Meter.new(:plain)
  cursor = Cursor.new(edit heap, each(Grip.all))
  parent = heap.add(size)
  items = List.filled_by(size, _ => heap.add(1))
  for slot, item in items {
    heap.set(item, 0, parent)
    heap.set(parent, slot, item)
  }

  var walk = Walk { heap, cursor, items }
  walk.move_to(0)
  for node in items + [parent] { walk.heap.release(node) }
  walk.heap.root(parent)
  before = walk.heap.steps()
  for at in 1..=moves { walk.move_to(at) }
  expect (walk.heap.steps() - before) / moves <= 10
}
