// Balanced trees whose nodes link to their parents, and that only a selection keeps alive.

import random
import ./any_heap { Kind, Node }
import ./container { Container }
import ./cursor { Cursor, Grip }
import ./meter { Meter, Outcome }

// A node's slots. If siblings link to each other, it links to just its first and last child.
const parent = 0
const next = 1
const previous = 2
const first_child = 3
const last_child = 4

// The ways to hold a selection that are measured. A chain has from one to five objects.
pub const selection_grips: [Grip] = [:root, :slot, :alternate_slots, :rooted_chain]

// On each move, every tree gets a new selection at random. Then each loses its old one.
pub data Selection {
  moves: Size,
  nodes: Size,
  trees: Size = 1,
  fanout: Size = 2,
  links_siblings: Bool = false,
  items_per_node: Size = 0,
  grip: Grip = :root,

  // How many other nodes are rooted and unrooted again before the old selection goes.
  glances: Size = 0,

  // Whether a ring of other objects is made and freed then, too.
  makes_garbage: Bool = false,
}

pub fn Selection.run(self, kind: Kind) -> Outcome {
  var heap = Meter.new(kind), rng = random.new(1)
  trees = List.filled_by(@trees, _ => @build(edit heap))
  var cursors = trees.map(_ => Cursor.new(edit heap, @grip))
  for at, edit cursor in cursors { cursor.move_to(edit heap, trees[at][0]) }
  for nodes in trees { heap.release(nodes[0]) }

  start = heap.steps()
  for move in 1..=@moves {
    old_holds = List.filled_by(@trees, at => {
      cursors[at].take_hold(edit heap, trees[at][rng.below(@nodes)], chain_length: 1 + move % 5)
    })

    for _ in 0..@glances {
      node = trees[0][rng.below(@nodes)]
      heap.root(node)
      heap.release(node)
    }

    if @makes_garbage {
      last = heap.add(1)
      ring = heap.add_holders(40, last) + [last]
      heap.set(last, 0, ring[0])
      heap.release(last)
      heap.release(ring[0], dying: ring)
    }

    for hold in old_holds { hold.let_go(edit heap) }
  }

  heap.outcome(start, @moves * @trees)
}

// Returns the nodes level by level. Only the top has a root.
fn Selection.build(self, edit heap: Meter) -> List<Node> {
  var containers: List<Container> = [@add_node(edit heap)]
  for at in 1..@nodes {
    containers.push(@add_node(edit heap))
    (before, node) = (containers[at - 1].node, containers[at].node)
    (above, place) = (containers[(at - 1) / @fanout].node, (at - 1) % @fanout)
    heap.set(node, parent, above)
    if not @links_siblings {
      heap.set(above, 1 + place, node)
    } else if place == 0 {
      heap.set(above, first_child, node)
    } else {
      heap.set(before, next, node)
      heap.set(node, previous, before)
    }

    if @links_siblings { heap.set(above, last_child, node) }
    heap.release(node)
  }

  for edit container in containers { container.give(edit heap, @items_per_node) }
  containers.map(container => container.node)
}

fn Selection.add_node(self, edit heap: Meter) -> Container {
  Container.new(edit heap, :stack, @items_per_node, if @links_siblings { 5 } else { 1 + @fanout })
}
