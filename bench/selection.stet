// Balanced trees whose nodes link to their parents, and that only a selection keeps alive.

import random
import ./any_heap { Kind, Node }
import ./container { Container }
import ./meter { Meter, Outcome }

// A node's slots. If siblings link to each other, it links to just its first and last child.
const parent = 0
const next = 1
const previous = 2
const first_child = 3
const last_child = 4

// What holds the selected node. That's its own root, the same slot of a holder, each of that
// holder's two slots in turn, or a short chain of new objects.
pub type Grip = root | slot | alternate_slots | new_cursor

// On each move, every tree gets a new selection at random. Then each loses its old one.
pub data Selection {
  moves: Size,
  nodes: Size,
  trees: Size = 1,
  fanout: Size = 2,
  links_siblings: Bool = false,
  items_per_node: Size = 0,
  grip: Grip = :root,

  // How many other nodes are rooted and unrooted again before the old selection goes.
  glances: Size = 0,

  // Whether a ring of other objects is made and freed then, too.
  makes_garbage: Bool = false,
}

pub fn Selection.run(self, kind: Kind) -> Outcome {
  var heap = Meter.new(kind), rng = random.new(1)
  trees = List.filled_by(@trees, _ => @build(edit heap))
  holders = trees.map(_ => heap.add(2))
  var holds = List.filled_by(@trees, at => @select(edit heap, holders[at], trees[at][0], 0))
  for nodes in trees { heap.release(nodes[0]) }

  start = heap.steps()
  for move in 1..=@moves {
    new_holds = List.filled_by(@trees, at => {
      @select(edit heap, holders[at], trees[at][rng.below(@nodes)], move)
    })

    for _ in 0..@glances {
      node = trees[0][rng.below(@nodes)]
      heap.root(node)
      heap.release(node)
    }

    if @makes_garbage {
      last = heap.add(1)
      ring = heap.add_holders(40, last) + [last]
      heap.set(last, 0, ring[0])
      heap.release(last)
      heap.release(ring[0], dying: ring)
    }

    for hold in replace(edit holds, new_holds) { hold.let_go(edit heap) }
  }

  heap.outcome(start, @moves * @trees)
}

// What's left to undo once the next node has been selected.
type Hold = nothing | root(Node) | slot(Node, Int) | cursor(List<Node>)

fn Selection.select(self, edit heap: Meter, holder: Node, node: Node, move: Int) -> Hold {
  match @grip {
    :root => {
      heap.root(node)
      :root(node)
    }
    :slot => {
      heap.set(holder, 0, node)
      :nothing
    }
    :alternate_slots => {
      heap.set(holder, move % 2, node)
      :slot(holder, move % 2)
    }
    :new_cursor => :cursor(heap.add_holders(1 + move % 5, node))
  }
}

fn Hold.let_go(self, edit heap: Meter) {
  match self {
    :nothing => {}
    :root(node) => heap.release(node)
    :slot(holder, slot) => heap.set(holder, slot, none)
    :cursor(chain) => heap.release(chain[0], dying: chain)
  }
}

// Returns the nodes level by level. Only the top has a root.
fn Selection.build(self, edit heap: Meter) -> List<Node> {
  var containers: List<Container> = [@add_node(edit heap)]
  for at in 1..@nodes {
    containers.push(@add_node(edit heap))
    (before, node) = (containers[at - 1].node, containers[at].node)
    (above, place) = (containers[(at - 1) / @fanout].node, (at - 1) % @fanout)
    heap.set(node, parent, above)
    if not @links_siblings {
      heap.set(above, 1 + place, node)
    } else if place == 0 {
      heap.set(above, first_child, node)
    } else {
      heap.set(before, next, node)
      heap.set(node, previous, before)
    }

    if @links_siblings { heap.set(above, last_child, node) }
    heap.release(node)
  }

  for edit container in containers { container.give(edit heap, @items_per_node) }
  containers.map(container => container.node)
}

fn Selection.add_node(self, edit heap: Meter) -> Container {
  Container.new(edit heap, :stack, @items_per_node, if @links_siblings { 5 } else { 1 + @fanout })
}
