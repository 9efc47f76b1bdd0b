// A heap of either kind, for runs that count the steps that their edits take.

import cyclefree { Handle, ObjectHeap, OrderedHeap }

pub type Node = Handle<Int>

pub type Kind = plain | ordered

pub type Meter = plain(ObjectHeap<Int>) | ordered(OrderedHeap<Int>)

// The mean is for each of a run's edits, and the objects are those that are left at its end.
pub data Outcome { mean_steps: Int, objects: Int }

// Says whether an edit's work barely grows from a small structure to a large one.
pub fn is_cheap(small: Outcome, large: Outcome) -> Bool {
  large.mean_steps < 100 or large.mean_steps <= 4 * small.mean_steps
}

pub fn Meter.new(kind: Kind) -> Meter {
  match kind {
    :plain => :plain(ObjectHeap.new())
    :ordered => :ordered(OrderedHeap.new())
  }
}

pub fn Meter.add(edit self, slots: Size) -> Node {
  match edit self {
    :plain(heap) => heap.insert(0, slots)
    :ordered(heap) => heap.insert(0, slots)
  }
}

// Writes a slot, which has to free just the objects in `dying`.
pub fn Meter.set(edit self, owner: Node, slot: Int, target: Node?, dying: [Node] = []) {
  count = match edit self {
    :plain(heap) => heap.link(owner, slot, target).size
    :ordered(heap) => heap.link(owner, slot, target).sum(group => group.size)
  }

  @check_freed(count, dying)
}

pub fn Meter.root(edit self, node: Node) {
  match edit self {
    :plain(heap) => heap.root(node)
    :ordered(heap) => heap.root(node)
  }
}

// Removes a root, which has to free just the objects in `dying`.
pub fn Meter.release(edit self, node: Node, dying: [Node] = []) {
  count = match edit self {
    :plain(heap) => heap.unroot(node).size
    :ordered(heap) => heap.unroot(node).sum(group => group.size)
  }

  @check_freed(count, dying)
}

fn Meter.check_freed(self, count: Int, dying: [Node]) {
  has_survivor = match self {
    :plain(heap) => dying.any(node => heap.has(node))
    :ordered(heap) => dying.any(node => heap.has(node))
  }

  if count != dying.size or has_survivor { panic("a call freed the wrong objects") }
}

pub fn Meter.follow(self, owner: Node, slot: Int) -> Node {
  target = match self {
    :plain(heap) => heap.target(owner, slot)
    :ordered(heap) => heap.target(owner, slot)
  }

  target else panic("the structure has a link here")
}

pub fn Meter.steps(self) -> Int {
  match self {
    :plain(heap) => heap.work().steps
    :ordered(heap) => heap.work().steps
  }
}

// `start` is the count of steps before the first of the edits.
pub fn Meter.outcome(self, start: Int, edits: Int) -> Outcome {
  objects = match self {
    :plain(heap) => heap.size
    :ordered(heap) => heap.size
  }

  Outcome { mean_steps: (@steps() - start) / edits, objects }
}

// Returns new objects that lead one by one to `target`. Only the first has a root.
pub fn Meter.add_holders(edit self, count: Size, target: Node) -> List<Node> {
  holders = List.filled_by(count, _ => @add(1))
  for at, holder in holders { @set(holder, 0, holders.get(at + 1) else target) }
  for holder in holders[1..] { @release(holder) }
  holders
}
