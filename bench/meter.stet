// Counts the steps that a run's edits take, and checks that each frees just what it should.

import ./any_heap { AnyHeap, Garbage, Kind, Node }

pub type Meter { heap: AnyHeap }

// The mean is for each of a run's edits, and the objects are those that are left at its end.
pub data Outcome { mean_steps: Int, objects: Int }

// Says whether an edit's work barely grows from a small structure to a large one.
pub fn is_cheap(small: Outcome, large: Outcome) -> Bool {
  large.mean_steps < 100 or large.mean_steps <= 4 * small.mean_steps
}

pub fn Meter.new(kind: Kind) -> Meter { Meter { heap: AnyHeap.new(kind) } }

pub fn Meter.add(edit self, slots: Size) -> Node { @heap.insert(slots) }

// Writes a slot, which has to free just the objects in `dying`.
pub fn Meter.set(edit self, owner: Node, slot: Int, target: Node?, dying: [Node] = []) {
  garbage = @heap.link(owner, slot, target)
  @check_freed(garbage, dying)
}

pub fn Meter.root(edit self, node: Node) { @heap.root(node) }

// Removes a root, which has to free just the objects in `dying`.
pub fn Meter.release(edit self, node: Node, dying: [Node] = []) {
  garbage = @heap.unroot(node)
  @check_freed(garbage, dying)
}

fn Meter.check_freed(self, garbage: Garbage, dying: [Node]) {
  if garbage.count() != dying.size or dying.any(node => @heap.has(node)) {
    panic("a call freed the wrong objects")
  }
}

pub fn Meter.follow(self, owner: Node, slot: Int) -> Node {
  @heap.target(owner, slot) else panic("the structure has a link here")
}

pub fn Meter.size(self) -> Size { @heap.size() }

pub fn Meter.steps(self) -> Int { @heap.steps() }

// `start` is the count of steps before the first of the edits.
pub fn Meter.outcome(self, start: Int, edits: Int) -> Outcome {
  Outcome { mean_steps: (@steps() - start) / edits, objects: @size() }
}

// Returns new objects that lead one by one to `target`. Only the first has a root.
pub fn Meter.add_holders(edit self, count: Size, target: Node) -> List<Node> {
  holders = List.filled_by(count, _ => @add(1))
  for at, holder in holders { @set(holder, 0, holders.get(at + 1) else target) }
  for holder in holders[1..] { @release(holder) }
  holders
}
