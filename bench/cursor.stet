// Keeps one object at a time alive, in each of the ways that a program might.

import ./any_heap { Node }
import ./meter { Meter }

// What holds the object. That's its own root, the same slot of a holder, or each of that holder's
// two slots in turn. Or it's a chain of new objects, which starts at a root or at the holder.
pub type Grip = root | slot | alternate_slots | rooted_chain | linked_chain

// One use of a grip.
pub type Hold =
  | nothing
  | root(Node)
  | slot(Node, Int)
  | rooted_chain(List<Node>)
  | linked_chain(List<Node>)

pub type Cursor { grip: Grip, holder: Node, hold: Hold = :nothing }

pub fn Cursor.new(edit heap: Meter, grip: Grip) -> Cursor { Cursor { grip, holder: heap.add(2) } }

pub fn Cursor.move_to(edit self, edit heap: Meter, node: Node) {
  previous = @take_hold(edit heap, node)
  previous.let_go(edit heap)
}

// Returns the previous hold, for the caller to let go of.
pub fn Cursor.take_hold(edit self, edit heap: Meter, node: Node, chain_length: Size = 1) -> Hold {
  hold: Hold = match @grip {
    :root => {
      heap.root(node)
      :root(node)
    }
    :slot => {
      heap.set(@holder, 0, node)
      :nothing
    }
    :alternate_slots => {
      slot = if @hold is :slot(_, 0) { 1 } else { 0 }
      heap.set(@holder, slot, node)
      :slot(@holder, slot)
    }
    :rooted_chain => :rooted_chain(heap.add_holders(chain_length, node))
    :linked_chain => {
      chain = heap.add_holders(chain_length, node)
      dying: [Node] = if @hold is :linked_chain(previous) { previous } else { [] }
      heap.set(@holder, 0, chain[0], dying)
      heap.release(chain[0])
      :linked_chain(chain)
    }
  }

  replace(edit @hold, hold)
}

pub fn Hold.let_go(self, edit heap: Meter) {
  match self {
    :nothing | :linked_chain(_) => {}  // The next hold has overwritten any link.
    :root(node) => heap.release(node)
    :slot(holder, slot) => heap.set(holder, slot, none)
    :rooted_chain(chain) => heap.release(chain[0], dying: chain)
  }
}
