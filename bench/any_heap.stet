// Makes the same calls on either kind of heap. Runs are timed through this, so it checks nothing.

import cyclefree { Group, Handle, ObjectHeap, OrderedHeap }

pub type Node = Handle<Int>

pub type Kind = plain | ordered

pub type AnyHeap = plain(ObjectHeap<Int>) | ordered(OrderedHeap<Int>)

// What a call freed, just as the heap returned it.
pub type Garbage = values(List<Int>) | groups(List<Group<Int>>)

pub fn Garbage.count(self) -> Int {
  match self {
    :values(values) => values.size
    :groups(groups) => groups.sum(group => group.size)
  }
}

pub fn AnyHeap.new(kind: Kind) -> AnyHeap {
  match kind {
    :plain => :plain(ObjectHeap.new())
    :ordered => :ordered(OrderedHeap.new())
  }
}

pub inline fn AnyHeap.insert(edit self, slots: Size) -> Node {
  match edit self {
    :plain(heap) => heap.insert(0, slots)
    :ordered(heap) => heap.insert(0, slots)
  }
}

pub inline fn AnyHeap.link(edit self, owner: Node, slot: Int, target: Node?) -> ignorable Garbage {
  match edit self {
    :plain(heap) => :values(heap.link(owner, slot, target))
    :ordered(heap) => :groups(heap.link(owner, slot, target))
  }
}

pub fn AnyHeap.root(edit self, node: Node) {
  match edit self {
    :plain(heap) => heap.root(node)
    :ordered(heap) => heap.root(node)
  }
}

pub inline fn AnyHeap.unroot(edit self, node: Node) -> ignorable Garbage {
  match edit self {
    :plain(heap) => :values(heap.unroot(node))
    :ordered(heap) => :groups(heap.unroot(node))
  }
}

pub fn AnyHeap.has(self, node: Node) -> Bool {
  match self {
    :plain(heap) => heap.has(node)
    :ordered(heap) => heap.has(node)
  }
}

pub fn AnyHeap.target(self, owner: Node, slot: Int) -> Node? {
  match self {
    :plain(heap) => heap.target(owner, slot)
    :ordered(heap) => heap.target(owner, slot)
  }
}

pub fn AnyHeap.size(self) -> Size {
  match self {
    :plain(heap) => heap.size
    :ordered(heap) => heap.size
  }
}

pub fn AnyHeap.steps(self) -> Int {
  match self {
    :plain(heap) => heap.work().steps
    :ordered(heap) => heap.work().steps
  }
}
