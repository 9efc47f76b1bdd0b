// Everyday structures and the edits that programs make to them, for timing and for tests of how
// much work an edit takes. Only the crowds grow, by one object an edit.

import cyclefree { Handle, ObjectHeap }
import random

pub table Workload | title: Str {
  stack            | "pop two from a stack and push two; all share one object"
  queue            | "take from a queue and add to it"
  move_to_front    | "move an item to the front of a doubly linked list"
  move_anywhere    | "move an item to a random place in that list"
  crowd            | "keep inserting at one place in a singly linked list"
  sorted_crowd     | "keep inserting just after the last insertion there"
  round_robin      | "move a ring's only root to the next item"
  rewind           | "move that root back by up to three items"
  cursor           | "move the only link into that ring back by one item"
  reversal         | "one step of reversing a list in place"
  rotation         | "rotate a node of a tree with parent links"
  path_copy        | "replace a tree by a copy that shares all but one path"
  wide_move        | "give an object with many slots a new owner"
  rewiring         | "redirect a link in a random graph"
}

type Node = Handle<Int>

// The slots of a list's node.
const next = 0
const previous = 1
const shared_slot = 1

// A tree's node has its children in slots 0 and 1.
const parent = 2

// The holder has a root, and links to the structure. `nodes` only names objects for edits to pick.
pub type Scene {
  pub readonly heap: ObjectHeap<Int>,
  workload: Workload,
  holder: Node,
  nodes: List<Node> = [],
  rng: random.Rng = random.new(1),

  // Which of a ring's nodes has the root, or the holder's link.
  held_at: Size = 0,
}

pub fn Scene.new(workload: Workload, size: Size) -> Scene {
  require size >= 4

  var heap = ObjectHeap<Int>.new()
  holder = heap.insert(0, 2)
  var scene = Scene { heap, workload, holder }
  scene.build(size)
  scene
}

fn Scene.build(edit self, size: Size) {
  match @workload {
    :stack => {
      @nodes = [@add(0)]
      for _ in 0..size { @push() }
      @release(@nodes[0])
    }
    :queue => {
      @build_chain(size)
      @set(@holder, 1, @nodes[size - 1])
    }
    :crowd | :sorted_crowd | :reversal => @build_chain(size)
    :move_to_front | :move_anywhere => {
      @set(@holder, next, @holder)
      @set(@holder, previous, @holder)
      for _ in 0..size {
        node = @add(2)
        @splice_after(@follow(@holder, previous), node)
        @nodes.push(node)
      }
    }
    :round_robin | :rewind => {
      @build_ring(size)
      @heap.root(@nodes[0])
      @set(@holder, next, none)
    }
    :cursor => @build_ring(size)
    :rotation | :path_copy => @adopt_tree(@holder, 0, @build_tree(size))
    :wide_move => {
      @build_chain(4)
      wide = @add(size)
      for slot in 0..size { @hand_over(wide, slot, @add(0)) }
      @hand_over(@nodes[0], shared_slot, wide)
    }
    :rewiring => {
      @nodes = List.filled_by(size, _ => @add(3))
      for at, node in copy @nodes {
        @set(node, 0, @nodes[(at + 1) % size])
        for slot in 1..3 { @set(node, slot, @pick()) }
      }

      @set(@holder, 0, @nodes[0])
      for node in copy @nodes { @release(node) }
    }
  }
}

// Makes one edit, and returns the number of steps that its repairs took.
pub fn Scene.edit_once(edit self) -> ignorable Int {
  before = @heap.work().steps
  match @workload {
    :stack => {
      for _ in 0..2 { @set(@holder, next, @follow(@follow(@holder, next), next)) }
      for _ in 0..2 { @push() }
    }
    :queue => {
      @set(@holder, next, @follow(@follow(@holder, next), next))
      node = @add(2)
      @set(@follow(@holder, 1), next, node)
      @hand_over(@holder, 1, node)
    }
    :move_to_front => @move_after(@holder, @pick())
    :move_anywhere => @move_after(@pick(), @pick())
    :crowd => _ = @insert_after(@nodes[@nodes.size / 2])
    :sorted_crowd => {
      node = @insert_after(@nodes[@nodes.size / 2])
      @nodes[@nodes.size / 2] = node
    }
    :round_robin => @move_root(1)
    :rewind => @move_root(-@rng.between(1, 3))
    :cursor => {
      @held_at = (@held_at - 1).floor_mod(@nodes.size)
      @set(@holder, next, @nodes[@held_at])
    }
    :reversal => @reverse_one()
    :rotation => @rotate_up(@pick())
    :path_copy => @hand_over(@holder, 0, @copy_path(@follow(@holder, 0)))
    :wide_move => {
      owner = @nodes[0]
      @nodes.swap(0, @rng.between(1, 3))
      @set(@nodes[0], shared_slot, @follow(owner, shared_slot))
      @set(owner, shared_slot, none)
    }
    :rewiring => @set(@pick(), @rng.between(1, 2), @pick())
  }

  @heap.work().steps - before
}

fn Scene.add(edit self, slots: Size) -> Node { @heap.insert(0, slots) }

fn Scene.set(edit self, owner: Node, slot: Int, target: Node?) {
  _ = @heap.link(owner, slot, target)
}

fn Scene.release(edit self, node: Node) { _ = @heap.unroot(node) }

// Trades a node's root for a link.
fn Scene.hand_over(edit self, owner: Node, slot: Int, node: Node) {
  @set(owner, slot, node)
  @release(node)
}

fn Scene.follow(self, owner: Node, slot: Int) -> Node {
  @heap.target(owner, slot) else panic("the structure has a link here")
}

fn Scene.pick(edit self) -> Node { @nodes[@rng.below(@nodes.size)] }

fn Scene.build_chain(edit self, size: Size) {
  for _ in 0..size {
    node = @add(2)
    @hand_over(@nodes.last() else @holder, next, node)
    @nodes.push(node)
  }
}

fn Scene.build_ring(edit self, size: Size) {
  @build_chain(size)
  @set(@nodes[size - 1], next, @nodes[0])
}

fn Scene.push(edit self) {
  node = @add(2)
  @set(node, next, @heap.target(@holder, next))
  @set(node, shared_slot, @nodes[0])
  @hand_over(@holder, next, node)
}

fn Scene.insert_after(edit self, before: Node) -> Node {
  node = @add(1)
  @set(node, next, @follow(before, next))
  @hand_over(before, next, node)
  node
}

// Puts a rooted node into the doubly linked list, and removes its root.
fn Scene.splice_after(edit self, before: Node, node: Node) {
  after = @follow(before, next)
  @set(node, previous, before)
  @set(node, next, after)
  @set(after, previous, node)
  @hand_over(before, next, node)
}

fn Scene.move_after(edit self, before: Node, node: Node) {
  if before == node { return }
  @heap.root(node)
  @set(@follow(node, previous), next, @follow(node, next))
  @set(@follow(node, next), previous, @follow(node, previous))
  @splice_after(before, node)
}

fn Scene.move_root(edit self, distance: Int) {
  current = @nodes[@held_at]
  @held_at = (@held_at + distance).floor_mod(@nodes.size)
  @heap.root(@nodes[@held_at])
  @release(current)
}

// Moves the first node from the holder's list in slot 0 to the one in slot 1, and starts again on
// the reversed list when none are left.
fn Scene.reverse_one(edit self) {
  if @heap.target(@holder, 0) is none {
    @set(@holder, 0, @follow(@holder, 1))
    @set(@holder, 1, none)
  }

  node = @follow(@holder, 0)
  @heap.root(node)
  @set(@holder, 0, @heap.target(node, next))
  @set(node, next, @heap.target(@holder, 1))
  @hand_over(@holder, 1, node)
}

// Builds a balanced tree from the leaves up, and returns its top, which has a root.
fn Scene.build_tree(edit self, size: Size) -> Node? {
  decreases size

  if size == 0 { return none }
  children = [@build_tree(size / 2), @build_tree(size - size / 2 - 1)]
  node = @add(3)
  @nodes.push(node)
  for side, child in children { @adopt_tree(node, side, child) }
  node
}

fn Scene.adopt_tree(edit self, owner: Node, side: Int, tree: Node?) {
  top = tree else return
  if @workload is :rotation { @set(top, parent, owner) }
  @hand_over(owner, side, top)
}

// Copies the nodes on a random path to a leaf, and returns the new top, which has a root.
fn Scene.copy_path(edit self, original: Node) -> Node {
  side = @rng.below(2)

  // allow(may-not-terminate): the tree is balanced, and its nodes don't link to their parents
  below = @heap.target(original, side).map(child => @copy_path(child))
  node = @add(3)
  @set(node, 1 - side, @heap.target(original, 1 - side))
  @adopt_tree(node, side, below)
  node
}

// Takes no roots, since the links back up the tree keep every node reachable on the way.
fn Scene.rotate_up(edit self, node: Node) {
  above = @follow(node, parent)
  if above == @holder { return }
  top = @follow(above, parent)
  side = @side_of(above, node)
  inner = @heap.target(node, 1 - side)
  @set(top, @side_of(top, above), node)
  @set(above, side, inner)
  if inner is some(child) { @set(child, parent, above) }
  @set(node, 1 - side, above)
  @set(above, parent, node)
  @set(node, parent, top)
}

fn Scene.side_of(self, owner: Node, child: Node) -> Int { Int(@heap.target(owner, 0) != child) }

// Removes every root, and returns the number of objects that were freed.
pub fn Scene.drop_all(edit self) -> Int {
  // Without this root, the heap would free everything at once, and no repair would be measured.
  bystander = @add(0)
  var freed = @heap.unroot(@holder).size
  if @workload is :round_robin | :rewind { freed += @heap.unroot(@nodes[@held_at]).size }
  @release(bystander)
  freed
}
