// The heap of a busy interpreter or editor: a document, a cache, a queue and a graph of shared
// objects, which are edited among a stream of short-lived objects. It only uses public calls, and
// never depends on the order of freed values or the choice of supporters, so any correct heap gives
// the same summary.

import cyclefree { Handle, ObjectHeap }
import random

type Node = Handle<Int>

// The slots of the lists and of the document. A queue's item only has the first.
const next = 0
const previous = 1
const parent = 2
const first_child = 3
const last_child = 4

// The queue's own slots.
const front = 0
const back = 1

// A document's leaves have height 0, and its other nodes start with three children on average.
const document_height = 7

// Only low subtrees are added and dropped. A huge one would never die, since some short-lived
// object would always link to it.
const max_dropped_height = 2

// An object's value is a serial number, with its kind in the lowest bits.
type Kind = document | other

const kind_bits = 1

pub data Summary { made: Int = 0, freed: Int = 0, checksum: Int = 0 }

pub type Session {
  pub readonly heap: ObjectHeap<Int>,
  pub readonly summary: Summary = Summary { made: 3 },
  rng: random.Rng,
  edits: Int = 0,

  // These have the only roots.
  document: Node,
  cache: Node,
  queue: Node,
  globals: List<Node> = [],
  keepers: List<Node> = [],
  table_size: Size,

  // These name objects for edits to pick. Dead nodes of the document are dropped as they're met.
  nodes_by_height: List<List<Node>> = List.filled(document_height, List<Node>()),
  cached: List<Node> = [],
  shared_objects: List<Node> = [],

  document_size: Int = 0,
  document_goal: Int,
}

// Builds about `size` objects.
pub fn Session.new(size: Size, seed: Int) -> Session {
  require size >= 100

  var heap = ObjectHeap<Int>.new()
  document = heap.insert(Int(Kind.other), 5)
  cache = heap.insert(Int(Kind.other), 2)
  queue = heap.insert(Int(Kind.other), 2)
  var session = Session {
    heap,
    rng: random.new(seed),
    document,
    cache,
    queue,
    table_size: min(4096, size / 50),
    document_goal: size * 45 / 100,
  }

  session.build(size)
  session
}

fn Session.build(edit self, size: Size) {
  for _ in 0..2 { @keepers.push(@add(@table_size)) }
  @build_graph(size / 5)
  while @document_size < @document_goal {
    height = min(document_height, (@document_goal.bit_width() - 2) / 2) - 1
    @attach(@build_subtree(height), @document, @heap.target(@document, last_child))
  }

  @set(@cache, next, @cache)
  @set(@cache, previous, @cache)
  for _ in 0..size / 5 { @add_to_cache() }
  for _ in 0..size / 8 { @enqueue() }
}

pub fn Session.edit_once(edit self) {
  @edits += 1
  match @rng.below(100) {
    0..=49 => @make_short_lived()
    50..=59 => @move_subtree()
    60..=69 => if @document_size < @document_goal { @add_subtree() } else { @drop_subtree() }
    70..=78 => @touch_cached()
    79..=83 => @evict()
    84..=95 => @pass_through_queue()
    else => @redirect()
  }
}

// Removes every root.
pub fn Session.let_go(edit self) {
  for root in @keepers + [@document, @cache, @queue] + @globals { @release(root) }
}

fn Session.add(edit self, slots: Size, kind: Kind = :other) -> Node {
  @summary.made += 1
  @heap.insert((@summary.made << kind_bits) | Int(kind), slots)
}

fn Session.set(edit self, owner: Node, slot: Int, target: Node?) {
  @clean_up(@heap.link(owner, slot, target))
}

fn Session.release(edit self, node: Node) { @clean_up(@heap.unroot(node)) }

// The checksum depends on which edit freed each value.
fn Session.clean_up(edit self, values: [Int]) {
  for value in values {
    @summary.freed += 1
    @summary.checksum = @summary.checksum +% value *% @edits
    @document_size -= Int(value % (1 << kind_bits) == Int(Kind.document))
  }
}

fn Session.follow(self, owner: Node, slot: Int) -> Node {
  @heap.target(owner, slot) else panic("the structure has a link here")
}

fn pick_live(heap: ObjectHeap<Int>, edit nodes: List<Node>, edit rng: random.Rng) -> Node? {
  while not nodes.is_empty() {
    at = rng.below(nodes.size)
    if heap.has(nodes[at]) { return nodes[at] }
    nodes.swap_remove(at)
  }

  none
}

// Short-lived objects

// Makes one object or a ring, each of which links to an old object. One in four takes the place of
// an earlier one in a table.
fn Session.make_short_lived(edit self) {
  count = if @rng.below(2) == 0 { 1 } else { @rng.between(2, 10) }
  first = @add_short_lived()
  var last = first
  for _ in 1..count {
    node = @add_short_lived()
    @set(last, next, node)
    @release(node)
    last = node
  }

  if count > 1 { @set(last, next, first) }
  if @rng.below(4) == 0 {
    @set(@keepers[@rng.below(@keepers.size)], @rng.below(@table_size), first)
  }

  @release(first)
}

fn Session.add_short_lived(edit self) -> Node {
  node = @add(2)
  old_object = if @rng.below(4) == 0 { @pick_node(0) } else { some(@pick_shared()) }
  @set(node, 1, old_object)
  node
}

// The document

// Returns the top of a new subtree, which has a root.
fn Session.build_subtree(edit self, height: Size) -> Node {
  decreases height

  node = @add(5, :document)
  @document_size += 1
  @nodes_by_height[height].push(node)
  if height == 0 { return node }
  for _ in 0..@rng.between(1, 5) {
    // allow(deep-input): no subtree is higher than the document
    @attach(@build_subtree(height - 1), node, @heap.target(node, last_child))
  }

  node
}

// Puts a rooted node after a sibling, or first if there's none, and removes its root.
fn Session.attach(edit self, node: Node, above: Node, before: Node?) {
  after = if before is some(sibling) {
    @heap.target(sibling, next)
  } else {
    @heap.target(above, first_child)
  }

  @set(node, parent, above)
  @join(above, node, after)
  @join(above, before, node)
  @release(node)
}

// Takes a node out of the document, and gives it a root.
fn Session.detach(edit self, node: Node) {
  @heap.root(node)
  @join(@follow(node, parent), @heap.target(node, previous), @heap.target(node, next))
  for slot in [parent, previous, next] { @set(node, slot, none) }
}

// Makes neighbors of two of a node's children. A none stands for that end of the list.
fn Session.join(edit self, above: Node, before: Node?, after: Node?) {
  if after is some(node) { @set(node, previous, before) } else { @set(above, last_child, before) }
  if before is some(node) { @set(node, next, after) } else { @set(above, first_child, after) }
}

fn Session.pick_node(edit self, height: Int) -> Node? {
  pick_live(@heap, edit @nodes_by_height[height], edit @rng)
}

// Each height is about as likely as its nodes are common.
fn Session.pick_height(edit self, highest: Int) -> Int {
  var height = 0
  while height < highest and @rng.below(3) == 0 { height += 1 }
  height
}

// Returns a node of this height, and its parent. The node may be in a subtree that was dropped, if
// a short-lived object still links to that.
fn Session.pick_place(edit self, height: Int) -> (Node, Node)? {
  node = try @pick_node(height)
  (node, try @heap.target(node, parent))
}

// A subtree keeps its height, so it's never moved into itself.
fn Session.move_subtree(edit self) {
  height = @pick_height(document_height - 1)
  (node, _) = @pick_place(height) else return
  (before, above) = @pick_place(height) else return
  if node == before { return }
  @heap.root(before)
  @detach(node)
  @attach(node, above, before)
  @release(before)
}

fn Session.add_subtree(edit self) {
  height = @pick_height(max_dropped_height)
  (before, above) = @pick_place(height) else return
  @attach(@build_subtree(height), above, before)
}

fn Session.drop_subtree(edit self) {
  (node, above) = @pick_place(@pick_height(max_dropped_height)) else return
  if @follow(above, first_child) == @follow(above, last_child) { return }
  @detach(node)
  @release(node)
}

// The cache, which is a ring of items in the order of their last use

fn Session.add_to_cache(edit self) {
  item = @add(2)
  @cached.push(item)
  @put_in_front(item)
}

fn Session.put_in_front(edit self, item: Node) {
  after = @follow(@cache, next)
  @set(item, previous, @cache)
  @set(item, next, after)
  @set(after, previous, item)
  @set(@cache, next, item)
  @release(item)
}

fn Session.bypass(edit self, item: Node) {
  (before, after) = (@follow(item, previous), @follow(item, next))
  @set(before, next, after)
  @set(after, previous, before)
}

fn Session.touch_cached(edit self) {
  item = pick_live(@heap, edit @cached, edit @rng) else panic("the cache keeps its size")
  @heap.root(item)
  @bypass(item)
  @put_in_front(item)
}

fn Session.evict(edit self) {
  @bypass(@follow(@cache, previous))
  @add_to_cache()
}

// The queue

fn Session.enqueue(edit self) {
  item = @add(1)
  if @heap.target(@queue, back) is some(last) {
    @set(last, next, item)
  } else {
    @set(@queue, front, item)
  }

  @set(@queue, back, item)
  @release(item)
}

fn Session.pass_through_queue(edit self) {
  @enqueue()
  @set(@queue, front, @follow(@follow(@queue, front), next))
}

// The graph, whose objects are all in tables

fn Session.build_graph(edit self, size: Size) {
  for at in 0..size {
    if at % @table_size == 0 { @globals.push(@add(@table_size)) }
    node = @add(@rng.between(1, 4))
    @shared_objects.push(node)
    @set(@globals[at / @table_size], at % @table_size, node)
    @release(node)
  }

  for node in copy @shared_objects {
    for slot in 0..@heap.slot_count(node) { @set(node, slot, @pick_shared()) }
  }
}

fn Session.pick_shared(edit self) -> Node { @shared_objects[@rng.below(@shared_objects.size)] }

fn Session.redirect(edit self) {
  node = @pick_shared()
  @set(node, @rng.below(@heap.slot_count(node)), @pick_shared())
}
