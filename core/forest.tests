import random

fn Forest.insert(edit self, slot_count: u32) -> ObjectId {
  @add(slot_count) else panic("a test doesn't run out of ids")
}

fn Forest.set(edit self, owner: ObjectId, slot: Int, target: ObjectId?) {
  @set_link(@graph.object(owner).slot(slot), target)
}

fn Forest.live(self) -> List<ObjectId> {
  var ids = List<ObjectId>()
  for at, object in @graph.objects {
    if object.support is not :freed { ids.push(ObjectId(at)) }
  }

  ids
}

// Traces from the roots, without looking at supports or ranks.
fn reachable(graph: Graph) -> Set<ObjectId> {
  var seen = Set<ObjectId>(), stack = List<ObjectId>()
  for at, object in graph.objects {
    if object.root_count > 0 { stack.push(ObjectId(at)) }
  }

  while stack.pop() is some(id) {
    if seen.has(id) { continue }
    seen.add(id)
    object = graph.object(id)
    for index in 0..Int(object.slot_count) {
      if graph.link(object.slot(index)).target is some(target) { stack.push(target) }
    }
  }

  seen
}

fn expect_sound(forest: Forest) {
  live = forest.live()
  expect Set.of(live) == reachable(forest.graph)
  expect forest.orphans.is_empty() and forest.suspects.is_empty() and forest.queue.is_empty()
  expect forest.loose_count == 0 and not forest.needs_renumbering
  for id in live {
    object = forest.graph.object(id)
    expect object.rank.abs() <= rank_limit
    if object.support is :link(link) {
      parent = forest.graph.object(forest.graph.link(link).owner)
      expect forest.graph.link(link).target == id
      expect parent.support is not :freed and parent.rank < object.rank
    } else {
      expect object.support is :root and object.root_count > 0
    }
  }
}

// Writes a slot, and checks that exactly the objects that the write stranded are freed. They're
// traced in a copy of the graph, since a repair that went wrong could also erase the evidence.
fn Forest.checked_set(edit self, owner: ObjectId, slot: Int, target: ObjectId?) {
  link = @graph.object(owner).slot(slot)
  var expected = copy @graph
  _ = expected.disconnect(link)
  if target is some(id) { expected.connect(link, id) }
  @set_link(link, target)
  @expect_survivors(reachable(expected))
}

fn Forest.checked_remove_root(edit self, id: ObjectId) {
  var expected = copy @graph
  expected.object(id).root_count -= 1
  @remove_root(id)
  @expect_survivors(reachable(expected))
}

fn Forest.expect_survivors(edit self, survivors: Set<ObjectId>) {
  expect Set.of(@live()) == survivors
  expect Set.of(@freed).size == @freed.size and not @freed.any(id => survivors.has(id))
  @recycle_freed(_ => true)
  expect_sound(self)
}

// Returns a chain through slot 0, of which only the first object has a root.
fn Forest.chain(edit self, size: Int) -> List<ObjectId> {
  ids = List.filled_by(size, _ => @insert(2))
  for at in 1..size {
    @set(ids[at - 1], 0, ids[at])
    @remove_root(ids[at])
  }

  ids
}

test "a ring is freed with its last root" {
  var forest = Forest.new()
  ids = forest.chain(3)
  forest.set(ids[2], 0, ids[0])
  forest.remove_root(ids[0])
  expect forest.freed.sorted() == ids
}

test "a referrer of lower rank adopts an object with its subtree" {
  var forest = Forest.new()
  ids = forest.chain(100)
  forest.set(ids[0], 1, ids[2])
  forest.work = Work {}
  forest.set(ids[1], 0, none)
  expect forest.parent(ids[2]) == ids[0] and forest.freed.is_empty()
  expect forest.work.steps <= 2
}

test "a descendant doesn't adopt its ancestor until it has another path to a root" {
  var forest = Forest.new()
  ids = forest.chain(4)
  forest.set(ids[3], 0, ids[1])
  forest.set(ids[0], 1, ids[3])
  forest.set(ids[0], 0, none)
  expect ids.map(id => forest.parent(id)) == [none, ids[3], ids[1], ids[0]]
  expect_sound(forest)
}

test "an object is kept by a referrer that comes after many useless ones" {
  var forest = Forest.new()
  ids = forest.chain(50)
  keeper = forest.insert(1)
  forest.set(keeper, 0, ids[0])
  for id in ids { forest.set(id, 1, ids[0]) }
  forest.checked_remove_root(ids[0])
  expect forest.parent(ids[0]) == keeper
}

// Most edits splice in an object or move a link nearby, so that the forest grows deep, and a cut
// often leaves a long way round.
fn Forest.edit_at_random(edit self, edit rng: random.Rng) {
  live = @live()
  owner = rng.choice(live) else {
    _ = @chain(30)
    return
  }

  slot = rng.below(@graph.object(owner).slot_count)
  target = @graph.link(@graph.object(owner).slot(slot)).target
  match rng.below(20) {
    0..=6 => if live.size < 60 {
      id = @insert(u32(rng.between(1, 3)))
      @checked_set(id, 0, target)
      @checked_set(owner, slot, id)
      @checked_remove_root(id)
    }
    7..=11 => if target is none { @checked_set(owner, slot, rng.choice(live)) }
    12..=13 => @checked_set(owner, slot, rng.choice(live))
    14..=15 => if target is some(next) {
      @checked_set(owner, slot, @graph.link(@graph.object(next).slot(0)).target)
    }
    16..=17 => @checked_set(owner, slot, none)
    18 => @add_root(owner)
    else => if rng.choice(live.filter(id => @graph.object(id).root_count > 0)) is some(id) {
      @checked_remove_root(id)
    }
  }
}

test "the forest stays sound through a long run of edits" (seed: u32) {
  set_time_limit(120s)
  var rng = random.new(seed), forest = Forest { spacing: [1, 2, 16, 1 << 24][seed % 4] }
  for _ in 0..200 { forest.edit_at_random(edit rng) }
}

test "a referrer of higher rank adopts a long chain, which stays as it is" {
  var forest = Forest.new()
  short = forest.chain(4)
  long = forest.chain(1000)
  forest.set(short[3], 0, long[0])
  forest.work = Work {}
  forest.remove_root(long[0])
  expect forest.parent(long[0]) == short[3] and forest.work.steps < 40
  expect_sound(forest)
}

test "a very deep referrer adopts a short chain without a long climb" {
  var forest = Forest.new()
  long = forest.chain(1000)
  short = forest.chain(4)
  forest.set(long[999], 0, short[0])
  forest.work = Work {}
  forest.remove_root(short[0])
  expect forest.parent(short[0]) == long[999] and forest.work.steps < 100
  expect_sound(forest)
}

test "ranks are spread out again when insertions have used up a gap" {
  var forest = Forest { spacing: 4 }
  ids = forest.chain(100)
  for _ in 0..100 {
    id = forest.insert(1)
    forest.set(id, 0, forest.graph.link(forest.graph.object(ids[50]).slot(0)).target)
    forest.set(ids[50], 0, id)
    forest.remove_root(id)
    expect_sound(forest)
  }

  expect forest.live().size == 200
}

test "garbage without cycles takes one step for each object and slot" {
  var forest = Forest.new()
  ids = forest.chain(1000)
  forest.work = Work {}
  forest.remove_root(ids[0])
  expect forest.freed == ids and forest.work.steps == 3000
}

test "a new object adopts an old one at once, whatever their ranks" {
  var forest = Forest.new()
  ids = forest.chain(100)
  head = forest.insert(1)
  forest.set(head, 0, ids[0])
  forest.work = Work {}
  forest.checked_remove_root(ids[0])
  expect forest.parent(ids[0]) == head and forest.work.steps == 2
}

test "a descendant with a root of its own leaves its parent, so that it can adopt" {
  var forest = Forest.new()
  ids = forest.chain(1000)
  forest.set(ids[999], 0, ids[0])
  rooted = ids[each(999, 997)]
  forest.add_root(rooted)
  forest.work = Work {}
  forest.checked_remove_root(ids[0])
  expect forest.parent(ids[0]) == ids[999] and forest.parent(rooted) is none
  expect forest.work.steps < 40
}

// Ranks take many billions of edits to drift this far, so this moves a chain to one of the limits.
fn Forest.chain_at_limit(edit self, size: Int, is_high: Bool) -> List<ObjectId> {
  ids = @chain(size)
  first = if is_high { rank_limit - (size - 1) * @spacing } else { -rank_limit }
  for at, id in ids { @graph.object(id).rank = first + at * @spacing }
  ids
}

test "ranks start afresh when a list grows past the limit at either end" {
  var forest = Forest.new()
  is_high = each(true, false)
  ids = forest.chain_at_limit(3, is_high)
  id = forest.insert(1)
  (owner, target) = if is_high { (ids[2], id) } else { (id, ids[0]) }
  forest.set(owner, 0, target)
  forest.graph.object(id).rank = if is_high { rank_limit } else { 0 }
  forest.checked_remove_root(target)
  expect forest.live().map(live => forest.graph.object(live).rank / forest.spacing).sorted()
    == [0, 1, 2, 3]
}

test "the forest stays sound when its ranks start at both limits" (seed: u32) {
  set_time_limit(120s)
  var rng = random.new(seed), forest = Forest.new()
  for is_high in [true, false] { _ = forest.chain_at_limit(15, is_high) }
  for _ in 0..100 { forest.edit_at_random(edit rng) }
}
