// Compares both kinds of heap with a plain heap that traces from its roots after every operation.

import cyclefree { Freed, Group, Handle, ObjectHeap, OrderedHeap }
import random

// An object's number is its position in the list, and also its value. Numbers aren't reused.
type PlainObject {
  targets: List<Int?>,
  roots: Int = 1,
  is_live: Bool = true,
  is_late: Bool = false,
}

type PlainHeap { objects: List<PlainObject> = [] }

// Frees what the roots can't reach, and returns those objects' numbers in order.
fn PlainHeap.collect(edit self) -> List<Int> {
  var is_marked = List.filled(@objects.size, false), stack = List<Int>(), dead = List<Int>()
  for number, object in @objects {
    if object.roots > 0 { stack.push(number) }
  }

  while stack.pop() is some(number) {
    if replace(edit is_marked[number], true) { continue }
    stack.append(@objects[number].targets.filter_map(target => target))
  }

  for number, edit object in @objects {
    if object.is_live and not is_marked[number] {
      object.is_live = false
      dead.push(number)
    }
  }

  dead
}

// A freed object keeps its links here. No survivor leads back to one.
fn PlainHeap.freed_from(self, start: Int) -> Set<Int> {
  var seen = Set<Int>(), stack: List<Int> = [start]
  while stack.pop() is some(number) {
    if seen.has(number) or @objects[number].is_live { continue }
    seen.add(number)
    stack.append(@objects[number].targets.filter_map(target => target))
  }

  seen
}

// Puts what `collect` returned in the order for cleanup.
fn PlainHeap.in_order(self, dead: [Int]) -> List<List<Int>> {
  reach = Map.of(dead, number => (number, @freed_from(number)))
  unmarked = dead.filter(number => not @objects[number].is_late)
  var left = dead.reversed(), groups = List<List<Int>>()
  while not left.is_empty() {
    // An object could come next if it leads back to all that are left and lead to it.
    ready = left.filter(number => {
      left.all(other => leads(reach, number, other) or not leads(reach, other, number))
    })

    rings = ready.map(number => left.filter(other => leads(reach, other, number)))
    group = rings.first_where(ring => ring.all(number => unmarked.has(number)))
      else rings.first_where(ring => unmarked.any(other => leads(reach, ring[0], other)))
      else rings[0]

    left.retain(number => not group.has(number))
    groups.push(group.sorted_by(number => @objects[number].is_late))
  }

  groups
}

fn leads(reach: Map<Int, Set<Int>>, from: Int, to: Int) -> Bool {
  reach.get(from) is some(reached) and reached.has(to)
}

// Makes each call on the model and on both kinds of heap, and expects the same outcome. Given the
// same calls, the two kinds happen to issue the same handles.
type Pair {
  heap: ObjectHeap<Int> = ObjectHeap.new(),
  ordered: OrderedHeap<Int> = OrderedHeap.new(),
  plain: PlainHeap = PlainHeap {},
  handles: List<Handle<Int>> = [],
}

fn Pair.is_live(self, number: Int) -> Bool { @plain.objects[number].is_live }

fn Pair.expect_freed(edit self, values: [Int], groups: [Group<Int>]) {
  dead = @plain.collect()
  expect values.sorted() == dead
  expect groups == @plain.in_order(dead).map(group => {
    group.map(number => Freed { handle: @handles[number], value: number })
  })
}

fn Pair.insert(edit self, slots: Size) {
  handle = @heap.insert(@handles.size, slots)
  expect not @handles.has(handle)
  expect @ordered.insert(@handles.size, slots) == handle
  @handles.push(handle)
  @plain.objects.push(PlainObject { targets: List<Int?>.filled(slots, none) })
}

fn Pair.root(edit self, number: Int) {
  if @is_live(number) {
    @heap.root(@handles[number])
    @ordered.root(@handles[number])
    @plain.objects[number].roots += 1
  } else {
    expect @heap.root(@handles[number]) fails :freed
    expect @ordered.root(@handles[number]) fails :freed
  }
}

fn Pair.unroot(edit self, number: Int) {
  if not @is_live(number) {
    expect @heap.unroot(@handles[number]) fails :freed
    expect @ordered.unroot(@handles[number]) fails :freed
  } else if @plain.objects[number].roots == 0 {
    expect @heap.unroot(@handles[number]) fails :not_rooted
    expect @ordered.unroot(@handles[number]) fails :not_rooted
  } else {
    @plain.objects[number].roots -= 1
    (values, groups) = (@heap.unroot(@handles[number]), @ordered.unroot(@handles[number]))
    @expect_freed(values, groups)
  }
}

fn Pair.link(edit self, number: Int, slot: Int, target_number: Int?) {
  owner = @handles[number]
  target = target_number.map(other => @handles[other])
  if not @is_live(number) {
    expect @heap.link(owner, slot, target) fails :freed
    expect @ordered.link(owner, slot, target) fails :freed
  } else if slot >= @plain.objects[number].targets.size {
    expect @heap.link(owner, slot, target) fails :no_such_slot
    expect @ordered.link(owner, slot, target) fails :no_such_slot
  } else if target_number is some(other) and not @is_live(other) {
    expect @heap.link(owner, slot, target) fails :freed
    expect @ordered.link(owner, slot, target) fails :freed
  } else {
    was_supporting = @heap.is_supporting(owner, slot)
    work = @heap.work()
    freed = @heap.link(owner, slot, target)
    groups = @ordered.link(owner, slot, target)
    @plain.objects[number].targets[slot] = target_number
    @expect_freed(freed, groups)
    if not was_supporting { expect freed.is_empty() and @heap.work() == work }
  }
}

// The plain kind has no marks, and the ordered one still has to match what it frees and its work.
fn Pair.set_mark(edit self, number: Int, is_late: Bool) {
  handle = @handles[number]
  if @is_live(number) {
    if is_late { @ordered.mark_late(handle) } else { @ordered.unmark_late(handle) }
    @plain.objects[number].is_late = is_late
  } else if is_late {
    expect @ordered.mark_late(handle) fails :freed
  } else {
    expect @ordered.unmark_late(handle) fails :freed
  }
}

fn Pair.clear(edit self) {
  for edit object in @plain.objects { object.roots = 0 }
  (values, groups) = (@heap.clear(), @ordered.clear())
  @expect_freed(values, groups)
}

// The heap treats its newest objects differently, until an old object links to one of them. A wide
// object is old from the start.
fn Pair.age(edit self) {
  (wide, newest) = (@heap.insert(-1, 8), @heap.insert(-2, 0))
  _ = @heap.link(wide, 0, newest)
  expect @heap.unroot(wide) == [-1] and @heap.unroot(newest) == [-2]
  expect @ordered.insert(-1, 8) == wide and @ordered.insert(-2, 0) == newest
  _ = @ordered.link(wide, 0, newest)
  expect @ordered.unroot(wide).size == 1 and @ordered.unroot(newest).size == 1
}

fn Pair.expect_kinds_agree(self) {
  expect @ordered.size == @heap.size and @ordered.work() == @heap.work()
  expect @handles.all(handle => @ordered.get(handle) == @heap.get(handle))
  var visited = 0
  @ordered.each((handle, number) => {
    visited += 1
    expect @heap.get(handle) == number
    expect @ordered.root_count(handle) == @heap.root_count(handle)
    expect @ordered.slot_count(handle) == @heap.slot_count(handle)
    expect @ordered.supporter(handle) == @heap.supporter(handle)
    for slot in 0..@heap.slot_count(handle) {
      expect @ordered.target(handle, slot) == @heap.target(handle, slot)
      expect @ordered.is_supporting(handle, slot) == @heap.is_supporting(handle, slot)
    }
  })

  expect visited == @heap.size
}

fn Pair.expect_agreement(self) {
  @expect_kinds_agree()
  var visited = 0
  @heap.each((handle, number) => {
    expect @handles[number] == handle and @is_live(number)
    visited += 1
  })

  expect @heap.size == visited and visited == @plain.objects.count(object => object.is_live)
  var supports = List.filled(@handles.size, 0)
  for number, object in @plain.objects {
    handle = @handles[number]
    expect @heap.get(handle) == if object.is_live { some(number) } else { none }
    if not object.is_live {
      expect @ordered.is_late(handle) fails :freed
      continue
    }

    expect @ordered.is_late(handle) == object.is_late
    expect @heap.root_count(handle) == object.roots
    expect @heap.slot_count(handle) == object.targets.size
    for slot, target in object.targets {
      expect @heap.target(handle, slot) == target.map(other => @handles[other])
      if @heap.is_supporting(handle, slot) {
        child = target else panic("an empty slot supports nothing")
        expect @heap.supporter(@handles[child]) == handle
        supports[child] += 1
      }
    }

    @expect_path_to_root(handle)
  }

  for number, handle in @handles {
    if @is_live(number) {
      expect supports[number] == Int(@heap.supporter(handle) is not none)
    }
  }
}

// A path longer than the heap would have a loop in it, where a descendant adopted its ancestor.
fn Pair.expect_path_to_root(self, start: Handle<Int>) {
  var handle = start, length = 0
  while @heap.supporter(handle) is some(parent) {
    handle = parent
    length += 1
    expect length < @heap.size
  }

  expect @heap.root_count(handle) > 0
}

// A pick counts back from the newest object, whether or not that's still alive.
type Pick = Int where 0 <= it < 6
type Slot = Int where 0 <= it < 3

type Step =
  | insert(Slot)
  | root(Pick)
  | unroot(Pick)
  | link(Pick, Slot, Pick?)
  | set_mark(Pick, Bool)
  | age
  | clear

fn Pair.picked(self, pick: Pick) -> Int { @handles.size - 1 - pick }

test "any calls have the same outcome as in a plain heap" (steps: List<Step>) {
  var pair = Pair {}
  for _ in 0..6 { pair.insert(2) }
  for step in steps {
    match step {
      :insert(slots) => pair.insert(slots)
      :age => pair.age()
      :clear => pair.clear()
      :set_mark(pick, is_late) => pair.set_mark(pair.picked(pick), is_late)
      :root(pick) => pair.root(pair.picked(pick))
      :unroot(pick) => pair.unroot(pair.picked(pick))
      :link(pick, slot, target) => {
        pair.link(pair.picked(pick), slot, target.map(other => pair.picked(other)))
      }
    }

    pair.expect_agreement()
  }
}

test "a random graph comes apart as it does in a plain heap" (seed: u32) {
  set_time_limit(120s)
  var rng = random.new(seed), pair = Pair {}
  size = rng.between(2, 50)
  for _ in 0..size { pair.insert(3) }

  // A short reach makes long chains with local cycles, and a long one makes a tangle.
  reach = rng.between(1, size)
  var cuts = List<(Int, Int?)>()
  for number in 0..size {
    cuts.push((number, none))
    for slot in 0..3 {
      pair.link(number, slot, (number + rng.between(-reach, reach)).floor_mod(size))
      cuts.push((number, slot))
    }
  }

  // Most roots go first, so that links are what holds the graph together.
  rng.shuffle(edit cuts)
  last_rooted = rng.below(min(size, 3))
  cuts.sort_by(((number, slot)) => slot is not none or number <= last_rooted)
  for (number, cut) in cuts {
    if cut is some(slot) { pair.link(number, slot, none) } else { pair.unroot(number) }
    pair.expect_agreement()
  }

  expect pair.heap.size == 0
}

// With about one link for each object, there are many small rings, and many groups to choose from.
test "a sparse graph in reused cells comes back in the model's order" (seed: u32) {
  set_time_limit(120s)
  var rng = random.new(seed), pair = Pair {}
  size = rng.between(2, 30)
  var earlier = List.filled_by(size, number => number)
  rng.shuffle(edit earlier)
  for _ in earlier { pair.insert(0) }
  top = pair.handles.size
  pair.insert(size)
  for number in earlier { pair.unroot(number) }

  first = pair.handles.size
  for _ in 0..size { pair.insert(rng.between(2, 7)) }
  for _ in 0..rng.below(2 * size) {
    (owner, target) = (first + rng.below(size), first + rng.below(size))
    pair.link(owner, rng.below(2), target)
    if rng.below(4) == 0 { pair.link(target, rng.below(2), owner) }
  }

  late_quarters = each(0, 1, 3)
  for slot in 0..size {
    if rng.below(4) < late_quarters { pair.set_mark(first + slot, true) }
    pair.link(top, slot, first + slot)
    if rng.below(10) > 0 { pair.unroot(first + slot) }
  }

  pair.unroot(top)
  pair.clear()
}

// A hub has more slots than a repair's first turn may loosen, and more referrers than an orphan
// asks. Hubs of different sizes also take over each other's memory.
test "hubs that come and go have the same outcome as in a plain heap" (seed: u32) {
  set_time_limit(120s)
  var rng = random.new(seed), pair = Pair {}, hubs = List<Int>()
  for _ in 0..8 {
    hubs.push(pair.insert_hub(edit rng))
    if hubs.size > 2 { pair.unroot(hubs[hubs.size - 3]) }
    for _ in 0..4 { pair.link(rng.below(pair.handles.size), rng.below(2), none) }
    pair.expect_agreement()
  }

  for hub in hubs.last_items(2) { pair.unroot(hub) }
  expect pair.heap.size == 0
}

// Returns a rooted object whose children all link back to it. A few of them also link elsewhere.
fn Pair.insert_hub(edit self, edit rng: random.Rng) -> Int {
  hub = @handles.size
  width = rng.between(7, 20)
  @insert(width)
  for slot in 0..width {
    child = @handles.size
    @insert(2)
    @link(hub, slot, child)
    @link(child, 0, hub)
    if rng.below(10) == 0 { @link(child, 1, rng.below(child)) }
    @unroot(child)
  }

  hub
}

// A phase may end by removing every root, and the next one then reuses the whole heap. Links favor
// the newest objects and the oldest one, to mix young with old, and to give that one many
// referrers.
test "a long session with objects of every width has the same outcome as in a plain heap" (
  seed: u32,
) {
  set_time_limit(120s)
  var rng = random.new(seed), pair = Pair {}
  for _ in 0..3 {
    for _ in 0..150 { pair.edit_at_random(edit rng) }
    pair.expect_agreement()
    if rng.below(2) == 0 { continue }
    for number in reverse 0..pair.handles.size {
      while pair.plain.objects[number].roots > 0 { pair.unroot(number) }
    }
  }

  pair.expect_agreement()
}

// The first phase leaves far more cells than most of the later ones use.
test "a heap that's cleared now and then has the same outcome as a plain heap" (seed: u32) {
  set_time_limit(120s)
  var rng = random.new(seed), pair = Pair {}
  for _ in 0..rng.below(80) { pair.insert(1) }
  for _ in 0..6 {
    for _ in 0..rng.below(4 * pair.heap.size + 1) { pair.unroot(rng.below(pair.handles.size)) }
    for _ in 0..rng.below(80) { pair.edit_at_random(edit rng) }
    pair.expect_agreement()
    pair.clear()
    pair.expect_agreement()
  }
}

fn Pair.edit_at_random(edit self, edit rng: random.Rng) {
  live = List.filled_by(@handles.size, number => number).filter(number => @is_live(number))
  if live.is_empty() or rng.below(7) == 0 { return @insert(rng.below(8)) }
  nearby = live.last_items([3, 8, 100][rng.below(3)])
  number = nearby[rng.below(nearby.size)]
  slot = rng.below(max(@plain.objects[number].targets.size, 1))
  if rng.below(10) == 0 { @set_mark(number, rng.below(3) > 0) }
  match rng.below(20) {
    0..=9 => @link(number, slot, rng.choice(nearby))
    10..=13 => @link(number, slot, live[0])
    14 => @link(number, slot, none)
    15 => @root(number)
    else => @unroot(rng.choice(nearby.filter(other => @plain.objects[other].roots > 0)) else number)
  }
}

// Each of the six slots is empty or names one of the three objects. By symmetry, one order of
// unrooting stands for them all when the objects are all young or all old.
test "every graph of three objects with two slots survives every cut correctly" {
  set_time_limit(120s)
  old_count = each(0..=3)
  for shape in 0..4.pow(6) {
    var pair = Pair {}
    for number in 0..3 {
      pair.insert(2)
      if number < old_count { pair.age() }
    }

    pair.insert(0)  // This keeps its root until the end, so that every cut needs a repair.
    for at in 0..6 {
      choice = shape / 4.pow(at) % 4
      if choice < 3 { pair.link(at / 2, at % 2, choice) }
    }

    pair.unroot(2)
    pair.unroot(1)
    for at in 0..6 {
      var cut = copy pair
      cut.link(at / 2, at % 2, none)
      cut.expect_agreement()
      cut.unroot(0)
      cut.unroot(3)
      expect cut.heap.size == 0
    }
  }
}

test "every graph of three objects comes back in the model's order, whichever are late" {
  late_bits = each(0..8)
  for link_bits in 0..512 {
    var pair = Pair {}
    for number in 0..3 {
      pair.insert(3)
      pair.set_mark(number, ((late_bits >> number) & 1) == 1)
    }

    for at in 0..9 {
      if ((link_bits >> at) & 1) == 1 { pair.link(at / 3, at % 3, at % 3) }
    }

    pair.clear()
  }
}
