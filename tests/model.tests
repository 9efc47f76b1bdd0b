// Compares both kinds of heap with a model that traces from its roots after every operation.

import cyclefree { Freed, Group, Handle, ObjectHeap, OrderedHeap }
import random

// An object's number is its position in the list, and also its value. Numbers aren't reused.
type ModelObject {
  targets: List<Int?>,
  roots: Int = 1,
  is_live: Bool = true,
  is_late: Bool = false,
}

type Model { objects: List<ModelObject> = [] }

// Frees what the roots can't reach, and returns those objects' numbers in order.
fn Model.collect(edit self) -> List<Int> {
  var is_marked = List.filled(@objects.size, false), stack = List<Int>(), dead = List<Int>()
  for number, object in @objects {
    if object.roots > 0 { stack.push(number) }
  }

  while stack.pop() is some(number) {
    if replace(edit is_marked[number], true) { continue }
    stack.append(@objects[number].targets.filter_map(target => target))
  }

  for number, edit object in @objects {
    if object.is_live and not is_marked[number] {
      object.is_live = false
      dead.push(number)
    }
  }

  dead
}

// A freed object keeps its links here. No survivor leads back to one.
fn Model.freed_from(self, start: Int) -> Set<Int> {
  var seen = Set<Int>(), stack: List<Int> = [start]
  while stack.pop() is some(number) {
    if seen.has(number) or @objects[number].is_live { continue }
    seen.add(number)
    stack.append(@objects[number].targets.filter_map(target => target))
  }

  seen
}

// Puts what `collect` returned in the order for cleanup.
fn Model.in_order(self, dead: [Int]) -> List<List<Int>> {
  reach = Map.of(dead, number => (number, @freed_from(number)))
  unmarked = dead.filter(number => not @objects[number].is_late)
  var left = dead.reversed(), groups = List<List<Int>>()
  while not left.is_empty() {
    // An object could come next if it leads back to all that are left and lead to it.
    ready = left.filter(number => {
      left.all(other => leads(reach, number, other) or not leads(reach, other, number))
    })

    rings = ready.map(number => left.filter(other => leads(reach, other, number)))
    group = rings.first_where(ring => ring.all(number => unmarked.has(number)))
      else rings.first_where(ring => unmarked.any(other => leads(reach, ring[0], other)))
      else rings[0]

    left.retain(number => not group.has(number))
    groups.push(group.sorted_by(number => @objects[number].is_late))
  }

  groups
}

fn leads(reach: Map<Int, Set<Int>>, from: Int, to: Int) -> Bool {
  reach.get(from) is some(reached) and reached.has(to)
}

// Makes each call on the model and on both kinds of heap, and expects the same outcome. Given the
// same calls, the two kinds happen to issue the same handles.
type Trio {
  plain: ObjectHeap<Int> = ObjectHeap.new(),
  ordered: OrderedHeap<Int> = OrderedHeap.new(),
  model: Model = Model {},
  handles: List<Handle<Int>> = [],
}

fn Trio.is_live(self, number: Int) -> Bool { @model.objects[number].is_live }

fn Trio.expect_freed(edit self, values: [Int], groups: [Group<Int>]) {
  dead = @model.collect()
  expect values.sorted() == dead
  expect groups == @model.in_order(dead).map(group => {
    group.map(number => Freed { handle: @handles[number], value: number })
  })
}

fn Trio.insert(edit self, slots: Size) {
  handle = @plain.insert(@handles.size, slots)
  expect not @handles.has(handle)
  expect @ordered.insert(@handles.size, slots) == handle
  @handles.push(handle)
  @model.objects.push(ModelObject { targets: List<Int?>.filled(slots, none) })
}

fn Trio.root(edit self, number: Int) {
  if @is_live(number) {
    @plain.root(@handles[number])
    @ordered.root(@handles[number])
    @model.objects[number].roots += 1
  } else {
    expect @plain.root(@handles[number]) fails :freed
    expect @ordered.root(@handles[number]) fails :freed
  }
}

fn Trio.unroot(edit self, number: Int) {
  if not @is_live(number) {
    expect @plain.unroot(@handles[number]) fails :freed
    expect @ordered.unroot(@handles[number]) fails :freed
  } else if @model.objects[number].roots == 0 {
    expect @plain.unroot(@handles[number]) fails :not_rooted
    expect @ordered.unroot(@handles[number]) fails :not_rooted
  } else {
    @model.objects[number].roots -= 1
    (values, groups) = (@plain.unroot(@handles[number]), @ordered.unroot(@handles[number]))
    @expect_freed(values, groups)
  }
}

fn Trio.link(edit self, number: Int, slot: Int, target_number: Int?) {
  owner = @handles[number]
  target = target_number.map(other => @handles[other])
  if not @is_live(number) {
    expect @plain.link(owner, slot, target) fails :freed
    expect @ordered.link(owner, slot, target) fails :freed
  } else if slot >= @model.objects[number].targets.size {
    expect @plain.link(owner, slot, target) fails :no_such_slot
    expect @ordered.link(owner, slot, target) fails :no_such_slot
  } else if target_number is some(other) and not @is_live(other) {
    expect @plain.link(owner, slot, target) fails :freed
    expect @ordered.link(owner, slot, target) fails :freed
  } else {
    was_supporting = @plain.is_supporting(owner, slot)
    work = @plain.work()
    freed = @plain.link(owner, slot, target)
    groups = @ordered.link(owner, slot, target)
    @model.objects[number].targets[slot] = target_number
    @expect_freed(freed, groups)
    if not was_supporting { expect freed.is_empty() and @plain.work() == work }
  }
}

// The plain heap has no marks, and the ordered one still has to match what it frees and its work.
fn Trio.set_mark(edit self, number: Int, is_late: Bool) {
  handle = @handles[number]
  if @is_live(number) {
    if is_late { @ordered.mark_late(handle) } else { @ordered.unmark_late(handle) }
    @model.objects[number].is_late = is_late
  } else if is_late {
    expect @ordered.mark_late(handle) fails :freed
  } else {
    expect @ordered.unmark_late(handle) fails :freed
  }
}

fn Trio.clear(edit self) {
  for edit object in @model.objects { object.roots = 0 }
  (values, groups) = (@plain.clear(), @ordered.clear())
  @expect_freed(values, groups)
}

// The heap treats its newest objects differently, until an old object links to one of them. A wide
// object is old from the start.
fn Trio.age(edit self) {
  (wide, newest) = (@plain.insert(-1, 8), @plain.insert(-2, 0))
  _ = @plain.link(wide, 0, newest)
  expect @plain.unroot(wide) == [-1] and @plain.unroot(newest) == [-2]
  expect @ordered.insert(-1, 8) == wide and @ordered.insert(-2, 0) == newest
  _ = @ordered.link(wide, 0, newest)
  expect @ordered.unroot(wide).size == 1 and @ordered.unroot(newest).size == 1
}

fn Trio.expect_kinds_agree(self) {
  expect @ordered.size == @plain.size and @ordered.work() == @plain.work()
  expect @handles.all(handle => @ordered.get(handle) == @plain.get(handle))
  var visited = 0
  @ordered.each((handle, number) => {
    visited += 1
    expect @plain.get(handle) == number
    expect @ordered.root_count(handle) == @plain.root_count(handle)
    expect @ordered.slot_count(handle) == @plain.slot_count(handle)
    expect @ordered.supporter(handle) == @plain.supporter(handle)
    for slot in 0..@plain.slot_count(handle) {
      expect @ordered.target(handle, slot) == @plain.target(handle, slot)
      expect @ordered.is_supporting(handle, slot) == @plain.is_supporting(handle, slot)
    }
  })

  expect visited == @plain.size
}

fn Trio.expect_agreement(self) {
  @expect_kinds_agree()
  var visited = 0
  @plain.each((handle, number) => {
    expect @handles[number] == handle and @is_live(number)
    visited += 1
  })

  expect @plain.size == visited and visited == @model.objects.count(object => object.is_live)
  var supports = List.filled(@handles.size, 0)
  for number, object in @model.objects {
    handle = @handles[number]
    expect @plain.get(handle) == if object.is_live { some(number) } else { none }
    if not object.is_live {
      expect @ordered.is_late(handle) fails :freed
      continue
    }

    expect @ordered.is_late(handle) == object.is_late
    expect @plain.root_count(handle) == object.roots
    expect @plain.slot_count(handle) == object.targets.size
    for slot, target in object.targets {
      expect @plain.target(handle, slot) == target.map(other => @handles[other])
      if @plain.is_supporting(handle, slot) {
        child = target else panic("an empty slot supports nothing")
        expect @plain.supporter(@handles[child]) == handle
        supports[child] += 1
      }
    }

    @expect_path_to_root(handle)
  }

  for number, handle in @handles {
    if @is_live(number) {
      expect supports[number] == Int(@plain.supporter(handle) is not none)
    }
  }
}

// A path longer than the heap would have a loop in it, where a descendant adopted its ancestor.
fn Trio.expect_path_to_root(self, start: Handle<Int>) {
  var handle = start, length = 0
  while @plain.supporter(handle) is some(parent) {
    handle = parent
    length += 1
    expect length < @plain.size
  }

  expect @plain.root_count(handle) > 0
}

// A pick counts back from the newest object, whether or not that's still alive.
type Pick = Int where 0 <= it < 6
type Slot = Int where 0 <= it < 3

type Step =
  | insert(Slot)
  | root(Pick)
  | unroot(Pick)
  | link(Pick, Slot, Pick?)
  | set_mark(Pick, Bool)
  | age
  | clear

fn Trio.picked(self, pick: Pick) -> Int { @handles.size - 1 - pick }

test "any calls have the same outcome as in the model" (steps: List<Step>) {
  var trio = Trio {}
  for _ in 0..6 { trio.insert(2) }
  for step in steps {
    match step {
      :insert(slots) => trio.insert(slots)
      :age => trio.age()
      :clear => trio.clear()
      :set_mark(pick, is_late) => trio.set_mark(trio.picked(pick), is_late)
      :root(pick) => trio.root(trio.picked(pick))
      :unroot(pick) => trio.unroot(trio.picked(pick))
      :link(pick, slot, target) => {
        trio.link(trio.picked(pick), slot, target.map(other => trio.picked(other)))
      }
    }

    trio.expect_agreement()
  }
}

test "a random graph comes apart as it does in the model" (seed: u32) {
  set_time_limit(120s)
  var rng = random.new(seed), trio = Trio {}
  size = rng.between(2, 50)
  for _ in 0..size { trio.insert(3) }

  // A short reach makes long chains with local cycles, and a long one makes a tangle.
  reach = rng.between(1, size)
  var cuts = List<(Int, Int?)>()
  for number in 0..size {
    cuts.push((number, none))
    for slot in 0..3 {
      trio.link(number, slot, (number + rng.between(-reach, reach)).floor_mod(size))
      cuts.push((number, slot))
    }
  }

  // Most roots go first, so that links are what holds the graph together.
  rng.shuffle(edit cuts)
  last_rooted = rng.below(min(size, 3))
  cuts.sort_by(((number, slot)) => slot is not none or number <= last_rooted)
  for (number, cut) in cuts {
    if cut is some(slot) { trio.link(number, slot, none) } else { trio.unroot(number) }
    trio.expect_agreement()
  }

  expect trio.plain.size == 0
}

// With about one link for each object, there are many small rings, and many groups to choose from.
test "a sparse graph in reused cells comes back in the model's order" (seed: u32) {
  set_time_limit(120s)
  var rng = random.new(seed), trio = Trio {}
  size = rng.between(2, 30)
  var earlier = List.filled_by(size, number => number)
  rng.shuffle(edit earlier)
  for _ in earlier { trio.insert(0) }
  top = trio.handles.size
  trio.insert(size)
  for number in earlier { trio.unroot(number) }

  first = trio.handles.size
  for _ in 0..size { trio.insert(rng.between(2, 7)) }
  for _ in 0..rng.below(2 * size) {
    (owner, target) = (first + rng.below(size), first + rng.below(size))
    trio.link(owner, rng.below(2), target)
    if rng.below(4) == 0 { trio.link(target, rng.below(2), owner) }
  }

  late_quarters = each(0, 1, 3)
  for slot in 0..size {
    if rng.below(4) < late_quarters { trio.set_mark(first + slot, true) }
    trio.link(top, slot, first + slot)
    if rng.below(10) > 0 { trio.unroot(first + slot) }
  }

  trio.unroot(top)
  trio.clear()
}

// A hub has more slots than a repair's first turn may loosen, and more referrers than an orphan
// asks. Hubs of different sizes also take over each other's memory.
test "hubs that come and go have the same outcome as in the model" (seed: u32) {
  set_time_limit(120s)
  var rng = random.new(seed), trio = Trio {}, hubs = List<Int>()
  for _ in 0..8 {
    hubs.push(trio.insert_hub(edit rng))
    if hubs.size > 2 { trio.unroot(hubs[hubs.size - 3]) }
    for _ in 0..4 { trio.link(rng.below(trio.handles.size), rng.below(2), none) }
    trio.expect_agreement()
  }

  for hub in hubs.last_items(2) { trio.unroot(hub) }
  expect trio.plain.size == 0
}

// Returns a rooted object whose children all link back to it. A few of them also link elsewhere.
fn Trio.insert_hub(edit self, edit rng: random.Rng) -> Int {
  hub = @handles.size
  width = rng.between(7, 20)
  @insert(width)
  for slot in 0..width {
    child = @handles.size
    @insert(2)
    @link(hub, slot, child)
    @link(child, 0, hub)
    if rng.below(10) == 0 { @link(child, 1, rng.below(child)) }
    @unroot(child)
  }

  hub
}

// A phase may end by removing every root, and the next one then reuses the whole heap. Links favor
// the newest objects and the oldest one, to mix young with old, and to give that one many
// referrers.
test "a long session with objects of every width has the same outcome as in the model" (seed: u32) {
  set_time_limit(120s)
  var rng = random.new(seed), trio = Trio {}
  for _ in 0..3 {
    for _ in 0..150 { trio.edit_at_random(edit rng) }
    trio.expect_agreement()
    if rng.below(2) == 0 { continue }
    for number in reverse 0..trio.handles.size {
      while trio.model.objects[number].roots > 0 { trio.unroot(number) }
    }
  }

  trio.expect_agreement()
}

// The first phase leaves far more cells than most of the later ones use.
test "a heap that's cleared now and then has the same outcome as in the model" (seed: u32) {
  set_time_limit(120s)
  var rng = random.new(seed), trio = Trio {}
  for _ in 0..rng.below(80) { trio.insert(1) }
  for _ in 0..6 {
    for _ in 0..rng.below(4 * trio.plain.size + 1) { trio.unroot(rng.below(trio.handles.size)) }
    for _ in 0..rng.below(80) { trio.edit_at_random(edit rng) }
    trio.expect_agreement()
    trio.clear()
    trio.expect_agreement()
  }
}

fn Trio.edit_at_random(edit self, edit rng: random.Rng) {
  live = List.filled_by(@handles.size, number => number).filter(number => @is_live(number))
  if live.is_empty() or rng.below(7) == 0 { return @insert(rng.below(8)) }
  nearby = live.last_items([3, 8, 100][rng.below(3)])
  number = nearby[rng.below(nearby.size)]
  slot = rng.below(max(@model.objects[number].targets.size, 1))
  if rng.below(10) == 0 { @set_mark(number, rng.below(3) > 0) }
  match rng.below(20) {
    0..=9 => @link(number, slot, rng.choice(nearby))
    10..=13 => @link(number, slot, live[0])
    14 => @link(number, slot, none)
    15 => @root(number)
    else => @unroot(rng.choice(nearby.filter(other => @model.objects[other].roots > 0)) else number)
  }
}

// Each of the six slots is empty or names one of the three objects. By symmetry, one order of
// unrooting stands for them all when the objects are all young or all old.
test "every graph of three objects with two slots survives every cut correctly" {
  set_time_limit(120s)
  old_count = each(0..=3)
  for shape in 0..4.pow(6) {
    var trio = Trio {}
    for number in 0..3 {
      trio.insert(2)
      if number < old_count { trio.age() }
    }

    trio.insert(0)  // This keeps its root until the end, so that every cut needs a repair.
    for at in 0..6 {
      choice = shape / 4.pow(at) % 4
      if choice < 3 { trio.link(at / 2, at % 2, choice) }
    }

    trio.unroot(2)
    trio.unroot(1)
    for at in 0..6 {
      var cut = copy trio
      cut.link(at / 2, at % 2, none)
      cut.expect_agreement()
      cut.unroot(0)
      cut.unroot(3)
      expect cut.plain.size == 0
    }
  }
}

test "every graph of three objects comes back in the model's order, whichever are late" {
  late_bits = each(0..8)
  for link_bits in 0..512 {
    var trio = Trio {}
    for number in 0..3 {
      trio.insert(3)
      trio.set_mark(number, ((late_bits >> number) & 1) == 1)
    }

    for at in 0..9 {
      if ((link_bits >> at) & 1) == 1 { trio.link(at / 3, at % 3, at % 3) }
    }

    trio.clear()
  }
}
