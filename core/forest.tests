import random

// An object's value is its own id, so a call returns the ids that it frees.
type Rig { forest: Forest<ObjectId> }

fn Rig.new(spacing: Int = 1 << 24) -> Rig { Rig { forest: Forest { graph: Graph.new(), spacing } } }

fn Rig.insert(edit self, slot_count: Size) -> ObjectId {
  (id, _) = @forest.add(nobody, slot_count)
  if edit @forest.graph.value(id) is some(value) { value = id }
  id
}

fn Rig.set(edit self, owner: ObjectId, slot: Size, target: ObjectId?) -> ignorable List<ObjectId> {
  @forest.set_link(owner, slot, target else nobody)
}

// Reporting no live objects turns off the short cut for the last root, so that a repair is tested.
fn Rig.remove_root(edit self, id: ObjectId) -> List<ObjectId> {
  @forest.remove_root(id, live_count: 0)
}

fn Rig.target(self, owner: ObjectId, slot: Size) -> ObjectId? {
  target = @forest.graph.link(owner, slot).target
  if target == nobody { none } else { target }
}

fn Rig.live(self) -> List<ObjectId> {
  var ids = List<ObjectId>()
  for at, cell in @forest.graph.cells {
    if cell is :occupied(_, _) { ids.push(ObjectId(at)) }
  }

  ids
}

// Traces from the roots, without looking at supports or ranks.
fn reachable(graph: Graph<ObjectId>) -> Set<ObjectId> {
  var seen = Set<ObjectId>(), stack = List<ObjectId>()
  for at, cell in graph.cells {
    if cell is :occupied(object, _) and object.roots > 0 { stack.push(ObjectId(at)) }
  }

  while stack.pop() is some(id) {
    if id == nobody or seen.has(id) { continue }
    seen.add(id)
    for slot in 0..graph.object(id).slot_count() { stack.push(graph.link(id, slot).target) }
  }

  seen
}

fn Rig.expect_sound(self) {
  forest = @forest
  live = @live()
  expect Set.of(live) == reachable(forest.graph)
  expect forest.suspects.is_empty() and forest.queue.is_empty()
  expect forest.loose_count == 0 and not forest.needs_renumbering
  for id in live {
    object = forest.graph.object(id)
    if forest.graph.ids.is_old(id) {
      expect object.rank.abs() <= rank_limit and object.rank <= forest.top_rank
      for slot in 0..object.slot_count() {
        expect not forest.graph.ids.is_young(forest.graph.link(id, slot).target)
      }
    }

    if object.support == no_referrer {
      expect object.roots > 0
    } else {
      expect forest.graph.object(forest.parent(id)).rank < object.rank
    }
  }

  young = live.filter(id => forest.graph.ids.is_young(id))
  expect young.size == forest.graph.ids.young_count
  expect young.sum(id => forest.root_count(id)) == forest.young_roots
  expect live.sum(id => forest.root_count(id)) == forest.all_roots
  expect_links_known(forest, live)
}

// Each link is known to its target exactly once, either as its support or as a listed referrer.
fn expect_links_known(original: Forest<ObjectId>, live: [ObjectId]) {
  var forest = copy original  // Reading the referrers finishes work that the test should leave.
  forest.promote()
  forest.graph.finish_unlisting()
  var links = List<(ObjectId, Referrer, Bool)>(), known = List<(ObjectId, Referrer, Bool)>()
  for id in live {
    for slot in 0..forest.graph.object(id).slot_count() {
      link = forest.graph.link(id, slot)
      if link.target != nobody { links.push((link.target, link.referrer, link.is_supporting)) }
    }

    if forest.parent(id) != nobody { known.push((id, forest.graph.object(id).support, true)) }
    var position: Size = 0
    loop {
      referrer = forest.graph.next_referrer(id, edit position)
      if referrer == no_referrer { break }
      known.push((id, referrer, false))
    }
  }

  expect links.sorted() == known.sorted()
}

// Writes a slot, and checks that exactly the objects that the write stranded are freed. They're
// traced in a copy of the graph, since a repair that went wrong could also erase the evidence.
fn Rig.checked_set(edit self, owner: ObjectId, slot: Size, target: ObjectId?) {
  var expected = copy @forest.graph
  expected.write(owner, slot, target else nobody, is_supporting: false)
  before = @live()
  freed = @set(owner, slot, target)
  @expect_survivors(reachable(expected), before, freed)
}

fn Rig.checked_remove_root(edit self, id: ObjectId) {
  var expected = copy @forest.graph
  expected.object(id).roots -= 1
  before = @live()
  freed = @remove_root(id)
  @expect_survivors(reachable(expected), before, freed)
}

fn Rig.expect_survivors(self, survivors: Set<ObjectId>, before: [ObjectId], freed: [ObjectId]) {
  expect Set.of(@live()) == survivors
  expect freed.sorted() == before.filter(id => not survivors.has(id))
  @expect_sound()
}

// Returns a chain through slot 0, of which only the first object has a root.
fn Rig.chain(edit self, size: Int) -> List<ObjectId> {
  ids = List.filled_by(size, _ => @insert(2))
  for at in 1..size {
    @set(ids[at - 1], 0, ids[at])
    _ = @remove_root(ids[at])
  }

  ids
}

test "a ring is freed with its last root" {
  var rig = Rig.new()
  ids = rig.chain(3)
  rig.set(ids[2], 0, ids[0])
  expect rig.remove_root(ids[0]).sorted() == ids
}

test "a referrer of lower rank adopts an object with its subtree" {
  var rig = Rig.new()
  ids = rig.chain(100)
  rig.set(ids[0], 1, ids[2])
  rig.forest.work = Work {}
  expect rig.set(ids[1], 0, none).is_empty()
  expect rig.forest.parent(ids[2]) == ids[0]
  expect rig.forest.work.steps <= 2
}

test "a descendant doesn't adopt its ancestor until it has another path to a root" {
  var rig = Rig.new()
  ids = rig.chain(4)
  rig.set(ids[3], 0, ids[1])
  rig.set(ids[0], 1, ids[3])
  rig.set(ids[0], 0, none)
  expect ids.map(id => rig.forest.parent(id)) == [nobody, ids[3], ids[1], ids[0]]
  rig.expect_sound()
}

test "an object is kept by a referrer that comes after many useless ones" {
  var rig = Rig.new()
  ids = rig.chain(50)
  keeper = rig.insert(1)
  rig.set(keeper, 0, ids[0])
  for id in ids { rig.set(id, 1, ids[0]) }
  rig.checked_remove_root(ids[0])
  expect rig.forest.parent(ids[0]) == keeper
}

// Most edits splice in an object or move a link nearby, so that the forest grows deep, and a cut
// often leaves a long way round.
fn Rig.edit_at_random(edit self, edit rng: random.Rng) {
  live = @live()
  owner = rng.choice(live) else {
    _ = @chain(30)
    return
  }

  slot = rng.below(@forest.graph.object(owner).slot_count())
  target = @target(owner, slot)
  match rng.below(20) {
    0..=6 => if live.size < 60 {
      id = @insert(rng.between(1, 3))
      @checked_set(id, 0, target)
      @checked_set(owner, slot, id)
      @checked_remove_root(id)
    }
    7..=11 => if target is none { @checked_set(owner, slot, rng.choice(live)) }
    12..=13 => @checked_set(owner, slot, rng.choice(live))
    14..=15 => if target is some(next) { @checked_set(owner, slot, @target(next, 0)) }
    16..=17 => @checked_set(owner, slot, none)
    18 => @forest.add_root(owner)
    else => if rng.choice(live.filter(id => @forest.graph.object(id).roots > 0)) is some(id) {
      @checked_remove_root(id)
    }
  }
}

test "the forest stays sound through a long run of edits" (seed: u32) {
  set_time_limit(120s)
  var rng = random.new(seed), rig = Rig.new(spacing: [1, 2, 16, 1 << 24][seed % 4])
  for _ in 0..200 { rig.edit_at_random(edit rng) }
}

// A heap this small would seldom have a search that's long enough to try them otherwise.
test "the forest stays sound when every search follows its leads" (seed: u32) {
  set_time_limit(120s)
  var rng = random.new(seed), rig = Rig.new(spacing: [1, 2, 16, 1 << 24][seed % 4])
  ids = rig.chain(40)
  for at in 1..ids.size {
    if rng.below(8) > 0 { rig.set(ids[at], 1, ids[max(at - rng.between(1, 3), 0)]) }
  }

  for _ in 0..40 {
    live = rig.live()
    if rng.choice(live.filter(id => rig.forest.root_count(id) > 0)) is some(rooted) {
      rig.forest.add_root(live[rng.below(live.size)])
      rig.forest.trusts_leads = true
      rig.checked_remove_root(rooted)
    }

    rig.forest.trusts_leads = true
    rig.edit_at_random(edit rng)
  }
}

test "leads don't pile up" {
  var rig = Rig.new()
  id = rig.insert(6)
  for _ in 0..1000 { rig.forest.add_root(id) }
  expect rig.forest.leads.size <= 32
}

// A hint outlives its link, and its ids and wide slots may since have gone to other objects.
test "the forest stays sound while a crowded object changes hands among other edits" (seed: u32) {
  set_time_limit(120s)
  var rng = random.new(seed), rig = Rig.new(spacing: [1, 2, 16, 1 << 24][seed % 4])
  ids = rig.chain(50)
  for id in ids { rig.set(id, 1, ids[0]) }
  for _ in 0..30 {
    live = rig.live()
    target = if live.has(ids[0]) and rng.below(2) == 0 { some(ids[0]) } else { rng.choice(live) }
    rig.forest.trusts_leads = rng.below(2) == 0
    holder = rig.insert(rng.between(1, 9))
    rig.checked_set(holder, rng.below(rig.forest.slot_count(holder)), target)
    for id in live {
      if rig.forest.graph.ids.is_live(id) and rig.forest.root_count(id) > 0 and rng.below(4) > 0 {
        rig.checked_remove_root(id)
      }
    }

    if rng.below(3) == 0 { rig.edit_at_random(edit rng) }
  }
}

test "a referrer of higher rank adopts a long chain, which stays as it is" {
  var rig = Rig.new()
  short = rig.chain(4)
  long = rig.chain(1000)
  rig.set(short[3], 0, long[0])
  rig.forest.work = Work {}
  _ = rig.remove_root(long[0])
  expect rig.forest.parent(long[0]) == short[3] and rig.forest.work.steps < 40
  rig.expect_sound()
}

test "a very deep referrer adopts a short chain without a long climb" {
  var rig = Rig.new()
  long = rig.chain(1000)
  short = rig.chain(4)
  rig.set(long[999], 0, short[0])
  rig.forest.work = Work {}
  _ = rig.remove_root(short[0])
  expect rig.forest.parent(short[0]) == long[999] and rig.forest.work.steps < 100
  rig.expect_sound()
}

test "referrers that are too deep to climb from don't starve one that's near a root" {
  var rig = Rig.new()
  long = rig.chain(5000)
  short = rig.chain(8)
  rig.forest.promote()
  for id in long.last_items(8) + [short[7]] + long[4000..4004] { rig.set(id, 1, long[0]) }
  rig.forest.work = Work {}
  _ = rig.remove_root(long[0])
  expect rig.forest.parent(long[0]) == short[7] and rig.forest.work.steps < 10_000
}

test "ranks are spread out again when insertions have used up a gap" {
  var rig = Rig.new(spacing: 4)
  ids = rig.chain(100)
  for _ in 0..100 {
    id = rig.insert(1)
    rig.set(id, 0, rig.target(ids[50], 0))
    rig.set(ids[50], 0, id)
    _ = rig.remove_root(id)
    rig.expect_sound()
  }

  expect rig.live().size == 200
}

test "garbage without cycles takes one step for each object and slot" {
  var rig = Rig.new()
  ids = rig.chain(1000)
  rig.forest.work = Work {}
  expect rig.remove_root(ids[0]) == ids
  expect rig.forest.work.steps == 3000
}

test "a new object adopts an old one at once, whatever their ranks" {
  var rig = Rig.new()
  ids = rig.chain(100)
  head = rig.insert(1)
  rig.set(head, 0, ids[0])
  rig.forest.work = Work {}
  rig.checked_remove_root(ids[0])
  expect rig.forest.parent(ids[0]) == head and rig.forest.work.steps == 2
}

test "a descendant with a root of its own leaves its parent, so that it can adopt" {
  var rig = Rig.new()
  ids = rig.chain(1000)
  rig.set(ids[999], 0, ids[0])
  rooted = ids[each(999, 997)]
  rig.forest.add_root(rooted)
  rig.forest.work = Work {}
  rig.checked_remove_root(ids[0])
  expect rig.forest.parent(ids[0]) == ids[999] and rig.forest.parent(rooted) == nobody
  expect rig.forest.work.steps < 40
}

test "a descendant with a link from outside leaves its parent, so that it can adopt" {
  var rig = Rig.new()
  ids = rig.chain(1000)
  rig.set(ids[999], 0, ids[0])
  holder = rig.chain(max_detour_length)[each(0..max_detour_length)]
  linked = ids[each(999, 997)]
  rig.set(holder, 1, linked)
  rig.forest.work = Work {}
  rig.checked_remove_root(ids[0])
  expect rig.forest.parent(ids[0]) == ids[999] and rig.forest.parent(linked) == holder
  expect rig.forest.work.steps < 50
}

test "a climb doesn't move an object beneath its own child, however close that is to a root" {
  var rig = Rig.new()
  long = rig.chain(100)
  short = rig.chain(3)
  rig.set(short[2], 0, short[1])
  rig.set(short[1], 1, long[0])
  rig.checked_remove_root(long[0])
  expect rig.forest.parent(long[0]) == short[1] and rig.forest.parent(short[1]) == short[0]
}

// Ranks take many billions of edits to drift this far, so this moves a chain to one of the limits.
fn Rig.move_to_limit(edit self, ids: [ObjectId], is_high: Bool) {
  first = if is_high { rank_limit - (ids.size - 1) * @forest.spacing } else { -rank_limit }
  for at, id in ids { @forest.graph.object(id).rank = first + at * @forest.spacing }
  @forest.top_rank = max(@forest.top_rank, first + (ids.size - 1) * @forest.spacing)
}

test "ranks start afresh when a list grows past the limit at either end" {
  var rig = Rig.new()
  is_high = each(true, false)
  id = rig.insert(1)
  ids = rig.chain(3)
  rig.move_to_limit(ids, is_high)
  (owner, target) = if is_high { (ids[2], id) } else { (id, ids[0]) }
  rig.set(owner, 0, target)
  rig.forest.graph.object(id).rank = 0
  rig.checked_remove_root(target)
  expect rig.live().map(live => rig.forest.graph.object(live).rank / rig.forest.spacing).sorted()
    == [0, 1, 2, 3]
}

test "ranks start afresh when new objects would pass the limit, and never for a spare link" {
  var rig = Rig.new()
  wide = rig.insert(100)
  rig.forest.top_rank = rank_limit - 80 * max_spacing
  for slot in 0..100 {
    id = rig.insert(0)
    before = rig.forest.work
    rig.checked_set(wide, slot, id)
    expect rig.forest.work == before
  }
}

test "the forest stays sound when its ranks start at both limits" (seed: u32) {
  set_time_limit(120s)
  var rng = random.new(seed), rig = Rig.new()
  (high, low) = (rig.chain(15), rig.chain(15))
  rig.move_to_limit(high, is_high: true)
  rig.move_to_limit(low, is_high: false)
  for _ in 0..100 { rig.edit_at_random(edit rng) }
}

test "a young ring dies without a change to the old objects that it links to" {
  var rig = Rig.new()
  elder = rig.insert(1)
  rig.forest.promote()
  before = copy rig.forest.graph.object(elder)
  ring = rig.chain(10)
  rig.checked_set(ring[9], 0, ring[0])
  for id in ring { rig.checked_set(id, 1, elder) }
  expect rig.forest.graph.object(elder) == before
  rig.checked_remove_root(ring[0])
  expect rig.live() == [elder] and rig.forest.work == Work { searches: 1, steps: 10 }
}

test "a young object's unlisted link keeps an old one alive" {
  var rig = Rig.new()
  elders = rig.chain(3)
  rig.forest.promote()
  keeper = rig.insert(1)
  rig.checked_set(keeper, 0, elders[1])
  rig.checked_remove_root(elders[0])
  expect rig.forest.parent(elders[1]) == keeper
}

test "a ring is freed whether or not it fits in the nursery" {
  var rig = Rig.new()
  ring = rig.chain(nursery_size + each(-1..=1))
  for id in ring { rig.set(id, 1, ring[0]) }
  rig.checked_remove_root(ring[0])
  expect rig.live().is_empty()
}

test "young objects stay young when they adopt each other, or when some of them die" {
  var rig = Rig.new()
  ring = List.filled_by(4, _ => rig.insert(2))
  for at, id in ring { rig.checked_set(id, 0, ring[(at + 1) % 4]) }
  survivor = rig.insert(1)
  rig.checked_set(ring[1], 1, survivor)
  for id in each(copy ring, ring.reversed()) { rig.checked_remove_root(id) }
  expect rig.live() == [survivor] and rig.forest.graph.ids.is_young(survivor)
}

test "a new object ranks above one that outlived the rest of its nursery" {
  var rig = Rig.new()
  ids = List.filled_by(3, _ => rig.insert(1))
  for id in ids[..2] { _ = rig.remove_root(id) }
  rig.forest.promote()
  child = rig.insert(0)
  rig.set(ids[2], 0, child)
  expect rig.forest.parent(child) == ids[2]
}

type NurseryStep = insert | remove_root(u8) | link(u8, u8) | promote

test "the forest stays sound whichever young objects live to be promoted" (
  steps: List<NurseryStep>,
) {
  var rig = Rig.new()
  for step in steps {
    if rig.live().is_empty() { _ = rig.insert(1) }
    live = rig.live()
    rooted = live.filter(id => rig.forest.root_count(id) > 0)
    match step {
      :insert => _ = rig.insert(1)
      :remove_root(pick) => rig.checked_remove_root(picked(rooted, pick))
      :link(owner, target) => rig.checked_set(picked(live, owner), 0, picked(live, target))
      :promote => rig.forest.promote()
    }

    rig.expect_sound()
  }
}

fn picked(ids: [ObjectId], pick: Int) -> ObjectId { ids[pick % ids.size] }
