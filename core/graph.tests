fn Graph.referrers(edit self, id: ObjectId) -> List<Referrer> {
  var found = List<Referrer>(), position: Size = 0
  loop {
    referrer = @next_referrer(id, edit position)
    if referrer == no_referrer { return found.sorted() }
    found.push(referrer)
  }
}

type Pick = Int where 0 <= it < 3
data Write { owner: Pick, slot: u8, target: Pick?, is_checked: Bool }

// Changes to bags pile up between the writes that are checked.
test "an object's referrers are the slots that point at it" (writes: List<Write>) {
  var graph = Graph<Int>.new()
  widths = [2, 5, 40]
  ids = widths.map(width => graph.add(0, width, rank: 0))
  var model = widths.map(width => List.filled(width, ids[0]))
  for at, id in ids {
    for slot in 0..widths[at] {
      graph.list(ids[0], graph.write(id, slot, ids[0], false).referrer)
    }
  }

  for write in writes {
    slot = Int(write.slot) % widths[write.owner]
    target = write.target.map(pick => ids[pick]) else nobody
    previous = graph.write(ids[write.owner], slot, target, is_supporting: false)
    expect previous.target == replace(edit model[write.owner][slot], target)
    expect graph.owner(previous.referrer) == ids[write.owner]
    if target != nobody { graph.list(target, previous.referrer) }
    if previous.target != nobody { graph.unlist(previous.target, previous.referrer) }
    if not write.is_checked { continue }
    for id in ids {
      var expected = List<Referrer>()
      for at, targets in model {
        for index, linked in targets {
          if linked == id { expected.push(graph.link(ids[at], index).referrer) }
        }
      }

      expect graph.referrers(id) == expected.sorted()
    }
  }
}

test "objects never share a slot, even when their blocks are reused" (sizes: List<(u8, Bool)>) {
  var graph = Graph<Int>.new(), kept = List<(ObjectId, u8)>()
  for (size, is_kept) in sizes {
    id = graph.add(size, size, rank: 0)
    for slot in 0..Int(size) {
      previous = graph.write(id, slot, id, is_supporting: true)
      expect previous.target == nobody and not previous.is_supporting
    }

    if is_kept { kept.push((id, size)) } else { expect graph.remove(id) == size }
  }

  for (id, size) in kept {
    expect graph.object(id).slot_count() == size
    expect kept.count(other => other.0 == id) == 1
    for slot in 0..Int(size) {
      link = graph.link(id, slot)
      expect link.target == id and graph.owner(link.referrer) == id
    }
  }
}

test "an object that keeps growing leaves few blocks behind" {
  var graph = Graph<Int>.new()
  for size in 0..=1024 { _ = graph.remove(graph.add(0, size, rank: 0)) }
  expect graph.cells.size == 2 and graph.wide_slots.size < 2100
}

test "an object with more slots than there are ids is refused" {
  graph = Graph<Int>.new()
  expect graph.has_room_for(1 << 31) and not graph.has_room_for(u32.max_value())
}

// No generated test would get this far, so it starts just short of the limit.
test "an id is retired before its generation can wrap around" {
  var graph = Graph<Int>.new()
  first = graph.add(1, 0, rank: 0)
  _ = graph.remove(first)
  graph.cells[Int(first)] = :vacant(nobody, last_generation - 1)
  expect graph.add(2, 0, rank: 0) == first
  _ = graph.remove(first)
  expect graph.add(3, 0, rank: 0) != first
}

type Fate = kept | freed | retired

// The cells of `spares` make the graph sparse. The others are freed in the order of their turns.
test "after removing everything, each cell that isn't retired is reused once" (
  fates: List<(u8, Fate)>,
) {
  var graph = Graph<Int>.new()
  plans = fates.map(((turn, fate)) => (turn, fate, graph.add(0, 0, rank: 0)))
  spares = List.filled_by(8 * fates.size, _ => graph.add(0, 0, rank: 0))
  for id in spares { _ = graph.remove(id) }
  var reusable = copy spares
  for (_, fate, id) in plans.sorted_by(plan => plan.0) {
    if fate is :retired { graph.ids.enter_old(id, last_generation) } else { reusable.push(id) }
    if fate is not :kept { _ = graph.remove(id) }
  }

  var steps = 0
  count = fates.count(((_, fate)) => fate is :kept)
  expect graph.remove_all(count, edit steps).size == count and steps <= fates.size
  expect reusable.map(_ => graph.add(0, 0, rank: 0)).sorted() == reusable.sorted()
}

test "a freed object's bag is reused" {
  var graph = Graph<Int>.new(), bags = Set<BagId>()
  referrer_count = each(5, 100)
  for _ in 0..50 {
    id = graph.add(0, 0, rank: 0)
    for number in 1..=referrer_count { graph.list(id, Referrer(u32(number))) }
    expect graph.referrers(id).size == referrer_count
    bags.add(graph.object(id).older)
    _ = graph.remove(id)
  }

  expect bags.size == 1 and not bags.has(empty_bag)
}

test "objects and wide slots use up the same numbers" {
  var graph = Graph<Int>.new()
  _ = graph.add(0, 2, rank: 0)
  _ = graph.add(0, 7, rank: 0)

  // The unused first cell, two objects, and a block of eight slots.
  expect graph.numbers_left() == (1 << 32) - 1 - 2 - 8
}

test "a crowded object keeps only its latest arrivals, and none once the crowd has gone" {
  var graph = Graph<Int>.new()
  (wide, id) = (graph.add(0, 200, rank: 0), graph.add(0, 0, rank: 0))
  referrers = List.filled_by(200, slot => graph.write(wide, slot, id, false).referrer)
  for referrer in referrers { graph.list(id, referrer) }
  for at in 0..1000 {
    graph.unlist(id, referrers[at % 200])
    graph.list(id, referrers[at % 200])
  }

  for age in 0..50 { expect graph.arrival(id, age) == referrers[199 - age] }
  expect graph.arrival(id, 200) is none

  match each("unlisted", "removed", "cleared") {
    "unlisted" => {
      for referrer in referrers { graph.unlist(id, referrer) }
      graph.update_bags()
    }
    "removed" => _ = graph.remove(id)
    else => {
      var steps = 0
      _ = graph.remove_all(2, edit steps)
    }
  }

  expect graph.arrivals.is_empty()
}
