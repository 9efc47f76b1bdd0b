fn Graph.add(edit self, slot_count: u32) -> ObjectId {
  @allocate(slot_count) else panic("a test doesn't run out of ids")
}

fn Graph.referrers(self, id: ObjectId) -> List<LinkId> {
  var found = List<LinkId>(), next = @object(id).first_referrer
  while next is some(link) {
    found.push(link)
    next = @link(link).next
  }

  found
}

type Slot = Int where 0 <= it < 6
type Target = Int where 0 <= it < 3

test "an object's referrers are the slots that point at it" (writes: List<(Slot, Target?)>) {
  var graph = Graph.new(), model = List<ObjectId?>.filled(6, none)
  ids = [graph.add(2), graph.add(2), graph.add(2)]
  for (slot, choice) in writes {
    expect graph.disconnect(LinkId(slot)) == model[slot]
    model[slot] = choice.map(index => ids[index])
    if model[slot] is some(target) { graph.connect(LinkId(slot), target) }
    for id in ids {
      expect graph.referrers(id).map(link => Int(link)).sorted()
        == [0, 1, 2, 3, 4, 5].filter(at => model[at] == id)
    }
  }
}

test "objects never share a slot, even when their blocks are reused" (sizes: List<(u8, Bool)>) {
  var graph = Graph.new(), kept = List<(ObjectId, u8)>()
  for (size, is_kept) in sizes {
    id = graph.add(size)
    if is_kept { kept.push((id, size)) } else { graph.recycle(id) }
  }

  for (id, size) in kept {
    expect graph.object(id).slot_count == size
    expect kept.count(other => other.0 == id) == 1
    for index in 0..Int(size) { expect graph.link(graph.object(id).slot(index)).owner == id }
  }
}

test "an object that keeps growing leaves few blocks behind" {
  var graph = Graph.new()
  for size in 0..=1024 { graph.recycle(graph.add(u32(size))) }
  expect graph.objects.size == 16 and graph.links.size < 2100
}

test "an object with more slots than there are ids is refused" {
  var graph = Graph.new()
  expect graph.allocate(u32.max_value()) is none
  expect graph.objects.is_empty() and graph.links.is_empty()
}
