// What holds of a forest between its calls, and partway through a repair.

part of forest

// Only the objects' ranks and supports, and the ways that their links are stored, have changed.
spec fn Forest.rearranged(self, earlier: Forest<T>) -> Bool {
  (view, was) = (@view(), earlier.view())
  @graph.is_valid()
    and identical(@graph.contents(), earlier.graph.contents())
    and view.ids == was.ids
    and view.roots == was.roots
    and view.departures == was.departures
    and view.links.wide_owners == was.links.wide_owners
}

internal spec fn Forest.view(self) -> View { @graph.view() }

spec fn Forest.is_forest(self) -> Bool { @graph.is_valid() and @view().is_forest() }

spec fn Forest.is_spanning(self) -> Bool { @graph.is_valid() and @view().is_spanning() }

// This holds between the steps of a search.
spec fn Forest.is_repairing(self) -> Bool {
  @is_forest()
    and @queue.is_empty()
    and @loose_count == @view().loose_count()
    and @view().is_of_one_age()
}

// Every loose object is among the loosened suspects, from a position on.
spec fn Forest.lists_loose(self, first: Int) -> Bool {
  0 <= first <= @loosened <= @suspects.size and every id: ObjectId {
    if @view().is_loose(id) {
      any at in first..@loosened { @suspects[at] == id }
    }
  }
}

spec fn Forest.orphans(self) -> [ObjectId] {
  if @first_orphan <= @suspects.size { @suspects[@first_orphan..] } else { [] }
}

spec fn Forest.is_searching(self) -> Bool { @is_searching_from(@first_orphan) }

spec fn Forest.is_searching_from(self, first_orphan: Int) -> Bool {
  @is_repairing()
    and @loosened <= first_orphan <= @suspects.size
    and @lists_loose(0)
    and @view().tracks_orphans(@suspects[first_orphan..])
}

// This holds between the attempts of a rescue.
spec fn Forest.is_rescuing(self, floor: Int) -> Bool {
  @is_searching() and @view().has_floor(floor) and @view().departures.is_empty()
}

spec fn Forest.has_same_search(self, earlier: Forest<T>) -> Bool {
  @suspects == earlier.suspects
    and @queue == earlier.queue
    and @loosened == earlier.loosened
    and @first_orphan == earlier.first_orphan
    and @loose_count == earlier.loose_count
}

proof fn Forest.kept_standing(self, earlier: Forest<T>) {
  require earlier.is_searching(), @is_forest(), @rearranged(earlier), @has_same_search(earlier)
  require @view().keeps_standing(earlier.view(), nobody)
  claim @is_searching() and @view().keeps_anchors(earlier.view())

  @view().counts_the_same_loose(earlier.view())
  @view().all_stay_anchored(earlier.view())
  @view().goes_on_tracking(earlier.view(), @orphans())
}

proof fn Forest.made_room(self, earlier: Forest<T>) {
  spec was = earlier.view()

  require earlier.is_searching(), @is_forest(), @has_same_search(earlier)
  require @graph.became(earlier.graph, View { ..was, ranks: @view().ranks }),
    @view().lowers_only_anchored(was)

  claim @is_searching() and @rearranged(earlier) and @view().keeps_anchors(was)
  claim every id: ObjectId { @view().is_loose(id) == was.is_loose(id) }
  claim every id: ObjectId {
    if was.is_cut_off(id) { @view().rank(id) == was.rank(id) }
  }

  claim every id: ObjectId {
    if was.is_anchored(id) { not was.is_loose(id) }
  }

  @kept_standing(earlier)
}

// No search is under way.
spec fn Forest.is_idle(self) -> Bool {
  @suspects.is_empty()
    and @queue.is_empty()
    and @loosened == 0
    and @first_orphan == 0
    and @loose_count == 0
}

spec fn Forest.has_one_orphan(self, cut: ObjectId) -> Bool {
  @is_forest()
    and @is_idle()
    and @view().has_no_loose()
    and every id: ObjectId { @view().is_cut_off(id) == (id == cut) }
}

// Only supports have changed, and the suspects have only been added to.
spec fn Forest.has_orphaned(self, earlier: Forest<T>) -> Bool {
  @graph.became(earlier.graph, View { ..earlier.view(), supports: @view().supports })
    and earlier.suspects.size <= @suspects.size
    and every at in 0..earlier.suspects.size { @suspects[at] == earlier.suspects[at] }
}

// Whether an object has lost its support and become a suspect, or else has been left alone.
spec fn Forest.orphaned(self, earlier: Forest<T>, id: ObjectId, is_orphaned: Bool) -> Bool {
  @view().support(id) == (if is_orphaned { no_referrer } else { earlier.view().support(id) })
    and @suspects.count_of(id) == earlier.suspects.count_of(id) + Int(is_orphaned)
}

proof fn Forest.queued_children(self, earlier: Forest<T>, id: ObjectId) {
  require @has_orphaned(earlier), earlier.first_orphan < earlier.suspects.size
  require every child: ObjectId {
    @orphaned(earlier, child, earlier.view().parent(child) == id)
  }

  claim every child: ObjectId {
    @suspects[earlier.first_orphan + 1..].count_of(child)
      == earlier.orphans()[1..].count_of(child) + Int(earlier.view().parent(child) == id)
  }

  next = earlier.first_orphan + 1
  prove @suspects == earlier.suspects[..next] + @suspects[next..]
}

// The next suspect isn't cut off, or has just been adopted.
proof fn Forest.passes_over(self, earlier: Forest<T>) {
  require earlier.is_searching(), @is_forest(), @rearranged(earlier), @has_same_search(earlier)
  require @first_orphan < @suspects.size

  spec id = @suspects[@first_orphan]

  require @view().keeps_standing(earlier.view(), id), not @view().is_cut_off(id)
  require earlier.view().is_orphan(id) or @view().support(id) == earlier.view().support(id)

  claim @is_searching_from(@first_orphan + 1)

  @view().counts_the_same_loose(earlier.view())
  @view().tracks_the_rest(earlier.view(), @orphans())
  prove @orphans()[1..] == @suspects[@first_orphan + 1..]
}

proof fn Forest.kept_slots(self, earlier: Forest<T>) {
  require earlier.graph.is_valid(), @rearranged(earlier)
  claim every id: ObjectId {
    @view().links.of(id).size == earlier.view().links.of(id).size
  }
}

spec fn Forest.freed(self, earlier: Forest<T>, id: ObjectId, value: T) -> Bool {
  @graph.is_valid()
    and @graph.contents().lost(earlier.graph.contents(), [value])
    and @view().has_forgotten(earlier.view(), id)
}

// The most that loosening every object that isn't yet loose could cost.
spec fn Forest.weight(self) -> Int { weight_of(@graph.contents(), @view().ranks) }

spec fn weight_at<T: Owned>(contents: Contents<T>, ranks: [Int], id: ObjectId) -> Int {
  if contents.has(id) and ranks.get(Int(id)) != loose_rank {
    1 + contents.targets_of(id).size
  } else {
    0
  }
}

spec fn weights<T: Owned>(contents: Contents<T>, ranks: [Int]) -> [Int] {
  opaque

  claim result.size == contents.values.size
  claim every at in 0..result.size { result[at] == weight_at(contents, ranks, id_at(at)) }

  range_list(0, contents.values.size).map(at => weight_at(contents, ranks, id_at(at)))
}

spec fn weight_of<T: Owned>(contents: Contents<T>, ranks: [Int]) -> Int {
  opaque

  claim result >= 0

  weights(contents, ranks).sum()
}

proof fn weighs_no_more<T: Owned>(
  contents: Contents<T>,
  start: Contents<T>,
  freed: [T],
  ranks: [Int],
) {
  require contents.lost(start, freed)
  claim weight_of(contents, ranks) <= weight_of(start, [])
}

proof fn Forest.weighs(self, id: ObjectId) {
  require @graph.is_valid(), @view().is_orphan(id)
  claim 1 + @view().links.of(id).size <= @weight()

  @graph.agrees()
  sum_covers(weights(@graph.contents(), @view().ranks), Int(id))
}

proof fn Forest.kept_weight(self, earlier: Forest<T>) {
  require identical(@graph.contents(), earlier.graph.contents())
  require every id: ObjectId { @view().is_loose(id) == earlier.view().is_loose(id) }
  claim @weight() == earlier.weight()

  prove weights(@graph.contents(), @view().ranks)
    == weights(earlier.graph.contents(), earlier.view().ranks)
}

// An orphan has been loosened or freed.
proof fn Forest.lost_weight(self, earlier: Forest<T>, id: ObjectId) {
  spec (view, was) = (@view(), earlier.view())

  require @graph.is_valid(),
    earlier.graph.is_valid(),
    was.is_orphan(id),
    view.is_loose(id) or not view.has(id)
  require view.ranks.size == was.ranks.size
  require every other: ObjectId {
    other == id
      or (view.has(other) == was.has(other)
        and view.rank(other) == was.rank(other)
        and view.links.of(other) == was.links.of(other))
  }

  claim @weight() == earlier.weight() - 1 - was.links.of(id).size

  @graph.agrees()
  earlier.graph.agrees()
  sum_changes(
    weights(@graph.contents(), view.ranks),
    weights(earlier.graph.contents(), was.ranks),
    Int(id),
  )
}

proof fn sum_covers(items: [Int], at: Int) {
  require 0 <= at < items.size, every item in items { item >= 0 }
  claim items[at] <= items.sum()
}

// Two lists differ in one item. Either may go on with zeros past the other's end.
proof fn sum_changes(items: [Int], earlier: [Int], changed: Int) {
  require every at in 0..max(items.size, earlier.size) {
    at == changed or (items.get(at) else 0) == (earlier.get(at) else 0)
  }

  decreases items.size + earlier.size
  claim items.sum() - (items.get(changed) else 0) == earlier.sum() - (earlier.get(changed) else 0)

  if items.size + earlier.size > 0 {
    sum_changes(items[min(1, items.size)..], earlier[min(1, earlier.size)..], changed - 1)
  }
}

// This holds between calls.
internal spec fn Forest.is_sound(self) -> Bool { @is_spanning() and @is_idle() and @counts_roots() }

proof fn Forest.is_sound_when_empty(self) {
  require @graph.is_valid(), @graph.is_empty(), @is_idle(), @all_roots == 0, @young_roots == 0
  require every id: ObjectId { not @extra_roots.has(id) }
  claim @is_sound()

  @view().spans_nothing()
  prove every count in root_counts(@view(), @extra_roots, false) { count == 0 }
}

internal spec fn Forest.added(
  self,
  earlier: Forest<T>,
  made: (ObjectId, Generation),
  value: T,
  slot_count: Int,
) -> Bool {
  (id, generation) = made
  @is_sound()
    and @graph.contents().gained(earlier.graph.contents(), id, value, slot_count)
    and generation == @graph.ids.generation_of(id)
    and earlier.roots_of(id) == 0
    and @has_changed_roots(earlier, id, 1)
}

// A slot has been written. If it held no support, that's all that has happened.
internal spec fn Forest.linked(
  self,
  earlier: Forest<T>,
  owner: ObjectId,
  slot: Int,
  target: ObjectId,
  freed: [T],
) -> Bool {
  written = earlier.graph.contents().with_target(owner, slot, target)
  @is_sound()
    and @has_same_roots(earlier)
    and @graph.contents().lost(written, freed)
    and (earlier.view().is_flagged(owner, slot)
      or (freed.is_empty() and identical(@graph.contents(), written) and @work == earlier.work))
}

// A slot has been written, and its new target has been told.
spec fn Forest.has_put(
  self,
  earlier: Forest<T>,
  owner: ObjectId,
  slot: Int,
  target: ObjectId,
) -> Bool {
  @graph.is_valid()
    and identical(@graph.contents(), earlier.graph.contents().with_target(owner, slot, target))
    and @view().has_put(earlier.view(), owner, slot, target)
}

proof fn Forest.kept_link(self, owner: ObjectId, slot: Int) {
  require @is_sound(), 0 <= slot < @view().links.of(owner).size
  claim @linked(self, owner, slot, @view().links.of(owner)[slot].target, [])
}

proof fn Forest.kept_forest(
  self,
  earlier: Forest<T>,
  owner: ObjectId,
  slot: Int,
  target: ObjectId,
) {
  require earlier.is_sound(),
    @is_spanning(),
    @is_idle(),
    @work == earlier.work,
    @has_same_totals(earlier)
  require @view().keeps_roots(earlier.view())
  require identical(@graph.contents(), earlier.graph.contents().with_target(owner, slot, target))
  claim @linked(earlier, owner, slot, target, [])

  @kept_roots(earlier)
}

// What's claimed of every heap. It's kept whole for the sake of the lemma below.
internal spec fn Forest.is_sound_with(self, size: Int) -> Bool {
  opaque

  claim if result { @is_sound() and size == @graph.contents().object_count() }

  @is_sound() and size == @graph.contents().object_count()
}

// A program that changes a value in place may have to prove that the heap is still sound. It gets
// this lemma without asking. slow/importer-claims.sh has such a program.
internal proof fn Forest.ignores_values(self, earlier: Forest<T>, size: Int) {
  about @is_sound_with(size), earlier.is_sound_with(size)
  spec is_revalued =
    identical(self, Forest { ..earlier, graph: @graph }) and @graph.only_revalued(earlier.graph)
  claim if is_revalued and earlier.is_sound_with(size) { @is_sound_with(size) }

  if identical(self, Forest { ..earlier, graph: @graph })
      and @graph.only_revalued(earlier.graph)
      and earlier.is_sound_with(size) {
    @graph.ignores_values(earlier.graph)
  }
}

internal spec fn Forest.has_revalued(self, earlier: Forest<T>, id: ObjectId, value: T) -> Bool {
  identical(self, Forest { ..earlier, graph: @graph })
    and @graph.has_revalued(earlier.graph, id, value)
}
