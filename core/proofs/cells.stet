// What holds of a graph between its calls, and how an edit of one cell shows in its view.

part of graph

internal spec fn Graph.is_valid(self) -> Bool {
  opaque
  @is_stored() and @ids.is_valid() and @is_registered() and @view().lists_its_departures()
}

internal spec fn Graph.is_stored(self) -> Bool {
  @slots().is_valid() and @listings().is_valid() and chains(@vacancies, @first_vacant, @gaps())
}

spec fn Graph.is_occupied(self, id: ObjectId) -> Bool {
  Int(id) < @cells.size and @cells[Int(id)] is :occupied(_, _)
}

internal spec fn Graph.object_at(self, id: ObjectId) -> Object {
  if Int(id) < @cells.size { object_in(@cells[Int(id)]) } else { no_object }
}

spec fn Graph.is_registered(self) -> Bool { registers(@ids, @gaps(), @slots().shapes) }

// The registry has the ids of the occupied cells, and only narrow objects are young.
spec fn registers(ids: Registry, gaps: [Gap?], shapes: [Shape]) -> Bool {
  opaque
  ids.id_count() == gaps.size and gaps.size == shapes.size and every id: ObjectId {
    ids.has(id) == (Int(id) < gaps.size and gaps[Int(id)] is none)
      and (not ids.has_young(id) or shapes[Int(id)].width is not :wide)
  }
}

// What a vacant cell holds.
spec data Gap { next: ObjectId, generation: Generation }

spec fn gap_in<T: Owned>(cell: Cell<T>) -> Gap? {
  if cell is :vacant(next, generation) { Gap { next, generation } } else { none }
}

spec fn Graph.gaps(self) -> [Gap?] { @cells.map(cell => gap_in(cell)) }

spec fn is_reusable(gaps: [Gap?], id: ObjectId) -> Bool {
  0 < Int(id) < gaps.size and gaps[Int(id)] is some(gap) and gap.generation != last_generation
}

// The chain from `first` has each cell that can be used again, in the order of `vacancies`.
spec fn chains(vacancies: [ObjectId], first: ObjectId, gaps: [Gap?]) -> Bool {
  chains_from(1, vacancies, first, gaps)
}

// The same, leaving out the cells before `start`.
spec fn chains_from(start: Int, vacancies: [ObjectId], first: ObjectId, gaps: [Gap?]) -> Bool {
  opaque

  claim if result { gaps.size > 0 and gaps[0] is not none }

  gaps.size > 0
    and gaps[0] is not none
    and first == (vacancies.last() else nobody)
    and (every id: ObjectId {
      vacancies.count_of(id) == Int(Int(id) >= start and is_reusable(gaps, id))
    })
    and every at in 0..vacancies.size {
      gaps.get(Int(vacancies[at])) is some(some(gap))
        and gap.next == (vacancies.get(at - 1) else nobody)
    }
}

proof fn pop_vacancy(vacancies: [ObjectId], id: ObjectId, gaps: [Gap?]) {
  require chains(vacancies, id, gaps), id != nobody
  claim vacancies.size > 0 and is_reusable(gaps, id)
  claim gaps[Int(id)] is some(gap)
    and chains(vacancies[..vacancies.size - 1], gap.next, with_at(gaps, id, none))

  prove every other: ObjectId {
    vacancies[..vacancies.size - 1].count_of(other) == vacancies.count_of(other) - Int(other == id)
  }

  prove every at in 0..vacancies.size - 1 { vacancies[at] != id }
}

// The chain after a cell that wasn't in it has been made vacant.
spec fn chains_after(
  start: Int,
  vacancies: [ObjectId],
  first: ObjectId,
  gaps: [Gap?],
  id: ObjectId,
  generation: Generation,
) -> Bool {
  after = with_at(gaps, id, some(Gap { next: first, generation }))
  if generation == last_generation { return chains_from(start, vacancies, first, after) }
  chains_from(start, vacancies + [id], id, after)
}

proof fn push_vacancy(
  vacancies: [ObjectId],
  first: ObjectId,
  gaps: [Gap?],
  id: ObjectId,
  generation: Generation,
) {
  require chains(vacancies, first, gaps), Int(id) < gaps.size, gaps[Int(id)] is none
  claim chains_after(1, vacancies, first, gaps, id, generation)
}

proof fn push_lower_vacancy(
  vacancies: [ObjectId],
  first: ObjectId,
  gaps: [Gap?],
  id: ObjectId,
  generation: Generation,
) {
  require chains_from(Int(id) + 1, vacancies, first, gaps), 0 < Int(id) < gaps.size
  claim chains_after(Int(id), vacancies, first, gaps, id, generation)
}

spec fn count_from(ids: [ObjectId], start: Int) -> Int { ids.count(id => Int(id) >= start) }

proof fn counts_all(vacancies: [ObjectId], first: ObjectId, gaps: [Gap?]) {
  require chains(vacancies, first, gaps)
  claim count_from(vacancies, 1) == vacancies.size and first == (vacancies.last() else nobody)
  claim every id in vacancies { is_reusable(gaps, id) }
}

proof fn counts_next(vacancies: [ObjectId], first: ObjectId, gaps: [Gap?], at: Int) {
  require chains(vacancies, first, gaps), at > 0, gaps.size <= 1 << 32
  claim if at < gaps.size {
    count_from(vacancies, at) == count_from(vacancies, at + 1) + Int(is_reusable(gaps, id_at(at)))
  }

  if at < gaps.size { splits_count(vacancies, id_at(at)) }
}

proof fn splits_count(ids: [ObjectId], id: ObjectId) {
  claim count_from(ids, Int(id)) == count_from(ids, Int(id) + 1) + ids.count_of(id)
}

// If only cells before `start` were taken off the chain, and as many as it had, the rest are left.
proof fn keeps_high_vacancies(vacancies: [ObjectId], first: ObjectId, gaps: [Gap?], start: Int) {
  spec left = vacancies[..count_from(vacancies, start)]

  require chains(vacancies, first, gaps), start > 0
  require every taken in left.size..vacancies.size { Int(vacancies[taken]) < start }

  claim chains_from(start, left, left.last() else nobody, gaps)
}

spec fn value_in<T: Owned>(cell: Cell<T>) -> T? {
  if cell is :occupied(_, value) { some(value) } else { none }
}

internal spec fn Links.targets(self) -> [[ObjectId]] {
  opaque

  claim result.size == @rows.size
  claim every at in 0..@rows.size {
    result[at].size == @rows[at].size
      and every slot in 0..@rows[at].size { result[at][slot] == @rows[at][slot].target }
  }

  @rows.map(row => row.map(link => link.target))
}

internal spec fn Graph.contents(self) -> Contents<T> {
  opaque
  Contents {
    values: @cells.map(cell => value_in(cell)),
    generations: generations(@gaps(), @ids),
    targets: @slots().links().targets(),
    wide_slot_count: @wide_slots.size,
  }
}

spec fn generations(gaps: [Gap?], ids: Registry) -> [Generation] {
  opaque

  claim result.size == gaps.size
  claim every at in 0..gaps.size {
    result[at] == if gaps[at] is some(gap) { gap.generation } else { ids.generation_of(id_at(at)) }
  }

  range_list(0, gaps.size).map(at => {
    if gaps[at] is some(gap) { gap.generation } else { ids.generation_of(id_at(at)) }
  })
}

// The graph is valid and has this view, and a user would see no change in it.
internal spec fn Graph.became(self, earlier: Graph<T>, view: View) -> Bool {
  @is_valid() and identical(@contents(), earlier.contents()) and @view() == view
}

// Only its referrers have changed, or how they're stored.
internal spec fn Graph.only_relisted(self, earlier: Graph<T>) -> Bool {
  @slots() == earlier.slots()
    and @gaps() == earlier.gaps()
    and identical(@contents(), earlier.contents())
    and @view() == View { ..earlier.view(), listings: @listings(), departures: @departures }
}

proof fn Graph.edited(self, earlier: Graph<T>, id: ObjectId) {
  require earlier.is_occupied(id), @is_occupied(id), @ids == earlier.ids
  require identical(value_in(@cells[Int(id)]), value_in(earlier.cells[Int(id)]))
  require identical(@cells, earlier.cells.with_item_at(Int(id), @cells[Int(id)]))

  spec object = object_in(@cells[Int(id)])
  spec was = object_in(earlier.cells[Int(id)])
  claim @gaps() == earlier.gaps()
  claim identical(@contents().values, earlier.contents().values)
  claim @contents().generations == earlier.contents().generations
  claim @view().ranks == with_at(earlier.view().ranks, id, object.rank)
  claim @view().supports == with_at(earlier.view().supports, id, object.support)
  claim @view().roots == with_at(earlier.view().roots, id, object.roots)
  claim @slots().shapes == with_at(earlier.slots().shapes, id, shape_of(object))
  claim @listings().recents == with_at(earlier.listings().recents, id, object.recent)
  claim @listings().bag_ids == with_at(earlier.listings().bag_ids, id, object.older)
  claim if object.rank == was.rank { @view().ranks == earlier.view().ranks }
  claim if object.support == was.support { @view().supports == earlier.view().supports }
  claim if object.roots == was.roots { @view().roots == earlier.view().roots }
  claim if shape_of(object) == shape_of(was) { @slots().shapes == earlier.slots().shapes }
  claim if object.recent == was.recent { @listings().recents == earlier.listings().recents }
  claim if object.older == was.older { @listings().bag_ids == earlier.listings().bag_ids }
}

// One slot has been written, and nothing else has changed.
internal spec fn Graph.wrote(
  self,
  earlier: Graph<T>,
  owner: ObjectId,
  slot: Int,
  target: ObjectId,
  is_supporting: Bool,
) -> Bool {
  view = earlier.view()
  @is_valid()
    and @view() == View { ..view, links: view.links.with_link(owner, slot, target, is_supporting) }
    and identical(@contents(), earlier.contents().with_target(owner, slot, target))
}

internal spec fn Contents.targets_of(self, id: ObjectId) -> [ObjectId] {
  @targets.get(Int(id)) else []
}

internal spec fn Contents.with_target(
  self,
  owner: ObjectId,
  slot: Int,
  target: ObjectId,
) -> Contents<T> {
  row = @targets_of(owner)
  if not 0 <= slot < row.size { return self }
  Contents { ..self, targets: with_at(@targets, owner, row.with_item_at(slot, target)) }
}

proof fn Graph.rewrote(
  self,
  earlier: Graph<T>,
  owner: ObjectId,
  slot: Int,
  target: ObjectId,
  is_supporting: Bool,
) {
  spec view = earlier.view()

  require earlier.is_valid(), 0 <= slot < view.links.of(owner).size, @slots().is_valid()
  require @view()
    == View { ..view, links: view.links.with_link(owner, slot, target, is_supporting) }
  require @gaps() == earlier.gaps(),
    @vacancies == earlier.vacancies,
    @first_vacant == earlier.first_vacant
  require identical(@contents().values, earlier.contents().values)
  require every id: ObjectId {
    @is_occupied(id) == earlier.is_occupied(id)
      and @object_at(id).width == earlier.object_at(id).width
  }

  claim @wrote(earlier, owner, slot, target, is_supporting)

  row = view.links.targets()[Int(owner)].with_item_at(slot, target)

  prove @view().links.targets() == with_at(view.links.targets(), owner, row)
  prove @is_registered()
  prove @is_stored()
  prove @is_valid()
}

internal proof fn Graph.has_valid_view(self) {
  require @is_valid()

  about @is_valid()
  claim @view().is_valid()

  @slots().has_valid_links()
}

// How an object's record shows in the view.
internal proof fn Graph.describes(self, id: ObjectId) {
  require @is_valid()

  spec (object, row) = (@object_at(id), @view().links.of(id))
  claim @ids.has(id) == (Int(id) < @cells.size and @cells[Int(id)] is :occupied(_, _))
  claim row.size == if object.width is :narrow(count) { Int(count) } else { Int(object.targets[1]) }
  claim (object.width is :wide) == (row.size > max_narrow_slots)
  claim if object.width is :wide { not @ids.has_young(id) }
  claim if object.width is not :wide {
    (every slot in 0..row.size {
      row[slot] == Link {
        referrer: Referrer(u32(id)),
        target: object.targets[slot],
        is_supporting: has_bit(object.supporting, slot),
      }
    }) and every slot in row.size..8 { not has_bit(object.supporting, slot) }
  }

  claim @view().listings.recent(id) == object.recent and @view().listings.bag(id) == object.older

  if Int(id) < @cells.size { prove @slots().fits(Int(id)) }
}

// The first of its owner's slots that holds a link.
internal spec fn Links.slot_of(
  self,
  referrer: Referrer,
  target: ObjectId,
  is_supporting: Bool,
) -> Int {
  opaque
  spec row = @of(@owner(referrer))
  spec link = Link { referrer, target, is_supporting }
  claim result >= 0
  claim if @copies(referrer, target, is_supporting) > 0 {
    0 <= result < row.size and row[result] == link and every slot in 0..result { row[slot] != link }
  }

  @of(@owner(referrer)).find_where(held => held == Link { referrer, target, is_supporting }) else 0
}

proof fn Graph.locates(self, id: ObjectId, referrer: Referrer, is_supporting: Bool) {
  spec links = @view().links
  spec at = links.slot_of(referrer, id, is_supporting)
  spec object = @object_at(links.owner(referrer))

  require @is_valid(), id != nobody, links.copies(referrer, id, is_supporting) > 0

  claim (object.width is :wide) == (0xffff_ffff - Int(referrer) < @wide_slots.size)
  claim if object.width is :wide {
    Int(object.targets[0]) + at == 0xffff_ffff - Int(referrer)
      and @wide_slots[0xffff_ffff - Int(referrer)]
        == WideSlot { owner: links.owner(referrer), target: id, is_supporting }
  } else {
    at < max_narrow_slots and object.targets[at] == id and every slot in 0..max_narrow_slots {
      if object.targets[slot] == id {
        links.copies(referrer, id, has_bit(object.supporting, slot)) > 0
          and (slot >= at or has_bit(object.supporting, slot) != is_supporting)
          and (slot == at
            or has_bit(object.supporting, slot) != is_supporting
            or links.copies(referrer, id, is_supporting) > 1)
      }
    }
  }

  @describes(links.owner(referrer))
  prove @slots().fits(Int(links.owner(referrer)))
  prove links.of(links.owner(referrer))[at] == @slots().link(Int(links.owner(referrer)), at)
  prove every slot in 0..links.of(links.owner(referrer)).size {
    slot == at
      or links.of(links.owner(referrer))[slot] != links.of(links.owner(referrer))[at]
      or links.copies(referrer, id, is_supporting) > 1
  }
}

// How many more copies of a link there are, once one from `referrer` to `id` is flagged or cleared.
internal spec fn Links.has_flipped(
  self,
  earlier: Links,
  id: ObjectId,
  referrer: Referrer,
  is_supporting: Bool,
) -> Bool {
  @wide_owners == earlier.wide_owners
    and (every owner: ObjectId {
      owner == earlier.owner(referrer) or @of(owner) == earlier.of(owner)
    })
    and @has_swapped(
      earlier,
      Link { referrer, target: id, is_supporting: not is_supporting },
      Link { referrer, target: id, is_supporting },
    )
}

// There's one copy less of one link, and one more of another.
internal spec fn Links.has_swapped(self, earlier: Links, lost: Link, gained: Link) -> Bool {
  every referrer: Referrer {
    every target: ObjectId {
      every is_supporting: Bool {
        link = Link { referrer, target, is_supporting }
        @copies(referrer, target, is_supporting)
          == earlier.copies(referrer, target, is_supporting)
            - Int(link == lost)
            + Int(link == gained)
      }
    }
  }
}

internal proof fn Links.swaps(
  self,
  owner: ObjectId,
  slot: Int,
  target: ObjectId,
  is_supporting: Bool,
) {
  require @is_valid(), 0 <= slot < @of(owner).size

  spec lost = @of(owner)[slot]
  spec after = @with_link(owner, slot, target, is_supporting)
  claim after.has_swapped(self, lost, Link { ..lost, target, is_supporting })
  claim after.wide_owners == @wide_owners
    and every id: ObjectId { id == owner or after.of(id) == @of(id) }
  claim after.of(owner) == @of(owner).with_item_at(slot, Link { ..lost, target, is_supporting })
  claim @owner(lost.referrer) == owner
    and @copies(lost.referrer, lost.target, lost.is_supporting) > 0
}

spec fn Graph.flipped(
  self,
  earlier: Graph<T>,
  id: ObjectId,
  referrer: Referrer,
  is_supporting: Bool,
) -> Bool {
  @became(earlier, View { ..earlier.view(), links: @view().links })
    and @view().links.has_flipped(earlier.view().links, id, referrer, is_supporting)
}

proof fn Graph.only_flipped(
  self,
  earlier: Graph<T>,
  id: ObjectId,
  referrer: Referrer,
  is_supporting: Bool,
) {
  spec links = earlier.view().links
  spec at = links.slot_of(referrer, id, not is_supporting)

  require earlier.is_valid(), links.copies(referrer, id, not is_supporting) > 0
  require @wrote(earlier, links.owner(referrer), at, id, is_supporting)

  claim @flipped(earlier, id, referrer, is_supporting)
}

internal proof fn Contents.keeps_target(self, owner: ObjectId, slot: Int, target: ObjectId) {
  require 0 <= slot < @targets_of(owner).size, @targets_of(owner)[slot] == target
  claim identical(@with_target(owner, slot, target), self)
}

// A listed link has become its target's support, or its support has become a listed link.
internal spec fn Graph.changed_support(
  self,
  earlier: Graph<T>,
  id: ObjectId,
  referrer: Referrer,
  is_supporting: Bool,
) -> Bool {
  (was, view) = (earlier.view(), @view())
  supports = with_at(was.supports, id, if is_supporting { referrer } else { no_referrer })
  @became(earlier, View { ..was, supports, links: view.links, listings: view.listings })
    and view.links.has_flipped(was.links, id, referrer, is_supporting)
    and view.listings.has_gained(was.listings, id, referrer, if is_supporting { -1 } else { 1 })
}

// Writing the target that a slot already has changes nothing that a user can see.
internal proof fn Graph.keeps_contents(self, owner: ObjectId, slot: Int) {
  require 0 <= slot < @view().links.of(owner).size
  claim identical(
    @contents().with_target(owner, slot, @view().links.of(owner)[slot].target),
    @contents(),
  )
}

// Nothing differs but the values of live objects.
internal spec fn Graph.only_revalued(self, earlier: Graph<T>) -> Bool {
  identical(self, Graph { ..earlier, cells: @cells })
    and @cells.size == earlier.cells.size
    and every at in 0..@cells.size {
      object_in(@cells[at]) == object_in(earlier.cells[at])
        and gap_in(@cells[at]) == gap_in(earlier.cells[at])
    }
}

internal proof fn Graph.ignores_values(self, earlier: Graph<T>) {
  require earlier.is_valid(), @only_revalued(earlier)
  claim @is_valid() and @view() == earlier.view()
  claim @contents().object_count() == earlier.contents().object_count()

  prove @gaps() == earlier.gaps()
    and @slots() == earlier.slots()
    and @listings() == earlier.listings()
  prove @view() == earlier.view()
  prove @contents().object_count() == @gaps().count(gap => gap is none)
  prove earlier.contents().object_count() == earlier.gaps().count(gap => gap is none)
}

internal spec fn Graph.has_revalued(self, earlier: Graph<T>, id: ObjectId, value: T) -> Bool {
  @only_revalued(earlier) and Int(id) < @cells.size and every at, cell in @cells {
    identical(value_in(cell), if at == Int(id) { some(value) } else { value_in(earlier.cells[at]) })
  }
}

internal proof fn Graph.revalued(self, earlier: Graph<T>, id: ObjectId, value: T) {
  require earlier.is_valid(), @has_revalued(earlier, id, value)

  spec was = earlier.contents()
  claim @view() == earlier.view()
  claim identical(@contents(), Contents { ..was, values: with_at(was.values, id, some(value)) })

  @ignores_values(earlier)
  prove @gaps() == earlier.gaps() and @slots() == earlier.slots()
}
