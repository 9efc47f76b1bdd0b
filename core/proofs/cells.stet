// What holds of a graph between its calls, and how an edit of one cell shows in its view.

part of graph

pub spec fn Graph.is_valid(self) -> Bool {
  opaque
  @is_stored() and @ids.is_valid() and @is_registered() and @view().lists_its_departures()
}

pub spec fn Graph.is_stored(self) -> Bool {
  @slots().is_valid() and @listings().is_valid() and chains(@vacancies, @first_vacant, @gaps())
}

spec fn Graph.is_occupied(self, id: ObjectId) -> Bool {
  Int(id) < @cells.size and @cells[Int(id)] is :occupied(_, _)
}

pub spec fn Graph.object_at(self, id: ObjectId) -> Object {
  if Int(id) < @cells.size { object_in(@cells[Int(id)]) } else { no_object }
}

spec fn Graph.is_registered(self) -> Bool { registers(@ids, @gaps(), @slots().shapes) }

// The registry has the ids of the occupied cells, and only narrow objects are young.
spec fn registers(ids: Registry, gaps: [Gap?], shapes: [Shape]) -> Bool {
  opaque
  ids.id_count() == gaps.size and gaps.size == shapes.size and every id: ObjectId {
    ids.has(id) == (Int(id) < gaps.size and gaps[Int(id)] is none)
      and (not ids.has_young(id) or shapes[Int(id)].width is not :wide)
  }
}

spec fn View.lists_its_departures(self) -> Bool {
  every id: ObjectId {
    every referrer: Referrer {
      if @has(id) { @listed(id, referrer) >= 0 }
    }
  }
}

// What a vacant cell holds.
spec data Gap { next: ObjectId, generation: Generation }

spec fn gap_in<T: Owned>(cell: Cell<T>) -> Gap? {
  if cell is :vacant(next, generation) { Gap { next, generation } } else { none }
}

spec fn Graph.gaps(self) -> [Gap?] { @cells.map(cell => gap_in(cell)) }

spec fn is_reusable(gaps: [Gap?], id: ObjectId) -> Bool {
  0 < Int(id) < gaps.size and gaps[Int(id)] is some(gap) and gap.generation != last_generation
}

// The chain from `first` has each cell that can be used again, in the order of `vacancies`.
spec fn chains(vacancies: [ObjectId], first: ObjectId, gaps: [Gap?]) -> Bool {
  opaque

  claim if result { gaps.size > 0 and gaps[0] is not none }

  gaps.size > 0
    and gaps[0] is not none
    and first == (vacancies.last() else nobody)
    and (every id: ObjectId { vacancies.count_of(id) == Int(is_reusable(gaps, id)) })
    and every at in 0..vacancies.size {
      gaps.get(Int(vacancies[at])) is some(some(gap))
        and gap.next == (vacancies.get(at - 1) else nobody)
    }
}

spec fn value_in<T: Owned>(cell: Cell<T>) -> T? {
  if cell is :occupied(_, value) { some(value) } else { none }
}

pub spec fn Links.targets(self) -> [[ObjectId]] {
  opaque

  claim result.size == @rows.size
  claim every at in 0..@rows.size {
    result[at].size == @rows[at].size
      and every slot in 0..@rows[at].size { result[at][slot] == @rows[at][slot].target }
  }

  @rows.map(row => row.map(link => link.target))
}

pub spec fn Graph.contents(self) -> Contents<T> {
  opaque
  Contents {
    values: @cells.map(cell => value_in(cell)),
    generations: generations(@gaps(), @ids),
    targets: @slots().links().targets(),
    wide_slot_count: @wide_slots.size,
  }
}

spec fn generations(gaps: [Gap?], ids: Registry) -> [Generation] {
  opaque

  claim result.size == gaps.size
  claim every at in 0..gaps.size {
    result[at] == if gaps[at] is some(gap) { gap.generation } else { ids.generation_of(id_at(at)) }
  }

  range_list(0, gaps.size).map(at => {
    if gaps[at] is some(gap) { gap.generation } else { ids.generation_of(id_at(at)) }
  })
}

// The graph is valid and has this view, and a user would see no change in it.
pub spec fn Graph.became(self, earlier: Graph<T>, view: View) -> Bool {
  @is_valid() and identical(@contents(), earlier.contents()) and @view() == view
}

// Only its referrers have changed, or how they're stored.
pub spec fn Graph.only_relisted(self, earlier: Graph<T>) -> Bool {
  @slots() == earlier.slots()
    and @gaps() == earlier.gaps()
    and identical(@contents(), earlier.contents())
    and @view() == View { ..earlier.view(), listings: @listings(), departures: @departures }
}

proof fn Graph.edited(self, earlier: Graph<T>, id: ObjectId) {
  require earlier.is_occupied(id), @is_occupied(id), @ids == earlier.ids
  require identical(value_in(@cells[Int(id)]), value_in(earlier.cells[Int(id)]))
  require identical(@cells, earlier.cells.with_item_at(Int(id), @cells[Int(id)]))

  spec object = object_in(@cells[Int(id)])
  spec was = object_in(earlier.cells[Int(id)])
  claim @gaps() == earlier.gaps()
  claim identical(@contents().values, earlier.contents().values)
  claim @contents().generations == earlier.contents().generations
  claim @view().ranks == with_at(earlier.view().ranks, id, object.rank)
  claim @view().supports == with_at(earlier.view().supports, id, object.support)
  claim @view().roots == with_at(earlier.view().roots, id, object.roots)
  claim @slots().shapes == with_at(earlier.slots().shapes, id, shape_of(object))
  claim @listings().recents == with_at(earlier.listings().recents, id, object.recent)
  claim @listings().bag_ids == with_at(earlier.listings().bag_ids, id, object.older)
  claim if object.rank == was.rank { @view().ranks == earlier.view().ranks }
  claim if object.support == was.support { @view().supports == earlier.view().supports }
  claim if object.roots == was.roots { @view().roots == earlier.view().roots }
  claim if shape_of(object) == shape_of(was) { @slots().shapes == earlier.slots().shapes }
  claim if object.recent == was.recent { @listings().recents == earlier.listings().recents }
  claim if object.older == was.older { @listings().bag_ids == earlier.listings().bag_ids }
}

// One slot has been written, and nothing else has changed.
pub spec fn Graph.wrote(
  self,
  earlier: Graph<T>,
  owner: ObjectId,
  slot: Int,
  target: ObjectId,
  is_supporting: Bool,
) -> Bool {
  view = earlier.view()
  @is_valid()
    and @view() == View { ..view, links: view.links.with_link(owner, slot, target, is_supporting) }
    and identical(@contents(), earlier.contents().with_target(owner, slot, target))
}

pub spec fn Contents.targets_of(self, id: ObjectId) -> [ObjectId] { @targets.get(Int(id)) else [] }

pub spec fn Contents.with_target(
  self,
  owner: ObjectId,
  slot: Int,
  target: ObjectId,
) -> Contents<T> {
  row = @targets_of(owner)
  if not 0 <= slot < row.size { return self }
  Contents { ..self, targets: with_at(@targets, owner, row.with_item_at(slot, target)) }
}

proof fn Graph.rewrote(
  self,
  earlier: Graph<T>,
  owner: ObjectId,
  slot: Int,
  target: ObjectId,
  is_supporting: Bool,
) {
  spec view = earlier.view()

  require earlier.is_valid(), 0 <= slot < view.links.of(owner).size, @slots().is_valid()
  require @view()
    == View { ..view, links: view.links.with_link(owner, slot, target, is_supporting) }
  require @gaps() == earlier.gaps(),
    @vacancies == earlier.vacancies,
    @first_vacant == earlier.first_vacant
  require identical(@contents().values, earlier.contents().values)
  require every id: ObjectId {
    @is_occupied(id) == earlier.is_occupied(id)
      and @object_at(id).width == earlier.object_at(id).width
  }

  claim @wrote(earlier, owner, slot, target, is_supporting)

  row = view.links.targets()[Int(owner)].with_item_at(slot, target)
  prove @view().links.targets()[Int(owner)] == row
  prove every at in 0..view.links.rows.size {
    at == Int(owner) or @view().links.targets()[at] == view.links.targets()[at]
  }

  prove @view().links.targets() == with_at(view.links.targets(), owner, row)
  prove @is_registered()
  prove @is_stored()
  prove @is_valid()
}

// What the forest may assume of a valid graph's view.
pub spec fn View.is_valid(self) -> Bool {
  size = @ids.id_count()
  @ids.is_valid()
    and @links.is_valid()
    and @ranks.size == size
    and @supports.size == size
    and @roots.size == size
    and @links.rows.size == size
    and (every id: ObjectId {
      if not @has(id) {
        @links.of(id).is_empty()
          and @rank(id) == 0
          and @support(id) == no_referrer
          and @root_count(id) == 0
      }
    })
    and (every id: ObjectId { 0 <= @root_count(id) <= u8.max_value() })
    and every id: ObjectId {
      every referrer: Referrer {
        if @has(id) { @listed(id, referrer) >= 0 }
      }
    }
}

pub proof fn Graph.has_valid_view(self) {
  require @is_valid()
  claim @view().is_valid()
  claim @contents().targets == @view().links.targets()

  @slots().has_valid_links()
}

// How an object's record shows in the view.
pub proof fn Graph.describes(self, id: ObjectId) {
  require @is_valid()

  spec (object, row) = (@object_at(id), @view().links.of(id))
  claim @ids.has(id) == (Int(id) < @cells.size and @cells[Int(id)] is :occupied(_, _))
  claim row.size == if object.width is :narrow(count) { Int(count) } else { Int(object.targets[1]) }
  claim if object.width is :wide { not @ids.has_young(id) }
  claim if object.width is not :wide {
    (every slot in 0..row.size {
      row[slot] == Link {
        referrer: Referrer(u32(id)),
        target: object.targets[slot],
        is_supporting: has_bit(object.supporting, slot),
      }
    }) and every slot in row.size..8 { not has_bit(object.supporting, slot) }
  }

  claim @view().listings.recent(id) == object.recent and @view().listings.bag(id) == object.older

  if Int(id) < @cells.size { prove @slots().fits(Int(id)) }
}
