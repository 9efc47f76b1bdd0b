// What adding and removing objects do to a graph's view and contents.

part of graph

internal spec fn Contents.value(self, id: ObjectId) -> T? {
  if Int(id) < @values.size { @values[Int(id)] } else { none }
}

internal spec fn Contents.has(self, id: ObjectId) -> Bool { @value(id) is not none }

internal spec fn Contents.generation(self, id: ObjectId) -> Int { @generations.get(Int(id)) else 0 }

internal spec fn Contents.object_count(self) -> Int { @values.count(value => value is not none) }

internal spec fn Contents.copies(self, value: T) -> Int {
  @values.count(held => identical(held, some(value)))
}

// How many of the 2^32 numbers have been given to ids and wide slots.
internal spec fn Contents.numbers_used(self) -> Int { @values.size + @wide_slot_count }

// Whether an id is in use, or has been used so often that it never will be again.
internal spec fn Contents.is_taken(self, id: ObjectId) -> Bool {
  id == nobody or @has(id) or @generation(id) == last_generation
}

spec fn Contents.without(self, id: ObjectId) -> Contents<T> {
  Contents { ..self, values: with_at(@values, id, none), targets: with_at(@targets, id, []) }
}

// Some objects are gone, `freed` has each of their values once, and the others are as they were.
internal spec fn Contents.lost(self, earlier: Contents<T>, freed: [T]) -> Bool {
  opaque
  @generations == earlier.generations
    and @values.size == earlier.values.size
    and @wide_slot_count <= earlier.wide_slot_count
    and @object_count() + freed.size == earlier.object_count()
    and (every value: T {
      @copies(value) + freed.count(item => identical(item, value)) == earlier.copies(value)
    })
    and every id: ObjectId {
      if @has(id) {
        identical(@value(id), earlier.value(id)) and @targets_of(id) == earlier.targets_of(id)
      }
    }
}

internal proof fn Contents.lost_nothing(self) { claim @lost(self, []) }

internal proof fn Contents.lost_more(
  self,
  middle: Contents<T>,
  first: Contents<T>,
  earlier: [T],
  later: [T],
) {
  require middle.lost(first, earlier), @lost(middle, later)
  claim @lost(first, earlier + later)
}

proof fn Contents.loses(self, id: ObjectId, value: T) {
  require identical(@value(id), some(value))
  claim @without(id).lost(self, [value])
}

// There's one new object, with empty slots and a later generation than its id has had before.
internal spec fn Contents.gained(
  self,
  earlier: Contents<T>,
  id: ObjectId,
  value: T,
  slot_count: Int,
) -> Bool {
  not earlier.has(id)
    and identical(@value(id), some(value))
    and @generation(id) == earlier.generation(id) + 1
    and @targets_of(id).size == slot_count
    and (every target in @targets_of(id) { target == nobody })
    and @object_count() == earlier.object_count() + 1
    and @numbers_used() <= earlier.numbers_used() + numbers_needed(slot_count)
    and every other: ObjectId {
      if other != id {
        identical(@value(other), earlier.value(other))
          and @generation(other) == earlier.generation(other)
          and @targets_of(other) == earlier.targets_of(other)
      }
    }
}

// The most numbers that a new object can take.
internal spec fn numbers_needed(slot_count: Int) -> Int {
  if slot_count <= max_narrow_slots { 1 } else { 2 * slot_count }
}

internal spec fn Graph.added(
  self,
  earlier: Graph<T>,
  id: ObjectId,
  value: T,
  slot_count: Int,
  rank: Int,
) -> Bool {
  view = @view()
  @is_valid()
    and @contents().gained(earlier.contents(), id, value, slot_count)
    and view.keeps_others(earlier.view(), id)
    and view.has(id)
    and not earlier.view().has(id)
    and view.rank(id) == rank
    and view.support(id) == no_referrer
    and view.root_count(id) == 1
    and every link in view.links.of(id) { link.target == nobody and not link.is_supporting }
}

internal spec fn Graph.removed(self, earlier: Graph<T>, id: ObjectId, value: T) -> Bool {
  @contents().lost(earlier.contents(), [value])
    and @view().keeps_others(earlier.view(), id)
    and @view().ranks.size == earlier.view().ranks.size
    and @view().links.wide_owners == earlier.view().links.wide_owners
    and earlier.view().has(id)
    and not @view().has(id)
}

// The graph's cells are as they'd be with this object in a vacant one. This ignores the registry.
spec fn Graph.has_filled(self, earlier: Graph<T>, id: ObjectId, object: Object, value: T) -> Bool {
  @is_stored()
    and @wide_slots == earlier.wide_slots
    and @vacant_blocks == earlier.vacant_blocks
    and @departures == earlier.departures
    and id != nobody
    and Int(id) < @cells.size
    and not earlier.is_occupied(id)
    and @listings().keeps_others(earlier.listings(), id)
    and identical(
      @cells,
      if Int(id) < earlier.cells.size {
        earlier.cells.with_item_at(Int(id), :occupied(object, value))
      } else {
        earlier.cells + [:occupied(object, value)]
      },
    )
    and (earlier.first_vacant == nobody or @cells.size == earlier.cells.size)
}

spec fn is_fresh(object: Object) -> Bool {
  object.width is not :wide and object == Object { rank: object.rank, width: object.width }
}

// Cells that hold no slots and list no referrers can come and go.
proof fn Slots.has_new_blank(self, earlier: Slots, id: ObjectId) {
  require earlier.is_valid(), Int(id) < @shapes.size, @shapes.size + @wide.size <= 1 << 32
  require earlier.shapes.size <= @shapes.size <= max(earlier.shapes.size, Int(id) + 1)
  require Int(id) <= earlier.shapes.size, @wide == earlier.wide, @vacant == earlier.vacant
  require every at in 0..earlier.shapes.size { at == Int(id) or @shapes[at] == earlier.shapes[at] }

  spec shape = @shapes[Int(id)]

  require shape.width is not :wide,
    shape.supporting == 0,
    every target in shape.targets { target == nobody }

  claim @is_valid() and @links().wide_owners == earlier.links().wide_owners
  claim every other: ObjectId {
    other == id or @links().of(other) == earlier.links().of(other)
  }

  claim @links().of(id).size == shape.slot_count()
  claim every link in @links().of(id) { link.target == nobody and not link.is_supporting }
}

proof fn Listings.has_new_blank(self, earlier: Listings, id: ObjectId) {
  require earlier.is_valid(), @bags == earlier.bags, @changes == earlier.changes
  require every other: ObjectId {
    @recent(other) == earlier.recent(other) and @bag(other) == earlier.bag(other)
  }

  require @recent(id) == no_object.recent, @bag(id) == empty_bag
  claim @is_valid() and @keeps_others(earlier, id)
}

proof fn Graph.entered(self, earlier: Graph<T>, id: ObjectId, object: Object, value: T) {
  require earlier.is_valid(), @has_filled(earlier, id, object, value), is_fresh(object)
  require every departure in earlier.departures { earlier.ids.has(departure.target) }
  require @ids.is_valid(),
    @ids.only_changed(earlier.ids, id),
    @ids.has(id),
    @ids.id_count() == @cells.size
  require @ids.generation_of(id) == earlier.contents().generation(id) + 1
  claim @added(earlier, id, value, shape_of(object).slot_count(), object.rank)

  @slots().has_new_blank(earlier.slots(), id)
  prove @is_registered()
  prove every departure in @departures { departure.target != id }
  prove @view().lists_its_departures()
  prove @view().keeps_others(earlier.view(), id)
  @contents().has_targets(@view().links)
  earlier.contents().has_targets(earlier.view().links)
  prove @contents().object_count() == earlier.contents().object_count() + 1
  prove every other: ObjectId {
    other == id or @contents().generation(other) == earlier.contents().generation(other)
  }

  prove every other: ObjectId {
    other == id or @contents().targets_of(other) == earlier.contents().targets_of(other)
  }
}

internal proof fn Contents.has_targets(self, links: Links) {
  require @targets == links.targets()
  claim every id: ObjectId { @targets_of(id) == links.of(id).map(link => link.target) }
}

// A narrow object with no slots has been given a block that no other uses.
proof fn Slots.has_new_block(self, earlier: Slots, id: ObjectId) {
  require earlier.is_valid(), Int(id) < earlier.shapes.size == @shapes.size

  spec shape = @shapes[Int(id)]

  require @shapes == with_at(earlier.shapes, id, shape), shape.width is :wide
  require shape.slot_count() > max_narrow_slots
  require earlier.wide.size <= @wide.size, @shapes.size + @wide.size <= 1 << 32
  require shape.first() + shape.slot_count() <= shape.end() <= @wide.size
  require earlier.is_unused(shape.first(), shape.end())
  require every at in 0..earlier.wide.size {
    shape.first() <= at < shape.end() or @wide[at] == earlier.wide[at]
  }

  require every at in shape.first()..shape.first() + shape.slot_count() {
    @wide[at] == WideSlot { owner: id }
  }

  require @has_separate_vacant_blocks()

  claim @is_valid()
  claim every other: ObjectId {
    other == id or @links().of(other) == earlier.links().of(other)
  }

  claim @links().of(id).size == shape.slot_count()
  claim every link in @links().of(id) { link.target == nobody and not link.is_supporting }
}

// The graph's cells are as they'd be without this object. This ignores the registry.
spec fn Graph.has_emptied(
  self,
  earlier: Graph<T>,
  id: ObjectId,
  generation: Generation,
  value: T,
) -> Bool {
  @is_stored()
    and @departures == earlier.departures
    and @wide_slots == earlier.wide_slots
    and earlier.is_occupied(id)
    and identical(value_in(earlier.cells[Int(id)]), some(value))
    and @gaps() == with_at(earlier.gaps(), id, some(Gap { next: earlier.first_vacant, generation }))
    and identical(@contents().values, with_at(earlier.contents().values, id, none))
    and @slots().shapes == with_at(earlier.slots().shapes, id, shape_of(no_object))
    and @listings().keeps_others(earlier.listings(), id)
    and @view().ranks == with_at(earlier.view().ranks, id, 0)
    and @view().supports == with_at(earlier.view().supports, id, no_referrer)
    and @view().roots == with_at(earlier.view().roots, id, 0)
}

proof fn Graph.left(self, earlier: Graph<T>, id: ObjectId, value: T) {
  require earlier.is_registered(), earlier.view().lists_its_departures()
  require @has_emptied(earlier, id, earlier.ids.generation_of(id), value)
  require @ids.only_changed(earlier.ids, id),
    not @ids.has(id),
    @ids.id_count() == earlier.ids.id_count()
  claim @is_registered() and @view().lists_its_departures() and @removed(earlier, id, value)

  prove every at in 0..@cells.size { at == Int(id) or @slots().row(at) == earlier.slots().row(at) }
  prove @view().links.wide_owners == earlier.view().links.wide_owners
  prove every other: ObjectId {
    other == id or @view().links.of(other) == earlier.view().links.of(other)
  }

  @contents().has_targets(@view().links)
  earlier.contents().has_targets(earlier.view().links)
  prove every at in 0..@cells.size {
    at == Int(id) or @contents().targets[at] == earlier.contents().targets[at]
  }

  prove @contents().targets == with_at(earlier.contents().targets, id, [])
  prove @contents().generations == earlier.contents().generations
  earlier.contents().loses(id, value)
}

proof fn Slots.released(self, earlier: Slots, id: ObjectId) {
  require earlier.is_valid(), Int(id) < earlier.shapes.size, @wide == earlier.wide
  require @shapes == with_at(earlier.shapes, id, shape_of(no_object))

  spec shape = earlier.shapes[Int(id)]
  spec class = class_for(shape.slot_count())

  require if shape.width is :wide {
    0 <= class < earlier.vacant.size
      and @vacant
        == earlier.vacant.with_item_at(class, earlier.vacant[class] + [u32(shape.targets[0])])
  } else {
    @vacant == earlier.vacant
  }

  claim @is_valid()
}

// Only the ages of the objects have changed, or their order in the nursery.
proof fn Graph.reregistered(self, earlier: Graph<T>) {
  require earlier.is_valid(), identical(self, Graph { ..earlier, ids: @ids })
  require @ids.is_valid(), @ids.id_count() == earlier.ids.id_count()
  require every id: ObjectId {
    @ids.has(id) == earlier.ids.has(id)
      and @ids.generation_of(id) == earlier.ids.generation_of(id)
      and (earlier.ids.has_young(id) or not @ids.has_young(id))
  }

  claim @became(earlier, View { ..earlier.view(), ids: @ids })

  prove @is_registered()
  prove generations(@gaps(), @ids) == generations(earlier.gaps(), earlier.ids)
}

internal spec fn Graph.is_empty(self) -> Bool {
  @departures.is_empty()
    and @ids.young_count == 0
    and @contents().object_count() == 0
    and every id: ObjectId { not @ids.has(id) }
}

proof fn Graph.holds_nothing(self) {
  require chains(@vacancies, @first_vacant, @gaps()), every cell in @cells { cell is :vacant(_, _) }
  require @ids.is_valid(), @ids.id_count() == @cells.size <= 1 << 32, @ids.young_count == 0
  require every id: ObjectId { not @ids.has(id) }
  require @wide_slots.is_empty(),
    @vacant_blocks.is_empty(),
    @departures.is_empty(),
    @bag_changes.is_empty()
  require @bags.is_valid(), every bag: BagId { not @bags.holds(bag) }
  claim @is_valid() and @is_empty() and every value in @contents().values { value is none }

  prove @slots().is_valid()
  prove every id: ObjectId {
    @listings().bag(id) == empty_bag and @listings().recent(id) == no_object.recent
  }

  prove @listings().owns_its_bags()
  prove @listings().is_valid()
  prove @is_registered()
}

proof fn Graph.recycled(self, earlier: Graph<T>, id: ObjectId, generation: Generation) {
  require Int(id) < earlier.cells.size, @bags == earlier.bags, @bag_changes == earlier.bag_changes
  require identical(
    @cells,
    earlier.cells.with_item_at(Int(id), :vacant(earlier.first_vacant, generation)),
  )
  claim @gaps() == with_at(earlier.gaps(), id, some(Gap { next: earlier.first_vacant, generation }))
  claim identical(@contents().values, with_at(earlier.contents().values, id, none))
  claim @slots().shapes == with_at(earlier.slots().shapes, id, shape_of(no_object))
  claim @listings() == earlier.listings().without(id)
  claim @view().ranks == with_at(earlier.view().ranks, id, 0)
  claim @view().supports == with_at(earlier.view().supports, id, no_referrer)
  claim @view().roots == with_at(earlier.view().roots, id, 0)
}

proof fn Graph.ignores_registry(self, earlier: Graph<T>) {
  require identical(self, Graph { ..earlier, ids: @ids })
  claim @view() == View { ..earlier.view(), ids: @ids }
  claim identical(@contents(), Contents {
    ..earlier.contents(),
    generations: generations(@gaps(), @ids),
  })
}

// The same as `is_valid`, if the nursery had only `count` objects.
spec fn Graph.is_valid_with(self, count: Int) -> Bool {
  @is_stored() and @ids.is_valid_with(count) and @is_registered() and @view().lists_its_departures()
}

// The values of the objects that have gone were added to a list that had `had`.
internal spec fn Contents.handed_over(self, earlier: Contents<T>, had: [T], values: [T]) -> Bool {
  opaque
  had.size <= values.size
    and identical(values[..had.size], had)
    and @lost(earlier, values[had.size..])
}

internal proof fn Contents.hands_over_nothing(self, values: [T]) {
  claim @handed_over(self, values, values)
}

internal proof fn Contents.hands_over(
  self,
  middle: Contents<T>,
  first: Contents<T>,
  had: [T],
  values: [T],
  more: [T],
) {
  require middle.handed_over(first, had, values), @lost(middle, more)
  claim @handed_over(first, had, values + more)
}

internal proof fn Contents.lost_in_all(
  self,
  middle: Contents<T>,
  first: Contents<T>,
  had: [T],
  values: [T],
) {
  require middle.lost(first, had), @handed_over(middle, had, values)
  claim @lost(first, values)
}

// The contents and the view are pictures of the same objects.
internal proof fn Graph.agrees(self) {
  require @is_valid()

  spec (contents, view) = (@contents(), @view())
  claim contents.values.size == view.ranks.size
  claim every id: ObjectId {
    contents.has(id) == view.has(id)
      and contents.targets_of(id) == view.links.of(id).map(link => link.target)
      and view.ids.generation_of(id) == if view.has(id) { contents.generation(id) } else { 0 }
      and (not view.has(id) or contents.generation(id) > 0)
  }
}
