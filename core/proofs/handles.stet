// Turns what's proved about ids into the public claims, which are about handles.

part of heap

internal spec fn ObjectHeap.contents(self) -> Contents<T> { @forest.graph.contents() }

// What each handle finds.
internal proof fn ObjectHeap.finds(self) {
  claim every object: Handle<T> {
    @has(object)
        == (@contents().has(object.id) and @contents().generation(object.id) == object.generation)
      and identical(@get(object), if @has(object) { @contents().value(object.id) } else { none })
  }

  claim every id: ObjectId {
    @contents().has(id) == @view().has(id)
      and @contents().targets_of(id).size == @view().links.of(id).size
      and (@view().has(id) or @forest.roots_of(id) == 0)
  }

  claim every id: ObjectId {
    every slot in 0..@view().links.of(id).size {
      target = @view().links.of(id)[slot].target
      @contents().targets_of(id)[slot] == target and (target == nobody or @contents().has(target))
    }
  }

  claim not @contents().has(nobody)

  @forest.graph.agrees()
  prove every id: ObjectId {
    every slot in 0..@view().links.of(id).size {
      target = @view().links.of(id)[slot].target
      target == nobody or @view().has(target)
    }
  } by {
    @view().knows_slot(id, slot)
  }
}

// A slot's flag says just whether its target names it.
internal proof fn ObjectHeap.finds_support(self, owner: Handle<T>, slot: Int) {
  require @has_slot(owner, slot)

  spec link = @view().links.of(owner.id)[slot]
  claim link.is_supporting == @holds_support(owner, slot)
    and link.is_supporting == @view().is_flagged(owner.id, slot)
  claim link.target == nobody or @view().has(link.target)

  @view().knows_slot(owner.id, slot)
  @view().finds_children(owner.id)
}

proof fn ObjectHeap.inserted(self, earlier: ObjectHeap<T>, new: Handle<T>, value: T, slots: Int) {
  require @forest.added(earlier.forest, (new.id, new.generation), value, slots)
  claim identical(@get(new), some(value)) and @roots_of(new) == 1 and @slots_of(new) == slots
  claim every slot in 0..slots { @links_to(new, slot, none) }
  claim not earlier.has_issued(new) and @keeps_all_but(earlier, new) and @revives_nothing(earlier)

  @finds()
  earlier.finds()
  @forest.graph.agrees()
  prove every object: Handle<T> { object == new or @has(object) == earlier.has(object) }
}

// `has_gained`, in terms of ids.
internal spec fn ObjectHeap.has_gained_by_id(
  self,
  earlier: ObjectHeap<T>,
  new: Handle<T>,
  value: T,
  slots: Int,
) -> Bool {
  @contents().gained(earlier.contents(), new.id, value, slots)
}

// Changing a new object's value is as good as inserting it with that value.
internal proof fn ObjectHeap.revalued(
  self,
  middle: ObjectHeap<T>,
  earlier: ObjectHeap<T>,
  new: Handle<T>,
  first: T,
  value: T,
  slots: Int,
) {
  require middle.has_gained(earlier, new, first, slots), @size == middle.size
  require middle.has_gained_by_id(earlier, new, first, slots)
  require @forest.has_revalued(middle.forest, new.id, value)
  claim @has_gained(earlier, new, value, slots) and @has_gained_by_id(earlier, new, value, slots)

  @forest.graph.revalued(middle.forest.graph, new.id, value)
  @finds()
  middle.finds()
}

spec fn ObjectHeap.id_or_nobody(self, handle: Handle<T>?) -> ObjectId {
  if handle is some(object) { object.id } else { nobody }
}

// An edit as the forest made it, in terms of ids. `changed` shows that `made` follows from it.
internal spec fn ObjectHeap.made_by_id(
  self,
  earlier: ObjectHeap<T>,
  change: Edit<T>,
  freed: [T],
) -> Bool {
  match change {
    :root(object) | :unroot(object) => {
      earlier.has(object)
        and @forest.has_changed_roots(
          earlier.forest,
          object.id,
          if change is :root(_) { 1 } else { -1 },
        )
        and @contents().lost(earlier.contents(), freed)
    }
    :link(owner, slot, target) => {
      earlier.has_slot(owner, slot)
        and earlier.has_or_none(target)
        and @forest.has_same_roots(earlier.forest)
        and @contents().lost(earlier.contents_after(change), freed)
    }
    :clear => @forest.graph.is_empty() and @contents().lost(earlier.contents(), freed)
  }
}

internal spec fn ObjectHeap.contents_after(self, change: Edit<T>) -> Contents<T> {
  :link(owner, slot, target) = change else return @contents()
  @contents().with_target(owner.id, slot, @id_or_nobody(target))
}

proof fn ObjectHeap.changed(self, earlier: ObjectHeap<T>, change: Edit<T>, freed: [T]) {
  require @made_by_id(earlier, change, freed)
  claim @made(earlier, change, freed) and @revives_nothing(earlier)

  @finds()
  earlier.finds()
  written = earlier.contents_after(change)
  prove identical(written.values, earlier.contents().values)
    and written.generations == earlier.contents().generations
  prove @contents().lost(written, freed)
  unfold @contents().lost(written, freed)
  prove every object: Handle<T> {
    @has(object) == (earlier.has(object) and @contents().has(object.id))
  }

  prove every object: Handle<T> { @roots_of(object) == earlier.roots_after(change, object) }

  prove every object: Handle<T> {
    if @has(object) { @slots_of(object) == earlier.slots_of(object) }
  }

  prove every object: Handle<T> {
    every slot in 0..@slots_of(object) {
      every target: Handle<T>? {
        @links_to(object, slot, target) == earlier.links_after(change, object, slot, target)
      }
    }
  } by {
    prove @view().links.of(object.id)[slot].target == written.targets_of(object.id)[slot]
  }
}

proof fn ObjectHeap.kept_objects(
  self,
  earlier: ObjectHeap<T>,
  owner: Handle<T>,
  slot: Int,
  target: ObjectId,
) {
  require identical(@contents(), earlier.contents().with_target(owner.id, slot, target))
  claim @has_same_objects(earlier)

  @finds()
  earlier.finds()
}

// An object's parent is a live object that links to it, and that ranks lower.
internal proof fn ObjectHeap.finds_parent(self, object: Handle<T>) {
  require @has(object)

  spec slot = @supporting_slot(object)
  claim @is_supported_by(object, @parent_of(object))
  claim if @parent_of(object) is some(parent) {
    @links_to(parent, slot, object)
      and @holds_support(parent, slot)
      and 0 <= @height(parent) < @height(object)
  } else {
    @roots_of(object) > 0
  }

  if @view().support(object.id) != no_referrer { @view().finds_children(@view().parent(object.id)) }
}

internal spec fn ObjectHeap.parent_of(self, object: Handle<T>) -> Handle<T>? {
  id = @view().parent(object.id)
  generation = @view().ids.generation_of(id)
  if generation > 0 { Handle<T> { id, generation } } else { none }
}

internal spec fn ObjectHeap.supporting_slot(self, object: Handle<T>) -> Int {
  @view().supporting_slot(object.id)
}

// An object's rank, counted from the lowest that there could be.
internal spec fn ObjectHeap.height(self, object: Handle<T>) -> Int {
  @view().rank(object.id) - Int.min_value()
}

// An object's supporters from the top down, and then the object.
internal spec fn ObjectHeap.support_path(self, object: Handle<T>) -> [Handle<T>] {
  decreases max(@height(object), 0)

  if @parent_of(object) is some(parent) and 0 <= @height(parent) < @height(object) {
    @support_path(parent) + [object]
  } else {
    [object]
  }
}

// The path that supports an object doesn't pass through its own slots, so no edit of those frees
// it.
proof fn ObjectHeap.keeps_owner(
  self,
  earlier: ObjectHeap<T>,
  owner: Handle<T>,
  slot: Int,
  target: Handle<T>?,
  freed: [T],
) {
  require @made(earlier, :link(owner, slot, target), freed), earlier.has_slot(owner, slot)
  claim @links_to(owner, slot, target)

  @keeps_ancestor(earlier, owner, slot, target, freed, owner)
}

proof fn ObjectHeap.keeps_ancestor(
  self,
  earlier: ObjectHeap<T>,
  owner: Handle<T>,
  slot: Int,
  target: Handle<T>?,
  freed: [T],
  object: Handle<T>,
) {
  require @made(earlier, :link(owner, slot, target), freed), earlier.has(object)
  require earlier.height(object) <= earlier.height(owner)
  decreases max(earlier.height(object), 0)
  claim @has(object)

  earlier.finds_parent(object)
  if earlier.parent_of(object) is some(parent) {
    @keeps_ancestor(earlier, owner, slot, target, freed, parent)
  }
}
