// Why the totals of roots are right, which the short cuts that free with no search rely on.

part of forest

internal spec fn Forest.roots_of(self, id: ObjectId) -> Int {
  @view().root_count(id) + (@extra_roots.get(id) else 0)
}

internal spec fn Forest.has_changed_roots(
  self,
  earlier: Forest<T>,
  changed: ObjectId,
  delta: Int,
) -> Bool {
  every id: ObjectId {
    @roots_of(id) == earlier.roots_of(id) + if id == changed { delta } else { 0 }
  }
}

internal spec fn Forest.has_same_roots(self, earlier: Forest<T>) -> Bool {
  @has_changed_roots(earlier, nobody, 0)
}

spec fn counted_roots(
  view: View,
  extra: Map<ObjectId, u32>,
  is_young_only: Bool,
  id: ObjectId,
) -> Int {
  if is_young_only and not view.ids.has_young(id) { return 0 }
  view.root_count(id) + (extra.get(id) else 0)
}

spec fn root_counts(view: View, extra: Map<ObjectId, u32>, is_young_only: Bool) -> [Int] {
  opaque

  claim result.size == view.roots.size
  claim every at in 0..result.size {
    result[at] == counted_roots(view, extra, is_young_only, id_at(at))
  }

  range_list(0, view.roots.size).map(at => counted_roots(view, extra, is_young_only, id_at(at)))
}

spec fn Forest.counts_roots(self) -> Bool {
  @all_roots == root_counts(@view(), @extra_roots, false).sum()
    and @young_roots == root_counts(@view(), @extra_roots, true).sum()
    and @fills_small_counts()
}

// An object has extra roots only once its own count is full.
spec fn Forest.fills_small_counts(self) -> Bool {
  every id: ObjectId {
    if @extra_roots.get(id) is some(count) {
      count > 0 and @view().root_count(id) == u8.max_value()
    }
  }
}

spec fn Forest.has_same_totals(self, earlier: Forest<T>) -> Bool {
  @all_roots == earlier.all_roots
    and @young_roots == earlier.young_roots
    and identical(@extra_roots, earlier.extra_roots)
}

// One object's roots have changed, and the totals have changed with them.
proof fn Forest.recounted(self, earlier: Forest<T>, id: ObjectId) {
  spec (view, was) = (@view(), earlier.view())

  require view.is_valid(), was.is_valid(), earlier.counts_roots(), @fills_small_counts()
  require every other: ObjectId {
    other == id
      or (@roots_of(other) == earlier.roots_of(other)
        and (@roots_of(other) == 0 or view.ids.has_young(other) == was.ids.has_young(other)))
  }

  require @all_roots - @roots_of(id) == earlier.all_roots - earlier.roots_of(id)
  require @young_roots - counted_roots(view, @extra_roots, true, id)
    == earlier.young_roots - counted_roots(was, earlier.extra_roots, true, id)

  claim @counts_roots()

  @recounted_some(earlier, id, false)
  @recounted_some(earlier, id, true)
}

proof fn Forest.recounted_some(self, earlier: Forest<T>, id: ObjectId, is_young_only: Bool) {
  spec (view, was) = (@view(), earlier.view())

  require view.is_valid(), was.is_valid(), earlier.fills_small_counts(), @fills_small_counts()
  require every other: ObjectId {
    other == id
      or counted_roots(view, @extra_roots, is_young_only, other)
        == counted_roots(was, earlier.extra_roots, is_young_only, other)
  }

  spec counts = root_counts(view, @extra_roots, is_young_only)
  spec before = root_counts(was, earlier.extra_roots, is_young_only)
  claim counts.sum() - counted_roots(view, @extra_roots, is_young_only, id)
    == before.sum() - counted_roots(was, earlier.extra_roots, is_young_only, id)

  sum_changes(counts, before, Int(id))
}

proof fn Forest.kept_roots(self, earlier: Forest<T>) {
  require @graph.is_valid(), earlier.graph.is_valid(), earlier.counts_roots()
  require @has_same_totals(earlier), @view().keeps_roots(earlier.view())
  claim @counts_roots() and @has_same_roots(earlier)

  @recounted(earlier, nobody)
}

proof fn Forest.lost_young_roots(self, earlier: Forest<T>) {
  require earlier.counts_roots(),
    @view().roots == earlier.view().roots,
    identical(@extra_roots, earlier.extra_roots)
  require @all_roots == earlier.all_roots,
    @young_roots == 0,
    every id: ObjectId { not @view().ids.has_young(id) }
  claim @counts_roots()

  prove root_counts(@view(), @extra_roots, false)
    == root_counts(earlier.view(), @extra_roots, false)
  prove every count in root_counts(@view(), @extra_roots, true) { count == 0 }
}

// If a total is 1, only one object counts toward it.
proof fn Forest.has_only_root(self, id: ObjectId, is_young_only: Bool) {
  spec counts = root_counts(@view(), @extra_roots, is_young_only)

  require @view().is_valid(), @fills_small_counts(), counts.sum() == 1
  require counted_roots(@view(), @extra_roots, is_young_only, id) > 0

  claim every other: ObjectId {
    counted_roots(@view(), @extra_roots, is_young_only, other) == Int(other == id)
  }

  sum_covers(counts, Int(id))
}

proof fn Forest.has_last_root(self, id: ObjectId) {
  require @is_sound(), @all_roots == 1, @roots_of(id) > 0
  claim every other: ObjectId {
    @roots_of(other) == Int(other == id) and not @extra_roots.has(other)
  }

  @has_only_root(id, false)
}

proof fn Forest.has_last_young_root(self, id: ObjectId) {
  require @is_sound(), @young_roots == 1, @roots_of(id) > 0, @view().ids.has_young(id)
  claim every other: ObjectId {
    if @view().ids.has_young(other) { @roots_of(other) == Int(other == id) }
  }

  @has_only_root(id, true)
}

proof fn Forest.freed_the_young(self, earlier: Forest<T>, id: ObjectId) {
  spec (view, was) = (@view(), earlier.view())

  require earlier.is_sound(), @graph.is_valid(), view.keeps_the_old(was), view.ids.young_count == 0
  require was.ids.has_young(id),
    every other: ObjectId {
      if was.ids.has_young(other) { earlier.roots_of(other) == Int(other == id) }
    }

  require identical(@extra_roots, earlier.extra_roots),
    @all_roots == earlier.all_roots - 1,
    @young_roots == earlier.young_roots - 1

  claim @counts_roots() and @has_changed_roots(earlier, id, -1)

  prove @has_changed_roots(earlier, id, -1)
  @recounted(earlier, id)
}
