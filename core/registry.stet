// Knows which ids are in use, each one's generation, and which objects are young.
//
// Every call checks its handles here, so an id gets just a byte, and the list stays in the cache
// long after the objects have outgrown it. That byte is usually the generation itself.

// An optional u32 takes 8 bytes, so 0 stands for none here.
pub type ObjectId = distinct u32

pub const nobody: ObjectId = 0

// Counts the objects that have had an id, from 1.
pub type Generation = u32

pub const nursery_size = 32

pub type YoungCount = Int where 0 <= it <= nursery_size

// The tags between these two are generations. Those above them are positions in `young`.
const vacant_tag: u8 = 0
const worn_tag: u8 = 255 - nursery_size  // The generation is in `worn`.

inline fn young_position(tag: u8) -> Int { Int(tag) - Int(worn_tag) - 1 }

pub data Young { id: ObjectId = nobody, generation: Generation = 0 }

pub type Registry {
  tags: List<u8> = [vacant_tag],
  worn: List<Generation> = [],  // It stays empty until some id has outgrown its tag.
  pub readonly young: [Young; nursery_size] = [Young {}; nursery_size],
  pub readonly young_count: YoungCount = 0,
}

internal fn Registry.new() -> Registry {
  claim result.is_valid() and result.id_count() == 1 and result.young_count == 0
  claim every id: ObjectId { not result.has(id) }

  Registry {}
}

internal inline fn Registry.add_id(edit self) {
  proved require @is_valid()
  claim @is_valid() and @only_changed(old self, nobody) and not @has(nobody)
  claim @id_count() == (old self).id_count() + 1

  @tags.push(vacant_tag)
}

internal inline fn Registry.prefetch(self, id: ObjectId) { @tags.prefetch(Int(id)) }

// Returns 0 if the id isn't in use.
internal inline fn Registry.generation(self, id: ObjectId) -> Generation {
  claim result == @generation_of(id)

  tag = @tags.get(Int(id)) else return 0
  if tag < worn_tag { return tag }
  if tag > worn_tag { @young[young_position(tag)].generation } else { @worn[Int(id)] }
}

internal inline fn Registry.is_live(self, id: ObjectId) -> Bool {
  claim result == @has(id)

  @tags[Int(id)] != vacant_tag
}

internal inline fn Registry.is_young(self, id: ObjectId) -> Bool {
  claim result == @has_young(id)

  @tags[Int(id)] > worn_tag
}

internal inline fn Registry.is_old(self, id: ObjectId) -> Bool {
  claim result == @has_old(id)

  @is_live(id) & (not @is_young(id))
}

// The nursery has to have room.
internal inline fn Registry.enter_young(edit self, id: ObjectId, generation: Generation) {
  proved require @is_valid() and id != nobody and not @has(id) and generation > 0
  claim @is_valid() and @only_changed(old self, id) and @id_count() == (old self).id_count()
  claim @has_young(id) and @generation_of(id) == generation

  at = @young_count
  @young[at] = Young { id, generation }
  @young_count = at + 1
  @tags[Int(id)] = worn_tag + u8(at + 1)
}

internal inline fn Registry.enter_old(edit self, id: ObjectId, generation: Generation) {
  proved require id != nobody and generation > 0 and @has_worn_generations()
  claim @only_changed(old self, id) and @id_count() == (old self).id_count()
  claim @has_old(id) and @generation_of(id) == generation and @has_worn_generations()
  claim every other: ObjectId { other == id or @tag(other) == (old self).tag(other) }
  claim if (old self).is_valid() and not (old self).has(id) { @is_valid() }

  if generation < worn_tag { @tags[Int(id)] = u8(generation) } else { @enter_worn(id, generation) }
}

fn Registry.enter_worn(edit self, id: ObjectId, generation: Generation) {
  @worn.grow_to(Int(id) + 1, 0)
  @worn[Int(id)] = generation
  @tags[Int(id)] = worn_tag
}

internal inline fn Registry.remove(edit self, id: ObjectId) {
  claim @has_removed(old self, id)

  @tags[Int(id)] = vacant_tag
}

// Swaps a young object's position with the last one's.
internal fn Registry.make_newest(edit self, id: ObjectId) {
  proved require @is_valid() and @has_young(id)
  claim @is_valid() and @only_changed(old self, nobody) and @id_count() == (old self).id_count()
  claim @young_count > 0 and @young[@young_count - 1].id == id

  (tag, newest) = (@tags[Int(id)], @young[@young_count - 1].id)
  @young.swap(young_position(tag), @young_count - 1)
  @tags[Int(id)] = replace(edit @tags[Int(newest)], tag)
}

// Each young object past the first `count` has to have been removed.
internal inline fn Registry.keep_young(edit self, count: YoungCount) {
  proved require @is_valid_with(count)
  claim @is_valid() and @only_changed(old self, nobody) and @id_count() == (old self).id_count()

  @young_count = count
}

internal inline fn Registry.age_all(edit self) {
  proved require @is_valid()
  claim @is_valid() and @young_count == 0 and @id_count() == (old self).id_count()
  claim every id: ObjectId {
    @has(id) == (old self).has(id) and @generation_of(id) == (old self).generation_of(id)
  }

  for at in 0..@young_count {
    invariant every id: ObjectId {
      if (old self).has_young(id) and young_position((old self).tag(id)) < at {
        @has_old(id)
      } else {
        @tag(id) == (old self).tag(id)
      }
    }

    @enter_old(@young[at].id, @generation(@young[at].id))
  }

  @young_count = 0
}

// For when every id has been removed.
internal inline fn Registry.clear_nursery(edit self) {
  proved require every id: ObjectId { not @has(id) }
  claim @is_valid() and @only_changed(old self, nobody) and @id_count() == (old self).id_count()

  @young_count = 0
}

// The claims are written in terms of these definitions, which are never compiled.

internal spec fn Registry.id_count(self) -> Int { @tags.size }

spec fn Registry.tag(self, id: ObjectId) -> u8 { @tags.get(Int(id)) else vacant_tag }

internal spec fn Registry.has(self, id: ObjectId) -> Bool { @tag(id) != vacant_tag }

internal spec fn Registry.has_young(self, id: ObjectId) -> Bool { @tag(id) > worn_tag }

internal spec fn Registry.has_old(self, id: ObjectId) -> Bool { @has(id) and not @has_young(id) }

internal spec fn Registry.generation_of(self, id: ObjectId) -> Generation {
  tag = @tag(id)
  if tag < worn_tag { return tag }
  if tag > worn_tag { @young[young_position(tag)].generation } else { @worn.get(Int(id)) else 0 }
}

internal spec fn Registry.is_valid(self) -> Bool { @is_valid_with(@young_count) }

// The first `count` entries of `young` are just the young objects.
internal spec fn Registry.is_valid_with(self, count: Int) -> Bool {
  opaque

  claim if result { not @has(nobody) and 0 <= count <= nursery_size }
  claim if result {
    every id: ObjectId { @has(id) == (@generation_of(id) > 0) }
  }

  claim if result and count > 0 { @has_young(@young[0].id) }
  claim if result and count == 0 {
    every id: ObjectId { not @has_young(id) }
  }

  not @has(nobody)
    and 0 <= count <= nursery_size
    and @has_worn_generations()
    and (every id: ObjectId {
      if @has_young(id) {
        young_position(@tag(id)) < count and @young[young_position(@tag(id))].id == id
      }
    })
    and every at in 0..count {
      young_position(@tag(@young[at].id)) == at and @young[at].generation > 0
    }
}

spec fn Registry.has_worn_generations(self) -> Bool {
  every id: ObjectId {
    if @tag(id) == worn_tag { @generation_of(id) > 0 }
  }
}

internal spec fn Registry.only_changed(self, earlier: Registry, changed: ObjectId) -> Bool {
  every id: ObjectId {
    if id != changed {
      @has(id) == earlier.has(id)
        and @has_young(id) == earlier.has_young(id)
        and @generation_of(id) == earlier.generation_of(id)
    }
  }
}

// An id is no longer in use. If it was young, it has to have been the newest.
internal spec fn Registry.has_removed(self, earlier: Registry, id: ObjectId) -> Bool {
  @only_changed(earlier, id)
    and not @has(id)
    and @id_count() == earlier.id_count()
    and @young == earlier.young
    and @young_count == earlier.young_count
    and (if earlier.is_valid() and not earlier.has_young(id) { @is_valid() } else { true })
    and every count in 0..nursery_size {
      if earlier.is_valid_with(count + 1) and @young[count].id == id { @is_valid_with(count) }
    }
}

internal spec fn Registry.position(self, id: ObjectId) -> Int {
  opaque
  young_position(@tag(id))
}

internal proof fn Registry.lists_the_young(self) {
  require @is_valid()
  claim every at in 0..@young_count { @has_young(@young[at].id) and @position(@young[at].id) == at }
  claim every id: ObjectId {
    if @has_young(id) {
      0 <= @position(id) < @young_count and @young[@position(id)].id == id
    }
  }
}
