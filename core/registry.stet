// Knows which ids are in use, each one's generation, and which objects are young.
//
// Every call checks its handles here, so an id gets just a byte, and the list stays in the cache
// long after the objects have outgrown it. That byte is usually the generation itself.

// An optional u32 takes 8 bytes, so 0 stands for none here.
pub type ObjectId = distinct u32

pub const nobody: ObjectId = 0

// Counts the objects that have had an id, from 1.
pub type Generation = u32

pub const nursery_size = 32

pub type YoungCount = Int where 0 <= it <= nursery_size

// The tags between these two are generations. Those above them are positions in `young`.
const vacant_tag: u8 = 0
const worn_tag: u8 = 255 - nursery_size  // The generation is in `worn`.

inline fn young_position(tag: u8) -> Int { Int(tag) - Int(worn_tag) - 1 }

pub data Young { id: ObjectId = nobody, generation: Generation = 0 }

pub type Registry {
  tags: List<u8> = [vacant_tag],
  worn: List<Generation> = [],  // It stays empty until some id has outgrown its tag.
  pub readonly young: [Young; nursery_size] = [Young {}; nursery_size],
  pub readonly young_count: YoungCount = 0,
}

pub fn Registry.new() -> Registry { Registry {} }

pub inline fn Registry.add_id(edit self) { @tags.push(vacant_tag) }

pub inline fn Registry.prefetch(self, id: ObjectId) { @tags.prefetch(Int(id)) }

// Returns 0 if the id isn't in use.
pub inline fn Registry.generation(self, id: ObjectId) -> Generation {
  tag = @tags.get(Int(id)) else return 0
  if tag < worn_tag { return tag }
  if tag > worn_tag { @young[young_position(tag)].generation } else { @worn[Int(id)] }
}

pub inline fn Registry.is_live(self, id: ObjectId) -> Bool { @tags[Int(id)] != vacant_tag }

pub inline fn Registry.is_young(self, id: ObjectId) -> Bool { @tags[Int(id)] > worn_tag }

pub inline fn Registry.is_old(self, id: ObjectId) -> Bool { @is_live(id) & (not @is_young(id)) }

// The nursery has to have room.
pub inline fn Registry.enter_young(edit self, id: ObjectId, generation: Generation) {
  at = @young_count
  @young[at] = Young { id, generation }
  @young_count = at + 1
  @tags[Int(id)] = worn_tag + u8(at + 1)
}

pub inline fn Registry.enter_old(edit self, id: ObjectId, generation: Generation) {
  if generation < worn_tag { @tags[Int(id)] = u8(generation) } else { @enter_worn(id, generation) }
}

fn Registry.enter_worn(edit self, id: ObjectId, generation: Generation) {
  @worn.grow_to(Int(id) + 1, 0)
  @worn[Int(id)] = generation
  @tags[Int(id)] = worn_tag
}

pub inline fn Registry.remove(edit self, id: ObjectId) { @tags[Int(id)] = vacant_tag }

// Gives a young object's position to the last one. The object has to be removed next.
pub fn Registry.leave_nursery(edit self, id: ObjectId) {
  tag = @tags[Int(id)]
  @young_count -= 1
  last = copy @young[@young_count]
  @young[young_position(tag)] = last
  @tags[Int(last.id)] = tag
}

pub inline fn Registry.age_all(edit self) {
  claim @has_same_generations(old self)

  for at in 0..@young_count { @enter_old(@young[at].id, @generation(@young[at].id)) }
  @clear_nursery()
}

pub spec fn Registry.has_same_generations(self, other: Registry) -> Bool {
  every id: ObjectId { @generation(id) == other.generation(id) }
}

// Each young object has to have been removed, or entered as old.
pub inline fn Registry.clear_nursery(edit self) { @young_count = 0 }
