// Stores objects and the links between them. Every link is also on its target's list of referrers,
// so the links into an object can be found without a search, and changed in constant time.

// Ids stop short of the largest u32, so that an optional one still takes four bytes.
pub const id_count = 0xffff_ffff

pub type ObjectId = distinct u32 where it < id_count
pub type LinkId = distinct u32 where it < id_count

// What keeps an object alive. It can only be orphaned or loose during a repair.
pub type Support =
  | root
  | link(LinkId)
  | orphaned  // It has lost its parent, and still supports its children.
  | loose     // It has lost its parent, and has given up its children.
  | freed

// An object's slots are the `slot_count` links that start at `first_slot`. Its rank, support and
// count of roots belong to the forest, and are kept here so that a visit reads one record.
pub data Object {
  first_slot: u32,
  slot_count: u32,
  first_referrer: LinkId? = none,
  root_count: u32 = 0,
  support: Support = :freed,
  rank: Int = 0,
}

// One slot of its owner. While it has a target, `previous` and `next` are its neighbors on that
// target's list of referrers.
pub data Link {
  owner: ObjectId,
  target: ObjectId? = none,
  previous: LinkId? = none,
  next: LinkId? = none,
}

// An id keeps its block of links for good, so it's only reused for an object of its size class.
pub type Graph {
  pub objects: List<Object>,
  pub readonly links: List<Link>,
  vacant: List<List<ObjectId>>,
}

// Blocks of up to 8 links have their exact size, and larger ones are rounded up to a power of two.
fn size_class(slot_count: u32) -> Int {
  claim block_size(result) >= slot_count

  if slot_count <= 8 { slot_count } else { 5 + (slot_count - 1).bit_width() }
}

fn block_size(class: Int) -> Int {
  if class <= 8 { class } else { 1 << (class - 5) }
}

pub fn Graph.new() -> Graph {
  class_count = size_class(u32.max_value()) + 1
  Graph { objects: [], links: [], vacant: List.filled(class_count, List<ObjectId>()) }
}

pub fn Graph.object(self, id: ObjectId) -> edit Object { @objects[Int(id)] }

pub fn Graph.link(self, id: LinkId) -> read Link { @links[Int(id)] }

pub fn Object.slot(self, index: Int) -> LinkId { LinkId(Int(@first_slot) + index) }

// Adds an object whose slots are empty. Returns none if the ids of objects or links have run out.
pub fn Graph.allocate(edit self, slot_count: u32) -> ObjectId? {
  class = size_class(slot_count)
  id = @vacant[class].pop() else { try @add_block(block_size(class)) }
  @object(id).slot_count = slot_count
  id
}

fn Graph.add_block(edit self, size: Int) -> ObjectId? {
  if @objects.size >= id_count or @links.size + size > id_count { return none }
  id = ObjectId(@objects.size)
  @objects.push(Object { first_slot: u32(@links.size), slot_count: 0 })
  @links.grow_by(size, Link { owner: id })
  id
}

// Lets an id be used again. No link may lead into or out of its object.
pub fn Graph.recycle(edit self, id: ObjectId) {
  @vacant[size_class(@object(id).slot_count)].push(id)
}

// Points an empty slot at a target.
pub fn Graph.connect(edit self, id: LinkId, target: ObjectId) {
  next = replace(edit @object(target).first_referrer, id)
  if next is some(after) { @links[Int(after)].previous = id }
  edit link = @links[Int(id)]
  link.target = target
  link.previous = none
  link.next = next
}

// Empties a slot, and returns what it pointed at.
pub fn Graph.disconnect(edit self, id: LinkId) -> ObjectId? {
  link = @links[Int(id)]
  target = try link.target
  if link.previous is some(before) {
    @links[Int(before)].next = link.next
  } else {
    @object(target).first_referrer = link.next
  }

  if link.next is some(after) { @links[Int(after)].previous = link.previous }
  @links[Int(id)].target = none
  target
}
