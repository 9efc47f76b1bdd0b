// Many small multisets of referrers, packed into one list. Adding or removing an item takes
// constant time on average, and usually reads one cache line.
//
// A bag is a block of words, which are its count of items, its size class, and then its entries. A
// small bag keeps its items at the front. A large one is a hash table with linear probing.

// An item is any u32 but this one, which marks an unused entry.
const gap: u32 = 0

// The position of a block, in units of the smallest one. A bag's id changes as it grows or shrinks.
pub type BagId = distinct u32

// The first block is never written, so it stands for every empty bag.
pub const empty_bag: BagId = 0

const unit_size = 8
const header_size = 2
const first_hashed_class = 3

type Class = Int where 0 <= it < 32

// `vacant` starts a chain of unused blocks for each class. They're linked by their first words.
pub type Bags {
  words: List<u32> = List.filled(unit_size, gap),
  vacant: [BagId; 32] = [empty_bag; 32],
}

pub fn Bags.new() -> Bags { Bags {} }

fn start_of(bag: BagId) -> Size { Int(bag) * unit_size }

fn capacity(class: Class) -> Size { (unit_size << class) - header_size }

fn max_count(class: Class) -> Size {
  if class < first_hashed_class { capacity(class) } else { capacity(class) * 5 / 8 }
}

fn Bags.count(self, bag: BagId) -> u32 { @words[start_of(bag)] }

fn Bags.class(self, bag: BagId) -> Class { @words[start_of(bag) + 1] }

inline fn Bags.entries(self, bag: BagId) -> edit [u32] {
  first = start_of(bag) + header_size
  @words[first..first + capacity(@class(bag))]
}

pub inline fn Bags.prefetch(self, bag: BagId) { @words.prefetch(start_of(bag)) }

// Returns the bag's new id.
pub fn Bags.add(edit self, bag: BagId, item: u32) -> BagId {
  require item != gap

  roomy = if bag == empty_bag {
    @allocate(0)
  } else if @count(bag) == max_count(@class(bag)) {
    @resize(bag, @class(bag) + 1)
  } else {
    bag
  }

  @put(roomy, item)
  roomy
}

// Removes one copy of an item, which has to be there. Returns the bag's new id.
pub fn Bags.remove(edit self, bag: BagId, item: u32) -> BagId {
  class = @class(bag)
  left = @count(bag) - 1
  @words[start_of(bag)] = left
  edit entries = @entries(bag)
  if class >= first_hashed_class {
    remove_hashed(edit entries, item)
    return if left < capacity(class) / 8 { @resize(bag, class - 1) } else { bag }
  }

  at = entries.find(item) else panic("only an item that's in a bag is removed")
  entries[at] = entries[left]
  entries[left] = gap
  if left > 0 { return bag }
  @release(bag)
  empty_bag
}

pub fn Bags.discard(edit self, bag: BagId) {
  @entries(bag).fill(gap)
  @release(bag)
}

// Returns the number of entries that `entry` can read. Few of them are unused.
pub fn Bags.entry_count(self, bag: BagId) -> Size {
  if @class(bag) < first_hashed_class { @count(bag) } else { capacity(@class(bag)) }
}

// Returns an item, or none for an unused entry. A large bag is read from a place that changes with
// its count. Otherwise a caller that kept removing the first item would face an ever longer gap.
pub fn Bags.entry(self, bag: BagId, index: Size) -> u32? {
  entries = @entries(bag)
  at = if @class(bag) < first_hashed_class {
    index
  } else {
    index + home(@count(bag), entries.size)
  }

  item = entries[if at < entries.size { at } else { at - entries.size }]
  if item == gap { none } else { item }
}

inline fn Bags.put(edit self, bag: BagId, item: u32) {
  is_hashed = @class(bag) >= first_hashed_class
  count = @count(bag)
  @words[start_of(bag)] = count + 1
  edit entries = @entries(bag)
  var at: Size = count
  if is_hashed {
    at = home(item, entries.size)
    while entries[at] != gap { at = following(at, entries.size) }
  }

  entries[at] = item
}

// Where an item's probe starts. The size is mixed in, so that items that are neighbors in one table
// don't pile up in the next.
fn home(item: u32, size: Size) -> Size {
  mixed = (u64(item) ^ (u64(size) <<% 32)) *% 0x9e37_79b9_7f4a_7c15
  Int(((mixed ^ (mixed >> 32)) *% 0xd6e8_feb8_6659_fd93).mul_high(u64(size)))
}

fn following(at: Size, size: Size) -> Size {
  if at + 1 == size { 0 } else { at + 1 }
}

// Later items move back into the hole, so that no probe stops short of them.
fn remove_hashed(edit entries: [u32], item: u32) {
  var hole = home(item, entries.size)
  while entries[hole] != item {
    if entries[hole] == gap { panic("only an item that's in a bag is removed") }
    hole = following(hole, entries.size)
  }

  var at = following(hole, entries.size)
  while entries[at] != gap {
    start = home(entries[at], entries.size)
    starts_after_hole = if hole < at { hole < start <= at } else { hole < start or start <= at }
    if not starts_after_hole {
      entries[hole] = entries[at]
      hole = at
    }

    at = following(at, entries.size)
  }

  entries[hole] = gap
}

fn Bags.resize(edit self, bag: BagId, class: Class) -> BagId {
  resized = @allocate(class)
  for at in 0..capacity(@class(bag)) {
    item = replace(edit @words[start_of(bag) + header_size + at], gap)
    if item != gap { @put(resized, item) }
  }

  @release(bag)
  resized
}

fn Bags.allocate(edit self, class: Class) -> BagId {
  var bag = @vacant[class]
  if bag == empty_bag {
    bag = BagId(@words.size / unit_size)
    @words.grow_by(unit_size << class, gap)
    @words[start_of(bag) + 1] = u32(class)
  } else {
    @vacant[class] = BagId(replace(edit @words[start_of(bag)], 0))
    @prefetch(@vacant[class])
  }

  bag
}

// The block's entries have to be unused.
fn Bags.release(edit self, bag: BagId) {
  class = @class(bag)
  @words[start_of(bag)] = u32(replace(edit @vacant[class], bag))
}
