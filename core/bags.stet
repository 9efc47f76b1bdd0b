// Many small multisets of referrers, packed into one list. Adding or removing an item takes
// constant time on average, and usually reads one cache line.
//
// A bag is a block of words, which are its count of items, its size class, and then its entries. A
// small bag keeps its items at the front. A large one is a hash table with linear probing.

part proofs/bags

// An item is any u32 but this one, which marks an unused entry.
const gap: u32 = 0

// The position of a block, in units of the smallest one. A bag's id changes as it grows or shrinks.
pub type BagId = distinct u32

// The first block is never written, so it stands for every empty bag.
pub const empty_bag: BagId = 0

const unit_size = 8
const header_size = 2
const first_hashed_class = 3

type Class = Int where 0 <= it < 32

// `vacant` starts a chain of unused blocks for each class. They're linked by their first words.
pub type Bags {
  words: List<u32> = List.filled(unit_size, gap),
  vacant: [BagId; 32] = [empty_bag; 32],

  // The blocks that are in use, and those that are in the chains.
  held: ProofOnly<List<BagId>> = proof_only([]),
  spare: ProofOnly<List<BagId>> = proof_only([]),
}

internal fn Bags.new() -> Bags {
  claim result.is_valid() and every bag: BagId { not result.holds(bag) }

  Bags {}
}

fn start_of(bag: BagId) -> Size { Int(bag) * unit_size }

fn capacity(class: Class) -> Size { (unit_size << class) - header_size }

fn max_count(class: Class) -> Size {
  if class < first_hashed_class { capacity(class) } else { capacity(class) * 5 / 8 }
}

internal fn Bags.count(self, bag: BagId) -> u32 { @words[start_of(bag)] }

fn Bags.class(self, bag: BagId) -> Class { @words[start_of(bag) + 1] }

inline fn Bags.entries(self, bag: BagId) -> edit [u32] {
  first = start_of(bag) + header_size
  @words[first..first + capacity(@class(bag))]
}

internal inline fn Bags.prefetch(self, bag: BagId) { @words.prefetch(start_of(bag)) }

// Returns the bag's new id.
internal fn Bags.add(edit self, bag: BagId, item: u32) -> BagId {
  require item != gap
  proved require @is_valid() and (bag == empty_bag or @holds(bag))
  claim @is_valid() and @only_changed(old self, bag, result)
  claim every other: u32 {
    @copies(result, other) == (old self).copies(bag, other) + Int(other == item)
  }

  claim terminates

  roomy = if bag == empty_bag {
    @allocate(0)
  } else if @count(bag) == max_count(@class(bag)) {
    @resize(bag, @class(bag) + 1)
  } else {
    bag
  }

  @put(roomy, item)
  roomy
}

// Removes one copy of an item, which has to be there. Returns the bag's new id.
internal fn Bags.remove(edit self, bag: BagId, item: u32) -> BagId {
  proved require @is_valid() and (bag == empty_bag or @holds(bag)) and item != gap
  claim @is_valid() and @only_changed(old self, bag, result)
  claim every other: u32 {
    @copies(result, other) == (old self).copies(bag, other) - Int(other == item)
  }

  claim terminates

  class = @class(bag)
  left = @count(bag) - 1
  @words[start_of(bag)] = left
  edit entries = @entries(bag)
  if class >= first_hashed_class {
    prove entries == entries_of((old self).block(bag))
    remove_hashed(edit entries, item)
    spec after = entries
    proof write_stays_inside(old self, self, bag)
    prove entries_of(@block(bag)) == after and @block(bag)[0] == left and @block(bag)[1] == class
    prove every other: u32 {
      @copies(bag, other) == (old self).copies(bag, other) - Int(other == item)
    }

    prove is_filled(@block(bag))
    prove @is_valid()
    return if left < capacity(class) / 8 { @resize(bag, class - 1) } else { bag }
  }

  at = entries.find(item) else panic("only an item that's in a bag is removed")
  entries[at] = entries[left]
  entries[left] = gap
  proof write_stays_inside(old self, self, bag)
  spec was = entries_of((old self).block(bag))
  prove entries_of(@block(bag)) == was.with_item_at(at, was[left]).with_item_at(left, gap)
  prove every other: u32 {
    @copies(bag, other) == (old self).copies(bag, other) - Int(other == item)
  }

  prove is_filled(@block(bag))
  if left > 0 { return bag }
  prove is_blank(@block(bag))
  prove every other: u32 { @copies(bag, other) == 0 }
  @release(bag)
  empty_bag
}

internal fn Bags.discard(edit self, bag: BagId) {
  proved require @is_valid() and @holds(bag)
  claim @is_valid() and @only_changed(old self, bag, empty_bag)

  @entries(bag).fill(gap)
  proof write_stays_inside(old self, self, bag)
  @release(bag)
}

// Returns the number of entries that `entry` can read. Few of them are unused.
internal fn Bags.entry_count(self, bag: BagId) -> Size {
  proved require @is_valid() and (bag == empty_bag or @holds(bag))
  claim every item: u32 {
    if @copies(bag, item) > 0 { 0 <= @index_of(bag, item) < result }
  }

  claim result <= min(entries_of(@block(bag)).size, 1 << 34) and (bag != empty_bag or result == 0)

  if @class(bag) < first_hashed_class { @count(bag) } else { capacity(@class(bag)) }
}

// Returns an item, or none for an unused entry. A large bag is read from a place that changes with
// its count. Otherwise a caller that kept removing the first item would face an ever longer gap.
internal fn Bags.entry(self, bag: BagId, index: Size) -> u32? {
  proved require @is_valid() and @holds(bag)
  claim if result is some(item) { @copies(bag, item) > 0 }
  claim every item: u32 {
    if @copies(bag, item) > 0 and @index_of(bag, item) == index { result == item }
  }

  entries = @entries(bag)
  at = if @class(bag) < first_hashed_class {
    index
  } else {
    index + home(@count(bag), entries.size)
  }

  item = entries[if at < entries.size { at } else { at - entries.size }]
  if item == gap { none } else { item }
}

inline fn Bags.put(edit self, bag: BagId, item: u32) {
  proved require @is_laid_out() and @is_chained() and @holds(bag) and item != gap
  proved require is_filled(@block(bag)) and @count_of(bag) < max_count(@class(bag))
  claim @is_laid_out() and @is_chained() and @only_changed(old self, bag, bag)
  claim @held == old @held
  claim terminates
  claim is_filled(@block(bag)) and @class_of(bag) == (old self).class_of(bag)
  claim @count_of(bag) == (old self).count_of(bag) + 1
  claim every other: u32 {
    @copies(bag, other) == (old self).copies(bag, other) + Int(other == item)
  }

  is_hashed = @class(bag) >= first_hashed_class
  count = @count(bag)
  @words[start_of(bag)] = count + 1
  edit entries = @entries(bag)
  var at: Size = count
  if is_hashed {
    at = home(item, entries.size)
    prove entries == entries_of((old self).block(bag))
    prove entries.count_of(gap) > 0
    spec unused = first_gap(entries)
    while entries[at] != gap {
      decreases distance(at, unused, entries.size)
      invariant at < entries.size

      at = following(at, entries.size)
    }
  }

  entries[at] = item
  prove entries_of(@block(bag)) == entries_of((old self).block(bag)).with_item_at(at, item)
  proof write_stays_inside(old self, self, bag)
}

// Where an item's probe starts. The size is mixed in, so that items that are neighbors in one table
// don't pile up in the next.
fn home(item: u32, size: Size) -> Size {
  claim size == 0 or result < size

  mixed = (u64(item) ^ (u64(size) <<% 32)) *% 0x9e37_79b9_7f4a_7c15
  Int(((mixed ^ (mixed >> 32)) *% 0xd6e8_feb8_6659_fd93).mul_high(u64(size)))
}

fn following(at: Size, size: Size) -> Size {
  if at + 1 == size { 0 } else { at + 1 }
}

// Later items move back into the hole, so that no probe stops short of them.
fn remove_hashed(edit entries: [u32], item: u32) {
  proved require entries.count_of(gap) > 0 and item != gap
  claim terminates
  claim entries.size == old entries.size
  claim every other: u32 {
    entries.count_of(other)
      == (old entries).count_of(other) - Int(other == item) + Int(other == gap)
  }

  spec unused = first_gap(entries)
  var hole = home(item, entries.size)
  while entries[hole] != item {
    decreases distance(hole, unused, entries.size)

    if entries[hole] == gap { panic("only an item that's in a bag is removed") }
    hole = following(hole, entries.size)
  }

  var at = following(hole, entries.size)
  while entries[at] != gap {
    decreases distance(at, unused, entries.size)
    invariant hole < entries.size and hole != unused and entries[unused] == gap

    // Apart from the stale entry in the hole, the table has all that it had but the item.
    invariant every other: u32 {
      entries.count_of(other) - Int(other == entries[hole])
        == (old entries).count_of(other) - Int(other == item)
    }

    start = home(entries[at], entries.size)
    starts_after_hole = if hole < at { hole < start <= at } else { hole < start or start <= at }
    if not starts_after_hole {
      entries[hole] = entries[at]
      hole = at
    }

    at = following(at, entries.size)
  }

  entries[hole] = gap
}

fn Bags.resize(edit self, bag: BagId, class: Class) -> BagId {
  proved require @is_valid() and @holds(bag) and @count_of(bag) < max_count(class)
  claim @is_valid() and @only_changed(old self, bag, result) and result != empty_bag
  claim @class_of(result) == class and @count_of(result) == (old self).count_of(bag)
  claim every item: u32 { @copies(result, item) == (old self).copies(bag, item) }

  resized = @allocate(class)
  spec start = self
  spec items = entries_of(@block(bag))
  prove is_filled(@block(resized))
    and is_filled(@block(bag))
    and items.size == capacity(@class(bag))
  for at in 0..capacity(@class(bag)) {
    invariant @is_laid_out() and @is_chained() and @held == start.held
    invariant @class_of(bag) == start.class_of(bag) and @class_of(resized) == class
    invariant every other: BagId {
      if @holds(other) and other != bag and other != resized { @block(other) == start.block(other) }
    }

    invariant every i in 0..items.size {
      entries_of(@block(bag))[i] == if i < at { gap } else { items[i] }
    }

    invariant is_filled(@block(resized)) and @count_of(resized) == at - items[..at].count_of(gap)
    invariant every item: u32 {
      item == gap or @copies(resized, item) == items[..at].count_of(item)
    }

    spec before = self
    item = replace(edit @words[start_of(bag) + header_size + at], gap)
    proof write_stays_inside(before, self, bag)
    prove item == items[at] and items[..at + 1] == items[..at] + [item]
    prove @block(resized) == before.block(resized)
      and @count_of(resized) == before.count_of(resized)
    prove entries_of(@block(bag)) == entries_of(before.block(bag)).with_item_at(at, gap)
    prove at - items[..at].count_of(gap) <= items.size - items.count_of(gap)
    if item != gap { @put(resized, item) }
  }

  prove items[..items.size] == items and is_blank(@block(bag))
  @release(bag)
  resized
}

fn Bags.allocate(edit self, class: Class) -> BagId {
  proved require @is_valid()
  claim @is_valid() and @only_changed(old self, empty_bag, result) and result != empty_bag
  claim @class_of(result) == class and @count_of(result) == 0 and is_blank(@block(result))
  claim every item: u32 { @copies(result, item) == 0 }

  var bag = @vacant[class]
  if bag == empty_bag {
    bag = BagId(@words.size / unit_size)
    @words.grow_by(unit_size << class, gap)
    @words[start_of(bag) + 1] = u32(class)
  } else {
    @vacant[class] = BagId(replace(edit @words[start_of(bag)], 0))
    @prefetch(@vacant[class])
  }

  @held = proof_only(@held + [bag])
  @spare = proof_only(@spare.filter(other => other != bag))

  prove @is_laid_out()
  prove every other: BagId {
    if (old self).is_block(other) and other != bag { @block(other) == (old self).block(other) }
  }

  prove every other: BagId {
    if @spare.has(other) { @next_spare(other) == (old self).next_spare(other) }
  }

  prove @is_chained()
  prove is_blank(@block(bag))
  prove is_filled(@block(bag))
  bag
}

// The block's entries have to be unused.
fn Bags.release(edit self, bag: BagId) {
  proved require @is_laid_out() and @is_chained() and @holds(bag) and is_blank(@block(bag))
  claim @is_laid_out() and @is_chained() and @only_changed(old self, bag, empty_bag)

  class = @class(bag)
  @words[start_of(bag)] = u32(replace(edit @vacant[class], bag))
  @held = proof_only(@held.filter(other => other != bag))
  @spare = proof_only(@spare + [bag])
  prove every other: BagId {
    if @is_block(other) { @class_of(other) == (old self).class_of(other) }
  }

  prove every other: BagId {
    if @is_block(other) and other != bag { @block(other) == (old self).block(other) }
  }

  prove every other: BagId {
    if (old self).spare.has(other) { @next_spare(other) == (old self).next_spare(other) }
  }
}
