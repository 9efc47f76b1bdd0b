// What the bags' claims mean, and how the blocks share the list of words.

part of bags

internal spec fn Bags.holds(self, bag: BagId) -> Bool { @held.has(bag) }

// How many times an item is in a bag.
internal spec fn Bags.copies(self, bag: BagId, item: u32) -> Int {
  claim result >= 0

  if bag == empty_bag or item == gap { 0 } else { entries_of(@block(bag)).count_of(item) }
}

// An index at which `entry` finds an item, if the bag has it.
internal spec fn Bags.index_of(self, bag: BagId, item: u32) -> Int {
  entries = entries_of(@block(bag))
  at = entries.find_where(entry => entry == item) else 0
  start = if @class_of(bag) < first_hashed_class { 0 } else { @reading_start(bag) }
  if at >= start { at - start } else { at - start + entries.size }
}

spec fn Bags.reading_start(self, bag: BagId) -> Int {
  home(@word(Int(bag) * unit_size), Size.of(entries_of(@block(bag)).size) else 0)
}

// Holds between calls.
internal spec fn Bags.is_valid(self) -> Bool {
  opaque
  @is_laid_out() and @is_chained() and every bag: BagId {
    if @holds(bag) { is_filled(@block(bag)) }
  }
}

// The only bag that has changed is `before`, which is now called `after`. Either may be empty.
internal spec fn Bags.only_changed(self, earlier: Bags, before: BagId, after: BagId) -> Bool {
  not @holds(empty_bag)
    and (after == empty_bag or (@holds(after) and (after == before or not earlier.holds(after))))
    and every bag: BagId {
      if bag != after { @holds(bag) == (bag != before and earlier.holds(bag)) }
    }
    and every bag: BagId {
      if bag != before and earlier.holds(bag) { @block(bag) == earlier.block(bag) }
    }
}

spec fn Bags.word(self, at: Int) -> u32 { @words.get(at) else 0 }

spec fn Bags.count_of(self, bag: BagId) -> Int { @word(Int(bag) * unit_size) }

spec fn Bags.class_of(self, bag: BagId) -> Int { @word(Int(bag) * unit_size + 1) }

spec fn block_size(class: Int) -> Int {
  opaque

  claim result >= unit_size and result % unit_size == 0

  if 0 <= class < 32 { unit_size << class } else { unit_size }
}

spec fn Bags.end_of(self, bag: BagId) -> Int { Int(bag) * unit_size + block_size(@class_of(bag)) }

spec fn Bags.block(self, bag: BagId) -> [u32] {
  if @end_of(bag) <= @words.size { @words[Int(bag) * unit_size..@end_of(bag)] } else { [] }
}

spec fn entries_of(block: [u32]) -> [u32] {
  if block.size >= header_size { block[header_size..] } else { [] }
}

spec fn Bags.is_block(self, bag: BagId) -> Bool { @held.has(bag) or @spare.has(bag) }

// The blocks are inside the list, and don't overlap.
spec fn Bags.is_laid_out(self) -> Bool {
  @words.size >= unit_size
    and @words.size % unit_size == 0
    and @word(0) == 0
    and @word(1) == 0
    and every bag: BagId {
      if @is_block(bag) {
        bag != empty_bag and @class_of(bag) < 32 and @end_of(bag) <= @words.size
      }
    }
    and every bag: BagId {
      every later: BagId {
        if @is_block(bag) and @is_block(later) and Int(bag) < Int(later) {
          @end_of(bag) <= Int(later) * unit_size
        }
      }
    }
}

spec fn Bags.next_spare(self, bag: BagId) -> BagId { BagId(@word(Int(bag) * unit_size)) }

spec fn Bags.is_spare_or_none(self, bag: BagId, class: Int) -> Bool {
  bag == empty_bag or (@spare.has(bag) and @class_of(bag) == class)
}

// The chains have only blank blocks that no bag holds, and nothing leads to one of them twice.
spec fn Bags.is_chained(self) -> Bool {
  (every class in 0..32 { @is_spare_or_none(@vacant[class], class) })
    and every bag: BagId {
      if @spare.has(bag) {
        not @holds(bag)
          and is_blank(@block(bag))
          and @is_spare_or_none(@next_spare(bag), @class_of(bag))
          and (@next_spare(bag) == empty_bag or @vacant.get(@class_of(bag)) != @next_spare(bag))
      }
    }
    and every bag: BagId {
      every other: BagId {
        if @spare.has(bag) and @spare.has(other) and bag != other {
          @next_spare(bag) != @next_spare(other) or @next_spare(bag) == empty_bag
        }
      }
    }
}

spec fn is_blank(block: [u32]) -> Bool {
  every at in header_size..block.size { block[at] == gap }
}

// A bag's count is right, and a small bag's items are at the front.
spec fn is_filled(block: [u32]) -> Bool {
  entries = entries_of(block)
  block.size >= unit_size
    and block[0] == entries.size - entries.count_of(gap)
    and if block[1] < first_hashed_class {
      every at in 0..entries.size { (entries[at] != gap) == (at < block[0]) }
    } else {
      block[0] <= entries.size * 5 / 8
    }
}

// Nothing has changed but a held block's count and entries.
spec fn Bags.only_wrote_in(self, earlier: Bags, bag: BagId) -> Bool {
  @held == earlier.held
    and @spare == earlier.spare
    and @vacant == earlier.vacant
    and @words.size == earlier.words.size
    and @class_of(bag) == earlier.class_of(bag)
    and every at in 0..@words.size {
      if not Int(bag) * unit_size <= at < earlier.end_of(bag) { @words[at] == earlier.words[at] }
    }
}

proof fn write_stays_inside(before: Bags, after: Bags, bag: BagId) {
  require before.is_laid_out(), before.is_chained(), before.holds(bag)
  require after.only_wrote_in(before, bag)
  claim after.is_laid_out() and after.is_chained() and after.only_changed(before, bag, bag)
}

// A probe ends, since each step brings it closer to an unused entry.
spec fn distance(from: Int, to: Int, size: Int) -> Int {
  if from <= to { to - from } else { to + size - from }
}

spec fn first_gap(entries: [u32]) -> Int {
  claim if entries.count_of(gap) > 0 { 0 <= result < entries.size and entries[result] == gap }

  entries.find_where(entry => entry == gap) else 0
}
