// How slots are stored, and why no two objects share one.

part of graph

spec data Shape { width: Width, targets: [ObjectId; max_narrow_slots], supporting: u8 }

spec data Slots { shapes: List<Shape>, wide: List<WideSlot>, vacant: List<List<u32>> }

spec fn shape_of(object: Object) -> Shape {
  Shape { width: object.width, targets: object.targets, supporting: object.supporting }
}

spec fn Graph.slots(self) -> Slots {
  Slots {
    shapes: @cells.map(cell => shape_of(object_in(cell))),
    wide: @wide_slots,
    vacant: @vacant_blocks,
  }
}

internal spec fn has_bit(bits: u8, slot: Int) -> Bool { 0 <= slot < 8 and (bits >> slot) & 1 == 1 }

spec fn Shape.first(self) -> Int { Int(@targets[0]) }

spec fn Shape.slot_count(self) -> Int {
  if @width is :narrow(count) { count } else { Int(@targets[1]) }
}

spec fn Shape.end(self) -> Int { @first() + block_size(class_for(@slot_count())) }

spec fn class_for(slot_count: Int) -> Int {
  opaque
  u64.of(slot_count - 1).map(last => Int(last.bit_width())) else 0
}

spec fn block_size(class: Int) -> Int {
  opaque

  claim result >= 1

  if class >= 0 { 1 << class } else { 1 }
}

spec fn Slots.link(self, at: Int, slot: Int) -> Link {
  require 0 <= at < @shapes.size

  shape = @shapes[at]
  if shape.width is :wide {
    position = shape.first() + slot
    held = @wide.get(position) else WideSlot { owner: nobody }
    referrer = Referrer(u32.of(0xffff_ffff - position) else 0)
    return Link { referrer, target: held.target, is_supporting: held.is_supporting }
  }

  Link {
    referrer: Referrer(u32(id_at(at))),
    target: shape.targets.get(slot) else nobody,
    is_supporting: has_bit(shape.supporting, slot),
  }
}

spec fn Slots.row(self, at: Int) -> [Link] {
  opaque

  require 0 <= at < @shapes.size
  claim result.size == @shapes[at].slot_count()
  claim every slot in 0..result.size { result[slot] == @link(at, slot) }

  range_list(0, @shapes[at].slot_count()).map(slot => @link(at, slot))
}

spec fn Slots.links(self) -> Links {
  opaque

  claim result.rows.size == @shapes.size and result.wide_owners.size == @wide.size
  claim every at in 0..@shapes.size { result.rows[at] == @row(at) }
  claim every at in 0..@wide.size { result.wide_owners[at] == @wide[at].owner }

  Links {
    rows: range_list(0, @shapes.size).map(at => @row(at)),
    wide_owners: @wide.map(slot => slot.owner),
  }
}

spec fn Slots.is_valid(self) -> Bool {
  opaque

  claim if result { @shapes.size + @wide.size <= 1 << 32 }

  @shapes.size + @wide.size <= 1 << 32
    and (every at in 0..@shapes.size { @fits(at) })
    and @has_separate_blocks()
    and @has_separate_vacant_blocks()
}

spec fn Slots.fits(self, at: Int) -> Bool {
  require 0 <= at < @shapes.size

  shape = @shapes[at]
  if shape.width is :narrow(count) {
    return every slot in Int(count)..8 {
      not has_bit(shape.supporting, slot) and (shape.targets.get(slot) else nobody) == nobody
    }
  }

  shape.slot_count() > max_narrow_slots
    and shape.first() + shape.slot_count() <= shape.end() <= @wide.size
    and every position in shape.first()..shape.first() + shape.slot_count() {
      Int(@wide[position].owner) == at
    }
}

spec fn Slots.has_separate_blocks(self) -> Bool {
  every at in 0..@shapes.size {
    every other in 0..@shapes.size {
      (one, two) = (@shapes[at], @shapes[other])
      if at != other and one.width is :wide and two.width is :wide {
        one.end() <= two.first() or two.end() <= one.first()
      }
    }
  }
}

// No object's block overlaps this range.
spec fn Slots.is_unused(self, first: Int, end: Int) -> Bool {
  every at in 0..@shapes.size {
    shape = @shapes[at]
    if shape.width is :wide { shape.end() <= first or end <= shape.first() }
  }
}

spec fn Slots.has_separate_vacant_blocks(self) -> Bool {
  every class in 0..@vacant.size {
    every at in 0..@vacant[class].size {
      first = Int(@vacant[class][at])
      end = first + block_size(class)
      end <= @wide.size and @is_unused(first, end) and every other_class in 0..@vacant.size {
        every other in 0..@vacant[other_class].size {
          start = Int(@vacant[other_class][other])
          (other_class == class and other == at)
            or end <= start
            or start + block_size(other_class) <= first
        }
      }
    }
  }
}

// Each link's referrer leads back to its owner.
internal spec fn Links.is_valid(self) -> Bool {
  @rows.size + @wide_owners.size <= 1 << 32
    and @rows.size > 0
    and @of(nobody).is_empty()
    and every id: ObjectId {
      every slot in 0..@of(id).size { @owner(@of(id)[slot].referrer) == id }
    }
}

internal spec fn Links.with_link(
  self,
  owner: ObjectId,
  slot: Int,
  target: ObjectId,
  is_supporting: Bool,
) -> Links {
  row = @of(owner)
  if not 0 <= slot < row.size { return self }
  @with_row(owner, row.with_item_at(slot, Link { ..row[slot], target, is_supporting }))
}

proof fn Slots.wrote_wide(
  self,
  earlier: Slots,
  owner: ObjectId,
  slot: Int,
  target: ObjectId,
  is_supporting: Bool,
) {
  require earlier.is_valid(), Int(owner) < earlier.shapes.size

  spec shape = earlier.shapes[Int(owner)]

  require shape.width is :wide,
    0 <= slot < shape.slot_count(),
    shape.first() + slot < earlier.wide.size
  require @shapes == earlier.shapes, @vacant == earlier.vacant
  require @wide
    == earlier.wide.with_item_at(shape.first() + slot, WideSlot { owner, target, is_supporting })

  claim @is_valid() and @links() == earlier.links().with_link(owner, slot, target, is_supporting)

  prove earlier.fits(Int(owner))
  prove every at in 0..@shapes.size { at == Int(owner) or @row(at) == earlier.row(at) }
}

proof fn Slots.wrote_narrow(
  self,
  earlier: Slots,
  owner: ObjectId,
  slot: Int,
  target: ObjectId,
  is_supporting: Bool,
) {
  require earlier.is_valid(), Int(owner) < earlier.shapes.size == @shapes.size

  spec (was, shape) = (earlier.shapes[Int(owner)], @shapes[Int(owner)])

  require was.width is not :wide, 0 <= slot < was.slot_count(), shape.width == was.width
  require @shapes == with_at(earlier.shapes, owner, shape),
    @vacant == earlier.vacant,
    @wide == earlier.wide
  require every at in 0..max_narrow_slots {
    shape.targets[at] == if at == slot { target } else { was.targets[at] }
  }

  require every at in 0..8 {
    has_bit(shape.supporting, at)
      == if at == slot { is_supporting } else { has_bit(was.supporting, at) }
  }

  claim @is_valid() and @links() == earlier.links().with_link(owner, slot, target, is_supporting)
}

proof fn Slots.has_valid_links(self) {
  require @is_valid(), @shapes.size > 0, @shapes[0].slot_count() == 0
  claim @links().is_valid()
}

spec fn Slots.has_block(self, class: Int) -> Bool {
  0 <= class < @vacant.size and not @vacant[class].is_empty()
}
