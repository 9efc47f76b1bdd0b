// Reads a graph's cells as plain lists.

part of graph

// What a user can see of the objects, apart from their roots. A vacant id has no value and no
// targets, and keeps its last generation.
pub spec data Contents<T: Owned> {
  values: List<T?>,
  generations: List<Generation>,
  targets: List<List<ObjectId>>,
  wide_slot_count: Int,
}

pub spec data Links { rows: List<List<Link>>, wide_owners: List<ObjectId> }

internal spec fn Links.of(self, id: ObjectId) -> [Link] { @rows.get(Int(id)) else [] }

internal spec fn Links.owner(self, referrer: Referrer) -> ObjectId {
  @wide_owners.get(0xffff_ffff - Int(referrer)) else ObjectId(u32(referrer))
}

// How many slots hold this link. A narrow object's slots all have the same referrer.
internal spec fn Links.copies(
  self,
  referrer: Referrer,
  target: ObjectId,
  is_supporting: Bool,
) -> Int {
  @of(@owner(referrer)).count_of(Link { referrer, target, is_supporting })
}

internal spec fn Links.with_row(self, id: ObjectId, row: [Link]) -> Links {
  Links { rows: with_at(@rows, id, row), wide_owners: @wide_owners }
}

internal spec fn with_at<Item: Exact>(items: [Item], id: ObjectId, item: Item) -> [Item] {
  if Int(id) < items.size { items.with_item_at(Int(id), item) } else { items }
}

internal spec fn id_at(index: Int) -> ObjectId { ObjectId(u32.of(index) else 0) }

// A vacant cell counts as an object with no slots, roots or referrers.
const no_object = Object { rank: 0, roots: 0, width: :narrow(0) }

spec fn object_in<T: Owned>(cell: Cell<T>) -> Object {
  if cell is :occupied(object, _) { object } else { no_object }
}

internal spec fn Graph.view(self) -> View {
  opaque

  claim result.ids == @ids and result.departures == @departures
  claim result.links == @slots().links() and result.listings == @listings()
  claim result.ranks.size == @cells.size
    and result.supports.size == @cells.size
    and result.roots.size == @cells.size
  claim every at in 0..@cells.size {
    object = object_in(@cells[at])
    result.ranks[at] == object.rank
      and result.supports[at] == object.support
      and result.roots[at] == object.roots
  }

  View {
    ids: @ids,
    ranks: @cells.map(cell => object_in(cell).rank),
    supports: @cells.map(cell => object_in(cell).support),
    roots: @cells.map(cell => Int(object_in(cell).roots)),
    links: @slots().links(),
    listings: @listings(),
    departures: @departures,
  }
}
