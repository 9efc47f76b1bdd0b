// A plain picture of a graph, with a list for each thing that an object has. The graph's claims say
// how each call changes it, so that the forest's proofs needn't know how anything is packed.

part of graph

// What a user can see of the objects, apart from their roots. A vacant id has no value and no
// targets, and keeps its last generation.
pub spec data Contents<T: Owned> {
  values: List<T?>,
  generations: List<Generation>,
  targets: List<List<ObjectId>>,
  wide_slot_count: Int,
}

pub spec data View {
  ids: Registry,
  ranks: List<Int>,
  supports: List<Referrer>,
  roots: List<Int>,
  links: Links,
  listings: Listings,
  departures: List<Departure>,
}

pub spec data Links { rows: List<List<Link>>, wide_owners: List<ObjectId> }

pub spec fn View.has(self, id: ObjectId) -> Bool { @ids.has(id) }

pub spec fn View.rank(self, id: ObjectId) -> Int { @ranks.get(Int(id)) else 0 }

pub spec fn View.support(self, id: ObjectId) -> Referrer { @supports.get(Int(id)) else no_referrer }

pub spec fn View.root_count(self, id: ObjectId) -> Int { @roots.get(Int(id)) else 0 }

pub spec fn View.parent(self, id: ObjectId) -> ObjectId { @links.owner(@support(id)) }

// How many times an object lists a referrer, once all the waiting changes are made.
pub spec fn View.listed(self, id: ObjectId, referrer: Referrer) -> Int {
  @listings.copies(id, referrer) - @departures.count_of(Departure { target: id, referrer })
}

pub spec fn Links.of(self, id: ObjectId) -> [Link] { @rows.get(Int(id)) else [] }

pub spec fn Links.owner(self, referrer: Referrer) -> ObjectId {
  @wide_owners.get(0xffff_ffff - Int(referrer)) else ObjectId(u32(referrer))
}

// How many slots hold this link. A narrow object's slots all have the same referrer.
pub spec fn Links.copies(self, referrer: Referrer, target: ObjectId, is_supporting: Bool) -> Int {
  @of(@owner(referrer)).count_of(Link { referrer, target, is_supporting })
}

pub spec fn Links.with_row(self, id: ObjectId, row: [Link]) -> Links {
  Links { rows: with_at(@rows, id, row), wide_owners: @wide_owners }
}

pub spec fn with_at<Item: Exact>(items: [Item], id: ObjectId, item: Item) -> [Item] {
  if Int(id) < items.size { items.with_item_at(Int(id), item) } else { items }
}

pub spec fn id_at(index: Int) -> ObjectId { ObjectId(u32.of(index) else 0) }

// A vacant cell counts as an object with no slots, roots or referrers.
const no_object = Object { rank: 0, roots: 0, width: :narrow(0) }

spec fn object_in<T: Owned>(cell: Cell<T>) -> Object {
  if cell is :occupied(object, _) { object } else { no_object }
}

pub spec fn Graph.view(self) -> View {
  opaque

  claim result.ids == @ids and result.departures == @departures
  claim result.links == @slots().links() and result.listings == @listings()
  claim result.ranks.size == @cells.size
    and result.supports.size == @cells.size
    and result.roots.size == @cells.size
  claim every at in 0..@cells.size {
    object = object_in(@cells[at])
    result.ranks[at] == object.rank
      and result.supports[at] == object.support
      and result.roots[at] == object.roots
  }

  View {
    ids: @ids,
    ranks: @cells.map(cell => object_in(cell).rank),
    supports: @cells.map(cell => object_in(cell).support),
    roots: @cells.map(cell => Int(object_in(cell).roots)),
    links: @slots().links(),
    listings: @listings(),
    departures: @departures,
  }
}
