// A plain picture of a graph, with a list for each thing that an object has. The graph's claims say
// how each call changes it, so that the forest's proofs needn't know how anything is packed.
// Nothing here is compiled.

part proofs/shape, proofs/ranks, proofs/reattaching, proofs/orphans, proofs/freeing, proofs/edits

import ./forest { loose_rank }
import ./graph { Departure, Link, Links, Listings, Referrer, id_at, no_referrer, with_at }
import ./registry { ObjectId, Registry, nobody }

pub spec data View {
  ids: Registry,
  ranks: List<Int>,
  supports: List<Referrer>,
  roots: List<Int>,
  links: Links,
  listings: Listings,
  departures: List<Departure>,
}

internal spec fn View.has(self, id: ObjectId) -> Bool { @ids.has(id) }

internal spec fn View.rank(self, id: ObjectId) -> Int { @ranks.get(Int(id)) else 0 }

internal spec fn View.support(self, id: ObjectId) -> Referrer {
  @supports.get(Int(id)) else no_referrer
}

internal spec fn View.root_count(self, id: ObjectId) -> Int { @roots.get(Int(id)) else 0 }

internal spec fn View.parent(self, id: ObjectId) -> ObjectId { @links.owner(@support(id)) }

// How many times an object lists a referrer, once all the waiting changes are made.
internal spec fn View.listed(self, id: ObjectId, referrer: Referrer) -> Int {
  @listings.copies(id, referrer) - @departures.count_of(Departure { target: id, referrer })
}

internal spec fn View.lists_its_departures(self) -> Bool {
  every id: ObjectId {
    every referrer: Referrer {
      if @has(id) { @listed(id, referrer) >= 0 }
    }
  }
}

// What the forest may assume of a valid graph's view.
internal spec fn View.is_valid(self) -> Bool {
  size = @ids.id_count()
  @ids.is_valid()
    and @links.is_valid()
    and @ranks.size == size
    and @supports.size == size
    and @roots.size == size
    and @links.rows.size == size
    and (every id: ObjectId {
      if not @has(id) {
        @links.of(id).is_empty()
          and @rank(id) == 0
          and @support(id) == no_referrer
          and @root_count(id) == 0
      }
    })
    and (every id: ObjectId {
      0 <= @root_count(id) <= u8.max_value() and Int.min_value() <= @rank(id) <= Int.max_value()
    })
    and every id: ObjectId {
      every referrer: Referrer {
        if @has(id) { @listed(id, referrer) >= 0 }
      }
    }
}

internal spec fn View.lists_the_same(self, earlier: View) -> Bool {
  every id: ObjectId {
    every referrer: Referrer {
      if earlier.has(id) { @listed(id, referrer) == earlier.listed(id, referrer) }
    }
  }
}

// The objects other than this one are as they were.
internal spec fn View.keeps_others(self, earlier: View, changed: ObjectId) -> Bool {
  @ids.only_changed(earlier.ids, changed)
    and @departures == earlier.departures
    and @listings.keeps_others(earlier.listings, changed)
    and every id: ObjectId {
      if id != changed {
        @rank(id) == earlier.rank(id)
          and @support(id) == earlier.support(id)
          and @root_count(id) == earlier.root_count(id)
          and @links.of(id) == earlier.links.of(id)
      }
    }
}

// An id can only be reused once no departure names it.
internal spec fn View.has_live_departures(self) -> Bool {
  every departure in @departures { @has(departure.target) }
}

// The old objects are the same ones, and are as they were.
internal spec fn View.keeps_the_old(self, earlier: View) -> Bool {
  @departures == earlier.departures
    and @links.wide_owners == earlier.links.wide_owners
    and (every id: ObjectId {
      if earlier.ids.has_old(id) {
        @ids.has_old(id)
          and @rank(id) == earlier.rank(id)
          and @support(id) == earlier.support(id)
          and @root_count(id) == earlier.root_count(id)
          and @links.of(id) == earlier.links.of(id)
      } else {
        not @ids.has_old(id)
      }
    })
    and every id: ObjectId {
      every referrer: Referrer {
        if earlier.ids.has_old(id) {
          @listings.copies(id, referrer) == earlier.listings.copies(id, referrer)
        }
      }
    }
}
