// Why freeing an object leaves no link to it, and leaves none of its own links listed.

part of view

// No object has appeared or changed its age, and none that had a root has gone.
internal spec fn View.keeps_roots(self, earlier: View) -> Bool {
  every id: ObjectId {
    @root_count(id) == earlier.root_count(id)
      and (not @has(id) or (earlier.has(id) and @ids.has_young(id) == earlier.ids.has_young(id)))
  }
}

// The spare links in an object's first `count` slots are no longer listed.
internal spec fn View.has_withdrawn(self, start: View, owner: ObjectId, count: Int) -> Bool {
  opaque

  claim if self == start and count == 0 { result }

  0 <= count <= start.links.of(owner).size
    and (every departure in @departures {
      start.departures.has(departure)
        or (start.ids.young_count == 0
          and start.links.copies(departure.referrer, departure.target, false) > 0
          and departure.target != nobody)
    })
    and every id: ObjectId {
      every referrer: Referrer {
        withdrawn = start.links.of(owner)[..count]
          .count_of(Link { referrer, target: id, is_supporting: false })
        not start.has(id)
          or @listed(id, referrer)
            == start.listed(id, referrer) - if start.tells(owner, id) { withdrawn } else { 0 }
      }
    }
}

// Whether the link in a slot is one that its target lists.
internal spec fn View.is_listed(self, owner: ObjectId, link: Link) -> Bool {
  not link.is_supporting and @has(link.target) and @tells(owner, link.target)
}

internal proof fn View.may_withdraw(self, start: View, owner: ObjectId, slot: Int) {
  require start.is_valid(),
    start.lists_links(),
    @has_withdrawn(start, owner, slot),
    slot < start.links.of(owner).size

  spec link = start.links.of(owner)[slot]
  claim if start.is_listed(owner, link) { @listed(link.target, link.referrer) > 0 }

  prove start.links.of(owner)[..slot].count_of(link) < start.links.of(owner).count_of(link)
}

internal proof fn View.withdrew(self, before: View, start: View, owner: ObjectId, slot: Int) {
  require start.is_valid(),
    before.has_withdrawn(start, owner, slot),
    slot < start.links.of(owner).size

  spec link = start.links.of(owner)[slot]

  require every id: ObjectId {
    every referrer: Referrer {
      is_withdrawn =
        start.is_listed(owner, link) and id == link.target and referrer == link.referrer
      not start.has(id) or @listed(id, referrer) == before.listed(id, referrer) - Int(is_withdrawn)
    }
  }

  require every departure in @departures {
    before.departures.has(departure)
      or (start.ids.young_count == 0
        and link
          == Link { referrer: departure.referrer, target: departure.target, is_supporting: false }
        and link.target != nobody)
  }

  claim @has_withdrawn(start, owner, slot + 1)
}

// An object and its links are gone, and nothing else has changed.
internal spec fn View.has_forgotten(self, start: View, gone: ObjectId) -> Bool {
  @lists_links()
    and @keeps_ages_apart()
    and @ids.only_changed(start.ids, gone)
    and start.has(gone)
    and not @has(gone)
    and @ranks.size == start.ranks.size
    and @links.wide_owners == start.links.wide_owners
    and (start.ids.young_count > 0 or @ids.young_count == 0)
    and (every departure in @departures {
      start.departures.has(departure)
        or (start.ids.young_count == 0
          and start.links.copies(departure.referrer, departure.target, false) > 0
          and departure.target != nobody)
    })
    and every id: ObjectId {
      if id != gone {
        @rank(id) == start.rank(id)
          and @support(id) == start.support(id)
          and @root_count(id) == start.root_count(id)
          and @links.of(id) == start.links.of(id)
      }
    }
}

internal proof fn View.loses_links(self, start: View, gone: ObjectId) {
  require @is_valid(), not @has(gone), @links.wide_owners == start.links.wide_owners
  require every id: ObjectId { id == gone or @links.of(id) == start.links.of(id) }
  claim every referrer: Referrer { @links.owner(referrer) == start.links.owner(referrer) }
  claim every id: ObjectId {
    every referrer: Referrer {
      every is_supporting: Bool {
        @links.copies(referrer, id, is_supporting)
          == if start.links.owner(referrer) == gone {
            0
          } else {
            start.links.copies(referrer, id, is_supporting)
          }
      }
    }
  }
}

internal proof fn View.forgot(self, withdrawn: View, start: View, gone: ObjectId) {
  require @is_valid(), start.is_valid(), start.lists_links(), start.keeps_ages_apart()
  require withdrawn
    == View { ..start, listings: withdrawn.listings, departures: withdrawn.departures }
  require withdrawn.has_withdrawn(start, gone, start.links.of(gone).size)
  require @keeps_others(withdrawn, gone), start.has(gone), not @has(gone)
  require @ranks.size == start.ranks.size, @links.wide_owners == start.links.wide_owners
  claim @has_forgotten(start, gone)

  @loses_links(start, gone)
  row = start.links.of(gone)
  prove every id: ObjectId {
    every referrer: Referrer {
      start.links.owner(referrer) == gone
        or row.count_of(Link { referrer, target: id, is_supporting: false }) == 0
    }
  }

  prove @lists_links()
  prove @keeps_ages_apart()
}

proof fn View.stays_of_one_age(self, before: View, gone: ObjectId) {
  require before.is_of_one_age(), @has_forgotten(before, gone)
  require every id: ObjectId {
    if @is_cut_off(id) { before.is_cut_off(id) }
  }

  claim @is_of_one_age()
}

internal proof fn View.freed_orphan(self, orphaned: View, start: View, id: ObjectId) {
  require @is_valid(),
    start.is_valid(),
    start.is_forest(),
    start.is_of_one_age(),
    start.has_no_loose()
  require start.is_orphan(id),
    start.departures.is_empty(),
    every referrer: Referrer { start.listings.copies(id, referrer) == 0 }
  require orphaned == View { ..start, supports: orphaned.supports },
    orphaned.has_orphaned_children(start, id)
  require @has_forgotten(orphaned, id)
  claim @is_forest()
    and @is_of_one_age()
    and @has_no_loose()
    and @keeps_roots(start)
    and @has_orphaned_children(start, id)

  @loses_links(start, id)
  prove every referrer: Referrer { start.links.copies(referrer, id, false) == 0 }
  prove every referrer: Referrer { start.links.copies(referrer, id, true) == 0 }
  prove @has_no_loose() and @has_orphaned_children(start, id)

  @stays_of_one_age(orphaned, id)
  prove @has_live_targets()
  prove @flags_supports()
}

// The loose objects are being freed. Only they can link to each other, or to those that have gone.
internal spec fn View.is_clearing(self) -> Bool {
  @lists_links()
    and @keeps_ages_apart()
    and @flags_supports()
    and @is_ordered()
    and @has_no_orphans()
    and @is_of_one_age()
    and @has_attached_targets()
}

internal spec fn View.has_attached_targets(self) -> Bool {
  opaque
  every id: ObjectId {
    every referrer: Referrer {
      every is_supporting: Bool {
        if @links.copies(referrer, id, is_supporting) > 0
            and not @is_loose(@links.owner(referrer)) {
          (@has(id) and not @is_loose(id)) or (id == nobody and not is_supporting)
        }
      }
    }
  }
}

internal proof fn View.starts_clearing(self) {
  require @is_valid(), @is_forest(), every id: ObjectId { @is_sealed(id) }
  claim @has_attached_targets()
}

internal proof fn View.goes_on_clearing(self, before: View, id: ObjectId) {
  require @is_valid(),
    before.is_valid(),
    before.is_clearing(),
    before.is_loose(id),
    @has_forgotten(before, id)
  claim @is_clearing() and @keeps_roots(before)
  claim every other: ObjectId { @is_loose(other) == (before.is_loose(other) and other != id) }

  @loses_links(before, id)
  prove every other: ObjectId {
    @is_cut_off(other) == (before.is_cut_off(other) and other != id)
  }

  @stays_of_one_age(before, id)
  prove every other: ObjectId {
    @support(other) == before.support(other) and before.parent(other) != id
  }

  prove @flags_supports()
  prove @has_attached_targets()
}

internal proof fn View.finishes_clearing(self, before: View) {
  require before.is_clearing(), before.has_no_loose(), @lists_the_same(before)
  require self == View { ..before, listings: @listings, departures: @departures }
  require every departure in @departures {
    before.has(departure.target) and before.departures.has(departure)
  }

  claim @is_spanning()
}
