// What holds of a forest between its calls, and partway through a repair.

part of forest

// Only the objects' ranks and supports, and the ways that their links are stored, have changed.
spec fn Forest.rearranged(self, earlier: Forest<T>) -> Bool {
  (view, was) = (@view(), earlier.view())
  @graph.is_valid()
    and identical(@graph.contents(), earlier.graph.contents())
    and view.ids == was.ids
    and view.roots == was.roots
    and view.departures == was.departures
    and view.links.wide_owners == was.links.wide_owners
}

spec fn Forest.view(self) -> View { @graph.view() }

spec fn Forest.is_forest(self) -> Bool { @graph.is_valid() and @view().is_forest() }

spec fn Forest.is_spanning(self) -> Bool { @graph.is_valid() and @view().is_spanning() }

// This holds between the steps of a search.
spec fn Forest.is_repairing(self) -> Bool {
  @is_forest()
    and @queue.is_empty()
    and @loose_count == @view().loose_count()
    and @view().is_of_one_age()
}

// Every loose object is among the loosened suspects, from a position on.
spec fn Forest.lists_loose(self, first: Int) -> Bool {
  0 <= first <= @loosened <= @suspects.size and every id: ObjectId {
    if @view().is_loose(id) {
      any at in first..@loosened { @suspects[at] == id }
    }
  }
}

spec fn Forest.orphans(self) -> [ObjectId] {
  if @first_orphan <= @suspects.size { @suspects[@first_orphan..] } else { [] }
}

spec fn Forest.is_searching(self) -> Bool {
  @is_repairing()
    and @loosened <= @first_orphan <= @suspects.size
    and @lists_loose(0)
    and @view().tracks_orphans(@orphans())
}

spec fn Forest.has_same_search(self, earlier: Forest<T>) -> Bool {
  @suspects == earlier.suspects
    and @queue == earlier.queue
    and @loosened == earlier.loosened
    and @first_orphan == earlier.first_orphan
    and @loose_count == earlier.loose_count
}

proof fn Forest.kept_standing(self, earlier: Forest<T>) {
  require earlier.is_searching(), @is_forest(), @rearranged(earlier), @has_same_search(earlier)
  require @view().keeps_standing(earlier.view(), nobody)
  claim @is_searching() and @view().keeps_anchors(earlier.view())

  @view().counts_the_same_loose(earlier.view())
  @view().all_stay_anchored(earlier.view())
  @view().goes_on_tracking(earlier.view(), @orphans())
}

proof fn Forest.made_room(self, earlier: Forest<T>) {
  spec was = earlier.view()

  require earlier.is_searching(), @is_forest(), @has_same_search(earlier)
  require @graph.became(earlier.graph, View { ..was, ranks: @view().ranks }),
    @view().lowers_only_anchored(was)

  claim @is_searching() and @rearranged(earlier) and @view().keeps_anchors(was)
  claim every id: ObjectId { @view().is_loose(id) == was.is_loose(id) }
  claim every id: ObjectId {
    if was.is_cut_off(id) { @view().rank(id) == was.rank(id) }
  }

  claim every id: ObjectId {
    if was.is_anchored(id) { not was.is_loose(id) }
  }

  @kept_standing(earlier)
}
