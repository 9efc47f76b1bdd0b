// What holds of a forest between its calls, and partway through a repair.

part of forest

// Only the objects' ranks and supports, and the ways that their links are stored, have changed.
spec fn Forest.rearranged(self, earlier: Forest<T>) -> Bool {
  (view, was) = (@view(), earlier.view())
  @graph.is_valid()
    and identical(@graph.contents(), earlier.graph.contents())
    and view.ids == was.ids
    and view.roots == was.roots
    and view.departures == was.departures
    and view.links.wide_owners == was.links.wide_owners
}

spec fn Forest.view(self) -> View { @graph.view() }

spec fn Forest.is_forest(self) -> Bool { @graph.is_valid() and @view().is_forest() }

spec fn Forest.is_spanning(self) -> Bool { @graph.is_valid() and @view().is_spanning() }

// This holds between the steps of a search.
spec fn Forest.is_repairing(self) -> Bool {
  @is_forest()
    and @queue.is_empty()
    and @loose_count == @view().loose_count()
    and @view().is_of_one_age()
}

// Every loose object is among the loosened suspects, from a position on.
spec fn Forest.lists_loose(self, first: Int) -> Bool {
  0 <= first <= @loosened <= @suspects.size and every id: ObjectId {
    if @view().is_loose(id) {
      any at in first..@loosened { @suspects[at] == id }
    }
  }
}
