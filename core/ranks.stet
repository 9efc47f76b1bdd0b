// Makes room among the ranks.
//
// Lowering an object's rank never upsets its children, and an object that a root supports has no
// parent to upset. So room can always be made by lowering a chain of ancestors.

part of forest

// Ranks drift without end, as in a queue that's always added to at the back. One repair moves a
// rank by at most two spacings for each object, which is 2^57, so starting afresh once a rank has
// passed this limit keeps every rank, and every difference between two, inside an Int.
const rank_limit = 1 << 60

// Lowers `bottom` and as many of its ancestors as it takes to fit `reserved` more generations
// between it and `ceiling`. Returns the gap to leave between those generations. If more than `fuel`
// objects would have to move, it changes no rank and returns none.
//
// The more objects are involved, the wider the gaps that it insists on, as in Dietz and Sleator's
// order maintenance. So a long climb leaves room for many edits, and seldom has to be repeated.
fn Forest.make_room(edit self, bottom: ObjectId, ceiling: Int, reserved: Int, fuel: Int) -> Int? {
  spec view = (old self).view()
  proved require @is_forest() and view.is_anchored(bottom) and reserved >= 0
  claim @graph.became(old @graph, View { ..view, ranks: @view().ranks }) and @view().is_forest()
  claim @view().lowers_only_anchored(view)
  claim if result is some(gap) {
    gap >= 1 and @view().rank(bottom) + (reserved + 1) * gap <= ceiling
  } else {
    identical(@graph, old @graph) and @work.steps >= old @work.steps
  }

  claim terminates

  var count = 0, id = bottom, gap: Int = @spacing
  spec var path: [ObjectId] = [bottom]
  while id != nobody {
    decreases max(fuel - count, 0)
    invariant 0 <= count and path.size == count + 1 and path[0] == bottom and path[count] == id
    invariant gap == @spacing and (id == nobody or view.is_anchored(id))
    invariant every at in 0..count {
      view.is_anchored(path[at])
        and view.parent(path[at]) == path[at + 1]
        and ceiling - view.rank(path[at]) < room_needed(at + reserved + 1, @spacing)
    }

    room = ceiling - @graph.object(id).rank
    gaps = count + reserved + 1
    if room >= gaps * min(gaps, @spacing) {
      gap = room / gaps
      prove gap >= min(gaps, @spacing) and gaps * gap <= room
      break
    }

    if count >= fuel { return none }
    @work.steps += 1
    count += 1
    id = @parent(id)
    spec path = path + [id]
  }

  prove path[count] == nobody or view.rank(path[count]) + (count + reserved + 1) * gap <= ceiling
  @work.steps += count
  id = bottom
  for done in 0..count {
    invariant id == path[done] and @graph.became(old @graph, View { ..view, ranks: @view().ranks })
    invariant @view().is_lowering(view, id, ceiling - (reserved + done) * gap)
    invariant done == 0 or @view().rank(bottom) + (reserved + 1) * gap <= ceiling

    rank = ceiling - (reserved + done + 1) * gap
    proof gives_room(done + reserved + 1, @spacing, gap)
    prove rank < view.rank(id) and rank + gap == ceiling - (reserved + done) * gap
    spec before = @view()
    @set_rank(id, rank)
    proof @view().lowered(before, view, id, rank + gap)
    id = @parent(id)
  }

  proof @view().finished_lowering(view, id, ceiling - (reserved + count) * gap)
  gap
}

fn Forest.set_rank(edit self, id: ObjectId, rank: Int) {
  spec view = (old self).view()
  proved require @graph.is_valid()
  claim view.has(id) and rank < loose_rank
  claim @graph.became(old @graph, View { ..view, ranks: with_at(view.ranks, id, rank) })

  @graph.set_rank(id, rank)
  @top_rank = max(@top_rank, rank)
  if not -rank_limit <= rank <= rank_limit { @needs_renumbering = true }
}

// Ranks every object by its depth. The forest keeps its shape.
fn Forest.renumber(edit self) {
  spec view = (old self).view()
  proved require @is_spanning() and @queue.is_empty()
  claim @graph.became(old @graph, View { ..view, ranks: @view().ranks }) and @is_spanning()
  claim @queue.is_empty()
  claim terminates

  @top_rank = 0
  spec var is_done: [Bool] = view.ranks.map(_ => false)
  for at in 0..@graph.cells.size {
    invariant @graph.became(old @graph, View { ..view, ranks: @view().ranks })
    invariant @view().is_renumbering(@queue, is_done, nobody, 0)
    invariant every id in @queue { Int(id) < at }

    id = ObjectId(at)
    if @graph.ids.is_live(id) and @parent(id) == nobody {
      spec before = @view()
      @set_rank(id, 0)
      prove view.support(id) == no_referrer and @queue.count_of(id) == 0 and not is_done[at]
      proof @view().numbered(before, @queue, is_done, nobody, 0, id)
      @queue.push(id)
    }
  }

  loop {
    decreases is_done.count_of(false)
    invariant @graph.became(old @graph, View { ..view, ranks: @view().ranks })
    invariant @view().is_renumbering(@queue, is_done, nobody, 0)

    spec waiting = @queue
    id = @queue.pop() else break
    proof @view().takes_next(waiting, is_done)
    spec is_done = with_at(is_done, id, true)
    (rank, slot_count) = (@graph.object(id).rank, @slot_count(id))
    @work.steps += 1 + slot_count
    proof view.finds_children(id)
    for slot in 0..slot_count {
      invariant @graph.became(old @graph, View { ..view, ranks: @view().ranks })
      invariant @view().is_renumbering(@queue, is_done, id, slot) and @view().rank(id) == rank

      link = @graph.link(id, slot)
      spec before = @view()
      if link.is_supporting {
        prove link.target != id
          and view.parent(link.target) == id
          and view.supporting_slot(link.target) == slot
        @set_rank(link.target, rank + @spacing)
        proof @view().numbered(before, @queue, is_done, id, slot, link.target)
        @queue.push(link.target)
      } else {
        proof before.skips_slot(@queue, is_done, id, slot)
      }
    }

    proof @view().finishes_slots(@queue, is_done, id, slot_count)
  }

  proof @view().reranked(view)
  @needs_renumbering = false
}
