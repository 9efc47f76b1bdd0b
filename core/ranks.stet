// Makes room among the ranks.
//
// Lowering an object's rank never upsets its children, and an object that a root supports has no
// parent to upset. So room can always be made by lowering a chain of ancestors.

part of forest

// Ranks drift without end, as in a queue that's always added to at the back. One repair moves a
// rank by at most two spacings for each object, which is 2^57, so starting afresh once a rank has
// passed this limit keeps every rank, and every difference between two, inside an Int.
const rank_limit = 1 << 60

// Lowers `bottom` and as many of its ancestors as it takes to fit `reserved` more generations
// between it and `ceiling`. Returns the gap to leave between those generations. If more than `fuel`
// objects would have to move, it changes no rank and returns none.
//
// The more objects are involved, the wider the gaps that it insists on, as in Dietz and Sleator's
// order maintenance. So a long climb leaves room for many edits, and seldom has to be repeated.
fn Forest.make_room(edit self, bottom: ObjectId, ceiling: Int, reserved: Int, fuel: Int) -> Int? {
  var count = 0, id = bottom, gap = @spacing
  while id != nobody {
    room = ceiling - @graph.object(id).rank
    gaps = count + reserved + 1
    if room >= gaps * min(gaps, @spacing) {
      gap = room / gaps
      break
    }

    if count >= fuel { return none }
    @work.steps += 1
    count += 1
    id = @parent(id)
  }

  @work.steps += count
  id = bottom
  for height in 1..=count {
    @set_rank(id, ceiling - (reserved + height) * gap)
    id = @parent(id)
  }

  gap
}

fn Forest.set_rank(edit self, id: ObjectId, rank: Int) {
  spec view = (old self).view()
  proved require @graph.is_valid()
  claim view.has(id) and rank < loose_rank
  claim @graph.became(old @graph, View { ..view, ranks: with_at(view.ranks, id, rank) })

  @graph.set_rank(id, rank)
  @top_rank = max(@top_rank, rank)
  if not -rank_limit <= rank <= rank_limit { @needs_renumbering = true }
}

// Ranks every object by its depth. The forest keeps its shape.
fn Forest.renumber(edit self) {
  @top_rank = 0
  for at in 0..@graph.cells.size {
    id = ObjectId(at)
    if @graph.ids.is_live(id) and @parent(id) == nobody {
      @set_rank(id, 0)
      @queue.push(id)
    }
  }

  while @queue.pop() is some(id) {
    (rank, slot_count) = (@graph.object(id).rank, @graph.object(id).slot_count())
    @work.steps += 1 + slot_count
    for slot in 0..slot_count {
      link = @graph.link(id, slot)
      if link.is_supporting {
        @set_rank(link.target, rank + @spacing)
        @queue.push(link.target)
      }
    }
  }

  @needs_renumbering = false
}
