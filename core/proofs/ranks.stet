// Why the ranks are in order again after making room, and after renumbering.

part of view

internal spec fn room_needed(gaps: Int, spacing: Int) -> Int { gaps * min(gaps, spacing) }

internal proof fn gives_room(gaps: Int, spacing: Int, gap: Int) {
  require gaps >= 0, gap >= min(gaps, spacing)
  claim room_needed(gaps, spacing) <= gaps * gap
}

internal spec fn View.lowers_only_anchored(self, earlier: View) -> Bool {
  every id: ObjectId {
    @rank(id) == earlier.rank(id)
      or (@rank(id) < earlier.rank(id) < loose_rank and earlier.is_anchored(id))
  }
}

// Some of the objects beneath `next` have been lowered, but none of them to less than `least`.
internal spec fn View.is_lowering(self, start: View, next: ObjectId, least: Int) -> Bool {
  opaque
  @lowers_only_anchored(start)
    and (every id: ObjectId {
      next == nobody or @rank(id) == start.rank(id) or start.rank(id) > start.rank(next)
    })
    and every id: ObjectId {
      if start.support(id) != no_referrer {
        @rank(start.parent(id)) < @rank(id) or (start.parent(id) == next and @rank(id) >= least)
      }
    }
}

internal proof fn View.lowered(self, before: View, start: View, id: ObjectId, least: Int) {
  require start.is_valid(),
    start.is_ordered(),
    start.is_anchored(id),
    before.is_lowering(start, id, least)
  require @ranks == with_at(before.ranks, id, @rank(id)),
    @rank(id) < least,
    @rank(id) < start.rank(id)
  claim @is_lowering(start, start.parent(id), @rank(id))
  claim every other: ObjectId { @rank(other) <= before.rank(other) }
}

internal proof fn View.finished_lowering(self, start: View, top: ObjectId, least: Int) {
  require start.is_valid(), start.is_forest(), self == View { ..start, ranks: @ranks }
  require @is_lowering(start, top, least), top == nobody or start.rank(top) < least
  claim @is_forest() and @lowers_only_anchored(start)

  @reranked(start)
}

// Whether renumbering has yet to come to an object, as it goes through the slots of `current`.
internal spec fn View.awaits_number(self, id: ObjectId, current: ObjectId, slot: Int) -> Bool {
  current != nobody and @parent(id) == current and @supporting_slot(id) >= slot
}

// Only the children of waiting objects can be out of order, and no object waits twice.
internal spec fn View.is_renumbering(
  self,
  waiting: [ObjectId],
  is_done: [Bool],
  current: ObjectId,
  slot: Int,
) -> Bool {
  opaque
  is_done.size == @ranks.size
    and (current == nobody or is_done.get(Int(current)) == true)
    and (every id: ObjectId { @rank(id) < loose_rank })
    and (every id: ObjectId {
      if @support(id) != no_referrer {
        @rank(@parent(id)) < @rank(id)
          or waiting.count_of(@parent(id)) > 0
          or @awaits_number(id, current, slot)
      }
    })
    and every id: ObjectId {
      may_have_come = @support(id) == no_referrer
        or (is_done.get(Int(@parent(id))) == true and not @awaits_number(id, current, slot))
      waiting.count_of(id) + Int(is_done.get(Int(id)) == true) <= Int(@has(id) and may_have_come)
    }
}

internal proof fn View.numbered(
  self,
  before: View,
  waiting: [ObjectId],
  is_done: [Bool],
  current: ObjectId,
  slot: Int,
  id: ObjectId,
) {
  require before.is_renumbering(waiting, is_done, current, slot), @has(id), @rank(id) < loose_rank
  require self == View { ..before, ranks: with_at(before.ranks, id, @rank(id)) }
  require if current == nobody {
    @support(id) == no_referrer and waiting.count_of(id) == 0 and is_done.get(Int(id)) != true
  } else {
    @support(id) != no_referrer
      and @parent(id) == current
      and @supporting_slot(id) == slot
      and @rank(current) < @rank(id)
      and every other: ObjectId {
        if @parent(other) == current and @supporting_slot(other) == slot { other == id }
      }
  }

  claim @is_renumbering(
    waiting + [id],
    is_done,
    current,
    if current == nobody { slot } else { slot + 1 },
  )
}

internal proof fn View.takes_next(self, waiting: [ObjectId], is_done: [Bool]) {
  require @is_valid(), @is_renumbering(waiting, is_done, nobody, 0), waiting.size > 0

  spec next = waiting[waiting.size - 1]
  claim @has(next) and is_done.get(Int(next)) == false
  claim @is_renumbering(waiting[..waiting.size - 1], with_at(is_done, next, true), next, 0)
}

internal proof fn View.skips_slot(
  self,
  waiting: [ObjectId],
  is_done: [Bool],
  current: ObjectId,
  slot: Int,
) {
  require @is_renumbering(waiting, is_done, current, slot)
  require every id: ObjectId {
    if @parent(id) == current { @supporting_slot(id) != slot }
  }

  claim @is_renumbering(waiting, is_done, current, slot + 1)
}

internal proof fn View.finishes_slots(
  self,
  waiting: [ObjectId],
  is_done: [Bool],
  current: ObjectId,
  slot: Int,
) {
  require @is_renumbering(waiting, is_done, current, slot)
  require every id: ObjectId {
    if @parent(id) == current { @supporting_slot(id) < slot }
  }

  claim @is_renumbering(waiting, is_done, nobody, 0)
}
