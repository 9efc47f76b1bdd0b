// An ordered heap's rules, in terms of its objects' links, marks and ages, and not of its ledger.
// This file is only here for its proofs. `unroot`, `link`, `unlink` and `clear` each claim `made`.

part proofs/lateness, proofs/paths

import ./heap as heaps { Edit, Handle }
import ./ledger { Group, Trail }
import ./ordered { OrderedHeap }
import ./stages as staging { Stage }

type IntHeap = OrderedHeap<Int>
type Object = Handle<Int>

// One call, and what it returned.
pub spec data Freeing {
  before: IntHeap,
  after: IntHeap,
  change: Edit<Int>,
  groups: List<Group<Int>>,
}

spec fn Freeing.happened(self) -> Bool { @after.made(@before, @change, @groups) }

spec fn Freeing.freed(self, object: Object) -> Bool {
  @before.has(object) and not @after.has(object)
}

spec fn Freeing.gave(self, object: Object, turn: Int) -> Bool {
  0 <= turn < @groups.size and any member in @groups[turn] { member.handle == object }
}

spec fn Freeing.linked(self, owner: Object, target: Object) -> Bool {
  any slot in 0..@before.slots_of(owner) { @before.links_to(owner, slot, target) }
}

spec fn Freeing.group_linked(self, from: Int, to: Int) -> Bool {
  0 <= from < @groups.size and 0 <= to < @groups.size and any owner in @groups[from] {
    any target in @groups[to] { @linked(owner.handle, target.handle) }
  }
}

// No survivor leads to a freed object, so a path between two of them has only freed ones.
spec fn Freeing.is_path(self, path: [Object], from: Object, to: Object) -> Bool {
  path.first() == from
    and path.last() == to
    and (every object in path { @freed(object) })
    and every at in 1..path.size { @linked(path[at - 1], path[at]) }
}

spec fn Freeing.led(self, from: Object, to: Object) -> Bool {
  any trail: Trail<Int> { @is_path(trail.objects, from, to) }
}

spec fn Freeing.was_newer(self, a: Object, b: Object) -> Bool { @before.is_newer(a, b) }

spec fn Freeing.was_late(self, object: Object) -> Bool { @before.mark_of(object) }

spec fn Freeing.led_to_unmarked(self, from: Object) -> Bool {
  any to: Object { @led(from, to) and not @was_late(to) }
}

spec fn Freeing.late_led_to(self, to: Object) -> Bool {
  any from: Object { @led(from, to) and @was_late(from) }
}

pub proof fn has_says_whether_get_finds(heap: IntHeap, object: Object) {
  claim heap.has(object) == (heap.get(object) is not none)

  heap.finds()
}

pub proof fn just_the_freed_objects_come_back(call: Freeing, object: Object) {
  require call.happened()
  claim call.freed(object) == any turn in 0..call.groups.size { call.gave(object, turn) }

  call.before.finds()
  call.after.finds()
}

pub proof fn each_comes_back_once_with_its_value(call: Freeing, turn: Int, at: Int) {
  require call.happened(), 0 <= turn < call.groups.size, 0 <= at < call.groups[turn].size

  spec member = call.groups[turn][at]
  claim call.before.get(member.handle) == member.value
  claim every other_turn, group in call.groups {
    every other_at, other in group {
      if other.handle == member.handle { other_turn == turn and other_at == at }
    }
  }

  call.before.finds()
  call.after.ledger.handed_back_once(call.before.ledger, call.groups, turn, at)
}

// Nothing is closed while something that uses it, however indirectly, is still to come.
pub proof fn nothing_comes_before_what_leads_to_it(
  call: Freeing,
  user: Object,
  user_turn: Int,
  used: Object,
  used_turn: Int,
) {
  require call.happened(), call.gave(user, user_turn), call.gave(used, used_turn)
  claim if call.led(user, used) { user_turn <= used_turn }

  prove every trail: Trail<Int> {
    if call.is_path(trail.objects, user, used) { user_turn <= used_turn }
  } by {
    turns_rise_along(call, trail.objects, user, user_turn, used, used_turn)
  }
}

pub proof fn a_group_is_just_a_ring(call: Freeing, a: Object, a_turn: Int, b: Object, b_turn: Int) {
  require call.happened(), call.gave(a, a_turn), call.gave(b, b_turn)
  claim (a_turn == b_turn) == (call.led(a, b) and call.led(b, a))

  nothing_comes_before_what_leads_to_it(call, a, a_turn, b, b_turn)
  nothing_comes_before_what_leads_to_it(call, b, b_turn, a, a_turn)
  if a_turn == b_turn { members_lead(call, a, b, a_turn) }
}

// A late object is only ahead of an unmarked one, or in its group, if links hold up both of them.
// So a log that leads to no unmarked object is still open for all of their cleanups.
pub proof fn late_objects_come_after_the_others(
  call: Freeing,
  late: Object,
  late_turn: Int,
  other: Object,
  other_turn: Int,
) {
  require call.happened(), call.gave(late, late_turn), call.gave(other, other_turn)
  require call.was_late(late), not call.was_late(other)
  claim other_turn < late_turn or (call.led_to_unmarked(late) and call.late_led_to(other))

  prove any stages: List<Stage> { call.had_stages(stages) }
  prove every stages: List<Stage> {
    if call.had_stages(stages) and late_turn <= other_turn {
      call.led_to_unmarked(late) and call.late_led_to(other)
    }
  } by {
    nothing_follows_the_last_stage(call, stages, late_turn, other_turn)
    prove stages[late_turn] == :middle  // It has a late member, and an unmarked object is left.
    leads_to_unmarked(call, stages, late, late_turn)
    waited_for_late(call, stages, late_turn, other, other_turn)
  }
}

// Age alone settles the order within a group that has no late member, and between two of them.
pub proof fn unmarked_groups_go_by_age(call: Freeing, turn: Int, later: Int) {
  spec groups = call.groups

  require call.happened(), 0 <= turn <= later < groups.size
  require every member in groups[turn] { not call.was_late(member.handle) }
  require every member in groups[later] { not call.was_late(member.handle) }

  claim every at, member in groups[turn] {
    every next in at + 1..groups[turn].size {
      call.was_newer(member.handle, groups[turn][next].handle)
    }
  }

  claim turn == later
    or call.was_newer(groups[turn][0].handle, groups[later][0].handle)
    or any between in turn..later { call.group_linked(between, later) }

  prove every between in turn..later {
    call.group_linked(between, later) == call.turn_linked(between, later)
  } by {
    groups_link_as_in_the_ledger(call, between, later)
  }
}
