// What a group's stage says about the paths that lead to it and from it.

part of ordered_laws

spec fn Freeing.had_stages(self, stages: [Stage]) -> Bool {
  stages.size == @groups.size
    and @before.ledger.have_stages(@groups, stages)
    and @before.ledger.follow_stages(@groups, stages)
}

spec fn Freeing.turn_linked(self, from: Int, to: Int) -> Bool {
  0 <= from < to < @groups.size and @before.ledger.group_links(@groups[from], @groups[to])
}

proof fn nothing_follows_the_last_stage(call: Freeing, stages: [Stage], turn: Int, later: Int) {
  require call.had_stages(stages), 0 <= turn <= later < stages.size
  decreases later
  claim if stages[turn] == :last {
    every between in turn..=later { stages[between] == :last }
  }

  if turn < later {
    nothing_follows_the_last_stage(call, stages, turn, later - 1)
  }
}

proof fn leads_to_unmarked(call: Freeing, stages: [Stage], from: Object, turn: Int) {
  require call.happened(), call.had_stages(stages), call.gave(from, turn), stages[turn] != :last
  decreases stages.size - turn
  claim call.led_to_unmarked(from)

  prove every member in call.groups[turn] { call.led(from, member.handle) } by {
    members_lead(call, from, member.handle, turn)
  }

  prove every later, group in call.groups {
    if call.turn_linked(turn, later) and stages[later] != :last { call.led_to_unmarked(from) }
  } by {
    next = group[0].handle
    leads_to_unmarked(call, stages, next, later)
    linked_groups_lead(call, from, turn, next, later)
    prove every to: Object {
      if call.led(next, to) { call.led(from, to) }
    } by {
      led_through(call, from, next, to)
    }
  }
}

// Once a late object has come back, any unmarked one that's left was waiting for a late one.
proof fn waited_for_late(call: Freeing, stages: [Stage], late_turn: Int, to: Object, turn: Int) {
  require call.happened(), call.had_stages(stages), call.gave(to, turn)
  require 0 <= late_turn <= turn, stages[late_turn] != :early
  decreases turn
  claim call.late_led_to(to)

  prove every member in call.groups[turn] { call.led(member.handle, to) } by {
    members_lead(call, member.handle, to, turn)
  }

  prove every between in late_turn..turn {
    if call.turn_linked(between, turn) { call.late_led_to(to) }
  } by {
    owner = call.groups[between][0].handle
    waited_for_late(call, stages, late_turn, owner, between)
    linked_groups_lead(call, owner, between, to, turn)
    prove every from: Object {
      if call.led(from, owner) { call.led(from, to) }
    } by {
      led_through(call, from, owner, to)
    }
  }
}

proof fn linked_groups_lead(call: Freeing, from: Object, from_turn: Int, to: Object, to_turn: Int) {
  require call.happened(), call.gave(from, from_turn), call.gave(to, to_turn)
  require call.turn_linked(from_turn, to_turn)
  claim call.led(from, to)

  prove every owner in call.groups[from_turn] {
    every target in call.groups[to_turn] {
      if call.before.ledger.links(owner.handle, target.handle) { call.led(from, to) }
    }
  } by {
    just_the_freed_objects_come_back(call, owner.handle)
    led_by_link(call, owner.handle, target.handle)
    members_lead(call, from, owner.handle, from_turn)
    members_lead(call, target.handle, to, to_turn)
    led_through(call, from, owner.handle, target.handle)
    led_through(call, from, target.handle, to)  // The path ends inside the second group.
  }
}

proof fn led_by_link(call: Freeing, owner: Object, target: Object) {
  require call.freed(owner), call.freed(target), call.before.ledger.links(owner, target)
  claim call.led(owner, target)

  call.before.finds_link(owner, target)
  trail = Trail<Int> { objects: [owner, target] }
  prove call.is_path(trail.objects, owner, target)
}

proof fn led_through(call: Freeing, from: Object, middle: Object, to: Object) {
  require call.led(from, middle), call.led(middle, to)
  claim call.led(from, to)

  prove every first: Trail<Int> {
    every second: Trail<Int> {
      if call.is_path(first.objects, from, middle) and call.is_path(second.objects, middle, to) {
        call.led(from, to)
      }
    }
  } by {
    trail = Trail<Int> { objects: first.objects + second.objects[1..] }
    prove call.is_path(trail.objects, from, to)
  }
}
