// Turns what the ledger says about groups into facts about the heap's own links and paths.

part of ordered_laws

proof fn turns_rise_along(
  call: Freeing,
  path: [Object],
  from: Object,
  first_turn: Int,
  to: Object,
  last_turn: Int,
) {
  require call.happened(), call.is_path(path, from, to)
  require call.gave(from, first_turn), call.gave(to, last_turn)
  decreases path.size
  claim first_turn <= last_turn

  if path.size > 1 {
    owner = path[path.size - 2]
    just_the_freed_objects_come_back(call, owner)
    call.before.finds_link(owner, to)
    prove every turn in 0..call.groups.size {
      if call.gave(owner, turn) { first_turn <= turn <= last_turn }
    } by {
      turns_rise_along(call, path[..path.size - 1], from, first_turn, owner, turn)
    }
  }
}

proof fn members_lead(call: Freeing, from: Object, to: Object, turn: Int) {
  require call.happened(), call.gave(from, turn), call.gave(to, turn)
  claim call.led(from, to)

  (before, after) = (call.before.ledger, call.after.ledger)
  prove after.led(before, from, to)
  prove every object: Object {
    if after.has_lost(before, object) { call.freed(object) }
  } by {
    call.before.finds()
    call.after.finds()
  }

  prove every trail: Trail<Int> {
    if after.is_trail(before, trail)
        and trail.objects.first() == from
        and trail.objects.last() == to {
      call.is_path(trail.objects, from, to)
    }
  } by {
    prove every at in 1..trail.objects.size {
      call.linked(trail.objects[at - 1], trail.objects[at])
    } by {
      call.before.finds_link(trail.objects[at - 1], trail.objects[at])
    }
  }
}

proof fn groups_link_as_in_the_ledger(call: Freeing, from: Int, to: Int) {
  require call.happened(), 0 <= from < to < call.groups.size
  claim call.group_linked(from, to) == call.turn_linked(from, to)

  prove every owner in call.groups[from] {
    every target in call.groups[to] {
      call.linked(owner.handle, target.handle)
        == call.before.ledger.links(owner.handle, target.handle)
    }
  } by {
    just_the_freed_objects_come_back(call, owner.handle)
    just_the_freed_objects_come_back(call, target.handle)
    call.before.finds_link(owner.handle, target.handle)
  }
}
