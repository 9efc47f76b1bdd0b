// Moves freed values out of their groups one at a time.
//
// Stet drops a List's items in order, but promises no order for those that a `for … in take` leaves
// behind. So the members wait in a List, and each leaves a none there when it's taken.

import ./heap { Handle }
import ./ledger { Freed, Group }

// A freed object, and whether it's the last of its group.
pub data Drained<T: Owned> { handle: Handle<T>, value: T, ends_group: Bool }

pub type Drain<T: Owned> { members: List<Drained<T>?>, taken: Size }
  // It still owns just the members that it hasn't handed out, so dropping it drops just those.
  claim @taken <= @members.size
  claim every at in 0..@members.size { (@members[at] is none) == (at < @taken) }

pub fn Drain.new(take groups: List<Group<T>>) -> Drain<T> {
  claim identical(result.remaining(), lined_up(old groups))

  var members = List<Drained<T>?>()
  for done, group in take groups {
    // The members so far are those of the groups that are done.
    invariant identical(members, lined_up((old groups)[..done]))

    spec (earlier, whole) = (members, group)
    size = group.size
    for at, member in take group {
      invariant identical(members, earlier + members_of(whole)[..at])

      Freed { handle, value } = take member
      members.push(Drained { handle, value, ends_group: at + 1 == size })
    }
  }

  Drain { members, taken: 0 }
}

pub Drain<T: Owned> is Iterator {
  fn next(edit self) -> Drained<T>? {
    claim (result is none) == (old self).remaining().is_empty()
    claim if result is none {
      @remaining().is_empty()
    } else {
      identical((old self).remaining(), [result] + @remaining())
    }

    if @taken == @members.size { return none }
    @taken += 1
    @members[@taken - 1].take()
  }
}

spec fn Drain.remaining(self) -> [Drained<T>?] { @members[@taken..] }

spec fn lined_up<T: Owned>(groups: [Group<T>]) -> [Drained<T>?] {
  claim every member in result { member is not none }

  last = groups.last() else return []
  lined_up(groups[..groups.size - 1]) + members_of(last)
}

spec fn members_of<T: Owned>(group: [Freed<T>]) -> [Drained<T>?] {
  range_list(0, group.size).map(at => {
    some(Drained {
      handle: group[at].handle,
      value: group[at].value,
      ends_group: at == group.size - 1,
    })
  })
}
