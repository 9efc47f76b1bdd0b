// Orders a million objects at once, where recursion would overflow the stack, and orders a few at a
// time in a heap that has, or once had, a million others.

import cyclefree { Freed, Group, Handle, OrderedHeap }

const size = 1_000_000
const repeats = 100_000
const time_limit = 10s

type Case = chain | ring | fan | among_survivors | after_clearing | late_odds | late_chain

// Each object's value is its position. The first has the only root.
fn add_chain(edit heap: OrderedHeap<Int>, length: Size) -> List<Freed<Int>> {
  chain = List.filled_by(length, value => Freed<Int> { handle: heap.insert(value, 1), value })
  for at in 1..length {
    _ = heap.link(chain[at - 1].handle, 0, chain[at].handle)
    _ = heap.unroot(chain[at].handle)
  }

  chain
}

fn singly(members: [Freed<Int>]) -> List<Group<Int>> { members.map(member => [member].list()) }

fn is_right(case: Case) -> Bool {
  var heap = OrderedHeap<Int>.new()
  chain = add_chain(edit heap, size)
  first = chain[0].handle
  match case {
    :chain => heap.unroot(first) == singly(chain)
    :ring => {
      _ = heap.link(chain[size - 1].handle, 0, first)
      heap.unroot(first) == [chain.reversed()]
    }
    :fan => {
      hub = Freed<Int> { handle: heap.insert(size, size), value: size }
      for slot, member in chain { _ = heap.link(hub.handle, slot, member.handle) }

      for member in chain { _ = heap.unlink(member.handle, 0) }
      heap.clear() == singly((chain + [hub]).reversed())
    }
    :among_survivors => {
      for _ in 0..repeats {
        pair = add_chain(edit heap, 2)
        if heap.unroot(pair[0].handle) != singly(pair) { return false }
      }

      heap.size == size
    }
    :after_clearing => {
      if heap.clear() != singly(chain) { return false }
      for _ in 0..repeats {
        pair = add_chain(edit heap, 2)
        if heap.clear() != singly(pair) { return false }
      }

      heap.size == 0
    }
    :late_odds => {
      for member in chain[1..] { heap.root(member.handle) }
      for member in chain { _ = heap.unlink(member.handle, 0) }

      evens = chain.filter(member => member.value % 2 == 0)
      odds = chain.filter(member => member.value % 2 == 1)
      for member in odds { heap.mark_late(member.handle) }
      heap.clear() == singly(evens.reversed() + odds.reversed())
    }
    :late_chain => {
      // The whole chain leads to its unmarked end, which the log has to wait for.
      log = Freed<Int> { handle: heap.insert(size, 0), value: size }
      heap.mark_late(log.handle)
      for member in chain[..size - 1] { heap.mark_late(member.handle) }
      heap.clear() == singly(chain + [log])
    }
  }
}

fn main() -> u8 {
  var status: u8 = 0
  for case in Case.all {
    start = Clock.monotonic()
    has_right_answer = is_right(case)
    time = Clock.monotonic() - start
    Console.print("{case.name}: {if has_right_answer { "right" } else { "WRONG" }}, in {time}")
    if not has_right_answer or time >= time_limit { status = 1 }
  }

  status
}
