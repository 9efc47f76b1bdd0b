// Containers in a doubly linked ring, which are moved to its front. Only its head has a root.

import random
import ./any_heap { Kind }
import ./container { Container, Layout }
import ./meter { Meter, Outcome }

const next = 0
const previous = 1

// Which tab is moved on each turn.
pub type Pick = any | in_rotation | always_the_same

// When items are given, and to which tab.
pub type Filling = after_move | during_move | other_tab

pub data Tabs {
  turns: Size,
  tabs: Size,
  items_per_turn: Size,
  layout: Layout = :stack,
  first_items: Size = 0,
  pick: Pick = :any,
  filling: Filling = :after_move,
}

pub fn Tabs.run(self, kind: Kind) -> Outcome {
  var heap = Meter.new(kind), rng = random.new(1)
  head = heap.add(2)
  capacity = @first_items + @turns * @items_per_turn
  var tabs = List.filled_by(@tabs, _ => Container.new(edit heap, @layout, capacity, first_slot: 2))
  ring = [head] + tabs.map(tab => tab.node) + [head]
  for at in 1..ring.size {
    heap.set(ring[at - 1], next, ring[at])
    heap.set(ring[at], previous, ring[at - 1])
  }

  for edit tab in tabs {
    heap.release(tab.node)
    tab.give(edit heap, @first_items)
  }

  start = heap.steps()
  for turn in 0..@turns {
    at = match @pick {
      :any => rng.below(@tabs)
      :in_rotation => turn % @tabs
      :always_the_same => 0
    }

    tab = tabs[at].node
    heap.root(tab)
    (before, after) = (heap.follow(tab, previous), heap.follow(tab, next))
    heap.set(before, next, after)
    heap.set(after, previous, before)
    first = heap.follow(head, next)
    heap.set(tab, previous, head)
    heap.set(tab, next, first)
    heap.set(first, previous, tab)
    heap.set(head, next, tab)
    if @filling is :during_move { tabs[at].give(edit heap, @items_per_turn) }
    heap.release(tab)
    if @filling is :after_move { tabs[at].give(edit heap, @items_per_turn) }
    if @filling is :other_tab { tabs[rng.below(@tabs)].give(edit heap, @items_per_turn) }
  }

  heap.outcome(start, @turns)
}
