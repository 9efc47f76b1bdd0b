// Makes the same edits to a small structure and a large one, on both kinds of heap.

import ../bench/any_heap { Kind }
import ../bench/deletion { Deletion, Emptying }
import ../bench/handover { Handover }
import ../bench/meter { Outcome, is_cheap }
import ../bench/selection { Selection, selection_grips }
import ../bench/tabs { Tabs }

const time_limit = 10s

data Case { name: Str, small: Size, large: Size, objects_left: Int? = none }

type Fault = too_costly | wrong_objects_left

fn Case.check<E>(self, run: fn(Size, Kind) -> Outcome fails E) fails E | Fault {
  for kind in Kind.all {
    small = run(@small, kind)
    start = Clock.monotonic()
    large = run(@large, kind)
    time = Clock.monotonic() - start
    Console.print("{@name}, {kind}: {small.mean_steps} steps, then {large.mean_steps} in {time}")
    if not is_cheap(small, large) or time >= time_limit { fail Fault.too_costly }
    if @objects_left is some(count) and count != large.objects { fail Fault.wrong_objects_left }
  }
}

fn check_handovers() {
  for (min_items, max_items) in [(3, 3), (4, 4), (9, 9), (0, 10)] {
    objects_left = if min_items == max_items { some(25_000 * max_items + 2) } else { none }
    name = "jobs that add {min_items} to {max_items} items"
    case = Case { name, small: 1000, large: 25_000, objects_left }
    case.check((rounds, kind) => Handover { rounds, min_items, max_items }.run(kind))
  }

  for batch in [10, 50] {
    case = Case { name: "a folder's jobs in batches of {batch}", small: 1000, large: 200_000 }
    case.check((size, kind) => {
      rounds = size / batch
      Handover { rounds, layout: :slots, first_items: size, batch, leaver: :any }.run(kind)
    })
  }
}

fn check_tabs() {
  for (tabs, items_per_turn, objects_left) in [(8, 5, 500_009), (20, 2, 200_021)] {
    case = Case { name: "moving one of {tabs} tabs", small: 1000, large: 100_000, objects_left }
    case.check((turns, kind) => Tabs { turns, tabs, items_per_turn }.run(kind))
  }
}

fn check_selections() {
  for grip in selection_grips {
    case = Case { name: "selecting a node by {grip}", small: 1000, large: 100_000 }
    case.check((nodes, kind) => Selection { moves: 10_000, nodes, grip }.run(kind))
  }
}

fn check_deletions() {
  for emptying in [Emptying.not_at_all, :after_joining] {
    case = Case {
      name: "deleting, emptied {emptying}",
      small: 1000,
      large: 100_000,
      objects_left: 2,
    }

    case.check((items, kind) => Deletion { items, emptying }.run(kind))
  }
}

fn main() {
  check_handovers()
  check_tabs()
  check_selections()
  check_deletions()
}
