// An ordinary edit takes work that barely grows with how much its objects hold. These draw a
// pattern of edits, and make it on a small structure and on one that's many times as large.

import random
import ../bench/any_heap { Kind }
import ../bench/container { Layout }
import ../bench/deletion { Deletion, Emptying }
import ../bench/handover { Handover, Leaver }
import ../bench/meter { is_cheap }
import ../bench/selection { Selection, selection_grips }
import ../bench/tabs { Filling, Pick, Tabs }

const small = 250
const large = 4000

fn one_of<T: Plain>(choices: [T], edit rng: random.Rng) -> T { choices[rng.below(choices.size)] }

test "handing over a container is about as cheap, however much it holds" (seed: u32) {
  set_time_limit(120s)
  var rng = random.new(seed)
  kind = one_of(Kind.all, edit rng)
  handover = Handover {
    rounds: 10,
    containers: rng.between(1, 3),
    layout: one_of(Layout.all, edit rng),
    first_items: small,
    batch: one_of([1, 1, 2, 7, 20], edit rng),
    max_items: rng.between(0, 12),
    leaver: one_of(Leaver.all, edit rng),
    job_length: rng.between(1, 4),
  }

  expect is_cheap(handover.run(kind), Handover { ..handover, first_items: large }.run(kind))
}

test "moving a container to the front is about as cheap, however much it holds" (seed: u32) {
  set_time_limit(120s)
  var rng = random.new(seed)
  kind = one_of(Kind.all, edit rng)
  tabs = Tabs {
    turns: 50,
    tabs: rng.between(1, 9),
    items_per_turn: rng.between(0, 12),
    layout: one_of(Layout.all, edit rng),
    first_items: small,
    pick: one_of(Pick.all, edit rng),
    filling: one_of(Filling.all, edit rng),
  }

  expect is_cheap(tabs.run(kind), Tabs { ..tabs, first_items: large }.run(kind))
}

test "selecting another node is about as cheap, however many nodes or items a tree has" (
  seed: u32,
) {
  set_time_limit(120s)
  var rng = random.new(seed)
  kind = one_of(Kind.all, edit rng)
  links_siblings = rng.below(4) == 0
  selection = Selection {
    moves: 40,
    nodes: 2 * small,
    trees: one_of([1, 1, 3], edit rng),
    fanout: rng.between(2, if links_siblings { 3 } else { 9 }),
    links_siblings,
    grip: one_of(selection_grips, edit rng),
    glances: rng.between(0, 10),
    makes_garbage: rng.below(4) == 0,
  }

  expect is_cheap(selection.run(kind), Selection { ..selection, nodes: 2 * large }.run(kind))
  filled = Selection { ..selection, nodes: 7, items_per_node: small }
  expect is_cheap(filled.run(kind), Selection { ..filled, items_per_node: large }.run(kind))
}

test "each way of deleting from a list frees just that item, even the costly one" {
  expect Deletion { items: small, emptying: each(Emptying.all) }.run(each(Kind.all)).objects == 2
}
