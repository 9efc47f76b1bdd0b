// Runs every workload on a million objects, where recursion would overflow the stack and a repair
// that rescanned its suspects would never finish.

import ../bench/workloads { Scene, Workload }

const size = 1_000_000
const edits = 100_000

fn passes(workload: Workload) -> Bool {
  var scene = Scene.new(workload, size), total = 0, worst = 0
  for _ in 0..edits {
    steps = scene.edit_once()
    total += steps
    worst = max(worst, steps)
  }

  per_edit = total / edits

  // Copying a path replaces an object on each of the tree's 20 levels.
  edit_limit = if workload is :path_copy { 30 * 20 } else { 60 }

  objects = scene.heap.size
  before = scene.heap.work().steps
  freed = scene.drop_all()
  per_object = (scene.heap.work().steps - before) / objects
  Console.print("{workload.name}: {per_edit} steps an edit, and {worst} at worst")
  Console.print("  freed {freed} of {objects} objects, at {per_object} steps each")
  per_edit <= edit_limit
    and worst <= 30 * size
    and freed == objects
    and scene.heap.size == 0
    and per_object <= 30
}

fn main() -> u8 {
  var status: u8 = 0
  for workload in Workload.all {
    if not passes(workload) {
      Console.print("  FAILED")
      status = 1
    }
  }

  status
}
