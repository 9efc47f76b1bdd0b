// Times each workload. The arguments are the number of objects and the number of edits.

import ./workloads { Scene, Workload }

fn measure(workload: Workload, size: Size, edits: Int) {
  var scene = Scene.new(workload, size), total = 0, worst = 0
  start = Clock.monotonic()
  for _ in 0..edits {
    steps = scene.edit_once()
    total += steps
    worst = max(worst, steps)
  }

  edited = Clock.monotonic()
  mean = F64(total) / F64(edits)
  freed = scene.drop_all()
  dropped = Clock.monotonic()
  print_row(
    [
      nanoseconds_each(edited - start, edits),
      mean.to_fixed(1),
      "{worst}",
      nanoseconds_each(dropped - edited, freed),
    ],
    workload.title,
  )
}

fn nanoseconds_each(time: Duration, count: Int) -> Text {
  (time.float_seconds() * 1e9 / F64(count)).to_fixed(0)
}

fn print_row(cells: [Text], title: Str) {
  Console.print("{cells.map(cell => cell.pad_start(11)).join("")}  {title}")
}

fn main() -> u8 {
  numbers = Env.args().map(arg => arg.to_int())
  if numbers is not [some(size), some(edits)] or size < 4 or edits < 1 {
    Log.line("usage: bench OBJECTS EDITS, with at least 4 objects and 1 edit")
    return 2
  }

  print_row(["ns/edit", "steps/edit", "worst edit", "ns/free"], "the edit")
  for workload in Workload.all { measure(workload, size, edits) }
  0
}
