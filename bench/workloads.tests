test "each workload keeps its structure, and gives all of it back at the end" {
  workload = each(Workload.all)
  var scene = Scene.new(workload, 50)
  size = scene.heap.size
  for _ in 0..200 { scene.edit_once() }
  expected = if workload is :crowd | :sorted_crowd { size + 200 } else { size }
  expect scene.heap.size == expected
  expect scene.drop_all() == expected and scene.heap.size == 0
}

fn mean_steps(workload: Workload, size: Size) -> Int {
  var scene = Scene.new(workload, size), total = 0
  for _ in 0..2000 { total += scene.edit_once() }
  total / 2000
}

// An edit is several calls, and one step is one look at an object or a link.
test "an ordinary edit takes a few dozen steps, in a small heap or a large one" {
  set_time_limit(120s)
  workload = each(Workload.all.filter(each => each is not :path_copy))
  expect mean_steps(workload, each(100, 10_000)) <= 60
}

// This edit inserts and frees an object on each level of the tree.
test "copying a path takes a few dozen steps for each level" {
  set_time_limit(120s)
  levels = each(7, 14)
  expect mean_steps(:path_copy, (1 << levels) - 1) <= 30 * levels
}

// Making room by lowering ancestors alone would now and then move most of the list.
test "no insertion into a crowded list moves more than a small part of it" {
  set_time_limit(120s)
  var scene = Scene.new(each(:crowd, :sorted_crowd), 1000)
  for _ in 0..20_000 { expect scene.edit_once() <= 1000 }
}
