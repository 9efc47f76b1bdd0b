test "each workload keeps its structure, and gives all of it back at the end" {
  workload = each(Workload.all)
  var scene = Scene.new(workload, 50)
  size = scene.heap.size
  for _ in 0..200 { scene.edit_once() }
  expected = if workload is :crowd { size + 200 } else { size }
  expect scene.heap.size == expected
  expect scene.drop_all() == expected and scene.heap.size == 0
}
