// These numbers come from the package's first version, which was built quite differently.
test "a small session frees the same values in the same edits as it always has" {
  set_time_limit(120s)
  (seed, made, checksum) = each((0, 11_413, 447_908_213_655), (1, 10_955, 405_819_664_819))
  var session = Session.new(1000, seed)
  for _ in 0..5000 { session.edit_once() }
  session.let_go()
  expect session.summary == Summary { made, freed: made, checksum } and session.heap.size == 0
}
