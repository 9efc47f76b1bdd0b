// Moves freed values out as README.md shows, and checks the order in which they're closed.

import cyclefree { Drain, Group, OrderedHeap }
import ./closing { Closer, FakeCloser, Resource }

with Closer = FakeCloser {}

type Exit = failing | breaking | returning

data FlushFailed {}

// Takes each value and drops it, until it leaves the loop with the one named `last` in hand.
fn move_out(take groups: List<Group<Resource>>, last: Str, exit: Exit) {
  for member in Drain(groups) {
    resource = take member.value
    if resource.name != last { continue }
    match exit {
      :failing => fail FlushFailed {}
      :breaking => break
      :returning => return
    }
  }
}

test "the rest close in order, whichever value the loop stops on" {
  var heap = OrderedHeap<Resource>.new()
  objects = ["writer", "file", "job", "log"].map(name => heap.insert(Resource(name), 1))
  _ = heap.link(objects[0], 0, objects[1])
  heap.mark_late(objects[3])
  last = each("job", "writer", "file", "log", "none of them")
  move_out(heap.clear(), last, each(Exit.all)) catch _ {}
  expect Closer.closed == ["job", "writer", "file", "log"]
}

test "the rest close in order if the loop stops partway through a ring" {
  var heap = OrderedHeap<Resource>.new()
  objects = ["a", "b", "c", "log"].map(name => heap.insert(Resource(name), 1))
  for at in 0..3 { _ = heap.link(objects[at], 0, objects[(at + 1) % 3]) }
  heap.mark_late(objects[3])
  move_out(heap.clear(), "c", each(Exit.all)) catch _ {}
  expect Closer.closed == ["c", "b", "a", "log"]
}

type Sketch { target: u8, is_late: Bool }

test "each value closes once, in the heap's order, however and wherever the loop ends" (
  sketches: List<Sketch>,
  last: u8,
  exit: Exit,
) {
  var heap = OrderedHeap<Resource>.new()
  objects = List.filled_by(sketches.size, at => heap.insert(Resource("{at}"), 1))
  for at, sketch in sketches {
    _ = heap.link(objects[at], 0, objects[Int(sketch.target) % objects.size])
    if sketch.is_late { heap.mark_late(objects[at]) }
  }

  groups = heap.clear()
  expected = groups.flat_map(group => group.map(member => member.value.name))
  move_out(groups, "{Int(last) % (objects.size + 1)}", exit) catch _ {}
  expect Closer.closed == expected
}

test "a member has its handle, and says whether it ends its group" {
  var heap = OrderedHeap<Resource>.new()
  objects = ["a", "b", "c", "log"].map(name => heap.insert(Resource(name), 1))
  for at in 0..3 { _ = heap.link(objects[at], 0, objects[(at + 1) % 3]) }
  heap.mark_late(objects[3])
  expect Drain(heap.clear()).map(member => (member.handle, member.ends_group))
    == [(objects[2], false), (objects[1], false), (objects[0], true), (objects[3], true)]
  expect Drain(heap.clear()).count() == 0
}

test "a value that's left in its member closes before those that come after it" {
  var heap = OrderedHeap<Resource>.new()
  for name in ["c", "b", "a"] { _ = heap.insert(Resource(name), 0) }
  for member in Drain(heap.clear()) {
    if member.value.name == "a" { break }
  }

  expect Closer.closed == ["a", "b", "c"]
}

test "a drain can be kept between values, and closes none of the rest until it's dropped" {
  var heap = OrderedHeap<Resource>.new()
  for name in ["c", "b", "a"] { _ = heap.insert(Resource(name), 0) }
  var drain = Drain(heap.clear())
  _ = drain.next()
  expect Closer.closed == ["a"]
  _ = take drain
  expect Closer.closed == ["a", "b", "c"]
}

test "draining what a cut freed closes just those, with the late one last" {
  var heap = OrderedHeap<Resource>.new()
  app = heap.insert(Resource("app"), 1)
  session = heap.insert(Resource("session"), 2)
  (cache, log) = (heap.insert(Resource("cache"), 0), heap.insert(Resource("log"), 0))
  _ = heap.link(app, 0, session)
  for slot, target in [cache, log] { _ = heap.link(session, slot, target) }
  heap.mark_late(log)
  for object in [session, cache, log] { _ = heap.unroot(object) }

  groups = heap.unlink(app, 0)
  move_out(groups, "session", each(Exit.all)) catch _ {}
  expect Closer.closed == ["session", "cache", "log"]
  expect heap.size == 1 and heap.has(app)
}

test "a drain that's kept has nothing to do with the heap's later objects" {
  var heap = OrderedHeap<Resource>.new()
  (a, b) = (heap.insert(Resource("a"), 0), heap.insert(Resource("b"), 0))
  var drain = Drain(heap.clear())
  c = heap.insert(Resource("c"), 0)
  for (name, handle) in [("b", b), ("a", a)] {
    member = drain.next() else panic("the drain has two members")
    expect member.value.name == name and member.handle == handle and member.ends_group
    expect heap.get(member.handle) is none and member.handle != c
  }

  for _ in 0..2 { expect drain.next() is none }
  expect Closer.closed == ["b", "a"]
  expect heap.size == 1 and heap.get(c)?.name == "c"
}
