// A value that a heap never hands back is still closed, and only once.

import cyclefree { ObjectHeap, OrderedHeap }
import ./closing { Closer, FakeCloser, Resource }

with Closer = FakeCloser {}

test "a plain heap has closed a refused value by the time that the refusal is caught" {
  var heap = ObjectHeap<Resource>.new()
  kept = heap.insert(Resource("kept"), 0)
  _ = heap.insert(Resource("huge"), 1 << 32) catch refusal {
    expect refusal == :full and Closer.closed == ["huge"]
  }

  expect Closer.closed == ["huge"]
  expect heap.size == 1 and heap.has(kept)
}

test "an ordered heap has closed a refused value by the time that the refusal is caught" {
  var heap = OrderedHeap<Resource>.new()
  kept = heap.insert(Resource("kept"), 0)
  _ = heap.insert(Resource("huge"), 1 << 32) catch refusal {
    expect refusal == :full and Closer.closed == ["huge"]
  }

  expect Closer.closed == ["huge"]
  expect heap.size == 1 and heap.has(kept)
}

test "dropping a plain heap closes what it still holds, once each" {
  var heap = ObjectHeap<Resource>.new()
  objects = ["a", "b", "c"].map(name => heap.insert(Resource(name), 1))
  for at in 0..2 { _ = heap.link(objects[at], 0, objects[1 - at]) }
  _ = heap.unroot(objects[2])
  expect Closer.closed == ["c"]
  _ = take heap
  expect Closer.closed.sorted() == ["a", "b", "c"]
}

test "dropping an ordered heap closes what it still holds, once each" {
  var heap = OrderedHeap<Resource>.new()
  objects = ["a", "b", "c"].map(name => heap.insert(Resource(name), 1))
  for at in 0..2 { _ = heap.link(objects[at], 0, objects[1 - at]) }
  _ = heap.unroot(objects[2])
  expect Closer.closed == ["c"]
  _ = take heap
  expect Closer.closed.sorted() == ["a", "b", "c"]
}
