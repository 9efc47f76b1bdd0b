test "a ring's values come back from the call that cuts it off" {
  var heap = ObjectHeap<Text>.new()
  app = heap.insert("app", 1)
  window = heap.insert("window", 1)
  button = heap.insert("button", 1)
  _ = heap.link(app, 0, window)
  _ = heap.link(window, 0, button)
  _ = heap.link(button, 0, window)
  expect heap.unroot(window).is_empty() and heap.unroot(button).is_empty()
  expect heap.unlink(app, 0).sorted() == ["button", "window"]
  expect heap.size == 1 and not heap.has(window)
}

test "an object that links only to itself is freed" {
  var heap = ObjectHeap<Int>.new()
  object = heap.insert(7, 2)
  _ = heap.link(object, 0, object)
  _ = heap.link(object, 1, object)
  expect heap.unroot(object) == [7]
}

test "a new link's target survives the loss of the link that it replaces" {
  var heap = ObjectHeap<Int>.new()
  objects = List.filled_by(3, n => heap.insert(n, 1))
  for at in 1..3 {
    _ = heap.link(objects[at - 1], 0, objects[at])
    _ = heap.unroot(objects[at])
  }

  expect heap.link(objects[0], 0, heap.target(objects[1], 0)) == [1]
  expect heap.target(objects[0], 0) == objects[2]
}

test "a freed object isn't mistaken for the one that takes its place" {
  var heap = ObjectHeap<Text>.new()
  gull = heap.insert("gull", 1)
  _ = heap.unroot(gull)
  tern = heap.insert("tern", 1)
  expect tern.id == gull.id
  expect heap.get(tern) == "tern" and heap.get(gull) is none
  expect heap.root(gull) fails :freed
  expect heap.unroot(gull) fails :freed
  expect heap.link(gull, 0, tern) fails :freed
  expect heap.link(tern, 0, gull) fails :freed
  expect heap.target(gull, 0) fails :freed
}

test "a refused call leaves the links and roots as they were" {
  var heap = ObjectHeap<Int>.new()
  objects = List.filled_by(3, n => heap.insert(n, 1))
  _ = heap.link(objects[0], 0, objects[1])
  _ = heap.unroot(objects[1])
  _ = heap.unroot(objects[2])
  expect heap.link(objects[0], 0, objects[2]) fails :freed
  expect heap.unlink(objects[0], each(-1, 1, Int.max_value())) fails :no_such_slot
  expect heap.unroot(objects[1]) fails :not_rooted
  expect heap.insert(3, each(0xffff_ffff, 1 << 32)) fails :full
  expect heap.size == 2 and heap.target(objects[0], 0) == objects[1]
}

test "a refusal gives its reason as text" {
  expect "{Refusal.freed}" == "the object has been freed"
  expect "{Refusal.no_such_slot}" == "the object has no slot with that number"
  expect "{Refusal.not_rooted}" == "the object has no root to remove"
  expect "{Refusal.full}" == "the heap has no room for more objects, slots or roots"
}

test "a set of handles tells a walk when it has come round a ring" {
  var heap = ObjectHeap<Ticket>.new()
  ring = List.filled_by(3, number => heap.insert(Ticket { number }, 1))
  for at, object in ring { _ = heap.link(object, 0, ring[(at + 1) % 3]) }
  var seen = Set<Handle<Ticket>>(), next = some(ring[0])
  while next is some(object) and not seen.has(object) {
    seen.add(object)
    next = heap.target(object, 0)
  }

  expect seen.keys() == ring
}

test "a value can be changed in place" {
  var heap = ObjectHeap<Text>.new()
  object = heap.insert("draft", 0)
  if edit heap.get(object) is some(text) { text.add(" two") }
  expect heap.unroot(object) == ["draft two"]
}

unique type Ticket { number: Int }

test "a value that can't be copied is handed back" {
  var heap = ObjectHeap<Ticket>.new()
  object = heap.insert(Ticket { number: 4 }, 0)
  expect heap.unroot(object).map(ticket => ticket.number) == [4]
}

test "a steady turnover of objects needs no more memory" {
  var heap = ObjectHeap<Int>.new()
  for n in 0..1000 { expect heap.unroot(heap.insert(n, 2)) == [n] }
  expect heap.forest.graph.cells.size == 2  // The first cell is never used.
}

// A generation is stored differently once it has outgrown a byte, and while its object is young.
test "no old handle comes back to life, however often its id is reused" {
  set_time_limit(120s)
  var heap = ObjectHeap<Int>.new(), expired = List<Handle<Int>>()
  holder = heap.insert(0, 1)
  for n in 0..520 {
    object = heap.insert(n, 0)
    expect heap.get(object) == n and not expired.any(handle => heap.has(handle))
    _ = heap.link(holder, 0, object)
    _ = heap.unroot(object)
    expect heap.target(holder, 0) == object and not expired.any(handle => heap.has(handle))
    expect heap.unlink(holder, 0) == [n] and not heap.has(object)
    expired.push(object)
  }

  expect expired.all(handle => handle.id == expired[0].id)
}

test "the last root of a heap that was once large is cheap to remove" {
  var heap = ObjectHeap<Int>.new()
  for object in List.filled_by(1000, n => heap.insert(n, 0)) { _ = heap.unroot(object) }
  before = heap.work().steps
  expect heap.unroot(heap.insert(7, 8)) == [7]
  expect heap.work().steps - before < 20
}

test "an object with many roots lives until the last is removed" {
  var heap = ObjectHeap<Int>.new()
  object = heap.insert(7, 0)
  for count in 2..=600 {
    heap.root(object)
    expect heap.root_count(object) == count
  }

  for count in reverse 1..600 {
    expect heap.unroot(object).is_empty() and heap.root_count(object) == count
  }

  expect heap.unroot(object) == [7]
}

data Found { value: Int }

test "each stops at its closure's first failure" {
  var heap = ObjectHeap<Int>.new()
  for n in [3, 8, 10] { _ = heap.insert(n, 0) }
  expect heap.each((_, value) => if value > 5 { fail Found { value } }) fails Found { value: 8 }
}

test "clearing removes every root, and leaves none for the objects that come later" {
  var heap = ObjectHeap<Text>.new()
  earlier = ["writer", "file", "log", "timer"].map(name => heap.insert(name, 1))
  for at in 0..2 { _ = heap.link(earlier[at], 0, earlier[at + 1]) }
  for _ in 1..300 { heap.root(earlier[2]) }
  expect heap.clear().sorted() == ["file", "log", "timer", "writer"] and heap.size == 0
  expect heap.clear().is_empty()

  for object in List.filled_by(4, _ => heap.insert("later", 1)) {
    for _ in 0..299 { heap.root(object) }
    expect heap.root_count(object) == 300
  }

  expect earlier.all(object => heap.get(object) is none)
}

test "a heap that was once large is cheap to clear again and again" {
  var heap = ObjectHeap<Int>.new()
  objects = List.filled_by(1000, n => heap.insert(n, 0))
  for object in objects.first_items(each(0, 990, 1000)) { _ = heap.unroot(object) }
  _ = heap.clear()
  before = heap.work().steps
  for n in 0..1000 {
    _ = heap.insert(n, 0)
    expect heap.clear() == [n]
  }

  // One of them may have to put all the cells back in order.
  expect heap.work().steps - before < 2000
}
