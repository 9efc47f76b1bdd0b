// A program that uses an ordered heap. A writer has to flush before its file is closed, and both
// need the log until they're done. Its links are all that the heap needs to know.

import cyclefree { Group, OrderedHeap }

fn close(groups: [Group<Text>]) {
  for group in groups {
    Console.print("closing the {group.map(member => member.value).join(" and the ")}")
  }
}

fn main() {
  var heap = OrderedHeap<Text>.new()
  writer = heap.insert("writer", slots: 1)
  file = heap.insert("file", slots: 1)
  window = heap.insert("window", slots: 1)
  button = heap.insert("button", slots: 2)
  log = heap.insert("log", slots: 0)

  // The slots are empty, so filling them frees nothing.
  _ = heap.link(writer, 0, file)
  _ = heap.link(file, 0, log)
  _ = heap.link(window, 0, button)
  _ = heap.link(button, 0, window)
  _ = heap.link(button, 1, log)

  close(heap.unroot(file))  // The writer still leads to the file.
  close(heap.unroot(writer))

  // The window and its button form a ring, so they come as one group.
  Console.print("shutting down")
  close(heap.clear())
}
