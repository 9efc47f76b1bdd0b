// A program that uses the package. A window, its button and the button's click handler refer to
// each other in a ring, and are still cleaned up by the very call that lets go of them.

import cyclefree { ObjectHeap }

// The application's slots.
const open_window = 0
const focus = 1

fn report(action: Str, freed: [Text]) {
  names = if freed.is_empty() { "nothing" } else { freed.sorted().join(", ") }
  Console.print("{action} frees {names}")
}

fn main() {
  var heap = ObjectHeap<Text>.new()
  app = heap.insert("app", slots: 2)
  window = heap.insert("window", slots: 2)
  button = heap.insert("button", slots: 1)
  handler = heap.insert("handler", slots: 1)
  tooltip = heap.insert("tooltip", slots: 0)

  // The slots are empty, so filling them frees nothing.
  _ = heap.link(app, open_window, window)
  _ = heap.link(window, 0, button)
  _ = heap.link(window, 1, tooltip)
  _ = heap.link(button, 0, handler)
  _ = heap.link(handler, 0, window)

  // Each new object has a root. From here on, only the application needs one.
  for object in [window, button, handler, tooltip] { _ = heap.unroot(object) }
  _ = heap.link(app, focus, button)

  report("Hiding the tooltip", heap.unlink(window, 1))
  report("Closing the window", heap.unlink(app, open_window))

  // Ask the heap why the window is still there.
  var path = List<Text>(), next = some(window)
  while next is some(object) {
    path.push(heap.get(object) else panic("a supporter is alive"))
    next = heap.supporter(object)
  }

  Console.print("It's still held: {path.join(" <- ")}")
  report("Clearing the focus", heap.unlink(app, focus))
}
