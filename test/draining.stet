// Stops halfway through draining a chain of a million values, each with its own cleanup.

import cyclefree { Drain, OrderedHeap }
import ../tests/closing { Closer, FakeCloser, Resource }

const size = 1_000_000
const time_limit = 10s

fn drain_half(names: [Text]) {
  var heap = OrderedHeap<Resource>.new()
  chain = names.map(name => heap.insert(Resource(name), 1))
  for at in 1..size { _ = heap.link(chain[at - 1], 0, chain[at]) }
  for member in Drain(heap.clear()) {
    resource = take member.value
    if resource.name == names[size / 2] { break }
  }
}

fn main() -> u8 {
  var closer = FakeCloser {}
  names = List.filled_by(size, number => "{number}")
  start = Clock.monotonic()
  with Closer = edit closer { drain_half(names) }
  time = Clock.monotonic() - start
  is_in_order = closer.closed == names
  Console.print("{if is_in_order { "right" } else { "WRONG" }}, in {time}")
  if is_in_order and time < time_limit { 0 } else { 1 }
}
