// Stops halfway through draining a chain of a million values, each with its own cleanup.

import cyclefree { Drain, OrderedHeap }

const size = 1_000_000
const time_limit = 10s

port Closer {
  close(number: Int)
}

type Closings { numbers: List<Int> = [] }

Closings is Closer {
  fn close(edit self, number: Int) { @numbers.push(number) }
}

unique type File { number: Int } cleanup Closer.close(number)

fn drain_half() {
  var heap = OrderedHeap<File>.new()
  chain = List.filled_by(size, number => heap.insert(File { number }, 1))
  for at in 1..size { _ = heap.link(chain[at - 1], 0, chain[at]) }
  for member in Drain(heap.clear()) {
    file = take member.value
    if file.number == size / 2 { break }
  }
}

fn main() -> u8 {
  var closings = Closings {}
  start = Clock.monotonic()
  with Closer = edit closings { drain_half() }
  time = Clock.monotonic() - start
  is_in_order = closings.numbers == List.filled_by(size, number => number)
  Console.print("{if is_in_order { "right" } else { "WRONG" }}, in {time}")
  if is_in_order and time < time_limit { 0 } else { 1 }
}
