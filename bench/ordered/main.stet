// Times the same calls on a plain heap and on an ordered one.

import cyclefree { Handle, ObjectHeap, OrderedHeap, Refusal }
import random

const size = 1_000_000

type Node = Handle<Int>

// The calls that can free objects drop them here.
trait AnyHeap: Owned {
  add(edit self) -> Node fails Refusal
  set(edit self, owner: Node, slot: Int, target: Node) fails Refusal
  release(edit self, node: Node) fails Refusal
}

type PlainKind { heap: ObjectHeap<Int> = ObjectHeap.new() }
type OrderedKind { heap: OrderedHeap<Int> = OrderedHeap.new() }

PlainKind is AnyHeap {
  fn add(edit self) -> Node { @heap.insert(0, 2) }
  fn set(edit self, owner: Node, slot: Int, target: Node) { _ = @heap.link(owner, slot, target) }
  fn release(edit self, node: Node) { _ = @heap.unroot(node) }
}

OrderedKind is AnyHeap {
  fn add(edit self) -> Node { @heap.insert(0, 2) }
  fn set(edit self, owner: Node, slot: Int, target: Node) { _ = @heap.link(owner, slot, target) }
  fn release(edit self, node: Node) { _ = @heap.unroot(node) }
}

// Each starts with a chain of a million objects.
table Job    | title: Str {
  grow       | "add an object to a chain"
  redirect   | "redirect a spare link at random"
  free_one   | "make and free one object"
  free_two   | "make and free a writer and its file"
  free_chain | "free a chain, for each object"
  free_ring  | "free a ring, for each object"
}

// The first node has the only root.
fn add_chain<H: AnyHeap>(edit heap: H) -> List<Node> {
  var chain: List<Node> = [heap.add()]
  for at in 1..size {
    chain.push(heap.add())
    heap.set(chain[at - 1], 0, chain[at])
    heap.release(chain[at])
  }

  chain
}

fn nanoseconds_each<H: AnyHeap>(take heap: H, job: Job) -> Text {
  _ = heap.add()  // Without this root, the heap would free the chain with no repair.
  chain = add_chain(edit heap)
  var rng = random.new(1)
  start = Clock.monotonic()
  match job {
    :grow => _ = add_chain(edit heap)
    :redirect => for _ in 0..size { heap.set(chain[rng.below(size)], 1, chain[rng.below(size)]) }
    :free_one => for _ in 0..size { heap.release(heap.add()) }
    :free_two => {
      for _ in 0..size {
        (writer, file) = (heap.add(), heap.add())
        heap.set(writer, 0, file)
        heap.release(file)
        heap.release(writer)
      }
    }
    :free_chain => heap.release(chain[0])
    :free_ring => {
      heap.set(chain[size - 1], 0, chain[0])
      heap.release(chain[0])
    }
  }

  ((Clock.monotonic() - start).float_seconds() * 1e9 / F64(size)).to_fixed(0)
}

fn print_row(plain: Str, ordered: Str, title: Str) {
  Console.print("{plain.pad_start(9)}{ordered.pad_start(13)}  {title}")
}

fn main() {
  print_row("ns, plain", "ns, ordered", "the job")
  for job in Job.all {
    print_row(nanoseconds_each(PlainKind {}, job), nanoseconds_each(OrderedKind {}, job), job.title)
  }
}
