// Times the same calls on a plain heap and on an ordered one.

import random
import ../any_heap { AnyHeap, Kind, Node }

const size = 1_000_000
const slots = 2

// Each starts with a chain of a million objects.
table Job    | title: Str {
  grow       | "add an object to a chain"
  redirect   | "redirect a spare link at random"
  free_one   | "make and free one object"
  free_two   | "make and free a writer and its file"
  free_chain | "free a chain, for each object"
  free_ring  | "free a ring, for each object"
}

// The first node has the only root.
fn add_chain(edit heap: AnyHeap) -> List<Node> {
  var chain: List<Node> = [heap.insert(slots)]
  for at in 1..size {
    chain.push(heap.insert(slots))
    heap.link(chain[at - 1], 0, chain[at])
    heap.unroot(chain[at])
  }

  chain
}

fn nanoseconds_each(kind: Kind, job: Job) -> Text {
  var heap = AnyHeap.new(kind)
  _ = heap.insert(slots)  // Without this root, the heap would free the chain with no repair.
  chain = add_chain(edit heap)
  var rng = random.new(1)
  start = Clock.monotonic()
  match job {
    :grow => _ = add_chain(edit heap)
    :redirect => for _ in 0..size { heap.link(chain[rng.below(size)], 1, chain[rng.below(size)]) }
    :free_one => for _ in 0..size { heap.unroot(heap.insert(slots)) }
    :free_two => {
      for _ in 0..size {
        (writer, file) = (heap.insert(slots), heap.insert(slots))
        heap.link(writer, 0, file)
        heap.unroot(file)
        heap.unroot(writer)
      }
    }
    :free_chain => heap.unroot(chain[0])
    :free_ring => {
      heap.link(chain[size - 1], 0, chain[0])
      heap.unroot(chain[0])
    }
  }

  ((Clock.monotonic() - start).float_seconds() * 1e9 / F64(size)).to_fixed(0)
}

fn print_row(plain: Str, ordered: Str, title: Str) {
  Console.print("{plain.pad_start(9)}{ordered.pad_start(13)}  {title}")
}

fn main() {
  print_row("ns, plain", "ns, ordered", "the job")
  for job in Job.all {
    print_row(nanoseconds_each(:plain, job), nanoseconds_each(:ordered, job), job.title)
  }
}
