// Containers that are handed from job to job, and that nothing else keeps alive.

import random
import ./any_heap { Kind, Node }
import ./container { Container, Layout }
import ./meter { Meter, Outcome }

// Which of a container's holders lets go next.
pub type Leaver = oldest | newest | any

// In each round, every container gets a batch of new jobs, each of which gives it some items. Then
// all but one of each container's holders let go. Its first holder is its own root.
pub data Handover {
  rounds: Size,
  containers: Size = 1,
  layout: Layout = :stack,
  first_items: Size = 0,
  batch: Size = 1,
  min_items: Size = 0,
  max_items: Size = 0,
  leaver: Leaver = :oldest,

  // A job is a chain of this many objects, from its root to the container.
  job_length: Size = 1,
}

pub fn Handover.run(self, kind: Kind) -> Outcome {
  var heap = Meter.new(kind), rng = random.new(1)
  capacity = @first_items + @rounds * @batch * @max_items
  var containers = List.filled_by(@containers, _ => Container.new(edit heap, @layout, capacity))
  for edit container in containers { container.give(edit heap, @first_items) }

  // A job with no objects stands for the container's own root.
  var jobs = List<List<List<Node>>>.filled(@containers, [[]])
  start = heap.steps()
  for _ in 0..@rounds {
    for at, edit container in containers {
      for _ in 0..@batch {
        jobs[at].push(heap.add_holders(@job_length, container.node))
        container.give(edit heap, rng.between(@min_items, @max_items))
      }
    }

    for at, edit holders in jobs {
      for _ in 0..@batch {
        job = holders.remove(match @leaver {
          :oldest => 0
          :newest => holders.size - 1
          :any => rng.below(holders.size)
        })

        heap.release(job.first() else containers[at].node, dying: job)
      }
    }
  }

  heap.outcome(start, @rounds * @containers * @batch)
}
