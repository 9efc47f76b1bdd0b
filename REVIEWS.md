# Reviews

## 2027-01-08, at cb74a1c
I found two bugs, which both take minutes where a fraction of a second would do. I saw no wrong answer, lost value or panic.

### What I tried
All of it was from another project that imports the package.

- Ten million random calls on ordered heaps, with marks, wide objects, freed handles and `clear`. Every answer matched a separate tracing model.
- A million objects, half of them late, with no links and as a chain, a ring and a star. Each took under a second.
- Extreme slot numbers and counts, 70,000 roots on one object, a copied heap, a heap inside a heap, and README.md's examples.
- About sixty patterns of edits to lists, queues, rings, skip lists and shared objects, each at two sizes. Most cost about the same at both.

### Bugs
Both break SPEC.md's "ordinary edits should touch very few objects", and rule 5 in NOTES.md, by which the average work for an edit to a list or a tree barely grows with its size. The times are for an `ObjectHeap<Int>`, and an ordered heap slows down in the same way.

**1. Handing a container from one holder to the next searches all of it, if its items link back to it.** Insert `list`, with one slot, and call it `last` too. Then repeat this for each job:

```stet
job = heap.insert(0, 1)
_ = heap.link(job, 0, list)
for _ in 0..4 {
  item = heap.insert(0, 2)
  _ = heap.link(item, 0, heap.target(list, 0))
  _ = heap.link(item, 1, list)
  _ = heap.link(list, 0, item)
  _ = heap.unroot(item)
}
_ = heap.unroot(last)
last = job
```

Each job should take a few dozen steps. It frees at most one object, and the new job has a root and links straight to the list, so this is none of the costly cases in README.md. Instead the average grows with the list:

| Jobs | Steps for each | Time in all |
|-|-:|-:|
| 1,000 | 17,243 | 0.2 s |
| 10,000 | 171,935 | 16 s |
| 25,000 | 439,914 | 106 s |
| 25,000, with three items each and not four | 36 | 0.02 s |
| 25,000, with a root kept on `list` | 10 | 0.02 s |

A tree that never changes does it too. Give a folder n children that link back to it. Then, again and again, insert ten jobs that link to the folder, and unroot ten of the eleven rooted objects at random. (The first time, the folder is one of those.) Each job took 58 steps with 1,000 children, 516 with 10,000, and 12,851 with 200,000, where 200,000 jobs took 98 s.

**2. Deleting an item from a doubly linked list searches much of the list, if the item's own links are emptied first.** Insert n + 2 objects with two slots, link each to the next by slot 0 and to the one before by slot 1, and keep roots on just the two ends. Delete the n others in random order, each like this:

```stet
next = heap.target(item, 0) else panic("it isn't an end")
previous = heap.target(item, 1) else panic("it isn't an end")
_ = heap.unlink(item, 0)
_ = heap.unlink(item, 1)
_ = heap.link(previous, 0, next)
_ = heap.link(next, 1, previous)
```

Each should take a few steps, since it involves three neighbors and frees one of them. It took 1,175 steps on average for n = 1,000, 12,403 for 10,000, and 123,553 for 100,000, which was 104 s in all. Without the two `unlink` calls, that's 6 steps and 0.04 s. README.md warns of rejoining a list the other way round, and of letting go of an end, but this list keeps its order and both its roots.

### For the owner to decide
README.md or NOTES.md names each of these, and each could hurt a user.

- **A late log that links to an unmarked file closes before other late objects.** Insert job, file, log and metrics, link log→file, and mark log and metrics. `clear` gives [job] [log] [file] [metrics], so whatever metrics writes to the log is lost. With no marks, metrics is ahead of the log, and the ticket says that late ones keep today's order. [job] [metrics] [log] [file] would keep it, but put a late object ahead of the file. Marking the file too gives that order. This is the open question in NOTES.md.
- **A late object isn't always held back as far as links allow,** though the comment on `OrderedHeap` in cyclefree.stet says so. Insert config, socket, metrics and log. Link log→config, metrics→config and metrics→socket, and mark log and metrics. `clear` gives [log] [metrics] [socket] [config], so the log is first of all. The links allow [metrics] [socket] [log] [config].
- **Dropping a heap without `clear` ignores marks.** Of three values with their own `cleanup`, the late one was closed second.
- **Another heap's handle is accepted.** With one object in each of two heaps, the first heap's handle marked the second heap's object, and then freed it.
- **The three costly edits** each took 28,000 to 71,000 steps on 10,000 objects, or 3 to 5 s for 10,000 edits. So did moving a doubly linked list's only root to a random item, which only README.md's general warning covers.
- **Running out of memory stops the program.** `insert` with a billion slots did, under a limit of 4 GB, and gave no `:full`.
