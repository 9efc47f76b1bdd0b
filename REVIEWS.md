# Reviews

## 2027-01-08, at cb74a1c
I found two bugs, which both take minutes where a fraction of a second would do. I saw no wrong answer, lost value or panic.

### What I tried
All of it was from another project that imports the package.

- Ten million random calls on ordered heaps, with marks, wide objects, freed handles and `clear`. Every answer matched a separate tracing model.
- A million objects, half of them late, with no links and as a chain, a ring and a star. Each took under a second.
- Extreme slot numbers and counts, 70,000 roots on one object, a copied heap, a heap inside a heap, and README.md's examples.
- About sixty patterns of edits to lists, queues, rings, skip lists and shared objects, each at two sizes. Most cost about the same at both.

### Bugs
Both break SPEC.md's "ordinary edits should touch very few objects", and rule 5 in NOTES.md, by which the average work for an edit to a list or a tree barely grows with its size. The times are for an `ObjectHeap<Int>`, and an ordered heap slows down in the same way.

**1. Handing a container from one holder to the next searches all of it, if its items link back to it.** Insert `list`, with one slot, and call it `last` too. Then repeat this for each job:

```stet
job = heap.insert(0, 1)
_ = heap.link(job, 0, list)
for _ in 0..4 {
  item = heap.insert(0, 2)
  _ = heap.link(item, 0, heap.target(list, 0))
  _ = heap.link(item, 1, list)
  _ = heap.link(list, 0, item)
  _ = heap.unroot(item)
}
_ = heap.unroot(last)
last = job
```

Each job should take a few dozen steps. It frees at most one object, and the new job has a root and links straight to the list, so this is none of the costly cases in README.md. Instead the average grows with the list:

| Jobs | Steps for each | Time in all |
|-|-:|-:|
| 1,000 | 17,243 | 0.2 s |
| 10,000 | 171,935 | 16 s |
| 25,000 | 439,914 | 106 s |
| 25,000, with three items each and not four | 36 | 0.02 s |
| 25,000, with a root kept on `list` | 10 | 0.02 s |

A tree that never changes does it too. Give a folder n children that link back to it. Then, again and again, insert ten jobs that link to the folder, and unroot ten of the eleven rooted objects at random. (The first time, the folder is one of those.) Each job took 58 steps with 1,000 children, 516 with 10,000, and 12,851 with 200,000, where 200,000 jobs took 98 s.

**2. Deleting an item from a doubly linked list searches much of the list, if the item's own links are emptied first.** Insert n + 2 objects with two slots, link each to the next by slot 0 and to the one before by slot 1, and keep roots on just the two ends. Delete the n others in random order, each like this:

```stet
next = heap.target(item, 0) else panic("it isn't an end")
previous = heap.target(item, 1) else panic("it isn't an end")
_ = heap.unlink(item, 0)
_ = heap.unlink(item, 1)
_ = heap.link(previous, 0, next)
_ = heap.link(next, 1, previous)
```

Each should take a few steps, since it involves three neighbors and frees one of them. It took 1,175 steps on average for n = 1,000, 12,403 for 10,000, and 123,553 for 100,000, which was 104 s in all. Without the two `unlink` calls, that's 6 steps and 0.04 s. README.md warns of rejoining a list the other way round, and of letting go of an end, but this list keeps its order and both its roots.

### For the owner to decide
README.md or NOTES.md names each of these, and each could hurt a user.

- **A late log that links to an unmarked file closes before other late objects.** Insert job, file, log and metrics, link log→file, and mark log and metrics. `clear` gives [job] [log] [file] [metrics], so whatever metrics writes to the log is lost. With no marks, metrics is ahead of the log, and the ticket says that late ones keep today's order. [job] [metrics] [log] [file] would keep it, but put a late object ahead of the file. Marking the file too gives that order. This is the open question in NOTES.md.
- **A late object isn't always held back as far as links allow,** though the comment on `OrderedHeap` in cyclefree.stet says so. Insert config, socket, metrics and log. Link log→config, metrics→config and metrics→socket, and mark log and metrics. `clear` gives [log] [metrics] [socket] [config], so the log is first of all. The links allow [metrics] [socket] [log] [config].
- **Dropping a heap without `clear` ignores marks.** Of three values with their own `cleanup`, the late one was closed second.
- **Another heap's handle is accepted.** With one object in each of two heaps, the first heap's handle marked the second heap's object, and then freed it.
- **The three costly edits** each took 28,000 to 71,000 steps on 10,000 objects, or 3 to 5 s for 10,000 edits. So did moving a doubly linked list's only root to a random item, which only README.md's general warning covers.
- **Running out of memory stops the program.** `insert` with a billion slots did, under a limit of 4 GB, and gave no `:full`.

## 2027-01-08, second review, at 5cd0278
I found two more bugs. One takes minutes where a fraction of a second would do, and the other runs cleanups in the wrong order. No call returned a wrong answer or panicked. The code hasn't changed since the first review, so its bugs are still open.

### What I tried
All of it was from another project that imports the package.

- About 45 patterns of edits, each in three variants, at two sizes, and with narrow and wide objects. They included splay and search trees, pairing heaps, document trees with sibling links, caches, growing arrays and lists of containers. Most cost about the same at both sizes.
- Seven million random edits to long rings with hubs and a moving root. At intervals, `size` and `each` matched a trace from the root.
- The real limits. Over 2^32 objects were inserted, marked and freed in turn, and the first one's handle never came back to life. An object took 4,294,967,295 roots, was refused one more, and was freed by the last `unroot`.
- Values that are empty, NaN or 70 KB, or that hold handles. `get`, `each` and freeing didn't copy a large list.
- Failing partway through cleanup, and testing and releasing a program that imports the package.

### Bugs
**1. Moving one of eight tabs to the front of their list searches the tabs' contents, if those link back to their tab.** In an `ObjectHeap<Int>`, insert `head` with two slots, and then eight tabs with three. Link those nine in a ring, each to the next by slot 0 and to the one before by slot 1, and unroot the tabs. On each turn, pick `tab` at random, move it to the front and give it five items:

```stet
heap.root(tab)
next = heap.target(tab, 0) else panic("it's a ring")
previous = heap.target(tab, 1) else panic("it's a ring")
_ = heap.link(previous, 0, next)
_ = heap.link(next, 1, previous)
first = heap.target(head, 0) else panic("it's a ring")
_ = heap.link(tab, 1, head)
_ = heap.link(tab, 0, first)
_ = heap.link(first, 1, tab)
_ = heap.link(head, 0, tab)
_ = heap.unroot(tab)
for _ in 0..5 {
  item = heap.insert(0, 2)
  _ = heap.link(item, 0, heap.target(tab, 2))
  _ = heap.link(item, 1, tab)
  _ = heap.link(tab, 2, item)
  _ = heap.unroot(item)
}
```

A turn should take a few dozen steps, by SPEC.md's "ordinary edits should touch very few objects" and rule 5 in NOTES.md. Nothing is freed, every tab stays within a few links of a root, and README.md lists moving to the front as a cheap edit. Instead the average grows with the tabs' contents:

| Turns | Steps for each | Time in all |
|-|-:|-:|
| 1,000 | 698 | 0.006 s |
| 10,000 | 6,204 | 0.6 s |
| 100,000 | 69,174 | 157 s |
| 100,000, without the items' links back | 20 | 0.09 s |
| 100,000, with a root kept on each tab | 10 | 0.14 s |
| 100,000, with the tabs taken in rotation | 15 | 0.12 s |

An ordered heap took the same steps for 10,000 turns. Reordering eight growing sections of a document tree is slow too. This resembles the first review's bug 1, but there the items were added in the middle of a handover. Here each move is over before any is added, so try a fix on both.

**2. If a `take` loop over the groups fails partway, the remaining values are cleaned up backwards.** Give each value a `cleanup` that prints its name. Insert writer, file, job and log, link writer→file, and mark log. Then loop as README.md says to for values that can't be copied, with a `flush` that fails for the job:

```stet
groups = heap.clear()
for group in take groups {
  for member in take group { flush(member.value) }
}
```

They should close as job, writer, file, log, since README.md's next sentence is "If values have their own `cleanup`, dropping the groups runs those in order". They closed as job, log, file, writer, in a release too. So the writer's cleanup would find its file and the log both closed, and nothing warns of it. Without the two `take`s, the same failure gives the right order.

The list that `clear` returns is right. Stet promises no order when such a loop exits early (`stet doc 7.7`), so it's README.md's promise that's broken, and not rule 9.

### For the owner to decide
- **Moving a balanced tree's only root to a random node searches most of the tree,** though its nodes link to their parents, and the top is at most 13 links away. A move took 6,805 steps with 1,000 nodes, and 63,702 with 10,000, where 10,000 moves took 5 s. With a root kept on the top, it averages under one step. Only README.md's general warning covers this, and rule 5 names trees. Is it an ordinary edit?
- **One `clear` can cost more than README.md allows.** Insert a million objects, unroot them in order, and `clear`. Then insert one and `clear` again. That took a million steps, though the heap had held just one object "since it was last cleared". Later ones took one step, so I don't count it as a bug.
