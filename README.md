# cyclefree
This is a Stet package for programs that need cleanup at a predictable moment, even when their objects form rings. You put objects in a heap, link them to one another, and keep a *root* on each one that your program holds directly. The heap frees an object as soon as no root can reach it, and the call that cut the last path returns the freed values for you to clean up. There's no collector to run.

Add it to your project with `stet add PATH/TO/cyclefree local/cyclefree`.

```stet
import local/cyclefree { ObjectHeap }

fn main() {
  var heap = ObjectHeap<Text>.new()
  window = heap.insert("window", slots: 1)  // A new object has one root.
  button = heap.insert("button", slots: 1)
  _ = heap.link(window, 0, button)
  _ = heap.link(button, 0, window)
  _ = heap.unroot(button)  // This frees nothing, since the window leads to the button.
  for name in heap.unroot(window) { Console.print("closing the {name}") }  // This frees both.
}
```

This prints "closing the button" and "closing the window". An `ObjectHeap`, also called a plain heap, promises no order for them. If the order matters, use an [ordered heap](#cleaning-up-in-order).

demo/main.stet is a longer example, which also asks the heap why an object is still alive. Try it with `stet build demo/main.stet -o tmp/demo && tmp/demo`. If you want to change the package itself, [DESIGN.md](DESIGN.md) says how it works.

## Calls
An object has a value, a count of roots, and a fixed number of slots, each of which is empty or links to an object. A `Handle<T>` names an object, and can be copied, compared and used as a key.

| Call | What it does |
|-|-|
| `insert(value, slots)` | Adds an object with empty slots and one root, and returns its handle. |
| `link(owner, slot, target)` | Points a slot at an object, in place of any old link. Returns the freed values. |
| `unlink(owner, slot)` | Empties a slot. Returns the freed values. |
| `root(object)` | Adds a root. |
| `unroot(object)` | Removes one root. Returns the freed values. |
| `clear()` | Removes every root, and returns all the values. It's never refused. The heap can be used again, and no earlier handle will find anything. |
| `get(object)`, `has(object)` | Find an object's value, which you can change in place, unless it has been freed. |
| `target(owner, slot)`, `slot_count(object)`, `root_count(object)` | Read the graph. |
| `size`, `each(visit)` | Count or visit the objects. `each` takes time for as many as the heap has ever held at once. |
| `supporter(object)`, `is_supporting(owner, slot)` | Show what keeps an object alive. The heap picks a root or one link to *support* each object, and that link's owner is its supporter. |
| `work()` | Counts the searches for a new support so far, and their steps. |

- **A handle keeps nothing alive,** even inside another object's value. Only roots and links do. To move an object, make the new link first, or root it until you're done.
- Use a handle only with the heap that it came from. Another heap may take it for one of its own, and edit or free the wrong object.
- A call fails with a `Refusal` if an object was `:freed`, has `:no_such_slot` or is `:not_rooted`, or if the heap is `:full`. Ids are 32 bits, so there's room for about four billion objects. The slots of objects that have more than five count toward that too.

## Cleaning up in order
Make an `OrderedHeap`, and link each object to the ones that it needs. If every cleanup uses one object, such as a log, you can mark it as *late* instead of linking them all to it.

```stet
import local/cyclefree { OrderedHeap }

fn main() {
  var heap = OrderedHeap<Text>.new()
  writer = heap.insert("writer", slots: 1)
  file = heap.insert("file", slots: 0)
  log = heap.insert("log", slots: 0)
  _ = heap.link(writer, 0, file)
  heap.mark_late(log)  // Without this, the log would be first, since it's the newest.
  for group in heap.clear() {
    for member in group { Console.print("closing the {member.value}") }
  }
}
```

This closes the writer, then the file, and then the log. `stet run demo/ordered/main.stet` runs a longer example, which has a ring.

An ordered heap has a plain heap's calls and refusals, and frees the same objects in the same calls. But `link`, `unlink`, `unroot` and `clear` return a list of groups, which is empty if nothing was freed. A `Group<T>` is a `List<Freed<T>>`. Each member has its latest `value`, and the `handle` that it had, which you can drop from your own tables.

Only an ordered heap has marks. `mark_late(object)` puts one on, `unmark_late(object)` takes off any that's there, and `is_late(object)` says whether there is one. A new object is unmarked, and marking it twice is the same as marking it once. These calls free nothing and start no search, and they're refused with `:freed` if the object has been freed.

### The order
These rules are about just the objects that one call frees.

1. Objects that all lead to one another by links are one group. Any other is a group by itself.
2. A group comes after every other group that links to it, whatever their marks.
3. Of the groups that could come next, one with no late member goes first. Failing that, it's one that has or leads to an unmarked object, and failing that, any other.
4. Among equals, it's the group with the newest member. The newest is the one that was inserted last, and no call changes an object's age.
5. Within a group, the unmarked members come first and then the late ones, each newest first.

So a late object that leads to no unmarked one comes after all the unmarked ones. A late log that does link to an unmarked file comes before that file, and is only sure to wait for the unmarked objects that no late one leads to.

- **Mark whatever a late object needs, too,** such as a log's file, and link to it. Otherwise the log and its file may be closed before another late object that still writes to the log.
- **A mark keeps nothing alive.** Keep a root on the log for as long as later calls' cleanups need it.
- **No order is safe within a ring,** so you may want to flush all its members before you close any.
- **Call `clear` before you drop a heap.** If values have their own `cleanup`, dropping the groups runs those in order, but dropping the heap itself promises no order.

### Moving values out
To take values that can't be copied, give the groups to a `Drain`. It hands out one member at a time, with its `value`, its `handle`, and `ends_group`, which is true of the last member of each group. If you fail, break or return, the values that you haven't taken are cleaned up in the heap's order.

```stet
import local/cyclefree { Drain, OrderedHeap }

unique type Resource { name: Text } cleanup Console.print("closing the {name}")

data FlushFailed {}

fn flush(take resource: Resource) {
  if resource.name == "writer" { fail FlushFailed {} }
}

fn shut_down(edit heap: OrderedHeap<Resource>) {
  for member in Drain(heap.clear()) {
    flush(take member.value)
    if member.ends_group { Console.print("that group is done") }
  }
}

fn main() {
  var heap = OrderedHeap<Resource>.new()
  writer = heap.insert(Resource { name: "writer" }, slots: 1)
  file = heap.insert(Resource { name: "file" }, slots: 0)
  _ = heap.insert(Resource { name: "job" }, slots: 0)
  log = heap.insert(Resource { name: "log" }, slots: 0)
  _ = heap.link(writer, 0, file)
  heap.mark_late(log)

  // The writer's flush fails, and they still close as job, writer, file, log.
  shut_down(edit heap) catch _ { Console.print("a flush failed") }
}
```

You can also keep a drain in a `var`, and call its `next()`. A value that you've taken is yours, so drop it before you take the next or drop the drain.

- **Don't move values out with `for group in take groups` or `for member in take group`.** If such a loop ends early, Stet promises no order for the rest, and closes them backwards today. A loop that calls `pop` or `swap_remove` loses the order too.
- **A panic doesn't keep the order,** even in a drain. If a panic or a limit stops an isolated task, Stet runs its cleanups newest first. If it ends the program, none run.

## Cheap and costly edits
An ordinary edit to a list, queue, ring or tree takes, on average, work that barely grows with its size. That includes handing a container to a new holder, moving it to the front of a list and selecting another node of a balanced tree, even if the items link back to what holds them.

**Let go of an old holder or selection soon after you take the new one.** A handover costs more for each item that's added in between, and a selection for each link or root that's made in between. Work is counted in steps, each of which is one look at an object or a link. The first selection after a ring has been freed may take a few thousand.

**One call can still take a long time.** It visits all that it frees. It can also visit much that survives, if it cuts off a large subtree whose other ways to a root are all far from the cut or very deep. One edit of a random graph of a million objects takes 2.5 million steps. The heap also visits every object once in about 70 billion insertions, or sooner if there are other edits too.

These edits cost about as much as the whole structure, each time that they're made:

- Moving a cursor among the children of a wide object, if only their links back to it keep it alive. The heap has to go through them one by one. Give that object a root, and the moves are cheap. In the same way, a selection in a tree pays for every slot of the nodes between the old one and the new, and more if they keep their children in long lists of siblings.
- Cutting a long list far from both ends, and joining the parts the other way round.
- Letting go of one end of a doubly linked list, if that end supported it and only the far end is still held.
- Moving a long list's only root to a distant item. The heap visits every item in between. Keep a root on one end from the start, and the moves are cheap.
- Deleting from a doubly linked list, if you empty the item's own slots first. That leaves the list cut in two for a moment, and takes about 17,000 steps in a list of 10,000.

To delete an item in a few steps, join its neighbors first:

```stet
_ = heap.link(previous, 0, next)
_ = heap.link(next, 1, previous)  // This frees the item, so its own slots needn't be emptied.
```

If you do want them empty, root the item, join its neighbors, empty its slots, and then remove that root.

**One `clear` may take time for as many objects as the heap has ever held at once,** even if it has been cleared since. Say that you insert a million objects, unroot them in order, and clear. If you then insert one and clear again, that takes a million steps. Doing so again takes one step each time.

## Time and memory
These times are from a shared machine, where they vary by a factor of two or more, so use them only to compare one job with another.

A load like that of a busy interpreter or editor builds a million objects, makes ten million edits of about fifteen calls each, and lets everything go. It takes about 11 s and 95 MB on a plain heap, and 21 s and 240 MB on an ordered one.

These are a plain heap's means over a million edits, each of one or more calls:

| Edit | Steps, 1,000 objects | Steps, 1,000,000 | ns, 1,000 | ns, 1,000,000 |
|-|-:|-:|-:|-:|
| Take from a queue and add to it | 4 | 4 | 260 | 250 |
| Move a ring's only root to the next item | 7 | 7 | 160 | 160 |
| Move a random item to the front of a doubly linked list | 5 | 5 | 250 | 750 |
| Rotate a random node of a tree with parent links | 22 | 26 | 580 | 1,300 |
| Redirect a link in a random graph | 2 | 9 | 120 | 680 |

| Edit, on either kind of heap | Steps, small | Steps, large |
|-|-:|-:|
| Hand a list to the next job, which adds four items, over 1,000 or 25,000 jobs | 45 | 45 |
| Hand a folder of 1,000 or 200,000 children among jobs that come ten at a time | 2 | 2 |
| Move one of eight tabs to the front and add five items, over 1,000 or 100,000 turns | 21 | 22 |
| Move the only root of a tree with parent links to any of its 1,000 or 100,000 nodes | 172 | 287 |

| Job, among a million objects with an Int and two slots | ns, plain | ns, ordered |
|-|-:|-:|
| Add an object to a chain | 90 | 180 |
| Redirect a spare link at random | 210 | 240 |
| Make and free one object | 45 | 110 |
| Make and free a writer and its file | 95 | 820 |
| Free a chain of a million, for each object | 40 | 210 |
| Free a ring of a million, for each object | 120 | 220 |

| An object with an Int and | Bytes, plain | Bytes, ordered |
|-|-:|-:|
| 2 slots | 65 | 135 |
| 5 slots | 65 | 150 |
| 16 slots | 210 | 330 |

- Values are stored beside the links, so put a large one in a Box. Freed objects' memory is kept for later ones.
- An object with over five slots takes 12 more bytes for each, with their count rounded up to a power of two. One that over five links lead to takes 32 or more extra, and up to 8 more for each link if there are about twenty or more. Remembering the latest links takes a byte or two for each object.
- An id that has been reused over 220 times is slower to check, and takes 4 more bytes.
- Ordering n freed objects takes time in proportion to n log n and their slots, however many survive, and `work()` doesn't count it. While it runs, it needs about 65 more bytes for each, which includes the groups that it returns, and 40 for each link between them.

To time the busy load and the first three tables yourself, run these:

```sh
stet build bench/busy/main.stet -o tmp/busy && tmp/busy 1000000 10000000 1
stet build bench/main.stet -o tmp/bench && tmp/bench 1000000 1000000
stet build test/growth.stet -o tmp/growth && tmp/growth
stet build bench/ordered/main.stet -o tmp/ordered && tmp/ordered
```

## What's proved
These hold for every heap that the calls can make, plain or ordered, of any size, and whether or not it has been cleared.

- **The heap holds exactly what its roots reach.** After every call, a path of links leads from a root to each object. No call frees an object that a root would still reach.
- **Each freed value comes back once,** from the call that freed it, and `size` falls by that many.
- **No object is adopted by its own descendant.** Following supporters never loops, and ends at an object with a root. A supporter has exactly one supporting link to its child, and `is_supporting` is true of just those links.
- **Removing or replacing a link that isn't a supporting one frees nothing.** Every handle finds what it did before, no search starts, and `work()` stays the same.
- **A call does what it says, and no more.** After `link` or `unlink`, the slot holds what was asked for. `root` and `unroot` change one count by one, and `clear` leaves no object. `insert` gives a new object its value, empty slots and one root. Every other object that survives keeps its value, links and roots.
- **A freed object's handle never finds anything again,** and `insert` never returns the same handle twice. `has` is true just when `get` finds a value.
- **A call that's refused changes nothing.** `link`, `unlink`, `root` and `unroot` are refused exactly when an object is gone, the slot doesn't exist, or the count of roots would leave its range. Every call's `Refusal` gives a reason that's true.
- **`insert` is refused only when the heap's 2^32 numbers may run out.** A new heap has used one, and only `insert` uses more. An object with up to five slots takes at most one, and is refused only if no freed object's number can be reused. A wider one takes at most two for each slot.
- **Every call that edits the heap ends,** and so every search does.

Of an ordered heap, these are proved too:

- **The groups follow the five rules of [the order](#the-order).** So no object comes back before one that leads to it, unless they're in the same ring, and a late object waits as that section says.
- **A mark keeps nothing alive.** What a call frees depends only on roots and links. Marking and unmarking leave every value, age, link and root alone, and `work()` too.
- **An object's mark changes only when you mark or unmark that object.** A new object has none, and `is_late` reports it. The three calls are refused exactly when the object is gone.
- **The groups have just the objects that the call freed,** once each, with the handle that each had and the value that `get` would have found.
- **A `Drain` hands out each member of its groups once, in their order,** with its value and its handle. `ends_group` is true of just the last of each group. The drain holds just those that it has yet to hand out.

Where the proofs stop:

- They're about calls that return, and a call that panics counts as ending. It isn't proved that none panics. Indexes, sums and ranks that the compiler can't prove safe are checked at run time, and so are a few facts such as that an id is live.
- They're checked for heaps of Int, and for the calls that the demos make on heaps of Text.
- They're about one heap at a time. Nothing stops a handle, even a freed object's, from finding an object in another heap.
- They say nothing of time or memory.

Importing the package costs you no proofs. If a claim of your own rests on one of these, `stet prove` proves them again for your type of value, which takes a minute or two the first time.

## What's only tested
| Rule | Tests |
|-|-|
| Ordinary edits touch few objects. | bench/workloads.tests limits each workload's mean steps. test/large.stet does so on a million objects. tests/cursors.tests does so for a cursor on generated rings and lists. tests/growth.tests compares generated handovers, moves to the front and selections at two sizes, and test/growth.stet times large ones, and deletions from a list. |
| No call panics, and `each` visits every object once. | tests/model.tests compares both kinds of heap with a simple tracing model, on generated calls, random graphs, wide objects, long mixed sessions, and every graph of three objects with two slots. core/forest.tests takes the heap's internal numbers to their limits, and has searches follow hints that are out of date. test/busy.stet runs a million objects. |
| Ordering copes with long chains, rings and many late objects, and takes no time for survivors. Clearing a heap that was once large, again and again, is cheap on average. | test/ordered.stet times those with a million objects, and core/heap.tests limits `clear`'s steps. |
| A change that you make in place is in the value that comes back. Values needn't be copyable, and their cleanups run in order. | tests/ordered.tests. |
| If you stop partway through a `Drain`, the rest are cleaned up once each, in order. | tests/draining.tests does so on generated heaps, and test/draining.stet on a million objects. |
| A refused `insert` cleans up its value, and dropping a heap cleans up those that it holds, once each. | tests/dropping.tests. |
| Each whole program on this page runs as it's printed. | test/readme.sh. |
| Freed objects' cells, slots and bags are reused. | core/heap.tests, core/graph.tests and core/bags.tests. |
| Another package can compare handles and use them as keys, and has nothing to prove. | test/importer.sh. slow/importer-claims.sh, which is run by hand, tries one that has a claim of its own. |
