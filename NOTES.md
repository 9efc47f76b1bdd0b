# Notes

## Open questions
**Does a tree with very wide nodes count as balanced, for rule 13?** A selection pays for every slot of the nodes that it passes, and more if they keep their children in long lists of siblings. I took those for the costly edits that you've accepted, of moving among a wide object's children and moving a long list's only root. Is that right?

## Rules that must always hold
The first eight hold of plain and ordered heaps, and still do after a heap has been emptied.

1. After every operation, the heap holds exactly the objects that its roots can reach. Nothing that I can reach is freed, and no garbage stays, even in a ring.
2. Each freed value comes back to me once, from the very call that made it unreachable.
3. No object is ever adopted by its own descendant. Following supporters from any object ends at a root.
4. Removing a link that isn't a supporting one frees nothing and starts no search.
5. An ordinary edit touches very few objects, however large the heap is.
6. A handle to a freed object never finds another object, and a call that's refused changes nothing.
7. A call makes the edit that I asked for, and leaves every other surviving object's value, links and roots alone.
8. Every call ends, and `insert` is refused only when the heap's 32-bit numbers are running out.
9. An ordered heap never hands an object back before one that links to it, unless each leads to the other. Then they come in the same group, and only then.
10. A mark keeps nothing alive. Each call frees the same objects as it would with no marks.
11. An object's mark changes only when I mark or unmark that object.
12. If I move freed values out with a `Drain`, and fail or stop at any point, each one that I haven't taken is cleaned up exactly once, in the order that the heap gave.
13. On either kind of heap, handing over a container, moving it to the front of a list, and selecting another node of a balanced tree take, on average, work that barely grows with how much they hold.

## Other rules
- Decided: an object has a fixed number of slots, chosen when it's inserted, and each slot holds one link or none. An object that has to grow is replaced by a larger one.
- Decided: the call that cut the link hands the dead objects' values back to its caller, who does the cleanup. The heap runs no finalizers.
- Decided: "very few objects" means that on lists, queues, rings and trees, the average work for an edit barely grows with the size of the structure. A single edit may still cost more.
- Decided: the five costly edits in README.md aren't ordinary, and it has to warn of them. They include emptying a list item's own slots before joining its neighbors, and moving a long list's only root to a distant item.
- Decided: using another heap's handle is the caller's mistake. A heap doesn't refuse one, and may edit or free one of its own objects instead. README.md has to warn of that.
- Decided: rule 9 outranks marks. A late object that leads to an unmarked one, as a log may to its file, waits for every unmarked object that no late one leads to. Then it comes back, ahead of its file.
- Decided: a ring with both kinds of member waits in the same way, and stays one group, with its late members last.
- Decided: a late object that leads to no unmarked one comes after all the unmarked ones. So it also comes after such a log, even if it's the newer of the two. README.md has to advise marking whatever a late object needs.
- A plain heap returns the values that one call frees in no promised order.
- An ordered heap returns groups. Of those that rule 9 lets come next, one with no late member goes first, or else one that has or leads to an unmarked object that the same call freed. Among equals, it's the one with the newest member. Only inserting an object sets its age.
- A group's unmarked members come first and then its late ones, each newest first.
- Only an ordered heap has marks. A new object isn't late, marks aren't counted, and marking or unmarking starts no search. Marking, unmarking or asking about a freed object is refused with `:freed`.
- Each member of a group has its latest value and the handle that it had.
- Rule 12 covers a failure, a `break`, a `return` and dropping the drain. After a panic, Stet itself chooses the order, and README.md has to warn of that.
- `clear` empties either kind of heap. It removes every root, returns everything as one freeing, and is never refused.
- A refused `insert` drops the value that it was given.
- `:full` is only about the heap's 32-bit numbers. No call is refused for lack of memory.
- Pointing a slot at the object that it already links to does nothing, and so does emptying an empty slot.
- Which referrer supports an object is the heap's choice, and any repair may change it. An object that has a root may still be supported by a link, and a new object often is from the moment that it's first linked to.
- The numbers in `work()` are the heap's own measure, and may differ between versions.
