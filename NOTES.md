# Notes

## Open questions
- SPEC.md doesn't say how an object's links are named. Here an object has a fixed number of slots, chosen when it's inserted, and each slot holds one link or none. An object that has to grow is replaced by a larger one.
- "Whatever can't be reattached is returned at once" is read as: the call that cut the link hands the dead objects' values back to its caller, who does the cleanup. The heap runs no finalizers.
- "Ordinary edits should touch very few objects" gives no number. It's read as: on lists, queues, rings and trees, the average work for an edit barely grows with the size of the structure. A single edit may still cost more.
- Are the three costly edits that README.md lists ordinary? They're taken not to be. The likeliest is a cursor among a wide object's children, when nothing else holds that object. To make that cheap, every `link` and `root` would have to leave a hint for the repair.
- Should a heap refuse another heap's handle? It doesn't, and may edit or free one of its own objects instead. To tell them apart, each handle would have to carry its heap's number, which `new` would take from its caller or from a port.

## Rules that must always hold
1. After every operation, the heap holds exactly the objects that its roots can reach. Nothing that I can reach is freed, and no garbage stays, even in a ring.
2. Each freed value comes back to me once, from the very call that made it unreachable.
3. No object is ever adopted by its own descendant. Following supporters from any object ends at a root.
4. Removing a link that isn't a supporting one frees nothing and starts no search.
5. An ordinary edit touches very few objects, however large the heap is.
6. A handle to a freed object never finds another object, and a call that's refused changes nothing.
7. A call makes the edit that I asked for, and leaves every other surviving object's value, links and roots alone.
8. Every call ends, and `insert` is refused only when the heap's 32-bit numbers are running out.

## Other rules
- The values that one call frees come back in no promised order.
- A refused `insert` drops the value that it was given.
- `:full` is only about the heap's 32-bit numbers. No call is refused for lack of memory.
- Pointing a slot at the object that it already links to does nothing, and so does emptying an empty slot.
- Which referrer supports an object is the heap's choice, and any repair may change it. An object that has a root may still be supported by a link, and a new object often is from the moment that it's first linked to.
- The numbers in `work()` are the heap's own measure, and may differ between versions.
