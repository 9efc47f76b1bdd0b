# Notes

## Rules that must always hold
The first eight hold of plain and ordered heaps, and still do after a heap has been emptied.

1. After every operation, the heap holds exactly the objects that its roots can reach. Nothing that I can reach is freed, and no garbage stays, even in a ring or with a mark.
2. Each freed value comes back to me once, from the very call that made it unreachable. The heap runs no finalizers.
3. No object is ever adopted by its own descendant. Following supporters from any object ends at a root.
4. Removing a link that isn't a supporting one frees nothing and starts no search.
5. An ordinary edit to a list, queue, ring or tree takes, on average, work that barely grows with its size, though a single one may cost more. That includes handing over a container, moving it to the front of a list, and selecting another node of a balanced tree, however much they hold. It leaves out the costly edits in README.md.
6. A handle to a freed object never finds another object, and a call that's refused changes nothing.
7. A call makes the edit that I asked for, and leaves every other surviving object's value, links and roots alone. An object's mark changes only when I mark or unmark that object.
8. Every call ends, and `insert` is refused only when the heap's 32-bit numbers are running out. No call is refused for lack of memory.
9. An ordered heap never hands an object back before one that links to it, whatever their marks, unless each leads to the other. Then they come in the same group, and only then.
10. If I move freed values out with a `Drain`, and at any point fail, break, return or drop the drain, each one that I haven't taken is cleaned up exactly once, in the order that the heap gave.

## Other rules
- Decided: README.md has to warn of the five costly edits, which include a selection that passes very wide nodes or long lists of siblings. It also has to warn of using another heap's handle and of the order after a panic, and advise marking whatever a late object needs.
- Decided: an object that needs more slots is replaced by a larger one.
- A refused `insert` drops the value that it was given.
- Pointing a slot at the object that it already links to does nothing, and so does emptying an empty slot.
- Which referrer supports an object is the heap's choice, and any repair may change it. An object that has a root may still be supported by a link, and a new object often is from the moment that it's first linked to.
- The numbers in `work()` are the heap's own measure, and may differ between versions.
