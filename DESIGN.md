# How it works
This page is for the package's programmers. README.md has all that a user needs.

## Repairs
Each object is supported by a root or by one link, whose owner is its parent. A parent ranks below its child, so a chain of parents can't loop (core/forest.stet). Only the loss of a support starts a repair:

1. A referrer that ranks below the orphan can't be its descendant, and adopts it with its whole subtree. Changing one rank is often enough to get one (core/adoption.stet).
2. Otherwise the orphan is loosened, and its children look for adopters in turn (core/repair.stet).
3. Between turns of loosening, the repair climbs from referrers of higher rank (core/climbing.stet). One that leads to a root adopts, once the ranks above it have been lowered to make room (core/ranks.stet). An object on the way that has a root, or a recent link from near one, leaves its parent for that. An object with many referrers asks the latest of them first (core/arrivals.stet).
4. A search that goes on also climbs from the heap's latest roots and links. If one of those is beneath an orphan, just the path down to it is loosened, and is then reattached from the bottom (core/leads.stet).
5. Loose objects that can still be reached from the forest are reattached, and the rest are freed.

Steps 3 and 4 are called the rescue (core/rescue.stet), and core/fuel.stet says how much work each part of it may do.

## Memory
A large heap mostly waits for memory, so the rest of the design is about touching less of it:

- An object's value, slots and latest referrers share one cache line (core/graph.stet). Further referrers go in a bag (core/bags.stet).
- A handle is checked against one byte, in a list that stays in the cache (core/registry.stet).
- The newest objects don't tell old ones about their links. If they lose their last root while they're young, they all go at once (core/nursery.stet). So does the whole heap, when its last root goes.

## The ordered heap
An ordered heap has a plain one inside it, which decides what's freed (core/ordered.stet). A ledger keeps each object's value, its age, its mark and a copy of its links (core/ledger.stet). From those it finds the rings among the freed objects (core/rings.stet), works out how late each group may come (core/stages.stet), and gives each group its turn (core/schedule.stet).

## Where the proofs are
The claims are on the calls in core/heap.stet and core/ordered.stet, and core/laws.stet and core/ordered_laws.stet draw the rules from them. The forest's proofs use only a plain view of the graph (core/view.stet). Lemmas are in core/proofs/, and `stet doc core/repair.stet --code` prints a file without its proofs.

## Branch counts
package.counts tells the compiler which branches are common. It goes by the functions' names, so after a renaming or a large change in core/, take it again with `stet build bench/busy/main.stet -o tmp/busy --profile --for-package -- tmp/busy 300000 3000000 1`.
