// What the two kinds of hint have in common.
//
// A hint is a recent link or root that may save a repair a long search. Arrivals are the latest
// links to one object (arrivals.stet), and leads are the whole heap's latest (leads.stet).

// Adds to a list that keeps its last `count` items, and up to twice as many.
internal inline fn remember<Item: Plain>(edit items: List<Item>, item: Item, count: Size) {
  if items.size >= 2 * count { items.remove_range(0, items.size - count) }
  items.push(item)
}
