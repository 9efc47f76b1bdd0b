#!/bin/sh
# Proves a program whose own claim rests on the package's, with its own type of value, and which
# changes a value in place. That proves the package again for that type. Run it from the top folder.
set -e
. test/enter-project.sh
cat > src/main.stet <<'END'
import local/cyclefree { Handle, ObjectHeap, OrderedHeap }

data Node { name: Text, weight: F64 = 1.0, tags: Map<Text, Int> = Map() }

fn add_node(edit heap: ObjectHeap<Node>, name: Str) -> Handle<Node> {
  claim if succeeds { heap.has(result) }

  heap.insert(Node { name }, 1)
}

fn shut_down(edit heap: OrderedHeap<Node>) {
  claim heap.size == 0

  for group in heap.clear() {
    for member in group { Console.print(member.value.name) }
  }
}

fn main() {
  var ordered = OrderedHeap<Node>.new()
  heron = ordered.insert(Node { name: "heron" }, 1)
  if edit ordered.get(heron) is some(node) { node.weight += 1.0 }
  shut_down(edit ordered)

  var heap = ObjectHeap<Node>.new()
  gull = add_node(edit heap, "gull")
  tern = add_node(edit heap, "tern")
  _ = heap.link(gull, 0, tern)
  if edit heap.get(tern) is some(node) { node.weight += 1.0 }
  _ = heap.unroot(tern)
  for node in heap.unroot(gull) { Console.print(node.name) }
}
END
stet prove --fresh
