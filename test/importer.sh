#!/bin/sh
# Uses the package from another project. Its own tests can compare handles whatever it exports, so
# only this shows that its users can. It also shows that they don't have to prove its claims again.
set -e
. test/enter-project.sh
cat > src/main.stet <<'END'
import local/cyclefree { Drain, Handle, ObjectHeap, OrderedHeap }

unique type File { number: Int }

fn File.close(take self) -> Int { @number }

fn cleans_up_in_order() -> Bool {
  var heap = OrderedHeap<File>.new(), open = Set<Handle<File>>(), closed = List<Int>()
  files = List.filled_by(3, number => heap.insert(File { number }, 1))
  open.extend(files)
  _ = heap.link(files[0], 0, files[2])
  if edit heap.get(files[1]) is some(file) { file.number = 7 }
  for member in Drain(heap.clear()) {
    open.swap_remove(member.handle)
    closed.push(member.value.close())
  }

  closed == [7, 0, 2] and open.is_empty() and heap.size == 0
}

fn main() -> u8 {
  if not cleans_up_in_order() { return 1 }
  var heap = ObjectHeap<Int>.new(), names = Map<Handle<Int>, Text>()
  (gull, tern) = (heap.insert(1, 1), heap.insert(2, 0))
  names[gull] = "gull"
  names[tern] = "tern"
  _ = heap.link(gull, 0, tern)
  if edit heap.get(tern) is some(value) { value += 1 }
  linked = heap.target(gull, 0) else return 1
  if linked == tern and linked != gull and names.get(linked) == "tern" { 0 } else { 1 }
}
END
stet run src/main.stet
stet prove > report
if grep -q '^Proved' report; then
  echo "A program with no claims had to prove the package's:"
  cat report
  exit 1
fi
