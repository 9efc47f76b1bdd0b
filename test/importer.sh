#!/bin/sh
# Uses the package from another project. Its own tests can compare handles whatever it exports, so
# only this shows that its users can. It also shows that they don't have to prove its claims again.
set -e
package=$PWD
project=$(mktemp -d)
trap 'rm -rf "$project"' EXIT
cd "$project"
stet new . tool empty
stet add "$package" local/cyclefree
rm -f src/*.tests
cat > src/main.stet <<'END'
import local/cyclefree { Handle, ObjectHeap }

fn main() -> u8 {
  var heap = ObjectHeap<Int>.new(), names = Map<Handle<Int>, Text>()
  (gull, tern) = (heap.insert(1, 1), heap.insert(2, 0))
  names[gull] = "gull"
  names[tern] = "tern"
  _ = heap.link(gull, 0, tern)
  if edit heap.get(tern) is some(value) { value += 1 }
  linked = heap.target(gull, 0) else return 1
  if linked == tern and linked != gull and names.get(linked) == "tern" { 0 } else { 1 }
}
END
stet run src/main.stet
stet prove > report
if grep -q '^Proved' report; then
  echo "A program with no claims had to prove the package's:"
  cat report
  exit 1
fi
