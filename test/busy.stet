// Runs the busy session on a million objects. The expected numbers come from the package's first
// version, which was built quite differently.

import ../bench/busy/session { Session, Summary }

fn main() -> u8 {
  var busy = Session.new(1_000_000, seed: 0)
  for _ in 0..2_000_000 { busy.edit_once() }
  busy.let_go()
  expected = Summary { made: 5_104_395, freed: 5_104_395, checksum: -1_999_734_043_511_872_873 }
  Console.print("got {busy.summary}, and expected {expected}")
  if busy.summary == expected and busy.heap.size == 0 { 0 } else { 1 }
}
