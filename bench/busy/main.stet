// Times a busy session. The summaries go to standard output, and should never change. The times go
// to standard error.

import ./session { Session }

fn run(size: Size, edits: Int, seed: Int) {
  start = Clock.monotonic()
  var busy = Session.new(size, seed)
  built = Clock.monotonic()
  for _ in 0..edits { busy.edit_once() }
  edited = Clock.monotonic()
  live = busy.heap.size
  busy.let_go()
  end = Clock.monotonic()
  Console.print("{live} live after the edits, {busy.heap.size} at the end, {busy.summary}")
  Log.line(
    "ms: build {(built - start).ms()}, edit {(edited - built).ms()}, let go {(end - edited).ms()}"
  )
}

fn main() -> u8 {
  numbers = Env.args().map(arg => arg.to_int())
  if numbers is not [some(size), some(edits), some(rounds)] or size < 100 {
    Log.line("usage: busy OBJECTS EDITS ROUNDS, with at least 100 objects")
    return 2
  }

  for round in 0..rounds { run(size, edits, round) }
  0
}
