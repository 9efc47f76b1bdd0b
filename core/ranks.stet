// Makes room among the ranks.
//
// Lowering an object's rank never upsets its children, and an object that a root supports has no
// parent to upset. So room can always be made by lowering a chain of ancestors.

part of forest

// Lowers `bottom` and as many of its ancestors as it takes to fit `reserved` more generations
// between it and `ceiling`. Returns the gap to leave between those generations. If more than `fuel`
// objects would have to move, it changes no rank and returns none.
//
// The more objects are involved, the wider the gaps that it insists on, as in Dietz and Sleator's
// order maintenance. So a long climb leaves room for many edits, and seldom has to be repeated.
fn Forest.make_room(edit self, bottom: ObjectId, ceiling: Int, reserved: Int, fuel: Int) -> Int? {
  var count = 0, next = some(bottom), gap = @spacing
  while next is some(id) {
    room = ceiling - @graph.object(id).rank
    gaps = count + reserved + 1
    if room >= gaps * min(gaps, @spacing) {
      gap = room / gaps
      break
    }

    if count >= fuel { return none }
    @work.steps += 1
    count += 1
    next = @parent(id)
  }

  @work.steps += count
  next = bottom
  for height in 1..=count {
    id = next else panic("these ancestors were just counted")
    @set_rank(id, ceiling - (reserved + height) * gap)
    next = @parent(id)
  }

  gap
}

fn Forest.set_rank(edit self, id: ObjectId, rank: Int) { @graph.object(id).rank = rank }
