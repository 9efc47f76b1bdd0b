// Why an ordered heap's ledger always agrees with the plain heap inside it.

part of ordered

// They have the same objects, with the same handles and links, and each plain value is its own id.
spec fn agree<T: Owned>(ledger: Ledger<T>, contents: Contents<Int>) -> Bool {
  opaque
  every id: ObjectId {
    if ledger.member(Int(id)) is some(member) {
      contents.value(id) == Int(id)
        and contents.generation(id) == member.handle.generation
        and contents.targets_of(id) == ledger.targets(Int(id))
    } else {
      not contents.has(id)
    }
  }
}

proof fn agree_on_entry<T: Owned>(
  ledger: Ledger<T>,
  earlier: Ledger<T>,
  plain: ObjectHeap<Int>,
  was: ObjectHeap<Int>,
  new: Handle<T>,
  value: T,
  slots: Int,
) {
  require agree(earlier, was.contents()), plain.has_gained(was, inner(new), Int(new.id), slots)
  require plain.has_gained_by_id(was, inner(new), Int(new.id), slots)
  require ledger.has_entered(earlier, new, value, slots)
  claim agree(ledger, plain.contents())

  plain.finds()
}

proof fn agree_on_link<T: Owned>(
  ledger: Ledger<T>,
  earlier: Ledger<T>,
  was: ObjectHeap<Int>,
  owner: Handle<Int>,
  slot: Int,
  target: Handle<Int>?,
) {
  require agree(earlier, was.contents()), was.has(owner)
  require ledger.has_written(earlier, Int(owner.id), slot, target?.id else nobody)
  claim agree(ledger, was.contents_after(:link(owner, slot, target)))
}

// The plain heap returns the id of each object that it has lost, once.
proof fn names_the_freed<T: Owned>(
  ledger: Ledger<T>,
  contents: Contents<Int>,
  was: Contents<Int>,
  freed: [Int],
) {
  require ledger.is_valid(),
    agree(ledger, was),
    contents.lost(was, freed),
    was.values.size <= 1 << 32
  claim ledger.has_each_once(freed)
  claim every id: ObjectId { freed.has(Int(id)) == (was.has(id) and not contents.has(id)) }

  prove are_own_ids(was.values) and are_own_ids(contents.values)
  prove every id: Int {
    freed.count_of(id) == Int(is_filled(was.values, id)) - Int(is_filled(contents.values, id))
  }
}

spec fn are_own_ids(values: [Int?]) -> Bool {
  every at, value in values { value is none or value == at }
}

spec fn is_filled(values: [Int?], at: Int) -> Bool {
  0 <= at < values.size and values[at] is not none
}

proof fn agree_on_removal<T: Owned>(
  ledger: Ledger<T>,
  earlier: Ledger<T>,
  contents: Contents<Int>,
  was: Contents<Int>,
  freed: [Int],
) {
  require earlier.is_valid(),
    agree(earlier, was),
    contents.lost(was, freed),
    was.values.size <= 1 << 32
  require ledger.has_removed(earlier, freed)
  claim agree(ledger, contents)

  names_the_freed(earlier, contents, was, freed)
}

// What each handle finds.
internal proof fn OrderedHeap.finds(self) {
  claim every object: Handle<T> {
    member = @ledger.member(Int(object.id))
    @has(object) == (member?.handle == object)
      and identical(
        @get(object),
        if @has(object) and member is some(found) { some(found.value) } else { none },
      )
  }

  @plain.finds()
}

internal proof fn OrderedHeap.finds_link(self, owner: Handle<T>, target: Handle<T>) {
  require @has(owner), @has(target)
  claim @ledger.links(owner, target)
    == any slot in 0..@slots_of(owner) { @links_to(owner, slot, target) }

  @plain.finds()
}

proof fn OrderedHeap.inserted(self, earlier: OrderedHeap<T>, new: Handle<T>, value: T, slots: Int) {
  require @ledger.has_entered(earlier.ledger, new, value, slots)
  require not earlier.plain.contents().has(new.id)
  claim @has_newest(earlier, new, value)

  @finds()
  earlier.finds()
}

// `written` is the ledger once it had any new link, and before it lost anything.
proof fn OrderedHeap.changed(
  self,
  earlier: OrderedHeap<T>,
  written: Ledger<T>,
  change: Edit<Int>,
  freed: [Int],
  groups: [Group<T>],
) {
  require any ids: List<Int> { @plain.made(earlier.plain, change, ids) }
  require @size + freed.size == earlier.size, groups.sum(group => group.size) == freed.size
  require @ledger.has_removed(written, freed), @ledger.handed_back(written, groups)
  require if change is :link(owner, slot, target) {
    @plain.has(owner)
      and written.has_written(earlier.ledger, Int(owner.id), slot, target?.id else nobody)
  } else {
    identical(written, earlier.ledger)
  }

  claim @made(earlier, change, groups)

  @finds()
  earlier.finds()
  if change is :link(owner, slot, target) {
    @ledger.ignores_link(
      written,
      earlier.ledger,
      Int(owner.id),
      slot,
      target?.id else nobody,
      groups,
    )
  }
}
