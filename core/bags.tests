import random

fn Bags.items(self, bag: BagId) -> List<u32> {
  List.filled_by(@entry_count(bag), index => @entry(bag, index)).filter_map(item => item).sorted()
}

// A narrow range of items makes many copies of each, and so long probes.
test "bags hold what was put in them, as they grow and shrink" (seed: u32) {
  set_time_limit(120s)
  var rng = random.new(seed), bags = Bags.new(), ids = [empty_bag; 3]
  var models = List.filled(3, List<u32>())
  range = [5, 100, 0xffff_ffff][seed % 3]
  for percent_added in [85, 10, 70] {
    for _ in 0..400 {
      at = rng.below(3)
      edit model = models[at]
      if rng.below(100) < percent_added {
        item = u32(rng.between(1, range))
        model.push(item)
        ids[at] = bags.add(ids[at], item)
      } else if not model.is_empty() {
        ids[at] = bags.remove(ids[at], model.swap_remove(rng.below(model.size)))
      }

      expect (ids[at] == empty_bag) == model.is_empty()
      expect bags.entry_count(ids[at]) <= 9 * model.size
    }

    for at, model in models { expect bags.items(ids[at]) == model.sorted() }
  }
}

test "a bag that's filled and emptied again needs no more memory" {
  var bags = Bags.new(), bag = empty_bag, sizes = List<Int>()
  for _ in 0..2 {
    for item in 1..=500 { bag = bags.add(bag, u32(item)) }
    for item in 1..=500 { bag = bags.remove(bag, u32(item)) }
    sizes.push(bags.words.size)
  }

  expect sizes[0] == sizes[1] and sizes[0] <= 2048
}

test "the first item stays easy to find when it's removed again and again" {
  var bags = Bags.new(), bag = empty_bag, reads = 0
  for item in 1..=5000 { bag = bags.add(bag, u32(item)) }
  while bag != empty_bag {
    for index in 0..bags.entry_count(bag) {
      reads += 1
      item = bags.entry(bag, index) else continue
      bag = bags.remove(bag, item)
      break
    }
  }

  expect reads < 10 * 5000
}
