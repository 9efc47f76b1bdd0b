// Decides how many steps each part of a rescue may take.
//
// Any one way to a root may be hopeless, so each split keeps it from using up what the others need.
// These numbers affect a repair's cost and its choice of supporters, but never what it frees.

part of forest

// Shares the steps up to `end` among a series of attempts, any of which may be hopeless.
type Ration { end: Int, share_end: Int = Int.max_value(), overruns: Size = 0 }

// An attempt gets one of this many parts of what's left, so that some remains for the next.
const first_parts = 2

// There are this many more parts after each attempt that uses up its share. If a share were always
// half, each hopeless attempt would double the cost of reaching those after it.
const parts_per_overrun = 4

// Returns the steps that the next attempt may take, if any are left.
inline fn Ration.next_share(edit self, work: Work) -> Int? {
  if work.steps >= @end { return none }
  @overruns += Int(work.steps >= @share_end)
  share = (@end - work.steps).ceil_div(first_parts + parts_per_overrun * @overruns)
  @share_end = work.steps + share
  share
}

// A crowded object's new holder is usually one of its arrivals, so they get most of its share. But
// they may leave out any link, so a quarter is kept for its full list of referrers.
inline fn fuel_for_arrivals(share: Int) -> Int { share * 3 / 4 }

// Detours have to leave this much for going straight up, which gets several times as far.
inline fn fuel_kept_from_detours(fuel: Int) -> Int { fuel / 2 }

// Most searches end in garbage, where no lead can help. So leads that aren't trusted wait for a
// turn with this much fuel, and a short search pays nothing for them.
const min_fuel_for_leads = 1024

// They get little more from later turns, so that they add little to freeing a large structure.
inline fn fuel_for_untrusted_leads(fuel: Int) -> Int { min_fuel_for_leads + fuel / 16 }
