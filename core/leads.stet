// Finds the root or link that still holds an orphan's subtree, however far down that is.
//
// When a selection moves across a tree, loosening would visit most of the tree before it came to
// the new one. But a program takes its new hold shortly before it lets go of the old. So the forest
// keeps its latest roots and spare links as leads, and a repair climbs from those. If a climb meets
// an orphan, just that path is loosened, and it's reattached from the bottom up.
//
// Like arrivals, leads are only hints. Which objects are freed never depends on them.

part of forest

// A link to an object, or with `no_referrer`, a root on it.
data Lead { target: ObjectId, referrer: Referrer }

// A larger heap keeps more, since there's more to search once a lead has been forgotten.
inline fn Forest.note_lead(edit self, target: ObjectId, referrer: Referrer) {
  remember(edit @leads, Lead { target, referrer }, 16 + @graph.cells.size / 16)
}

// Called once leads have had their turn. If nothing is still loose, the next search is likely to be
// one that they can settle too, so they get all of its fuel from the start.
inline fn Forest.trust_leads_if_settled(edit self) {
  if @loose_count == 0 { @trusts_leads = true }
}

// Called once a search has reattached all that it can. What's still loose is garbage, which no lead
// could have saved.
inline fn Forest.distrust_leads_if_garbage(edit self) {
  if @loose_count > 0 { @trusts_leads = false }
}

// Returns what a turn with `fuel` may spend on leads, or none if they aren't worth trying.
inline fn Forest.fuel_for_leads(self, fuel: Int) -> Int? {
  // Leads are to old objects, which a repair in the nursery never meets.
  if @graph.ids.young_count > 0 { return none }
  if @trusts_leads { return fuel }
  if fuel < min_fuel_for_leads { none } else { fuel_for_untrusted_leads(fuel) }
}

// Tries each lead that's still current, latest first, until nothing is loose.
fn Forest.scan_leads(edit self, floor: Int, fuel: Int) {
  proved require @is_rescuing(floor)
  claim @is_rescuing(floor) and @rearranged(old self)
  claim terminates

  while @leads.last() is some(latest) and not @is_current(latest) {
    decreases @leads.size

    _ = @leads.pop()
  }

  var ration = Ration { end: @work.steps + fuel }
  for at in reverse 0..@leads.size {
    invariant @is_rescuing(floor) and @rearranged(old self)

    share = ration.next_share(@work) else break
    @work.steps += 1
    if @is_current(@leads[at]) { @rescue_along_lead(@leads[at], floor, share) }
    if @loose_count == 0 { break }
  }
}

fn Forest.is_current(self, lead: Lead) -> Bool {
  proved require @graph.is_valid()

  if lead.referrer != no_referrer { return @graph.has_spare_link(lead.referrer, lead.target) }
  @graph.ids.is_live(lead.target) and @graph.object(lead.target).roots > 0
}

// Loosens the path down to a lead that holds, and starts reattaching there. An object that has more
// slots than `fuel` is left for a later turn.
fn Forest.rescue_along_lead(edit self, lead: Lead, floor: Int, fuel: Int) {
  proved require @is_rescuing(floor)
  claim @is_rescuing(floor) and @rearranged(old self)

  path = @path_to_orphan(lead.target, floor, fuel) else return
  is_link = lead.referrer != no_referrer
  if is_link and not @try_climb_to_root(@graph.owner(lead.referrer), floor, fuel) { return }
  for id in reverse path {
    invariant @is_rescuing(floor) and @rearranged(old self)

    if @slot_count(id) > max(fuel, max_narrow_slots) { break }
    if @is_cut_off(id) and not @is_loose(id) { @loosen_out_of_turn(id) }
  }

  if not @is_cut_off(lead.target) {
    @offer_links(lead.target, floor, fuel)
  } else if is_link {
    _ = @try_referrer(lead.target, lead.referrer, floor, fuel)
  }
}

// Returns an object and its ancestors, if there are at most `fuel` and the last is cut off.
fn Forest.path_to_orphan(edit self, start: ObjectId, floor: Int, fuel: Int) -> List<ObjectId>? {
  proved require @graph.is_valid()
  claim identical(self, Forest { ..old self, work: @work })

  var path = List<ObjectId>(), id = start
  for _ in 0..fuel {
    if id == nobody or @graph.object(id).rank < floor { break }
    @work.steps += 1
    path.push(id)
    if @is_cut_off(id) { return path }
    id = @parent(id)
  }

  none
}

fn Forest.loosen_out_of_turn(edit self, id: ObjectId) {
  spec view = (old self).view()
  proved require @is_searching() and view.is_orphan(id)
  claim @is_searching() and @rearranged(old self) and @view().keeps_floors(view)

  position = @suspects[@first_orphan..].find_last_where(suspect => suspect == id)
  at = @first_orphan + (position else panic("every orphan is a suspect"))
  @work.steps += @suspects.size - at
  @suspects.swap(at, @first_orphan)
  @loosen(id)
  @first_orphan += 1
}
