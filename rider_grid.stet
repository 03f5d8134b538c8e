// A map of riders that many threads share. They move riders, search for the nearest free ones, and
// claim them or offer them rides. No call locks the whole map.

pub module

part offers, stripes, proofs/blocks, proofs/versions

import ./cell { Cell, OutOfDate }
import ./marks { Bit, Block, Mark, Notice, bit_of, block_side }
import ./old_entries { OldEntries, OldEntry }
import ./reminders { Due, Reminder }
import ./rider { Change, Hold, Rider }
import ./searches { Lane, Running }
import ./shortlist { Entry, Shortlist }
import ./tiles { Spot, Tiling, max_extent }
import ./trips { AddressBook, Gate, Ticket, Trip }

// The claims on these functions say where each horizon comes from, so no others may pass one.
claim never uses Stripes.sweep except [Grid.sweep, Grid.finish]
claim never uses Stripes.keep_horizon except [Grid.finish]
claim never uses Stripes.leave_old_entry except [Grid.finish]

// And the claims on these say that an offer is lapsed only by a time that the clock has reached.
claim never uses Stripes.lapse except [Grid.find_rider, Grid.remove]
claim never uses Stripes.lapse_some except [read_lapsing]

// An open trip is its rider's old entry, and only this function is proved not to close one early.
claim never uses Stripes.close except [Grid.finish]

// How many riders `claim_nearest` or `offer_nearest` asks for once it has failed to take one.
const runners_up = 8

pub type Extent = tiles.Extent
pub type Point = tiles.Point

// A map's size, and the side of its cells. Its points have an x from 0 up to `width` and a y from 0
// up to `height`, leaving out those two limits.
pub data Layout { width: Extent, height: Extent, cell_side: Extent }

fn Layout.tiling(self) -> Tiling {
  Tiling.covering(Spot { x: 0, y: 0 }, @width, @height, @cell_side)
}

// A free rider, at a place where they were during the call that returned this.
pub data Sighting { rider: Int, position: Point, version: Int }

// A dispatcher's hold on a rider, with the rider's position when this was returned.
pub data Claim { rider: Int, position: Point, version: Int }

// A ride that a rider may take until the deadline, with their position when this was returned.
pub data Offer { rider: Int, position: Point, deadline: MonotonicTime, version: Int }

pub type Status = free(Sighting) | claimed(Claim) | offered(Offer)

spec fn Status.describes(self, id: Int, rider: Rider) -> Bool {
  (said, hold): ((Int, Point, Int), Hold) = match self {
    :free(seen) => ((seen.rider, seen.position, seen.version), :free)
    :claimed(held) => ((held.rider, held.position, held.version), :claimed)
    :offered(offer) => ((offer.rider, offer.position, offer.version), :offered(offer.deadline))
  }

  said == (id, rider.spot.point(), rider.version) and hold == rider.hold
}

pub type Refusal =
  | off_map(Point)
  | unknown_rider(Int)
  | already_added(Int)
  | claimed(Int)
  | already_released(Int)
  | bad_answer_time(Duration)
  | already_ended(Int)

Refusal is Shown {
  fn text(self) -> Text {
    match self {
      :off_map(point) => "({point.x}, {point.y}) is off the map"
      :unknown_rider(rider) => "rider {rider} isn't on the map"
      :already_added(rider) => "rider {rider} is already on the map"
      :claimed(rider) => "rider {rider} can't be removed while they're claimed or on offer"
      :already_released(rider) => "this claim on rider {rider} has already ended"
      :bad_answer_time(time) => "an offer has to last over 0s and at most 24 hours, and not {time}"
      :already_ended(rider) => "this offer to rider {rider} has already ended"
    }
  }
}

// A handle on the map that's provided. Use it only inside the `with` that it was opened in.
pub type Grid { pub readonly layout: Layout, cells: Tiling, lane: Int }
  claim @cells == @layout.tiling()
  claim first_lane <= @lane < first_lane + lane_count

// Open one for each thread, and keep it. Threads can share a handle, but their searches then
// compete for a lock.
pub fn Grid.open() -> Grid uses Stripes { Stripes.open_grid(first_lane) }

// Puts a rider on the map. Any Int will do as an id. They're free, unless they signed off during a
// ride that has yet to be released, and then they come back with the same claim.
pub fn Grid.add(self, rider: Int, position: Point) fails Refusal uses Stripes, Clock {
  // Nothing in a rider's past locks them out.
  claim fails
    == (not (0 <= position.x < @layout.width and 0 <= position.y < @layout.height)
      or Grid.find_rider(_, rider) returned some(_))

  spot = @spot_at(position) else fail :off_map(position)
  ticket = Stripes.issue_ticket(@cell_of(spot), @layout) catch wrong { wrong.stop() }
  loop {
    adding = Stripes.begin_adding(home_key(rider), rider, spot, ticket)
    if adding is some(trip) { return @finish(trip) }

    // The id has an address, but it may be that of a rider who is on their way off the map.
    if @find_rider(rider) is not none {
      Stripes.cancel_ticket(ticket.cell, ticket)
      fail :already_added(rider)
    }
  }
}

// Reports a rider's new position. Within a cell, that takes only the cell's lock.
pub fn Grid.move(self, rider: Int, position: Point) fails Refusal uses Stripes, Clock {
  spot = @spot_at(position) else fail :off_map(position)
  issued = Stripes.shift(@cell_of(spot), @layout, rider, spot) catch wrong { wrong.stop() }
  ticket = issued else return
  trip = @in_cell_of(rider, cell => Stripes.begin_moving(cell, rider, spot, ticket)) else {
    Stripes.cancel_ticket(ticket.cell, ticket)
    fail :unknown_rider(rider)
  }

  @finish(trip)
}

// Takes a free rider off the map. One who is claimed or on offer is refused as `claimed`, or they
// could be added again and taken by a second dispatcher.
pub fn Grid.remove(self, rider: Int) fails Refusal uses Stripes, Clock {
  claim before Stripes.lapse(_, id, now) { id == rider and Clock.monotonic returned now }

  trip = @in_cell_of(rider, cell => Stripes.begin_removing(cell, rider) catch OnOffer(offer) {
    now = Clock.monotonic()
    if now < offer.deadline { fail Refusal.claimed(rider) }
    _ = Stripes.lapse(cell, rider, now)
    none  // So it's tried again.
  })

  @finish(trip else fail :unknown_rider(rider))
}

// Takes a rider off the map whatever they're doing, and returns what `look_up` would have. An open
// offer ends. A ride goes on, and its claim is released as usual.
pub fn Grid.sign_off(self, rider: Int) -> Status fails Refusal uses Stripes, Clock {
  claim before Stripes.begin_signing_off(_, id, now) {
    id == rider and Clock.monotonic returned now
  }

  // It answers with the rider as they left their cell, and only once their home knows of that.
  claim if succeeds {
    any Stripes.begin_signing_off(_, _, _) returned some(trip) {
      result.describes(rider, trip.rider) and Grid.finish(_, trip) returned _
    }
  }

  // It's refused only if their home has no address for them, and has then taken nobody off.
  claim if fails {
    Stripes.address(home_key(rider), _, rider) returned none
      and every Stripes.begin_signing_off(_, _, _) returned answer { answer is none }
  }

  // It doesn't release them or decline their offer on the way.
  claim Stripes.apply never called

  trip = @in_cell_of(rider, cell => Stripes.begin_signing_off(cell, rider, Clock.monotonic()))
    else fail :unknown_rider(rider)
  @finish(trip)
  status_of(rider, trip.rider)
}

// Returns where a rider is now, or none if they aren't on the map.
pub fn Grid.look_up(self, rider: Int) -> Status? uses Stripes, Clock {
  claim if result is some(:offered(offer)) {
    any Clock.monotonic() returned now { now < offer.deadline }
  }

  status_of(rider, try @find_rider(rider))
}

// Returns the `count` free riders who are nearest to `center`, or as many as there are within
// `radius` of it. The nearest is first, and of two that are equally near, the lower id.
//
// However riders move meanwhile, none is listed twice. One who stays free and within `radius`
// throughout is listed, unless `count` others were seen at least as near as their farthest point.
pub fn Grid.nearest(self, center: Point, count: Size, radius: Size) -> List<Sighting> fails Refusal
    uses Stripes, Clock {
  // Whatever the cells hold, and whatever other threads do.
  claim if succeeds {
    result.size <= count and is_listed_in_order(result, center, radius)
  }

  claim fails == not (0 <= center.x < @layout.width and 0 <= center.y < @layout.height)

  claim before Stripes.read_cell(_, _) {
    Stripes.begin_search returned _ and Stripes.end_search never called
  }

  claim before Stripes.read_block(_, _) { Stripes.begin_search returned _ }

  // It walks the whole radius, and then looks up the riders whose old entries it came across.
  claim before Tiling.walk_rings(cells, from, first_reach, _) {
    cells == @cells
      and from.point() == center
      and first_reach == min(radius, 2 * max_extent).power(2)
  }

  claim if succeeds and count > 0 {
    Tiling.walk_rings called and after Tiling.walk_rings returned _ { Grid.look_up_moved called }
  }

  // One search, with room for `count`, is handed from each step to the next.
  claim before Grid.look_up_moved(_, given) {
    given.shortlist.limit == count
      and any Grid.visit_cells(_, walked, _) returned _ { identical(given, walked) }
  }

  claim before sightings_from(given, _) {
    any Grid.look_up_moved(_, done) returned _ { identical(given, done.shortlist) }
  }

  claim if succeeds and count > 0 { sightings_from returned result }

  // Its lane, the cells and the blocks are all given one time, from before it read any of them.
  claim before Stripes.begin_search(lane, _, began) {
    lane == @lane and Clock.monotonic returned began
  }

  claim before Stripes.read_cell(_, reader) { Stripes.begin_search(began: reader.began) called }
  claim before Stripes.read_block(_, began) { Stripes.begin_search(began: began) called }

  // It ends its own search, and no other.
  claim if succeeds {
    Stripes.end_search.calls.size == Stripes.begin_search.calls.size <= 1
      and after Stripes.begin_search(lane, _, _) returned number {
        Stripes.end_search(lane, number) called
      }
  }

  spot = @spot_at(center) else fail :off_map(center)
  if count == 0 { return [] }

  reach = reach_of(radius)
  var search = Search { began: Clock.monotonic(), shortlist: Shortlist(spot, reach, count) }
  number = Stripes.begin_search(@lane, @layout, search.began) catch wrong { wrong.stop() }
  pin = Pin { lane: @lane, number }
  @visit_cells(edit search, reach)
  _ = take pin

  @look_up_moved(edit search)
  sightings_from(search.shortlist, proof_only(radius))
}

// A radius of twice the longest side already covers any map, and its square fits in an Int.
inline fn reach_of(radius: Size) -> Int { min(radius, 2 * max_extent).pow(2) }

// No rider is listed twice or outside the radius, and each is ahead of those who come later.
spec fn is_listed_in_order(sightings: [Sighting], center: Point, radius: Int) -> Bool {
  every j, later in sightings {
    squared_distance(later.position, center) <= radius * radius
      and every earlier in sightings[..j] {
        earlier.rider != later.rider
          and (squared_distance(earlier.position, center), earlier.rider)
            < (squared_distance(later.position, center), later.rider)
      }
  }
}

spec fn squared_distance(a: Point, b: Point) -> Int {
  (a.x - b.x) * (a.x - b.x) + (a.y - b.y) * (a.y - b.y)
}

// Returns all the free riders within `radius` of `center`, in the same order as `nearest`.
pub fn Grid.within(self, center: Point, radius: Size) -> List<Sighting> fails Refusal
    uses Stripes, Clock {
  claim if succeeds { is_listed_in_order(result, center, radius) }
  claim if succeeds {
    Grid.nearest(self, center, Size.largest(), radius) returned result
  }

  @nearest(center, Size.largest(), radius)
}

// Claims a rider, wherever they've moved since the sighting. Returns none if anyone has claimed
// them, made them an offer, removed them or signed them off since then, even if they're free again.
pub fn Grid.claim(self, sighting: Sighting) -> Claim? uses Stripes, Clock {
  claim before Stripes.apply(_, _, id, change, seen, _) {
    id == sighting.rider and change is :claim and seen == sighting.version
  }

  claim if result is some(won) {
    won.rider == sighting.rider
      and any Stripes.apply(_, _, _, _, _, _) returned some(rider) { won.version == rider.version }
  }

  claim_on(sighting.rider, try @apply(sighting.rider, sighting.position, :claim, sighting.version))
}

// Claims the nearest rider that no other dispatcher gets first, and who is still within `radius` at
// that moment. Returns none only after a search that found nobody free within `radius`.
pub fn Grid.claim_nearest(self, center: Point, radius: Size) -> Claim? fails Refusal
    uses Stripes, Clock {
  // Whatever other threads do, the passenger's rider is inside the radius.
  claim if succeeds and result is some(won) {
    squared_distance(won.position, center) <= radius * radius
  }

  // That's the rider as their cell had them when it claimed them. Nobody else is claimed, even for
  // a moment.
  claim every Stripes.apply(_, _, id, _, _, _) returned answer {
    if answer is some(rider) { succeeds and result == claim_on(id, rider) }
  }

  claim if succeeds and result is some(won) {
    any Stripes.apply(_, _, id, _, _, _) returned some(rider) { won == claim_on(id, rider) }
  }

  claim if succeeds and result is none { last Grid.nearest returned found and found.is_empty() }

  // It keeps to its radius, however often it has to try.
  claim before Grid.nearest(_, from, wanted, distance) {
    from == center and wanted > 0 and distance == radius
  }

  // It only tries riders whom its latest search listed, and takes them anywhere in the radius.
  claim before Stripes.apply(_, _, id, _, seen, _) {
    last Grid.nearest returned found
      and any tried in found { tried.rider == id and tried.version == seen }
  }

  claim before Stripes.apply(_, _, _, change, _, _) {
    change is :claim_within(from, reach)
      and from.point() == center
      and reach == min(radius, 2 * max_extent).power(2)
  }

  spot = @spot_at(center) else fail :off_map(center)
  change: Change = :claim_within(spot, reach_of(radius))
  var count = 1
  loop {
    sightings = @nearest(center, count, radius)
    if sightings.is_empty() { return none }
    for sighting in sightings {
      if @apply(sighting.rider, sighting.position, change, sighting.version) is some(rider) {
        return claim_on(sighting.rider, rider)
      }
    }

    count = runners_up
  }
}

// Makes a claimed rider free again, or just ends the ride if they're off the map. A claim can be
// released once, so a repeat can't free a rider whom another dispatcher has claimed since.
pub fn Grid.release(self, held: Claim) fails Refusal uses Stripes, Clock {
  claim before Stripes.apply(_, _, id, change, seen, _) {
    id == held.rider and change is :release and seen == held.version
  }

  claim before Stripes.end_ride(home, id, version) {
    home == home_key(held.rider) and id == held.rider and version == held.version
  }

  // It succeeds just when a step has freed the rider or ended their ride, and never does both.
  claim succeeds == (Stripes.apply returned some(_) or Stripes.end_ride returned :ended)
  claim not (Stripes.apply returned some(_) and Stripes.end_ride returned :ended)

  // It's refused only on the word of a stripe that would have the ride, if it were still going on.
  claim if fails {
    Stripes.apply failed OutOfDate(_) or Stripes.end_ride returned :is_over
  }

  loop {
    freed = @apply_on_map(held.rider, held.position, :release, held.version) catch OutOfDate(_) {
      fail :already_released(held.rider)
    }

    if freed is not none { return }

    // Looking for them has finished any trip off the map, so their home has been given the ride.
    match Stripes.end_ride(home_key(held.rider), held.rider, held.version) {
      :ended => return
      :is_over => fail :already_released(held.rider)
      :rider_is_back => {}  // They've been added since, and have taken any ride with them.
    }
  }
}

// Removes every old entry that no search needs, and returns how many are left. Moves between cells
// already do that a moment later, all over the map, so a program never has to call this.
pub fn Grid.sweep(self) -> Int uses Stripes, Clock {
  claim before Stripes.sweep(_, _, given) { find_horizon returned given }

  horizon = find_horizon()
  var left = 0
  for tile in 0..@cells.count() {
    left += Stripes.sweep(cell_key(tile), @layout, horizon) catch wrong { wrong.stop() }
  }

  left
}

inline fn Grid.visit_cells(self, edit search: Search, reach: Int) {
  claim search.carries_on(old search)

  var blocks = BlocksRead {}, is_first = true
  @cells.walk_rings(copy search.shortlist.center, reach, (column, row) => {
    claim Grid.visit(column: column, row: row) called and result == search.shortlist.reach
    claim search.carries_on(old search) and search.has_every_note()

    @visit(edit search, edit blocks, column, row, replace(edit is_first, false))
    search.shortlist.reach
  })
}

// Reads a cell, unless its block has said that there's nothing in it.
inline fn Grid.visit(
  self,
  edit search: Search,
  edit blocks: BlocksRead,
  column: Size,
  row: Size,
  is_first: Bool,
) {
  claim search.carries_on(old search)
  claim Stripes.read_cell(cell_key(row * @cells.columns + column)) returned :done | :is_empty
    or (blocks.answer_about(column, row) is some(answer)
      and not has_bit(answer, bit_of(column, row)))

  // A block is told that a cell has lost its mark only by that cell's own notice.
  claim before Stripes.post(block, bit, notice) {
    block == block_key(@cells, column, row)
      and bit == bit_of(column, row)
      and Stripes.unmark(cell_key(row * @cells.columns + column)) returned some(notice)
  }

  // Asking a block only pays when it could save reading several cells.
  is_near = is_first or search.shortlist.reach < @cells.side * @cells.side / 4
  if is_near or blocks.is_worth_reading(@cells, column, row, search.began) {
    cell = cell_key(row * @cells.columns + column)
    if read_lapsing(cell, edit search) is :is_empty and Stripes.unmark(cell) is some(notice) {
      Stripes.post(block_key(@cells, column, row), bit_of(column, row), notice)
    }
  }

  search.shortlist.tidy()
}

// Reads a cell, once the offers there that were overdue when the search began have lapsed.
inline fn read_lapsing(cell: Int, edit search: Search) -> Stripes.read_cell {
  claim search.carries_on(old search) and search.has_every_note()

  // It lapses no offer early, since `nearest` reads cells with a time that came from the clock.
  claim before Stripes.lapse_some(_, now) {
    last Stripes.read_cell(_, reader) returned _ and now == reader.began
  }

  loop {
    invariant search.carries_on(old search) and search.has_every_note()

    answer = Stripes.read_cell(cell, edit search)
    if answer is not :has_overdue_offer { return answer }
    Stripes.lapse_some(cell, search.began)
  }
}

// An old entry only says whom to look for. It may be from just before the search, within the same
// tick of the clock, and so can't be trusted for where they are.
inline fn Grid.look_up_moved(self, edit search: Search) {
  claim search.shortlist.carries_on(old search.shortlist)
  claim every id in old search.moved { Grid.find_rider(_, id) called }
  claim every Grid.find_rider(_, id) returned found {
    if found?.entry(id) is some(entry) { search.shortlist.accounts_for(entry) }
  }

  for id in search.moved {
    if @find_rider(id) is some(rider) and rider.entry(id) is some(entry) {
      search.shortlist.offer(entry)
    }
  }
}

inline fn Grid.spot_at(self, point: Point) -> Spot? {
  if not (0 <= point.x < @layout.width and 0 <= point.y < @layout.height) { return none }
  Spot { x: i32(point.x), y: i32(point.y) }
}

inline fn Grid.cell_of(self, spot: Spot) -> Int { cell_key(@cells.tile_of(spot)) }

inline fn sightings_from(take shortlist: Shortlist, radius: ProofOnly<Size>) -> List<Sighting> {
  proved require shortlist.first_reach <= radius * radius
  claim result.size <= shortlist.limit
  claim is_listed_in_order(result, shortlist.center.point(), radius)

  // Whoever was offered within reach is listed, or else the list is full.
  claim every entry: Entry {
    if shortlist.accounts_for(entry)
        and entry.spot.squared_distance(shortlist.center) <= shortlist.first_reach {
      result.size == shortlist.limit or any sighting in result { sighting.rider == entry.rider }
    }
  }

  shortlist.finish().map(found => sighting_of(found.entry))
}

fn sighting_of(entry: Entry) -> Sighting {
  Sighting { rider: entry.rider, position: entry.spot.point(), version: entry.version }
}

fn status_of(id: Int, rider: Rider) -> Status {
  match rider.hold {
    :free => :free(Sighting { rider: id, position: rider.spot.point(), version: rider.version })
    :claimed => :claimed(claim_on(id, rider))
    :offered(deadline) => :offered(offer_to(id, rider, deadline))
  }
}

fn claim_on(id: Int, rider: Rider) -> Claim {
  Claim { rider: id, position: rider.spot.point(), version: rider.version }
}
