// A map of riders that many threads share. They move riders, search for the nearest free ones, and
// claim them or offer them rides. No call locks the whole map.
//
// This file has the public types, and the calls that put a rider on the map, move them and take
// them off. The module's other files are of two kinds:
// - Under a lock: stripes.stet, which carries out the steps that steps.stet lists. It's built from
//   the modules that are imported below, which know nothing of locks.
// - Between locks, like this one: searches.stet, dispatch.stet, offers.stet and sweeps.stet have
//   the other public calls, and following.stet, marking.stet and other_maps.stet what those share.
//
// The longer arguments for the claims are in proofs/.

pub module

part steps, stripes
part dispatch, following, marking, offers, other_maps, searches, sweeps
part proofs/blocks, proofs/versions

import ./cell { Cell, OutOfDate }
import ./lanes { Lane, Running }
import ./marks { Bit, Block, Mark, Notice, bit_of, block_side }
import ./old_entries { Batch, OldEntries, OldEntry }
import ./rider { Change, Hold, Rider }
import ./search_state { Search }
import ./shortlist { Entry, Shortlist }
import ./tiles { Spot, Tiling, max_extent }
import ./trips { AddressBook, Gate, Ticket, Trip }

// The claims on these functions say where each horizon comes from, so no others may pass one.
claim never uses Stripes.sweep except [Grid.sweep, Grid.renew_horizon]
claim never uses Stripes.keep_horizon except [Grid.renew_horizon]
claim never uses Stripes.leave_old_entry except [Grid.leave_old_entry]

// And the claims on these say that an offer is lapsed only by a time that the clock has reached.
claim never uses Stripes.lapse except [Grid.find_rider, Grid.remove]
claim never uses Stripes.lapse_some except [read_lapsing]

// An open trip is its rider's old entry, and only this function is proved not to close one early.
claim never uses Stripes.close except [Grid.finish]
claim never uses Stripes.leave_old_entry except [Grid.finish]

pub type Extent = tiles.Extent
pub type Point = tiles.Point

// A map's size, and the side of its cells. Its points have an x from 0 up to `width` and a y from 0
// up to `height`, leaving out those two limits.
pub data Layout { width: Extent, height: Extent, cell_side: Extent }

fn Layout.tiling(self) -> Tiling { Tiling.covering(@width, @height, @cell_side) }

// A free rider, at a place where they were during the call that returned this.
pub data Sighting { rider: Int, position: Point, version: Int }

// A dispatcher's hold on a rider, with the rider's position when this was returned.
pub data Claim { rider: Int, position: Point, version: Int }

// A ride that a rider may take until the deadline, with their position when this was returned.
pub data Offer { rider: Int, position: Point, deadline: MonotonicTime, version: Int }

pub type Status = free(Sighting) | claimed(Claim) | offered(Offer)

spec fn Status.describes(self, id: Int, rider: Rider) -> Bool {
  (said, hold): ((Int, Point, Int), Hold) = match self {
    :free(seen) => ((seen.rider, seen.position, seen.version), :free)
    :claimed(held) => ((held.rider, held.position, held.version), :claimed)
    :offered(offer) => ((offer.rider, offer.position, offer.version), :offered(offer.deadline))
  }

  said == (id, rider.spot.point(), rider.version) and hold == rider.hold
}

pub type Refusal =
  | off_map(Point)
  | unknown_rider(Int)
  | already_added(Int)
  | claimed(Int)
  | already_released(Int)
  | bad_answer_time(Duration)
  | already_ended(Int)

Refusal is Shown {
  fn text(self) -> Text {
    match self {
      :off_map(point) => "({point.x}, {point.y}) is off the map"
      :unknown_rider(rider) => "rider {rider} isn't on the map"
      :already_added(rider) => "rider {rider} is already on the map"
      :claimed(rider) => "rider {rider} can't be removed while they're claimed or on offer"
      :already_released(rider) => "this claim on rider {rider} has already ended"
      :bad_answer_time(time) => "an offer has to last over 0s and at most 24 hours, and not {time}"
      :already_ended(rider) => "this offer to rider {rider} has already ended"
    }
  }
}

// A handle on the map that's provided. Use it only inside the `with` that it was opened in.
pub type Grid { pub readonly layout: Layout, cells: Tiling, lane: Int }
  claim @cells == @layout.tiling()
  claim first_lane <= @lane < first_lane + lane_count

// Open one for each thread, and keep it. Threads can share a handle, but their searches then
// compete for a lock.
pub fn Grid.open() -> Grid uses Stripes { Stripes.open_grid(first_lane) }

// Puts a rider on the map. Any Int will do as an id. They're free, unless they signed off during a
// ride that has yet to be released, and then they come back with the same claim.
pub fn Grid.add(self, rider: Int, position: Point) fails Refusal uses Stripes, Clock {
  // Nothing in a rider's past locks them out.
  claim fails
    == (not (0 <= position.x < @layout.width and 0 <= position.y < @layout.height)
      or Grid.find_rider(_, rider) returned some(_))

  spot = @spot_at(position) else fail :off_map(position)
  ticket = Stripes.issue_ticket(@cell_of(spot), @layout) catch wrong { wrong.stop() }
  loop {
    adding = Stripes.begin_adding(home_key(rider), rider, spot, ticket)
    if adding is some(trip) { return @finish(trip) }

    // The id has an address, but it may be that of a rider who is on their way off the map.
    if @find_rider(rider) is not none {
      Stripes.cancel_ticket(ticket.cell, ticket)
      fail :already_added(rider)
    }
  }
}

// Reports a rider's new position. Within a cell, that takes only the cell's lock.
pub fn Grid.move(self, rider: Int, position: Point) fails Refusal uses Stripes, Clock {
  spot = @spot_at(position) else fail :off_map(position)
  issued = Stripes.shift(@cell_of(spot), @layout, rider, spot) catch wrong { wrong.stop() }
  ticket = issued else return
  trip = @in_cell_of(rider, cell => Stripes.begin_moving(cell, rider, spot, ticket)) else {
    Stripes.cancel_ticket(ticket.cell, ticket)
    fail :unknown_rider(rider)
  }

  @finish(trip)
}

// Takes a free rider off the map. One who is claimed or on offer is refused as `claimed`, or they
// could be added again and taken by a second dispatcher.
pub fn Grid.remove(self, rider: Int) fails Refusal uses Stripes, Clock {
  claim before Stripes.lapse(_, id, now) { id == rider and Clock.monotonic returned now }

  trip = @in_cell_of(rider, cell => Stripes.begin_removing(cell, rider) catch OnOffer(offer) {
    now = Clock.monotonic()
    if now < offer.deadline { fail Refusal.claimed(rider) }
    _ = Stripes.lapse(cell, rider, now)
    none  // So it's tried again.
  })

  @finish(trip else fail :unknown_rider(rider))
}

// Takes a rider off the map whatever they're doing, and returns what `look_up` would have. An open
// offer ends. A ride goes on, and its claim is released as usual.
pub fn Grid.sign_off(self, rider: Int) -> Status fails Refusal uses Stripes, Clock {
  claim before Stripes.begin_signing_off(_, id, now) {
    id == rider and Clock.monotonic returned now
  }

  // It answers with the rider as they left their cell, and only once their home knows of that.
  claim if succeeds {
    any Stripes.begin_signing_off(_, _, _) returned some(trip) {
      result.describes(rider, trip.rider) and Grid.finish(_, trip) returned _
    }
  }

  // It's refused only if their home has no address for them, and has then taken nobody off.
  claim if fails {
    Stripes.address(home_key(rider), _, rider) returned none
      and every Stripes.begin_signing_off(_, _, _) returned answer { answer is none }
  }

  // It doesn't release them or decline their offer on the way.
  claim Stripes.apply never called

  trip = @in_cell_of(rider, cell => Stripes.begin_signing_off(cell, rider, Clock.monotonic()))
    else fail :unknown_rider(rider)
  @finish(trip)
  status_of(rider, trip.rider)
}

// Returns where a rider is now, or none if they aren't on the map.
pub fn Grid.look_up(self, rider: Int) -> Status? uses Stripes, Clock {
  claim if result is some(:offered(offer)) {
    any Clock.monotonic() returned now { now < offer.deadline }
  }

  status_of(rider, try @find_rider(rider))
}

inline fn Grid.spot_at(self, point: Point) -> Spot? {
  if not (0 <= point.x < @layout.width and 0 <= point.y < @layout.height) { return none }
  Spot { x: i32(point.x), y: i32(point.y) }
}

inline fn Grid.cell_of(self, spot: Spot) -> Int { cell_key(@cells.tile_of(spot)) }

fn status_of(id: Int, rider: Rider) -> Status {
  match rider.hold {
    :free => :free(Sighting { rider: id, position: rider.spot.point(), version: rider.version })
    :claimed => :claimed(claim_on(id, rider))
    :offered(deadline) => :offered(offer_to(id, rider, deadline))
  }
}

fn claim_on(id: Int, rider: Rider) -> Claim {
  Claim { rider: id, position: rider.spot.point(), version: rider.version }
}
