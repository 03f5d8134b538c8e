// Claiming a rider and releasing them, and the way that those calls and offers change how a rider
// is held. This code runs between locks.
part of rider_grid

// How many riders `claim_nearest` or `offer_nearest` asks for once it has failed to take one.
const runners_up = 8

// Claims a rider, wherever they've moved since the sighting. Returns none if anyone has claimed
// them, made them an offer, removed them or signed them off since then, even if they're free again.
pub fn Grid.claim(self, sighting: Sighting) -> Claim? uses Stripes, Clock {
  claim before Stripes.apply(_, _, id, change, seen, _) {
    id == sighting.rider and change is :claim and seen == sighting.version
  }

  claim if result is some(won) {
    won.rider == sighting.rider
      and any Stripes.apply(_, _, _, _, _, _) returned some(rider) { won.version == rider.version }
  }

  claim_on(
    sighting.rider,
    try @try_apply(sighting.rider, sighting.position, :claim, sighting.version),
  )
}

// Claims the nearest rider that no other dispatcher gets first, and who is still within `radius` at
// that moment. Returns none only after a search that found nobody free within `radius`.
pub fn Grid.claim_nearest(self, center: Point, radius: Size) -> Claim? fails Refusal
    uses Stripes, Clock {
  // Whatever other threads do, the passenger's rider is inside the radius.
  claim if succeeds and result is some(won) {
    squared_distance(won.position, center) <= radius * radius
  }

  // That's the rider as their cell had them when it claimed them. Nobody else is claimed, even for
  // a moment.
  claim every Stripes.apply(_, _, id, _, _, _) returned answer {
    if answer is some(rider) { succeeds and result == claim_on(id, rider) }
  }

  claim if succeeds and result is some(won) {
    any Stripes.apply(_, _, id, _, _, _) returned some(rider) { won == claim_on(id, rider) }
  }

  claim if succeeds and result is none { last Grid.nearest returned found and found.is_empty() }

  // It keeps to its radius, however often it has to try.
  claim before Grid.nearest(_, from, wanted, distance) {
    from == center and wanted > 0 and distance == radius
  }

  // It only tries riders whom its latest search listed, and takes them anywhere in the radius.
  claim before Stripes.apply(_, _, id, _, seen, _) {
    last Grid.nearest returned found
      and any tried in found { tried.rider == id and tried.version == seen }
  }

  claim before Stripes.apply(_, _, _, change, _, _) {
    change is :claim_within(from, reach)
      and from.point() == center
      and reach == min(radius, 2 * max_extent).power(2)
  }

  spot = @spot_at(center) else fail :off_map(center)
  change: Change = :claim_within(spot, reach_of(radius))
  var count = 1
  loop {
    sightings = @nearest(center, count, radius)
    if sightings.is_empty() { return none }
    for sighting in sightings {
      if @try_apply(sighting.rider, sighting.position, change, sighting.version) is some(rider) {
        return claim_on(sighting.rider, rider)
      }
    }

    count = runners_up
  }
}

// Makes a claimed rider free again, or just ends the ride if they're off the map. A claim can be
// released once, so a repeat can't free a rider whom another dispatcher has claimed since.
pub fn Grid.release(self, held: Claim) fails Refusal uses Stripes, Clock {
  claim before Stripes.apply(_, _, id, change, seen, _) {
    id == held.rider and change is :release and seen == held.version
  }

  claim before Stripes.end_ride(home, id, version) {
    home == home_key(held.rider) and id == held.rider and version == held.version
  }

  // It succeeds just when a step has freed the rider or ended their ride, and never does both.
  claim succeeds == (Stripes.apply returned some(_) or Stripes.end_ride returned :ended)
  claim not (Stripes.apply returned some(_) and Stripes.end_ride returned :ended)

  // It's refused only on the word of a stripe that would have the ride, if it were still going on.
  claim if fails {
    Stripes.apply failed OutOfDate(_) or Stripes.end_ride returned :is_over
  }

  loop {
    freed = @apply_in_any_cell(
      held.rider, held.position, :release, held.version,
    ) catch OutOfDate(_) {
      fail :already_released(held.rider)
    }

    if freed is not none { return }

    // Looking for them has finished any trip off the map, so their home has been given the ride.
    match Stripes.end_ride(home_key(held.rider), held.rider, held.version) {
      :ended => return
      :is_over => fail :already_released(held.rider)
      :rider_is_back => {}  // They've been added since, and have taken any ride with them.
    }
  }
}

// Changes how a rider is held, for a caller who doesn't need to know why that didn't work. Returns
// none if they've changed since that version, don't allow the change, or aren't on the map.
fn Grid.try_apply(self, id: Int, last_seen: Point, change: Change, seen_version: Int) -> Rider? {
  claim if result is some(rider) { Stripes.apply(id: id) returned some(rider) }
  claim every Stripes.apply(_, _, tried, _, _, _) returned answer {
    answer is none or (tried == id and answer == result)
  }

  @apply_in_any_cell(id, last_seen, change, seen_version) catch OutOfDate(_) { none }
}

// Changes how a rider is held, wherever they are. Returns none only if they aren't on the map.
// They're usually still in the cell where they were `last_seen`, which saves asking their home.
inline fn Grid.apply_in_any_cell(
  self,
  id: Int,
  last_seen: Point,
  change: Change,
  seen_version: Int,
) -> Rider? fails OutOfDate {
  if @spot_at(last_seen) is some(spot)
      and @apply_in_cell(@cell_of(spot), id, change, seen_version) is some(rider) {
    return rider
  }

  @in_cell_of(id, cell => @apply_in_cell(cell, id, change, seen_version))
}
