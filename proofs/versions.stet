// Laws about a rider's version, which call the stripes' own methods. Nothing runs these. Each holds
// for stripes in any state, so it doesn't matter what other riders have done there.
part of rider_grid

// A claimed rider crosses to another cell, and two threads both finish the trip. They're then in
// that cell alone, still claimed and with the claim's version, so only its release can free them.
fn cross_while_claimed(edit from: Stripe, edit to: Stripe, id: Int, spot: Spot, seen: Int) -> Bool {
  claim if succeeds { result }

  held = from.apply(first_cell, from.layout.unpacked(), id, :claim, seen, 0) else return true
  ticket = to.issue_ticket(first_cell + 1, to.layout.unpacked())
  trip = from.begin_moving(first_cell, id, spot, ticket) else return false
  for _ in 0..2 { to.arrive(first_cell + 1, trip, 0) }
  to.get(first_cell + 1, id) is some(rider)
    and rider.hold is :claimed
    and rider.version == held.version
    and from.get(first_cell, id) is none
}

// A rider is removed or signs off, other riders of their home come and go, and they're added again.
// If they were claimed they still are, by the same claim. Otherwise they're free, with a higher
// version than any that they had. Either way, nothing that had ended can match it.
fn leave_and_come_back(
  edit cell: Stripe,
  edit home: Stripe,
  id: Int,
  signs_off_at: MonotonicTime?,
  between: [Trip],
  spot: Spot,
  ticket: Ticket,
) -> Bool {
  proved require home.has_address(id)
  claim if succeeds { result }
  claim if fails {
    (old cell.cell).rider(id) is some(rider) and rider.hold is not :free and signs_off_at is none
  }

  before = cell.get(first_cell, id) else return true
  leaving = if signs_off_at is some(now) {
    cell.begin_signing_off(first_cell, id, now)
  } else {
    cell.begin_removing(first_cell, id)
  }

  removal = leaving else return false
  home.record(0, removal)
  if home.address(0, home.layout.unpacked(), id) is not none { return true }

  for trip in between {
    invariant not home.has_address(id) and home.first_version() > before.version
    invariant home.ride(id) == if before.hold is :claimed { before.version } else { none }

    home.record(0, trip)
  }

  added = home.begin_adding(0, id, spot, ticket) else return false
  if before.hold is :claimed {
    added.rider.hold is :claimed and added.rider.version == before.version
  } else {
    added.rider.hold is :free and added.rider.version > before.version
  }
}

// A claimed rider signs off, and their home hears of any other trips, that one's repeats included.
// Their claim is then released, which works once and doesn't put them back, and they can be added
// as free, with a higher version than any they had.
fn sign_off_during_ride(
  edit cell: Stripe,
  edit home: Stripe,
  id: Int,
  now: MonotonicTime,
  between: [Trip],
  spot: Spot,
  ticket: Ticket,
) -> Bool {
  proved require home.has_address(id)
  claim succeeds and result

  held = cell.get(first_cell, id) else return true
  if held.hold is not :claimed { return true }
  leaving = cell.begin_signing_off(first_cell, id, now) else return false
  home.record(0, leaving)
  if home.address(0, home.layout.unpacked(), id) is not none { return true }

  for trip in between {
    invariant not home.has_address(id) and home.first_version() > held.version
    invariant home.ride(id) == held.version

    home.record(0, trip)
  }

  if home.end_ride(0, id, held.version) is not :ended { return false }

  home.record(0, leaving)
  home.end_ride(0, id, held.version) is :is_over
    and cell.get(first_cell, id) is none
    and home.begin_adding(0, id, spot, ticket) is some(added)
    and added.rider.hold is :free
    and added.rider.version > held.version
}
