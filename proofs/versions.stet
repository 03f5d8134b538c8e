// Laws about a rider's version, which call the stripes' own methods. Nothing runs these. Each holds
// for stripes in any state, so it doesn't matter what other riders have done there.
part of rider_grid

// A claimed rider crosses to another cell, and two threads both finish the trip. They're then in
// that cell alone, still claimed and with the claim's version, so only its release can free them.
fn cross_while_claimed(edit from: Stripe, edit to: Stripe, id: Int, spot: Spot, seen: Int) -> Bool {
  claim if succeeds { result }

  held = from.apply(first_cell, from.layout.unpacked(), id, :claim, seen, 0) else return true
  ticket = to.issue_ticket(first_cell + 1, to.layout.unpacked())
  trip = from.begin_moving(first_cell, id, spot, ticket) else return false
  for _ in 0..2 { to.arrive(first_cell + 1, trip, 0) }
  to.get(first_cell + 1, id) is some(rider)
    and rider.hold is :claimed
    and rider.version == held.version
    and from.get(first_cell, id) is none
}

// A rider is removed, other riders of their home come and go, and they're added again. They start
// with a higher version than any that they had, so no sighting or claim from before can match it.
fn remove_and_add(
  edit cell: Stripe,
  edit home: Stripe,
  id: Int,
  between: [Trip],
  spot: Spot,
  ticket: Ticket,
) -> Bool {
  proved require home.has_address(id)
  claim if succeeds { result }

  before = cell.get(first_cell, id) else return true
  removal = cell.begin_removing(first_cell, id) else return false
  home.record(0, removal)
  if home.address(0, home.layout.unpacked(), id) is not none { return true }

  for trip in between {
    invariant not home.has_address(id) and home.first_version() > before.version

    home.record(0, trip)
  }

  added = home.begin_adding(0, id, spot, ticket) else return false
  added.rider.version > before.version
}
