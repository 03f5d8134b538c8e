// Following a rider from stripe to stripe, and finishing any trip that they're on (trips.stet).
// This code runs between locks.
part of rider_grid

// Calls `act` with the key of the rider's cell, and returns its answer, or none if the rider isn't
// on the map. `act` returns none if they've left that cell, and is then called with their next one.
fn Grid.in_cell_of<T: Owned, E>(self, id: Int, act: fn(Int) -> T? fails E) -> T? fails E {
  loop {
    stripe = try (Stripes.address(home_key(id), @layout, id) catch wrong { wrong.stop() })
    if act(stripe) is some(answer) { return answer }
    if Stripes.open_trip(stripe, id) is some(trip) { @finish(trip) }
  }
}

// Returns a rider as they are now. An offer that's overdue is lapsed first, and not just taken as
// lapsed, or an `accept` that read the clock in time could still succeed afterward.
fn Grid.find_rider(self, id: Int) -> Rider? {
  claim before Stripes.lapse(_, lapsed, now) { lapsed == id and Clock.monotonic returned now }

  // An offer that it returns was open at a time that it read.
  claim if result is some(rider) and rider.hold is :offered(deadline) {
    any Clock.monotonic() returned now { now < deadline }
  }

  @in_cell_of(id, cell => {
    rider = try Stripes.get(cell, id)
    :offered(deadline) = rider.hold else return rider
    now = Clock.monotonic()
    if now < deadline { rider } else { Stripes.lapse(cell, id, now) }
  })
}

// Any thread may call this, any number of times. The trip is closed last, since until the address
// has changed it's the only way to find the rider.
fn Grid.finish(self, trip: Trip) {
  // A search that begins after the old entry's time has to find the new entry.
  claim before Clock.monotonic() { trip.ticket is none or Stripes.arrive returned _ }
  claim before Stripes.close(_, _) { Stripes.record returned _ and trip.old_spot is none }
  claim before Stripes.leave_old_entry(_, _, now, _) {
    Clock.monotonic returned now and Stripes.record returned _
  }

  claim before Stripes.arrive(cell, arriving, _) { arriving == trip and trip.ticket?.cell == cell }

  // It doesn't return until the rider's own home has been told.
  claim Stripes.record(home_key(trip.id), trip) returned _

  if trip.ticket is some(ticket) { arrive_in(ticket.cell, trip) }
  Stripes.record(home_key(trip.id), trip)
  if trip.old_spot is none { Stripes.close(trip.from, trip) } else { @leave_old_entry(trip) }
}
