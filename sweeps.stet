// Leaving old entries, and sweeping away those that no search needs. This code runs between locks.
//
// A sweep goes by a *horizon*, a time such that no search needs an entry from before it. There's no
// thread for sweeping, so moves do it. One that leaves an old entry books a sweep of that cell with
// its lane, if none is booked yet. And one that finds its lane's horizon too old renews it, and
// makes the booked sweeps that have come due.
part of rider_grid

// A sweep that a cell has asked for, which is handed to the lane as this goes out of scope. A plain
// call wouldn't do, since a limit could stop the task just before it, and the cell won't ask again.
unique type Booking { lane: Int, cell: Int, after: MonotonicTime }
  cleanup Stripes.book_sweep(lane, cell, after)

// Removes every old entry that no search needs, and returns how many are left. Moves between cells
// already do that a moment later, all over the map, so a program never has to call this.
pub fn Grid.sweep(self) -> Int uses Stripes, Clock {
  claim before Stripes.sweep(_, _, given) { find_horizon returned given }

  horizon = find_horizon()
  var left = 0
  for tile in 0..@cells.count() {
    left += Stripes.sweep(cell_key(tile), @layout, horizon) catch wrong { wrong.stop() }
  }

  left
}

// Closes a trip whose rider has arrived, and leaves an old entry in its place.
inline fn Grid.leave_old_entry(self, trip: Trip) {
  // A horizon is good for ever, but only one that `find_horizon` found.
  claim before Stripes.leave_old_entry(_, _, _, given) {
    find_horizon returned given or Stripes.recent_horizon returned some(given)
  }

  // A sweep that a cell has asked for is never forgotten.
  claim after Stripes.leave_old_entry(cell, _, _, _) returned some(time) {
    Stripes.book_sweep(@lane, cell, time) called
  }

  now = Clock.monotonic()
  horizon = Stripes.recent_horizon(@lane, now) else @renew_horizon(now)
  after = Stripes.leave_old_entry(trip.from, trip, now, horizon) else return
  _booking = Booking { lane: @lane, cell: trip.from, after }
}

// Returns a new horizon, after making booked sweeps with it. The lane keeps it only if none are
// left, so that otherwise its next move comes here too, and carries on with them.
fn Grid.renew_horizon(self, now: MonotonicTime) -> MonotonicTime {
  claim find_horizon returned result
  claim before Stripes.sweep(_, _, given) { find_horizon returned given }
  claim before Stripes.keep_horizon(_, kept, _) { find_horizon returned kept }

  horizon = find_horizon()
  if @sweep_booked_cells(horizon) { Stripes.keep_horizon(@lane, horizon, now) }
  horizon
}

// Sweeps a batch of the cells that are due in each lane, since a lane's own handles may never be
// used again. Returns whether those were all of them.
fn Grid.sweep_booked_cells(self, horizon: MonotonicTime) -> Bool {
  claim before Stripes.cross_off(lane, end) {
    last Stripes.due_sweeps(lane, horizon) returned batch
      and end == batch.end
      and every cell in batch.cells { Stripes.sweep(cell, _, horizon) returned _ }
  }

  var is_done = true
  for lane in first_lane..first_cell {
    batch = Stripes.due_sweeps(lane, horizon)
    if batch.cells.is_empty() { continue }
    for cell in batch.cells {
      _ = Stripes.sweep(cell, @layout, horizon) catch wrong { wrong.stop() }
    }

    Stripes.cross_off(lane, batch.end)
    if batch.has_more { is_done = false }
  }

  is_done
}

// Returns a time such that no search, now or later, needs an old entry from before it.
//
// The clock has to be read before the lanes. A search that joins its lane too late to be seen then
// reads every cell after that time, when those entries' riders had all arrived.
fn find_horizon() -> MonotonicTime {
  claim before Clock.monotonic() { Stripes.earliest_search never called }
  claim any Clock.monotonic() returned now { result <= now }
  claim every key in first_lane..first_lane + lane_count {
    any Stripes.earliest_search(asked, _) returned earliest { asked == key and result <= earliest }
  }

  var horizon = Clock.monotonic()
  for lane in first_lane..first_cell { horizon = Stripes.earliest_search(lane, horizon) }
  horizon
}
