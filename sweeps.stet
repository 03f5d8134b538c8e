// Removing the old entries that no search needs. This code runs between locks.
part of rider_grid

// Takes a cell's reminder to a lane, even if a limit stops the task. The cell won't give it again.
unique type Errand { lane: Int, reminder: Reminder } cleanup Stripes.remind(lane, reminder)

// Removes every old entry that no search needs, and returns how many are left. Moves between cells
// already do that a moment later, all over the map, so a program never has to call this.
pub fn Grid.sweep(self) -> Int uses Stripes, Clock {
  claim before Stripes.sweep(_, _, given) { find_horizon returned given }

  horizon = find_horizon()
  var left = 0
  for tile in 0..@cells.count() {
    left += Stripes.sweep(cell_key(tile), @layout, horizon) catch wrong { wrong.stop() }
  }

  left
}

// Sweeps a batch of the cells that are due in each lane, since a lane's own handles may never be
// used again. Returns whether those were all of them.
fn Grid.sweep_behind(self, horizon: MonotonicTime) -> Bool {
  claim before Stripes.cross_off(lane, end) {
    last Stripes.due_sweeps(lane, horizon) returned due
      and end == due.end
      and every cell in due.cells { Stripes.sweep(cell, _, horizon) returned _ }
  }

  var is_done = true
  for lane in first_lane..first_cell {
    due = Stripes.due_sweeps(lane, horizon)
    if due.cells.is_empty() { continue }
    for cell in due.cells {
      _ = Stripes.sweep(cell, @layout, horizon) catch wrong { wrong.stop() }
    }

    Stripes.cross_off(lane, due.end)
    if due.has_more { is_done = false }
  }

  is_done
}

// Returns a time such that no search, now or later, needs an old entry from before it.
//
// The clock has to be read before the lanes. A search that joins its lane too late to be seen then
// reads every cell after that time, when those entries' riders had all arrived.
fn find_horizon() -> MonotonicTime {
  claim before Clock.monotonic() { Stripes.earliest_search never called }
  claim any Clock.monotonic() returned now { result <= now }
  claim every key in first_lane..first_lane + lane_count {
    any Stripes.earliest_search(asked, _) returned earliest { asked == key and result <= earliest }
  }

  var horizon = Clock.monotonic()
  for lane in first_lane..first_cell { horizon = Stripes.earliest_search(lane, horizon) }
  horizon
}
